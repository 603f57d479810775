// These tests run the real main on a simulated machine.
import server/scenarios { run_command }

fn with_program(scene: fn()) { scenarios.run(main, autostart: false, scene) }

test "it answers each line until quit" with scenarios {
  with_program(() => {
    run = run_command("", input: "words\nquit\nwords\n")
    expect run.exit_code == 0 and run.stdout.count("ka:debt") == 1
  })
}

test "it takes no arguments" with scenarios {
  with_program(() => {
    expect run_command("--help").stdout.contains("usage")
    expect run_command("extra").exit_code == 2
  })
}
