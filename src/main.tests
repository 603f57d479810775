// These tests run the real main on a simulated machine, and are about its arguments and the
// terminal. Those in end_to_end/ do the same for the game's file, and for whole sittings.
import server/scenarios { becomes_true, run_command, start_command }

pub fn with_program(scene: fn()) { scenarios.run(main, autostart: false, scene) }

test "it answers each line until quit" with scenarios {
  with_program(() => {
    run = run_command("", input: "words\nquit\nwords\n")
    expect run.exit_code == 0 and run.stdout.count("ka:debt") == 1
  })
}

test "a piped lesson is echoed with its spaces" with scenarios {
  with_program(() => {
    run = run_command("", input: "write ox\nwrite fish = ka star=  ni\n")
    expect run.stdout.contains("\n> write fish = ka star=  ni\n")
    expect run.stdout.contains("Customer 3 of 21")
  })
}

test "it takes one argument at most" with scenarios {
  with_program(() => {
    expect run_command("--help").stdout.contains("usage: scribe [FILE]")
    expect run_command("mine.txt extra").exit_code == 2
  })
}

test "on a terminal, it answers a line before it reads the next" with scenarios {
  with_program(() => {
    player = start_command("", has_terminal: true)
    expect becomes_true(1s, () => player.terminal_output().contains("Customer 1 of 21"))
    player.type_text("write ox\n")
    expect becomes_true(1s, () => player.terminal_output().contains("Customer 2 of 21"))
    expect not player.terminal_output().contains("> write ox")
    player.type_text("quit\n")
    expect becomes_true(1s, () => player.terminal_output().contains("Your shelf isn't saved."))
    player.type_text("quit\n")
    expect player.wait_for_exit(1s) == 0
  })
}

test "a line that isn't text is just a slip" with scenarios {
  with_program(() => {
    run = run_command("", input: concat([[0xff, 0x1b], "\r\nox"]))
    expect run.exit_code == 0 and run.stdout.contains("Customer 2 of 21")
  })
}
