// Another window or another program changes the game's file, at any step of a sitting.
import file_details
import io
import sim
import server/scenarios {
  CommandResult, becomes_true, read_file, run_command, start_command, write_file,
}
import ../expected { goodbye, heading, plain_goodbye, unsaved_goodbye, warning }
import ../main { with_program }

fn keep_one_tablet(tablet: Str, is_named_at_start: Bool) -> CommandResult {
  if is_named_at_start { return run_command("mine.txt", input: tablet) }
  run_command("", input: "{tablet}\nsave mine.txt")
}

// The window has said that this tablet is saved exactly when the file has it.
fn expect_honest(window: CommandResult, tablet: Str) {
  expect window.exit_code == 0 and window.stdout.contains("It goes on the shelf")
  text = read_file("mine.txt") else panic("neither window made the file")
  is_saved = not ["couldn't be saved", "already a file"].any(cue => window.stdout.contains(cue))
  expect text.lines().has(tablet) == is_saved

  // If the other window has added to the file since, the goodbye depends on which came first.
  is_overtaken = is_saved and text.lines().last() != tablet
  if not is_overtaken {
    expect window.stdout.ends_with(goodbye("mine.txt")) == is_saved
  }
}

test "two windows that start and save at once don't lose a tablet that either saved"
    with scenarios {
  set_time_limit(120s)
  (mine, theirs) = ("write ox", "practice seed jar=t ox=a")
  (names_mine, names_theirs) = (each(true, false), each(true, false))
  operation = each(1..=60)
  with_program(() => {
    (first, second) = sim.pause_at_file_operation(
      operation,
      5s,  // A sync that stalls for 30 s counts as a failing disk, which the test above covers.
      () => keep_one_tablet(mine, names_mine),
      _ => keep_one_tablet(theirs, names_theirs),
    )

    if operation == 60 { expect second is none }  // So no operation was left out.
    expect_honest(first, mine)
    if second is some(other) { expect_honest(other, theirs) }
    expect run_command("mine.txt").stdout.contains("Welcome back.")
  })
}

test "when one window discards as another writes, the file has just the changes that were saved"
    with scenarios {
  set_time_limit(120s)
  (is_discard_first, operation) = (each(true, false), each(1..=40))
  with_program(() => {
    seed = "practice seed jar=t ox=a\n"
    write_file("mine.txt", heading + seed)
    (first, second) = sim.pause_at_file_operation(
      operation,
      5s,
      () => run_command("mine.txt", input: if is_discard_first { "discard 1" } else { "ox" }),
      _ => run_command("mine.txt", input: if is_discard_first { "ox" } else { "discard 1" }),
    )

    if operation == 40 { expect second is none }  // So no operation was left out.
    windows = [some(first), second].filter_map(window => window?.stdout)
    saved = windows.filter(output => not output.contains("couldn't be saved"))
    expect not saved.is_empty()
    expect read_file("mine.txt")
      == heading
        + (if saved.any(output => output.contains("You soak")) { "" } else { seed })
        + (if saved.any(output => output.contains("It goes on")) { "write ox\n" } else { "" })
  })
}

// The simulated disk can't read a pipe, so where the real program would wait, this test stops.
test "a pipe that takes my file's place at any step of a save, or of leaving, isn't waited on"
    with scenarios {
  set_time_limit(120s)
  (name, line) = (each("mine.txt", "link"), each("ox", "discard 1", "save"))
  operation = each(1..=40)
  with_program(() => {
    write_file("mine.txt", "{heading}practice seed jar=t ox=a\n")
    file_details.make_symlink("mine.txt", "link")
    file_details.make_pipe("pipe", 0o666)
    player = start_command(name, has_terminal: true)
    expect becomes_true(1s, () => player.terminal_output().contains("Welcome back."))
    (exit_code, swap) = sim.pause_at_file_operation(
      operation,
      5s,
      () => {
        player.type_text("{line}\nquit\nquit\n")
        player.wait_for_exit(1m)
      },
      _ => io.rename("pipe", "mine.txt"),
    )

    if operation == 40 { expect swap is none }  // So no operation was left out.
    expect exit_code == 0
    output = player.terminal_output()
    if operation == 1 { expect output.contains("couldn't be saved to {name}.") }
    if output.contains("couldn't be saved") { expect io.stat("mine.txt")?.kind == :pipe }
    if swap is none { expect output.contains("is kept in {name}.") }
  })
}

test "whenever my file is removed, leaving says either where my shelf is or that it isn't saved"
    with scenarios {
  set_time_limit(120s)
  input = each("quit", "quit\nquit", "ox", "ox\nquit", "look")
  operation = each(1..=40)
  with_program(() => {
    write_file("mine.txt", "{heading}practice seed jar=t ox=a\n")
    (run, removal) = sim.pause_at_file_operation(
      operation,
      5s,
      () => run_command("mine.txt", input),
      _ => io.remove("mine.txt"),
    )

    if operation == 40 { expect removal is none }           // So no operation was left out.
    if not run.stdout.contains("Welcome back.") { return }  // It was gone before it was opened.
    ending = run.stdout.trim_end()
    expect run.exit_code == 0
    expect ending.ends_with(goodbye("mine.txt").trim_end())
      or ending.ends_with(unsaved_goodbye.trim_end())
      or ending.ends_with("{warning}\n> quit\n\n{plain_goodbye.trim_end()}")
  })
}
