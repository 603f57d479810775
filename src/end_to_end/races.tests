// Another window or another program changes the game's file, at any step of a sitting.
import file_details
import io
import sim
import server/scenarios {
  CommandResult, becomes_true, read_file, run_command, start_command, write_file,
}
import ../expected { goodbye, heading, plain_goodbye, unsaved_goodbye, warning }
import ../main { with_program }

// No sitting here gets as far as this file operation.
const last_operation = 60

// A sync that stalls for 30 s counts as a failing disk, which crashes.tests covers.
const longest_pause = 5s

// Each operation's number is another run of the test that asks for it.
fn each_operation() -> Int { each(1..=last_operation) }

// Pauses `sitting` just before that file operation, while `intruder` runs. The intruder has no
// result if the sitting ended first.
fn interrupt<A, B>(
  operation: Int,
  sitting: concurrent fn() -> A,
  intruder: concurrent fn() -> B,
) -> (A, B?) {
  (first, second) = sim.pause_at_file_operation(operation, longest_pause, sitting, _ => intruder())
  if operation == last_operation { expect second is none }  // So no operation was left out.
  (first, second)
}

fn keep_one_tablet(tablet: Str, is_named_at_start: Bool) -> CommandResult {
  if is_named_at_start { return run_command("mine.txt", input: tablet) }
  run_command("", input: "{tablet}\nsave mine.txt")
}

// The window has said that this tablet is saved exactly when the file has it.
fn expect_honest(window: CommandResult, tablet: Str) {
  expect window.exit_code == 0 and window.stdout.contains("It goes on the shelf")
  text = read_file("mine.txt") else panic("neither window made the file")
  is_saved = not ["couldn't be saved", "already a file"].any(cue => window.stdout.contains(cue))
  expect text.lines().has(tablet) == is_saved

  // If the other window has added to the file since, the goodbye depends on which came first.
  is_overtaken = is_saved and text.lines().last() != tablet
  if not is_overtaken {
    expect window.stdout.ends_with(goodbye("mine.txt")) == is_saved
  }
}

test "two windows that start and save at once don't lose a tablet that either saved"
    with scenarios {
  set_time_limit(120s)
  (mine, theirs) = ("write ox", "practice seed jar=t ox=a")
  (names_mine, names_theirs) = (each(true, false), each(true, false))
  operation = each_operation()
  with_program(() => {
    (first, second) = interrupt(
      operation,
      () => keep_one_tablet(mine, names_mine),
      () => keep_one_tablet(theirs, names_theirs),
    )

    expect_honest(first, mine)
    if second is some(other) { expect_honest(other, theirs) }
    expect run_command("mine.txt").stdout.contains("Welcome back.")
  })
}

test "when one window discards as another writes, the file has just the changes that were saved"
    with scenarios {
  set_time_limit(120s)
  (is_discard_first, operation) = (each(true, false), each_operation())
  with_program(() => {
    seed = "practice seed jar=t ox=a\n"
    write_file("mine.txt", heading + seed)
    (first, second) = interrupt(
      operation,
      () => run_command("mine.txt", input: if is_discard_first { "discard 1" } else { "ox" }),
      () => run_command("mine.txt", input: if is_discard_first { "ox" } else { "discard 1" }),
    )

    windows = [some(first), second].filter_map(window => window?.stdout)
    saved = windows.filter(output => not output.contains("couldn't be saved"))
    expect not saved.is_empty()
    expect read_file("mine.txt")
      == heading
        + (if saved.any(output => output.contains("You soak")) { "" } else { seed })
        + (if saved.any(output => output.contains("It goes on")) { "write ox\n" } else { "" })
  })
}

// The simulated disk can't read a pipe, so where the real program would wait, this test stops.
test "a pipe that takes my file's place at any step of a save, or of leaving, isn't waited on"
    with scenarios {
  set_time_limit(120s)
  (name, line) = (each("mine.txt", "link"), each("ox", "discard 1", "save"))
  operation = each_operation()
  with_program(() => {
    write_file("mine.txt", "{heading}practice seed jar=t ox=a\n")
    file_details.make_symlink("mine.txt", "link")
    file_details.make_pipe("pipe", 0o666)
    player = start_command(name, has_terminal: true)
    expect becomes_true(1s, () => player.terminal_output().contains("Welcome back."))
    (exit_code, swap) = interrupt(
      operation,
      () => {
        player.type_text("{line}\nquit\nquit\n")
        player.wait_for_exit(1m)
      },
      () => io.rename("pipe", "mine.txt"),
    )

    expect exit_code == 0
    output = player.terminal_output()
    if operation == 1 { expect output.contains("couldn't be saved to {name}.") }
    if output.contains("couldn't be saved") { expect io.stat("mine.txt")?.kind == :pipe }
    if swap is none { expect output.contains("is kept in {name}.") }
  })
}

test "whenever my file is removed, leaving says either where my shelf is or that it isn't saved"
    with scenarios {
  set_time_limit(120s)
  input = each("quit", "quit\nquit", "ox", "ox\nquit", "look")
  operation = each_operation()
  with_program(() => {
    write_file("mine.txt", "{heading}practice seed jar=t ox=a\n")
    (run, removal) =
      interrupt(operation, () => run_command("mine.txt", input), () => io.remove("mine.txt"))

    if not run.stdout.contains("Welcome back.") { return }  // It was gone before it was opened.
    ending = run.stdout.trim_end()
    expect run.exit_code == 0
    expect ending.ends_with(goodbye("mine.txt").trim_end())
      or ending.ends_with(unsaved_goodbye.trim_end())
      or ending.ends_with("{warning}\n> quit\n\n{plain_goodbye.trim_end()}")
  })
}
