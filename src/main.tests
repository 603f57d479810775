// These tests run the real main on a simulated machine.
import file_details
import io
import sim
import system
import server/scenarios {
  CommandResult, becomes_true, power_loss, read_file, run_command, set_disk_fault, start_command,
  write_file,
}
import ./expected { goodbye, heading, plain_goodbye, unsaved_goodbye, warning }
import ./helpers { walkthrough }

pub fn with_program(scene: fn()) { scenarios.run(main, autostart: false, scene) }

test "it answers each line until quit" with scenarios {
  with_program(() => {
    run = run_command("", input: "words\nquit\nwords\n")
    expect run.exit_code == 0 and run.stdout.count("ka:debt") == 1
  })
}

test "a piped lesson is echoed with its spaces" with scenarios {
  with_program(() => {
    run = run_command("", input: "write ox\nwrite fish = ka star=  ni\n")
    expect run.stdout.contains("\n> write fish = ka star=  ni\n")
    expect run.stdout.contains("Customer 3 of 21")
  })
}

test "it takes one argument at most" with scenarios {
  with_program(() => {
    expect run_command("--help").stdout.contains("usage: scribe [FILE]")
    expect run_command("mine.txt extra").exit_code == 2
  })
}

test "on a terminal, it answers a line before it reads the next" with scenarios {
  with_program(() => {
    player = start_command("", has_terminal: true)
    expect becomes_true(1s, () => player.terminal_output().contains("Customer 1 of 21"))
    player.type_text("write ox\n")
    expect becomes_true(1s, () => player.terminal_output().contains("Customer 2 of 21"))
    expect not player.terminal_output().contains("> write ox")
    player.type_text("quit\n")
    expect becomes_true(1s, () => player.terminal_output().contains("Your shelf isn't saved."))
    player.type_text("quit\n")
    expect player.wait_for_exit(1s) == 0
  })
}

test "with nothing to lose, the end of the input is the same as quit" with scenarios {
  with_program(() => expect run_command("").stdout.ends_with("\n\n{plain_goodbye}"))
}

test "a line that isn't text is just a slip" with scenarios {
  with_program(() => {
    run = run_command("", input: concat([[0xff, 0x1b], "\r\nox"]))
    expect run.exit_code == 0 and run.stdout.contains("Customer 2 of 21")
  })
}

test "a missing file is created, and with no tablets the game opens as a new one" with scenarios {
  with_program(() => {
    opening = run_command("").stdout.cut_text("  write ox\n").0
    for _ in 0..2 {
      expect run_command("mine.txt").stdout.starts_with(opening)
      expect read_file("mine.txt") == heading
    }
  })
}

test "a shelf with tablets opens with a welcome, and what look would show" with scenarios {
  with_program(() => {
    write_file("mine.txt", "{heading}write ox\n")
    (opening, rest) = run_command("mine.txt", input: "look\n").stdout.cut_text("> look\n\n")
    request =
      opening.strip_prefix("THE FIRST SCRIBE\n\nWelcome back. Your shelf holds 1 tablet.\n\n")
    expect request is some(shown)
      and shown.starts_with("--- Customer 2 of 21")
      and rest is some(answer)
      and answer.starts_with(shown)
  })
}

test "a finished game opens from a file that was typed by hand, and leaves it as it was"
    with scenarios {
  with_program(() => {
    text = "The First Scribe shelf\r\n\r\nWRITE Ox\r\nwrite fish = ka  star =ni\r\n\r\n"
      + walkthrough()[2..].join("\r\n")
    write_file("done.txt", text)
    run = run_command(
      "done.txt",
      input: "spell Ada\nread 2\nstory fish\npractice goat star woman\n",
    )
    expect run.stdout.starts_with("""
      THE FIRST SCRIBE

      Welcome back. Your shelf holds 21 tablets.

      The yard is quiet. Everyone has been served.

      > spell Ada

      The village would say "ata".
        .---------.
        |         |
        | ∀  ↑  ∀ |
      """)

    expect run.stdout.contains("Tablet 2, written for the ferrywoman: fish=ka star=ni\n")
    expect run.stdout.contains("It lent its whole sound to the name Kani,")
    expect run.stdout.ends_with("reuse the clay.\n\n{goodbye("done.txt")}")
    expect read_file("done.txt") == text
  })
}

fn expect_no_start(name: Str, complaint: Str) {
  expect run_command(name, input: "write ox\n")
    == CommandResult { exit_code: 1, stderr: "scribe: {name}: {complaint}\n" }
}

test "the game doesn't start if a tablet doesn't earn its place" with scenarios {
  with_program(() => {
    text =
      "{heading}write ox\n\nwrite fish=ka star=ni\nwrite woman=ma star\nwrite fish=ka jar=hint\n"
    write_file("cut.txt", text)
    expect_no_start("cut.txt", "line 5: Nisaba doesn't read this tablet as the name Mani")
    expect read_file("cut.txt") == text
  })
}

test "a file that isn't a shelf is left as it was" with scenarios {
  text = each("write ox\n", "")
  with_program(() => {
    write_file("notes.txt", text)
    expect_no_start("notes.txt", `line 1: a shelf has to begin with "The First Scribe shelf"`)
    expect read_file("notes.txt") == text
  })
}

test "bytes that aren't text are reported by their line" with scenarios {
  with_program(() => {
    write_file("mine.txt", concat([heading, "write ox", [0xff]]))
    expect_no_start("mine.txt", `line 2: this isn't a tablet, such as "write fish=ka star=ni"`)
  })
}

test "the game doesn't start if its file can't be read or created" with scenarios {
  with_program(() => {
    write_file("folder/mine.txt", heading)
    expect_no_start("folder", "it's a folder")
    expect_no_start("nowhere/x", "no such file or folder")
    set_disk_fault(:full)
    expect_no_start("mine.txt", "the disk is full")
    expect read_file("mine.txt") is none
  })
}

const eight_tablets = """
  write ox
  write fish=ka star=ni
  practice seed jar=t ox=a
  write woman=ma star=ni
  write fish=ka jar=hint
  write jar=tu star man=hint
  write woman=ma barley=s
  write barley=s star fish

  """

// These lines shelve the eight tablets. One is misread, and one teaches her nothing.
const first_day = """
  write ox
  write fish
  write fish=ka star=ni
  practice seed jar=t ox=a
  practice seed jar=t ox=a
  woman=ma star=ni
  fish=ka jar=hint
  jar=tu star man=hint
  woman=ma barley=s
  barley=s star fish

  """

test "each tablet is saved with no extra words, and I go on as if I had never left" with scenarios {
  with_program(() => {
    second_day = "tablets\nread 3\nask\nox=a barley fish\n"
    unbroken = run_command("", input: first_day + second_day + "quit\nquit\n").stdout
    (first_part, some(rest)) = unbroken.cut_text("> tablets\n") else panic("it wasn't echoed")
    [second_part, _, parting] = rest.split_text("> quit\n").list() else panic("it didn't warn")
    expect run_command("mine.txt", input: first_day)
      == CommandResult { stdout: first_part + goodbye("mine.txt") }
    expect read_file("mine.txt") == heading + eight_tablets

    request = first_part.cut_text("--- Customer 8").1 else panic("the well digger didn't come")
    letters = parting.trim_suffix("{plain_goodbye}\n")
    expect letters.contains("It became a letter in")
    expect run_command("mine.txt", input: second_day + "save\nquit\n") == CommandResult {
      stdout: "THE FIRST SCRIBE\n\nWelcome back. Your shelf holds 8 tablets.\n\n"
        + "--- Customer 8{request}> tablets\n{second_part}"
        + "> save\n\nYour shelf is kept in mine.txt.\n\n> quit\n{letters}{goodbye("mine.txt")}\n",
    }

    expect read_file("mine.txt") == "{heading}{eight_tablets}write ox=a barley fish\n"
  })
}

test "tablets that I discard are still gone when I come back" with scenarios {
  with_program(() => {
    write_file(
      "mine.txt",
      """
        The First Scribe shelf
        write ox
        practice seed jar=t ox=a
        write fish=ka star=ni
        practice boat boat=ba
        write woman=ma star=ni

        """,
    )

    expect run_command("mine.txt", input: "discard 4\ndiscard 2\nquit\n").stdout.ends_with(
      "> discard 4\n\nYou soak tablet 4 and reuse the clay.\n\n"
        + "> discard 2\n\nYou soak tablet 2 and reuse the clay.\n\n> quit\n\n{goodbye("mine.txt")}\n"
    )

    output = run_command("mine.txt", input: "discard 2\n").stdout
    expect output.contains("Your shelf holds 3 tablets.")
    expect output.contains("  Noticed   fish=ka woman=ma\n  Adopted   star=ni\n")
    expect output.ends_with(
      "a customer's record, so it stays on the shelf.\n\n{goodbye("mine.txt")}"
    )
    expect read_file("mine.txt")
      == "{heading}write ox\nwrite fish=ka star=ni\nwrite woman=ma star=ni\n"
  })
}

// Types the lines into a new game, and expects each answer to end as it's given here.
fn expect_dialogue(turns: [(Str, Str)]) {
  run = run_command("", input: turns.map(((line, _)) => "{line}\n").join(""))
  answers = run.stdout.split_text("\n> ").list()[1..]
  expect run.exit_code == 0 and answers.size == turns.size
  for at, (line, ending) in turns {
    expect answers[at].starts_with("{line}\n")
    expect answers[at].trim_end().ends_with("\n\n{ending.trim_end()}")
  }
}

const ferrywoman_example = """
  A name can't be drawn, but a fish is "ka" and a star is "ni". Give Nisaba a
  lesson for each sign:
    write fish=ka star=ni
  """

test "a game with no file can be saved under one name and then another" with scenarios {
  with_program(() => {
    write_file("taken.txt", "a shopping list\n")
    expect_dialogue([
      ("write ox", ferrywoman_example),
      ("quit", warning),
      ("save", "Type it like this: save my-shelf"),
      ("quit", warning),
      ("save taken.txt", "There's already a file called taken.txt. Choose another name."),
      ("save nowhere/x", "Your shelf couldn't be saved to nowhere/x. Type save and another name."),
      ("save First", "Your shelf is kept in First."),
      ("SAVE My Shelf", "Your shelf is kept in My Shelf."),
      ("write fish=ka star=ni", "Borrow two pictures for their sounds again."),
      ("save My Shelf", "Your shelf is kept in My Shelf."),
      ("save First", "There's already a file called First. Choose another name."),
      ("quit", goodbye("My Shelf")),
    ])

    expect read_file("taken.txt") == "a shopping list\n"
    expect read_file("My Shelf") == "{heading}write ox\nwrite fish=ka star=ni\n"
    expect run_command("First", input: "tablets\n").stdout.ends_with("""
      > tablets

      1  alu (ox)  for the herder
      Type read and a number to take one down.

      Your shelf is kept in First.
      You put down the reed.

      """)
  })
}

// A simulated machine starts with a folder called data.
fn files_made() -> List<Text> { io.list_names(".").filter(name => name != "data") }

test "a name that isn't UTF-8, or that holds U+FFFD, is a failed save" with scenarios {
  name = each(concat(["caf", [0xe9]]), concat(["caf\u{fffd}"]))
  with_program(() => {
    run = run_command("", input: concat(["ox\nsave ", name, "\nquit\nsave café\nsave ", name]))
    refusal = "Your shelf couldn't be saved to caf\u{fffd}. Type save and another name."
    expect run.stdout.ends_with(
      "\n{refusal}\n\n> quit\n\n{warning}\n> save café\n\nYour shelf is kept in café.\n\n"
        + "> save caf\u{fffd}\n\n{refusal}\n\n{goodbye("café")}"
    )

    expect files_made() == ["café"]
  })
}

table NamePart | bytes: [u8]  | can_be_saved: Bool {
  letter       | "a"          | true
  accented     | "é"          | true
  private_use  | "\u{10fee9}" | true  // Within Stet, this stands for the byte E9 in a file's name.
  replacement  | "\u{fffd}"   | false
  stray_byte   | [0xe9]       | false
  cut_short    | [0xe2, 0x82] | false
}

test "save uses just the bytes that I typed, or else fails and makes no file" with scenarios {
  set_time_limit(120s)
  (first, second) = (each(NamePart.all), each(NamePart.all))
  typed = concat([first.bytes, second.bytes])
  started =
    NamePart.all.get(each(0..=NamePart.all.size)).map(part => concat([first.bytes, part.bytes]))
  with_program(() => {
    start = system.decode_file_name(started else [])
    output = run_command(start, input: concat(["ox\nsave ", typed, "\nquit"])).stdout
    answer = output.split_text("\n> ").list()[2]
    is_kept = started == typed or (first.can_be_saved and second.can_be_saved)
    expect answer.contains(if is_kept { "is kept in" } else { "couldn't be saved" })

    names = [started, if is_kept { typed } else { none }].filter_map(name => name)
    expect Set.of(files_made().map(name => system.raw_name_bytes(name))) == Set.of(names)
    for name in names {
      expect run_command(system.decode_file_name(name)).stdout.contains("holds 1 tablet.")
    }
  })
}

test "I can leave without saving, by a second quit or the end of the input" with scenarios {
  with_program(() => {
    expect_dialogue([("write ox", ferrywoman_example), ("exit", warning), ("quit", plain_goodbye)])
    expect_dialogue([("write ox", "{ferrywoman_example}\n\n{unsaved_goodbye}")])
    expect_dialogue([("write ox", ferrywoman_example), ("quit", "{warning}\n{unsaved_goodbye}")])
  })
}

test "at the end of the input, I see my letters before I'm told that they weren't saved"
    with scenarios {
  with_program(() => {
    input = "{first_day}ox=a barley fish\n"
    output = run_command("", input).stdout
    after_quit = run_command("", input: "{input}quit\nquit\n").stdout.split_text("> quit\n")
    parting = after_quit.last() else panic("it wasn't echoed")
    letters = parting.trim_suffix("{plain_goodbye}\n")
    expect letters.contains("It became a letter in")
    expect output.ends_with("{letters}{unsaved_goodbye}")
  })
}

// The last answer to say that everything so far is saved counts this many tablets.
fn tablets_promised(output: Str, has_file: Bool) -> Int {
  var shelved = 0, promised = 0, is_saving = has_file
  for answer in output.split_text("\n> ") {
    is_tablet = answer.contains("It goes on the shelf")
    if is_tablet { shelved += 1 }
    if answer.contains("is kept in") { (is_saving, promised) = (true, shelved) }
    if is_tablet and is_saving and not answer.contains("couldn't be saved") { promised = shelved }
  }

  promised
}

test "however it's stopped, my file still opens, with every tablet that was saved" with scenarios {
  has_file = each(true, false)
  with_program(() => {
    input = "write ox\nsave mine.txt\nwrite fish=ka star=ni\npractice seed jar=t ox=a\n"
    run = simulate(() => run_command(if has_file { "mine.txt" } else { "" }, input))
    power_loss()
    expect run_command("mine.txt").exit_code == 0
    text = read_file("mine.txt") else panic("opening creates it")
    expect (heading + eight_tablets).starts_with(text) and text.ends_with("\n")
    expect text.lines().size - 1 >= tablets_promised(run.stdout, has_file)
  })
}

test "however a discard is stopped, my file opens, and has lost that tablet or none"
    with scenarios {
  with_program(() => {
    before = heading + eight_tablets
    after = before.replace("practice seed jar=t ox=a\n", "")
    write_file("mine.txt", before)
    run = simulate(() => run_command("mine.txt", input: "discard 3\n"))
    power_loss()
    expect run_command("mine.txt").exit_code == 0
    is_promised = run.stdout.contains("reuse the clay.\n\n") or run.stdout.contains("is kept in")
    text = read_file("mine.txt")
    expect text == after or (text == before and not is_promised)
  })
}

fn keep_one_tablet(tablet: Str, is_named_at_start: Bool) -> CommandResult {
  if is_named_at_start { return run_command("mine.txt", input: tablet) }
  run_command("", input: "{tablet}\nsave mine.txt")
}

// The window has said that this tablet is saved exactly when the file has it.
fn expect_honest(window: CommandResult, tablet: Str) {
  expect window.exit_code == 0 and window.stdout.contains("It goes on the shelf")
  text = read_file("mine.txt") else panic("neither window made the file")
  is_saved = not ["couldn't be saved", "already a file"].any(cue => window.stdout.contains(cue))
  expect text.lines().has(tablet) == is_saved

  // If the other window has added to the file since, the goodbye depends on which came first.
  is_overtaken = is_saved and text.lines().last() != tablet
  if not is_overtaken {
    expect window.stdout.ends_with(goodbye("mine.txt")) == is_saved
  }
}

test "two windows that start and save at once don't lose a tablet that either saved"
    with scenarios {
  set_time_limit(120s)
  (mine, theirs) = ("write ox", "practice seed jar=t ox=a")
  (names_mine, names_theirs) = (each(true, false), each(true, false))
  operation = each(1..=60)
  with_program(() => {
    (first, second) = sim.pause_at_file_operation(
      operation,
      5s,  // A sync that stalls for 30 s counts as a failing disk, which the test above covers.
      () => keep_one_tablet(mine, names_mine),
      _ => keep_one_tablet(theirs, names_theirs),
    )

    if operation == 60 { expect second is none }  // So no operation was left out.
    expect_honest(first, mine)
    if second is some(other) { expect_honest(other, theirs) }
    expect run_command("mine.txt").stdout.contains("Welcome back.")
  })
}

test "when one window discards as another writes, the file has just the changes that were saved"
    with scenarios {
  set_time_limit(120s)
  (is_discard_first, operation) = (each(true, false), each(1..=40))
  with_program(() => {
    seed = "practice seed jar=t ox=a\n"
    write_file("mine.txt", heading + seed)
    (first, second) = sim.pause_at_file_operation(
      operation,
      5s,
      () => run_command("mine.txt", input: if is_discard_first { "discard 1" } else { "ox" }),
      _ => run_command("mine.txt", input: if is_discard_first { "ox" } else { "discard 1" }),
    )

    if operation == 40 { expect second is none }  // So no operation was left out.
    windows = [some(first), second].filter_map(window => window?.stdout)
    saved = windows.filter(output => not output.contains("couldn't be saved"))
    expect not saved.is_empty()
    expect read_file("mine.txt")
      == heading
        + (if saved.any(output => output.contains("You soak")) { "" } else { seed })
        + (if saved.any(output => output.contains("It goes on")) { "write ox\n" } else { "" })
  })
}

// The simulated disk can't read a pipe, so where the real program would wait, this test stops.
test "a pipe that takes my file's place at any step of a save, or of leaving, isn't waited on"
    with scenarios {
  set_time_limit(120s)
  (name, line) = (each("mine.txt", "link"), each("ox", "discard 1", "save"))
  operation = each(1..=40)
  with_program(() => {
    write_file("mine.txt", "{heading}practice seed jar=t ox=a\n")
    file_details.make_symlink("mine.txt", "link")
    file_details.make_pipe("pipe", 0o666)
    player = start_command(name, has_terminal: true)
    expect becomes_true(1s, () => player.terminal_output().contains("Welcome back."))
    (exit_code, swap) = sim.pause_at_file_operation(
      operation,
      5s,
      () => {
        player.type_text("{line}\nquit\nquit\n")
        player.wait_for_exit(1m)
      },
      _ => io.rename("pipe", "mine.txt"),
    )

    if operation == 40 { expect swap is none }  // So no operation was left out.
    expect exit_code == 0
    output = player.terminal_output()
    if operation == 1 { expect output.contains("couldn't be saved to {name}.") }
    if output.contains("couldn't be saved") { expect io.stat("mine.txt")?.kind == :pipe }
    if swap is none { expect output.contains("is kept in {name}.") }
  })
}

test "whenever my file is removed, leaving says either where my shelf is or that it isn't saved"
    with scenarios {
  set_time_limit(120s)
  input = each("quit", "quit\nquit", "ox", "ox\nquit", "look")
  operation = each(1..=40)
  with_program(() => {
    write_file("mine.txt", "{heading}practice seed jar=t ox=a\n")
    (run, removal) = sim.pause_at_file_operation(
      operation,
      5s,
      () => run_command("mine.txt", input),
      _ => io.remove("mine.txt"),
    )

    if operation == 40 { expect removal is none }           // So no operation was left out.
    if not run.stdout.contains("Welcome back.") { return }  // It was gone before it was opened.
    ending = run.stdout.trim_end()
    expect run.exit_code == 0
    expect ending.ends_with(goodbye("mine.txt").trim_end())
      or ending.ends_with(unsaved_goodbye.trim_end())
      or ending.ends_with("{warning}\n> quit\n\n{plain_goodbye.trim_end()}")
  })
}
