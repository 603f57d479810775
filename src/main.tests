// These tests run the real main on a simulated machine.
import server/scenarios {
  CommandResult, becomes_true, read_file, run_command, set_disk_fault, start_command, write_file,
}
import ./helpers { walkthrough }

fn with_program(scene: fn()) { scenarios.run(main, autostart: false, scene) }

test "it answers each line until quit" with scenarios {
  with_program(() => {
    run = run_command("", input: "words\nquit\nwords\n")
    expect run.exit_code == 0 and run.stdout.count("ka:debt") == 1
  })
}

test "a piped lesson is echoed with its spaces" with scenarios {
  with_program(() => {
    run = run_command("", input: "write ox\nwrite fish = ka star=  ni\n")
    expect run.stdout.contains("\n> write fish = ka star=  ni\n")
    expect run.stdout.contains("Customer 3 of 21")
  })
}

test "it takes one argument at most" with scenarios {
  with_program(() => {
    expect run_command("--help").stdout.contains("usage")
    expect run_command("mine.txt extra").exit_code == 2
  })
}

test "on a terminal, it answers a line before it reads the next" with scenarios {
  with_program(() => {
    player = start_command("", has_terminal: true)
    expect becomes_true(1s, () => player.terminal_output().contains("Customer 1 of 21"))
    player.type_text("write ox\n")
    expect becomes_true(1s, () => player.terminal_output().contains("Customer 2 of 21"))
    expect not player.terminal_output().contains("> write ox")
    player.type_text("quit\n")
    expect player.wait_for_exit(1s) == 0
  })
}

test "the end of the input is the same as quit" with scenarios {
  with_program(() => expect run_command("").stdout.ends_with("You put down the reed.\n"))
}

test "a line that isn't text is just a slip" with scenarios {
  with_program(() => {
    run = run_command("", input: concat([[0xff, 0x1b], "\r\nox"]))
    expect run.exit_code == 0 and run.stdout.contains("Customer 2 of 21")
  })
}

const heading = "The First Scribe shelf\n"

test "a missing file is created, and with no tablets the game opens as a new one" with scenarios {
  with_program(() => {
    opening = run_command("").stdout.cut_text("  write ox\n").0
    for _ in 0..2 {
      expect run_command("mine.txt").stdout.starts_with(opening)
      expect read_file("mine.txt") == heading
    }
  })
}

test "a shelf with tablets opens with a welcome, and what look would show" with scenarios {
  with_program(() => {
    write_file("mine.txt", "{heading}write ox\n")
    (opening, rest) = run_command("mine.txt", input: "look\n").stdout.cut_text("> look\n\n")
    request =
      opening.strip_prefix("THE FIRST SCRIBE\n\nWelcome back. Your shelf holds 1 tablet.\n\n")
    expect request is some(shown)
      and shown.starts_with("--- Customer 2 of 21")
      and rest is some(answer)
      and answer.starts_with(shown)
  })
}

test "a finished game opens from a file that was typed by hand, and leaves it as it was"
    with scenarios {
  with_program(() => {
    text = "The First Scribe shelf\r\n\r\nWRITE Ox\r\nwrite fish = ka  star =ni\r\n\r\n"
      + walkthrough()[2..].join("\r\n")
    write_file("done.txt", text)
    run = run_command(
      "done.txt",
      input: "spell Ada\nread 2\nstory fish\npractice goat star woman\n",
    )
    expect run.stdout.starts_with("""
      THE FIRST SCRIBE

      Welcome back. Your shelf holds 21 tablets.

      The yard is quiet. Everyone has been served.

      > spell Ada

      The village would say "ata".
        .---------.
        |         |
        | ∀  ↑  ∀ |
      """)

    expect run.stdout.contains("Tablet 2, written for the ferrywoman: fish=ka star=ni\n")
    expect run.stdout.contains("It lent its whole sound to the name Kani,")
    expect run.stdout.contains("it teaches her nothing new")
    expect read_file("done.txt") == text
  })
}

fn expect_no_start(name: Str, complaint: Str) {
  expect run_command(name, input: "write ox\n")
    == CommandResult { exit_code: 1, stderr: "scribe: {name}: {complaint}\n" }
}

test "the game doesn't start if a tablet doesn't earn its place" with scenarios {
  with_program(() => {
    text =
      "{heading}write ox\n\nwrite fish=ka star=ni\nwrite woman=ma star\nwrite fish=ka jar=hint\n"
    write_file("cut.txt", text)
    expect_no_start("cut.txt", "line 5: Nisaba doesn't read this tablet as the name Mani")
    expect read_file("cut.txt") == text
  })
}

test "a file that isn't a shelf is left as it was" with scenarios {
  text = each("write ox\n", "")
  with_program(() => {
    write_file("notes.txt", text)
    expect_no_start("notes.txt", `line 1: a shelf has to begin with "The First Scribe shelf"`)
    expect read_file("notes.txt") == text
  })
}

test "bytes that aren't text are reported by their line" with scenarios {
  with_program(() => {
    write_file("mine.txt", concat([heading, "write ox", [0xff]]))
    expect_no_start("mine.txt", `line 2: this isn't a tablet, such as "write fish=ka star=ni"`)
  })
}

test "the game doesn't start if its file can't be read or created" with scenarios {
  with_program(() => {
    write_file("folder/mine.txt", heading)
    expect_no_start("folder", "it's a folder")
    expect_no_start("nowhere/x", "no such file or folder")
    set_disk_fault(:full)
    expect_no_start("mine.txt", "the disk is full")
    expect read_file("mine.txt") is none
  })
}

const eight_tablets = """
  write ox
  write fish=ka star=ni
  practice seed jar=t ox=a
  write woman=ma star=ni
  write fish=ka jar=hint
  write jar=tu star man=hint
  write woman=ma barley=s
  write barley=s star fish

  """

// These lines shelve the eight tablets. One is misread, and one teaches her nothing.
const first_day = """
  write ox
  write fish
  write fish=ka star=ni
  practice seed jar=t ox=a
  practice seed jar=t ox=a
  woman=ma star=ni
  fish=ka jar=hint
  jar=tu star man=hint
  woman=ma barley=s
  barley=s star fish

  """

test "each tablet is saved with no extra words, and the game goes on as if I had never left"
    with scenarios {
  with_program(() => {
    second_day = "tablets\nread 3\nask\nox=a barley fish\n"
    unbroken = run_command("", input: first_day + second_day).stdout
    (before, some(after)) = unbroken.cut_text("> tablets\n") else panic("it wasn't echoed")
    expect run_command("mine.txt", input: first_day).stdout.starts_with(before)
    expect read_file("mine.txt") == heading + eight_tablets

    run = run_command("mine.txt", input: second_day)
    expect run.stdout.starts_with("THE FIRST SCRIBE\n\nWelcome back. Your shelf holds 8 tablets.\n")
    expect run.stdout.ends_with("> tablets\n{after}")
    expect read_file("mine.txt") == "{heading}{eight_tablets}write ox=a barley fish\n"
  })
}
