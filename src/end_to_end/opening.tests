// Starting the game with a file.
import server/scenarios { CommandResult, read_file, run_command, set_disk_fault, write_file }
import ../expected { goodbye, heading }
import ../helpers { walkthrough }
import ../main { with_program }

fn expect_no_start(name: Str, complaint: Str) {
  expect run_command(name, input: "write ox\n")
    == CommandResult { exit_code: 1, stderr: "scribe: {name}: {complaint}\n" }
}

test "a missing file is created, and with no tablets the game opens as a new one" with scenarios {
  with_program(() => {
    opening = run_command("").stdout.cut_text("  write ox\n").0
    for _ in 0..2 {
      expect run_command("mine.txt").stdout.starts_with(opening)
      expect read_file("mine.txt") == heading
    }
  })
}

test "a shelf with tablets opens with a welcome, and what look would show" with scenarios {
  with_program(() => {
    write_file("mine.txt", "{heading}write ox\n")
    (opening, rest) = run_command("mine.txt", input: "look\n").stdout.cut_text("> look\n\n")
    request =
      opening.strip_prefix("THE FIRST SCRIBE\n\nWelcome back. Your shelf holds 1 tablet.\n\n")
    expect request is some(shown)
      and shown.starts_with("--- Customer 2 of 21")
      and rest is some(answer)
      and answer.starts_with(shown)
  })
}

test "a finished game opens from a file that was typed by hand, and leaves it as it was"
    with scenarios {
  with_program(() => {
    text = "The First Scribe shelf\r\n\r\nWRITE Ox\r\nwrite fish = ka  star =ni\r\n\r\n"
      + walkthrough()[2..].join("\r\n")
    write_file("done.txt", text)
    run = run_command(
      "done.txt",
      input: "spell Ada\nread 2\nstory fish\npractice goat star woman\n",
    )
    expect run.stdout.starts_with("""
      THE FIRST SCRIBE

      Welcome back. Your shelf holds 21 tablets.

      The yard is quiet. Everyone has been served.

      > spell Ada

      The village would say "ata".
        .---------.
        |         |
        | ∀  ↑  ∀ |
      """)

    expect run.stdout.contains("Tablet 2, written for the ferrywoman: fish=ka star=ni\n")
    expect run.stdout.contains("It lent its whole sound to the name Kani,")
    expect run.stdout.ends_with("reuse the clay.\n\n{goodbye("done.txt")}")
    expect read_file("done.txt") == text
  })
}

test "the game doesn't start if a tablet doesn't earn its place" with scenarios {
  with_program(() => {
    text =
      "{heading}write ox\n\nwrite fish=ka star=ni\nwrite woman=ma star\nwrite fish=ka jar=hint\n"
    write_file("cut.txt", text)
    expect_no_start("cut.txt", "line 5: Nisaba doesn't read this tablet as the name Mani")
    expect read_file("cut.txt") == text
  })
}

test "a file that isn't a shelf is left as it was" with scenarios {
  text = each("write ox\n", "")
  with_program(() => {
    write_file("notes.txt", text)
    expect_no_start("notes.txt", `line 1: a shelf has to begin with "The First Scribe shelf"`)
    expect read_file("notes.txt") == text
  })
}

test "bytes that aren't text are reported by their line" with scenarios {
  with_program(() => {
    write_file("mine.txt", concat([heading, "write ox", [0xff]]))
    expect_no_start("mine.txt", `line 2: this isn't a tablet, such as "write fish=ka star=ni"`)
  })
}

test "the game doesn't start if its file can't be read or created" with scenarios {
  with_program(() => {
    write_file("folder/mine.txt", heading)
    expect_no_start("folder", "it's a folder")
    expect_no_start("nowhere/x", "no such file or folder")
    set_disk_fault(:full)
    expect_no_start("mine.txt", "the disk is full")
    expect read_file("mine.txt") is none
  })
}
