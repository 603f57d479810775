// Saving a shelf, and coming back to it.
import io
import system
import server/scenarios { CommandResult, read_file, run_command, write_file }
import ../expected { goodbye, heading, plain_goodbye, warning }
import ../main { with_program }
import ./fixtures { eight_tablets, expect_dialogue, ferrywoman_example, first_day }

table NamePart | bytes: [u8]  | can_be_saved: Bool {
  letter       | "a"          | true
  accented     | "é"          | true
  private_use  | "\u{10fee9}" | true  // Within Stet, this stands for the byte E9 in a file's name.
  replacement  | "\u{fffd}"   | false
  stray_byte   | [0xe9]       | false
  cut_short    | [0xe2, 0x82] | false
}

// A simulated machine starts with a folder called data.
fn files_made() -> List<Text> { io.list_names(".").filter(name => name != "data") }

test "each tablet is saved with no extra words, and I go on as if I had never left" with scenarios {
  with_program(() => {
    second_day = "tablets\nread 3\nask\nox=a barley fish\n"
    unbroken = run_command("", input: first_day + second_day + "quit\nquit\n").stdout
    (first_part, some(rest)) = unbroken.cut_text("> tablets\n") else panic("it wasn't echoed")
    [second_part, _, parting] = rest.split_text("> quit\n").list() else panic("it didn't warn")
    expect run_command("mine.txt", input: first_day)
      == CommandResult { stdout: first_part + goodbye("mine.txt") }
    expect read_file("mine.txt") == heading + eight_tablets

    request = first_part.cut_text("--- Customer 8").1 else panic("the well digger didn't come")
    letters = parting.trim_suffix("{plain_goodbye}\n")
    expect letters.contains("It became a letter in")
    expect run_command("mine.txt", input: second_day + "save\nquit\n") == CommandResult {
      stdout: "THE FIRST SCRIBE\n\nWelcome back. Your shelf holds 8 tablets.\n\n"
        + "--- Customer 8{request}> tablets\n{second_part}"
        + "> save\n\nYour shelf is kept in mine.txt.\n\n> quit\n{letters}{goodbye("mine.txt")}\n",
    }

    expect read_file("mine.txt") == "{heading}{eight_tablets}write ox=a barley fish\n"
  })
}

test "tablets that I discard are still gone when I come back" with scenarios {
  with_program(() => {
    write_file(
      "mine.txt",
      """
        The First Scribe shelf
        write ox
        practice seed jar=t ox=a
        write fish=ka star=ni
        practice boat boat=ba
        write woman=ma star=ni

        """,
    )

    expect run_command("mine.txt", input: "discard 4\ndiscard 2\nquit\n").stdout.ends_with(
      "> discard 4\n\nYou soak tablet 4 and reuse the clay.\n\n"
        + "> discard 2\n\nYou soak tablet 2 and reuse the clay.\n\n> quit\n\n{goodbye("mine.txt")}\n"
    )

    output = run_command("mine.txt", input: "discard 2\n").stdout
    expect output.contains("Your shelf holds 3 tablets.")
    expect output.contains("  Noticed   fish=ka woman=ma\n  Adopted   star=ni\n")
    expect output.ends_with(
      "a customer's record, so it stays on the shelf.\n\n{goodbye("mine.txt")}"
    )
    expect read_file("mine.txt")
      == "{heading}write ox\nwrite fish=ka star=ni\nwrite woman=ma star=ni\n"
  })
}

test "a game with no file can be saved under one name and then another" with scenarios {
  with_program(() => {
    write_file("taken.txt", "a shopping list\n")
    expect_dialogue([
      ("write ox", ferrywoman_example),
      ("quit", warning),
      ("save", "Type it like this: save my-shelf"),
      ("quit", warning),
      ("save taken.txt", "There's already a file called taken.txt. Choose another name."),
      ("save nowhere/x", "Your shelf couldn't be saved to nowhere/x. Type save and another name."),
      ("save First", "Your shelf is kept in First."),
      ("SAVE My Shelf", "Your shelf is kept in My Shelf."),
      ("write fish=ka star=ni", "Borrow two pictures for their sounds again."),
      ("save My Shelf", "Your shelf is kept in My Shelf."),
      ("save First", "There's already a file called First. Choose another name."),
      ("quit", goodbye("My Shelf")),
    ])

    expect read_file("taken.txt") == "a shopping list\n"
    expect read_file("My Shelf") == "{heading}write ox\nwrite fish=ka star=ni\n"
    expect run_command("First", input: "tablets\n").stdout.ends_with("""
      > tablets

      1  alu (ox)  for the herder
      Type read and a number to take one down.

      Your shelf is kept in First.
      You put down the reed.

      """)
  })
}

test "a name that isn't UTF-8, or that holds U+FFFD, is a failed save" with scenarios {
  name = each(concat(["caf", [0xe9]]), concat(["caf\u{fffd}"]))
  with_program(() => {
    run = run_command("", input: concat(["ox\nsave ", name, "\nquit\nsave café\nsave ", name]))
    refusal = "Your shelf couldn't be saved to caf\u{fffd}. Type save and another name."
    expect run.stdout.ends_with(
      "\n{refusal}\n\n> quit\n\n{warning}\n> save café\n\nYour shelf is kept in café.\n\n"
        + "> save caf\u{fffd}\n\n{refusal}\n\n{goodbye("café")}"
    )

    expect files_made() == ["café"]
  })
}

test "save uses just the bytes that I typed, or else fails and makes no file" with scenarios {
  set_time_limit(120s)
  (first, second) = (each(NamePart.all), each(NamePart.all))
  typed = concat([first.bytes, second.bytes])
  started =
    NamePart.all.get(each(0..=NamePart.all.size)).map(part => concat([first.bytes, part.bytes]))
  with_program(() => {
    start = system.decode_file_name(started else [])
    output = run_command(start, input: concat(["ox\nsave ", typed, "\nquit"])).stdout
    answer = output.split_text("\n> ").list()[2]
    is_kept = started == typed or (first.can_be_saved and second.can_be_saved)
    expect answer.contains(if is_kept { "is kept in" } else { "couldn't be saved" })

    names = [started, if is_kept { typed } else { none }].filter_map(name => name)
    expect Set.of(files_made().map(name => system.raw_name_bytes(name))) == Set.of(names)
    for name in names {
      expect run_command(system.decode_file_name(name)).stdout.contains("holds 1 tablet.")
    }
  })
}
