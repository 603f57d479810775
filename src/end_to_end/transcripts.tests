// Whole sittings, compared byte for byte with the transcripts in test/transcripts.
import server/scenarios { CommandResult, run_command, write_file }
import ../expected { heading }
import ../helpers { walkthrough }
import ../main { with_program }

const transcripts = embed "../../test/transcripts/"

// Types the lines that the transcript echoes, and expects all of it back.
fn expect_transcript(name: Str, arguments: Str = "") {
  (_, bytes) = transcripts.first_where(((file, _)) => file == name) else panic("it's missing")
  stdout = bytes.utf8_lossy()
  typed = stdout.lines().filter_map(line => line.strip_prefix("> "))
  expect run_command(arguments, input: "{typed.join("\n")}\n") == CommandResult { stdout }
}

// The text of a file in which the walkthrough has served this many customers.
fn shelf_after(served: Size) -> Text {
  heading + walkthrough()[..served].map(tablet => "write {tablet}\n").join("")
}

test "help, words and a script with no letters" with scenarios {
  with_program(() => expect_transcript("help_and_words.txt"))
}

test "each slip is explained, and shelves nothing" with scenarios {
  with_program(() => expect_transcript("slips.txt"))
}

test "a misreading is followed by its remedy" with scenarios {
  with_program(() => {
    write_file(
      "mine",
      shelf_after(5) + """
        practice mouth mouth=sa
        practice porridge woman=ma mouth=sa
        practice promise woman mouth=s
        practice salt mouth=s moon=u

        """,
    )

    expect_transcript("remedies.txt", "mine")
  })
}

test "a letter's tablets can't be discarded, and a lesson brings its picture back" with scenarios {
  with_program(() => {
    write_file(
      "mine",
      heading + """
        practice seed jar=t ox=a
        practice woman woman=m ox=a
        practice snake star=n ox

        """,
    )

    expect_transcript("refused_discards.txt", "mine")
  })
}

test "the last customer refuses anything but letters" with scenarios {
  with_program(() => {
    write_file("mine", shelf_after(20))
    expect_transcript("letters_alone.txt", "mine")
  })
}

test "play goes on after the ending, from a file with Windows line ends" with scenarios {
  with_program(() => {
    text = shelf_after(21).replace("write fish=ka jar=hint", "\nwrite fish=ka jar=hint")
    write_file("done", "\u{feff}{text.replace("\n", "\r\n")}")
    expect_transcript("after_the_ending.txt", "done")
  })
}

test "ask suggests practice when she isn't ready for the customer's word" with scenarios {
  with_program(() => {
    write_file(
      "mine",
      shelf_after(3) + """
        practice snake star=n ox=a
        practice sun ox=a star=n
        practice rain star=n moon=u
        write fish=ka jar=hint

        """,
    )

    expect_transcript("ask_for_practice.txt", "mine")
  })
}

test "the game doesn't start from a file with a tablet too many" with scenarios {
  with_program(() => {
    write_file("long", "{shelf_after(21)}write ox\n")
    expect run_command("long", input: "look\n") == CommandResult {
      exit_code: 1,
      stderr: "scribe: long: line 23: nobody is waiting for this tablet\n",
    }
  })
}
