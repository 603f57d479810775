// Leaving a game that has no file, by quit or at the end of the input.
import server/scenarios { run_command }
import ../expected { plain_goodbye, unsaved_goodbye, warning }
import ../main { with_program }
import ./fixtures { expect_dialogue, ferrywoman_example, first_day }

test "with nothing to lose, the end of the input is the same as quit" with scenarios {
  with_program(() => expect run_command("").stdout.ends_with("\n\n{plain_goodbye}"))
}

test "I can leave without saving, by a second quit or the end of the input" with scenarios {
  with_program(() => {
    expect_dialogue([("write ox", ferrywoman_example), ("exit", warning), ("quit", plain_goodbye)])
    expect_dialogue([("write ox", "{ferrywoman_example}\n\n{unsaved_goodbye}")])
    expect_dialogue([("write ox", ferrywoman_example), ("quit", "{warning}\n{unsaved_goodbye}")])
  })
}

test "at the end of the input, I see my letters before I'm told that they weren't saved"
    with scenarios {
  with_program(() => {
    input = "{first_day}ox=a barley fish\n"
    output = run_command("", input).stdout
    after_quit = run_command("", input: "{input}quit\nquit\n").stdout.split_text("> quit\n")
    parting = after_quit.last() else panic("it wasn't echoed")
    letters = parting.trim_suffix("{plain_goodbye}\n")
    expect letters.contains("It became a letter in")
    expect output.ends_with("{letters}{unsaved_goodbye}")
  })
}
