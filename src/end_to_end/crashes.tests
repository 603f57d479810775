// A kill, a power cut or a failing disk, at any step of a save.
import server/scenarios { power_loss, read_file, run_command, write_file }
import ../expected { heading }
import ../main { with_program }
import ./fixtures { eight_tablets }

// The last answer to say that everything so far is saved counts this many tablets.
fn tablets_promised(output: Str, has_file: Bool) -> Int {
  var shelved = 0, promised = 0, is_saving = has_file
  for answer in output.split_text("\n> ") {
    is_tablet = answer.contains("It goes on the shelf")
    if is_tablet { shelved += 1 }
    if answer.contains("is kept in") { (is_saving, promised) = (true, shelved) }
    if is_tablet and is_saving and not answer.contains("couldn't be saved") { promised = shelved }
  }

  promised
}

test "however it's stopped, my file still opens, with every tablet that was saved" with scenarios {
  has_file = each(true, false)
  with_program(() => {
    input = "write ox\nsave mine.txt\nwrite fish=ka star=ni\npractice seed jar=t ox=a\n"
    run = simulate(() => run_command(if has_file { "mine.txt" } else { "" }, input))
    power_loss()
    expect run_command("mine.txt").exit_code == 0
    text = read_file("mine.txt") else panic("opening creates it")
    expect (heading + eight_tablets).starts_with(text) and text.ends_with("\n")
    expect text.lines().size - 1 >= tablets_promised(run.stdout, has_file)
  })
}

test "however a discard is stopped, my file opens, and has lost that tablet or none"
    with scenarios {
  with_program(() => {
    before = heading + eight_tablets
    after = before.replace("practice seed jar=t ox=a\n", "")
    write_file("mine.txt", before)
    run = simulate(() => run_command("mine.txt", input: "discard 3\n"))
    power_loss()
    expect run_command("mine.txt").exit_code == 0
    is_promised = run.stdout.contains("reuse the clay.\n\n") or run.stdout.contains("is kept in")
    text = read_file("mine.txt")
    expect text == after or (text == before and not is_promised)
  })
}
