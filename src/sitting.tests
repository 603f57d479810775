import file_details
import io
import system { FakeDisk }
import ./expected { goodbye, heading, plain_goodbye, unsaved_goodbye, warning }

with Fs, Disk, FileInfo, FileControl = FakeDisk.new()

const complaint = "Your shelf couldn't be saved to mine. Type save and another name.\n"

fn sit_down() -> Sitting { Sitting.open("mine", "mine") }

fn Sitting.answer(edit self, line: Str) -> Text { @respond(line).text }

fn last_reply(text: Str) -> Reply { Reply { text, is_last: true } }

test "after a save fails, play goes on, and the next tablet tries again with all that's unsaved" {
  var sitting = sit_down(), fileless = Sitting.new()
  Fs.free_bytes = 0
  expect sitting.answer("ox") == fileless.answer("ox") + complaint
  Fs.free_bytes = 1_000_000
  for line in ["look", "fish"] { expect sitting.answer(line) == fileless.answer(line) }
  expect io.read_text("mine") == heading

  expect sitting.answer("fish=ka star=ni") == fileless.answer("fish=ka star=ni")
  expect io.read_text("mine") == "{heading}write ox\nwrite fish=ka star=ni\n"
}

test "a second window's tablet is left alone, even if it's the same as mine" {
  var first = sit_down(), second = sit_down()
  theirs = each("write ox", "practice seed jar=t ox=a")
  _ = second.answer(theirs)
  for line in ["write ox", "fish=ka star=ni"] { expect first.answer(line).ends_with(complaint) }
  expect io.read_text("mine") == "{heading}{theirs}\n"
  expect not second.answer("practice goat star=ni woman=ma").contains(complaint)
}

test "a file that was edited or removed is left that way" {
  var sitting = sit_down()
  contents: Text? = each(none, "", "{heading}\n", heading.upper_ascii())
  if contents is some(text) { io.save("mine", text) } else { io.remove("mine") }
  expect sitting.answer("ox").ends_with(complaint)
  expect Fs.files.get("mine").map(bytes => bytes.utf8_lossy()) == contents
}

test "a file that was typed by hand is saved in the game's own form" {
  io.save("mine", "The First Scribe shelf\r\n\r\n  OX")
  var sitting = sit_down()
  _ = sitting.answer("fish = ka star = ni")
  expect io.read_text("mine") == "{heading}write ox\nwrite fish=ka star=ni\n"
}

test "a save goes through a link, which stays a link" {
  io.make_folders("games")
  file_details.make_symlink("games", "shortcut")
  file_details.make_symlink("real", "games/hop")
  target: Path = each("games/real", "shortcut/real", "/here/games/hop")
  file_details.make_symlink(target, "mine")
  var sitting = sit_down()
  _ = sitting.answer("ox")
  expect io.read_text("games/real") == "{heading}write ox\n"
  expect file_details.link_target("mine") == target.display().bytes
}

test "wherever a save fails, the next one works" {
  var sitting = sit_down()
  change = each(0..12)
  Fs.failing_changes = [change]
  is_failed = sitting.answer("ox").ends_with(complaint)
  if change == 11 { expect not is_failed }  // So no change was left out.
  Fs.failing_changes = []
  expect not sitting.answer("fish=ka star=ni").contains(complaint)
  expect io.read_text("mine") == "{heading}write ox\nwrite fish=ka star=ni\n"
}

test "any line gets whole lines in answer, with no control characters" (line: Text) {
  var sitting = Sitting.new()
  text = sitting.answer(each(line, "write {line}", "fish={line}", "spell {line}", "save {line}"))
  expect text.ends_with("\n") and text.chars.all(c => c == '\n' or not c.is_unsafe_to_print())
}

test "no file is touched until I save" {
  var sitting = Sitting.new()
  _ = sitting.answer("ox")
  expect sitting.answer("save") == "Type it like this: save my-shelf\n"
  expect Fs.files.is_empty()
  expect sitting.answer("save mine") == "Your shelf is kept in mine.\n"
  expect Fs.files.keys() == ["mine"] and io.read_text("mine") == "{heading}write ox\n"
}

test "a new name becomes the game's file, and the earlier one stays as it stands" {
  var sitting = sit_down()
  _ = sitting.answer("ox")
  expect sitting.answer("save Other") == "Your shelf is kept in Other.\n"
  _ = sitting.answer("fish=ka star=ni")
  expect sitting.answer(each("save", "save Other")) == "Your shelf is kept in Other.\n"
  expect sitting.answer("save mine") == "There's already a file called mine. Choose another name.\n"
  expect io.read_text("mine") == "{heading}write ox\n"
  expect io.read_text("Other") == "{heading}write ox\nwrite fish=ka star=ni\n"
}

test "any other name that exists is refused, even on a full disk" {
  var sitting = sit_down()
  io.make_folders("folder")
  io.save("taken", "a shopping list")
  file_details.make_symlink("nothing", "link")
  if each(false, true) { Fs.free_bytes = 0 }
  before = copy Fs.files
  name = each("taken", "folder", "link", "./mine", ".")
  expect sitting.answer("save {name}")
    == "There's already a file called {name}. Choose another name.\n"
  expect Fs.files == before
}

test "after a failed save, the game keeps the file that it had" {
  var sitting = sit_down()
  expect sitting.answer("save nowhere/x")
    == "Your shelf couldn't be saved to nowhere/x. Type save and another name.\n"
  _ = sitting.answer("ox")
  expect io.read_text("mine") == "{heading}write ox\n"
}

test "save leaves a second window's tablets alone, and another name rescues mine" {
  var first = sit_down(), second = sit_down()
  _ = second.answer("practice seed jar=t ox=a")
  expect first.answer(each("save", "save mine")) == complaint
  _ = first.answer("ox")
  expect first.answer("save rescued") == "Your shelf is kept in rescued.\n"
  expect io.read_text("mine") == "{heading}practice seed jar=t ox=a\n"
  expect io.read_text("rescued") == "{heading}write ox\n"
}

test "a name may be a path, and is shown whole however long it is" {
  var sitting = Sitting.new()
  io.make_folders("games")
  name = "games/{"My  Shelf ".repeat(9)}2"
  expect sitting.answer("save {name}") == "Your shelf is kept in {name}.\n"
  expect Fs.files.keys() == [name]
}

test "with no tablet to lose, quit leaves at once" {
  var fileless = Sitting.new(), sitting = sit_down()
  expect fileless.respond("quit") == last_reply(plain_goodbye)
  expect sitting.respond("quit") == last_reply(goodbye("mine"))
}

test "only a second quit on the very next line leaves a tablet unsaved" {
  var sitting = Sitting.new()
  _ = sitting.answer("ox")
  expect sitting.respond(each("quit", "exit")) == Reply { text: warning }
  _ = sitting.answer(each("", "look", "dance", "quit now", "save", "save nowhere/x", "fish"))
  expect sitting.respond("quit") == Reply { text: warning }
  expect sitting.respond(each("quit", " EXIT ")) == last_reply(plain_goodbye)
}

test "a shelf isn't said to be kept until its last tablet is saved" {
  var sitting = sit_down()
  Fs.free_bytes = 0
  _ = sitting.answer("ox")
  expect sitting.answer("save") == complaint
  Fs.free_bytes = 1_000_000
  expect sitting.end_input() == unsaved_goodbye
  expect sitting.respond("quit") == Reply { text: warning }
  _ = sitting.answer(each("save", "fish=ka star=ni"))
  expect sitting.respond("quit") == last_reply(goodbye("mine"))
}

// The ways in which something else can spoil the game's file.
type Mishap = removed | emptied | lengthened | recased | made_a_folder

fn spoil(mishap: Mishap) {
  text = io.read_text("mine")
  io.remove("mine")
  match mishap {
    :removed => {}
    :emptied => io.save("mine", "")
    :lengthened => io.save("mine", "{text}\n")
    :recased => io.save("mine", text.upper_ascii())
    :made_a_folder => io.make_folders("mine")
  }
}

test "leaving looks at the file again, and doesn't write to it" {
  var sitting = sit_down()
  _ = sitting.answer("ox")
  if each(false, true) { sitting = sit_down() }
  spoil(each(Mishap.all))
  before = copy Fs.files
  expect sitting.end_input() == unsaved_goodbye
  expect sitting.respond("quit") == Reply { text: warning }
  expect sitting.respond("quit") == last_reply(plain_goodbye)
  expect Fs.files == before
}

test "an empty shelf whose file was spoiled has nothing to lose, but isn't said to be kept" {
  var sitting = sit_down()
  spoil(each(Mishap.all))
  expect sitting.end_input() == plain_goodbye
    and sitting.respond("quit") == last_reply(plain_goodbye)
}

test "a shelf whose file was removed is kept again under a new name, or if the file comes back" {
  var sitting = Sitting.new()
  _ = sitting.answer("ox")
  _ = sitting.answer("save first")
  io.rename("first", "moved")
  expect sitting.respond("quit") == Reply { text: warning }
  if each(false, true) {
    _ = sitting.answer("save mine")
    expect sitting.respond("quit") == last_reply(goodbye("mine"))
  } else {
    io.rename("moved", "first")
    expect sitting.answer("quit").starts_with("Your shelf is kept in first.\n")
  }
}

test "a failed save with nothing new to save leaves my shelf kept" {
  var sitting = sit_down()
  _ = sitting.answer("ox")
  Fs.free_bytes = 0
  expect sitting.answer("save") == complaint
  expect sitting.respond("quit") == last_reply(goodbye("mine"))
}

test "once a second window has added to the file, only that one says that its shelf is kept" {
  var first = sit_down()
  _ = first.answer("ox")
  var second = sit_down()
  _ = second.answer("practice seed jar=t ox=a")
  expect first.respond("quit") == Reply { text: warning }
    and first.respond("quit") == last_reply(plain_goodbye)
  expect second.respond("quit") == last_reply(goodbye("mine"))
}

const seed = "practice seed jar=t ox=a"
const soaked = "You soak tablet 1 and reuse the clay.\n"

test "with no file, quit just leaves once the last tablet is discarded" {
  var sitting = Sitting.new()
  _ = sitting.answer(seed)
  expect sitting.answer("DISCARD 1") == soaked
  expect sitting.respond("quit") == last_reply(plain_goodbye) and Fs.files.is_empty()
}

test "a discarded tablet's line is gone from the file by the time that I'm answered" {
  var sitting = sit_down()
  for line in [seed, "ox"] { _ = sitting.answer(line) }
  expect sitting.answer("discard 1") == soaked
  expect io.read_text("mine") == "{heading}write ox\n"
  expect sitting.respond("quit") == last_reply(goodbye("mine"))
}

test "a discard that's refused leaves the game alone, and even a file that was typed by hand" {
  text = "{heading}\n OX\n{seed}\npractice woman woman=m ox=a\npractice snake star=n ox"
  io.save("mine", text)
  var sitting = sit_down()
  _ = sitting.answer("discard {each("", "0", "1", "2", "4", "5")}")
  expect sitting.game == sit_down().game and io.read_text("mine") == text
}

test "after a discard fails to be saved, even an empty shelf is unsaved until a save works" {
  var sitting = sit_down()
  _ = sitting.answer(seed)
  Fs.free_bytes = 0
  expect sitting.answer("discard 1") == soaked + complaint
  Fs.free_bytes = 1_000_000
  expect sitting.answer("discard 1") == "There's no tablet 1 on the shelf.\n"
  expect io.read_text("mine") == "{heading}{seed}\n"
  expect sitting.end_input() == unsaved_goodbye
    and sitting.respond("quit") == Reply { text: warning }
  _ = sitting.answer(each("save", "ox"))
  expect not io.read_text("mine").contains(seed)
    and sitting.respond("quit") == last_reply(goodbye("mine"))
}

test "a shelf stays unsaved when it's back to the size of its file, or to the same tablets" {
  var sitting = sit_down()
  _ = sitting.answer(seed)
  Fs.free_bytes = 0
  for line in ["discard 1", each("ox", seed)] { expect sitting.answer(line).ends_with(complaint) }
  expect sitting.respond("quit") == Reply { text: warning }
    and sitting.respond("quit") == last_reply(plain_goodbye)
}

test "a discard leaves a second window's tablets alone, and isn't undone by that window" {
  var first = sit_down()
  _ = first.answer(seed)
  var second = sit_down()
  if each(false, true) {
    _ = second.answer("ox")
    expect first.answer("discard 1") == soaked + complaint
    expect io.read_text("mine") == "{heading}{seed}\nwrite ox\n"
  } else {
    expect first.answer("discard 1") == soaked
    expect second.answer("ox").ends_with(complaint)
    expect io.read_text("mine") == heading
  }
}
