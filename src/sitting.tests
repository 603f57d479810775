import io
import system { FakeDisk }

with Fs, Disk, FileInfo, FileControl = FakeDisk.new()

const heading = "The First Scribe shelf\n"
const complaint = "Your shelf couldn't be saved to mine. Type save and another name.\n"

fn sit_down() -> Sitting { Sitting.open("mine", "mine") }

fn Sitting.answer(edit self, line: Str) -> Text { @respond(line).text }

test "after a save fails, play goes on, and the next tablet tries again with all that's unsaved" {
  var sitting = sit_down(), fileless = Sitting.new()
  Fs.free_bytes = 0
  expect sitting.answer("ox") == fileless.answer("ox") + complaint
  Fs.free_bytes = 1_000_000
  for line in ["look", "fish"] { expect sitting.answer(line) == fileless.answer(line) }
  expect io.read_text("mine") == heading

  expect sitting.answer("fish=ka star=ni") == fileless.answer("fish=ka star=ni")
  expect io.read_text("mine") == "{heading}write ox\nwrite fish=ka star=ni\n"
}

test "a second window's tablet is left alone, even if it's the same as mine" {
  var first = sit_down(), second = sit_down()
  theirs = each("write ox", "practice seed jar=t ox=a")
  _ = second.answer(theirs)
  for line in ["write ox", "fish=ka star=ni"] { expect first.answer(line).ends_with(complaint) }
  expect io.read_text("mine") == "{heading}{theirs}\n"
  expect not second.answer("practice goat star=ni woman=ma").contains(complaint)
}

test "a file that was edited or removed is left that way" {
  var sitting = sit_down()
  contents: Text? = each(none, "", "{heading}\n", heading.upper_ascii())
  if contents is some(text) { io.save("mine", text) } else { io.remove("mine") }
  expect sitting.answer("ox").ends_with(complaint)
  expect Fs.files.get("mine").map(bytes => bytes.utf8_lossy()) == contents
}

test "a file that was typed by hand is saved in the game's own form" {
  io.save("mine", "The First Scribe shelf\r\n\r\n  OX")
  var sitting = sit_down()
  _ = sitting.answer("fish = ka star = ni")
  expect io.read_text("mine") == "{heading}write ox\nwrite fish=ka star=ni\n"
}

test "wherever a save fails, the next one works" {
  var sitting = sit_down()
  change = each(0..12)
  Fs.failing_changes = [change]
  is_failed = sitting.answer("ox").ends_with(complaint)
  if change == 11 { expect not is_failed }  // So no change was left out.
  Fs.failing_changes = []
  expect not sitting.answer("fish=ka star=ni").contains(complaint)
  expect io.read_text("mine") == "{heading}write ox\nwrite fish=ka star=ni\n"
}
