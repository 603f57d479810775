expect parse("  Write FISH=ka\tstar ")
  == Command.play(:write([Mark { sign: :fish, lesson: :whole_sound }, Mark { sign: :star }]))

expect parse("fish=k star") == parse("write fish=k star")
expect as_typed(parse_marks(["fish=k", "star"])) == "fish=k star"
expect parse("") == Command.look
expect parse("write") fails :usage(_)
expect parse("write cat") fails :unknown_sign("cat")
expect parse("write =") fails :incomplete_lesson
expect parse("read 12") == Command.reread(12)
expect parse("read 99999999999999999999") fails :usage(_)
expect parse(" DISCARD  12 ") == Command.discard(12)
expect parse("story owl") == Command.story(:owl)
expect parse("spell Ada  Mae") == Command.spell("ada mae")
expect parse(" Save ") == Command.save(none)
expect parse(" SAVE \tMy  Shelf = Ñ ") == Command.save("My  Shelf = Ñ")
expect parse("saves") fails :unknown_command("saves")
expect parse("dance") fails :unknown_command("dance")

test "a lesson can only give a sign one of its own values" {
  told = each("a", "ni", "kaa", "ka=k")
  expect parse("write fish={told}") fails :unknown_value(:fish, _)
}

test "a lesson needs its sign and its value, wherever it's typed" {
  command = each("write", "practice", "practice seed", "story")
  lesson = each("=", "=ka", "= ka", "fish=", "fish =", "cat=", "fish==ka", "fish= star=ni")
  expect parse("{command} {lesson}") fails :incomplete_lesson
}

test "a whole lesson in place of the word to practice isn't said to lack its sign" {
  lesson = each("jar=t", "jar = t")
  expect parse("practice {lesson}") fails :usage(_)
  expect parse("practice {lesson} ox=a") fails :unknown_word("jar=t")
}

test "an = is left alone where no lesson can be typed" {
  line = each("=", "=ka", "= ka", "= fish", "dance = ka", "spell=ada")
  expect parse(line) fails :unknown_command(_)
  expect parse("= ka") fails :unknown_command("= ka")
  expect parse("spell a = b") == Command.spell("a = b")
  expect parse("spell = ada") == Command.spell("= ada")
}

test "every lesson reads back" {
  value = Value { sign: each(Sign.all), role: each(Role.all) }
  expect parse(value.lesson())
    == Command.play(:write([Mark { sign: value.sign, lesson: value.role }]))
}

test "a word to practice goes by its meaning or its sounds" {
  expect parse("practice {each("seed", "ta")} ox")
    == Command.play(:practice(:seed, [Mark { sign: :ox }]))
  expect parse("practice ka fish") fails :which_word([:fish, :debt])
  expect parse("practice zzz fish") fails :unknown_word("zzz")
  expect parse("practice seed") fails :usage(_)
}

table Gap | spaces: Str {
  closed  | ""
  narrow  | " "
  wide    | "   "
  tab     | "\t"
}

// The line with these gaps before and after each of its `=` signs in turn, as far as they go.
fn spaced(line: Str, gaps: [(Gap, Gap)]) -> Text {
  var text = ""
  for at, piece in line.split('=').list() {
    if at > 0 {
      (before, after) = gaps.get(at - 1) else (:closed, :closed)
      text.add("{before.spaces}={after.spaces}")
    }

    text.add(piece)
  }

  text
}

test "lessons mean the same however they're spaced" (
  first: Mark,
  rest: List<Mark>,
  word: Word,
  gaps: List<(Gap, Gap)>,
) {
  marks = [first] + rest
  typed = spaced(as_typed(marks), gaps)
  expect parse(typed) == Command.play(:write(marks))
  expect parse("write {typed}") == Command.play(:write(marks))
  expect parse("practice {word.name} {typed}") == Command.play(:practice(word, marks))
  expect parse("story {spaced(as_typed([first]), gaps)}") == Command.story(first.sign)
}

fn outcome(line: Str) -> Text {
  ("{parse(line)}") catch mistake { "{mistake}" }
}

// What a muddled line is made of: signs, values, a word to practice, nonsense, or a blank.
type Scrap = fish | star | ka | k | ni | seed | cat | blank

test "a slip is the same slip however it's spaced" (
  scraps: List<(Scrap, Bool)>,
  gaps: List<(Gap, Gap)>,
) {
  var line: Text = each("write", "practice", "practice seed", "story", "fish")
  for (scrap, follows_equals) in scraps {
    if follows_equals { line.add("=") } else if not line.ends_with("=") { line.add(" ") }
    if scrap != :blank { line.add(scrap.name) }
    line = line.trim()
  }

  expect outcome(spaced(line, gaps)) == outcome(line)
}
