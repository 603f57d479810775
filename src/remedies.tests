// Writes tablets that fail, and checks that what the player is told to do about each would help.
import random
import ./apprentice { read_aloud }
import ./commands { as_typed }
import ./conventions { Mark, Tablet, knows }
import ./game { Game }
import ./helpers { answer_to, game_after, on_one_line, random_spelling }
import ./language { Word }
import ./phrases { glossed }
import ./signs { Role, Sign, Value }

fn candidates(past: [Tablet], marks: [Mark]) -> List<Word> {
  match read_aloud(past, marks) {
    :understood(reading) => [reading.word]
    :torn(words) => words
    :puzzled(_) => []
  }
}

// One more lesson would rule out some word, and leave the one that's meant.
fn a_lesson_would_help(past: [Tablet], marks: [Mark], meant: Word) -> Bool {
  for at, mark in marks {
    if mark.lesson is not none { continue }
    for role in Role.all {
      var taught = copy marks
      taught[at].lesson = role
      left = candidates(past, taught)
      if left.has(meant) and left.size < candidates(past, marks).size { return true }
    }
  }

  false
}

// How she took each mark of a tablet that puzzled her, and the lesson that it had.
fn stumbles(past: [Tablet], marks: [Mark]) -> List<(Role, Role?)> {
  :puzzled(attempt) = read_aloud(past, marks) else return []
  List.filled_by(marks.size, at => (attempt[at].role, marks[at].lesson))
}

// Checks the remedy, and returns which of its kinds it was.
fn expect_helpful(remedy: Str, past: [Tablet], marks: [Mark], meant: Word) -> Text {
  if remedy.starts_with("A hint of the kind {meant.kind.name} would settle it") {
    for sign in Sign.all.filter(sign => sign.word.kind == meant.kind) {
      expect candidates(past, marks + [Mark { sign, lesson: :hint }]) == [meant]
    }

    return "hint"
  }

  if remedy.starts_with("A lesson can tell her") {
    expect a_lesson_would_help(past, marks, meant)
    return "lesson"
  }

  if remedy.starts_with("She takes a sign for a picture until she has a lesson") {
    expect stumbles(past, marks).has((:picture, none))
    return "untaught picture"
  }

  if remedy.starts_with("A picture can be read only when it stands alone") {
    expect marks.size > 1 and marks.any(mark => mark.lesson == :picture)
    return "taught picture"
  }

  expect remedy.starts_with("It should say {glossed(meant)}")
  "word"
}

// Mostly the lessons that she needs, but at times none, or any at all.
fn careless_marks(edit rng: random.Rng, past: [Tablet], spelling: [Value]) -> List<Mark> {
  spelling.map(value => {
    lesson: Role? = match rng.below(8) {
      0 => Role.all.get(rng.below(5))
      else => if knows(past, value) { none } else { value.role }
    }

    Mark { sign: value.sign, lesson }
  })
}

// What the player is told to do, on one line, if the line's tablet is misread.
fn remedy_for(edit game: Game, line: Str) -> Text? {
  text = on_one_line(answer_to(edit game, line))
  "{try text.cut_text("You smooth the clay over. ").1}"
}

// Practices a word, or the wrong word, and returns the kind of remedy if the tablet failed.
fn try_a_word(edit game: Game, edit rng: random.Rng) -> Text? {
  written = Word.all[rng.below(Word.all.size)]
  meant = if rng.below(4) == 0 { Word.all[rng.below(Word.all.size)] } else { written }
  marks =
    careless_marks(edit rng, game.past(), try random_spelling(edit rng, written, game.signs()))
  remedy = try remedy_for(edit game, "practice {meant.name} {as_typed(marks)}")
  expect_helpful(remedy, game.past(), marks, meant)
}

test "whatever she has learned, the remedy for a tablet that fails would help" {
  set_time_limit(120s)
  var kinds = Set<Text>()
  for seed in 0..24 {
    var game = game_after(3 + seed % 8), rng = random.new(u64(seed))
    for _ in 0..300 {
      if try_a_word(edit game, edit rng) is some(kind) { kinds.add(kind) }
    }
  }

  expect kinds == Set.of(["hint", "lesson", "untaught picture", "taught picture", "word"])
}

// How the remedy about a hint ought to end, found by typing the line with each sign as its hint.
fn true_ending(game: Game, line: Str, meant: Word) -> Text {
  answers = Sign.all.filter(sign => sign.word.kind == meant.kind).map(sign => {
    var trial = copy game
    answer_to(edit trial, "{line} {sign.name}=hint")
  })

  drawn = answers.filter(text => not text.starts_with("You haven't learned to draw"))
  if drawn.is_empty() { return "but you can't draw a sign of that kind yet." }
  taken = drawn.filter(text => not text.contains("Slow down!"))
  if taken.is_empty() {
    return "but that would be a third new lesson. Try signs that she knows, or practice another "
      + "word first."
  }

  expect taken.all(text => text.contains("It goes on the shelf") or text.contains("That's right"))
  "as the last sign."
}

test "in practice or for a customer, I'm simply told to add a hint just when I can" {
  set_time_limit(120s)
  twins = Word.all.filter(word => word.has_twin())
  var seen = Set<(Bool, Text)>()
  for seed in 0..72 {
    var game = game_after(seed % 18), rng = random.new(u64(seed))
    for _ in 0..120 {
      if rng.below(2) == 0 { _ = try_a_word(edit game, edit rng) }
      meant = twins[rng.below(twins.size)]
      spelling = random_spelling(edit rng, meant, game.signs()) else continue
      typed = as_typed(careless_marks(edit rng, game.past(), spelling))
      is_wanted = game.customer()?.wants == meant
      line = if is_wanted { "write {typed}" } else { "practice {meant.name} {typed}" }
      remedy = remedy_for(edit game, line) else continue
      ending =
        remedy.strip_prefix("A hint of the kind {meant.kind.name} would settle it, ") else continue
      expect ending == true_ending(game, line, meant)
      seen.add((is_wanted, "{ending}"))
    }
  }

  // Each ending came up in practice, and for a customer all but the one about drawing.
  expect seen.size == 5
}
