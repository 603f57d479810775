import random
import ./commands
import ./conventions { Mark, Reading, Tablet }
import ./game { Game }
import ./language { Word }
import ./notices
import ./session
import ./signs { Role, Sign, Value }

// Makes marks from text such as "fish=ka star".
pub fn marks(text: Str) -> List<Mark> {
  commands.parse_marks(text.words().list()) catch _ { panic("those aren't marks") }
}

// A past in which each of these lessons has worked in this many different words.
pub fn past_using(lessons: Str, times: Size) -> List<Tablet> {
  values =
    marks(lessons).filter_map(mark => mark.lesson.map(role => Value { sign: mark.sign, role }))
  Word.all[..times].map(word => Tablet { marks: [], reading: Reading { word, values } })
}

pub fn every_value() -> List<Value> {
  Sign.all.flat_map(sign => Role.all.map(role => Value { sign, role }))
}

// Some way to sound the word out with these signs, at times with a hint, which may be a wrong one.
pub fn random_spelling(edit rng: random.Rng, word: Word, signs: [Sign]) -> List<Value>? {
  usable = every_value().filter(value => signs.has(value.sign))
  var spelling = List<Value>(), said = ""
  while said != word.sounds {
    value = try rng.choice(usable.filter(next => {
      next.role is :whole_sound | :first_sound and word.sounds.starts_with(said + next.sounds())
    }))

    spelling.push(value)
    said.add(value.sounds())
  }

  hints = usable.filter(value => {
    value.role == :hint and (value.sign.word.kind == word.kind or rng.below(20) == 0)
  })

  if rng.below(3) == 0 and rng.choice(hints) is some(hint) { spelling.push(hint) }
  spelling
}

// A tablet for each customer in turn.
const walkthrough_file: [u8] = embed "../test/walkthrough.txt"

pub fn walkthrough() -> List<Text> { walkthrough_file.utf8_lossy().lines().map(line => "{line}") }

// The game once the walkthrough has served this many customers.
pub fn game_after(served: Size) -> Game {
  var game = Game.new()
  for tablet in walkthrough()[..served] {
    game.serve(marks(tablet)) catch _ { panic("the walkthrough doesn't work") }
  }

  game
}

// The game once these lines have each put a tablet on the shelf.
pub fn game_of(lines: [Str]) -> Game {
  var game = Game.new()
  for line in lines {
    expect answer_to(edit game, line).contains("It goes on the shelf")
  }

  expect game.past().size == lines.size
  game
}

// The game's own answer to a line, with no file in play.
pub fn answer_to(edit game: Game, line: Str) -> Text {
  match session.respond(edit game, line) {
    :say(text) | :changed(text) => text
    :quit => notices.last_words(game, :unsaved, :quit)
    :save(_) => panic("saving takes a sitting")
  }
}

// The line that `ask` says to type.
pub fn suggested_line(edit game: Game) -> Text { answer_to(edit game, "ask").lines()[1] }

// Types whatever `ask` suggests until everyone is served. Each line has to shelve a tablet.
pub fn finish_by_asking(edit game: Game) {
  while game.customer() is not none {
    line = suggested_line(edit game)
    expect answer_to(edit game, line).contains("It goes on the shelf")
  }
}

// The text's words, with one space between each and the next.
pub fn on_one_line(text: Str) -> Text { text.words().list().join(" ") }
