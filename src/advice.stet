// The advice that `ask` gives: a way forward for a player who is stuck.
import ./apprentice { read_aloud }
import ./conventions { Mark, Tablet, is_letter, is_progress, knows, words_using }
import ./customers { Customer, customers }
import ./game { Game, Move, max_new_lessons }
import ./language { Word }
import ./plans
import ./signs { Role, Value }

// The values that a spelling may use, and those of them that need no lesson.
type Toolkit { values: List<Value>, known: Set<Value> }

fn Toolkit.new(game: Game, only_letters: Bool) -> Toolkit {
  values = game.signs()
    .flat_map(sign => Role.all.map(role => Value { sign, role }))
    .filter(value => {
      not only_letters or (value.role == :first_sound and is_letter(game.past(), value.sign))
    })

  Toolkit { values, known: Set.of(values.filter(value => knows(game.past(), value))) }
}

fn Toolkit.lessons(self, spelling: [Value]) -> Int {
  Set.of(spelling).count(value => not @known.has(value))
}

// Every way to go on from `start` so as to say `rest`, within the limit on lessons.
fn Toolkit.completions(self, start: [Value], rest: Str) -> List<List<Value>> {
  decreases rest.size

  if @lessons(start) > max_new_lessons { return [] }
  if rest.is_empty() { return [copy start] }
  var found = List<List<Value>>()
  for value in @values {
    if value.role is :whole_sound | :first_sound
        and rest.strip_prefix(value.sounds()) is some(left) {
      found.append(@completions(start + [value], left))
    }
  }

  found
}

fn Toolkit.spellings(self, word: Word) -> List<List<Value>> {
  var found = @completions([], word.sounds)
  if word.has_twin() {
    hints = @values.filter(value => value.role == :hint and value.sign.word.kind == word.kind)
    found = found
      .flat_map(spelling => hints.map(hint => spelling + [hint]))
      .filter(spelling => @lessons(spelling) <= max_new_lessons)
  }

  for value in @values {
    if value.role == :picture and value.sign.word == word { found.push([value]) }
  }

  found
}

// Leaves off the lessons that she doesn't need, unless that would leave her torn.
fn marks_for(past: [Tablet], spelling: [Value]) -> List<Mark> {
  brief = spelling.map(value => {
    Mark { sign: value.sign, lesson: if knows(past, value) { none } else { value.role } }
  })

  if read_aloud(past, brief) is :understood(reading) and reading.values == spelling { return brief }
  spelling.map(value => Mark { sign: value.sign, lesson: value.role })
}

// Scores the first sounds that a spelling would bring closer to being letters. One that's further
// along counts for more, so that the advice sticks with the signs that the player chose.
fn gain(past: [Tablet], word: Word, spelling: [Value], wanted_sounds: [Str]) -> Int {
  claim result >= 0

  wearing = Set.of(spelling).keys().filter(value => {
    value.role == :first_sound
      and wanted_sounds.has(value.sounds())
      and is_progress(past, value, word)
  })

  prove every value in wearing { words_using(past, value).size < 3 }
  wearing.sum(value => 1 + 2 * words_using(past, value).size)
}

// The best spelling has the lowest rank. Wearing signs down counts most, since the last customers
// need a letter for every sound, and the others' words can make them all without any practice. Of
// spellings that do that equally, the easiest wins: the fewest new lessons, then the fewest signs.
fn Toolkit.rank(
  self,
  past: [Tablet],
  word: Word,
  spelling: [Value],
  wanted_sounds: [Str],
) -> (Int, Int, Int) {
  (-gain(past, word, spelling, wanted_sounds), @lessons(spelling), spelling.size)
}

// The sounds of the word that no sign can be used for yet, by `is_ready`.
fn missing_sounds(word: Word, tools: Toolkit, is_ready: fn(Value) -> Bool) -> List<Str> {
  ready = tools.values.filter(value => value.role == :first_sound and is_ready(value))
  List
    .filled_by(word.sounds.size, at => word.sounds[at..at + 1])
    .filter(sound => not ready.any(value => value.sounds() == sound))
}

fn tablet_for(game: Game, customer: Customer) -> Move? {
  (past, word) = (game.past(), customer.wants)
  tools = Toolkit.new(game, customer.needs_letters)
  wanted = missing_sounds(word, tools, value => is_letter(past, value.sign))
  spellings = tools.spellings(word)
  best = try spellings.min_by(spelling => tools.rank(past, word, spelling, wanted))

  :write(marks_for(past, best))
}

// A word to practice, which brings her closer to a first sound that the customer's word lacks.
fn exercise_for(game: Game, customer: Customer) -> Move? {
  past = game.past()
  tools = Toolkit.new(game, only_letters: false)
  wanted = missing_sounds(customer.wants, tools, value => {
    if customer.needs_letters { is_letter(past, value.sign) } else { knows(past, value) }
  })

  // Customers' words are left out, so as not to give away what's coming.
  exercises = Word.all
    .filter(word => not customers.any(other => other.wants == word))
    .flat_map(word => tools.spellings(word).map(spelling => (word, copy spelling)))
    .filter(((word, spelling)) => gain(past, word, spelling, wanted) > 0)
  (word, spelling) =
    try exercises.min_by(((word, spelling)) => tools.rank(past, word, spelling, wanted))

  :practice(word, marks_for(past, spelling))
}

// The move that best suits the signs that the player has chosen so far.
fn suggest(game: Game, customer: Customer) -> Move? {
  tablet_for(game, customer) else exercise_for(game, customer)
}

// Nothing is proved of a suggestion, so it's tried first, and the plain plan stands in if it fails.
fn vetted(game: Game, suggestion: Move?) -> Move {
  require game.customer() is not none
  claim if game.accepts(result) returns is_accepted { is_accepted }

  if suggestion is some(move) and game.accepts(move) { move } else { plans.next_move(game) }
}

// A move that the game will accept, unless everyone has been served.
pub fn advise(game: Game) -> Move? {
  claim (result is none) == (game.customer() is none)
  claim if result is some(move) {
    if game.accepts(move) returns is_accepted { is_accepted }
  }

  claim never panics except ["deep recursion"]
  claim terminates

  vetted(game, suggest(game, try game.customer()))
}
