// The proof that a player can't get stuck. Nothing in the game calls this module.
import ./advice { advise }
import ./conventions { Tablet, worked_in }
import ./customers { customers }
import ./game { Game }
import ./language { Word }
import ./signs { Role, Sign, Value }

// From any point in any game, following her advice serves everyone who is left.
pub fn finish_by_advice(edit game: Game) {
  claim terminates
  claim never panics except ["deep recursion"]
  claim game.customer() is none

  // A move either serves a customer, or puts a value on the shelf in a word that's new for it.
  while advise(game) is some(move) {
    decreases (customers.size - game.served(), untried_uses(game.past()))

    spec before = game
    game.play(move) catch _ { panic("her advice is always accepted") }
    proof if game.served() == before.served() { fewer_uses_are_left(before.past(), game.past()) }
  }
}

spec fn untried_words(past: [Tablet], value: Value, words: [Word]) -> Int {
  opaque

  claim result >= 0

  words.count(word => not worked_in(past, value, word))
}

spec fn untried_in_roles(past: [Tablet], sign: Sign, roles: [Role]) -> Int {
  opaque

  claim result >= 0

  roles.sum(role => untried_words(past, Value { sign, role }, Word.all))
}

spec fn untried_by_signs(past: [Tablet], signs: [Sign]) -> Int {
  opaque

  claim result >= 0

  signs.sum(sign => untried_in_roles(past, sign, Role.all))
}

// How many pairs of a value and a word aren't on the shelf yet.
spec fn untried_uses(past: [Tablet]) -> Int { untried_by_signs(past, Sign.all) }

// Whatever had worked before still has, and so has this value in this word, for the first time.
spec fn gains(before: [Tablet], after: [Tablet], value: Value, word: Word) -> Bool {
  not worked_in(before, value, word)
    and worked_in(after, value, word)
    and before.is_prefix_of(after)
}

proof fn fewer_words(
  before: [Tablet],
  after: [Tablet],
  value: Value,
  word: Word,
  other: Value,
  words: [Word],
) {
  require gains(before, after, value, word)
  claim untried_words(after, other, words)
      + (if other == value and words.has(word) { 1 } else { 0 })
    <= untried_words(before, other, words)

  if words.size > 0 {
    fewer_words(before, after, value, word, other, words[..words.size - 1])
  }
}

proof fn fewer_in_roles(
  before: [Tablet],
  after: [Tablet],
  value: Value,
  word: Word,
  sign: Sign,
  roles: [Role],
) {
  require gains(before, after, value, word)
  claim untried_in_roles(after, sign, roles)
      + (if sign == value.sign and roles.has(value.role) { 1 } else { 0 })
    <= untried_in_roles(before, sign, roles)

  role = roles.last() else return
  fewer_in_roles(before, after, value, word, sign, roles[..roles.size - 1])
  fewer_words(before, after, value, word, Value { sign, role }, Word.all)
}

proof fn fewer_by_signs(
  before: [Tablet],
  after: [Tablet],
  value: Value,
  word: Word,
  signs: [Sign],
) {
  require gains(before, after, value, word)
  claim untried_by_signs(after, signs) + (if signs.has(value.sign) { 1 } else { 0 })
    <= untried_by_signs(before, signs)

  sign = signs.last() else return
  fewer_by_signs(before, after, value, word, signs[..signs.size - 1])
  fewer_in_roles(before, after, value, word, sign, Role.all)
}

proof fn fewer_uses_are_left(before: [Tablet], after: [Tablet]) {
  require after.size == before.size + 1 and after[..before.size] == before
  require any value in after[before.size].reading.values {
    not worked_in(before, value, after[before.size].reading.word)
  }

  claim untried_uses(after) < untried_uses(before)

  reading = after[before.size].reading
  value =
    reading.values.first_where(value => not worked_in(before, value, reading.word)) else return
  fewer_by_signs(before, after, value, reading.word, Sign.all)
}
