// The state of a game, and the rules for what the scribe may write.
import ./apprentice { is_fair_reading, read_aloud, spoken }
import ./conventions { Mark, Tablet, has_shrunk, is_known, is_letter, is_progress, knows, teaches }
import ./customers { Customer, customers, is_drawn, signs_after }
import ./language { Word, sounds }
import ./shelf { Shelf }
import ./signs { Sign, Value }

// The most that the apprentice can take in on one tablet.
pub const max_new_lessons = 2

pub type Game {
  pub readonly shelf: Shelf,
  receipts: List<Int>,  // Where on the shelf each served customer's tablet is.
}
  // Each served customer has a tablet of their own, which says the word that they asked for.
  claim @receipts.size <= customers.size
    and every turn, at in @receipts { is_receipt(@shelf.tablets, at, customers[turn]) }
  claim every i in 0..@receipts.size {
    every j in 0..i { @receipts[j] < @receipts[i] }
  }

spec fn is_receipt(tablets: [Tablet], at: Int, customer: Customer) -> Bool {
  0 <= at < tablets.size
    and tablets[at].reading.word == customer.wants
    and if customer.needs_letters { are_letters(tablets[..at], tablets[at].marks) }
}

// A tablet for the customer, or one in practice.
pub type Move = write(List<Mark>) | practice(Word, List<Mark>)

// Why a tablet isn't even handed to the apprentice.
pub type Refusal =
  | not_drawn_yet(Sign)
  | too_many_lessons(List<Value>)
  | not_a_letter(Sign)
  | old_value(Value)  // A lesson gives a letter a value that it has lost.
  | no_customer

pub fn Game.new() -> Game { Game { shelf: Shelf.new(), receipts: [] } }

pub fn Game.past(self) -> [Tablet] { @shelf.tablets }

pub fn Game.served(self) -> Int { @receipts.size }

pub fn Game.customer(self) -> Customer? { customers.get(@served()) }

// Who asked for the tablet at this place on the shelf, unless it was practice.
pub fn Game.customer_of(self, at: Int) -> Customer? {
  claim if result is some(customer) { is_receipt(@past(), at, customer) }

  customers[try @receipts.find(at)]
}

// The move that put each tablet on the shelf, oldest first.
pub fn Game.moves(self) -> List<Move> { List.filled_by(@past().size, at => @move_of(at)) }

fn Game.move_of(self, at: Int) -> Move {
  tablet = @past()[at]
  if @customer_of(at) is none {
    :practice(tablet.reading.word, tablet.marks)
  } else {
    :write(tablet.marks)
  }
}

pub fn Game.signs(self) -> List<Sign> { signs_after(@served()) }

spec fn is_new_lesson(past: [Tablet], mark: Mark) -> Bool {
  mark.lesson is some(role) and not is_known(past, Value { sign: mark.sign, role })
}

pub spec fn has_three_new_lessons(past: [Tablet], marks: [Mark]) -> Bool {
  opaque
  any a in marks {
    any b in marks {
      any c in marks {
        is_new_lesson(past, a)
          and is_new_lesson(past, b)
          and is_new_lesson(past, c)
          and a != b
          and a != c
          and b != c
      }
    }
  }
}

// The different values that these marks teach, and that she doesn't know yet.
pub fn new_lessons(past: [Tablet], marks: [Mark]) -> List<Value> {
  claim every value: Value {
    result.has(value)
      == (marks.has(Mark { sign: value.sign, lesson: value.role }) and not is_known(past, value))
  }

  claim every i in 0..result.size {
    every j in 0..i { result[i] != result[j] }
  }

  claim (result.size > 2) == has_three_new_lessons(past, marks)

  var lessons = List<Value>()
  for mark in marks {
    value = Value { sign: mark.sign, role: mark.lesson else continue }
    if not knows(past, value) { lessons.push_unique(value) }
  }

  spec taught = lessons.map(value => Mark { sign: value.sign, lesson: value.role })
  prove every mark in taught { marks.has(mark) and is_new_lesson(past, mark) }

  lessons
}

// Each sign can be drawn by now, and there are at most two new lessons.
pub spec fn is_writable(game: Game, marks: [Mark]) -> Bool {
  (every mark in marks { is_drawn(game.served(), mark.sign) })
    and not has_three_new_lessons(game.past(), marks)
}

// The sign has worn down, and no lesson gives it one of its old values.
pub spec fn is_plain_letter(past: [Tablet], mark: Mark) -> Bool {
  has_shrunk(past, mark.sign) and (mark.lesson is none or mark.lesson == :first_sound)
}

pub spec fn are_letters(past: [Tablet], marks: [Mark]) -> Bool {
  opaque
  every mark in marks { is_plain_letter(past, mark) }
}

pub spec fn is_fit_for(customer: Customer, game: Game, marks: [Mark]) -> Bool {
  is_writable(game, marks) and if customer.needs_letters { are_letters(game.past(), marks) }
}

spec fn is_taught(marks: [Mark], value: Value) -> Bool {
  marks.has(Mark { sign: value.sign, lesson: value.role })
}

// The reason that's given for a refusal is true, of the very signs or lessons that it names.
spec fn is_true_reason(refusal: Refusal, game: Game, marks: [Mark]) -> Bool {
  match refusal {
    :not_drawn_yet(sign) => not is_drawn(game.served(), sign)
      and any mark in marks { mark.sign == sign }
    :too_many_lessons(lessons) => has_three_new_lessons(game.past(), marks) and every value: Value {
      lessons.has(value) == (is_taught(marks, value) and not is_known(game.past(), value))
    }
    :not_a_letter(sign) => not has_shrunk(game.past(), sign)
      and any mark in marks { mark.sign == sign }
    :old_value(value) =>
      has_shrunk(game.past(), value.sign) and value.role != :first_sound and is_taught(marks, value)
    :no_customer => game.customer() is none
  }
}

fn Game.check_signs_and_lessons(self, marks: [Mark]) {
  claim succeeds == is_writable(self, marks)
  claim if fails Refusal(refusal) { is_true_reason(refusal, self, marks) }

  drawn = @signs()
  for mark in marks {
    if not drawn.has(mark.sign) { fail Refusal.not_drawn_yet(mark.sign) }
  }

  lessons = new_lessons(@past(), marks)
  if lessons.size > max_new_lessons { fail Refusal.too_many_lessons(lessons) }
}

fn Game.check_only_letters(self, marks: [Mark]) {
  claim succeeds == are_letters(@past(), marks)
  claim if fails Refusal(refusal) { is_true_reason(refusal, self, marks) }

  for mark in marks {
    if not is_letter(@past(), mark.sign) { fail Refusal.not_a_letter(mark.sign) }
    if mark.lesson is some(role) and role != :first_sound {
      fail Refusal.old_value(Value { sign: mark.sign, role })
    }
  }
}

// The shelf is as it was, with one more tablet, which has these marks and was read as this word.
spec fn adds_tablet(before: Game, after: Game, marks: [Mark], word: Word) -> Bool {
  size = before.shelf.tablets.size
  tablets = after.shelf.tablets
  tablets.size == size + 1
    and tablets[..size] == before.shelf.tablets
    and tablets[size].marks == marks
    and tablets[size].reading.word == word
}

// Each earlier tablet is still for the same customer, or still for none.
spec fn keeps_occasions(before: Game, after: Game) -> Bool {
  every at in 0..before.past().size { after.customer_of(at) == before.customer_of(at) }
}

// Writes a tablet for the customer, and returns whether the apprentice read it as they wanted.
pub fn Game.serve(edit self, marks: [Mark]) -> Bool {
  // A tablet is refused only if it breaks a rule, and it serves exactly when she reads it right.
  claim succeeds
    == ((old self).customer() is some(waiting) and is_fit_for(waiting, old self, marks))
  claim if fails Refusal(refusal) { is_true_reason(refusal, old self, marks) }
  claim if succeeds and (old self).customer() is some(waiting) {
    result
      == (read_aloud((old self).past(), marks) is :understood(reading)
        and reading.word == waiting.wants)
  }

  // A tablet that's refused or misread changes nothing, so it teaches her nothing.
  claim if fails or not result { self == old self }
  claim if succeeds and result {
    (old self).customer() is some(waiting) and adds_tablet(old self, self, marks, waiting.wants)
  }

  // The next customer comes, and the new tablet is on record as the last one's.
  claim if succeeds and result {
    @served() == (old self).served() + 1
      and @customer_of((old self).past().size) == (old self).customer()
      and keeps_occasions(old self, self)
  }

  claim never panics except ["deep recursion"]

  customer = @customer() else fail Refusal.no_customer
  @check_signs_and_lessons(marks)
  if customer.needs_letters { @check_only_letters(marks) }
  if not @shelf.keep(marks, customer.wants) { return false }
  @receipts.push(@past().size - 1)
  true
}

pub type Practice = shelved | nothing_new | misread

// Writes any word, for no customer. The tablet is kept only if it teaches her something.
pub fn Game.practice(edit self, marks: [Mark], word: Word) -> Practice {
  claim succeeds == is_writable(old self, marks)
  claim if fails Refusal(refusal) { is_true_reason(refusal, old self, marks) }
  claim if succeeds {
    if read_aloud((old self).past(), marks) is :understood(reading) and reading.word == word {
      result
        == if any value in reading.values { teaches((old self).past(), value, word) } {
          :shelved
        } else {
          :nothing_new
        }
    } else {
      result == :misread
    }
  }

  claim if fails or result != :shelved { self == old self }
  claim if succeeds and result == :shelved { adds_tablet(old self, self, marks, word) }

  // Practice serves nobody, and is on record as nobody's.
  claim @served() == (old self).served()
    and @customer_of((old self).past().size) is none
    and keeps_occasions(old self, self)

  claim never panics except ["deep recursion"]

  @check_signs_and_lessons(marks)
  :understood(reading) = read_aloud(@past(), marks) else return :misread
  if reading.word != word { return :misread }
  if not reading.values.any(value => is_progress(@past(), value, word)) { return :nothing_new }
  if @shelf.keep(marks, word) { :shelved } else { panic("she read the same marks differently") }
}

// Makes the move, and returns whether its tablet went on the shelf.
pub fn Game.play(edit self, move: Move) -> Bool {
  match move {
    :write(marks) => @serve(marks) catch _ { false }
    :practice(word, marks) => (@practice(marks, word) == :shelved) catch _ { false }
  }
}

// Tries the move on a copy of the game.
pub fn Game.accepts(self, move: Move) -> Bool {
  var trial = copy self
  trial.play(move)
}

// The game that these moves make, as far as the first whose tablet doesn't go on the shelf.
pub fn Game.made_by(moves: [Move]) -> Game {
  claim result.moves().is_prefix_of(moves)

  var game = Game.new()
  for at, move in moves {
    invariant game.moves() == moves[..at]

    if not game.play(move) { break }
  }

  game
}

// Why a tablet can't be discarded.
pub type ReasonToKeep =
  | customers_record
  | needed_by(Int)  // The tablet at this place wouldn't have been shelved, or not as it was read.
  | made_letter(Sign)

// Where a tablet is once another has been taken off the shelf.
fn moved_down(place: Int, gap: Int) -> Int {
  if place > gap { place - 1 } else { place }
}

// Just the practice tablet at this place has gone. Each other has the same marks, reading and
// customer as it had, the same customer is waiting, and every letter is still a letter.
pub spec fn drops_practice(before: Game, after: Game, at: Int) -> Bool {
  past = before.shelf.tablets
  0 <= at < past.size
    and before.customer_of(at) is none
    and after.shelf.tablets == past[..at] + past[at + 1..]
    and (every place in 0..past.size - 1 {
      after.customer_of(place) == before.customer_of(if place < at { place } else { place + 1 })
    })
    and after.served() == before.served()
    and every sign: Sign {
      if has_shrunk(past, sign) { has_shrunk(after.shelf.tablets, sign) }
    }
}

spec fn is_true_reason_to_keep(reason: ReasonToKeep, game: Game, at: Int) -> Bool {
  (past, moves) = (game.past(), game.moves())
  0 <= at < past.size and match reason {
    :customers_record => game.customer_of(at) is not none
    :needed_by(place) => 0 <= place < past.size
      and place != at
      and Game.made_by(moves[..at] + moves[at + 1..]).past().get(moved_down(place, at))
        != past[place]
    :made_letter(sign) =>
      has_shrunk(past, sign) and not has_shrunk(past[..at] + past[at + 1..], sign)
  }
}

// Takes a practice tablet off the shelf. The others are written again without it, just as they will
// be when the game's file is next opened, and each has to come out as it did the first time.
pub fn Game.discard(edit self, at: Int) {
  require 0 <= at < @past().size
  claim if fails { self == old self }
  claim if fails ReasonToKeep(reason) { is_true_reason_to_keep(reason, old self, at) }
  claim if succeeds { drops_practice(old self, self, at) }

  // The other moves are all that's left, and they make this very game from a new one.
  claim if succeeds {
    @moves() == (old self).moves()[..at] + (old self).moves()[at + 1..]
      and Game.made_by(@moves()) == self
  }

  if @customer_of(at) is not none { fail ReasonToKeep.customers_record }
  moves = @moves()
  rest = Game.made_by(moves[..at] + moves[at + 1..])
  for place, tablet in @past() {
    invariant every done in 0..place {
      if done != at { rest.past().get(moved_down(done, at)) == @past()[done] }
    }

    if place != at and rest.past().get(moved_down(place, at)) != tablet {
      fail ReasonToKeep.needed_by(place)
    }
  }

  for sign in Sign.all {
    if is_letter(@past(), sign) and not is_letter(rest.past(), sign) {
      fail ReasonToKeep.made_letter(sign)
    }
  }

  proof same_moves_serve_the_same_customers(self, rest, at)
  self = rest
}

proof fn same_moves_serve_the_same_customers(before: Game, after: Game, at: Int) {
  require 0 <= at < before.past().size and before.customer_of(at) is none
  require after.moves() == before.moves()[..at] + before.moves()[at + 1..]
  claim after.receipts == before.receipts.map(place => moved_down(place, at))

  moved = before.receipts.map(place => moved_down(place, at))
  prove every place in 0..before.past().size {
    before.receipts.has(place) == (before.moves()[place] is :write(_))
  }

  prove every place in 0..after.past().size {
    after.receipts.has(place) == (after.moves()[place] is :write(_))
  }

  prove every place in before.receipts { after.receipts.has(moved_down(place, at)) }
  prove every place in after.receipts {
    before.receipts.has(if place < at { place } else { place + 1 })
  }

  rising_lists_are_equal(after.receipts, moved)
}

spec fn is_rising(places: [Int]) -> Bool {
  every i in 0..places.size {
    every j in 0..i { places[j] < places[i] }
  }
}

proof fn rising_lists_are_equal(a: [Int], b: [Int]) {
  require is_rising(a) and is_rising(b)
  require every place in a { b.has(place) }
  require every place in b { a.has(place) }
  claim a == b

  if a.size > 0 and b.size > 0 { rising_lists_are_equal(a[..a.size - 1], b[..b.size - 1]) }
}

fn has_every_sound(customer: Customer) -> Bool {
  customer.needs_letters and sounds.bytes.all(sound => customer.wants.sounds.has(sound))
}

// The build works this out, and the proof below fails if no customer does.
const needs_every_sound = customers.any(customer => has_every_sound(customer))

pub proof fn a_finished_game_has_a_letter_for_every_sound(game: Game) {
  require game.customer() is none
  claim every sound in sounds.bytes {
    any sign: Sign {
      sign.word.sounds[0] == sound and has_shrunk(game.past(), sign)
    }
  }

  prove needs_every_sound

  // That customer's tablet is in letters alone, and sounds out a word that has every sound.
  turn = customers.find_where(customer => has_every_sound(customer)) else return
  at = game.receipts[turn]
  (before, tablet) = (game.past()[..at], game.past()[at])
  prove every value in tablet.reading.values {
    value.role == :first_sound and has_shrunk(before, value.sign)
  }

  prove every value in tablet.reading.values { has_shrunk(game.past(), value.sign) }
  prove spoken(tablet.reading.values) == customers[turn].wants.sounds.bytes
  each_sound_is_from_a_letter(tablet.reading.values)
}

proof fn each_sound_is_from_a_letter(values: [Value]) {
  require every value in values { value.role == :first_sound }
  claim every sound in spoken(values) {
    any value in values { value.sign.word.sounds[0] == sound }
  }

  if values.size > 0 { each_sound_is_from_a_letter(values[1..]) }
}
