// The state of a game, and the rules for what the scribe may write.
import ./apprentice { read_aloud }
import ./conventions { Mark, Tablet, is_letter, is_progress, knows }
import ./customers { Customer, customers, first_signs }
import ./language { Word }
import ./shelf { Shelf }
import ./signs { Sign, Value }

// The most that the apprentice can take in on one tablet.
pub const max_new_lessons = 2

pub type Game {
  pub readonly shelf: Shelf,
  receipts: List<Int>,  // Where on the shelf each served customer's tablet is.
}

// Why a tablet isn't even handed to the apprentice.
pub type Refusal =
  | not_drawn_yet(Sign)
  | too_many_lessons(List<Value>)
  | not_a_letter(Sign)
  | no_customer

pub fn Game.new() -> Game { Game { shelf: Shelf.new(), receipts: [] } }

pub fn Game.past(self) -> [Tablet] { @shelf.tablets }

pub fn Game.served(self) -> Int { @receipts.size }

pub fn Game.customer(self) -> Customer? { customers.get(@served()) }

// Who asked for the tablet at this place on the shelf, unless it was practice.
pub fn Game.customer_of(self, at: Int) -> Customer? { customers[try @receipts.find(at)] }

pub fn Game.signs(self) -> List<Sign> {
  gained = customers[..@served()].flat_map(customer => customer.new_signs)
  Sign.all.filter(sign => first_signs.has(sign) or gained.has(sign))
}

// The different values that these marks teach, and that she doesn't know yet.
pub fn new_lessons(past: [Tablet], marks: [Mark]) -> List<Value> {
  var lessons = List<Value>()
  for mark in marks {
    value = Value { sign: mark.sign, role: mark.lesson else continue }
    if not knows(past, value) { lessons.push_unique(value) }
  }

  lessons
}

fn Game.check_signs_and_lessons(self, marks: [Mark]) {
  drawn = @signs()
  for mark in marks {
    if not drawn.has(mark.sign) { fail Refusal.not_drawn_yet(mark.sign) }
  }

  lessons = new_lessons(@past(), marks)
  if lessons.size > max_new_lessons { fail Refusal.too_many_lessons(lessons) }
}

fn Game.check_only_letters(self, marks: [Mark]) {
  for mark in marks {
    is_plain = mark.lesson is none or mark.lesson == :first_sound
    if not (is_plain and is_letter(@past(), mark.sign)) { fail Refusal.not_a_letter(mark.sign) }
  }
}

// The shelf is as it was, with one more tablet, which has these marks and was read as this word.
spec fn adds_tablet(before: Game, after: Game, marks: [Mark], word: Word) -> Bool {
  size = before.shelf.tablets.size
  tablets = after.shelf.tablets
  tablets.size == size + 1
    and tablets[..size] == before.shelf.tablets
    and tablets[size].marks == marks
    and tablets[size].reading.word == word
}

// Writes a tablet for the customer, and returns whether the apprentice read it as they wanted.
pub fn Game.serve(edit self, marks: [Mark]) -> Bool {
  // A tablet that's refused or misread changes nothing, so it teaches her nothing.
  claim if fails or not result { self == old self }
  claim if succeeds and result {
    (old self).customer() is some(waiting) and adds_tablet(old self, self, marks, waiting.wants)
  }

  customer = @customer() else fail Refusal.no_customer
  @check_signs_and_lessons(marks)
  if customer.needs_letters { @check_only_letters(marks) }
  if not @shelf.keep(marks, customer.wants) { return false }
  @receipts.push(@past().size - 1)
  true
}

pub type Practice = shelved | nothing_new | misread

// Writes any word, for no customer. The tablet is kept only if it teaches her something.
pub fn Game.practice(edit self, marks: [Mark], word: Word) -> Practice {
  claim if fails or result != :shelved { self == old self }
  claim if succeeds and result == :shelved { adds_tablet(old self, self, marks, word) }

  @check_signs_and_lessons(marks)
  :understood(reading) = read_aloud(@past(), marks) else return :misread
  if reading.word != word { return :misread }
  if not reading.values.any(value => is_progress(@past(), value, word)) { return :nothing_new }
  if @shelf.keep(marks, word) { :shelved } else { panic("she read the same marks differently") }
}
