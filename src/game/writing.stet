// The rules for what the scribe may write, and what comes of it.
part of game

// The most that the apprentice can take in on one tablet.
pub const max_new_lessons = 2

// A tablet for the customer, or one in practice.
pub type Move = write(List<Mark>) | practice(Word, List<Mark>)

pub fn Move.marks(self) -> [Mark] {
  match self {
    :write(marks) | :practice(_, marks) => marks
  }
}

// Why a tablet doesn't go on the shelf.
pub type Setback =
  | refused(Refusal)
  | misread(Word)  // This is the word that was meant.
  | nothing_new    // She read it right, but it's practice that teaches her nothing.

// Why a tablet isn't even handed to the apprentice.
pub type Refusal =
  | not_drawn_yet(Sign)
  | too_many_lessons(List<Value>)
  | not_a_letter(Sign)
  | old_value(Value)  // A lesson gives a letter a value that it has lost.
  | no_customer

spec fn is_taught(marks: [Mark], value: Value) -> Bool {
  marks.has(Mark { sign: value.sign, lesson: value.role })
}

spec fn is_new_lesson(past: [Tablet], mark: Mark) -> Bool {
  mark.lesson is some(role) and not is_known(past, Value { sign: mark.sign, role })
}

pub spec fn has_three_new_lessons(past: [Tablet], marks: [Mark]) -> Bool {
  opaque
  any a in marks {
    any b in marks {
      any c in marks {
        is_new_lesson(past, a)
          and is_new_lesson(past, b)
          and is_new_lesson(past, c)
          and a != b
          and a != c
          and b != c
      }
    }
  }
}

// The different values that these marks teach, and that she doesn't know yet.
pub fn new_lessons(past: [Tablet], marks: [Mark]) -> List<Value> {
  claim every value: Value {
    result.has(value) == (is_taught(marks, value) and not is_known(past, value))
  }

  claim every i in 0..result.size {
    every j in 0..i { result[i] != result[j] }
  }

  claim (result.size > 2) == has_three_new_lessons(past, marks)

  var lessons = List<Value>()
  for mark in marks {
    value = Value { sign: mark.sign, role: mark.lesson else continue }
    if not knows(past, value) { lessons.push_unique(value) }
  }

  spec given = lessons.map(value => Mark { sign: value.sign, lesson: value.role })
  prove every mark in given { marks.has(mark) and is_new_lesson(past, mark) }

  lessons
}

// Each sign can be drawn by now, and there are at most two new lessons.
pub spec fn is_writable(game: Game, marks: [Mark]) -> Bool {
  (every mark in marks { is_drawn(game.served(), mark.sign) })
    and not has_three_new_lessons(game.past(), marks)
}

// The sign has worn down, and no lesson gives it one of its old values.
pub spec fn is_plain_letter(past: [Tablet], mark: Mark) -> Bool {
  has_shrunk(past, mark.sign) and (mark.lesson is none or mark.lesson == :first_sound)
}

pub spec fn are_letters(past: [Tablet], marks: [Mark]) -> Bool {
  opaque
  every mark in marks { is_plain_letter(past, mark) }
}

pub spec fn is_fit_for(customer: Customer, game: Game, marks: [Mark]) -> Bool {
  is_writable(game, marks) and if customer.needs_letters { are_letters(game.past(), marks) }
}

// The reason that's given for a refusal is true, of the very signs or lessons that it names.
spec fn is_true_reason(refusal: Refusal, game: Game, marks: [Mark]) -> Bool {
  match refusal {
    :not_drawn_yet(sign) => not is_drawn(game.served(), sign)
      and any mark in marks { mark.sign == sign }
    :too_many_lessons(lessons) => has_three_new_lessons(game.past(), marks) and every value: Value {
      lessons.has(value) == (is_taught(marks, value) and not is_known(game.past(), value))
    }
    :not_a_letter(sign) => not has_shrunk(game.past(), sign)
      and any mark in marks { mark.sign == sign }
    :old_value(value) =>
      has_shrunk(game.past(), value.sign) and value.role != :first_sound and is_taught(marks, value)
    :no_customer => game.customer() is none
  }
}

fn Game.check_signs_and_lessons(self, marks: [Mark]) {
  claim succeeds == is_writable(self, marks)
  claim if fails {
    fails Setback(:refused(refusal)) and is_true_reason(refusal, self, marks)
  }

  drawn = @signs()
  for mark in marks {
    if not drawn.has(mark.sign) { fail Setback.refused(:not_drawn_yet(mark.sign)) }
  }

  lessons = new_lessons(@past(), marks)
  if lessons.size > max_new_lessons { fail Setback.refused(:too_many_lessons(lessons)) }
}

fn Game.check_only_letters(self, marks: [Mark]) {
  claim succeeds == are_letters(@past(), marks)
  claim if fails {
    fails Setback(:refused(refusal)) and is_true_reason(refusal, self, marks)
  }

  for mark in marks {
    if not is_letter(@past(), mark.sign) { fail Setback.refused(:not_a_letter(mark.sign)) }
    if mark.lesson is some(role) and role != :first_sound {
      fail Setback.refused(:old_value(Value { sign: mark.sign, role }))
    }
  }
}

// The shelf is as it was, with one more tablet, which has these marks and was read as this word.
spec fn adds_tablet(before: Game, after: Game, marks: [Mark], word: Word) -> Bool {
  size = before.shelf.tablets.size
  tablets = after.shelf.tablets
  tablets.size == size + 1
    and tablets[..size] == before.shelf.tablets
    and tablets[size].marks == marks
    and tablets[size].reading.word == word
}

// Each earlier tablet is still for the same customer, or still for none.
spec fn keeps_occasions(before: Game, after: Game) -> Bool {
  every at in 0..before.past().size { after.customer_of(at) == before.customer_of(at) }
}

// Writes a tablet for the customer, who is served if the apprentice reads it as they wanted.
pub fn Game.serve(edit self, marks: [Mark]) {
  // A tablet is refused only if it breaks a rule, and it serves exactly when she reads it right.
  claim if (old self).customer() is some(waiting) and is_fit_for(waiting, old self, marks) {
    if read_aloud((old self).past(), marks) is :understood(reading)
        and reading.word == waiting.wants {
      succeeds
    } else {
      fails Setback(:misread(meant)) and meant == waiting.wants
    }
  } else {
    fails Setback(:refused(refusal)) and is_true_reason(refusal, old self, marks)
  }

  // A tablet that's refused or misread changes nothing, so it teaches her nothing.
  claim if fails { self == old self }
  claim if succeeds {
    (old self).customer() is some(waiting) and adds_tablet(old self, self, marks, waiting.wants)
  }

  // The next customer comes, and the new tablet is on record as the last one's.
  claim if succeeds {
    @served() == (old self).served() + 1
      and @customer_of((old self).past().size) == (old self).customer()
      and keeps_occasions(old self, self)
  }

  claim never panics except ["deep recursion"]

  customer = @customer() else fail Setback.refused(:no_customer)
  @check_signs_and_lessons(marks)
  if customer.needs_letters { @check_only_letters(marks) }
  if not @shelf.keep(marks, customer.wants) { fail Setback.misread(customer.wants) }
  @receipts.push(@past().size - 1)
}

// Writes any word, for no customer. The tablet is kept only if it teaches her something.
pub fn Game.practice(edit self, marks: [Mark], word: Word) {
  claim if not is_writable(old self, marks) {
    fails Setback(:refused(refusal)) and is_true_reason(refusal, old self, marks)
  } else if read_aloud((old self).past(), marks) is :understood(reading) and reading.word == word {
    if any value in reading.values { teaches((old self).past(), value, word) } {
      succeeds
    } else {
      fails Setback(:nothing_new)
    }
  } else {
    fails Setback(:misread(meant)) and meant == word
  }

  claim if fails { self == old self }
  claim if succeeds { adds_tablet(old self, self, marks, word) }

  // Practice serves nobody, and is on record as nobody's.
  claim @served() == (old self).served()
    and @customer_of((old self).past().size) is none
    and keeps_occasions(old self, self)

  claim never panics except ["deep recursion"]

  @check_signs_and_lessons(marks)
  :understood(reading) = read_aloud(@past(), marks) else fail Setback.misread(word)
  if reading.word != word { fail Setback.misread(word) }
  if not reading.values.any(value => is_progress(@past(), value, word)) { fail Setback.nothing_new }
  if not @shelf.keep(marks, word) { panic("she read the same marks differently") }
}

// Puts the move's tablet on the shelf, or else fails with a Setback.
pub fn Game.play(edit self, move: Move) {
  match move {
    :write(marks) => @serve(marks)
    :practice(word, marks) => @practice(marks, word)
  }
}

// Tries the move on a copy of the game.
pub fn Game.accepts(self, move: Move) -> Bool {
  var trial = copy self
  trial.play(move) catch _ { return false }
  true
}
