// A plain model of a whole game, written from the rules. Where the game works everything out from
// the shelf afterward, this keeps a diary as each tablet is written.
import ./apprentice { Outcome }
import ./conventions { Mark, Reading }
import ./customers { customers, first_signs }
import ./language { Word }
import ./signs { Role, Sign, Value }

pub data Entry {
  marks: List<Mark>,
  reading: Reading,
  customer: Text?,
  wear: List<Int>,  // For each mark, how many words its first sound had worked in before.
}

pub data Model {
  served: Int = 0,
  drawn: List<Sign> = first_signs,
  shelf: List<Entry> = [],
  debuts: Map<Value, List<Int>> = Map(),  // The numbers of the tablets that had a new word for it.
  letters: List<Sign> = [],
}

pub type Verdict = not_drawn | too_many_lessons | not_letters | misread | nothing_new | shelved

pub fn Model.numbers(self, sign: Sign, role: Role) -> List<Int> {
  @debuts.get(Value { sign, role }) else []
}

pub fn Model.knows(self, sign: Sign, role: Role) -> Bool {
  if @letters.has(sign) { return role == :first_sound }
  role == :picture or @numbers(sign, role).size >= 2
}

fn Model.values(self, mark: Mark) -> List<Value> {
  [Role.whole_sound, :first_sound, :hint, :picture]
    .filter(role => if mark.lesson is none { @knows(mark.sign, role) } else { mark.lesson == role })
    .map(role => Value { sign: mark.sign, role })
}

fn heard(values: [Value]) -> Text {
  values
    .map(value => match value.role {
      :picture => "?"
      :whole_sound => value.sign.word.sounds
      :first_sound => value.sign.word.sounds[..1]
      :hint => ""
    })
    .join("")
}

fn says(values: [Value], word: Word) -> Bool {
  heard(values) == word.sounds and every at, value in values {
    value.role != :hint or (at == values.size - 1 and value.sign.word.kind == word.kind)
  }
}

pub fn Model.read(self, marks: [Mark]) -> Outcome {
  if marks is [mark] and @values(mark).last() is some(value) and value.role == :picture {
    return :understood(Reading { word: mark.sign.word, values: [value] })
  }

  var attempts: List<List<Value>> = [[]]
  for mark in marks {
    attempts = attempts
      .flat_map(start => @values(mark).map(value => start + [value]))
      .filter(values => {
        start = heard(values)
        Word.all.any(word => word.sounds.starts_with(start))
      })
  }

  readings = Word.all.filter_map(word => {
    attempts.first_where(values => says(values, word)).map(values => Reading { word, values })
  })

  match readings {
    [] => :puzzled(marks.map(mark => @values(mark)[0]))
    [reading] => :understood(reading)
    else => :torn(readings.map(reading => reading.word))
  }
}

fn Model.is_new_word(self, value: Value, word: Word) -> Bool {
  @numbers(value.sign, value.role).all(number => @shelf[number - 1].reading.word != word)
}

fn Model.shelve(edit self, marks: [Mark], reading: Reading, customer: Text?) {
  wear = marks.map(mark => @numbers(mark.sign, :first_sound).size)
  @shelf.push(Entry { marks: copy marks, reading, customer, wear })
  for value in reading.values {
    if @is_new_word(value, reading.word) { @debuts.get_or_insert(value, []).push(@shelf.size) }
  }

  for sign in Sign.all {
    if @numbers(sign, :first_sound).size == 3 { @letters.push_unique(sign) }
  }
}

fn Model.refusal(self, marks: [Mark]) -> Verdict? {
  if marks.any(mark => not @drawn.has(mark.sign)) { return :not_drawn }
  lessons = marks.filter(mark => mark.lesson is some(role) and not @knows(mark.sign, role))
  if Set.of(lessons).size > 2 { :too_many_lessons } else { none }
}

pub fn Model.serve(edit self, marks: [Mark]) -> Verdict {
  if @refusal(marks) is some(verdict) { return verdict }
  customer = customers[@served]
  is_in_letters =
    marks.all(mark => @letters.has(mark.sign) and (mark.lesson else :first_sound) == :first_sound)
  if @served >= customers.size - 2 and not is_in_letters { return :not_letters }
  :understood(reading) = @read(marks) else return :misread
  if reading.word != customer.wants { return :misread }
  @shelve(marks, reading, customer.who)
  @served += 1
  @drawn.extend(customer.new_signs)
  :shelved
}

pub fn Model.practice(edit self, marks: [Mark], word: Word) -> Verdict {
  if @refusal(marks) is some(verdict) { return verdict }
  :understood(reading) = @read(marks) else return :misread
  if reading.word != word { return :misread }
  teaches = reading.values.any(value => {
    is_done =
      @letters.has(value.sign) or (value.role != :first_sound and @knows(value.sign, value.role))
    not is_done and @is_new_word(value, word)
  })

  if not teaches { return :nothing_new }
  @shelve(marks, reading, none)
  :shelved
}

// What stops a discard. The number is a later tablet's.
pub type Obstacle = customer | later_tablet(Int) | letter(Sign)

// Starts a new diary, as if the tablet had never been written, unless something stops that.
pub fn Model.discard(edit self, number: Int) -> Obstacle? {
  if @shelf[number - 1].customer is not none { return :customer }
  var diary = Model {}
  for at, entry in @shelf {
    if at + 1 == number { continue }
    if diary.read(entry.marks) != :understood(entry.reading) { return :later_tablet(at + 1) }
    verdict = match entry.customer {
      some(_) => diary.serve(entry.marks)
      none => diary.practice(entry.marks, entry.reading.word)
    }

    if verdict != :shelved { return :later_tablet(at + 1) }
  }

  lost = Sign.all.first_where(sign => @letters.has(sign) and not diary.letters.has(sign))
  if lost is some(sign) { return :letter(sign) }
  self = diary
  none
}
