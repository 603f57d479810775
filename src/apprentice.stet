// How the apprentice reads. She sees the marks and remembers the earlier tablets, but is never told
// what the customer asked for.
import ./conventions { Mark, Reading, Tablet, is_known, knows }
import ./language { Word }
import ./signs { Role, Value }

pub type Outcome =
  | understood(Reading)
  | torn(List<Word>)      // The marks could be any of these words.
  | puzzled(List<Value>)  // The marks make no word, and this is her attempt to say them.

// The value is one that the scribe gave for this mark, or else one that she knows.
pub spec fn is_allowed(past: [Tablet], mark: Mark, value: Value) -> Bool {
  value.sign == mark.sign
    and if mark.lesson is some(given) { value.role == given } else { is_known(past, value) }
}

pub spec fn are_allowed(past: [Tablet], marks: [Mark], values: [Value]) -> Bool {
  values.size == marks.size and every i in 0..marks.size { is_allowed(past, marks[i], values[i]) }
}

// What's heard when these values are read out, one after another.
pub spec fn spoken(values: [Value]) -> [u8] {
  [first, ..] = values else return []
  whole = first.sign.word.sounds.bytes
  sounds = match first.role {
    :picture | :whole_sound => whole
    :first_sound => whole.first_items(1)
    :hint => []
  }

  sounds + spoken(values[1..])
}

// There's no picture among the values, and a hint is the last of them, and of the word's kind.
pub spec fn are_in_place(values: [Value], word: Word) -> Bool {
  every at, value in values {
    value.role != :picture
      and if value.role == :hint { at == values.size - 1 and value.sign.word.kind == word.kind }
  }
}

pub spec fn says(values: [Value], word: Word) -> Bool {
  are_in_place(values, word) and spoken(values) == word.sounds.bytes
}

// There's some way to sound the marks out as this word, with values that she's allowed.
pub spec fn could_say(past: [Tablet], marks: [Mark], word: Word) -> Bool {
  any values: List<Value> { are_allowed(past, marks, values) and says(values, word) }
}

// The tablet has just one sign, and she's allowed to take it for a picture.
pub spec fn is_lone_picture(past: [Tablet], marks: [Mark]) -> Bool {
  marks.size == 1 and is_allowed(past, marks[0], Value { sign: marks[0].sign, role: :picture })
}

// She tries to sound a sign out before she falls back on what it shows.
const roles_to_try: List<Role> = [:whole_sound, :first_sound, :hint, :picture]

fn values_for(past: [Tablet], mark: Mark) -> List<Value> {
  claim every value in result { is_allowed(past, mark, value) }
  claim every value: Value {
    if is_allowed(past, mark, value) { result.has(value) }
  }

  if mark.lesson is some(role) { return [Value { sign: mark.sign, role }] }
  roles_to_try.map(role => Value { sign: mark.sign, role }).filter(value => knows(past, value))
}

spec fn are_picked_from(choices: [List<Value>], values: [Value]) -> Bool {
  values.size == choices.size and every i in 0..choices.size { choices[i].has(values[i]) }
}

spec fn is_answer(choices: [List<Value>], word: Word, rest: [u8], values: [Value]) -> Bool {
  are_picked_from(choices, values) and are_in_place(values, word) and spoken(values) == rest
}

// Picks one value from each list of choices, so that together they say `rest`, which is the end of
// the word. Only the last may be a hint. The depth is limited by the length of the word.
fn sound_out(choices: [List<Value>], word: Word, rest: Str) -> List<Value>? {
  claim match result {
    some(values) => is_answer(choices, word, rest, values)
    none => every values: List<Value> { not is_answer(choices, word, rest, values) }
  }

  if choices.is_empty() {
    return if rest.is_empty() { List<Value>() } else { none }
  }

  for at, value in choices[0] {
    invariant every values: List<Value> {
      if is_answer(choices, word, rest, values) { not choices[0][..at].has(values[0]) }
    }

    prove every values: List<Value> {
      if is_answer(choices, word, rest, values) and values[0] == value {
        rest.starts_with(value.sounds())
          and is_answer(choices[1..], word, rest.bytes[value.sounds().size..], values[1..])
      }
    }

    is_possible = match value.role {
      :picture => false
      :whole_sound | :first_sound => true
      :hint => choices.size == 1 and value.sign.word.kind == word.kind
    }

    if not is_possible { continue }
    remainder = rest.strip_prefix(value.sounds()) else continue
    var values = sound_out(choices[1..], word, remainder) else continue
    values.insert(0, value)
    return values
  }

  none
}

spec fn has_answer(choices: [List<Value>], word: Word) -> Bool {
  any values: List<Value> { are_picked_from(choices, values) and says(values, word) }
}

// One reading for each word that the choices could say, in the order of the vocabulary.
fn readings_from(choices: [List<Value>]) -> List<Reading> {
  claim every reading in result {
    are_picked_from(choices, reading.values) and says(reading.values, reading.word)
  }

  claim every word: Word {
    if has_answer(choices, word) {
      any reading in result { reading.word == word }
    }
  }

  claim every i in 0..result.size {
    every j in 0..i { Int(result[j].word) < Int(result[i].word) }
  }

  var readings = List<Reading>()
  for at, word in Word.all {
    invariant every reading in readings {
      Int(reading.word) < at
        and are_picked_from(choices, reading.values)
        and says(reading.values, reading.word)
    }

    invariant every other: Word {
      if Int(other) < at and has_answer(choices, other) {
        any reading in readings { reading.word == other }
      }
    }

    if sound_out(choices, word, word.sounds) is some(values) {
      readings.push(Reading { word, values })
    }
  }

  readings
}

// A picture that stands alone means what it shows, and any other reading sounds out its word.
pub spec fn is_fair_reading(past: [Tablet], marks: [Mark], reading: Reading) -> Bool {
  are_allowed(past, marks, reading.values)
    and if is_lone_picture(past, marks) {
      reading.values[0].role == :picture and reading.word == marks[0].sign.word
    } else {
      says(reading.values, reading.word)
    }
}

// The marks picture this word, or else they could say it and no other.
pub spec fn mean_only(past: [Tablet], marks: [Mark], word: Word) -> Bool {
  opaque
  if is_lone_picture(past, marks) { return word == marks[0].sign.word }
  every other: Word { could_say(past, marks, other) == (other == word) }
}

pub fn read_aloud(past: [Tablet], marks: [Mark]) -> Outcome {
  claim if result is :understood(reading) { is_fair_reading(past, marks, reading) }
  claim if result is :puzzled(attempt) { are_allowed(past, marks, attempt) }
  claim if is_lone_picture(past, marks) { result is :understood(_) }

  // She finds just the words that the marks could say, and is torn only between different ones.
  claim if not is_lone_picture(past, marks) {
    every word: Word {
      could_say(past, marks, word) == match result {
        :understood(reading) => word == reading.word
        :torn(words) => words.has(word)
        :puzzled(_) => false
      }
    }
  }

  claim every word: Word {
    (result is :understood(reading) and reading.word == word) == mean_only(past, marks, word)
  }

  claim if result is :torn(words) {
    words.size >= 2 and every i in 0..words.size {
      every j in 0..i { words[i] != words[j] }
    }
  }

  choices = marks.map(mark => values_for(past, mark))

  // A picture that stands alone means what it shows.
  if choices is [only] and only.first_where(value => value.role == :picture) is some(picture) {
    return :understood(Reading { word: picture.sign.word, values: [picture] })
  }

  prove every values: List<Value> {
    are_allowed(past, marks, values) == are_picked_from(choices, values)
  }

  readings = readings_from(choices)
  prove every word: Word {
    could_say(past, marks, word) == any reading in readings { reading.word == word }
  }

  prove if readings is [a, b, ..] {
    a.word != b.word and could_say(past, marks, a.word) and could_say(past, marks, b.word)
  }

  match readings {
    [] => :puzzled(choices.map(values => values[0]))
    [reading] => :understood(reading)
    else => :torn(readings.map(reading => reading.word))
  }
}

// Whether she reads the marks as this word, whatever she has learned, since each has a lesson.
pub fn always_mean(marks: [Mark], word: Word) -> Bool {
  claim if result {
    every past: List<Tablet> { mean_only(past, marks, word) }
  }

  if marks.any(mark => mark.lesson is none) { return false }
  prove every past: List<Tablet> { mean_only(past, marks, word) == mean_only([], marks, word) } by {
    lessons_override_the_past(past, marks, word)
  }

  read_aloud([], marks) is :understood(reading) and reading.word == word
}

proof fn lessons_override_the_past(past: [Tablet], marks: [Mark], word: Word) {
  require every mark in marks { mark.lesson is not none }
  claim mean_only(past, marks, word) == mean_only([], marks, word)

  prove every values: List<Value> {
    are_allowed(past, marks, values) == are_allowed([], marks, values)
  }
}
