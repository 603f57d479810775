// How the apprentice reads. She sees the marks and remembers the earlier tablets, but is never told
// what the customer asked for.
import ./conventions { Mark, Reading, Tablet, is_known, knows }
import ./language { Word }
import ./signs { Role, Value }

pub type Outcome =
  | understood(Reading)
  | torn(List<Word>)      // The marks could be any of these words.
  | puzzled(List<Value>)  // The marks make no word, and this is her attempt to say them.

// The value is one that the scribe gave for this mark, or else one that she knows.
pub spec fn is_allowed(past: [Tablet], mark: Mark, value: Value) -> Bool {
  value.sign == mark.sign
    and if mark.lesson is some(given) { value.role == given } else { is_known(past, value) }
}

pub spec fn are_allowed(past: [Tablet], marks: [Mark], values: [Value]) -> Bool {
  values.size == marks.size and every i in 0..marks.size { is_allowed(past, marks[i], values[i]) }
}

// She tries to sound a sign out before she falls back on what it shows.
const roles_to_try: List<Role> = [:whole_sound, :first_sound, :hint, :picture]

fn values_for(past: [Tablet], mark: Mark) -> List<Value> {
  claim every value in result { is_allowed(past, mark, value) }
  claim every value: Value {
    if is_allowed(past, mark, value) { result.has(value) }
  }

  if mark.lesson is some(role) { return [Value { sign: mark.sign, role }] }
  roles_to_try.map(role => Value { sign: mark.sign, role }).filter(value => knows(past, value))
}

// Picks one value from each list of choices, so that together they say `rest`, which is the end of
// the word. Only the last may be a hint. The depth is limited by the length of the word.
fn sound_out(choices: [List<Value>], word: Word, rest: Str) -> List<Value>? {
  claim if result is some(values) {
    values.size == choices.size and every i in 0..choices.size { choices[i].has(values[i]) }
  }

  if choices.is_empty() {
    return if rest.is_empty() { List<Value>() } else { none }
  }

  for value in choices[0] {
    is_possible = match value.role {
      :picture => false
      :whole_sound | :first_sound => true
      :hint => choices.size == 1 and value.sign.word.kind == word.kind
    }

    if not is_possible { continue }
    remainder = rest.strip_prefix(value.sounds()) else continue
    var values = sound_out(choices[1..], word, remainder) else continue
    values.insert(0, value)
    return values
  }

  none
}

pub fn read_aloud(past: [Tablet], marks: [Mark]) -> Outcome {
  claim if result is :understood(reading) { are_allowed(past, marks, reading.values) }
  claim if result is :puzzled(attempt) { are_allowed(past, marks, attempt) }

  choices = marks.map(mark => values_for(past, mark))

  // A picture that stands alone means what it shows.
  if choices is [only] and only.first_where(value => value.role == :picture) is some(picture) {
    return :understood(Reading { word: picture.sign.word, values: [picture] })
  }

  var readings = List<Reading>()
  for word in Word.all {
    if sound_out(choices, word, word.sounds) is some(values) {
      readings.push(Reading { word, values })
    }
  }

  match readings {
    [] => :puzzled(choices.map(values => values[0]))
    [reading] => :understood(reading)
    else => :torn(readings.map(reading => reading.word))
  }
}
