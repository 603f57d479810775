// What the apprentice has learned. It's never stored, but always worked out from the tablets that
// she has read, so the conventions of any earlier day come from the tablets before that day.
import ./language { Word }
import ./signs { Role, Sign, Value }

pub const words_to_adopt = 2
pub const words_to_shrink = 3

// A sign pressed into the clay, and how the scribe said to read it there, if they said.
pub data Mark { sign: Sign, lesson: Role? = none }

// The word that was read, and the value that each mark had in it.
pub data Reading { word: Word, values: List<Value> }

pub data Tablet { marks: List<Mark>, reading: Reading }

pub fn Tablet.shows(self, value: Value) -> Bool { @reading.values.has(value) }

// By the time that the value is on a tablet for one of the words, it has worked in those before it.
pub spec fn are_oldest_first(past: [Tablet], value: Value, words: [Word]) -> Bool {
  every at, tablet in past {
    every i in 0..words.size {
      if tablet.reading.word == words[i] and tablet.reading.values.has(value) {
        every j in 0..i { worked_in(past[..at], value, words[j]) }
      }
    }
  }
}

// The different words in which a value has worked, oldest first.
pub fn words_using(past: [Tablet], value: Value) -> List<Word> {
  claim every word in result {
    any tablet in past {
      tablet.reading.word == word and tablet.reading.values.has(value)
    }
  }

  claim every tablet in past {
    if tablet.reading.values.has(value) { result.has(tablet.reading.word) }
  }

  claim every i in 0..result.size {
    every j in 0..i { result[i] != result[j] }
  }

  claim are_oldest_first(past, value, result)

  var words = List<Word>()
  for at, tablet in past {
    invariant every word: Word { words.has(word) == worked_in(past[..at], value, word) }

    if tablet.shows(value) { words.push_unique(tablet.reading.word) }
  }

  words
}

pub spec fn worked_in_two_words(past: [Tablet], value: Value) -> Bool {
  any a in past {
    any b in past {
      a.reading.values.has(value)
        and b.reading.values.has(value)
        and a.reading.word != b.reading.word
    }
  }
}

pub spec fn worked_in_three_words(past: [Tablet], value: Value) -> Bool {
  any a in past {
    any b in past {
      any c in past {
        a.reading.values.has(value)
          and b.reading.values.has(value)
          and c.reading.values.has(value)
          and a.reading.word != b.reading.word
          and a.reading.word != c.reading.word
          and b.reading.word != c.reading.word
      }
    }
  }
}

pub spec fn has_shrunk(past: [Tablet], sign: Sign) -> Bool {
  opaque
  worked_in_three_words(past, Value { sign, role: :first_sound })
}

// Whether the sign has shrunk to its first sound.
pub fn is_letter(past: [Tablet], sign: Sign) -> Bool {
  claim result == has_shrunk(past, sign)

  words_using(past, Value { sign, role: :first_sound }).size >= words_to_shrink
}

pub fn is_adopted(past: [Tablet], value: Value) -> Bool {
  claim result == worked_in_two_words(past, value)

  words_using(past, value).size >= words_to_adopt
}

// Whether she can read a sign with this value when she's given no lesson. A letter has lost all its
// other values, even its picture.
pub fn knows(past: [Tablet], value: Value) -> Bool {
  claim result == is_known(past, value)

  if is_letter(past, value.sign) { return value.role == :first_sound }
  value.role == :picture or is_adopted(past, value)
}

// Whether reading this value in this word would bring her closer to adopting it, or to a letter.
pub fn is_progress(past: [Tablet], value: Value, word: Word) -> Bool {
  claim result == teaches(past, value, word)

  if value.role == :picture or is_letter(past, value.sign) { return false }
  is_settled = value.role != :first_sound and is_adopted(past, value)
  not is_settled and not words_using(past, value).has(word)
}

pub spec fn is_known(past: [Tablet], value: Value) -> Bool {
  if has_shrunk(past, value.sign) {
    value.role == :first_sound
  } else {
    value.role == :picture or worked_in_two_words(past, value)
  }
}

pub spec fn worked_in(past: [Tablet], value: Value, word: Word) -> Bool {
  any tablet in past {
    tablet.reading.word == word and tablet.reading.values.has(value)
  }
}

// The word is a new one for this value, which she has yet to adopt, or to wear down into a letter.
pub spec fn teaches(past: [Tablet], value: Value, word: Word) -> Bool {
  not has_shrunk(past, value.sign)
    and (value.role == :first_sound or not is_known(past, value))
    and not worked_in(past, value, word)
}

pub proof fn a_letter_stays_a_letter(past: [Tablet], later: [Tablet], sign: Sign) {
  claim if is_letter(past, sign) { has_shrunk(past + later, sign) }
}
