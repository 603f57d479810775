import random
import ./helpers { every_value, marks, random_spelling, past_using }
import ./signs { Sign }

fn heard(past: [Tablet], text: Str) -> Text {
  match read_aloud(past, marks(text)) {
    :understood(reading) => reading.word.name
    :torn(words) => words.map(word => word.name).join(" or ")
    :puzzled(values) => "{values.map(value => value.lesson()).join(" ")}?"
  }
}

expect heard([], "ox") == "ox"
expect heard([], "fish star") == "fish=picture star=picture?"
expect heard([], "fish=ka star") == "fish=ka star=picture?"
expect heard([], "fish=ka star=ni") == "kani"
expect heard([], "woman=ma barley=s") == "promise"
expect heard([], "") == "?"

test "a hint at the end picks between words that sound alike" {
  expect heard([], "fish=ka") == "fish or debt"
  expect heard([], "fish=ka jar=hint") == "debt"
  expect heard([], "fish=ka boat=hint") == "fish"
  expect heard([], "fish=ka ox=hint") == "fish=ka ox=hint?"
  expect heard([], "jar=hint fish=ka") == "jar=hint fish=ka?"
}

test "an adopted use needs no lesson, but a lone picture is still a picture" {
  past = past_using("fish=ka star=ni jar=hint", 2)
  expect heard(past, "fish star") == "kani"
  expect heard(past, "fish jar") == "debt"
  expect heard(past, "fish") == "fish"
}

test "a sign with two sounds can leave her torn, until a lesson settles it" {
  past = past_using("woman=ma mouth=sa mouth=s", 2)
  expect heard(past, "woman mouth") == "promise or porridge"
  expect heard(past, "woman mouth=s") == "promise"
}

test "of two ways to say one word, she records the whole sound, which wears nothing down" {
  past = past_using("snake=na snake=n ox=a ox=hint", 2)
  expect read_aloud(past, marks("snake ox")) is :understood(reading)
    and reading.values.map(value => value.lesson()) == ["snake=na", "ox=hint"]
  expect read_aloud(past, marks("snake=n ox")) is :understood(reading)
    and reading.values.map(value => value.lesson()) == ["snake=n", "ox=a"]
}

test "a letter has its old values only by a lesson" {
  past = past_using("fish=k", 3) + past_using("fish=ka star=ni", 2)
  expect heard(past, "fish") == "fish=k?"
  expect heard(past, "fish star") == "fish=k star=ni?"
  expect heard(past, "fish=ka star") == "kani"
  expect heard(past, "fish=picture") == "fish"
}

// Tries every role for every mark, and lists the words that come out.
fn model_words(past: [Tablet], written: [Mark]) -> List<Word> {
  var attempts: List<List<Value>> = [[]]
  for mark in written {
    values = Role.all
      .map(role => Value { sign: mark.sign, role })
      .filter(value => if mark.lesson is none {
        knows(past, value)
      } else {
        mark.lesson == value.role
      })

    attempts = attempts.flat_map(start => values.map(value => start + [value]))
  }

  for values in attempts {
    if values is [only] and only.role == :picture { return [only.sign.word] }
  }

  Word.all.filter(word => attempts.any(values => model_says(values, word)))
}

fn model_says(values: [Value], word: Word) -> Bool {
  var spoken = ""
  for at, value in values {
    match value.role {
      :picture => return false
      :whole_sound => spoken.add(value.sign.word.sounds)
      :first_sound => spoken.add(value.sign.word.sounds[..1])
      :hint => if at != values.size - 1 or value.sign.word.kind != word.kind { return false }
    }
  }

  spoken == word.sounds
}

fn expect_model_reading(past: [Tablet], written: [Mark]) {
  expected = model_words(past, written)
  match read_aloud(past, written) {
    :understood(reading) => {
      expect expected == [reading.word]
      expect model_says(reading.values, reading.word) or written.size == 1
    }
    :torn(words) => expect words == expected and words.size > 1
    :puzzled(_) => expect expected.is_empty()
  }
}

test "every short tablet reads as a plain model says" {
  set_time_limit(120s)
  past = past_using("fish=ka fish=k woman=ma woman=hint mouth=sa mouth=s jar=tu jar=t jar=hint", 2)
    + past_using("star=ni star=hint", 2)
    + past_using("ox=a", 3)
  choices = marks("fish woman mouth jar star ox hand hand=ku star=n ox=picture boat=hint")
  expect_model_reading(past, List.filled_by(each(1..=3), _ => choices[each(0..choices.size)]))
}

// Each value has worked in no word, or in up to three.
fn random_past(edit rng: random.Rng) -> List<Tablet> {
  every_value().flat_map(value => past_using(value.lesson(), rng.below(4)))
}

test "a tablet as long as any word reads as the model says, whatever she has learned" (seed: u64) {
  var rng = random.new(seed)
  past = random_past(edit rng)
  for word in Word.all {
    spelling = random_spelling(edit rng, word, Sign.all) else panic("each sound has a sign")
    expect_model_reading(past, spelling.map(value => {
      is_taught = not knows(past, value) or rng.below(4) == 0
      Mark { sign: value.sign, lesson: if is_taught { value.role } else { none } }
    }))
  }
}
