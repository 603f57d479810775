// The player's script, and the life of each of its signs, told from the tablets on the shelf.
import ./conventions {
  Tablet, has_shrunk, is_letter, words_to_adopt, words_to_shrink, words_using, worked_in,
  worked_in_three_words, worked_in_two_words,
}
import ./drawing { Figure }
import ./game { Game }
import ./language
import ./phrases { glossed, occasion }
import ./prose { listing, paragraph }
import ./shapes
import ./signs { Role, Sign, Value }

// The tablet at this place has the value, in a word that no earlier tablet has it in.
spec fn is_debut(past: [Tablet], value: Value, at: Int) -> Bool {
  0 <= at < past.size
    and past[at].reading.values.has(value)
    and not worked_in(past[..at], value, past[at].reading.word)
}

spec fn are_debuts(past: [Tablet], value: Value, places: [Int]) -> Bool {
  (every at in places { is_debut(past, value, at) })
    and (every tablet in past {
      if tablet.reading.values.has(value) {
        any at in places { past[at].reading.word == tablet.reading.word }
      }
    })
    and every i in 0..places.size {
      every j in 0..i { places[j] < places[i] }
    }
}

// For each word that a value has worked in, where on the shelf it first did, oldest first.
fn debuts(past: [Tablet], value: Value) -> List<Int> {
  claim are_debuts(past, value, result)
  claim result.map(at => past[at].reading.word) == words_using(past, value)

  words_using(past, value).map(word => {
    past.find_where(tablet => tablet.reading.word == word and tablet.shows(value))
      else panic("each word that used the value is on a tablet")
  })
}

// The sign is a letter from this tablet on, and wasn't one before.
spec fn is_birthday(past: [Tablet], sign: Sign, at: Int) -> Bool {
  0 <= at < past.size
    and has_shrunk(past, sign)
    and every day in 0..=past.size { has_shrunk(past[..day], sign) == (at < day) }
}

// Where on the shelf the tablet is that made this sign a letter.
fn birthday(past: [Tablet], sign: Sign) -> Int? {
  claim (result is not none) == has_shrunk(past, sign)
  claim if result is some(at) { is_birthday(past, sign, at) }

  letter = Value { sign, role: :first_sound }
  places = debuts(past, letter)
  proof debuts_are_milestones(past, letter, places)
  places.get(words_to_shrink - 1)
}

// The signs that have become letters, in the order that they did.
pub fn alphabet(past: [Tablet]) -> List<Sign> {
  claim every sign: Sign { result.has(sign) == has_shrunk(past, sign) }
  claim every i in 0..result.size {
    every j in 0..i {
      result[i] != result[j] and every day in 0..=past.size {
        if has_shrunk(past[..day], result[i]) { has_shrunk(past[..day], result[j]) }
      }
    }
  }

  letters = Sign.all.filter(sign => is_letter(past, sign))
  prove every sign: Sign { letters.has(sign) == has_shrunk(past, sign) }
  prove letters.all_distinct(sign => sign)
  var born = letters.map(sign => (birthday(past, sign) else panic("a letter has a birthday"), sign))
  prove every (at, sign) in born { is_birthday(past, sign, at) }
  prove born.all_distinct(pair => pair.1)
  prove every sign in letters {
    any (_, other) in born { other == sign }
  }

  born.sort_by_int(((at, _)) => at)
  prove every (at, sign) in born { is_birthday(past, sign, at) }
  prove every sign in letters {
    any (_, other) in born { other == sign }
  }

  prove born.all_distinct(pair => pair.1)
  prove every i in 0..born.size {
    every j in 0..i { born[j].0 <= born[i].0 and born[j].1 != born[i].1 }
  }

  oldest_first = born.map(((_, sign)) => sign)
  prove every sign in letters { oldest_first.has(sign) }
  oldest_first
}

fn mention(game: Game, at: Int) -> Text {
  "{glossed(game.past()[at].reading.word)}, {occasion(game, at)} (tablet {at + 1})"
}

// A value's debuts up to the tablet that made its sign a letter, and then those that came after.
fn debuts_by_era(past: [Tablet], value: Value) -> (List<Int>, List<Int>) {
  claim every at: Int {
    result.0.has(at) == (is_debut(past, value, at) and not has_shrunk(past[..at], value.sign))
  }

  claim every at: Int {
    result.1.has(at) == (is_debut(past, value, at) and has_shrunk(past[..at], value.sign))
  }

  claim result.0.is_sorted() and result.1.is_sorted()

  places = debuts(past, value)
  born = birthday(past, value.sign) else past.size
  (places.filter(at => at <= born), places.filter(at => at > born))
}

// A part of a biography. Its date is the place on the shelf of the earliest tablet that it tells
// of.
data Passage { date: Int, text: Text }

// Tells of the tablets at these places, if there are any, for a use other than the first sound.
fn other_work(game: Game, value: Value, places: [Int], subject: Str) -> Passage? {
  first = try places.first()
  words = listing(places.map(at => glossed(game.past()[at].reading.word)))
  deed = match value.role {
    :picture => "was drawn as itself {occasion(game, first)} (tablet {first + 1})"
    :whole_sound => "lent its whole sound to {words}"
    :hint => "stood silent, as a hint of {value.sign.word.kind.name}, in {words}"
    :first_sound => return none
  }

  Passage { date: first, text: "{subject} {deed}." }
}

fn shrinking(game: Game, sign: Sign) -> List<Passage> {
  var passages = List<Passage>()
  places = debuts(game.past(), Value { sign, role: :first_sound })
  for index, at in places.first_items(words_to_shrink) {
    text = if index + 1 == words_to_shrink {
      "It became a letter in {mention(game, at)}."
    } else if index + 1 == words_to_adopt {
      "Nisaba adopted that after {mention(game, at)}."
    } else {
      "It first said just \"{sign.first_sound()}\" in {mention(game, at)}."
    }

    passages.push(Passage { date: at, text })
  }

  // This joins "It became a letter", so that nothing can be sorted between them.
  if places.size > words_to_shrink {
    later = (places.size - words_to_shrink).with_noun("more word", "more words")
    passages[words_to_shrink - 1].text.add(" It has since been in {later}.")
  }

  passages
}

// All that the sign has done, by date. The sort is stable, so on one tablet its other uses come
// first, in the order of the roles, and then its wearing down.
fn history(game: Game, sign: Sign) -> List<Passage> {
  claim every i in 0..result.size {
    every j in 0..i { result[j].date <= result[i].date }
  }

  var passages = List<Passage>()
  for role in Role.all {
    value = Value { sign, role }
    (earlier, later) = debuts_by_era(game.past(), value)
    if other_work(game, value, earlier, "It") is some(passage) { passages.push(passage) }
    if other_work(game, value, later, "Later it") is some(passage) { passages.push(passage) }
  }

  passages.append(shrinking(game, sign))
  passages.sort_by_int(passage => passage.date)
  passages
}

// The other picture that could have become the letter for the same sound.
fn rivalry(past: [Tablet], sign: Sign) -> Text? {
  rival =
    try Sign.all.first_where(other => other != sign and other.first_sound() == sign.first_sound())
  if is_letter(past, rival) {
    return "It shares its sound with the {rival.name}, {shapes.letter(rival)}."
  }

  if words_using(past, Value { sign: rival, role: :first_sound }).is_empty() { return none }
  "The {rival.name} was tried for the same sound, and lost."
}

pub fn story(game: Game, sign: Sign) -> Text {
  past = game.past()
  life = history(game, sign).map(passage => passage.text)
  var sentences: List<Text> = ["The {sign.name} began as a picture, \"{sign.word.sounds}\"."] + life
  if life.is_empty() { sentences.push("It hasn't been on a tablet yet.") }
  if not is_letter(past, sign) {
    figure = Figure { shape: shapes.shape_after(past, sign), caption: sign.name }
    return drawing.strip([figure]) + paragraph(sentences.join(" "))
  }

  if rivalry(past, sign) is some(sentence) { sentences.push(sentence) }
  drawing.life_of(sign) + paragraph(sentences.join(" "))
}

// As "alphabet" is, a script is named for its first two letters.
fn script_name(letters: [Sign]) -> Text {
  letters.first_items(2).map(sign => sign.word.sounds).join("")
}

fn chart(past: [Tablet]) -> Text {
  letters = alphabet(past)
  var text = if letters.size < 2 {
    "Your script has no name yet.\n"
  } else {
    "Your script is called the {script_name(letters).upper_ascii()}, after its two oldest letters.\n"
  }

  text.add("\n    {letters.map(sign => shapes.letter(sign)).join("   ")}\n")
  text.add("    {letters.map(sign => sign.first_sound()).join("   ")}\n")
  missing = language.sounds.chars
    .map(sound => "{sound}")
    .filter(sound => not letters.any(sign => sign.first_sound() == sound))
  if not missing.is_empty() {
    text.add("\nThere's no letter yet for {listing(missing, "or")}.\n")
  }

  text
}

pub fn script(game: Game) -> Text {
  letters = alphabet(game.past())
  if letters.is_empty() {
    return "No sign has worn down yet. One will, once its first sound has worked in three words.\n"
  }

  "{letters.map(sign => story(game, sign)).join("\n")}\n{chart(game.past())}"
}

// A value's first three debuts are the tablets on which it was first used, was adopted, and (if
// it's a first sound) made a letter.
proof fn debuts_are_milestones(past: [Tablet], value: Value, places: [Int]) {
  require are_debuts(past, value, places)
  claim every day in 0..=past.size {
    (any tablet in past[..day] { tablet.reading.values.has(value) })
      == (places.size > 0 and places[0] < day)
  }

  claim every day in 0..=past.size {
    worked_in_two_words(past[..day], value) == (places.size > 1 and places[1] < day)
  }

  claim every day in 0..=past.size {
    worked_in_three_words(past[..day], value) == (places.size > 2 and places[2] < day)
  }
}
