// What the game's pages should say, going by the model's diary. Spaces and line breaks don't count.
import ./commands { as_typed }
import ./conventions { Mark }
import ./customers { customers }
import ./model { Entry, Model }
import ./phrases { glossed, speech }
import ./prose { listing }
import ./shapes { Shape }
import ./signs { Role, Sign, Value }

fn occasion(entry: Entry) -> Text { entry.customer.map(who => "for {who}") else "in practice" }

fn sound(sign: Sign) -> Str { sign.word.sounds[..1] }

pub fn catalog_page(model: Model) -> Text {
  if model.shelf.is_empty() { return "The shelf is empty." }
  var page = ""
  for at, entry in model.shelf {
    word = entry.reading.word
    name = if word.is_name() { word.meaning() } else { "{word.sounds} ({word.name})" }
    page.add("{at + 1} {name} {occasion(entry)} ")
  }

  page + "Type read and a number to take one down."
}

fn shape(sign: Sign, wear: Int) -> Shape {
  match wear {
    0 | 1 => shapes.picture(sign)
    2 => shapes.worn(sign)
    else => ["", shapes.letter(sign), ""]
  }
}

// The rows of a tablet, without its top and bottom edges.
fn clay(faces: [Shape], captions: [Text]) -> Text {
  if faces.size > 10 {
    return clay(faces[..10], captions[..10]) + clay(faces[10..], captions[10..])
  }

  var page = ""
  for row in 0..3 { page.add(" | {faces.map(face => face[row]).join(" ")} | ") }
  "{page}{captions.join(" ")} "
}

// Whatever is read as a picture looks like one, and any other sign is as worn as it then was.
fn clay_as_read(values: [Value], wear: [Int]) -> Text {
  faces = List.filled_by(values.size, at => {
    is_revived = values[at].role == :picture and wear[at] >= 3
    shape(values[at].sign, if is_revived { 0 } else { wear[at] })
  })

  clay(faces, values.map(value => match value.role {
    :picture => "{value.sign.name}"
    :whole_sound => "{value.sign.word.sounds}"
    :first_sound => "{sound(value.sign)}"
    :hint => "({value.sign.word.kind.name})"
  }))
}

// A tablet that has just been handed to her, and what she says.
pub fn scene(model: Model, marks: [Mark]) -> Text {
  wear = marks.map(mark => model.numbers(mark.sign, :first_sound).size)
  outcome = model.read(marks)
  rows = match outcome {
    :understood(reading) => clay_as_read(reading.values, wear)
    :puzzled(attempt) => clay_as_read(attempt, wear)
    :torn(_) => {
      clay(List.filled_by(marks.size, at => shape(marks[at].sign, wear[at])), marks.map(_ => "?"))
    }
  }

  "{rows}Nisaba reads: {speech(outcome)}"
}

pub fn tablet_page(model: Model, number: Int) -> Text {
  entry = model.shelf[number - 1]
  var page = "Tablet {number}, written {occasion(entry)}: {as_typed(entry.marks)} "
  page.add(clay_as_read(entry.reading.values, entry.wear))
  page.add("Nisaba thinks back to that day, and reads: {speech(:understood(entry.reading))} ")

  var changes = List<Text>()
  for at, value in entry.reading.values {
    if value.role != :first_sound and entry.wear[at] < 3 and model.letters.has(value.sign) {
      changes.push_unique("the {value.sign.name} has become the letter \"{sound(value.sign)}\"")
    }
  }

  if not changes.is_empty() { page.add("Since then, {listing(changes)}. ") }
  today = model.read(entry.marks.map(mark => Mark { sign: mark.sign }))
  if today != :understood(entry.reading) {
    page.add("With only today's ways, and no lessons, it would be: {speech(today)}")
  }

  page
}

fn words_on(model: Model, numbers: [Int]) -> Text {
  listing(numbers.map(number => glossed(model.shelf[number - 1].reading.word)))
}

fn mention(model: Model, number: Int) -> Text {
  "{words_on(model, [number])}, {occasion(model.shelf[number - 1])} (tablet {number})"
}

fn portrait(model: Model, sign: Sign) -> Text {
  if not model.letters.has(sign) {
    return "{shape(sign, model.numbers(sign, :first_sound).size).join(" ")} {sign.name}"
  }

  (picture, worn) = (shapes.picture(sign), shapes.worn(sign))
  "{picture[0]} {worn[0]} {picture[1]} -> {worn[1]} -> {shapes.letter(sign)} {picture[2]} {worn[2]} "
    + "{sign.word.sounds} {sound(sign)}"
}

// What a biography says of a use on coming to this tablet. It's nothing, unless the tablet is the
// use's first, or its first since the sign became a letter.
fn use_told_at(model: Model, sign: Sign, role: Role, number: Int) -> Text {
  last_old_day = model.numbers(sign, :first_sound).get(2) else model.shelf.size
  is_later = number > last_old_day
  numbers = model.numbers(sign, role).filter(other => (other > last_old_day) == is_later)
  if numbers.first() != number { return "" }
  (it, words) = (if is_later { "Later it" } else { "It" }, words_on(model, numbers))
  match role {
    :picture => "{it} was drawn as itself {occasion(model.shelf[number - 1])} (tablet {number}). "
    :whole_sound => "{it} lent its whole sound to {words}. "
    :hint => "{it} stood silent, as a hint of {sign.word.kind.name}, in {words}. "
    :first_sound => panic("that's told as wear")
  }
}

// What a biography says of the sign's wearing down, on coming to this tablet.
fn wear_told_at(model: Model, sign: Sign, number: Int) -> Text {
  numbers = model.numbers(sign, :first_sound)
  match numbers.find(number) {
    some(0) => "It first said just \"{sound(sign)}\" in {mention(model, number)}. "
    some(1) => "Nisaba adopted that after {mention(model, number)}. "
    some(2) => "It became a letter in {mention(model, number)}. " + match numbers.size {
      3 => ""
      4 => "It has since been in 1 more word. "
      else => "It has since been in {numbers.size - 3} more words. "
    }
    else => ""
  }
}

// This walks along the shelf, so that its sentences can only come in the order of their dates.
pub fn story_page(model: Model, sign: Sign) -> Text {
  var page = "{portrait(model, sign)} The {sign.name} began as a picture, \"{sign.word.sounds}\". "
  if model.shelf.all(entry => entry.marks.all(mark => mark.sign != sign)) {
    return page + "It hasn't been on a tablet yet."
  }

  for number in 1..=model.shelf.size {
    for role in [Role.picture, :whole_sound, :hint] {
      page.add(use_told_at(model, sign, role, number))
    }

    page.add(wear_told_at(model, sign, number))
  }

  if not model.letters.has(sign) { return page }
  for rival in Sign.all.filter(other => other != sign and sound(other) == sound(sign)) {
    if model.letters.has(rival) {
      page.add("It shares its sound with the {rival.name}, {shapes.letter(rival)}.")
    } else if not model.numbers(rival, :first_sound).is_empty() {
      page.add("The {rival.name} was tried for the same sound, and lost.")
    }
  }

  page
}

pub fn script_page(model: Model) -> Text {
  letters = model.letters
  if letters.is_empty() {
    return "No sign has worn down yet. One will, once its first sound has worked in three words."
  }

  var page = letters.map(sign => story_page(model, sign)).join(" ")
  page.add(match letters {
    [a, b, ..] => {
      name = "{a.word.sounds}{b.word.sounds}".upper_ascii()
      " Your script is called the {name}, after its two oldest letters. "
    }
    else => " Your script has no name yet. "
  })

  page.add(letters.map(sign => shapes.letter(sign)).join(" "))
  page.add(" {letters.map(sign => sound(sign)).join(" ")}")
  missing = "a b i k l m n s t u".words()
    .filter(each_sound => letters.all(sign => sound(sign) != each_sound))
    .map(text => "{text}")
  if not missing.is_empty() {
    page.add(" There's no letter yet for {listing(missing, "or")}.")
  }

  page
}

// The news of a letter, which points to the first tablet where the sign had another value.
fn announcement(model: Model, sign: Sign) -> Text {
  older = [Role.picture, :whole_sound, :hint].flat_map(role => model.numbers(sign, role)).min()
  "{portrait(model, sign)} The {sign.name} has worn down into a letter! From today, "
    + "{shapes.letter(sign)} says \"{sound(sign)}\" and nothing else. You still type it as {sign.name}."
    + (older.map(number => " To see it in its old days, type read {number}.") else "")
}

// What she takes from the newest tablet, in any order.
pub fn news(model: Model) -> List<Text> {
  entry = model.shelf[model.shelf.size - 1]
  var notes = List<Text>()
  for value in entry.reading.values {
    numbers = model.numbers(value.sign, value.role)
    if value.role == :picture or numbers.last() != model.shelf.size { continue }
    if value.role == :first_sound and numbers.size == 3 {
      notes.push_unique(announcement(model, value.sign))
    } else if not model.letters.has(value.sign) and numbers.size <= 2 {
      notes.push_unique(
        if numbers.size == 1 {
          "She notices {value.lesson()}."
        } else {
          "She adopts {value.lesson()}:"
        }
      )
    }
  }

  notes
}

// A player who leaves before the ending sees their letters, if they have any.
pub fn parting_page(model: Model) -> Text {
  is_unseen = model.served < customers.size and not model.letters.is_empty()
  "{if is_unseen { script_page(model) } else { "" }} You put down the reed."
}

// The rows under a customer's request.
pub fn palette_page(model: Model) -> Text {
  var rows: List<List<Text>> = [["Pictures"], ["Noticed"], ["Adopted"], ["Letters"]]
  for sign in Sign.all.filter(sign => model.drawn.has(sign)) {
    if model.letters.has(sign) {
      rows[3].push("{sign.name}={sound(sign)}")
      continue
    }

    rows[0].push("{sign.name}={sign.word.sounds}")
    for role in [Role.whole_sound, :first_sound, :hint] {
      count = model.numbers(sign, role).size
      if count > 0 { rows[min(count, 2)].push(Value { sign, role }.lesson()) }
    }
  }

  rows.filter(row => row.size > 1).map(row => row.join(" ")).join(" ")
}

// The command that ends the request.
pub fn example(model: Model) -> Str {
  match model.served {
    0 => if model.letters.has(:ox) { "write ox=picture" } else { "write ox" }
    1 => "write fish=ka star=ni"
    3 => "write fish=ka jar=hint"
    else => ""
  }
}

pub fn signs_page(model: Model) -> Text {
  var page = "SIGN WORD KIND SHE READS IT AS (? is still being learned)"
  for sign in Sign.all.filter(sign => model.drawn.has(sign)) {
    page.add(" {sign.name} {sign.word.sounds} {sign.word.kind.name} ")
    if model.letters.has(sign) {
      page.add("the letter {shapes.letter(sign)}, which says only {sound(sign)}")
      continue
    }

    page.add("picture")
    labels: List<(Role, Text)> = [
      (:whole_sound, sign.word.sounds),
      (:first_sound, sound(sign)),
      (:hint, "hint"),
    ]
    for (role, label) in labels {
      page.add(match model.numbers(sign, role).size {
        0 => ""
        1 => ", {label}? (1 of 2)"
        else => if role == :first_sound { ", {label} (worn, 2 of 3)" } else { ", {label}" }
      })
    }
  }

  page
}
