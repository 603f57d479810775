// Tells the player what happens in the yard.
import ./apprentice { Outcome }
import ./biography
import ./commands { as_line, as_typed }
import ./conventions { Mark, Tablet, is_adopted, is_letter, is_progress, words_using }
import ./customers { Customer, customers, first_signs }
import ./drawing { Figure }
import ./game { Game, Move }
import ./phrases { glossed, speech }
import ./prose { paragraph }
import ./shapes
import ./signs { Role, Sign, Value }

const banner = "THE FIRST SCRIBE\n\n"

fn welcome_back(tablets: Int) -> Text {
  "{banner}Welcome back. Your shelf holds {tablets.with_noun("tablet", "tablets")}.\n"
}

fn opening() -> Text {
  banner
    + paragraph(
      "Nobody has ever written anything. You have wet clay, a cut reed, five pictures, and an "
        + "apprentice named Nisaba, who will read aloud whatever you make. Type help at any time."
    )
    + "\n"
}

fn pictures(signs: [Sign]) -> Text {
  drawing.strip(signs.map(sign => Figure {
    shape: shapes.picture(sign),
    caption: "{sign.name} \"{sign.word.sounds}\"",
  }))
}

fn palette_row(title: Str, values: [Value]) -> Text {
  if values.is_empty() { return "" }
  margin = " ".repeat(12)
  rows = paragraph(values.map(value => value.lesson()).join(" "), margin)
  "  {title}".pad_end(margin.size) + rows[margin.size..]
}

// What there is to write with, and how much of it the apprentice has taken in.
fn palette(game: Game) -> Text {
  past = game.past()
  letters = game.signs().filter(sign => is_letter(past, sign))
  others = game.signs().filter(sign => not letters.has(sign))
  tried = others
    .flat_map(sign => Role.all.map(role => Value { sign, role }))
    .filter(value => value.role != :picture and not words_using(past, value).is_empty())

  palette_row("Pictures", others.map(sign => Value { sign, role: :whole_sound }))
    + palette_row("Noticed", tried.filter(value => not is_adopted(past, value)))
    + palette_row("Adopted", tried.filter(value => is_adopted(past, value)))
    + palette_row("Letters", letters.map(sign => Value { sign, role: :first_sound }))
}

fn task(customer: Customer) -> Text {
  word = customer.wants
  var text =
    "Write {glossed(word)}{if customer.needs_letters { ", in letters alone" } else { "" }}."
  for twin in word.twins() {
    text.add(" Its kind is {word.kind.name}, and it sounds just like \"{twin.meaning()}\".")
  }

  text
}

// An example spells out its lessons, but a picture needs none until its sign has worn down.
fn example_marks(past: [Tablet], example: [Value]) -> List<Mark> {
  example.map(value => {
    is_plain = value.role == :picture and not is_letter(past, value.sign)
    Mark { sign: value.sign, lesson: if is_plain { none } else { value.role } }
  })
}

fn request(game: Game, customer: Customer) -> Text {
  var text = "--- Customer {game.served() + 1} of {customers.size}: {customer.who} ---\n"
  text.add("{paragraph(customer.request)}\n{paragraph(task(customer))}{palette(game)}")
  if customer.tip is some(tip) { text.add("\n{paragraph(tip)}") }
  if not customer.example.is_empty() {
    text.add("  write {as_typed(example_marks(game.past(), customer.example))}\n")
  }

  text
}

pub fn look(game: Game) -> Text {
  customer = game.customer() else return "The yard is quiet. Everyone has been served.\n"
  request(game, customer)
}

pub fn greeting(game: Game) -> Text {
  if not game.past().is_empty() { return "{welcome_back(game.past().size)}\n{look(game)}" }
  "{opening()}{pictures(first_signs)}\n{look(game)}"
}

// The answer to `ask`.
pub fn suggestion(move: Move) -> Text {
  remark = match move {
    :write(_) => "Nisaba thinks. \"I could read this one.\""
    :practice(word, _) => {
      "Nisaba frowns. \"I'm not ready for this one. Could we practice {word.meaning()} first?\""
    }
  }

  "{remark}\n  {as_line(move)}\n"
}

// Shows a tablet, and the apprentice reading it.
pub fn reading_scene(past: [Tablet], marks: [Mark], outcome: Outcome) -> Text {
  clay = match outcome {
    :understood(reading) => drawing.tablet(past, reading.values)
    :puzzled(attempt) => drawing.tablet(past, attempt)
    :torn(_) => drawing.unread_tablet(past, marks.map(mark => mark.sign))
  }

  clay + paragraph("Nisaba reads: {speech(outcome)}")
}

fn wearing_down(past: [Tablet], sign: Sign) -> Text {
  var news = "The {sign.name} has worn down into a letter! From today, {shapes.letter(sign)} says "
    + "\"{sign.first_sound()}\" and nothing else. You still type it as {sign.name}."
  older = past.find_where(tablet => {
    tablet.reading.values.any(value => value.sign == sign and value.role != :first_sound)
  })

  if older is some(at) { news.add(" To see it in its old days, type read {at + 1}.") }
  drawing.life_of(sign) + paragraph(news)
}

// What the apprentice took from the newest tablet.
fn learning(past: [Tablet]) -> Text {
  before = past[..past.size - 1]
  reading = past[past.size - 1].reading
  var notes = "", letters = ""
  for value in Set.of(reading.values) {
    if not is_progress(before, value, reading.word) { continue }
    if value.role == :first_sound and is_letter(past, value.sign) {
      letters.add("\n{wearing_down(past, value.sign)}")
    } else if is_letter(past, value.sign) {
      continue  // The sign shrank on this very tablet, so this other use is already lost.
    } else if is_adopted(past, value) {
      hurry = if value.role == :first_sound { " It's wearing down." } else { "" }
      notes.add("  * She adopts {value.lesson()}: it needs no lesson now.{hurry}\n")
    } else {
      notes.add("  . She notices {value.lesson()}. One more word, and she'll adopt it.\n")
    }
  }

  notes + letters
}

fn farewell(customer: Customer) -> Text {
  var text = paragraph(customer.thanks)
  if not customer.new_signs.is_empty() {
    text.add("You can now draw:\n{pictures(customer.new_signs)}")
  }

  text
}

fn ending(game: Game) -> Text {
  "--- The lives of your letters ---\n\n{biography.script(game)}\n" + paragraph(
    "Nisaba will have apprentices of her own, and they will never guess that these were pictures. "
      + "The shelf remembers. Before you quit, try spell with your own name."
  )
}

// She reads the newest tablet, and it goes on the shelf. If it was a customer's, they leave and the
// next one comes.
pub fn shelving(game: Game) -> Text {
  past = game.past()
  at = past.size - 1
  scene = reading_scene(past[..at], past[at].marks, :understood(past[at].reading))
  news = "{scene}It goes on the shelf as tablet {at + 1}.\n{learning(past)}"
  customer = game.customer_of(at) else return news
  next = if game.customer() is none { ending(game) } else { look(game) }
  "{news}\n{farewell(customer)}\n{next}"
}

pub fn discarding(at: Int) -> Text { "You soak tablet {at + 1} and reuse the clay.\n" }
