// Shows the tablets on the shelf.
import unicode
import ./commands
import ./conventions { Tablet, is_letter }
import ./drawing
import ./game { Game }
import ./phrases { occasion, speech }
import ./prose { listing, paragraph }
import ./signs { Sign }

pub fn catalog(game: Game) -> Text {
  if game.past().is_empty() { return "The shelf is empty.\n" }
  var rows = List<List<Text>>()
  for at, tablet in game.past() {
    word = tablet.reading.word
    meaning = if word.is_name() { word.meaning() } else { "{word.sounds} ({word.name})" }
    rows.push(["{at + 1}", meaning, occasion(game, at)])
  }

  "{unicode.format_table(rows, [:right])}Type read and a number to take one down.\n"
}

// The signs on a tablet that have since lost a value that they had there, by becoming letters.
fn changed_signs(past: [Tablet], at: Int) -> List<Sign> {
  lost = past[at].reading.values.filter(value => {
    value.role != :first_sound
      and is_letter(past, value.sign)
      and not is_letter(past[..at], value.sign)
  })

  Set.of(lost.map(value => value.sign)).keys()
}

pub fn reread(game: Game, at: Int) -> Text {
  require 0 <= at < game.past().size

  past = game.past()
  then = game.shelf.read_as_then(at)
  now = game.shelf.read_as_now(at)
  marks = commands.as_typed(past[at].marks)

  var text = paragraph("Tablet {at + 1}, written {occasion(game, at)}: {marks}")
  text.add(drawing.tablet(past[..at], past[at].reading.values))
  text.add(paragraph("Nisaba thinks back to that day, and reads: {speech(then)}"))
  changes = changed_signs(past, at)
    .map(sign => "the {sign.name} has become the letter \"{sign.first_sound()}\"")
  if not changes.is_empty() { text.add(paragraph("Since then, {listing(changes)}.")) }
  if now != then {
    text.add(paragraph("With only today's ways, and no lessons, it would be: {speech(now)}"))
  }

  text
}
