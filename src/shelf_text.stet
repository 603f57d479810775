// A game as plain text: a heading, and then the line that wrote each tablet. Nothing that the
// apprentice has learned is stored, so a game comes back by writing its tablets again.
import ./commands { as_line }
import ./game { Game, Setback }
import ./phrases { glossed }

const heading = "The First Scribe shelf"

// Why a line can't be part of a shelf.
pub type Flaw = no_heading | not_a_tablet | unearned(Setback)

pub data BadLine { number: Int, flaw: Flaw }

pub fn encode(game: Game) -> Text {
  "{heading}\n" + game.moves().map(move => "{as_line(move)}\n").join("")
}

// Puts the line's tablet on the shelf, or else returns why it doesn't go there.
fn shelve(edit game: Game, line: Str) -> Flaw? {
  command = commands.parse(line) catch _ { return :not_a_tablet }
  :play(move) = command else return :not_a_tablet
  game.play(move) catch setback { return :unearned(setback) }
  none
}

pub fn decode(text: Str) -> Game {
  lines = text.lines()
  if lines.first() != heading { fail BadLine { number: 1, flaw: :no_heading } }
  var game = Game.new()
  for at in 1..lines.size {
    if lines[at].is_blank() { continue }
    if shelve(edit game, lines[at]) is some(flaw) { fail BadLine { number: at + 1, flaw } }
  }

  game
}

fn why_unearned(setback: Setback) -> Text {
  match setback {
    :refused(:not_drawn_yet(sign)) => "you haven't learned to draw the {sign.name} by then"
    :refused(:too_many_lessons(_)) => "this tablet has more than two new lessons"
    :refused(:not_a_letter(_) | :old_value(_)) => "this tablet has to be in letters alone"
    :refused(:no_customer) => "nobody is waiting for this tablet"
    :misread(word) => "Nisaba doesn't read this tablet as {glossed(word)}"
    :nothing_new => "this practice teaches Nisaba nothing new"
  }
}

// Unlike the game's answer to the same line, this suggests no command, since none can be typed yet.
pub fn Flaw.reason(self) -> Text {
  match self {
    :no_heading => "a shelf has to begin with \"{heading}\""
    :not_a_tablet => "this isn't a tablet, such as \"write fish=ka star=ni\""
    :unearned(setback) => why_unearned(setback)
  }
}
