import ./commands
import ./conventions { Mark, Reading, Tablet }
import ./game { Game }
import ./language { Word }
import ./signs { Value }

// Makes marks from text such as "fish=ka star".
pub fn marks(text: Str) -> List<Mark> {
  commands.parse_marks(text.words().list()) catch _ { panic("those aren't marks") }
}

// A past in which each of these lessons has worked in this many different words.
pub fn taught(lessons: Str, times: Size) -> List<Tablet> {
  values =
    marks(lessons).filter_map(mark => mark.lesson.map(role => Value { sign: mark.sign, role }))
  Word.all[..times].map(word => Tablet { marks: [], reading: Reading { word, values } })
}

// A tablet for each customer in turn.
const walkthrough_file: [u8] = embed "../test/walkthrough.txt"

pub fn walkthrough() -> List<Text> { walkthrough_file.utf8_lossy().lines().map(line => "{line}") }

// The game once the walkthrough has served this many customers.
pub fn game_after(served: Size) -> Game {
  var game = Game.new()
  for tablet in walkthrough()[..served] {
    is_served = game.serve(marks(tablet)) catch _ { false }
    if not is_served { panic("the walkthrough doesn't work") }
  }

  game
}
