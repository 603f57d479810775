import ./commands
import ./conventions { Mark, Reading, Tablet }
import ./game { Game }
import ./language { Word }
import ./signs { Value }

// Makes marks from text such as "fish=ka star".
pub fn marks(text: Str) -> List<Mark> {
  commands.parse_marks(text.words().list()) catch _ { panic("those aren't marks") }
}

// A past in which each of these lessons has worked in this many different words.
pub fn taught(lessons: Str, times: Size) -> List<Tablet> {
  values =
    marks(lessons).filter_map(mark => mark.lesson.map(role => Value { sign: mark.sign, role }))
  Word.all[..times].map(word => Tablet { marks: [], reading: Reading { word, values } })
}

// A tablet for each customer in turn.
pub const walkthrough: List<Text> = [
  "ox",
  "fish=ka star=ni",
  "woman=ma star=ni",
  "fish=ka jar=hint",
  "jar=tu star man=hint",
  "woman=ma barley=s",
  "barley=s star fish",
  "ox=a barley fish",
  "arrow=t ox=a barley",
  "arrow=t ox tree=l woman",
  "house=b ox tree=l ox arrow",
  "house=b owl=u tree ox arrow",
  "owl=u barley house ox fish=k",
  "fish=k tree owl water=m",
  "water=m eye=i barley fish",
  "arrow eye=i water house ox",
  "tree eye barley ox snake=n mouth=hint",
  "snake=n owl barley fish eye",
  "ox snake arrow eye fish",
  "barley fish owl tree water eye house ox snake arrow",
  "snake eye barley ox house ox",
]

// The game once the walkthrough has served this many customers.
pub fn game_after(served: Size) -> Game {
  var game = Game.new()
  for tablet in walkthrough[..served] {
    is_served = game.serve(marks(tablet)) catch _ { false }
    if not is_served { panic("the walkthrough doesn't work") }
  }

  game
}
