import ./conventions { Mark, Reading, Tablet }
import ./language { Word }
import ./signs { Role, Sign, Value }

// Makes marks from text such as "fish=ka star".
pub fn marks(text: Str) -> List<Mark> {
  text.words().map(typed => {
    (name, told) = typed.cut('=')
    sign = Sign.from_name(name) else panic("no such sign")
    lesson = Role.all.first_where(role => Value { sign, role }.lesson() == typed)
    if (told is none) != (lesson is none) { panic("no such lesson") }
    Mark { sign, lesson }
  })
}

// A past in which each of these lessons has worked in this many different words.
pub fn taught(lessons: Str, times: Size) -> List<Tablet> {
  values =
    marks(lessons).filter_map(mark => mark.lesson.map(role => Value { sign: mark.sign, role }))
  Word.all[..times].map(word => Tablet { marks: [], reading: Reading { word, values } })
}
