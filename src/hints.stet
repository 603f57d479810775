// Whether the scribe can add a hint to a tablet that leaves the apprentice torn.
import ./conventions { Mark }
import ./game { Game, max_new_lessons, new_lessons }
import ./language { Word }
import ./signs { Sign }

pub type Hint = add(Sign) | not_drawn_yet | third_lesson

fn with_hint(marks: [Mark], sign: Sign) -> List<Mark> { marks + [Mark { sign, lesson: :hint }] }

// A sign of the word's kind that can be added to the marks right now, or else why none can.
pub fn find(game: Game, marks: [Mark], meant: Word) -> Hint {
  drawn = game.signs().filter(sign => sign.word.kind == meant.kind)
  for sign in drawn {
    if new_lessons(game.past(), with_hint(marks, sign)).size <= max_new_lessons {
      return :add(sign)
    }
  }

  if drawn.is_empty() { :not_drawn_yet } else { :third_lesson }
}
