// Tells the player why a line came to nothing, and what to try in its place.
import printf
import ./apprentice { Outcome, read_aloud }
import ./commands { Mistake }
import ./conventions { Mark }
import ./game { Game, ReasonToKeep, Refusal, Setback }
import ./hints
import ./language { Word }
import ./narration { reading_scene }
import ./phrases { glossed }
import ./prose { listing, paragraph }
import ./signs { Role, Sign, Value }

// A slip may quote what was typed, control characters and all.
pub fn slip(mistake: Mistake) -> Text {
  sentence = match mistake {
    :unknown_command(line) => "Nisaba doesn't understand \"{line}\". Type help for the commands."
    :unknown_sign(name) => match Sign.all.first_where(sign => sign.word.sounds == name) {
      some(sign) => "Signs go by their English names. For \"{name}\", type {sign.name}={name}."
      none => "There's no sign called \"{name}\". Type signs to see yours."
    }
    :unknown_value(sign, told) => {
      lessons = Role.all.map(role => Value { sign, role }.lesson())
      "The {sign.name} is \"{sign.word.sounds}\", so it can't be \"{told}\". Try {listing(lessons, "or")}."
    }
    :incomplete_lesson => "A lesson needs a sign and a value, as in fish=ka."
    :unknown_word(typed) => "The village has no word \"{typed}\". Type words to see them all."
    :which_word(alike) => "Say which you mean: {listing(alike.map(word => word.name), "or")}."
    :usage(example) => "Type it like this: {example}"
  }

  paragraph(printf.replace_control_chars(sentence))
}

pub fn refusal(reason: Refusal) -> Text {
  paragraph(match reason {
    :not_drawn_yet(sign) => "You haven't learned to draw the {sign.name} yet."
    :too_many_lessons(lessons) => {
      "\"Slow down! {listing(lessons.map(value => value.lesson()))} are all new to me. I can take "
        + "two at a time.\" Try signs that she knows, practice another word first, or type ask."
    }
    :not_a_letter(sign) => "This one has to be in letters alone, and that {sign.name} isn't a letter. You can wear more down by practice, or type ask."
    :old_value(value) => {
      "This one has to be in letters alone, and {value.lesson()} is an old value. The "
        + "{value.sign.name} is a letter now, so leave the lesson off."
    }
    :no_customer => "Nobody is waiting, but you can still practice any word."
  })
}

fn hint_remedy(game: Game, marks: [Mark], meant: Word) -> Text {
  "A hint of the kind {meant.kind.name} would settle it, " + match hints.find(game, marks, meant) {
    :add(_) => "as the last sign."
    :not_drawn_yet => "but you can't draw a sign of that kind yet."
    :third_lesson => "but that would be a third new lesson. Try signs that she knows, or practice another word first."
  }
}

// What to try after a tablet wasn't read as it was meant.
fn remedy(game: Game, marks: [Mark], outcome: Outcome, meant: Word) -> Text {
  next_try = match outcome {
    :torn(words) if words.all(word => word.sounds == meant.sounds) =>
      hint_remedy(game, marks, meant)
    :torn(words) if words.has(meant) => "A lesson can tell her which value a sign has here."
    :puzzled(_) if marks.any(mark => mark.lesson == :picture) =>
      "A picture can be read only when it stands alone."
    :puzzled(attempt) if attempt.any(value => value.role == :picture) =>
      "She takes a sign for a picture until she has a lesson in it, or has adopted another use."
    :puzzled(attempt) if attempt.any(value => value.role == :hint) =>
      "It should say {glossed(meant)}, and any hint goes last, of the kind {meant.kind.name}."
    :torn(_) | :puzzled(_) | :understood(_) => "It should say {glossed(meant)}."
  }

  paragraph("You smooth the clay over. {next_try}")
}

// Unless the tablet was refused, she has read it, and that's shown first.
pub fn unshelved(game: Game, marks: [Mark], setback: Setback) -> Text {
  match setback {
    :refused(reason) => refusal(reason)
    :misread(meant) => {
      outcome = read_aloud(game.past(), marks)
      reading_scene(game.past(), marks, outcome) + remedy(game, marks, outcome, meant)
    }
    :nothing_new => reading_scene(game.past(), marks, read_aloud(game.past(), marks))
      + "That's right, but it teaches her nothing new, so you reuse the clay.\n"
  }
}

pub fn no_such_tablet(number: Int) -> Text { "There's no tablet {number} on the shelf.\n" }

pub fn tablet_stays(at: Int, reason: ReasonToKeep) -> Text {
  why = match reason {
    :customers_record => "is a customer's record"
    :needed_by(later) => "taught Nisaba what tablet {later + 1} needs"
    :made_letter(sign) => "helped make the {sign.name} a letter"
  }

  "Tablet {at + 1} {why}, so it stays on the shelf.\n"
}
