// Carries out each line that the player types, and words the answer.
import printf
import ./apprentice { read_aloud }
import ./commands { Command, Mistake }
import ./conventions { Mark }
import ./customers { first_signs }
import ./game { Game, Refusal }
import ./narration
import ./prose { listing, paragraph }
import ./reference
import ./signs { Role, Sign, Value }

pub data Reply { text: Text, is_last: Bool = false }

pub fn greeting(game: Game) -> Text {
  "{narration.opening()}{narration.pictures(first_signs)}\n{look(game)}"
}

fn look(game: Game) -> Text {
  customer = game.customer() else return "The yard is quiet. Everyone has been served.\n"
  narration.request(game, customer)
}

fn write(edit game: Game, marks: [Mark]) -> Text {
  customer = game.customer() else fail Refusal.no_customer
  outcome = read_aloud(game.past(), marks)
  scene = narration.reading_scene(game.past(), marks, outcome)
  if not game.serve(marks) { return scene + narration.remedy(outcome, customer.wants) }

  "{scene}It goes on the shelf as tablet {game.past().size}.\n{narration.learning(game.past())}\n"
    + "{narration.farewell(customer)}\n{look(game)}"
}

fn carry_out(edit game: Game, command: Command) -> Text {
  match command {
    :write(marks) => write(edit game, marks)
    :look => look(game)
    :signs => reference.sign_list(game)
    :words => reference.vocabulary()
    :help => reference.help
    :quit => "You put down the reed.\n"
  }
}

fn explain_mistake(mistake: Mistake) -> Text {
  match mistake {
    :unknown_command(line) => "Nisaba doesn't understand \"{line}\". Type help for the commands."
    :unknown_sign(name) => match Sign.all.first_where(sign => sign.word.sounds == name) {
      some(sign) => "Signs go by their English names. For \"{name}\", type {sign.name}={name}."
      none => "There's no sign called \"{name}\". Type signs to see yours."
    }
    :unknown_value(sign, told) => {
      lessons = Role.all.map(role => Value { sign, role }.lesson())
      "The {sign.name} is \"{sign.word.sounds}\", so it can't be \"{told}\". Try {listing(lessons, "or")}."
    }
    :usage(example) => "Type it like this: {example}"
  }
}

fn explain_refusal(refusal: Refusal) -> Text {
  match refusal {
    :not_drawn_yet(sign) => "You haven't learned to draw the {sign.name} yet."
    :too_many_lessons(lessons) => "\"Slow down! {listing(lessons.map(value => value.lesson()))} are all new to me. I can take two at a time.\""
    :not_a_letter(sign) =>
      "This one has to be in letters alone, and that {sign.name} isn't a letter."
    :no_customer => "Nobody is waiting."
  }
}

pub fn respond(edit game: Game, line: Str) -> Reply {
  command = commands.parse(line) catch mistake {
    return Reply { text: paragraph(printf.replace_control_chars(explain_mistake(mistake))) }
  }

  text = carry_out(edit game, command) catch refusal { paragraph(explain_refusal(refusal)) }
  Reply { text, is_last: command is :quit }
}
