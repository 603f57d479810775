// Carries out each line that the player types, and words the answer.
import printf
import ./advice
import ./apprentice { read_aloud }
import ./archive
import ./biography
import ./commands { Command, Mistake, as_line }
import ./conventions { Mark }
import ./customers { first_signs }
import ./game { Game, Refusal, drops_practice }
import ./language { Word }
import ./narration
import ./prose { listing, paragraph }
import ./reference
import ./signs { Role, Sign, Value }
import ./spelling

// What comes of a line. Saving and leaving depend on the game's file, so they're left to the
// caller.
pub type Response = say(Text) | save(Text?) | quit

pub fn greeting(game: Game) -> Text {
  if not game.past().is_empty() {
    return "{narration.welcome_back(game.past().size)}\n{look(game)}"
  }

  "{narration.opening()}{narration.pictures(first_signs)}\n{look(game)}"
}

fn look(game: Game) -> Text {
  customer = game.customer() else return "The yard is quiet. Everyone has been served.\n"
  narration.request(game, customer)
}

fn ending(game: Game) -> Text {
  "--- The lives of your letters ---\n\n{biography.script(game)}\n" + paragraph(
    "Nisaba will have apprentices of her own, and they will never guess that these were pictures. "
      + "The shelf remembers. Before you quit, try spell with your own name."
  )
}

fn shelving(game: Game) -> Text {
  "It goes on the shelf as tablet {game.past().size}.\n{narration.learning(game.past())}"
}

fn write(edit game: Game, marks: [Mark]) -> Text {
  customer = game.customer() else fail Refusal.no_customer
  outcome = read_aloud(game.past(), marks)
  scene = narration.reading_scene(game.past(), marks, outcome)
  if not game.serve(marks) {
    return scene + narration.remedy(game, marks, outcome, customer.wants)
  }

  next = if game.customer() is none { ending(game) } else { look(game) }
  "{scene}{shelving(game)}\n{narration.farewell(customer)}\n{next}"
}

fn practice(edit game: Game, word: Word, marks: [Mark]) -> Text {
  outcome = read_aloud(game.past(), marks)
  scene = narration.reading_scene(game.past(), marks, outcome)
  scene + match game.practice(marks, word) {
    :shelved => shelving(game)
    :nothing_new => "That's right, but it teaches her nothing new, so you reuse the clay.\n"
    :misread => narration.remedy(game, marks, outcome, word)
  }
}

fn discard(edit game: Game, number: Int) -> Text {
  if not (1 <= number <= game.past().size) { return archive.no_such_tablet(number) }
  game.discard(number - 1) catch reason {
    why = match reason {
      :customers_record => "is a customer's record"
      :needed_by(later) => "taught Nisaba what tablet {later + 1} needs"
      :made_letter(sign) => "helped make the {sign.name} a letter"
    }

    return "Tablet {number} {why}, so it stays on the shelf.\n"
  }

  "You soak tablet {number} and reuse the clay.\n"
}

fn ask(game: Game) -> Text {
  claim succeeds == (game.customer() is not none)
  claim never panics except ["deep recursion"]

  move = advice.advise(game) else fail Refusal.no_customer
  remark = match move {
    :write(_) => "Nisaba thinks. \"I could read this one.\""
    :practice(word, _) => {
      "Nisaba frowns. \"I'm not ready for this one. Could we practice {word.meaning()} first?\""
    }
  }

  "{remark}\n  {as_line(move)}\n"
}

// A player who leaves before the ending still gets to see their letters.
pub fn leave(game: Game, last_note: Str = "") -> Text {
  is_unseen = game.customer() is not none and not biography.alphabet(game.past()).is_empty()
  "{if is_unseen { "{biography.script(game)}\n" } else { "" }}{last_note}You put down the reed.\n"
}

fn carry_out(edit game: Game, command: Command) -> Response {
  :say(match command {
    :write(marks) => write(edit game, marks)
    :practice(word, marks) => practice(edit game, word, marks)
    :ask => ask(game)
    :look => look(game)
    :signs => reference.sign_list(game)
    :words => reference.vocabulary()
    :tablets => archive.catalog(game)
    :reread(number) => archive.reread(game, number)
    :discard(number) => discard(edit game, number)
    :script => biography.script(game)
    :story(sign) => {
      if not game.signs().has(sign) { fail Refusal.not_drawn_yet(sign) }
      biography.story(game, sign)
    }
    :spell(text) => spelling.spell(game.past(), text)
    :help => reference.help
    :save(name) => return :save(name)
    :quit => return :quit
  })
}

fn explain_mistake(mistake: Mistake) -> Text {
  match mistake {
    :unknown_command(line) => "Nisaba doesn't understand \"{line}\". Type help for the commands."
    :unknown_sign(name) => match Sign.all.first_where(sign => sign.word.sounds == name) {
      some(sign) => "Signs go by their English names. For \"{name}\", type {sign.name}={name}."
      none => "There's no sign called \"{name}\". Type signs to see yours."
    }
    :unknown_value(sign, told) => {
      lessons = Role.all.map(role => Value { sign, role }.lesson())
      "The {sign.name} is \"{sign.word.sounds}\", so it can't be \"{told}\". Try {listing(lessons, "or")}."
    }
    :incomplete_lesson => "A lesson needs a sign and a value, as in fish=ka."
    :unknown_word(typed) => "The village has no word \"{typed}\". Type words to see them all."
    :which_word(alike) => "Say which you mean: {listing(alike.map(word => word.name), "or")}."
    :usage(example) => "Type it like this: {example}"
  }
}

fn explain_refusal(refusal: Refusal) -> Text {
  match refusal {
    :not_drawn_yet(sign) => "You haven't learned to draw the {sign.name} yet."
    :too_many_lessons(lessons) => {
      "\"Slow down! {listing(lessons.map(value => value.lesson()))} are all new to me. I can take "
        + "two at a time.\" Try signs that she knows, practice another word first, or type ask."
    }
    :not_a_letter(sign) => "This one has to be in letters alone, and that {sign.name} isn't a letter. You can wear more down by practice, or type ask."
    :old_value(value) => {
      "This one has to be in letters alone, and {value.lesson()} is an old value. The "
        + "{value.sign.name} is a letter now, so leave the lesson off."
    }
    :no_customer => "Nobody is waiting, but you can still practice any word."
  }
}

pub fn respond(edit game: Game, line: [u8]) -> Response {
  // Unless the line is a discard, the old tablets stay as they were, and at most one is added.
  claim if commands.parse(line) returns :discard(number) {
    result is :say(_) and (game == old game or drops_practice(old game, game, number - 1))
  } else {
    (old game).past().is_prefix_of(game.past())
      and (game == old game or game.past().size == (old game).past().size + 1)
  }

  command = commands.parse(line) catch mistake {
    return :say(paragraph(printf.replace_control_chars(explain_mistake(mistake))))
  }

  carry_out(edit game, command) catch refusal { :say(paragraph(explain_refusal(refusal))) }
}
