// Whether the scribe can add a hint to a tablet that leaves the apprentice torn.
import ./apprentice { are_allowed, could_say, mean_only, read_aloud, says, spoken }
import ./conventions { Mark, Tablet }
import ./customers { Customer, customers, is_drawn }
import ./game { Game, has_three_new_lessons, is_fit_for, is_writable, max_new_lessons, new_lessons }
import ./language { Word }
import ./signs { Sign, Value }

pub type Hint = add(Sign) | not_drawn_yet | third_lesson

spec fn with_hint(marks: [Mark], sign: Sign) -> [Mark] { marks + [Mark { sign, lesson: :hint }] }

spec fn is_at_hand(game: Game, sign: Sign, meant: Word) -> Bool {
  is_drawn(game.served(), sign) and sign.word.kind == meant.kind
}

// A sign of the word's kind that can be added to the marks right now, or else why none can.
pub fn find(game: Game, marks: [Mark], meant: Word) -> Hint {
  claim (result == :not_drawn_yet) == every sign: Sign { not is_at_hand(game, sign, meant) }
  claim if result == :third_lesson {
    every sign: Sign {
      if is_at_hand(game, sign, meant) {
        has_three_new_lessons(game.past(), with_hint(marks, sign))
      }
    }
  }

  claim if result is :add(sign) {
    is_at_hand(game, sign, meant) and not has_three_new_lessons(game.past(), with_hint(marks, sign))
  }

  drawn = game.signs().filter(sign => sign.word.kind == meant.kind)
  for sign in drawn {
    lessons = new_lessons(game.past(), marks + [Mark { sign, lesson: :hint }])
    if lessons.size <= max_new_lessons { return :add(sign) }
  }

  if drawn.is_empty() { :not_drawn_yet } else { :third_lesson }
}

// When she's torn between words that sound like the one that's meant, a hint that was found can be
// added right then, in practice or for the customer, and she reads the tablet as meant.
pub proof fn a_found_hint_settles_it(game: Game, marks: [Mark], meant: Word) {
  require is_writable(game, marks) and marks.size < Size.max_items()
  require read_aloud(game.past(), marks) is :torn(words)
    and every word in words { word.sounds == meant.sounds }

  claim if find(game, marks, meant) is :add(sign) {
    is_writable(game, with_hint(marks, sign))
      and mean_only(game.past(), with_hint(marks, sign), meant)
      and if game.customer() is some(waiting) and waiting.wants == meant {
        is_fit_for(waiting, game, with_hint(marks, sign))
      }
  }

  :torn(words) = read_aloud(game.past(), marks) else return
  :add(sign) = find(game, marks, meant) else return
  a_hint_picks_its_kind(game.past(), marks, words[0], words[1], meant, sign)
  twin = if words[0] == meant { words[1] } else { words[0] }
  if game.customer() is some(waiting) { letters_need_no_hint(waiting, twin) }
}

// The build works out these two facts about twins from the tables.
const no_twin_needs_letters = customers.all(customer => {
  not customer.needs_letters
    or Word.all.all(word => word == customer.wants or word.sounds != customer.wants.sounds)
})

const twins_differ_in_kind =
  Word.all.all(a => Word.all.all(b => a == b or a.sounds != b.sounds or a.kind != b.kind))

proof fn letters_need_no_hint(customer: Customer, twin: Word) {
  require customers.has(customer)
  claim if twin != customer.wants and twin.sounds == customer.wants.sounds {
    not customer.needs_letters
  }

  prove no_twin_needs_letters
}

proof fn twins_differ(a: Word, b: Word) {
  claim if a.sounds == b.sounds and a.kind == b.kind { a == b }

  prove twins_differ_in_kind
}

// The marks could say `a` or `b`. A hint on them would fit only one of those, so they sound the
// word out without one, and there's room for one at the end.
proof fn a_hint_picks_its_kind(
  past: [Tablet],
  marks: [Mark],
  a: Word,
  b: Word,
  meant: Word,
  sign: Sign,
) {
  require marks.size < Size.max_items()
  require a != b and could_say(past, marks, a) and could_say(past, marks, b)
  require every word: Word {
    if could_say(past, marks, word) { word.sounds == meant.sounds }
  }

  require sign.word.kind == meant.kind
  claim mean_only(past, with_hint(marks, sign), meant)

  hinted = with_hint(marks, sign)
  hint = Value { sign, role: :hint }
  twins_differ(a, b)
  prove any values: List<Value> {
    are_allowed(past, marks, values)
      and says(values, meant)
      and every value in values { value.role != :hint }
  }

  prove every values: List<Value> {
    if are_allowed(past, marks, values)
        and says(values, meant)
        and (every value in values { value.role != :hint }) {
      could_say(past, hinted, meant)
    }
  } by {
    a_hint_is_silent(values, hint)
  }

  prove every word: Word {
    every values: List<Value> {
      if are_allowed(past, hinted, values) and says(values, word) { word == meant }
    }
  } by {
    no_other_word(past, marks, meant, sign, word, values)
  }
}

proof fn no_other_word(
  past: [Tablet],
  marks: [Mark],
  meant: Word,
  sign: Sign,
  word: Word,
  values: [Value],
) {
  require every other: Word {
    if could_say(past, marks, other) { other.sounds == meant.sounds }
  }

  require sign.word.kind == meant.kind
  claim if are_allowed(past, with_hint(marks, sign), values) and says(values, word) {
    word == meant
  }

  if not (are_allowed(past, with_hint(marks, sign), values) and says(values, word)) { return }
  (sounded, hint) = (values[..marks.size], values[marks.size])
  a_hint_is_silent(sounded, hint)
  prove are_allowed(past, marks, sounded) and says(sounded, word)
  twins_differ(word, meant)
}

proof fn a_hint_is_silent(values: [Value], hint: Value) {
  require hint.role == :hint
  claim spoken(values + [hint]) == spoken(values)

  if values.size > 0 { a_hint_is_silent(values[1..], hint) }
}
