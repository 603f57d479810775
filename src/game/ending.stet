// The proof that a finished game has a whole alphabet. Nothing in the game calls it.
part of game

fn has_every_sound(customer: Customer) -> Bool {
  customer.needs_letters and sounds.bytes.all(sound => customer.wants.sounds.has(sound))
}

// The build works this out, and the proof below fails if no customer does.
const needs_every_sound = customers.any(customer => has_every_sound(customer))

pub proof fn a_finished_game_has_a_letter_for_every_sound(game: Game) {
  require game.customer() is none
  claim every sound in sounds.bytes {
    any sign: Sign {
      sign.word.sounds[0] == sound and has_shrunk(game.past(), sign)
    }
  }

  prove needs_every_sound

  // That customer's tablet is in letters alone, and sounds out a word that has every sound.
  turn = customers.find_where(customer => has_every_sound(customer)) else return
  at = game.receipts[turn]
  (before, tablet) = (game.past()[..at], game.past()[at])
  prove every value in tablet.reading.values {
    value.role == :first_sound and has_shrunk(before, value.sign)
  }

  prove every value in tablet.reading.values { has_shrunk(game.past(), value.sign) }
  prove spoken(tablet.reading.values) == customers[turn].wants.sounds.bytes
  each_sound_is_from_a_letter(tablet.reading.values)
}

proof fn each_sound_is_from_a_letter(values: [Value]) {
  require every value in values { value.role == :first_sound }
  claim every sound in spoken(values) {
    any value in values { value.sign.word.sounds[0] == sound }
  }

  if values.size > 0 { each_sound_is_from_a_letter(values[1..]) }
}
