import random
import ./helpers { game_after, marks }
import ./language
import ./signs { Sign }

expect advise(game_after(0)) == Move.write(marks("ox"))
expect advise(game_after(3)) is some(:write([first, _])) and first.lesson == :whole_sound
expect advise(game_after(20)) == Move.write(marks("snake eye barley ox house ox"))

expect advise(game_after(21)) is none

test "the plain plan stands in for a suggestion that's missing or wouldn't work" {
  suggestion: Move? =
    each(none, Move.write(marks("ox")), Move.write(marks("moon")), Move.practice(:ox, marks("ox")))
  expect vetted(game_after(1), suggestion) == Move.write(marks("fish=ka star=ni"))
}

// Takes one piece of advice, which has to work, and without the plain plan's help.
fn follow_advice(edit game: Game, customer: Customer) {
  move = suggest(game, customer) else panic("she has no suggestion")
  expect advise(game) == move
  expect game.play(move) succeeds
}

fn expect_happy_ending(game: Game) {
  for sound in language.sounds.bytes {
    expect Sign.all.any(sign => sign.first_sound()[0] == sound and is_letter(game.past(), sign))
  }

  for at, tablet in game.past() {
    expect game.shelf.read_as_then(at) == :understood(tablet.reading)
  }
}

test "following the advice finishes the game, with little practice" {
  var game = Game.new()
  while game.customer() is some(customer) { follow_advice(edit game, customer) }
  expect_happy_ending(game)
  expect game.past().size == customers.size
}

// Practices any word in any spelling, with no thought for the customers.
fn scribble(edit game: Game, edit rng: random.Rng) {
  word = Word.all[rng.below(Word.all.size)]
  spelling = rng.choice(Toolkit.new(game, only_letters: false).spellings(word)) else return
  game.practice(marks_for(game.past(), spelling), word) catch setback {
    expect setback == :nothing_new
  }
}

test "no way of playing gets the scribe stuck" {
  set_time_limit(120s)
  var game = Game.new(), rng = random.new(each(0..20))
  scribbles = each(0, 3, 60)
  while game.customer() is some(customer) {
    for _ in 0..scribbles { scribble(edit game, edit rng) }
    match rng.choice(Toolkit.new(game, customer.needs_letters).spellings(customer.wants)) {
      some(spelling) => expect game.serve(marks_for(game.past(), spelling)) succeeds
      none => follow_advice(edit game, customer)
    }
  }

  expect_happy_ending(game)
}

// Such a word takes at most two lessons, whatever she knows, so any sound can be made a letter.
test "each sound is in three short words that need no hint" {
  short = Word.all.filter(word => word.sounds.size == 2 and not word.has_twin())
  for sound in language.sounds.bytes { expect short.count(word => word.sounds.has(sound)) >= 3 }
}

test "every sound has a sign before a word can need more than two lessons" {
  drawn = game_after(4).signs()
  for sound in language.sounds.bytes { expect drawn.any(sign => sign.first_sound()[0] == sound) }
}

test "wearing the star down early doesn't leave Tuni unwritable" {
  var game = game_after(3)
  expect game.practice(marks("star=n ox=a"), :snake) succeeds
  expect game.practice(marks("ox=a star=n"), :sun) succeeds
  expect game.practice(marks("star=n moon=u"), :rain) succeeds
  expect game.serve(marks("fish=ka jar=hint")) succeeds
  expect game.serve(marks("jar=tu star=ni man=hint")) fails :refused(:too_many_lessons(_))
  while game.customer() is some(customer) { follow_advice(edit game, customer) }
  expect_happy_ending(game)
}
