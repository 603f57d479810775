import ./helpers { answer_to, finish_by_asking, game_after, game_of, on_one_line }
import ./signs { Sign }

// The answer to a line, with its lines joined by spaces.
fn answer_in(take game: Game, line: Str) -> Text { on_one_line(answer_to(edit game, line)) }

fn answer(served: Size, line: Str) -> Text { answer_in(game_after(served), line) }

test "a tablet that works is shelved, and the next customer comes" {
  text = answer(1, "write fish=ka star=ni")
  expect text.contains(`Nisaba reads: "ka-ni... Kani!" It goes on the shelf as tablet 2.`)
  expect text.contains("You can now draw:") and text.contains("Customer 3 of 21")
}

test "a tablet that fails says why" {
  expect answer(1, "fish star").contains("She takes a sign for a picture")
  expect answer(1, "star=ni fish=ka")
    .ends_with(`(sneeze) You smooth the clay over. It should say the name Kani.`)
  expect answer(3, "fish=ka").contains("A hint of the kind goods would settle it")
  expect answer(3, "fish=ka ox=hint").contains("any hint goes last, of the kind goods")
}

test "she doesn't ask for a lesson that wouldn't help" {
  expect answer(1, "fish=ka").ends_with("You smooth the clay over. It should say the name Kani.")
  expect answer(1, "fish=picture star=ni")
    .ends_with("You smooth the clay over. A picture can be read only when it stands alone.")
}

fn third_lesson(kind: Str) -> Text {
  "A hint of the kind {kind} would settle it, but that would be a third new lesson. Try signs that "
    + "she knows, or practice another word first."
}

test "she says when a hint would be a third new lesson" {
  expect answer(0, "practice debt fish=k ox=a").ends_with(third_lesson("goods"))
  expect answer(3, "write fish=k ox=a").ends_with(third_lesson("goods"))
  expect answer(0, "practice debt fish=ka").ends_with("would settle it, as the last sign.")
}

test "an adopted hint isn't a new lesson, until its sign is a letter" {
  adopted = ["practice debt fish=ka jar=hint", "practice jar jar=tu jar=hint"]
  game = game_of(adopted)
  expect answer_in(game, "practice fish fish=k ox=a").ends_with(third_lesson("water"))
  expect answer_in(game, "practice debt fish=k ox=a").ends_with("settle it, as the last sign.")
  expect answer_in(game, "practice debt fish=k ox=a jar").contains("It goes on the shelf")

  worn = game_of([
    adopted[0],
    adopted[1],
    "write ox",
    "write fish=ka star=ni",
    "write woman=ma star=ni",
    "practice jar jar=t moon=u jar",
    "practice salt barley=s moon=u",
    "practice tuni jar=t moon star man=hint",
    "practice tomorrow jar moon star sun=hint",
  ])

  expect answer_in(worn, "write fish=k ox=a").ends_with(third_lesson("goods"))
}

test "she says when I can't draw a hint of the kind yet" {
  var game = game_after(3)
  for line in ["promise woman=ma barley=s", "salt barley=s moon=u"] {
    _ = respond(edit game, "practice {line}")
  }

  song = "practice song tree=li barley sun=an"
  expect answer_to(edit game, song).ends_with("""
    You smooth the clay over. A hint of the kind body would settle it, but you
    can't draw a sign of that kind yet.

    """)

  _ = respond(edit game, "write fish=ka jar=hint")
  expect answer_in(game, song).ends_with(third_lesson("body"))
}

test "a slip is explained" {
  expect answer(0, "write ka") == `Signs go by their English names. For "ka", type fish=ka.`
  expect answer(0, "fish=a").ends_with("Try fish=picture, fish=ka, fish=k or fish=hint.")
  expect answer(0, "practice zzz ox").starts_with(`The village has no word "zzz".`)
  expect answer(0, "moon") == "You haven't learned to draw the moon yet."
  expect answer(1, "fish=k ox=a star=ni").contains("fish=k, ox=a and star=ni are all new to me")
}

test "spaces around a lesson's = make no difference" {
  var game = game_after(1)
  expect answer_to(edit game, "write fish = ka star = ni").contains("Customer 3 of 21")
  expect answer_to(edit game, "woman =ma star=  ni").contains("Customer 4 of 21")
  expect answer_to(edit game, "practice seed jar = t ox = a").contains("shelf as tablet 4.")
  expect answer_to(edit game, "read 2")
    .starts_with("Tablet 2, written for the ferrywoman: fish=ka star=ni\n")
  expect answer_to(edit game, "story fish = ka")
    .ends_with("It lent its whole sound to the name Kani.\n")
  expect answer(0, "write ox = ka")
    == `The ox is "alu", so it can't be "ka". Try ox=picture, ox=alu, ox=a or ox=hint.`
}

test "a lesson that lacks its sign or its value is told so, and changes nothing" {
  var game = Game.new()
  line = each("write =ka", "write fish=", "ox =", "practice seed = t", "story = ka")
  expect answer_to(edit game, line) == "A lesson needs a sign and a value, as in fish=ka.\n"
  expect game == Game.new()
}

test "a letter with an old value is refused for that, and isn't denied to be a letter" {
  expect answer(20, "snake eye barley=si ox house ox")
    == "This one has to be in letters alone, and barley=si is an old value. The barley is a letter "
      + "now, so leave the lesson off."
  expect answer(20, "snake eye barley ox boat=ba").contains("that boat isn't a letter")
}

test "what she says to type for a sign's sound works in story too" {
  expect answer(0, "story ka").ends_with("type fish=ka.")
  expect answer(0, "story fish=ka") == answer(0, "story fish")
}

test "what she says to type for a sign's sound is understood, in any command" {
  command = each("write", "write ox", "practice seed", "story")
  slip = answer(20, "{command} {each(Sign.all).word.sounds}")
  instead = slip.cut_text(", type ").1 else panic("she doesn't say what to type")
  _ = commands.parse("{command} {instead.trim_suffix(".")}")
}

test "the herder's example works after the ox has worn down" {
  var game = Game.new()
  for line in ["seed jar=t ox=a", "woman woman=m ox=a", "snake star=n ox=a"] {
    _ = respond(edit game, "practice {line}")
  }

  expect answer_to(edit game, "look").ends_with("Type:\n  write ox=picture\n")
  expect answer_to(edit game, "write ox=picture").contains("Customer 2 of 21")
}

test "practice says what came of it" {
  expect answer(0, "practice seed jar=t ox=a").contains("tablet 1. . She notices jar=t.")
  expect answer(0, "practice ox ox").contains("it teaches her nothing new")
  expect answer(0, "practice seed jar=tu").ends_with(`It should say "ta" (seed).`)
  expect answer(0, "practice ka fish") == "Say which you mean: fish or debt."
}

test "typing what she suggests finishes the game, even after a wasteful start" {
  var game = game_after(6)
  for line in ["mouth=s star fish", "sun=a mouth=s fish", "jar=t ox=a mouth"] {
    expect answer_to(edit game, line).contains("It goes on the shelf")
  }

  finish_by_asking(edit game)
  expect game.past().size > game.served()
  expect answer_to(edit game, "ask").starts_with("Nobody is waiting")
}

test "after the last customer, nobody is waiting" {
  expect answer(21, "look") == "The yard is quiet. Everyone has been served."
  expect answer(21, "write ox") == "Nobody is waiting, but you can still practice any word."
}

test "only a tablet changes the game" {
  var game = game_after(11)
  _ = respond(edit game, each("ask", "help", "words", "spell sat", "quit", "practice zzz ox"))
  expect game == game_after(11)
}

test "the player ends with each letter's biography, even by leaving early" {
  expect answer(20, "snake eye barley ox house ox").count("It became a letter in") == 10
  expect answer(11, "quit").count("It became a letter in") == 3
  expect answer(each(0, 21), "quit") == "You put down the reed."
  expect answer(0, "story moon") == "You haven't learned to draw the moon yet."
}

test "only tablets on the shelf can be read" {
  var game = game_after(2)
  number = each(Int.min_value(), 0, 3, Int.max_value())
  expect answer_to(edit game, "read {number}") == "There's no tablet {number} on the shelf.\n"
}

test "a discarded tablet is forgotten, later ones move down, and its word can be practiced again" {
  var game = game_of(["write ox", "practice seed jar=t ox=a", "write fish=ka star=ni"])
  expect answer_to(edit game, "discard 2") == "You soak tablet 2 and reuse the clay.\n"
  expect answer_to(edit game, "tablets")
    .starts_with("1  alu (ox)  for the herder\n2  Kani      for the ferrywoman\nType")
  expect answer_to(edit game, "read 2").starts_with("Tablet 2, written for the ferrywoman:")
  expect answer_to(edit game, "look").contains("\n  Noticed   fish=ka star=ni\n")
  expect answer_to(edit game, "story jar").ends_with("It hasn't been on a tablet yet.\n")
  expect answer_to(edit game, "practice seed jar=t ox=a").contains("tablet 3.\n  . She notices")
}

test "a use that she adopted from a discarded tablet needs its lesson again" {
  var game = game_of(["write ox", "write fish=ka star=ni", "practice goat star=ni woman=ma"])
  expect answer_to(edit game, "discard 3") == "You soak tablet 3 and reuse the clay.\n"
  expect answer_to(edit game, "signs").contains("star   ni    sky     picture, ni? (1 of 2)\n")
  expect answer_to(edit game, "write woman=ma star").contains("ma... a picture of the star...")
}

test "a discard that's refused says why" {
  expect answer(0, "discard 1") == "There's no tablet 1 on the shelf."
  expect answer(1, "discard 1") == "Tablet 1 is a customer's record, so it stays on the shelf."
  number = each(0, 2, 9, -1, Int.min_value(), Int.max_value())
  expect answer(1, "discard {number}") == "There's no tablet {number} on the shelf."
}

test "discard takes one number" {
  rest = each("", "ox", "1 2", "1.0", "= 1", "99999999999999999999")
  expect answer(1, "discard {rest}") == "Type it like this: discard 2"
}

test "a tablet that a later one or a letter needs says which" {
  var game =
    game_of(["practice seed jar=t ox=a", "practice woman woman=m ox=a", "practice snake star=n ox"])

  expect answer_to(edit game, "discard 1")
    == "Tablet 1 taught Nisaba what tablet 3 needs, so it stays on the shelf.\n"
  expect answer_to(edit game, "discard 3")
    == "Tablet 3 helped make the ox a letter, so it stays on the shelf.\n"
}

test "a discard works after the ending, which isn't told again" {
  var game = game_after(21)
  expect answer_to(edit game, "practice mouth mouth=sa").contains("tablet 22.")
  expect answer_to(edit game, "discard 22") == "You soak tablet 22 and reuse the clay.\n"
  expect answer_to(edit game, "discard 21").starts_with("Tablet 21 is a customer's record")
  expect game == game_after(21)
}
