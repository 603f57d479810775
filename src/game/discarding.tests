import ../helpers { game_after, game_of, marks, walkthrough }

test "a discard leaves the game as if the tablet had never been written" {
  var game = game_of(["ox", "practice seed jar=t ox=a", "fish=ka star=ni"])
  game.discard(1)
  expect game == game_after(2)
  expect game.practice(marks("jar=t ox=a"), :seed) succeeds
}

fn expect_kept(lines: [Str], at: Int, reason: ReasonToKeep) {
  var game = game_of(lines)
  game.discard(at) catch given {
    expect given == reason and game == game_of(lines)
    return
  }

  panic("it was discarded")
}

test "a customer's tablet stays, even if practice had the same one" {
  lines: List<Str> = ["ox", "practice kani fish=ka star=ni", "fish=ka star=ni"]
  expect_kept(lines, each(0, 2), :customers_record)
  var game = game_of(lines)
  game.discard(1)
  expect game == game_after(2)
}

test "a tablet stays if a later one couldn't be read without it" {
  last = each("woman=ma star", "practice mani woman=ma star")
  expect_kept(["ox", "fish=ka star=ni", "practice goat star=ni woman=ma", last], 2, :needed_by(3))
}

test "a tablet stays if a later one would have had too many new lessons" {
  lines: List<Str> = [
    "practice goat star=ni woman=ma",
    "practice sneeze star=ni fish=ka",
    "practice seed jar=t ox=a",
    "practice kani fish=k ox=a star=ni",
  ]

  expect_kept(lines, each(0, 1), :needed_by(3))
}

test "a tablet stays if a later one would have said the same word with other values" {
  lines = walkthrough()[..4].map(line => line[..]) + [
    "practice soil fish=k eye=i",
    "practice hunger moon=u fish=k",
    "practice seed jar=t sun=a",
    "practice woman woman=m sun=a",
    "practice star star sun=hint",
    "practice moon moon=um sun=hint",
    "practice luck barley=s star fish sun",  // This ends in "ka" and a hint, or else in "k-a".
  ]

  expect game_of(lines[..9] + lines[10..]).past()[9].reading.word == :luck
  expect_kept(lines, 9, :needed_by(10))
}

test "a tablet can go once the practice that needed it has" {
  var game = game_of([
    "practice goat star=ni woman=ma",
    "practice sneeze star=ni fish=ka",
    "practice mani woman=ma star",
  ])

  expect game.discard(0) fails :needed_by(2)
  for at in [2, 0, 0] { game.discard(at) }
  expect game == Game.new()
}

test "a letter stays a letter, so each of its three tablets stays until there's a fourth word" {
  lines: List<Str> = [
    "practice seed jar=t ox=a",
    "practice woman woman=m ox=a",
    "practice snake star=n ox=a",
  ]

  at = each(0..3)
  expect_kept(lines, at, :made_letter(:ox))
  var game = game_of(lines + ["practice sun ox=a star=n"])
  game.discard(at)
  expect is_letter(game.past(), :ox)
}
