import ./helpers { game_after, marks }

expect encode(Game.new()) == "The First Scribe shelf\n"
expect decode("The First Scribe shelf") == Game.new()

test "each tablet has a line, with just the lessons that were given" {
  var game = game_after(2)
  expect game.practice(marks("jar=t ox=a"), :seed) succeeds
  expect game.practice(marks("woman=ma star=ni"), :mani) succeeds
  expect game.serve(marks("woman=ma star")) succeeds
  expect encode(game) == """
    The First Scribe shelf
    write ox
    write fish=ka star=ni
    practice seed jar=t ox=a
    practice mani woman=ma star=ni
    write woman=ma star

    """
}

test "a word that sounds like another comes back as itself" {
  var game = game_after(5)
  expect game.practice(marks("jar=tu star sun=hint"), :tomorrow) succeeds
  expect decode(encode(game)) == game
}

test "a tablet may be typed in any way that the game accepts" {
  start = each("", "\u{feff}")
  text =
    "The First Scribe shelf\r\n\r\nWRITE Ox\r\n \t\n fish = ka  star =ni\npractice ta jar=t ox=a"
  expect encode(decode(start + text))
    == "The First Scribe shelf\nwrite ox\nwrite fish=ka star=ni\npractice seed jar=t ox=a\n"
}

test "the heading has to be the first line" {
  text = each("", "\n", "write ox\n", "\n{heading}\n", "{heading} \n", heading.lower_ascii())
  expect decode(text) fails BadLine { number: 1, flaw: :no_heading }
}

// Why this line is refused, when a blank line and then it follow this many customers' tablets.
fn complaint(served: Size, line: Str) -> Text {
  _ = decode("{encode(game_after(served))}\n{line}\nnonsense\n") catch bad {
    expect bad.number == served + 3
    return bad.flaw.reason()
  }

  panic("the line was accepted")
}

test "no other command can be on a shelf" {
  line = each("look", "ask", "quit", "save x", "read 1", "write", "write cat", "fish=", heading)
  expect complaint(1, line) == `this isn't a tablet, such as "write fish=ka star=ni"`
}

test "a discard can't be on a shelf" {
  expect decode("{heading}\npractice seed jar=t ox=a\ndiscard 1\n") fails BadLine {
    number: 3,
    flaw: :not_a_tablet,
  }
}

test "each tablet has to earn its place again" {
  expect complaint(0, each("moon", "practice moon moon"))
    == "you haven't learned to draw the moon by then"
  expect complaint(1, "fish=k ox=a star=ni") == "this tablet has more than two new lessons"
  expect complaint(2, "woman=ma star") == "Nisaba doesn't read this tablet as the name Mani"
  expect complaint(2, "practice seed ox") == `Nisaba doesn't read this tablet as "ta" (seed)`
  expect complaint(2, "practice kani fish=ka star=ni") == "this practice teaches Nisaba nothing new"
  expect complaint(20, each("boat=ba", "barley=si")) == "this tablet has to be in letters alone"
  expect complaint(21, "write ox") == "nobody is waiting for this tablet"
}
