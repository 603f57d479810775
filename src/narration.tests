import ./helpers { game_after }

test "she says what she has learned from each tablet" {
  expect learning(game_after(1).past()) == ""
  expect learning(game_after(3).past()).lines() == [
    "  . She notices woman=ma. One more word, and she'll adopt it.",
    "  * She adopts star=ni: it needs no lesson now.",
  ]
  expect learning(game_after(8).past()).contains("The barley has worn down into a letter!")
  expect learning(game_after(15).past()).ends_with("read 2.\n")
  expect not learning(game_after(9).past()).contains("barley")
}

test "the palette sorts uses by how well she knows them" {
  expect palette(game_after(10)).lines()[3..] == [
    "  Noticed   tree=l man=hint jar=tu jar=hint",
    "  Adopted   fish=ka woman=ma star=ni arrow=t",
    "  Letters   ox=a barley=s",
  ]
  expect not palette(game_after(10)).contains("ox=alu")
}

test "the palette leaves out a row that has nothing in it" {
  expect palette(Game.new()) == "  Pictures  ox=alu fish=ka woman=ma star=ni jar=tu\n"
  expect palette(game_after(2)).lines()[2..] == ["  Noticed   fish=ka star=ni"]
}

expect task(customers[10]) == "Write the name Balat."
expect task(customers[3]) == `Write "ka" (debt). Its kind is goods, and it sounds just like "fish".`
expect task(customers[20]) == "Write the name Nisaba, in letters alone."

test "each example serves its customer" {
  for served, customer in customers {
    if customer.example.is_empty() { continue }
    var game = game_after(served)
    expect game.serve(example_marks(game.past(), customer.example)) succeeds
  }
}
