import ./helpers { game_after }

test "her advice finishes the walkthrough from any customer on" {
  var game = game_after(each(0..=customers.size))
  finish_by_advice(edit game)
  expect game.served() == customers.size
}
