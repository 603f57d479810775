import ./helpers { game_after }

fn drawn(number: Size) -> List<Text> {
  game = game_after(number)
  past = game.past()
  tablet(past[..number - 1], past[number - 1].reading.values).lines().map(line => "{line}")
}

test "a tablet shows each sign over what it was read as" {
  expect drawn(4) == [
    `  .----------------.`,
    `  |   __     )_(   |`,
    `  | ><_o>   (   )  |`,
    `  |   '      \_/   |`,
    `  '----------------'`,
    `     ka    (goods)`,
  ]
}

test "pictures, worn signs and letters can share a tablet" {
  expect drawn(11) == [
    `  .-------------------------.`,
    `  |  /^\       @@@      /|\ |`,
    `  | /___\  ∀  @@@@@  ∀   |  |`,
    `  | |_n_|      _|_       |  |`,
    `  '-------------------------'`,
    `      b    a    l    a   t`,
  ]
}
