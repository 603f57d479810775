import ./helpers { game_after }

test "the list of signs shows how far each use has come" {
  past = game_after(9).past()
  expect sign_row(past, :sun) == ["sun", "an", "sky", "picture"]
  expect sign_row(past, :fish)[3] == "picture, ka"
  expect sign_row(past, :jar)[3] == "picture, tu? (1 of 2), hint? (1 of 2)"
  expect sign_row(past, :ox)[3] == "picture, a (worn, 2 of 3)"
  expect sign_row(past, :barley)[3] == "the letter ¥, which says only s"
}

expect sign_list(Game.new()).lines().size == 6
expect help.contains("save NAME") and help.contains("come back to it")
expect help.contains("discard NUMBER")
