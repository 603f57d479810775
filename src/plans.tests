import ./helpers { game_after, marks }

expect next_move(game_after(1)) == Move.write(marks("fish=ka star=ni"))
expect next_move(game_after(4)) == Move.practice(:arrow, marks("jar=t eye=i"))

test "following the plans finishes the game, from any customer on" {
  var game = game_after(each(0..customers.size))
  while game.customer() is not none { expect game.play(next_move(game)) succeeds }
}

test "a plan isn't trusted if it needs a sign too soon, or too many lessons" {
  tuni = plan_for(4)
  expect check_plan(tuni, customers[4], 4)
  expect not check_plan(tuni, customers[4], 3)
  expect not check_plan(Plan { ..tuni, courses: [], lessons: tuni.answer }, customers[4], 4)
}
