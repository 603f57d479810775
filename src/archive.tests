import ./helpers { game_after, marks }

test "an old tablet is drawn and read as on its own day" {
  expect reread(game_after(21), at: 1).lines() == [
    `Tablet 2, written for the ferrywoman: fish=ka star=ni`,
    `  .--------------.`,
    `  |   __    \|/  |`,
    `  | ><_o>  --*-- |`,
    `  |   '     /|\  |`,
    `  '--------------'`,
    `     ka     ni`,
    `Nisaba thinks back to that day, and reads: "ka-ni... Kani!"`,
    `Since then, the fish has become the letter "k".`,
    `With only today's ways, and no lessons, it would be: "k... ni... That's no`,
    `word that I know."`,
  ]
}

test "a tablet that still reads the same says no more" {
  expect reread(game_after(21), at: 2).ends_with("\"ma-ni... Mani!\"\n")
}

test "a sign that has lost two of its values is mentioned once" {
  var game = game_after(4)
  expect game.practice(marks("fish=ka fish=hint"), :fish) succeeds
  expect game.practice(marks("fish=k eye=i"), :soil) succeeds
  expect game.practice(marks("fish=k moon=u"), :hand) succeeds
  expect game.practice(marks("moon=u fish=k"), :hunger) succeeds
  expect reread(game, at: 4).lines().has(`Since then, the fish has become the letter "k".`)
}

test "the catalog tells practice from work" {
  var game = game_after(1)
  game.practice(marks("jar=t ox=a"), :seed)
  game.serve(marks("fish=ka star=ni"))
  expect catalog(game).lines()[..3] == [
    "1  alu (ox)   for the herder",
    "2  ta (seed)  in practice",
    "3  Kani       for the ferrywoman",
  ]
}
