import ./archive
import ./helpers { finish_by_asking, game_after, game_of, marks, walkthrough }

fn told(game: Game, sign: Sign) -> Text { story(game, sign).lines()[4..].join(" ") }

test "a letter's biography follows its tablets" {
  expect told(game_after(21), :fish)
    == `The fish began as a picture, "ka". `
      + `It lent its whole sound to the name Kani, "ka" (debt), "snika" (luck) and "aska" (drought). `
      + `It first said just "k" in "usbak" (boundary), for the elder (tablet 13). `
      + `Nisaba adopted that after "klum" (winter), for the sky watcher (tablet 14). `
      + `It became a letter in "misk" (dream), for the weaver's child (tablet 15). `
      + `It has since been in 3 more words.`
}

test "other signs have stories too" {
  expect told(Game.new(), :jar)
    == `The jar began as a picture, "tu". It hasn't been on a tablet yet.`
  expect told(game_after(1), :ox).ends_with("It was drawn as itself for the herder (tablet 1).")
  expect told(game_after(4), :jar).ends_with(`as a hint of goods, in "ka" (debt).`)
}

test "a rival can lose, or become a second letter" {
  var game = game_after(21)
  game.practice(marks("hand=k eye"), :soil)
  expect told(game, :fish).ends_with("The hand was tried for the same sound, and lost.")
  game.practice(marks("owl hand=k"), :hunger)
  game.practice(marks("hand=k owl"), :hand)
  expect told(game, :fish).ends_with("It shares its sound with the hand, Ψ.")
  expect told(game, :hand).contains(`It became a letter in "ku" (hand), in practice (tablet 24).`)
}

test "a letter's birthday is the day that it shrank" {
  game = game_after(21)
  for sign in alphabet(game.past()) {
    at = birthday(game.past(), sign) else panic("no birthday")
    expect not is_letter(game.past()[..at], sign) and is_letter(game.past()[..at + 1], sign)
  }
}

test "the chart has the letters, oldest first, and says which sounds are left" {
  expect chart(game_after(11).past()).lines() == [
    "Your script is called the SIALU, after its two oldest letters.",
    "",
    "    ¥   ∀   ↑",
    "    s   a   t",
    "",
    "There's no letter yet for b, i, k, l, m, n or u.",
  ]
  expect script(Game.new()).starts_with("No sign has worn down yet.")
}

test "a letter that's said to have been drawn as itself was" {
  var game = Game.new()
  game.practice(marks("jar=t ox=a"), :seed)
  game.practice(marks("woman=m ox=a"), :woman)
  game.practice(marks("star=n ox=a"), :snake)
  expect game.serve(marks("ox=picture")) succeeds
  expect told(game, :ox).contains("Later it was drawn as itself for the herder (tablet 4).")
  expect archive.reread(game, at: 3).contains("| (o o) |")
}

test "a hint that came after the letter is told after it" {
  lines = walkthrough()[..17].map(line => line.replace("barley", "mouth"))
  game = game_of(lines.map(line => line[..]))
  expect told(game, :mouth)
    == `The mouth began as a picture, "sa". `
      + `It first said just "s" in "mas" (promise), for the sweethearts (tablet 6). `
      + `Nisaba adopted that after "snika" (luck), for the gambler (tablet 7). `
      + `It became a letter in "aska" (drought), for the well digger (tablet 8). `
      + `It has since been in 4 more words. `
      + `Later it stood silent, as a hint of body, in "lisan" (song).`
}

test "a hint on the tablet that made the letter is told just before it" {
  var game = Game.new()
  finish_by_asking(edit game)
  expect told(game, :eye)
    == `The eye began as a picture, "in". `
      + `It first said just "i" in "misk" (dream), for the weaver's child (tablet 15). `
      + `Nisaba adopted that after the name Timba, for the widower (tablet 16). `
      + `It stood silent, as a hint of body, in "lisan" (song). `
      + `It became a letter in "lisan" (song), for the singer (tablet 17). `
      + `It has since been in 4 more words.`
}

test "a sign that isn't a letter is told by date too" {
  expect told(game_of(["practice seed jar=t ox=a", "practice jar jar=tu"]), :jar)
    == `The jar began as a picture, "tu". `
      + `It first said just "t" in "ta" (seed), in practice (tablet 1). `
      + `It lent its whole sound to "tu" (jar).`
}

test "a use can be told before the letter, after it, or both" {
  game = game_of([
    "practice goat star=ni woman=ma",
    "practice woman woman=m ox=a",
    "practice snake star=n ox=a",
    "practice goat star=ni woman=m ox",
    "practice mani woman ox star=ni",
    "write ox=picture",
    "write fish=ka star=ni",
    "write woman=ma star",
  ])
  expect told(game, :woman)
    == `The woman began as a picture, "ma". It lent its whole sound to "nima" (goat). `
      + `It first said just "m" in "ma" (woman), in practice (tablet 2). `
      + `Nisaba adopted that after "nima" (goat), in practice (tablet 4). `
      + `It became a letter in the name Mani, in practice (tablet 5). `
      + `Later it lent its whole sound to the name Mani.`
  expect told(game, :ox)
    == `The ox began as a picture, "alu". `
      + `It first said just "a" in "ma" (woman), in practice (tablet 2). `
      + `Nisaba adopted that after "na" (snake), in practice (tablet 3). `
      + `It became a letter in "nima" (goat), in practice (tablet 4). `
      + `It has since been in 1 more word. `
      + `Later it was drawn as itself for the herder (tablet 6).`
}
