import ./archive
import ./helpers { game_after, marks }

fn told(game: Game, sign: Sign) -> Text { story(game, sign).lines()[4..].join(" ") }

test "a letter's biography follows its tablets" {
  expect told(game_after(21), :fish)
    == `The fish began as a picture, "ka". `
      + `It lent its whole sound to the name Kani, "ka" (debt), "snika" (luck) and "aska" (drought). `
      + `It first said just "k" in "usbak" (boundary), for the elder (tablet 13). `
      + `Nisaba adopted that after "klum" (winter), for the sky watcher (tablet 14). `
      + `It became a letter in "misk" (dream), for the weaver's child (tablet 15). `
      + `It has since been in 3 more words.`
}

test "other signs have stories too" {
  expect told(Game.new(), :jar)
    == `The jar began as a picture, "tu". It hasn't been on a tablet yet.`
  expect told(game_after(1), :ox).ends_with("It was drawn as itself for the herder (tablet 1).")
  expect told(game_after(4), :jar).ends_with(`as a hint of goods, in "ka" (debt).`)
}

test "a rival can lose, or become a second letter" {
  var game = game_after(21)
  _ = game.practice(marks("hand=k eye"), :soil)
  expect told(game, :fish).ends_with("The hand was tried for the same sound, and lost.")
  _ = game.practice(marks("owl hand=k"), :hunger)
  _ = game.practice(marks("hand=k owl"), :hand)
  expect told(game, :fish).ends_with("It shares its sound with the hand, Ψ.")
  expect told(game, :hand).contains(`It became a letter in "ku" (hand), in practice (tablet 24).`)
}

test "a letter's birthday is the day that it shrank" {
  game = game_after(21)
  for sign in alphabet(game.past()) {
    at = birthday(game.past(), sign) else panic("no birthday")
    expect not is_letter(game.past()[..at], sign) and is_letter(game.past()[..at + 1], sign)
  }
}

test "the chart has the letters, oldest first, and says which sounds are left" {
  expect chart(game_after(11).past()).lines() == [
    "Your script is called the SIALU, after its two oldest letters.",
    "",
    "    ¥   ∀   ↑",
    "    s   a   t",
    "",
    "There's no letter yet for b, i, k, l, m, n or u.",
  ]
  expect script(Game.new()).starts_with("No sign has worn down yet.")
}

test "a letter that's said to have been drawn as itself was" {
  var game = Game.new()
  _ = game.practice(marks("jar=t ox=a"), :seed)
  _ = game.practice(marks("woman=m ox=a"), :woman)
  _ = game.practice(marks("star=n ox=a"), :snake)
  expect game.serve(marks("ox=picture"))
  expect told(game, :ox).contains("It was drawn as itself for the herder (tablet 4).")
  expect archive.reread(game, 4).contains("| (o o) |")
}
