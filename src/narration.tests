import ./apprentice { read_aloud }
import ./helpers { game_after, marks }

fn said(text: Str) -> Text { speech(read_aloud([], marks(text))) }

expect said("ox") == `"alu!" (ox)`
expect said("fish=ka star=ni") == `"ka-ni... Kani!"`
expect said("fish=ka jar=hint") == `"ka!" (debt)`
expect said("fish=ka") == `"Is it fish or debt? I can't tell."`
expect said("fish=ka star") == `"ka... a picture of the star... That's no word that I know."`

test "she says what she has learned from each tablet" {
  expect learning(game_after(1).past()) == ""
  expect learning(game_after(3).past()).lines() == [
    "  . She notices woman=ma. One more word, and she'll adopt it.",
    "  * She adopts star=ni: it needs no lesson now.",
  ]
  expect learning(game_after(8).past()).contains("The barley has worn down into a letter!")
  expect not learning(game_after(9).past()).contains("barley")
}

test "a request lists the letters apart from the pictures" {
  text = request(game_after(10), customers[10])
  expect text.contains("Write the name Balat. Its kind is people.")
  expect text.contains("Letters: ox=a barley=s\n") and not text.contains("ox=alu")
}
