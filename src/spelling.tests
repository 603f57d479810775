import unicode
import ./helpers { game_after, past_using }
import ./language

expect pronounce("Zoë") == "sui" and pronounce("Max") == "maks" and pronounce("O'Hara") == "uala"

test "a letter with a stroke, or two joined in one, has a sound too" {
  expect pronounce("Søren") == "sulin" and pronounce("Łukasz") == "lukass"
  expect pronounce("Strauß") == "stlauss" and pronounce("Þóra") == "tula"
}

test "no letter of Europe's Latin alphabets is silent, but for the kinds of h" {
  letter = Char.of(u32(each(0xc0..0x180))) else panic("these are all characters")
  if unicode.is_letter(letter) {
    expect pronounce("{letter}").is_empty() == "ĤĥĦħ".chars.has(letter)
  }
}

test "anything is pronounced in the village's sounds" (text: Text) {
  expect pronounce(text).bytes.all(sound => language.sounds.has(sound))
}

test "a name is written in the player's letters" {
  expect spell(game_after(21).past(), "Ada").lines() == [
    `The village would say "ata".`,
    `  .---------.`,
    `  |         |`,
    `  | ∀  ↑  ∀ |`,
    `  |         |`,
    `  '---------'`,
    `    a  t  a`,
  ]
}

test "of two letters for a sound, the older is used" {
  expect spell(past_using("sun=a", 3) + past_using("ox=a", 3), "a").contains("| ʘ |")
  expect spell(past_using("ox=a", 3) + past_using("sun=a", 3), "a").contains("| ∀ |")
}

test "it says what can't be written" {
  expect spell(game_after(10).past(), "Ada Mae")
    == "The village would say \"ata mai\", but you have no letter yet for t, m or i.\n"
  expect spell([], "42 !").starts_with("Nobody in the village can pronounce that.")
}
