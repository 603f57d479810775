expect Word.debt.meaning() == "debt"
expect Word.kani.meaning() == "Kani"
expect words_that_sound_like("ka") == [Word.fish, Word.debt]

test "every word is two or more of the village's sounds" {
  for word in Word.all {
    expect word.sounds.size >= 2 and word.sounds.bytes.all(sound => sounds.has(sound))
  }
}

test "a hint can tell apart any words that sound alike" {
  for word in Word.all {
    expect words_that_sound_like(word.sounds).count(other => other.kind == word.kind) == 1
  }
}

expect Word.debt.twins() == [Word.fish] and not Word.ox.has_twin()
