# Notes

## Open questions about the spec
- **Is `practice jar = t` missing its word, or its lesson's sign?** The jar is both a word and a sign.
  By rule 8 it's answered as `practice jar=t` is, where the word is missing. `practice seed = t` and
  `practice seed=t` both lack a sign.

## Rules that must always hold
1. The apprentice reads a sign only with a value that I gave her, or that she picked up from tablets
   on the shelf.
2. She adopts a use that keeps working, and a tablet that she got wrong teaches her nothing.
3. A sign shrinks to its first sound only after I've used it that way again and again, and then it
   stays a letter.
4. An old tablet always reads as it did on its own day, however the script has changed since.
5. I can't get stuck: whatever I've taught her, I can still serve every customer.
6. When the last customer leaves, I have a letter for every sound, and each letter's biography tells
   what really happened on my tablets: every use that a sign had, and none that it didn't.
7. A biography's sentences come in the order of their dates, and none tells of a use from after the
   sign became a letter as if it came before.
8. A lesson typed with spaces does exactly what it does without them.

## Other rules that a player would notice
- Every game has the same language and customers, in the same order. Only the player's choices differ.
- A use is adopted once it has worked in two different words, and a sign shrinks once its first sound
  has worked in three. Writing one word again counts for nothing.
- The values that the apprentice "has been given" are each sign's picture, and any lesson that the
  player attaches to a sign on a tablet. A lesson holds for that place on that tablet alone.
- A lesson can give a sign only one of its own four values: its picture, its whole sound, its first
  sound, or a hint of its kind.
- A lesson for something that she already knows doesn't count toward the two, and nor does a repeat
  on the same tablet.
- A picture is read as a picture only when it stands alone, and then that reading wins.
- A tablet has at most one hint, which comes last.
- If a tablet could be more than one word, she doesn't guess, and it fails.
- If a tablet says one word in two ways, she prefers, from the left, a sign's whole sound, then its
  first sound, then its hint. Only that reading is recorded.
- A letter can be given an old value by a lesson, but she never adopts that again. It's still drawn as
  the letter, unless the value is its picture.
- Both pictures for a sound can become letters. `spell` uses the older one.
- Practice counts as recorded use. A practice tablet that teaches her nothing isn't shelved.
- The last two customers take letters alone.
- The script is named for its two oldest letters. Leaving early, by `quit` or the end of the input,
  shows the letters so far.
- Letters that wear down on the same tablet rank in the order that `signs` lists them.
- A biography's opening sentence is first, and any about a rival is last. Each other sentence is dated
  by the earliest tablet that it tells of. On the same date, the order is picture, whole sound, hint
  and first sound.
- A use is told once for each word, by the first tablet that had it in that word. If that came after
  the tablet that made the sign a letter, the word goes in a separate sentence, which begins "Later it".
- "It has since been in N more words" comes straight after "It became a letter", and counts only new
  words that used the first sound.
- Under a request, a row (Pictures, Noticed, Adopted, Letters) is left out when it's empty.
- `spell` uses the village's nearest sounds, and records nothing. It drops what has none, such as "h",
  digits and other alphabets, and says so only if nothing is left.
- `practice tuni` and `practice lisan` mean the names. The words that sound like them go by their
  meanings, `tomorrow` and `song`.
- Spaces around a lesson's `=` make no difference, and the game prints lessons without them. So
  `fish= star` tries to give the fish the value "star", and `fish=ka =ni` the value "ka=ni".
- A lesson that lacks its sign or its value, as in `write =ka`, `fish=` or `fish= star=ni`, changes
  nothing, and is answered "A lesson needs a sign and a value, as in fish=ka." A line with several
  slips is answered for the first.
- A line that starts with `=` isn't understood, and `spell` takes no lessons.
- `story` takes a sign with or without a lesson, as in `story fish=ka`.
- Commands that are piped in are echoed as they were typed, so that the output reads as a transcript.
- The program touches no file, and a game lasts one sitting. `quit` and the end of the input don't ask
  before they end it.
