# Notes

## Open questions about the spec
None.

## Rules that must always hold
1. The apprentice reads a sign only with a value that I gave her, or that she picked up from tablets
   on the shelf.
2. She adopts a use that keeps working, and a tablet that she got wrong teaches her nothing.
3. A sign shrinks to its first sound only after I've used it that way again and again, and then it
   stays a letter.
4. An old tablet always reads as it did on its own day, however the script has changed since.
5. I can't get stuck: whatever I've taught her, I can still serve every customer.
6. When the last customer leaves, I have a letter for every sound, and each letter's biography tells
   what really happened on my tablets: every use that a sign had, and none that it didn't.
7. A biography's sentences come in the order of their dates, and none tells of a use from after the
   sign became a letter as if it came before.
8. A lesson typed with spaces does exactly what it does without them.
9. Saving aside, a game that I come back to answers every line as if I had never left.
10. However the program is stopped, my file still opens, with every tablet that was saved and that I
    haven't discarded.
11. Saving never destroys another file, or another sitting's tablets.
12. Opening a file never changes it, and with no file named, none is touched until I `save`.
13. A discard never removes a customer's tablet, or changes who is waiting.
14. A discard that's refused changes neither the game nor its file.
15. A save never waits on something that isn't an ordinary file.
16. Neither `quit` nor the end of the input drops an unsaved shelf without telling me.
17. When I'm told simply that a hint would settle it, there's one that I can add right then, and she
    reads the tablet as meant.
18. A discard never undoes a letter, or takes what a later tablet needs.

## Other rules that a player would notice
- Every game has the same language and customers, in the same order. Only the player's choices differ.
- A use is adopted once it has worked in two different words, and a sign shrinks once its first sound
  has worked in three. Writing one word again counts for nothing.
- The values that the apprentice "has been given" are each sign's picture, and any lesson that the
  player attaches to a sign on a tablet. A lesson holds for that place on that tablet alone.
- A lesson can give a sign only one of its own four values: its picture, its whole sound, its first
  sound, or a hint of its kind.
- A lesson for something that she already knows doesn't count toward the two, and nor does a repeat
  on the same tablet.
- A picture is read as a picture only when it stands alone, and then that reading wins.
- A tablet has at most one hint, which comes last.
- If a tablet could be more than one word, she doesn't guess, and it fails.
- If those words all sound like the one that I meant, I'm told that a hint of its kind would settle
  it. The sentence goes on with the first of these that fits: I can't draw a sign of that kind yet,
  every one that I can draw would be a third new lesson, or just that it goes last. An adopted hint
  isn't a new lesson, unless its sign has since become a letter.
- If a tablet says one word in two ways, she prefers, from the left, a sign's whole sound, then its
  first sound, then its hint. Only that reading is recorded.
- A letter can be given an old value by a lesson, but she never adopts that again. It's still drawn as
  the letter, unless the value is its picture.
- Both pictures for a sound can become letters. `spell` uses the older one.
- Practice counts as recorded use. A practice tablet that teaches her nothing isn't shelved.
- `discard 2` answers only "You soak tablet 2 and reuse the clay.", even after the ending. The game is
  then as if I had never written it, so a letter may have a later birthday, the script another name,
  and a later tablet less worn signs.
- `discard` takes a number as `read` does, and answers alike if it's not one number or not on the
  shelf. A customer's tablet gets "Tablet 1 is a customer's record, so it stays on the shelf."
- A practice tablet also stays if, without it, a later one wouldn't have been shelved, or would have
  been read with other values. The answer names the first of those: "Tablet 2 taught Nisaba what
  tablet 4 needs, so it stays on the shelf."
- Failing that, it stays if a letter would be lost, and the answer names the first that `signs` lists:
  "Tablet 3 helped make the ox a letter, so it stays on the shelf."
- The last two customers take letters alone.
- The script is named for its two oldest letters. Leaving early, by `quit` or the end of the input,
  shows the letters so far.
- Letters that wear down on the same tablet rank in the order that `signs` lists them.
- A biography's opening sentence is first, and any about a rival is last. Each other sentence is dated
  by the earliest tablet that it tells of. On the same date, the order is picture, whole sound, hint
  and first sound.
- A use is told once for each word, by the first tablet that had it in that word. If that came after
  the tablet that made the sign a letter, the word goes in a separate sentence, which begins "Later it".
- "It has since been in N more words" comes straight after "It became a letter", and counts only new
  words that used the first sound.
- Under a request, a row (Pictures, Noticed, Adopted, Letters) is left out when it's empty.
- `spell` uses the village's nearest sounds, and records nothing. It drops what has none, such as "h",
  digits and other alphabets, and says so only if nothing is left.
- `practice tuni` and `practice lisan` mean the names. The words that sound like them go by their
  meanings, `tomorrow` and `song`.
- Spaces around a lesson's `=` make no difference, and the game prints lessons without them. So
  `fish= star` tries to give the fish the value "star", and `fish=ka =ni` the value "ka=ni".
- A lesson that lacks its sign or its value, as in `write =ka`, `fish=` or `fish= star=ni`, changes
  nothing, and is answered "A lesson needs a sign and a value, as in fish=ka." A line with several
  slips is answered for the first.
- `practice jar = t` is answered as `practice jar=t` is, where it's the word that's missing.
- A line that starts with `=` isn't understood, and `spell` takes no lessons.
- `story` takes a sign with or without a lesson, as in `story fish=ka`.
- Commands that are piped in are echoed as they were typed, so that the output reads as a transcript.
- A game's file that's missing is created. One with no tablets opens as a new game does, and any other
  with "Welcome back", the number of tablets, and what `look` would show.
- The file's first line is exactly `The First Scribe shelf`, so an empty file isn't a shelf. Each
  tablet then has a line, oldest first, as `ask` would print it, with just the lessons that I gave.
  `discard` isn't a line that a file may hold.
- On opening, a tablet may be typed in any way that the game accepts. Windows line ends and a byte
  order mark are fine. Blank lines after the first are skipped, but count in line numbers. The next
  save writes the whole file in the game's own form.
- Each tablet must earn its place again, in order. At the first line that doesn't, the game doesn't
  start: standard error has the file's name, `line N` and a reason, standard output is empty, and the
  exit code is 1. A file that can't be read or created fails likewise, with no line.
- In `save NAME`, NAME is the rest of the line, without the spaces around it. It may be a path, but no
  folder is made, and `~` means nothing special. It becomes the game's file, and any earlier one stays
  as it stands.
- `save` alone, or with the name that the game's file was given, saves there. Any other name that
  exists is refused, even a folder, a broken link, or another spelling of the game's own file.
- A name is the same only if its bytes are. A new one that isn't UTF-8, or that holds U+FFFD, is a
  failed save, whether or not a file has it. A name that was given at the start has no such limit.
- Once the game has a file, each tablet is saved before I'm told that it goes on the shelf, and a
  discarded one is gone from the file before I'm answered.
- If saving fails, or the file's bytes aren't those that this sitting last read or wrote, the file is
  left alone, the answer ends by saying so, and play goes on. A file that was removed isn't made
  again. The next tablet or discard tries again, with all that's unsaved. After a failed `save`, the
  game keeps whichever file it had.
- A shelf may be opened from a pipe, but saving fails at once if the game's file isn't an ordinary
  file, or a link to one. A save through a link replaces the file that it leads to.
- Once a new tablet or a discard has failed to be saved, my shelf is unsaved until a save succeeds,
  even if it's empty, or is back to what the file holds.
- Leaving looks at the file again. If it's gone, can't be read, or isn't as this sitting last read or
  wrote it, any tablets on my shelf are unsaved, as they are with no file. An empty shelf isn't.
- With my shelf unsaved, `quit` warns me, and leaves only if the very next line is `quit` or `exit`
  too. The end of the input never asks, but says "Your shelf wasn't saved." just before the last line,
  even straight after that warning. Neither tries to save, and both exit with 0.
- On leaving, I'm told where my shelf is kept only if it's saved, and the file is still as it was.
- A sentence with a file's name in it is never wrapped, and shows a control character or a byte that
  isn't UTF-8 as U+FFFD.
