# Notes

## Rules that must always hold
1. The apprentice reads a sign only with a value that I gave her, or that she picked up from tablets
   on the shelf.
2. She adopts a use that keeps working, and a tablet that she got wrong teaches her nothing.
3. A sign shrinks to its first sound only after I've used it that way again and again, and then it
   stays a letter.
4. An old tablet always reads as it did on its own day, however the script has changed since.
5. I can't get stuck: whatever I've taught her, I can still serve every customer. When the last one
   leaves, I have a letter for every sound.
6. A biography tells what really happened on my tablets: every use that a sign had, and none that it
   didn't. Its sentences come in the order of their dates, and none tells of a use from after the
   sign became a letter as if it came before.
7. A lesson typed with spaces does exactly what it does without them.
8. When I'm told simply that a hint would settle it, there's one that I can add right then, and she
   reads the tablet as meant.
9. A discard never removes a customer's tablet, changes who is waiting, undoes a letter, or takes
   what a later tablet needs. One that's refused changes neither the game nor its file.
10. However the program is stopped, my file still opens, with every tablet that was saved and that I
    haven't discarded. Saving aside, the game then answers every line as if I had never left.
11. Opening a file never changes it, and with no file named, none is touched until I `save`. Saving
    never destroys another file or another sitting's tablets, and never waits on something that
    isn't an ordinary file.
12. Neither `quit` nor the end of the input drops an unsaved shelf without telling me.

## Other rules that a player would notice

### Reading and learning
- Every game has the same language and customers, in the same order. The last two take letters alone.
- The values that the apprentice "has been given" are each sign's picture, and any lesson, which
  holds for that place on that tablet alone. A lesson can give a sign only one of its own four
  values: its picture, its whole sound, its first sound, or a hint of its kind.
- A lesson isn't new if she already knows its value, or if it's repeated on the same tablet.
- A picture is read as a picture only when it stands alone, and then that reading wins.
- If a tablet could be more than one word, she doesn't guess, and it fails. If those words all sound
  like the one that I meant, I'm told that a hint of its kind would settle it. The sentence goes on
  with the first of these that fits: I can't draw a sign of that kind yet, every one that I can draw
  would be a third new lesson, or just that it goes last.
- If a tablet says one word in two ways, she prefers, from the left, a sign's whole sound, then its
  first sound, then its hint. Only that reading is recorded.
- A letter can be given an old value, even a hint that she once adopted, only by a new lesson, and she
  never adopts that again. It's still drawn as the letter, unless the value is its picture.

### Typing
- The game prints lessons without spaces. Since it ignores those around `=`, `fish= star` tries to
  give the fish the value "star", and `fish=ka =ni` the value "ka=ni".
- A lesson that lacks its sign or its value, as in `write =ka`, `fish=` or `fish= star=ni`, changes
  nothing, and is answered "A lesson needs a sign and a value, as in fish=ka." A line with several
  slips is answered for the first.
- `practice tuni` and `practice lisan` mean the names. The words that sound like them go by their
  meanings, `tomorrow` and `song`.
- `story` takes a sign with or without a lesson, as in `story fish=ka`.
- Commands that are piped in are echoed as they were typed, so that the output reads as a transcript.

### What's shown
- Under a request, a row (Pictures, Noticed, Adopted, Letters) is left out when it's empty.
- The script is named for its two oldest letters. Letters that wear down on the same tablet rank in
  the order that `signs` lists them. Leaving before the ending shows the letters so far.
- A biography's opening sentence is first, and any about a rival is last. Each other sentence is dated
  by the earliest tablet that it tells of. On the same date, the order is picture, whole sound, hint
  and first sound.
- A use is told once for each word, by the first tablet that had it in that word. If that came after
  the tablet that made the sign a letter, the word goes in a separate sentence, which begins "Later it".
  But new words for the first sound are only counted, straight after "It became a letter".
- Both pictures for a sound can become letters, and `spell` uses the older one. It takes the village's
  nearest sounds, and records nothing. It drops what has none, such as "h", digits and other
  alphabets, and says so only if nothing is left.

### Discarding
- `discard` takes a number as `read` does. It answers only "You soak tablet 2 and reuse the clay.",
  even after the ending, though a letter may now have a later birthday, the script another name, and
  a later tablet less worn signs.
- A later tablet needs one if, without it, it wouldn't have been shelved, or would have been read with
  other values. A refusal gives the first reason that fits: it's a customer's record, a later tablet
  needs it (the first that does), or a letter needs it (the first that `signs` lists).

### Opening a file
- A file with no tablets opens as a new game does, and any other with "Welcome back", the number of
  tablets, and what `look` would show.
- Its first line is exactly `The First Scribe shelf`, so an empty file isn't a shelf. Then it holds only
  tablets, typed in any way that the game accepts. Windows line ends and a byte order mark are fine.
  Blank lines after the first are skipped, but count in line numbers.
- At the first bad line, standard error has the file's name, `line N` and a reason, standard output is
  empty, and the exit code is 1. A file that can't be read or created fails likewise, with no line.

### Saving and leaving
- A save writes the whole file: each tablet, oldest first, as `ask` would print it, with just the
  lessons that I gave. Through a link, it replaces the file that the link leads to.
- In `save NAME`, NAME is the rest of the line, without the spaces around it. It may be a path, but no
  folder is made, and `~` means nothing special. Any earlier file stays as it stands, and is still the
  game's file if the save fails.
- `save` alone, or with the very bytes of the name that the game's file was given, saves there. Any
  other name that exists is refused, even a folder, a broken link, or another spelling of the game's
  own file. But a new name that isn't UTF-8, or that holds U+FFFD, is a failed save either way.
- A save also fails if the file is gone, or its bytes aren't those that this sitting last read or
  wrote. The file is then left alone, and play goes on. The next tablet or discard tries again, with
  all that's unsaved.
- My shelf is unsaved from when a change fails to be saved until a save succeeds, even if it's empty,
  or is back to what the file holds. A shelf with tablets is also unsaved if it has no file, or if on
  leaving the file is gone, unreadable or changed.
- With my shelf unsaved, `quit` leaves only if the very next line is `quit` or `exit` too. The end of
  the input says "Your shelf wasn't saved." just before the last line, even straight after that
  warning. Neither tries to save, and both exit with 0. I'm told where my shelf is kept only if it's
  saved, and the file is still as it was.
- A sentence with a file's name in it is never wrapped, and shows a control character or a byte that
  isn't UTF-8 as U+FFFD.
