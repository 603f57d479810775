# Reviews

## 2027-01-09, after `discard` (e893852)
One small bug was found, in saving. None was found in the game's rules, or in `discard` itself.

### Bug: a save hangs for good if the game's file is a named pipe
    mkfifo pipe
    echo 'The First Scribe shelf' > pipe &
    printf 'write ox\nsave other\nquit\n' | timeout 60 tmp/main pipe

- **The right answer:** the tablet is shelved, and the answer ends "Your shelf couldn't be saved to
  pipe. Type save and another name." Then `save other` keeps the shelf. NOTES.md says that if saving
  fails, "the answer ends by saying so, and play goes on". A shelf opened as `<(cat my-shelf)` does
  that, and test/run.sh already opens one from a named pipe, but only to quit.
- **What it did:** it opened the shelf, echoed `> write ox`, and printed nothing more until it was
  killed a minute later. `other` was never made, so the tablet was lost.
- It also hangs if an ordinary file is replaced by a named pipe during play, on a new tablet, on
  `discard` and on `save`. Few players will meet either case.

### For the owner to decide
These are all as README.md or NOTES.md describes them, but each could hurt a player.
1. **Practice that makes a letter by accident can't be thrown out.** The ticket lists three refusals,
   and the program has two more (the open questions in NOTES.md). In a new game, type:

       practice seed jar=t ox=a
       practice woman woman=m ox=a
       practice fish fish=k ox=a fish=hint

   Now `discard 3` answers "Tablet 3 helped make the ox a letter, so it stays on the shelf.", though
   it's the newest tablet and no customer has been served. Tablets 1 and 2 are refused as well, so
   all three stay in the ox's biography, which is what the ticket complains of. In random games, about
   two in three tries to discard a practice tablet were refused, mostly because a later tablet
   needed it.
2. **The end of the input drops an unsaved shelf without a word.** `echo ox | tmp/main` ends with just
   "You put down the reed." So a stray Ctrl-D loses a game that has no file, where `quit` would ask.
   One line could at least say that the shelf wasn't saved.
3. **Another program's edit during a save can be lost, with no warning.** A line appended to the file
   was lost in 40 of 100 tries, while a script kept the game saving without a pause. At the speed of
   typing, that's very unlikely.

### What was tried
- 400 random games with about 12,000 discards, against a model written for this review. It agreed
  on which tablets were shelved, on each discard's outcome and reason, and on the file's lines. At the
  end of each game, the pages matched both a fresh game of the remaining moves and the reopened file.
  Following `ask` finished all 80 games in which it was tried.
- `discard` with odd numbers, and `spell` with accents, other alphabets and bad bytes. On a shelf of
  85 tablets, 100 tries at a discard took 20 ms in all.
- A file cut short at every byte, doubled, with Windows line ends, with a `discard` line, behind a
  symbolic, broken or hard link, and removed or replaced during play. Odd and long file names, two
  windows, 150 kills during saves, a full standard output, and the program piped into itself.
- Not tried: a full disk, a power cut, and a file that the player has no permission to write.
