# Reviews

## 2027-01-09, after `discard` (e893852)
One small bug was found, in saving. None was found in the game's rules, or in `discard` itself.

### Bug: a save hangs for good if the game's file is a named pipe
    mkfifo pipe
    echo 'The First Scribe shelf' > pipe &
    printf 'write ox\nsave other\nquit\n' | timeout 60 tmp/main pipe

- **The right answer:** the tablet is shelved, and the answer ends "Your shelf couldn't be saved to
  pipe. Type save and another name." Then `save other` keeps the shelf. NOTES.md says that if saving
  fails, "the answer ends by saying so, and play goes on". A shelf opened as `<(cat my-shelf)` does
  that, and test/run.sh already opens one from a named pipe, but only to quit.
- **What it did:** it opened the shelf, echoed `> write ox`, and printed nothing more until it was
  killed a minute later. `other` was never made, so the tablet was lost.
- It also hangs if an ordinary file is replaced by a named pipe during play, on a new tablet, on
  `discard` and on `save`. Few players will meet either case.

### For the owner to decide
These are all as README.md or NOTES.md describes them, but each could hurt a player.
1. **Practice that makes a letter by accident can't be thrown out.** The ticket lists three refusals,
   and the program has two more (the open questions in NOTES.md). In a new game, type:

       practice seed jar=t ox=a
       practice woman woman=m ox=a
       practice fish fish=k ox=a fish=hint

   Now `discard 3` answers "Tablet 3 helped make the ox a letter, so it stays on the shelf.", though
   it's the newest tablet and no customer has been served. Tablets 1 and 2 are refused as well, so
   all three stay in the ox's biography, which is what the ticket complains of. In random games, about
   two in three tries to discard a practice tablet were refused, mostly because a later tablet
   needed it.
2. **The end of the input drops an unsaved shelf without a word.** `echo ox | tmp/main` ends with just
   "You put down the reed." So a stray Ctrl-D loses a game that has no file, where `quit` would ask.
   One line could at least say that the shelf wasn't saved.
3. **Another program's edit during a save can be lost, with no warning.** A line appended to the file
   was lost in 40 of 100 tries, while a script kept the game saving without a pause. At the speed of
   typing, that's very unlikely.

### What was tried
- 400 random games with about 12,000 discards, against a model written for this review. It agreed
  on which tablets were shelved, on each discard's outcome and reason, and on the file's lines. At the
  end of each game, the pages matched both a fresh game of the remaining moves and the reopened file.
  Following `ask` finished all 80 games in which it was tried.
- `discard` with odd numbers, and `spell` with accents, other alphabets and bad bytes. On a shelf of
  85 tablets, 100 tries at a discard took 20 ms in all.
- A file cut short at every byte, doubled, with Windows line ends, with a `discard` line, behind a
  symbolic, broken or hard link, and removed or replaced during play. Odd and long file names, two
  windows, 150 kills during saves, a full standard output, and the program piped into itself.
- Not tried: a full disk, a power cut, and a file that the player has no permission to write.

## 2027-01-09, a second look at the same code (6ee37cc)
No new bug was found. The hang on a named pipe, above, is still there.

### For the owner to decide
None of these breaks a rule of the game, and none loses a saved tablet.
1. **The advice to add a hint can't always be followed yet.** It's true of the reading, but takes no
   account of the limit on lessons, or of which signs can be drawn. In a new game,
   `practice debt fish=k ox=a` is answered "A hint of the kind goods would settle it". Adding
   `jar=hint` is then refused as a third new lesson, though that refusal does say what to try. And
   after the first three lines of test/walkthrough.txt, the last of these asks for a hint of the kind
   body, when no sign of that kind can be drawn until the next customer is served:

       practice promise woman=ma barley=s
       practice salt barley=s moon=u
       practice song tree=li barley sun=an

   README.md lists as tested that such advice "would help". The test checks only how she would read
   the tablet, and not that the game would take it.
2. **`save` changes a name that isn't UTF-8.** `printf 'ox\nsave caf\351\n' | tmp/main` makes a file with
   U+FFFD in place of the last byte. `tmp/main "$(printf 'caf\351')"` then starts a new game in a second
   file, and both sittings say that the shelf is kept under the same name. So the shelf looks lost.
   README.md does ask for a UTF-8 terminal, so few players will meet this.
3. **Ctrl-C drops a shelf that has no file without a word,** as Ctrl-D does (2 in the review above).

### What was tried
- 300 whole random games, of about 68,000 tablets tried, against a new model written for this review.
  It agreed on which tablets were shelved, on each sentence about a sign's own uses in 6,000
  biographies, and on the word that `read` gave for about 17,000 old tablets, and whether today's
  reading differs. All 3,857 moves from `ask` worked as printed.
- Shelves filled with practice until all twenty signs were letters, of up to 129 tablets. Each
  reopened with the same `script`. Opening one, or an `ask`, took about 2 ms at most.
- A full disk, a disk error and a denial, each injected by strace at one file call at a time (all but
  closing and cleaning up), while opening, creating, shelving, discarding and saving under a new
  name: 1,326 runs. No file was damaged, no failed save went untold, and `save` to the game's file
  worked afterward. A real limit on file size was handled too.
- A read-only, unreadable, private or locked file, and a folder that's read-only, can't be listed, is
  reached by a link, or is renamed during play. A file that's moved away and put back.
- A real terminal: Ctrl-C, Ctrl-D in the middle of a line, arrow keys, and stopping and resuming.
  Closed standard input and output. Control characters and Unicode spaces around `save` and `=`.
- All 22 cases in examples.jsonl and ticket.jsonl give their output and exit code.
- Not tried: a real power cut, a network or FAT disk, and a file that belongs to another user.
