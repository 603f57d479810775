# The First Scribe

This is a game for anyone who is curious about where alphabets come from. You invent writing for a
village by borrowing pictures for their sounds, and see which signs your apprentice wears down into
letters. You serve 21 customers, and end with an alphabet of your own and each letter's biography.

The game reads and prints whole lines, and needs a terminal that shows UTF-8. Build it and start it:

    stet build
    tmp/main

Type `help` for the commands, or `ask` if you're stuck. To see a whole game, with spoilers, run
`tmp/main < test/walkthrough.txt`.

## Playing
A customer wants a word. You write a row of signs, and your apprentice Nisaba reads it aloud without
knowing what was asked for. If she reads it right, the tablet goes on your shelf. Paste these lines
into a new game, and they serve the first six customers:

    write ox
    write fish=ka star=ni
    write woman=ma star=ni
    write fish=ka jar=hint
    write jar=tu star man=hint
    write woman=ma barley=s

The first is just a picture of an ox. A name can't be drawn, so the second borrows the sounds of the
fish and the star to say Kani. What follows `=` is a lesson, which tells Nisaba how to read that
sign, and she takes two new lessons on a tablet. She adopts a use once it has worked in two different
words, so after the third line the star needs no lesson.

A tablet may end with one silent hint of the word's kind. In the fourth line, the jar shows that "ka"
means a debt and not a fish. The sixth borrows only the first sound of the barley, "si". When a first
sound has worked in three different words, the sign shrinks to a letter and loses its other values:

    \___/      \_/
    (o o)  ->  \ /  ->  ∀
     \_/        v
     alu                a

Two pictures begin with each of the ten sounds, and you choose which to wear down. You can also teach
her with any other word, as in `practice seed jar=t ox=a`, which is shelved only if it teaches her
something. `read 2` takes an old tablet off the shelf, `script` tells your letters' lives, and
`spell Ada` writes a name in them.

`discard 7` throws out tablet 7, if it was practice. Later tablets move down a number, and Nisaba
forgets what it taught her, as if you had never written it. A customer's tablet always stays. So does
one that a later tablet needs, or that a letter needs as one of its three words.

## Keeping your shelf
Name a file when you start, and you can stop anywhere and come back to it, even after the ending:

    tmp/main my-shelf

A missing file is created, and each new tablet or discard is saved before you're answered. If you
started without a file, type `save my-shelf`, and that's the game's file from then on. `save` never
takes over a file that's already there. If saving fails, or a second window has changed the file, the
answer ends by saying so, and you can `save` under another name.

`quit` looks at the file again, and asks first if your shelf isn't saved there. The end of the input
(Ctrl-D) can't ask, so it only tells you that your shelf wasn't saved. Ctrl-C stops the game at once,
and an unsaved shelf is then lost.

The file is plain text, with a line for each tablet:

    The First Scribe shelf
    write ox
    write fish=ka star=ni
    practice seed jar=t ox=a

You may edit it between sittings, but each tablet has to earn its place again, in order. If one
doesn't, the game names the line and doesn't start. Don't edit it during play: the game's windows take
turns, but another program doesn't, so its edit in the very instant of a save can be lost.

A new name for `save` has to be UTF-8, and can't hold U+FFFD, the mark that stands in for a bad
character. A file that you name at the start may have any name. You can open a shelf from a pipe, but
it can be saved only to an ordinary file, or through a link to one.

## What's proved
`stet prove` proves these rules for any tablet and any shelf.

- **Reading.** Nisaba gives each sign the value of its lesson, or else its picture or a use that has
  worked in two words. A lone picture means what it shows. She reads any other tablet as a word exactly
  when just one word fits, and is torn exactly when several do.
- **Letters.** A sign is a letter exactly when its first sound has worked in three words, and it then
  stays one. Your alphabet has just those signs, oldest first. The search behind a biography finds
  the tablets on which a use first worked, was adopted and made a letter.
- **Writing.** A tablet is refused only for a true reason: a sign that you can't draw yet, a third new
  lesson, nobody waiting, or a customer who wants letters alone. Any other serves the customer exactly
  when she reads it as their word, or in practice is shelved exactly when she reads it as meant and
  learns from it. One that isn't shelved changes nothing.
- **Old tablets.** Only a discard removes one. Under the conventions of its own day, each still reads
  as it first did. Writing them all again, in order, gives the very same game.
- **Hints.** When she's torn between words that sound like yours, the search for a hint finds one
  exactly when you can add one, and with it she reads the tablet as meant.
- **Discarding.** A discard removes just the practice tablet that you named. The others keep their
  readings and their customers, and every letter stays a letter. That's checked at each discard, by
  writing the others again in a new game. A discard that's refused changes nothing and writes no file.
- **Finishing.** From any point, following `ask` serves everyone who is left, and a finished game has
  a letter for every sound. Each suggestion is checked on a copy of the game, and a plan that's proved
  to work stands in if it fails.
- **Saving.** A save makes a new file, or first checks that the old one holds what the game expects.
  Opening writes only where there's no file. Once the game has a file, each change is saved before
  you're answered, or the answer ends by saying that it couldn't be.
- **Leaving.** You're told where your shelf is kept only after the file is found as the game expects.
  With your shelf unsaved, `quit` leaves only the second time in a row, and the words for the end of
  the input say that it wasn't saved.

The proofs take the tables of words, signs and customers as given, and suppose that memory and the
stack don't run out. `ask`, and the rules for serving and practice, are proved not to crash. Nothing
else is proved never to crash or hang, so the other rules hold only when the game answers.

## What's only tested
No proof covers what follows. `stet test --scripts` runs its tests.

- **What you type.** Examples and generated lines check how a line is parsed, that it reaches the
  right rule, and that spaces around a lesson's `=` make no difference. Scripts play very long lines
  and sittings, and this page's examples.
- **What's printed.** Dozens of random games are compared with a plain model, which checks how tablets
  are drawn, which values she records, and that a biography has the right tablets and dates and leaves
  nothing out. The model borrows the game's drawings of signs, and its wording of a word and of her
  speech. Those have only examples, as do `spell` and the wording of refusals, saving and leaving.
- **What you're told to try.** Tests type in what `ask` and a request's example print, and check that
  the remedy for a misreading would help, including what it says about a hint. They also check that
  `ask` finds a move without falling back on its plan.
- **Which discards are allowed.** No proof rules out a needless refusal, so random games compare each
  discard with the model.
- **Your file.** Tests check that its text gives back the game that was saved, and that a bad line is
  refused by its number. They check that saving and leaving use the right file, by exactly the name
  that you typed, and expect just what this sitting last read or wrote there. They also check that no
  file is touched until you name one.
- **Crashes and races.** After a kill, a power cut or a disk failure at each step of a save, the file
  still opens with every tablet that was saved. Two windows lose none of each other's saved changes,
  and a pipe that takes your file's place is never waited on.
