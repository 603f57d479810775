# The First Scribe

Invent writing for a village by borrowing pictures for their sounds, and see which signs your
apprentice wears down into letters. You serve 21 customers, and end with an alphabet of your own and
each letter's biography.

    stet build
    tmp/main

It reads and prints whole lines, and needs a terminal that shows UTF-8. Type `help` for the
commands, or `ask` if you're stuck. To see a whole game, with spoilers:

    tmp/main < test/walkthrough.txt

## Playing
A customer wants a word. You write a row of signs, and your apprentice Nisaba reads it aloud without
knowing what was asked for. After `=`, which may have spaces around it, comes a lesson that tells her
how to read that sign. These serve the first six customers:

    write ox                      a picture: "alu", an ox
    write fish=ka star=ni         whole sounds: the name Kani
    write woman=ma star=ni        a second word for star=ni, so she adopts it
    write fish=ka jar=hint        a silent hint: "ka" the debt, and not "ka" the fish
    write jar=tu star man=hint    the star needs no lesson now
    write woman=ma barley=s       only the first sound of "si": "mas", a promise

She takes two new lessons on a tablet, and adopts a use once it has worked in two different words.
When a first sound has worked in three, the sign shrinks to a letter and loses its other values:

    \___/      \_/
    (o o)  ->  \ /  ->  ∀
     \_/        v
     alu                a

Two pictures begin with each of the ten sounds, and you choose which to wear down. `read 2` takes an
old tablet off the shelf, `script` tells your letters' lives, and `spell Ada` writes a name in them.

`discard 2` throws out practice tablet 2. Later tablets move down a number, and Nisaba forgets what it
taught her, as if you had never written it. A customer's tablet always stays. So does a practice
tablet that a later tablet needs, or that a letter needs as one of its three words.

## Keeping your shelf
Name a file when you start, and you can stop anywhere and come back to it, even after the ending:

    tmp/main my-shelf

A missing file is created, and each new tablet or discard is saved at once. If you started without
one, no file is touched until you type `save my-shelf`, and that's the game's file from then on.
`save` never takes over a file that's already there. If saving fails, or a second window has changed
the file, you're told, and can `save` under another name. `quit` looks at the file again, and asks
first if your shelf isn't saved there. The end of the input (Ctrl-D) can't ask, so it only tells you
that your shelf wasn't saved. Ctrl-C stops the game at once, and an unsaved shelf is then lost.

A new name for `save` has to be UTF-8, and can't hold U+FFFD, the mark that stands in for a bad
character. A file that you name at the start may have any name. You can open a shelf from a pipe, but
it can be saved only to an ordinary file, or through a link to one.

The file is plain text, with a line for each tablet:

    The First Scribe shelf
    write ox
    write fish=ka star=ni
    practice seed jar=t ox=a

You may edit it between sittings, but each tablet has to earn its place again. If one doesn't, the
game names the line and doesn't start.

## What's proved
Reading, for tablets of any length and any shelf:
- When Nisaba reads a tablet as a word, or stumbles through one, each sign has the value of its
  lesson, or else its picture or a use that is on shelved tablets for two different words.
- A lone picture means what it shows. In any other reading, the values sound out the word, and a hint
  is last and of the word's kind. She reads such a tablet as a word exactly when one word fits, and is
  torn exactly when several do, between just those.
- A sign is a letter exactly when its first sound is on shelved tablets for three different words.
  It then stays one, and she reads it no other way without a lesson.

Writing:
- A tablet is refused exactly when it has a sign that isn't drawn yet or more than two new lessons,
  or it's for a customer and either nobody is waiting or it isn't in the letters alone that they ask
  for. The reason is true of the signs or lessons that it names.
- Any other tablet serves the customer exactly when she reads it as their word, and then the next
  customer comes. In practice it's shelved exactly when she reads it as meant and it teaches her
  something, and it serves nobody.
- A tablet that's refused or misread changes nothing, and no line that you type but a discard changes
  or removes an earlier one.
- Read again under the conventions of its own day, every shelved tablet gives the same word, with
  the same values.
- When she's torn between words that sound like yours, the search for a hint finds one exactly when
  you can draw a sign of the kind that stays within two new lessons, and otherwise gives the true
  reason. The tablet is accepted with that hint, and she reads it as meant. That the advice you're
  shown follows this search is only tested.

Discarding:
- A discard never removes a customer's tablet, or changes who is waiting. It removes just the tablet
  that you named. Each other keeps its signs, its reading and its customer, and every letter stays a
  letter. The game is then as if you had written only the others.
- That's checked at each discard, by writing the other tablets again in a new game. The discard is
  refused only if the tablet is a customer's, if another is missing or different in that game, or if
  a letter needs it. That the check writes every tablet that it can is only tested, so no proof rules
  out a needless refusal.
- A discard that's refused changes nothing and writes no file.

Finishing:
- You can't get stuck. From any state of the game, following her advice serves everyone who is left.
  While a customer waits, `ask` always has a move that will be accepted. The search that suits it to
  your signs isn't proved right, so its answer is tried on a copy of the game at each `ask`, and a
  plain plan that's proved to work stands in if it fails. The build checks those plans against the
  story, and stops if a customer has none.
- A finished game has a letter for every sound.
- Each tablet stays on record for the customer that it served, or for none if it was practice.
- Your alphabet has all of your letters and nothing else, oldest first.
- The search behind a biography finds the tablets on which a use first worked, was adopted and made a
  letter. It also tells rightly which uses came after the sign became a letter. The sentences are
  sorted by date. That each names the right tablet and has the right date, and that none is left out,
  is only tested.

Saving:
- Whatever you've typed, writing your shelf's tablets again, in order, gives the very same game. That
  the file's text gives those tablets back is only tested.
- A save either makes a new file, under a name that isn't taken, or first checks that the old file
  holds what the game expects. Opening writes only where there's no file. A change counts as saved
  only once it has been written.
- Once the game has a file, a new tablet or a discard is either saved before its answer is ready, or
  the answer ends by saying that it couldn't be. With your shelf unsaved, only a second `quit` in a
  row leaves, apart from the end of the input.
- Before you're told on leaving where your shelf is kept, the file is read again and found as the game
  expects. The same goes before `quit` lets you leave a shelf with tablets without asking.
- The words for the end of the input say that your shelf wasn't saved, unless it has nothing to lose,
  or every change was saved and the file is found as the game expects.

That saving and leaving use the right file, and expect just what this sitting last read or wrote
there, is only tested. So is that they never wait on a pipe.

No proof is about how a typed line is parsed, that it reaches the right rule, or the wording of
what's printed. They take the tables of words, signs and customers as given, and suppose that memory
and the stack don't run out. `ask`, and the rules for serving and practice, are proved not to crash.
Nothing else is proved never to crash or hang, so the other rules hold only when the game answers.

## What's only tested
- All that's printed. Dozens of random games, with practice, mistakes and advice among the customers,
  are typed in and compared with a plain model: how each tablet is drawn and read, what comes of it,
  what she learns from it, the rows under a request, and the whole of `tablets`, `read`, `story`,
  `script`, `signs` and `quit`. The model borrows the game's drawings of signs, and its wording of a
  word and of her speech, which have examples of their own. The wording of a refusal has only
  examples.
- The answers to `discard`, and the pages after one, in a dozen more random games against the model.
- The parsing of commands, and that her advice and a request's example work as they're printed.
- That spaces around a lesson's `=` make no difference, on generated lines, both right and wrong.
- That what you're told to try after a misreading would help her read it. The advice about a hint is
  also followed, with every sign of the kind, to see that the game takes it just when it says so.
- That the search for advice finds a move without the plain plan's help.
- Which values she records when a tablet says one word in two ways.
- `spell`, and that very long lines and long sittings don't stop the game.
- That a file gives back the game that was saved, after every tablet of a dozen random games, and
  that a file with a bad line is refused by that line's number.
- That the file still opens, with every tablet that was saved, after a kill, a power cut or a disk
  failure at each step of a save or a discard, and that two windows lose none of each other's saved
  changes. Windows take turns, but another program doesn't, so its edit in the very instant of a save
  can be lost.
- That a pipe in your file's place isn't waited on, at whichever step of a save or of leaving it comes.
- That `save` uses exactly the bytes that you typed, or else fails and makes no file.
- The answers to `save`, the words on leaving, and that no file is touched until you name one.
