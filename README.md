# The First Scribe

Invent writing for a village by borrowing pictures for their sounds, and see which signs your
apprentice wears down into letters. You serve 21 customers, and end with an alphabet of your own and
each letter's biography.

    stet build
    tmp/main

It reads and prints whole lines, and needs a terminal that shows UTF-8. Type `help` for the
commands, or `ask` if you're stuck. A game isn't saved. To see a whole one, with spoilers:

    tmp/main < test/walkthrough.txt

## Playing
A customer wants a word. You write a row of signs, and your apprentice Nisaba reads it aloud without
knowing what was asked for. After `=` comes a lesson, which tells her how to read that sign. These
serve the first six customers:

    write ox                      a picture: "alu", an ox
    write fish=ka star=ni         whole sounds: the name Kani
    write woman=ma star=ni        a second word for star=ni, so she adopts it
    write fish=ka jar=hint        a silent hint: "ka" the debt, and not "ka" the fish
    write jar=tu star man=hint    the star needs no lesson now
    write woman=ma barley=s       only the first sound of "si": "mas", a promise

She takes two new lessons on a tablet, and adopts a use once it has worked in two different words.
When a first sound has worked in three, the sign shrinks to a letter and loses its other values:

    \___/      \_/
    (o o)  ->  \ /  ->  ∀
     \_/        v
     alu                a

Two pictures begin with each of the ten sounds, and you choose which to wear down. `read 2` takes an
old tablet off the shelf, `script` tells your letters' lives, and `spell Ada` writes a name in them.

## What's proved
- When Nisaba reads a tablet as a word, or stumbles through one, each sign has the value of its
  lesson, or else its picture or a use that is on shelved tablets for two different words.
- A sign is a letter exactly when its first sound is on shelved tablets for three different words.
  It then stays one, and she reads it no other way without a lesson.
- A tablet is shelved only if she reads it as it was meant. One that's refused or misread changes
  nothing, and writing never changes or removes an earlier tablet.
- Read again under the conventions of its own day, every shelved tablet gives the same word, with
  the same values.

## What's only tested
- That the values she picks sound out the word, and that she finds just the words that a tablet
  could say, as when she's torn between two. This is compared with a plain model, on tablets of up
  to three signs.
- That no way of playing gets you stuck, that her advice works, and that a finished game has a letter
  for every sound. Dozens of randomly played games check these.
- The limit on lessons, the parsing of commands, and all that's printed, including the drawings and
  the biographies.
