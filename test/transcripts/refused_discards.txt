THE FIRST SCRIBE

Welcome back. Your shelf holds 3 tablets.

--- Customer 1 of 21: the herder ---
A herder is lending his ox to his brother, and he knows his brother. He wants
it in clay.

Write "alu" (ox).
  Pictures  fish=ka woman=ma star=ni jar=tu
  Noticed   woman=m star=n jar=t
  Letters   ox=a

An ox can be drawn. Type:
  write ox=picture

> discard 1

Tablet 1 taught Nisaba what tablet 3 needs, so it stays on the shelf.

> discard 3

Tablet 3 helped make the ox a letter, so it stays on the shelf.

> look

--- Customer 1 of 21: the herder ---
A herder is lending his ox to his brother, and he knows his brother. He wants
it in clay.

Write "alu" (ox).
  Pictures  fish=ka woman=ma star=ni jar=tu
  Noticed   woman=m star=n jar=t
  Letters   ox=a

An ox can be drawn. Type:
  write ox=picture

> write ox

  .---.
  |   |
  | ∀ |
  |   |
  '---'
    a
Nisaba reads: "a... That's no word that I know."
You smooth the clay over. It should say "alu" (ox).

> write ox=picture

  .-------.
  | \___/ |
  | (o o) |
  |  \_/  |
  '-------'
     ox
Nisaba reads: "alu!" (ox)
It goes on the shelf as tablet 4.

He strides off into the sunrise, and you sketch him as he goes.
You can now draw:
       o       \ | /
      /|\      -(_)-
      / \      / | \
    man "lu"  sun "an"

--- Customer 2 of 21: the ferrywoman ---
The ferrywoman wants her name on her boat. "Not a picture of a woman. Me."

Write the name Kani.
  Pictures  sun=an fish=ka man=lu woman=ma star=ni jar=tu
  Noticed   woman=m star=n jar=t
  Letters   ox=a

A name can't be drawn, but a fish is "ka" and a star is "ni". Give Nisaba a
lesson for each sign:
  write fish=ka star=ni

> quit

    \___/      \_/
    (o o)  ->  \ /  ->  ∀
     \_/        v
     alu                a
The ox began as a picture, "alu". It first said just "a" in "ta" (seed), in
practice (tablet 1). Nisaba adopted that after "ma" (woman), in practice
(tablet 2). It became a letter in "na" (snake), in practice (tablet 3). Later
it was drawn as itself for the herder (tablet 4).

Your script has no name yet.

    ∀
    a

There's no letter yet for b, i, k, l, m, n, s, t or u.

Your shelf is kept in mine.
You put down the reed.

