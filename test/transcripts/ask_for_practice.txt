THE FIRST SCRIBE

Welcome back. Your shelf holds 7 tablets.

--- Customer 5 of 21: the hunter ---
A hunter wants his name on his quiver. People keep thinking that he'll be
along tomorrow.

Write the name Tuni. Its kind is people, and it sounds just like "tomorrow".
  Pictures  ox=alu sun=an boat=ba house=bit eye=in fish=ka hand=ku tree=li
            man=lu woman=ma water=mu barley=si jar=tu moon=um
  Noticed   woman=ma jar=hint moon=u
  Adopted   ox=a fish=ka
  Letters   star=n

Nisaba takes only two new lessons on a tablet, but a use that she has adopted
needs none: just type the sign.

> ask

Nisaba frowns. "I'm not ready for this one. Could we practice jar first?"
  practice jar jar=t moon=u

> quit

     \|/       \|/
    --*--  ->   |   ->  Ж
     /|\       /|\
     ni                 n
The star began as a picture, "ni". It lent its whole sound to the name Kani
and the name Mani. It first said just "n" in "na" (snake), in practice (tablet
4). Nisaba adopted that after "an" (sun), in practice (tablet 5). It became a
letter in "nu" (rain), in practice (tablet 6).

Your script has no name yet.

    Ж
    n

There's no letter yet for a, b, i, k, l, m, s, t or u.

Your shelf is kept in mine.
You put down the reed.

