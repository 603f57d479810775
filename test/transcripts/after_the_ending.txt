THE FIRST SCRIBE

Welcome back. Your shelf holds 21 tablets.

The yard is quiet. Everyone has been served.

> write ox

Nobody is waiting, but you can still practice any word.

> ask

Nobody is waiting, but you can still practice any word.

> hint

Nobody is waiting, but you can still practice any word.

> spell Zoë O'Hara

The village would say "sui uala".
  .---------.
  |         |
  | ¥  Ö  θ |
  |         |
  '---------'
    s  u  i
  .------------.
  |            |
  | Ö  ∀  Φ  ∀ |
  |            |
  '------------'
    u  a  l  a

> spell 42

Nobody in the village can pronounce that. Try it in a to z.

> practice soil hand=k eye

  .----------.
  |  ||||    |
  | \|  |  θ |
  |  \__/    |
  '----------'
      k    i
Nisaba reads: "k-i... ki!" (soil)
It goes on the shelf as tablet 22.
  . She notices hand=k. One more word, and she'll adopt it.

> story fish

      __
    ><_o>  ->  ><>  ->  ∝
      '
     ka                 k
The fish began as a picture, "ka". It lent its whole sound to the name Kani,
"ka" (debt), "snika" (luck) and "aska" (drought). It first said just "k" in
"usbak" (boundary), for the elder (tablet 13). Nisaba adopted that after
"klum" (winter), for the sky watcher (tablet 14). It became a letter in "misk"
(dream), for the weaver's child (tablet 15). It has since been in 3 more
words. The hand was tried for the same sound, and lost.

> practice hunger owl hand=k

  .----------.
  |     |||| |
  | Ö  \|  | |
  |     \__/ |
  '----------'
    u    k
Nisaba reads: "u-k... uk!" (hunger)
It goes on the shelf as tablet 23.
  * She adopts hand=k: it needs no lesson now. It's wearing down.

> practice hand hand owl

  .--------.
  | |||    |
  | \|/  Ö |
  |  |     |
  '--------'
     k   u
Nisaba reads: "k-u... ku!" (hand)
It goes on the shelf as tablet 24.

     ||||      |||
    \|  |  ->  \|/  ->  Ψ
     \__/       |
     ku                 k
The hand has worn down into a letter! From today, Ψ says "k" and nothing else.
You still type it as hand.

> story fish

      __
    ><_o>  ->  ><>  ->  ∝
      '
     ka                 k
The fish began as a picture, "ka". It lent its whole sound to the name Kani,
"ka" (debt), "snika" (luck) and "aska" (drought). It first said just "k" in
"usbak" (boundary), for the elder (tablet 13). Nisaba adopted that after
"klum" (winter), for the sky watcher (tablet 14). It became a letter in "misk"
(dream), for the weaver's child (tablet 15). It has since been in 3 more
words. It shares its sound with the hand, Ψ.

> spell Kit

The village would say "kit".
  .---------.
  |         |
  | ∝  θ  ↑ |
  |         |
  '---------'
    k  i  t

> quit

Your shelf is kept in done.
You put down the reed.

