THE FIRST SCRIBE

Welcome back. Your shelf holds 20 tablets.

--- Customer 21 of 21: your apprentice ---
The yard is empty. Your apprentice has read out everyone's name but one. She
pushes a fresh tablet toward you.

Write the name Nisaba, in letters alone.
  Pictures  sun=an boat=ba reed=isi hand=ku man=lu woman=ma star=ni mouth=sa
            jar=tu moon=um
  Noticed   man=hint mouth=hint jar=tu jar=hint
  Adopted   woman=ma star=ni
  Letters   ox=a house=b eye=i fish=k tree=l water=m snake=n barley=s arrow=t
            owl=u

> write star eye barley ox house ox

This one has to be in letters alone, and that star isn't a letter. You can
wear more down by practice, or type ask.

> write snake eye barley=si ox house ox

This one has to be in letters alone, and barley=si is an old value. The barley
is a letter now, so leave the lesson off.

> quit

     \|/       \ /
     \|/   ->  =|=  ->  ¥
      |         |
     si                 s
The barley began as a picture, "si". It first said just "s" in "mas"
(promise), for the sweethearts (tablet 6). Nisaba adopted that after "snika"
(luck), for the gambler (tablet 7). It became a letter in "aska" (drought),
for the well digger (tablet 8). It has since been in 6 more words.

    \___/      \_/
    (o o)  ->  \ /  ->  ∀
     \_/        v
     alu                a
The ox began as a picture, "alu". It was drawn as itself for the herder
(tablet 1). It first said just "a" in "aska" (drought), for the well digger
(tablet 8). Nisaba adopted that after "tas" (price), for the salt seller
(tablet 9). It became a letter in "talma" (peace), for the two brothers
(tablet 10). It has since been in 7 more words.

     /|\       /|\
      |    ->   |   ->  ↑
     /^\        |
     ti                 t
The arrow began as a picture, "ti". It first said just "t" in "tas" (price),
for the salt seller (tablet 9). Nisaba adopted that after "talma" (peace), for
the two brothers (tablet 10). It became a letter in the name Balat, for the
midwife (tablet 11). It has since been in 4 more words.

     @@@        |
    @@@@@  ->  (|)  ->  Φ
     _|_        |
     li                 l
The tree began as a picture, "li". It first said just "l" in "talma" (peace),
for the two brothers (tablet 10). Nisaba adopted that after the name Balat,
for the midwife (tablet 11). It became a letter in "bulat" (harvest), for the
granary keeper (tablet 12). It has since been in 3 more words.

     /^\       ___
    /___\  ->  | |  ->  Π
    |_n_|      | |
     bit                b
The house began as a picture, "bit". It first said just "b" in the name Balat,
for the midwife (tablet 11). Nisaba adopted that after "bulat" (harvest), for
the granary keeper (tablet 12). It became a letter in "usbak" (boundary), for
the elder (tablet 13). It has since been in 2 more words.

    {o,o}      o o
    /)_)   ->  (_)  ->  Ö
     " "
     uku                u
The owl began as a picture, "uku". It first said just "u" in "bulat"
(harvest), for the granary keeper (tablet 12). Nisaba adopted that after
"usbak" (boundary), for the elder (tablet 13). It became a letter in "klum"
(winter), for the sky watcher (tablet 14). It has since been in 2 more words.

      __
    ><_o>  ->  ><>  ->  ∝
      '
     ka                 k
The fish began as a picture, "ka". It lent its whole sound to the name Kani,
"ka" (debt), "snika" (luck) and "aska" (drought). It first said just "k" in
"usbak" (boundary), for the elder (tablet 13). Nisaba adopted that after
"klum" (winter), for the sky watcher (tablet 14). It became a letter in "misk"
(dream), for the weaver's child (tablet 15). It has since been in 3 more
words.

    /\/\/
    /\/\/  ->  ~~~  ->  ≈
    /\/\/      ~~~
     mu                 m
The water began as a picture, "mu". It first said just "m" in "klum" (winter),
for the sky watcher (tablet 14). Nisaba adopted that after "misk" (dream), for
the weaver's child (tablet 15). It became a letter in the name Timba, for the
widower (tablet 16). It has since been in 1 more word.

     \|/
    <(o)>  ->  <->  ->  θ
      ~
     in                 i
The eye began as a picture, "in". It first said just "i" in "misk" (dream),
for the weaver's child (tablet 15). Nisaba adopted that after the name Timba,
for the widower (tablet 16). It became a letter in "lisan" (song), for the
singer (tablet 17). It has since been in 3 more words.

      _o<       _.
     (_    ->  (_   ->  ς
    ~__)       ._)
     na                 n
The snake began as a picture, "na". It first said just "n" in "lisan" (song),
for the singer (tablet 17). Nisaba adopted that after "nuski" (sorry), for the
penniless gambler (tablet 18). It became a letter in the name Antik, for the
tin trader (tablet 19). It has since been in 1 more word.

Your script is called the SIALU, after its two oldest letters.

    ¥   ∀   ↑   Φ   Π   Ö   ∝   ≈   θ   ς
    s   a   t   l   b   u   k   m   i   n

Your shelf is kept in mine.
You put down the reed.

