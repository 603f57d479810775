THE FIRST SCRIBE

Welcome back. Your shelf holds 9 tablets.

--- Customer 6 of 21: the sweethearts ---
Two sweethearts come after dark. They have said something, and want it to stay
said.

Write "mas" (promise).
  Pictures  ox=alu sun=an boat=ba house=bit eye=in fish=ka hand=ku tree=li
            man=lu woman=ma water=mu star=ni mouth=sa barley=si arrow=ti
            jar=tu moon=um
  Noticed   man=hint jar=tu jar=hint moon=u
  Adopted   fish=ka woman=ma star=ni mouth=sa mouth=s

No picture is just "s". Borrow only the start of one, with barley=s or
mouth=s. Choose with care: a sign that's often used this way wears down for
good.

> practice kani fish=picture star=ni

  .--------------.
  |   __    \|/  |
  | ><_o>  --*-- |
  |   '     /|\  |
  '--------------'
    fish    ni
Nisaba reads: "a picture of the fish... ni... That's no word that I know."
You smooth the clay over. A picture can be read only when it stands alone.

> practice debt fish=ka ox=hint

  .-----------------.
  |   __    \___/   |
  | ><_o>   (o o)   |
  |   '      \_/    |
  '-----------------'
     ka    (beasts)
Nisaba reads: "ka... something about beasts... That's no word that I know."
You smooth the clay over. It should say "ka" (debt), and any hint goes last,
of the kind goods.

> practice promise woman mouth

  .------------.
  |   o     _  |
  |  /V\   (=) |
  | /___\      |
  '------------'
      ?     ?
Nisaba reads: "Is it promise or porridge? I can't tell."
You smooth the clay over. A lesson can tell her which value a sign has here.

> practice promise woman mouth=s

  .------------.
  |   o     _  |
  |  /V\   (=) |
  | /___\      |
  '------------'
     ma     s
Nisaba reads: "ma-s... mas!" (promise)
That's right, but it teaches her nothing new, so you reuse the clay.

> quit

Your shelf is kept in mine.
You put down the reed.

