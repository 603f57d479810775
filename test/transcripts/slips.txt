THE FIRST SCRIBE

Nobody has ever written anything. You have wet clay, a cut reed, five
pictures, and an apprentice named Nisaba, who will read aloud whatever you
make. Type help at any time.

     \___/        __         o          \|/       )_(
     (o o)      ><_o>       /V\        --*--     (   )
      \_/         '        /___\        /|\       \_/
    ox "alu"  fish "ka"  woman "ma"  star "ni"  jar "tu"

--- Customer 1 of 21: the herder ---
A herder is lending his ox to his brother, and he knows his brother. He wants
it in clay.

Write "alu" (ox).
  Pictures  ox=alu fish=ka woman=ma star=ni jar=tu

An ox can be drawn. Type:
  write ox

> dance

Nisaba doesn't understand "dance". Type help for the commands.

> write cat

There's no sign called "cat". Type signs to see yours.

> write ka

Signs go by their English names. For "ka", type fish=ka.

> practice zzz ox

The village has no word "zzz". Type words to see them all.

> practice ka fish

Say which you mean: fish or debt.

> moon

You haven't learned to draw the moon yet.

> story moon

You haven't learned to draw the moon yet.

> write

Type it like this: write fish=ka star=ni

> read two

Type it like this: read 2

> spell

Type it like this: spell Ada

> write fish=k ox=a star=ni

"Slow down! fish=k, ox=a and star=ni are all new to me. I can take two at a
time." Try signs that she knows, practice another word first, or type ask.

> tablets

The shelf is empty.

> quit

You put down the reed.

