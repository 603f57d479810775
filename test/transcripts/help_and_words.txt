THE FIRST SCRIBE

Nobody has ever written anything. You have wet clay, a cut reed, five
pictures, and an apprentice named Nisaba, who will read aloud whatever you
make. Type help at any time.

     \___/        __         o          \|/       )_(
     (o o)      ><_o>       /V\        --*--     (   )
      \_/         '        /___\        /|\       \_/
    ox "alu"  fish "ka"  woman "ma"  star "ni"  jar "tu"

--- Customer 1 of 21: the herder ---
A herder is lending his ox to his brother, and he knows his brother. He wants
it in clay.

Write "alu" (ox).
  Pictures  ox=alu fish=ka woman=ma star=ni jar=tu

An ox can be drawn. Type:
  write ox

> help

A tablet is a row of signs, typed by name. After = comes a lesson for Nisaba:
  write fish               the picture: a fish
  write fish=ka star=ni    whole sounds: Kani
  write fish=k eye=i       first sounds: "ki"
  write fish=ka jar=hint   a silent last sign, for the kind of word: a debt

She takes two new lessons on a tablet. When a use has worked in two different
words, she adopts it, and you can leave the lesson off. When a first sound has
worked in three, the sign becomes a letter. It then has no other value, unless
you give one as a lesson (fish=picture brings back the picture).

  write SIGNS          write for the customer (you can leave out "write")
  practice WORD SIGNS  write any other word, to teach her
  ask                  ask her what to try
  look                 see the customer again
  signs                your signs, and how she can read them
  words                the village's language
  tablets              what is on the shelf
  read NUMBER          have her read an old tablet
  discard NUMBER       throw out a practice tablet, and what it taught her
  story SIGN           one sign's life so far
  script               your letters, and the life of each
  spell NAME           your own name, in your letters
  save NAME            keep your shelf in a new file
  save                 save to the game's file again
  quit                 leave (it asks first if your shelf isn't saved)

A practice tablet has to stay while a later tablet or a letter needs it.

Once the game has a file, every new tablet and every discard is saved. To
come back to it, give the file's name when you start the program.

> words

The words of the village, by kind:
people
  lu:man ma:woman talma:peace sanika:gossip Kani Mani Tuni Balat Timba Lisan
  Antik Skulmibant Nisaba
beasts
  alu:ox na:snake uku:owl bi:milk nima:goat misku:flea
water
  ba:boat ka:fish mu:water nu:rain aska:drought tasa:puddle kulum:mud
crops
  isi:reed li:tree si:barley ki:soil ta:seed bulat:harvest usbak:boundary
  masa:porridge
sky
  an:sun ni:star um:moon bu:wind mi:night snika:luck klum:winter tuni:tomorrow
goods
  bit:house ti:arrow tu:jar su:salt ka:debt tas:price minbu:home
body
  in:eye ku:hand sa:mouth la:sleep uk:hunger mas:promise misk:dream lisan:song
  nuski:sorry nika:sneeze

> script

No sign has worn down yet. One will, once its first sound has worked in three words.

> quit

You put down the reed.

