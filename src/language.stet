// The language that the village speaks. Each sound is written here as one ASCII letter.

pub const sounds = "abiklmnstu"

// What a word is about. A sign that's used as a hint stands for its kind.
pub type Kind = people | beasts | water | crops | sky | goods | body

// Every word that the apprentice knows. A case's name is its meaning, or else a person's name.
pub table Word | sounds: Str  | kind: Kind {
  // Things that can be drawn.
  ox           | "alu"        | :beasts
  sun          | "an"         | :sky
  boat         | "ba"         | :water
  house        | "bit"        | :goods
  eye          | "in"         | :body
  reed         | "isi"        | :crops
  fish         | "ka"         | :water
  hand         | "ku"         | :body
  tree         | "li"         | :crops
  man          | "lu"         | :people
  woman        | "ma"         | :people
  water        | "mu"         | :water
  snake        | "na"         | :beasts
  star         | "ni"         | :sky
  mouth        | "sa"         | :body
  barley       | "si"         | :crops
  arrow        | "ti"         | :goods
  jar          | "tu"         | :goods
  owl          | "uku"        | :beasts
  moon         | "um"         | :sky

  // Short words, so that every sound can be practiced.
  milk         | "bi"         | :beasts
  wind         | "bu"         | :sky
  soil         | "ki"         | :crops
  sleep        | "la"         | :body
  night        | "mi"         | :sky
  rain         | "nu"         | :water
  salt         | "su"         | :goods
  seed         | "ta"         | :crops
  hunger       | "uk"         | :body

  // Ideas that customers ask for.
  debt         | "ka"         | :goods
  promise      | "mas"        | :body
  luck         | "snika"      | :sky
  drought      | "aska"       | :water
  price        | "tas"        | :goods
  peace        | "talma"      | :people
  harvest      | "bulat"      | :crops
  boundary     | "usbak"      | :crops
  winter       | "klum"       | :sky
  dream        | "misk"       | :body
  song         | "lisan"      | :body
  sorry        | "nuski"      | :body
  home         | "minbu"      | :goods

  // Words that a careless tablet might say by mistake.
  tomorrow     | "tuni"       | :sky
  porridge     | "masa"       | :crops
  sneeze       | "nika"       | :body
  goat         | "nima"       | :beasts
  puddle       | "tasa"       | :water
  gossip       | "sanika"     | :people
  flea         | "misku"      | :beasts
  mud          | "kulum"      | :water

  // Names.
  kani         | "kani"       | :people
  mani         | "mani"       | :people
  tuni         | "tuni"       | :people
  balat        | "balat"      | :people
  timba        | "timba"      | :people
  lisan        | "lisan"      | :people
  antik        | "antik"      | :people
  skulmibant   | "skulmibant" | :people
  nisaba       | "nisaba"     | :people
}

pub fn Word.is_name(self) -> Bool { @name == @sounds }

// The word in English, such as "debt" or "Kani".
pub fn Word.meaning(self) -> Text {
  if @is_name() { @name[..1].upper_ascii() + @name[1..] } else { @name }
}

pub fn words_that_sound_like(spoken: Str) -> List<Word> {
  Word.all.filter(word => word.sounds == spoken)
}

// Twins are different words that sound alike, such as fish and debt. Sounding one out takes a hint.
pub fn Word.twins(self) -> List<Word> {
  Word.all.filter(other => other != self and other.sounds == @sounds)
}

pub fn Word.has_twin(self) -> Bool { not @twins().is_empty() }
