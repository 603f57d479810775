// The picture signs, and the values that each can be read with.
import ./language { Word }

// Two pictures begin with each sound, so the player chooses which becomes its letter.
pub table Sign | word: Word {
  ox           | :ox
  sun          | :sun
  boat         | :boat
  house        | :house
  eye          | :eye
  reed         | :reed
  fish         | :fish
  hand         | :hand
  tree         | :tree
  man          | :man
  woman        | :woman
  water        | :water
  snake        | :snake
  star         | :star
  mouth        | :mouth
  barley       | :barley
  arrow        | :arrow
  jar          | :jar
  owl          | :owl
  moon         | :moon
}

pub fn Sign.first_sound(self) -> Str { @word.sounds[..1] }

// The ways to use a sign. The fish, "ka", can mean a fish, say "ka", say "k", or silently hint that
// a word has to do with water.
pub type Role = picture | whole_sound | first_sound | hint

pub data Value { sign: Sign, role: Role }

// What a reader says aloud for this value.
pub fn Value.sounds(self) -> Str {
  match @role {
    :picture | :whole_sound => @sign.word.sounds
    :first_sound => @sign.first_sound()
    :hint => ""
  }
}

// The value as the player types it in a lesson, such as "fish=ka".
pub fn Value.lesson(self) -> Text {
  match @role {
    :picture => "{@sign.name}=picture"
    :whole_sound | :first_sound => "{@sign.name}={@sounds()}"
    :hint => "{@sign.name}=hint"
  }
}
