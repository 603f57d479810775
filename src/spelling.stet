// Writes the player's own words in their letters, as the village would say them.
import text_search
import ./biography { alphabet }
import ./conventions { Tablet }
import ./drawing
import ./prose { listing, paragraph }
import ./signs { Value }

table nearest_sounds(letter: Char) -> Str {
  'a'                      => "a"
  'e' or 'i' or 'j' or 'y' => "i"
  'o' or 'u' or 'w'        => "u"
  'b' or 'f' or 'p' or 'v' => "b"
  'c' or 'g' or 'k' or 'q' => "k"
  'd' or 't' or 'þ'        => "t"
  'l' or 'r'               => "l"
  'm'                      => "m"
  'n'                      => "n"
  's' or 'z'               => "s"
  'x'                      => "ks"
  else                     => ""
}

// Accents are dropped, and so is anything that the village has no sound for, such as "h".
fn pronounce(word: Str) -> Text {
  text_search.fold(word).chars.map(letter => nearest_sounds(letter)).join("")
}

fn sounds_in(word: Str) -> List<Text> { word.chars.map(sound => "{sound}") }

pub fn spell(past: [Tablet], text: Str) -> Text {
  spoken = text.words().map(word => pronounce(word)).filter(word => not word.is_empty())
  if spoken.is_empty() {
    return "Nobody in the village can pronounce that. Try it in a to z.\n"
  }

  letters = alphabet(past)
  var tablets = "", missing = List<Text>()
  for word in spoken {
    var values = List<Value>()
    for sound in sounds_in(word) {
      match letters.first_where(sign => sign.first_sound() == sound) {
        some(sign) => values.push(Value { sign, role: :first_sound })
        none => { missing.push_unique(sound) }
      }
    }

    tablets.add(drawing.tablet(past, values))
  }

  said = "The village would say \"{spoken.join(" ")}\""
  if missing.is_empty() { return paragraph("{said}.") + tablets }
  paragraph("{said}, but you have no letter yet for {listing(missing, "or")}.")
}
