// The phrases that several pages and answers share.
import ./apprentice { Outcome }
import ./game { Game }
import ./language { Word }
import ./prose { listing }

// A word with its meaning, such as `"ka" (debt)`.
pub fn glossed(word: Word) -> Text {
  if word.is_name() { "the name {word.meaning()}" } else { "\"{word.sounds}\" ({word.name})" }
}

// Why a tablet was written, such as "for the herder".
pub fn occasion(game: Game, at: Int) -> Text {
  if game.customer_of(at) is some(customer) { "for {customer.who}" } else { "in practice" }
}

// What the apprentice says on seeing a tablet.
pub fn speech(outcome: Outcome) -> Text {
  match outcome {
    :understood(reading) => {
      parts = reading.values.filter(value => value.role != :hint).map(value => value.sounds())
      slowly = if parts.size > 1 { "{parts.join("-")}... " } else { "" }
      word = reading.word
      if word.is_name() {
        "\"{slowly}{word.meaning()}!\""
      } else {
        "\"{slowly}{word.sounds}!\" ({word.name})"
      }
    }
    :torn(words) => "\"Is it {listing(words.map(word => word.meaning()), "or")}? I can't tell.\""
    :puzzled(attempt) => {
      parts = attempt.map(value => match value.role {
        :picture => "a picture of the {value.sign.name}"
        :whole_sound | :first_sound => "{value.sounds()}"
        :hint => "something about {value.sign.word.kind.name}"
      })

      "\"{parts.join("... ")}... That's no word that I know.\""
    }
  }
}
