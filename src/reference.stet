// The pages that the player can look things up in.
import ./language { Kind, Word }
import ./prose { paragraph }

pub fn vocabulary() -> Text {
  var page = "The words of the village, by kind:\n"
  for kind in Kind.all {
    entries = Word.all
      .filter(word => word.kind == kind)
      .map(word => if word.is_name() { word.meaning() } else { "{word.sounds}:{word.name}" })
    page.add("{kind.name}\n{paragraph(entries.join(" "), "  ")}")
  }

  page
}
