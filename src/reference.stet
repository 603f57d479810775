// The pages that the player can look things up in.
import unicode
import ./conventions { Tablet, is_letter, knows, words_to_adopt, words_to_shrink, words_using }
import ./game { Game }
import ./language { Kind, Word }
import ./prose { paragraph }
import ./shapes
import ./signs { Role, Sign, Value }

pub const help = """
  A tablet is a row of signs, typed by name. After = comes a lesson for Nisaba:
    write fish               the picture: a fish
    write fish=ka star=ni    whole sounds: Kani
    write fish=k eye=i       first sounds: "ki"
    write fish=ka jar=hint   a silent last sign, for the kind of word: a debt

  She takes two new lessons on a tablet. When a use has worked in two different
  words, she adopts it, and you can leave the lesson off. When a first sound has
  worked in three, the sign becomes a letter. It then has no other value, unless
  you give one as a lesson (fish=picture brings back the picture).

    write SIGNS          write for the customer (you can leave out "write")
    practice WORD SIGNS  write any other word, to teach her
    ask                  ask her what to try
    look                 see the customer again
    signs                your signs, and how she can read them
    words                the village's language
    tablets              what is on the shelf
    read NUMBER          have her read an old tablet
    discard NUMBER       throw out a practice tablet, and what it taught her
    story SIGN           one sign's life so far
    script               your letters, and the life of each
    spell NAME           your own name, in your letters
    save NAME            keep your shelf in a new file
    save                 save to the game's file again
    quit                 leave (it asks first if your shelf isn't saved)

  A practice tablet has to stay while a later tablet or a letter needs it.

  Once the game has a file, every new tablet and every discard is saved. To
  come back to it, give the file's name when you start the program.

  """

pub fn vocabulary() -> Text {
  var page = "The words of the village, by kind:\n"
  for kind in Kind.all {
    entries = Word.all
      .filter(word => word.kind == kind)
      .map(word => if word.is_name() { word.meaning() } else { "{word.sounds}:{word.name}" })
    page.add("{kind.name}\n{paragraph(entries.join(" "), "  ")}")
  }

  page
}

// How far a use has come, such as "k (1 of 2)".
fn progress(past: [Tablet], value: Value) -> Text? {
  count = words_using(past, value).size
  label = if value.role == :hint { "hint" } else { value.sounds() }
  if value.role == :picture or count == 0 { return none }
  if not knows(past, value) { return "{label}? ({count} of {words_to_adopt})" }
  if value.role == :first_sound {
    "{label} (worn, {count} of {words_to_shrink})"
  } else {
    "{label}"
  }
}

fn sign_row(past: [Tablet], sign: Sign) -> List<Text> {
  status = if is_letter(past, sign) {
    "the letter {shapes.letter(sign)}, which says only {sign.first_sound()}"
  } else {
    borrowed = Role.all.filter_map(role => progress(past, Value { sign, role }))
    if borrowed.is_empty() { "picture" } else { "picture, {borrowed.join(", ")}" }
  }

  [sign.name, sign.word.sounds, sign.word.kind.name, status]
}

pub fn sign_list(game: Game) -> Text {
  var rows: List<List<Text>> = [
    ["SIGN", "WORD", "KIND", "SHE READS IT AS (? is still being learned)"],
  ]
  for sign in game.signs() { rows.push(sign_row(game.past(), sign)) }
  unicode.format_table(rows, [])
}
