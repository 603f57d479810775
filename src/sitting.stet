// One run of the program: a game, and the file that keeps it, if it has one.
import printf
import ./game { Game }
import ./session { Reply }
import ./shelf_file { ShelfFile }

pub type Sitting { pub readonly game: Game, file: ShelfFile? = none }

pub fn Sitting.new() -> Sitting { Sitting { game: Game.new() } }

pub fn Sitting.open(name: Str, path: Path) -> Sitting {
  (file, game) = shelf_file.open(name, path)
  Sitting { game, file }
}

// A sentence that names a file isn't wrapped, since that could break the name or change its spaces.
fn unwrapped(sentence: Str) -> Text { "{printf.replace_control_chars(sentence)}\n" }

fn not_saved(name: Str) -> Text {
  unwrapped("Your shelf couldn't be saved to {name}. Type save and another name.")
}

// Answers a line. Any tablet that it shelves is saved before the player can be told of it.
pub fn Sitting.respond(edit self, line: Str) -> Reply {
  shelved = @game.past().size
  var reply = session.respond(edit @game, line)
  if @game.past().size > shelved and edit @file is some(file) {
    file.save(@game) catch _ { reply.text.add(not_saved(file.name)) }
  }

  reply
}
