// One run of the program: a game, and the file that keeps it, if it has one.
import printf
import ./game { Game }
import ./session
import ./shelf_file { ShelfFile }

pub type Sitting {
  pub readonly game: Game,
  file: ShelfFile? = none,
  is_warned: Bool = false,  // The last line was a quit that would have lost a change.
}

pub data Reply { text: Text, is_last: Bool = false }

pub fn Sitting.new() -> Sitting { Sitting { game: Game.new() } }

pub fn Sitting.open(name: Str, path: Path) -> Sitting {
  (file, game) = shelf_file.open(name, path)
  Sitting { game, file }
}

// A sentence that names a file isn't wrapped, since that could break the name or change its spaces.
fn unwrapped(sentence: Str) -> Text { "{printf.replace_control_chars(sentence)}\n" }

fn not_saved(name: Str) -> Text {
  unwrapped("Your shelf couldn't be saved to {name}. Type save and another name.")
}

fn kept_in(name: Str) -> Text { unwrapped("Your shelf is kept in {name}.") }

fn Sitting.save(edit self, name: Text?) -> Text {
  if edit @file is some(file) and (name is none or name == file.name) {
    file.save(@game) catch _ { return not_saved(file.name) }
    return kept_in(file.name)
  }

  new_name = name else return "Type it like this: save my-shelf\n"
  @file = shelf_file.create(new_name, @game) catch e {
    if e.reason != :exists { return not_saved(new_name) }
    return unwrapped("There's already a file called {new_name}. Choose another name.")
  }

  kept_in(new_name)
}

// The last words of the sitting, or none if the shelf is unsaved. Something else may have changed
// or removed the file, so this looks at it again, and that one look decides.
fn Sitting.safe_goodbye(self) -> Text? {
  claim before kept_in(_) { @file?.saved == @game and ShelfFile.is_intact returned true }

  if @file is some(file) {
    if file.saved != @game { return none }
    if file.is_intact() { return session.leave(@game, kept_in(file.name)) }
  }

  if @game.past().is_empty() { session.leave(@game) } else { none }
}

// The last words at the end of the input, where there's no asking first.
pub fn Sitting.leave(self) -> Text {
  // I'm told that my shelf wasn't saved, unless there's nothing to lose or its file is as it was.
  claim result.ends_with("Your shelf wasn't saved.\nYou put down the reed.\n")
    or ((if @file is some(file) { file.saved == @game } else { @game.past().is_empty() })
      and (@game.past().is_empty() or last ShelfFile.is_intact returned true))

  @safe_goodbye() else session.leave(@game, "Your shelf wasn't saved.\n")
}

// Answers a line. Any change to the shelf is saved before the player can be told of it.
pub fn Sitting.respond(edit self, line: [u8]) -> Reply {
  // Once the game has a file, a change is either saved, or the answer ends by saying it isn't.
  claim if (old @file) is some(file) and @game != old @game {
    @file?.saved == @game or result.text.ends_with(not_saved(file.name))
  }

  // Apart from a save, a line that leaves the game alone, as a refused discard does, writes
  // nothing.
  claim never uses files except [files.read, ShelfFile.save, shelf_file.create]
  claim before ShelfFile.save(_, written) {
    written != old @game or last session.respond returned :save(_)
  }

  claim before shelf_file.create(_, _) { last session.respond returned :save(_) }

  // It takes two quits in a row to leave a change unsaved, or tablets whose file has been spoiled.
  claim if result.is_last and not old @is_warned {
    if @file is some(file) { file.saved == @game } else { @game.past().is_empty() }
  }

  claim if result.is_last and not old @is_warned and not @game.past().is_empty() {
    ShelfFile.is_intact returned true
  }

  claim if result.is_last or @is_warned { last session.respond returned :quit }

  was_warned = replace(edit @is_warned, false)
  match session.respond(edit @game, line) {
    :say(text) => Reply { text }
    :changed(text) => {
      if edit @file is some(file) {
        file.save(@game) catch _ { return Reply { text: text + not_saved(file.name) } }
      }

      Reply { text }
    }
    :save(name) => Reply { text: @save(name) }
    :quit => {
      if @safe_goodbye() is some(text) { return Reply { text, is_last: true } }
      if was_warned { return Reply { text: session.leave(@game), is_last: true } }
      @is_warned = true
      Reply { text: "Your shelf isn't saved. Type save and a name, or quit again to leave.\n" }
    }
  }
}
