// One run of the program: a game, and the file that keeps it, if it has one.
import ./game { Game }
import ./notices { Standing, kept_in, not_saved }
import ./session
import ./shelf_file { ShelfFile }

pub type Sitting {
  pub readonly game: Game,
  file: ShelfFile? = none,
  is_warned: Bool = false,  // The last line was a quit that would have lost a change.
}

pub data Reply { text: Text, is_last: Bool = false }

pub fn Sitting.new() -> Sitting { Sitting { game: Game.new() } }

pub fn Sitting.open(name: Str, path: Path) -> Sitting {
  (file, game) = shelf_file.open(name, path)
  Sitting { game, file }
}

fn Sitting.save(edit self, name: Text?) -> Text {
  if edit @file is some(file) and (name is none or name == file.name) {
    file.save(@game) catch _ { return not_saved(file.name) }
    return kept_in(file.name)
  }

  new_name = name else return notices.name_needed
  @file = shelf_file.create(new_name, @game) catch e {
    if e.reason != :exists { return not_saved(new_name) }
    return notices.name_taken(new_name)
  }

  kept_in(new_name)
}

// Something else may have changed or removed the file, so this looks at it again. Ask only once for
// each answer, since a second look could disagree with the first.
fn Sitting.standing(self) -> Standing {
  if @file is some(file) {
    if not file.has_saved(@game) { return :unsaved }
    if file.is_intact() { return :kept(file.name) }
  }

  if @game.past().is_empty() { :nothing_to_lose } else { :unsaved }
}

spec fn has_saved_every_change(sitting: Sitting) -> Bool {
  sitting.file is some(file) and file.status == :saved(sitting.game)
}

// Every change was saved, and the file has just been found as it was.
spec fn is_kept(sitting: Sitting) -> Bool {
  has_saved_every_change(sitting) and last ShelfFile.is_intact returned true
}

// The shelf is kept, or else it's empty and no change is waiting to be saved.
spec fn is_safe_to_leave(sitting: Sitting) -> Bool {
  is_kept(sitting)
    or (sitting.game.past().is_empty()
      and (sitting.file is none or has_saved_every_change(sitting)))
}

fn Sitting.quit(edit self, was_warned: Bool) -> Reply {
  claim before kept_in(_) { is_kept(old self) }

  standing = @standing()
  if standing == :unsaved and not was_warned {
    @is_warned = true
    return Reply { text: notices.quit_warning }
  }

  Reply { text: notices.last_words(@game, standing, :quit), is_last: true }
}

// The last words at the end of the input, where there's no asking first.
pub fn Sitting.end_input(self) -> Text {
  claim before kept_in(_) { is_kept(self) }
  claim is_safe_to_leave(self)
    or result.ends_with("Your shelf wasn't saved.\nYou put down the reed.\n")

  notices.last_words(@game, @standing(), :end_of_input)
}

// Answers a line. Any change to the shelf is saved before the player can be told of it.
pub fn Sitting.respond(edit self, line: [u8]) -> Reply {
  // Once the game has a file, a change is either saved, or the answer ends by saying it isn't.
  claim if (old @file) is some(file) and @game != old @game {
    has_saved_every_change(self) or result.text.ends_with(not_saved(file.name))
  }

  // Apart from a save, a line that leaves the game alone, as a refused discard does, writes
  // nothing.
  claim never uses files except [files.read, ShelfFile.save, shelf_file.create]
  claim before ShelfFile.save(_, written) {
    written != old @game or last session.respond returned :save(_)
  }

  claim before shelf_file.create(_, _) { last session.respond returned :save(_) }

  // It takes two quits in a row to leave a change unsaved, or tablets whose file has been spoiled.
  claim if result.is_last and not old @is_warned { is_safe_to_leave(self) }
  claim if result.is_last or @is_warned { last session.respond returned :quit }

  was_warned = replace(edit @is_warned, false)
  match session.respond(edit @game, line) {
    :say(text) => Reply { text }
    :changed(text) => {
      if edit @file is some(file) {
        file.save(@game) catch _ { return Reply { text: text + not_saved(file.name) } }
      }

      Reply { text }
    }
    :save(name) => Reply { text: @save(name) }
    :quit => @quit(was_warned)
  }
}
