// The file that a game is kept in. This is the only module that touches files.
import file_changes { Snapshot }
import file_details
import io
import system
import ./game { Game }
import ./shelf_text

pub type SaveStatus =
  | saved(Game)
  // A change failed to be saved. This lasts until a save works, even if the change is undone.
  | behind

pub type ShelfFile {
  pub readonly name: Text,  // This is as the player gave it.
  pub readonly status: SaveStatus,
  path: Path,
  seen: Snapshot,  // What this sitting last read from the file, or wrote to it.
}

// Whether every change that led to this game was saved. This doesn't look at the file.
pub fn ShelfFile.has_saved(self, game: Game) -> Bool { @status is :saved(saved) and saved == game }

// If a second window creates the file first, that one stays.
fn create_if_missing(path: Path) {
  if io.stat(path) is not none { return }
  (nothing, empty_shelf) = (Snapshot { bytes: none }, shelf_text.encode(Game.new()))
  nothing.replace_if_unchanged(
    path,
    empty_shelf,
    mode: 0o666,
  ) catch io.Error { reason: :changed, .. } {}
}

pub fn open(name: Str, path: Path) -> (ShelfFile, Game) {
  // Opening writes only where there's no file.
  claim never uses files except [files.read, Snapshot.replace_if_unchanged]
  claim before Snapshot.replace_if_unchanged(expected, _, _, _) { expected.bytes is none }

  create_if_missing(path)
  bytes = io.read(path)
  game = shelf_text.decode(bytes.utf8_lossy())
  (ShelfFile { name, status: :saved(game), path, seen: Snapshot { bytes } }, game)
}

// Writes the game to a new file. Fails with `invalid` if the name isn't UTF-8 or holds U+FFFD, and
// otherwise with `exists` if anything has that name.
pub fn create(name: Str, game: Game) -> ShelfFile {
  claim never uses files except [files.read, io.save_new]
  claim if succeeds {
    result.status == :saved(game)
      and any io.save_new(_, written, _) returned _ { written == shelf_text.encode(game).bytes }
  }

  // The player types this name, and may choose any place, as they can on the command line.
  path = system.any_path(name)

  // U+FFFD is what a bad byte turns into, here or before the line reached the game.
  if system.raw_name_bytes(name).utf8_lossy().contains("\u{fffd}") { fail io.error(path, :invalid) }

  // A name that's taken is refused as that, even where nothing could have been written.
  if io.exists(path) { fail io.error(path, :exists) }
  bytes = shelf_text.encode(game).into_bytes()
  io.save_new(path, bytes)
  ShelfFile { name, status: :saved(game), path, seen: Snapshot { bytes } }
}

// Whether an ordinary file is there, with just these bytes. Reading a pipe could wait forever.
fn holds(path: Path, expected: [u8]) -> Bool {
  (file_details.open_regular_file(path).read_all(expected.size) == expected) catch _ { false }
}

// Whether the file can be read, and is still as this sitting last read or wrote it.
pub fn ShelfFile.is_intact(self) -> Bool {
  claim never uses files except [files.read]
  claim if result {
    any io.File.read_all(_, _) returned found { @seen.bytes == found }
  }

  expected = @seen.bytes else return false
  holds(@path, expected)
}

// The file that a save replaces, named as one inside its folder. Such a path never opens a pipe or
// a device, even one that turns up in the middle of the save. It follows no link either, so any
// link is followed first.
fn ordinary_target(path: Path) -> Path {
  target = file_details.resolve_link(path)
  name = target.name() else fail io.error(path, :not_file)
  folder: Path = target.parent() else "."
  folder.inside(system.decode_file_name(name.bytes)) else fail io.error(path, :invalid)
}

// Replaces the whole file in one step, unless something else has changed it.
pub fn ShelfFile.save(edit self, game: Game) {
  // It writes only over what this sitting last saw, and no change counts as saved until it has.
  claim never uses files except [files.read, Snapshot.replace_if_unchanged]
  claim before Snapshot.replace_if_unchanged(expected, _, written, _) {
    expected.bytes == (old @seen).bytes and written == shelf_text.encode(game).bytes
  }

  claim if succeeds { Snapshot.replace_if_unchanged returned _ }
  claim if succeeds or old @status == :saved(game) {
    @status == :saved(game)
  } else {
    @status == :behind
  }

  if not @has_saved(game) { @status = :behind }
  bytes = shelf_text.encode(game).into_bytes()
  @seen.replace_if_unchanged(ordinary_target(@path), bytes) catch e {
    // The last sync can fail with the new bytes already in place. They're still our own, so they
    // mustn't stop the next try.
    if e.reason != :changed and holds(@path, bytes) { @seen = Snapshot { bytes } }
    fail e
  }

  @seen = Snapshot { bytes }
  @status = :saved(game)
}
