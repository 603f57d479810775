// The file that a game is kept in. This is the only module that touches files.
import file_changes { Snapshot }
import io
import ./game { Game }
import ./shelf_text

// If a second window creates the file first, that one stays.
fn create_if_missing(path: Path) {
  if io.stat(path) is not none { return }
  Snapshot { bytes: none }.replace_if_unchanged(
    path,
    shelf_text.encode(Game.new()),
  ) catch io.Error { reason: :changed, .. } {}
}

pub fn open(path: Path) -> Game {
  create_if_missing(path)
  shelf_text.decode(io.read(path).utf8_lossy())
}
