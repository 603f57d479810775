// A game as the moves that made it, which is how it's saved, and how a tablet is discarded.
part of game

// The move that put each tablet on the shelf, oldest first.
pub fn Game.moves(self) -> List<Move> { List.filled_by(@past().size, at => @move_of(at)) }

fn Game.move_of(self, at: Int) -> Move {
  tablet = @past()[at]
  if @customer_of(at) is none {
    :practice(tablet.reading.word, tablet.marks)
  } else {
    :write(tablet.marks)
  }
}

// The game that these moves make, as far as the first whose tablet doesn't go on the shelf.
pub fn Game.made_by(moves: [Move]) -> Game {
  claim result.moves().is_prefix_of(moves)

  var game = Game.new()
  for at, move in moves {
    invariant game.moves() == moves[..at]

    game.play(move) catch _ { break }
  }

  game
}
