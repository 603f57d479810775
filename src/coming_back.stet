// The proof that a game's moves are all that has to be saved. Nothing in the game calls this
// module.
import ./game { Game }
import ./session

// Whatever line is typed in any game, if it takes a move away, then those that are left make the
// very same game from a new one. Otherwise the earlier moves stay as they were. If it adds a move,
// then that move, made in a copy of the game, is accepted and gives the very same game. If it
// doesn't, the game hasn't changed. So line by line, a new game that makes the moves keeps up.
pub fn moves_keep_up(edit game: Game, line: [u8]) -> Bool {
  claim result

  var returned = copy game
  earlier = game.moves()
  _ = session.respond(edit game, line)
  moves = game.moves()
  if moves.size < earlier.size { return Game.made_by(moves) == game }
  if moves.size > earlier.size {
    returned.play(moves[earlier.size]) catch _ { return false }
  }

  returned == game and moves.first_items(earlier.size) == earlier
}
