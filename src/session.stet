// Carries out each line that the player types. The words of the answer come from narration.stet if
// something happened, from explanations.stet if nothing could, or else from the page's own module.
import ./advice
import ./archive
import ./biography
import ./commands { Command }
import ./explanations
import ./game { Game, Move, Refusal, drops_practice }
import ./narration
import ./reference
import ./spelling

// What comes of a line. Saving and leaving depend on the game's file, so they're left to the
// caller.
pub type Response =
  | say(Text)
  | changed(Text)  // A tablet was shelved or discarded, so there's something to save.
  | save(Text?)
  | quit

data NoSuchTablet { number: Int }

fn play(edit game: Game, move: Move) -> Response {
  game.play(move) catch setback {
    return :say(explanations.unshelved(game, move.marks(), setback))
  }

  :changed(narration.shelving(game))
}

// Where on the shelf the tablet is that the player knows by this number.
fn place_of(game: Game, number: Int) -> Int {
  if not (1 <= number <= game.past().size) { fail NoSuchTablet { number } }
  number - 1
}

fn discard(edit game: Game, at: Int) -> Response {
  game.discard(at) catch reason { return :say(explanations.tablet_stays(at, reason)) }
  :changed(narration.discarding(at))
}

fn ask(game: Game) -> Text {
  claim succeeds == (game.customer() is not none)
  claim never panics except ["deep recursion"]

  narration.suggestion(advice.advise(game) else fail Refusal.no_customer)
}

fn carry_out(edit game: Game, command: Command) -> Response {
  :say(match command {
    :play(move) => return play(edit game, move)
    :ask => ask(game)
    :look => narration.look(game)
    :signs => reference.sign_list(game)
    :words => reference.vocabulary()
    :tablets => archive.catalog(game)
    :reread(number) => archive.reread(game, place_of(game, number))
    :discard(number) => return discard(edit game, place_of(game, number))
    :script => biography.script(game)
    :story(sign) => {
      if not game.signs().has(sign) { fail Refusal.not_drawn_yet(sign) }
      biography.story(game, sign)
    }
    :spell(text) => spelling.spell(game.past(), text)
    :help => reference.help
    :save(name) => return :save(name)
    :quit => return :quit
  })
}

pub fn respond(edit game: Game, line: [u8]) -> Response {
  claim (result is :changed(_)) == (game != old game)

  // Unless the line is a discard, the old tablets stay as they were, and at most one is added.
  claim if commands.parse(line) returns :discard(number) {
    result is :say(_) | :changed(_)
      and (game == old game or drops_practice(old game, game, number - 1))
  } else {
    (old game).past().is_prefix_of(game.past())
      and (game == old game or game.past().size == (old game).past().size + 1)
  }

  command = commands.parse(line) catch mistake { return :say(explanations.slip(mistake)) }

  carry_out(edit game, command) catch e {
    :say(match e {
      Refusal(reason) => explanations.refusal(reason)
      NoSuchTablet(missing) => explanations.no_such_tablet(missing.number)
    })
  }
}
