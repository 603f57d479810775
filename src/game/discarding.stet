// The rules for taking a practice tablet off the shelf.
part of game

// Why a tablet can't be discarded.
pub type ReasonToKeep =
  | customers_record
  | needed_by(Int)  // The tablet at this place wouldn't have been shelved, or not as it was read.
  | made_letter(Sign)

// Where a tablet is once another has been taken off the shelf.
fn moved_down(place: Int, gap: Int) -> Int {
  if place > gap { place - 1 } else { place }
}

// Just the practice tablet at this place has gone. Each other has the same marks, reading and
// customer as it had, the same customer is waiting, and every letter is still a letter.
pub spec fn drops_practice(before: Game, after: Game, at: Int) -> Bool {
  past = before.shelf.tablets
  0 <= at < past.size
    and before.customer_of(at) is none
    and after.shelf.tablets == past[..at] + past[at + 1..]
    and (every place in 0..past.size - 1 {
      after.customer_of(place) == before.customer_of(if place < at { place } else { place + 1 })
    })
    and after.served() == before.served()
    and every sign: Sign {
      if has_shrunk(past, sign) { has_shrunk(after.shelf.tablets, sign) }
    }
}

spec fn is_true_reason_to_keep(reason: ReasonToKeep, game: Game, at: Int) -> Bool {
  (past, moves) = (game.past(), game.moves())
  0 <= at < past.size and match reason {
    :customers_record => game.customer_of(at) is not none
    :needed_by(place) => 0 <= place < past.size
      and place != at
      and Game.made_by(moves[..at] + moves[at + 1..]).past().get(moved_down(place, at))
        != past[place]
    :made_letter(sign) =>
      has_shrunk(past, sign) and not has_shrunk(past[..at] + past[at + 1..], sign)
  }
}

// Takes a practice tablet off the shelf. The others are written again without it, just as they will
// be when the game's file is next opened, and each has to come out as it did the first time.
pub fn Game.discard(edit self, at: Int) {
  require 0 <= at < @past().size
  claim if fails { self == old self }
  claim if fails ReasonToKeep(reason) { is_true_reason_to_keep(reason, old self, at) }
  claim if succeeds { drops_practice(old self, self, at) }

  // The other moves are all that's left, and they make this very game from a new one.
  claim if succeeds {
    @moves() == (old self).moves()[..at] + (old self).moves()[at + 1..]
      and Game.made_by(@moves()) == self
  }

  if @customer_of(at) is not none { fail ReasonToKeep.customers_record }
  moves = @moves()
  rest = Game.made_by(moves[..at] + moves[at + 1..])
  for place, tablet in @past() {
    invariant every done in 0..place {
      if done != at { rest.past().get(moved_down(done, at)) == @past()[done] }
    }

    if place != at and rest.past().get(moved_down(place, at)) != tablet {
      fail ReasonToKeep.needed_by(place)
    }
  }

  for sign in Sign.all {
    if is_letter(@past(), sign) and not is_letter(rest.past(), sign) {
      fail ReasonToKeep.made_letter(sign)
    }
  }

  proof same_moves_serve_the_same_customers(self, rest, at)
  self = rest
}

proof fn same_moves_serve_the_same_customers(before: Game, after: Game, at: Int) {
  require 0 <= at < before.past().size and before.customer_of(at) is none
  require after.moves() == before.moves()[..at] + before.moves()[at + 1..]
  claim after.receipts == before.receipts.map(place => moved_down(place, at))

  moved = before.receipts.map(place => moved_down(place, at))
  prove every place in 0..before.past().size {
    before.receipts.has(place) == (before.moves()[place] is :write(_))
  }

  prove every place in 0..after.past().size {
    after.receipts.has(place) == (after.moves()[place] is :write(_))
  }

  prove every place in before.receipts { after.receipts.has(moved_down(place, at)) }
  prove every place in after.receipts {
    before.receipts.has(if place < at { place } else { place + 1 })
  }

  rising_lists_are_equal(after.receipts, moved)
}
