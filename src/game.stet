// The state of a game. The rules that change it, and the proofs about them, are in its parts.
part game/writing, game/replay, game/discarding, game/ending

import ./apprentice { read_aloud, spoken }
import ./conventions { Mark, Tablet, has_shrunk, is_known, is_letter, is_progress, knows, teaches }
import ./customers { Customer, customers, is_drawn, signs_after }
import ./language { Word, sounds }
import ./rising { is_rising, rising_lists_are_equal }
import ./shelf { Shelf }
import ./signs { Sign, Value }

pub type Game {
  pub readonly shelf: Shelf,
  receipts: List<Int>,  // Where on the shelf each served customer's tablet is.
}
  // Each served customer has a tablet of their own, which says the word that they asked for.
  claim @receipts.size <= customers.size
    and every turn, at in @receipts { is_receipt(@shelf.tablets, at, customers[turn]) }
  // Those tablets are on the shelf in the order that the customers came.
  claim is_rising(@receipts)

spec fn is_receipt(tablets: [Tablet], at: Int, customer: Customer) -> Bool {
  0 <= at < tablets.size
    and tablets[at].reading.word == customer.wants
    and if customer.needs_letters { are_letters(tablets[..at], tablets[at].marks) }
}

pub fn Game.new() -> Game { Game { shelf: Shelf.new(), receipts: [] } }

pub fn Game.past(self) -> [Tablet] { @shelf.tablets }

pub fn Game.served(self) -> Int { @receipts.size }

pub fn Game.customer(self) -> Customer? { customers.get(@served()) }

// Who asked for the tablet at this place on the shelf, unless it was practice.
pub fn Game.customer_of(self, at: Int) -> Customer? {
  claim if result is some(customer) { is_receipt(@past(), at, customer) }

  customers[try @receipts.find(at)]
}

pub fn Game.signs(self) -> List<Sign> { signs_after(@served()) }
