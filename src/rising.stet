// For proofs about lists of places, each of which is greater than the one before.

pub spec fn is_rising(places: [Int]) -> Bool {
  every i in 0..places.size {
    every j in 0..i { places[j] < places[i] }
  }
}

pub proof fn rising_lists_are_equal(a: [Int], b: [Int]) {
  require is_rising(a) and is_rising(b)
  require every place in a { b.has(place) }
  require every place in b { a.has(place) }
  claim a == b

  if a.size > 0 and b.size > 0 { rising_lists_are_equal(a[..a.size - 1], b[..b.size - 1]) }
}
