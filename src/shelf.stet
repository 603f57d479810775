// The tablets that worked, oldest first. They are the village's records, and all that the
// apprentice learns from.
import ./apprentice { Outcome, is_fair_reading, read_aloud }
import ./conventions { Mark, Tablet }
import ./language { Word }

pub type Shelf { pub readonly tablets: List<Tablet> = [] }
  // Under the conventions of its own day, each tablet reads as it did when it was written.
  claim every at, tablet in @tablets {
    read_aloud(@tablets[..at], tablet.marks) == :understood(tablet.reading)
  }
  // The values on record were allowed on that day, and they sound out the word, or picture it.
  claim every at, tablet in @tablets {
    is_fair_reading(@tablets[..at], tablet.marks, tablet.reading)
  }
  // No tablet is ever changed or taken away. A discard fills a new shelf with the others.
  claim every method {
    @tablets.size >= (old @tablets).size and @tablets[..(old @tablets).size] == old @tablets
  }

pub fn Shelf.new() -> Shelf { Shelf {} }

// Shelves the tablet if the apprentice reads it as it was meant, and returns whether she did.
pub fn Shelf.keep(edit self, marks: [Mark], meant: Word) -> Bool {
  claim result
    == (read_aloud(old @tablets, marks) is :understood(reading) and reading.word == meant)
  claim @tablets.size == (old @tablets).size + if result { 1 } else { 0 }
  claim if result {
    @tablets.last() is some(tablet) and tablet.marks == marks and tablet.reading.word == meant
  }

  :understood(reading) = read_aloud(@tablets, marks) else return false
  if reading.word != meant { return false }
  @tablets.push(Tablet { marks: copy marks, reading })
  true
}

// Reads an old tablet afresh, under the conventions of the day that it was written.
pub fn Shelf.read_as_then(self, at: Int) -> Outcome {
  require 0 <= at < @tablets.size
  claim result == :understood(@tablets[at].reading)

  read_aloud(@tablets[..at], @tablets[at].marks)
}

// What someone who knew only today's conventions, and none of the lessons, would make of it.
pub fn Shelf.read_as_now(self, at: Int) -> Outcome {
  require 0 <= at < @tablets.size

  read_aloud(@tablets, @tablets[at].marks.map(mark => Mark { sign: mark.sign }))
}
