import ./conventions { is_letter }
import ./helpers { marks }

test "a tablet that isn't read as it was meant isn't kept" {
  var shelf = Shelf.new()
  expect not shelf.keep(marks("fish star"), :kani)
  expect not shelf.keep(marks("fish=ka"), :debt)
  expect not shelf.keep(marks("star=ni fish=ka"), :kani)
  expect shelf.tablets.is_empty()
}

test "old tablets outlive the values that they were written with" {
  var shelf = Shelf.new()
  expect shelf.keep(marks("fish"), :fish)
  expect shelf.keep(marks("fish=ka star=ni"), :kani)
  expect shelf.keep(marks("fish=ka jar=hint"), :debt)
  expect shelf.keep(marks("star=ni fish"), :sneeze)
  expect shelf.read_as_now(3) == shelf.read_as_then(3)

  expect shelf.keep(marks("fish=k eye=i"), :soil)
  expect shelf.keep(marks("owl=u fish=k"), :hunger)
  expect shelf.keep(marks("fish tree=l moon=um"), :winter)
  expect is_letter(shelf.tablets, :fish)

  for at, word in [Word.fish, Word.kani, Word.debt, Word.sneeze] {
    expect shelf.read_as_then(at) is :understood(reading) and reading.word == word
    expect shelf.read_as_now(at) is :puzzled(_)
  }
}
