const fish_picture = Value { sign: :fish, role: :picture }
const fish_ka = Value { sign: :fish, role: :whole_sound }
const fish_k = Value { sign: :fish, role: :first_sound }

// A tablet for each word, which shows just that value.
fn tablets(value: Value, words: [Word]) -> List<Tablet> {
  words.map(word => Tablet { marks: [], reading: Reading { word, values: [value] } })
}

fn known_roles(past: [Tablet], sign: Sign) -> List<Role> {
  Role.all.filter(role => knows(past, Value { sign, role }))
}

test "at first she knows only the pictures" {
  expect known_roles([], each(Sign.all)) == [Role.picture]
}

test "a use is adopted in its second word, and only for that sign" {
  expect not knows(tablets(fish_ka, [:kani]), fish_ka)
  past = tablets(fish_ka, [:kani, :debt])
  expect known_roles(past, :fish) == [Role.picture, Role.whole_sound]
  expect known_roles(past, :hand) == [Role.picture]
}

test "writing one word again and again teaches nothing more" {
  past = tablets(fish_k, [:soil, :soil, :soil, :soil])
  expect not knows(past, fish_k) and not is_letter(past, :fish)
}

test "a sign shrinks in its third word, and loses its other values" {
  var past = tablets(fish_ka, [:kani, :debt, :luck]) + tablets(fish_k, [:soil, :hunger])
  expect not is_letter(past, :fish) and knows(past, fish_picture) and knows(past, fish_ka)

  past += tablets(fish_k, [:winter])
  expect is_letter(past, :fish)
  expect known_roles(past, :fish) == [Role.first_sound]
}
