import ./language

expect Role.all.map(role => Value { sign: :fish, role }.lesson())
  == ["fish=picture", "fish=ka", "fish=k", "fish=hint"]

test "a sign is named for what it shows" {
  for sign in Sign.all { expect sign.name == sign.word.name }
}

test "two pictures begin with each sound" {
  for sound in language.sounds.bytes {
    expect Sign.all.count(sign => sign.first_sound()[0] == sound) == 2
  }
}
