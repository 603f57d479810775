expect parse("  Write FISH=ka\tstar ")
  == Command.write([Mark { sign: :fish, lesson: :whole_sound }, Mark { sign: :star }])

expect parse("fish=k star") == parse("write fish=k star")
expect as_typed(parse_marks(["fish=k", "star"])) == "fish=k star"
expect parse("") == Command.look
expect parse("write") fails :usage(_)
expect parse("write cat") fails :unknown_sign("cat")
expect parse("write =") fails :unknown_sign("")
expect parse("read 12") == Command.reread(12)
expect parse("read 99999999999999999999") fails :usage(_)
expect parse("story owl") == Command.story(:owl)
expect parse("spell Ada  Mae") == Command.spell("ada mae")
expect parse("dance") fails :unknown_command("dance")

test "a lesson can only give a sign one of its own values" {
  told = each("a", "ni", "kaa", "", "ka=k")
  expect parse("write fish={told}") fails :unknown_value(:fish, _)
}

test "every lesson reads back" {
  value = Value { sign: each(Sign.all), role: each(Role.all) }
  expect parse(value.lesson()) == Command.write([Mark { sign: value.sign, lesson: value.role }])
}

test "a word to practice goes by its meaning or its sounds" {
  expect parse("practice {each("seed", "ta")} ox") == Command.practice(:seed, [Mark { sign: :ox }])
  expect parse("practice ka fish") fails :which_word([:fish, :debt])
  expect parse("practice zzz fish") fails :unknown_word("zzz")
  expect parse("practice seed") fails :usage(_)
}
