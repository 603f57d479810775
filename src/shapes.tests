import unicode
import ./helpers { past_using }

test "each stage of a sign is a neat box, narrower than the last" {
  sign = each(Sign.all)
  expect picture(sign).all(row => row.size == 5) and worn(sign).all(row => row.size == 3)
  expect unicode.display_width(letter(sign)) == 1
}

test "no two letters look alike" {
  for sign in Sign.all {
    expect Sign.all.count(other => letter(other) == letter(sign)) == 1
  }
}

test "only use for its first sound wears a sign down" {
  expect shape_after(past_using("fish=ka fish=hint", 5), :fish) == picture(:fish)
  expect shape_after(past_using("fish=k", 1), :fish) == picture(:fish)
  expect shape_after(past_using("fish=k", 2), :fish) == worn(:fish)
  expect shape_after(past_using("fish=k", 3), :fish) == letter_shape(:fish)
}
