import ../helpers { game_after, marks, walkthrough }
import ../language

test "the walkthrough serves everyone, and leaves a letter for each sound" {
  var game = game_after(walkthrough().size)
  expect game.customer() is none and game.signs() == Sign.all
  letters = Sign.all.filter(sign => is_letter(game.past(), sign))
  expect letters.map(sign => sign.first_sound()).join("") == language.sounds
  expect game.serve(marks("ox")) fails :refused(:no_customer)
}

test "a customer waits until the tablet says their word" {
  var game = game_after(1)
  expect game.serve(marks("fish star")) fails Setback.misread(:kani)
  expect game.serve(marks("woman=ma star=ni")) fails Setback.misread(:kani)
  expect game == game_after(1)
}

test "a sign can't be used before it's drawn" {
  var game = Game.new()
  expect game.signs() == [Sign.ox, Sign.fish, Sign.woman, Sign.star, Sign.jar]
  expect game.serve(marks("boat")) fails :refused(:not_drawn_yet(:boat))
}

test "each sign can be used from the customer after the one who brings it" {
  for served, customer in customers {
    for sign in customer.new_signs {
      var before = game_after(served), after = game_after(served + 1)
      expect before.practice([Mark { sign }], sign.word) fails Setback.refused(:not_drawn_yet(sign))
      expect after.practice([Mark { sign }], sign.word) fails :nothing_new
    }
  }
}

test "she takes two new lessons on a tablet" {
  var game = game_after(1)
  expect game.serve(marks("fish=ka star=ni man=hint")) fails :refused(:too_many_lessons(_))
}

test "a lesson that's repeated, or already known, isn't new" {
  expect new_lessons(game_after(3).past(), marks("star=ni ox=a jar=t ox=a")).size == 2
}

test "the last customers take nothing but letters" {
  var game = game_after(20)
  expect game.serve(marks("star eye barley ox house ox")) fails :refused(:not_a_letter(:star))
  expect game.serve(marks("snake eye barley ox house ox=alu")) fails :refused(:old_value(Value {
    sign: :ox,
    role: :whole_sound,
  }))

  expect game.serve(marks("snake=n eye barley ox house ox")) succeeds
}

test "practice teaches her, and serves nobody" {
  var game = game_after(1)
  expect game.practice(marks("fish=ka star=ni"), :kani) succeeds
  expect game.practice(marks("star=ni fish=ka"), :sneeze) succeeds
  expect game.served() == 1
  expect game.serve(marks("fish star")) succeeds
}

test "practice that's wrong or teaches nothing isn't kept" {
  var game = game_after(2)
  expect game.practice(marks("star=ni fish=ka"), :goat) fails :misread(:goat)
  expect game.practice(marks("fish=ka"), :debt) fails :misread(:debt)
  expect game.practice(marks("fish=ka star=ni"), :kani) fails :nothing_new
  expect game.practice(marks("ox"), :ox) fails :nothing_new
  expect game.practice(marks("jar=t ox=a woman=m"), :seed) fails :refused(:too_many_lessons(_))
  expect game == game_after(2)
}
