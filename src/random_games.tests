// Types random games into the session, and compares what it prints with the model's diary.
import random
import ./commands { as_typed }
import ./conventions { Mark }
import ./customers { customers }
import ./expected { heading }
import ./game { Game, Move }
import ./helpers { answer_to, on_one_line, random_spelling, suggested_line }
import ./language { Word }
import ./model { Model, Verdict }
import ./model_pages
import ./shelf_text
import ./signs { Role, Sign }

// The words of a page, without the top and bottom edges of its tablets.
fn content(page: Str) -> Text {
  rows = page.lines().filter(row => not row.starts_with("  .--") and not row.starts_with("  '--"))
  on_one_line(rows.join(" "))
}

// Mostly a fair try at the word, but at times with a lesson missing, or a sign that doesn't belong.
fn attempt(edit rng: random.Rng, model: Model, word: Word) -> List<Mark> {
  signs: List<Sign> = match rng.below(12) {
    0 => Sign.all
    1..=4 => model.letters + model.drawn.filter(_ => rng.below(4) == 0)
    else => model.drawn
  }

  spelling = random_spelling(edit rng, word, signs) else []
  var marks = spelling.map(value => {
    is_taught = model.knows(value.sign, value.role) == (rng.below(12) == 0)
    Mark { sign: value.sign, lesson: if is_taught { value.role } else { none } }
  })

  if marks.is_empty() or rng.below(12) == 0 {
    marks.push(Mark {
      sign: model.drawn[rng.below(model.drawn.size)],
      lesson: Role.all.get(rng.below(5)),
    })
  }

  marks
}

fn random_line(edit rng: random.Rng, edit game: Game, model: Model, practice_in_ten: Int) -> Text {
  if rng.below(10) < practice_in_ten or model.served == customers.size {
    word = Word.all[rng.below(Word.all.size)]
    return "practice {word.name} {as_typed(attempt(edit rng, model, word))}"
  }

  if rng.below(3) == 0 { return suggested_line(edit game) }
  "write {as_typed(attempt(edit rng, model, customers[model.served].wants))}"
}

fn expect_same_turn(edit game: Game, edit model: Model, line: Str) {
  served = model.served
  (scene, verdict) = match commands.parse(line) {
    :play(:write(marks)) => (model_pages.scene(model, marks), model.serve(marks))
    :play(:practice(word, marks)) => (model_pages.scene(model, marks), model.practice(marks, word))
    else => panic("only tablets are typed here")
  }

  text = content(answer_to(edit game, line))
  expect text.starts_with(on_one_line(scene)) == (verdict is :misread | :nothing_new | :shelved)
  expect text.contains(match verdict {
    :not_drawn => "You haven't learned to draw"
    :too_many_lessons => "are all new to me"
    :not_letters => "has to be in letters alone"
    :misread => "You smooth the clay over."
    :nothing_new => "it teaches her nothing new"
    :shelved => "It goes on the shelf as tablet {model.shelf.size}."
  })

  expect game.served() == model.served
  expect game.past().map(tablet => tablet.reading) == model.shelf.map(entry => entry.reading)
  news = if verdict == :shelved { model_pages.news(model) } else { List<Text>() }
  expect news.all(note => text.contains(on_one_line(note)))
  expect news.size
    == ["She notices", "She adopts", "has worn down into"].sum(cue => text.count(cue))
  if served < model.served {
    gifts = customers[served].new_signs.map(sign => "{sign.name} \"{sign.word.sounds}\"")
    expect text.contains("You can now draw:") == not gifts.is_empty()
    expect text.contains(gifts.join(" "))
  }

  if served < model.served == customers.size {
    expect text.contains(on_one_line(model_pages.script_page(model)))
    expect not text.contains("no letter yet")
  }

  if served < model.served < customers.size {
    expect text.contains("Customer {model.served + 1} of 21: {customers[model.served].who} ---")
  }
}

fn expect_page(edit game: Game, line: Str, expected: Str) {
  expect content(answer_to(edit game, line)) == on_one_line(expected)
}

fn expect_same_pages(edit game: Game, model: Model) {
  before = copy game
  expect_page(edit game, "tablets", model_pages.catalog_page(model))
  expect_page(edit game, "signs", model_pages.signs_page(model))
  expect_page(edit game, "script", model_pages.script_page(model))
  expect_page(edit game, "quit", model_pages.parting_page(model))
  for sign in model.drawn {
    expect_page(edit game, "story {sign.name}", model_pages.story_page(model, sign))
  }

  for number in 1..=model.shelf.size {
    expect_page(edit game, "read {number}", model_pages.tablet_page(model, number))
  }

  if customers.get(model.served) is some(customer) {
    ending = "{model_pages.palette_page(model)} {customer.tip else ""} {model_pages.example(model)}"
    expect on_one_line(answer_to(edit game, "look")).ends_with(". {on_one_line(ending)}")
  }

  expect game == before
}

test "a random game goes as the model says, and its pages tell what happened" {
  set_time_limit(120s)
  var game = Game.new(), model = Model {}, rng = random.new(each(0..12))
  practice_in_ten = each(1, 5, 8)
  expect_same_pages(edit game, model)
  while model.served < customers.size {
    line = random_line(edit rng, edit game, model, practice_in_ten)
    expect_same_turn(edit game, edit model, line)
    if rng.below(20) == 0 { expect_same_pages(edit game, model) }
  }

  // Practice goes on after the last customer has left.
  for _ in 0..20 {
    line = random_line(edit rng, edit game, model, practice_in_ten)
    expect_same_turn(edit game, edit model, line)
  }

  expect_same_pages(edit game, model)
}

test "a random game's text has the lines that were shelved, and gives the same game back" {
  set_time_limit(120s)
  var game = Game.new(), model = Model {}, rng = random.new(each(0..6))
  var text: Text = heading, turns_after_ending = 0
  practice_in_ten = each(1, 8)
  while turns_after_ending < 40 {
    shelved = model.shelf.size
    line = random_line(edit rng, edit game, model, practice_in_ten)
    expect_same_turn(edit game, edit model, line)
    if model.shelf.size > shelved {
      text.add("{line.trim()}\n")
      expect shelf_text.encode(game) == text
      expect shelf_text.decode(text) == game
    } else {
      expect shelf_text.decode(text + line) fails shelf_text.BadLine { .. }
    }

    if model.served == customers.size { turns_after_ending += 1 }
  }
}

test "the example under a request serves the customer, whatever was practiced first" {
  set_time_limit(120s)
  var game = Game.new(), model = Model {}, rng = random.new(each(0..8))
  while customers[model.served..].any(customer => not customer.example.is_empty()) {
    served = model.served
    for _ in 0..500 {
      line = random_line(edit rng, edit game, model, practice_in_ten: 10)
      expect_same_turn(edit game, edit model, line)
    }

    if answer_to(edit game, "look").lines().first_where(row => row.starts_with("  write "))
        is some(example) {
      expect_same_turn(edit game, edit model, example)
      expect model.served == served + 1
    }

    while model.served == served {
      line = random_line(edit rng, edit game, model, practice_in_ten: 0)
      expect_same_turn(edit game, edit model, line)
    }

    expect_same_pages(edit game, model)
  }
}

// Returns whether the tablet was discarded.
fn expect_same_discard(edit game: Game, edit model: Model, number: Int) -> Bool {
  before = copy game
  obstacle = model.discard(number)
  stays = "so it stays on the shelf.\n"
  expect answer_to(edit game, "discard {number}") == match obstacle {
    none => "You soak tablet {number} and reuse the clay.\n"
    some(:customer) => "Tablet {number} is a customer's record, {stays}"
    some(:later_tablet(later)) => "Tablet {number} taught Nisaba what tablet {later} needs, {stays}"
    some(:letter(sign)) => "Tablet {number} helped make the {sign.name} a letter, {stays}"
  }

  if obstacle is not none {
    expect game == before
    return false
  }

  var lines = shelf_text.encode(before).lines().map(line => "{line}\n")
  _ = lines.remove(number)
  expect shelf_text.encode(game) == lines.join("") and shelf_text.decode(lines.join("")) == game
  expect game.customer() == before.customer()
  true
}

test "a random game with discards goes as the model says, and its text still gives it back" {
  set_time_limit(120s)
  var game = Game.new(), model = Model {}, rng = random.new(each(0..6))
  var discarded = 0, turns_after_ending = 0
  practice_in_ten = each(5, 8)
  while turns_after_ending < 40 {
    line = random_line(edit rng, edit game, model, practice_in_ten)
    expect_same_turn(edit game, edit model, line)
    if not model.shelf.is_empty() and rng.below(4) == 0 {
      number = 1 + rng.below(model.shelf.size)
      if expect_same_discard(edit game, edit model, number) {
        discarded += 1
        if discarded % 4 == 1 { expect_same_pages(edit game, model) }
      }
    }

    if model.served == customers.size { turns_after_ending += 1 }
  }

  for number in reverse 1..=model.shelf.size {
    _ = expect_same_discard(edit game, edit model, number)
  }

  expect discarded > 0
  expect_same_pages(edit game, model)
}
