// Turns a typed line into a command.
import system
import ./conventions { Mark }
import ./game { Move }
import ./language { Word, words_that_sound_like }
import ./signs { Role, Sign, Value }

pub type Command =
  | play(Move)
  | ask
  | look
  | signs
  | words
  | tablets
  | reread(Int)
  | discard(Int)
  | script
  | story(Sign)
  | spell(Text)
  | save(Text?)  // The name stands for just the bytes that were typed, as an argument's text does.
  | help
  | quit

pub type Mistake =
  | unknown_command(Text)
  | unknown_sign(Text)
  | unknown_value(Sign, Text)
  | incomplete_lesson
  | unknown_word(Text)
  | which_word(List<Word>)
  | usage(Text)  // This holds an example of the command.

fn parse_sign(name: Str) -> Sign { Sign.from_name(name) else fail Mistake.unknown_sign(name) }

// A word can be given by its meaning, or by its sounds if no other word has them.
fn parse_word(typed: Str) -> Word {
  if Word.from_name(typed) is some(word) { return word }
  alike = words_that_sound_like(typed)
  match alike {
    [] => fail Mistake.unknown_word(typed)
    [word] => word
    else => fail Mistake.which_word(alike)
  }
}

fn names_sign(typed: Str) -> Bool { Sign.from_name(typed.cut('=').0) is not none }

// A lesson lacks its sign or its value. In "fish=star=ni", the next lesson is where the value goes.
fn is_incomplete(typed: Str) -> Bool {
  (_, some(told)) = typed.cut('=') else return false
  typed.split('=').any(side => side.is_empty()) or (told.has('=') and names_sign(told))
}

// Reads "fish", or a sign with a lesson, such as "fish=ka".
fn parse_mark(typed: Str) -> Mark {
  if is_incomplete(typed) { fail Mistake.incomplete_lesson }
  (name, given) = typed.cut('=')
  sign = parse_sign(name)
  told = given else return Mark { sign }
  role = Role.all.first_where(role => Value { sign, role }.lesson() == typed)
    else fail Mistake.unknown_value(sign, told)
  Mark { sign, lesson: role }
}

pub fn parse_marks(typed: [Str]) -> List<Mark> { typed.map(word => parse_mark(word)) }

// The marks as the player would type them.
pub fn as_typed(marks: [Mark]) -> Text {
  marks
    .map(mark => match mark.lesson {
      some(role) => Value { sign: mark.sign, role }.lesson()
      none => "{mark.sign.name}"
    })
    .join(" ")
}

// The line that the player would type to make this move.
pub fn as_line(move: Move) -> Text {
  match move {
    :write(marks) => "write {as_typed(marks)}"
    :practice(word, marks) => "practice {word.name} {as_typed(marks)}"
  }
}

// Reads the commands that can have a lesson in them, and returns none for any other line. The
// spaces around each `=` are dropped first, so that they can't make a difference.
fn parse_with_lessons(line: Str) -> Command? {
  closed_up = line.split('=').map(side => side.trim()).join("=")
  typed = closed_up.words().list()
  match typed {
    // With no sign before it, an `=` has joined on to the command, or to the word to practice.
    [first, ..] if first.cut('=') is ("write" | "practice" | "story", some(_)) => {
      fail Mistake.incomplete_lesson
    }
    ["practice", word, ..] if is_incomplete(word) or (word.has('=') and not names_sign(word)) => {
      fail Mistake.incomplete_lesson
    }
    ["write"] => fail Mistake.usage("write fish=ka star=ni")
    ["write", ..] => :play(:write(parse_marks(typed[1..])))
    ["practice", word, _, ..] => :play(:practice(parse_word(word), parse_marks(typed[2..])))
    ["practice", ..] => fail Mistake.usage("practice seed jar=t ox=a")
    ["story", mark] => :story(parse_mark(mark).sign)
    ["story", ..] => fail Mistake.usage("story fish")
    [first, ..] if names_sign(first) => :play(:write(parse_marks(typed)))
    else => none
  }
}

pub fn parse(line: [u8]) -> Command {
  lowered = line.utf8_lossy().lower_ascii()
  typed = lowered.words().list()
  match typed {
    [] | ["look"] => :look
    ["ask"] | ["hint"] => :ask
    ["signs"] => :signs
    ["words"] => :words
    ["tablets"] => :tablets
    ["read", digits] if digits.to_int() is some(number) => :reread(number)
    ["read", ..] => fail Mistake.usage("read 2")
    ["discard", digits] if digits.to_int() is some(number) => :discard(number)
    ["discard", ..] => fail Mistake.usage("discard 2")
    ["script"] => :script
    ["spell"] => fail Mistake.usage("spell Ada")
    ["spell", ..] => :spell(typed[1..].join(" "))
    ["save"] => :save(none)
    ["save", ..] => :save(system.decode_file_name(line.trim()["save".size..].trim()))
    ["help", ..] | ["?"] => :help
    ["quit"] | ["exit"] => :quit
    else => parse_with_lessons(lowered) else fail Mistake.unknown_command(typed.join(" "))
  }
}
