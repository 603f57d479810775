// Turns a typed line into a command.
import ./conventions { Mark }
import ./language { Word, words_that_sound_like }
import ./signs { Role, Sign, Value }

pub type Command =
  | write(List<Mark>)
  | practice(Word, List<Mark>)
  | ask
  | look
  | signs
  | words
  | tablets
  | reread(Int)
  | script
  | story(Sign)
  | spell(Text)
  | help
  | quit

pub type Mistake =
  | unknown_command(Text)
  | unknown_sign(Text)
  | unknown_value(Sign, Text)
  | unknown_word(Text)
  | which_word(List<Word>)
  | usage(Text)  // This holds an example of the command.

fn parse_sign(name: Str) -> Sign { Sign.from_name(name) else fail Mistake.unknown_sign(name) }

// A word can be given by its meaning, or by its sounds if no other word has them.
fn parse_word(typed: Str) -> Word {
  if Word.from_name(typed) is some(word) { return word }
  alike = words_that_sound_like(typed)
  match alike {
    [] => fail Mistake.unknown_word(typed)
    [word] => word
    else => fail Mistake.which_word(alike)
  }
}

// Reads "fish", or a sign with a lesson, such as "fish=ka".
fn parse_mark(typed: Str) -> Mark {
  (name, given) = typed.cut('=')
  sign = parse_sign(name)
  told = given else return Mark { sign }
  role = Role.all.first_where(role => Value { sign, role }.lesson() == typed)
    else fail Mistake.unknown_value(sign, told)
  Mark { sign, lesson: role }
}

pub fn parse_marks(typed: [Str]) -> List<Mark> { typed.map(word => parse_mark(word)) }

// The marks as the player would type them.
pub fn as_typed(marks: [Mark]) -> Text {
  marks
    .map(mark => match mark.lesson {
      some(role) => Value { sign: mark.sign, role }.lesson()
      none => "{mark.sign.name}"
    })
    .join(" ")
}

pub fn parse(line: Str) -> Command {
  lowered = line.lower_ascii()
  typed = lowered.words().list()
  match typed {
    [] | ["look"] => :look
    ["write"] => fail Mistake.usage("write fish=ka star=ni")
    ["write", ..] => :write(parse_marks(typed[1..]))
    ["practice", word, _, ..] => :practice(parse_word(word), parse_marks(typed[2..]))
    ["practice", ..] => fail Mistake.usage("practice seed jar=t ox=a")
    ["ask"] | ["hint"] => :ask
    ["signs"] => :signs
    ["words"] => :words
    ["tablets"] => :tablets
    ["read", digits] if digits.to_int() is some(number) => :reread(number)
    ["read", ..] => fail Mistake.usage("read 2")
    ["script"] => :script
    ["story", mark] => :story(parse_mark(mark).sign)
    ["story", ..] => fail Mistake.usage("story fish")
    ["spell"] => fail Mistake.usage("spell Ada")
    ["spell", ..] => :spell(typed[1..].join(" "))
    ["help", ..] | ["?"] => :help
    ["quit"] | ["exit"] => :quit
    [first, ..] if Sign.from_name(first.cut('=').0) is not none => :write(parse_marks(typed))
    else => fail Mistake.unknown_command(typed.join(" "))
  }
}
