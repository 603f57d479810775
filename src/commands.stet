// Turns a typed line into a command.
import ./conventions { Mark }
import ./signs { Role, Sign, Value }

pub type Command = write(List<Mark>) | look | signs | words | help | quit

pub type Mistake =
  | unknown_command(Text)
  | unknown_sign(Text)
  | unknown_value(Sign, Text)
  | usage(Text)  // This holds an example of the command.

fn parse_sign(name: Str) -> Sign { Sign.from_name(name) else fail Mistake.unknown_sign(name) }

// Reads "fish", or a sign with a lesson, such as "fish=ka".
fn parse_mark(typed: Str) -> Mark {
  (name, given) = typed.cut('=')
  sign = parse_sign(name)
  told = given else return Mark { sign }
  role = Role.all.first_where(role => Value { sign, role }.lesson() == typed)
    else fail Mistake.unknown_value(sign, told)
  Mark { sign, lesson: role }
}

pub fn parse_marks(typed: [Str]) -> List<Mark> { typed.map(word => parse_mark(word)) }

pub fn parse(line: Str) -> Command {
  lowered = line.lower_ascii()
  typed = lowered.words().list()
  match typed {
    [] | ["look"] => :look
    ["write"] => fail Mistake.usage("write fish=ka star=ni")
    ["write", ..] => :write(parse_marks(typed[1..]))
    ["signs"] => :signs
    ["words"] => :words
    ["help", ..] | ["?"] => :help
    ["quit"] | ["exit"] => :quit
    [first, ..] if Sign.from_name(first.cut('=').0) is not none => :write(parse_marks(typed))
    else => fail Mistake.unknown_command(typed.join(" "))
  }
}
