// Play that the tests of saving, leaving and crashes share.
import server/scenarios { run_command }

pub const eight_tablets = """
  write ox
  write fish=ka star=ni
  practice seed jar=t ox=a
  write woman=ma star=ni
  write fish=ka jar=hint
  write jar=tu star man=hint
  write woman=ma barley=s
  write barley=s star fish

  """

// These lines shelve the eight tablets. One is misread, and one teaches her nothing.
pub const first_day = """
  write ox
  write fish
  write fish=ka star=ni
  practice seed jar=t ox=a
  practice seed jar=t ox=a
  woman=ma star=ni
  fish=ka jar=hint
  jar=tu star man=hint
  woman=ma barley=s
  barley=s star fish

  """

// How the answer to the first tablet ends.
pub const ferrywoman_example = """
  A name can't be drawn, but a fish is "ka" and a star is "ni". Give Nisaba a
  lesson for each sign:
    write fish=ka star=ni
  """

// Types the lines into a new game, and expects each answer to end as it's given here.
pub fn expect_dialogue(turns: [(Str, Str)]) {
  run = run_command("", input: turns.map(((line, _)) => "{line}\n").join(""))
  answers = run.stdout.split_text("\n> ").list()[1..]
  expect run.exit_code == 0 and answers.size == turns.size
  for at, (line, ending) in turns {
    expect answers[at].starts_with("{line}\n")
    expect answers[at].trim_end().ends_with("\n\n{ending.trim_end()}")
  }
}
