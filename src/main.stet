// The First Scribe: reads one command from each line of input, and prints the game's answer.
import cli
import file_changes { Snapshot }
import io
import printf
import system
import ./narration
import ./shelf_text { BadLine }
import ./sitting { Sitting }

// The only writes are those that refuse a name that's taken, or a file that has changed.
claim never uses files except [files.read, io.save_new, Snapshot.replace_if_unchanged]

// Invent writing for a village. Type help in the game for its commands.
// With a FILE, you go on where you left off, and every tablet is saved there.
// Without one, nothing is saved until you type save and a name.
data Options {
  file: cli.File?,  // the file that keeps your shelf, which is created if it's missing
}

Options is cli.Cli { file as "FILE" }

fn play(take sitting: Sitting) {
  // A terminal shows what was typed. Piped commands are echoed, so that the output reads the same.
  is_echoed = not Terminal.is_terminal(:input)
  var input = io.stdin()
  io.write_stdout("{narration.greeting(sitting.game)}\n")
  while input.read_line() is some(line) {
    if is_echoed {
      io.write_stdout("> {printf.replace_control_chars(line.utf8_lossy())}\n")
    }

    reply = sitting.respond(line)
    io.write_stdout("\n{reply.text}\n")
    if reply.is_last { return }
  }

  io.write_stdout(sitting.end_input())
}

fn report_unopened(file: cli.File, reason: Str) -> u8 {
  io.report(1, "scribe: {system.unquoted_line("{file.text()}: {reason}")}")
}

fn main() -> u8 {
  options = cli.read<Options>("scribe") catch e { return cli.report(e) }
  sitting = match options.file {
    none => Sitting.new()
    some(file) => Sitting.open(file.text(), file.path()) catch e {
      return report_unopened(file, match e {
        BadLine(bad) => "line {bad.number}: {bad.flaw.reason()}"
        io.Error(error) => "{error.reason}"
      })
    }
  }

  play(sitting) catch e { return io.report(1, "scribe: {e}") }
  0
}
