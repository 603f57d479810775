// The First Scribe: reads one command from each line of input, and prints the game's answer.
import cli
import io
import ./reference

// Invent writing for a village. Type help in the game for its commands.
data Options {}

Options is cli.Cli

fn play() {
  var input = io.stdin()
  while input.read_line() is some(line) {
    match line.utf8_lossy().trim() {
      "quit" => break
      "words" => io.write_stdout(reference.vocabulary())
      else => io.write_stdout("Type words or quit.\n")
    }
  }
}

fn main() -> u8 {
  _ = cli.read<Options>("scribe") catch e { return cli.report(e) }
  play() catch e { return io.report(1, "scribe: {e}") }
  0
}
