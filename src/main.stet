// The First Scribe: reads one command from each line of input, and prints the game's answer.
import cli
import io
import printf
import ./game { Game }
import ./session

// Invent writing for a village. Type help in the game for its commands.
data Options {}

Options is cli.Cli

fn play() {
  // A terminal shows what was typed. Piped commands are echoed, so that the output reads the same.
  is_echoed = not Terminal.is_terminal(:input)
  var game = Game.new(), input = io.stdin()
  io.write_stdout("{session.greeting(game)}\n")
  while input.read_line() is some(bytes) {
    line = bytes.utf8_lossy()
    if is_echoed { io.write_stdout("> {printf.replace_control_chars(line)}\n") }
    reply = session.respond(edit game, line)
    io.write_stdout("\n{reply.text}\n")
    if reply.is_last { return }
  }

  io.write_stdout(session.leave(game))
}

fn main() -> u8 {
  _ = cli.read<Options>("scribe") catch e { return cli.report(e) }
  play() catch e { return io.report(1, "scribe: {e}") }
  0
}
