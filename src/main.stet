// An Orange Down the Mountain: reads a command on each line, and answers in whole lines.
import cli
import io
import ./game { Game }

// A bouncing puzzle. Set a few boards so that an orange reaches the child. Type help once it
// starts.
data Options {}

Options is cli.Cli

fn print(lines: [Text]) {
  for line in lines { Console.print(line) }
}

fn play() {
  var session = Game.new(), input = io.stdin()
  print(session.opening())
  while not session.is_over {
    line = input.read_line() else return
    print(session.answer(line.utf8_lossy()))
  }
}

fn main() -> u8 {
  _ = cli.read<Options>("orange") catch problem { return cli.report(problem) }
  play() catch problem { return io.report(2, "orange: {problem}") }

  0
}
