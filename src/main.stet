// pancake PICTURE [--steps N]
import cli
import io
import terminal
import unix { Terminal }
import ./kitchen
import ./pgm
import ./picture { Shades }
import ./report { Screen }

// Browns a picture into a pancake, by moving busy tasks around the chip that it's cooking on.
data Options {
  picture: cli.FileOrDash,  // a greyscale picture in PGM format, or - for standard input
  steps: Steps = 30_000,    // how many heat steps to cook for
}

Options is cli.Cli { picture as "PICTURE" }

// The heat ledger can count this many steps with every core flat out.
type Steps = Int where 0 <= it <= 10_000_000_000

fn read_picture(file: cli.FileOrDash) -> Shades {
  pgm.parse(io.reader_or_stdin(file.path()).read_all()).fit()
}

// A pipe has no width, and gets the narrow layout.
fn screen() -> Screen {
  columns = if Terminal.is_terminal(:output) and Terminal.size(:output) is :ok(width, _) {
    width
  } else {
    0
  }

  Screen { support: terminal.palette(:output), columns }
}

fn main() -> u8 {
  options = cli.read<Options>("pancake") catch e { return cli.report(e) }
  wanted = read_picture(options.picture) catch e {
    return match e {
      pgm.Problem(problem) => io.report(1, "pancake: can't use that picture: {problem.message}")
      io.Error(reason) => io.report(2, "pancake: {reason}")
    }
  }

  meal = kitchen.cook(wanted, options.steps)
  io.with_stdout(add => add(report.text(wanted, meal, screen()))) catch e {
    return io.report(3, "pancake: the output is incomplete: {e}")
  }

  0
}
