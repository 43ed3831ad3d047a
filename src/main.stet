// pancake [PICTURE | --seed N] [--steps N] [--watch N] [--off COLUMNS,ROWS]...
import cli
import io
import ./block { Block }
import ./doodle
import ./kitchen { Steps }
import ./pgm
import ./picture { Shades }
import ./report { Order }
import ./serve
import ./switches { Switches }

// Browns a picture into a pancake, by moving busy tasks around the chip that it's cooking on.
data Options {
  picture: cli.FileOrDash?,  // a greyscale picture in PGM format, or - for standard input
  seed: u64?,                // which picture to make up, when none is given (random by default)
  steps: Steps = 30_000,     // how many heat steps to cook for
  watch: serve.Interval?,    // show the chip after every N steps
  off: List<Block>,          // cores to switch off, such as 5,2 or 8-11,7-9, from 1 to 32
} where picture is none or seed is none, "give a picture or --seed, but not both"

Options is cli.Cli { picture as "PICTURE", off as "--off COLUMNS,ROWS" }

// A seed that's chosen for the user is short, so that it's easy to type again.
const short_seeds = 100_000

fn read_picture(file: cli.FileOrDash) -> Shades {
  var intake = pgm.Intake.new()
  for piece in io.reader_or_stdin(file.path()) {
    if intake.add(piece) is some(shades) { return shades }
  }

  intake.finish()
}

fn take_order(options: Options) -> Order {
  if options.picture is some(file) {
    return Order { title: "The picture", wanted: read_picture(file) }
  }

  seed = options.seed else u64(Random.below(short_seeds))
  made_up = doodle.make_up(seed)
  Order { title: "A {made_up.subject.name} (--seed {seed})", wanted: made_up.shades }
}

fn main() -> u8 {
  options = cli.read<Options>("pancake") catch e { return cli.report(e) }
  switches = Switches.turn_off(options.off)
    else return cli.report(cli.invalid("pancake", "--off has to leave a core on for the tasks"))

  order = take_order(options) catch e {
    return match e {
      pgm.Problem(problem) => io.report(1, "pancake: can't use that picture: {problem.message}")
      io.Error(reason) => io.report(2, "pancake: {reason}")
    }
  }

  serve.cook_and_show(order, switches, options.steps, options.watch) catch e {
    return io.report(3, "pancake: the output is incomplete: {e}")
  }

  0
}
