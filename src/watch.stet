// Shows a cook's frames as they're reached.
import colors { ColorSupport }
import io
import sockets { Signals }
import tasks
import unix { SignalKind, Terminal }
import ./draw
import ./frame { Frame }
import ./kitchen { Kitchen, Meal, Steps }
import ./paint { Window }
import ./picture { Shades }
import ./switches { Switches }

// How many steps there are from one frame to the next.
pub type Interval = Int where 1 <= it <= kitchen.most_steps

const pause = 100ms

// A signal is only noticed between batches of steps, each of which takes a few milliseconds.
const batch_steps = 1000

// An animation has the terminal's alternate screen, so it leaves what was on the usual one alone.
// Ctrl-C can cut a frame short, so leaving also undoes the colours and the hidden cursor.
const hide_cursor = "\x1b[?25l"
const show_cursor = "\x1b[?25h"
const enter_screen = "\x1b[?1049h"
const leave_screen = "{draw.reset}{show_cursor}\x1b[?1049l"

// The cook stops at the first frame that can't be written. It gives no meal if a signal stopped it,
// and that signal ends the command once main returns.
pub fn cook(
  wanted: Shades,
  switches: Switches,
  steps: Steps,
  interval: Interval,
  support: ColorSupport,
) -> Meal? {
  var cooking = Kitchen.new(wanted, switches, steps)
  if draw.has_colour(support) {
    if animate(edit cooking, wanted, interval, support) is some(signal) {
      Signals.exit_with_signal(signal)
      return none
    }
  } else {
    while cooking.step < steps {
      cooking.cook_until(next_stop(cooking, interval))
      print(Frame.of(cooking, wanted).plain_text())
    }
  }

  cooking.meal()
}

fn next_stop(cooking: Kitchen, interval: Interval) -> Steps {
  min(cooking.step + interval, cooking.steps)
}

// Returns the signal that stopped the animation, if one did. The screen is put back either way.
fn animate(
  edit cooking: Kitchen,
  wanted: Shades,
  interval: Interval,
  support: ColorSupport,
) -> SignalKind? {
  if cooking.steps == 0 { return none }

  // The screen isn't taken until there's something to put on it.
  cooking.cook_until(next_stop(cooking, interval))
  (_, received) = sockets.until_signal([:int, :term, :hup, :quit], 2s, () => {
    print(enter_screen)
    loop {
      // The cursor is back between frames, so the shell still has one after Ctrl-Z.
      drawing = paint.over_window(Frame.of(cooking, wanted), window(support))
      print("{hide_cursor}{drawing}{show_cursor}")
      if tasks.sleep(pause) is not :woke or cooking.step == cooking.steps { break }
      if not cook_unless_canceled(edit cooking, next_stop(cooking, interval)) { break }
    }

    print(leave_screen)
  })

  received
}

// Returns whether it got there.
fn cook_unless_canceled(edit cooking: Kitchen, stop: Steps) -> Bool {
  while cooking.step < stop {
    if not tasks.yield_now() { return false }
    cooking.cook_until(min(cooking.step + batch_steps, stop))
  }

  true
}

// This is asked for each frame, since the window may be resized.
fn window(support: ColorSupport) -> Window {
  match Terminal.size(:output) {
    :ok(columns, rows) if columns > 0 and rows > 0 => Window { support, columns, rows }
    else => Window { support, columns: 80, rows: 24 }
  }
}

// This writes at once, and fails as writing the report does.
fn print(text: Str) { io.with_stdout(add => add(text)) }
