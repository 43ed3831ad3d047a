// Shows a cook's frames as they're reached.
import colors { ColorSupport }
import tasks
import ./draw
import ./frame { Frame }
import ./kitchen { Kitchen, Meal, Steps }
import ./output
import ./paint
import ./picture { Shades }
import ./switches { Switches }
import ./window { Window }

// How many steps there are from one frame to the next.
pub type Interval = Int where 1 <= it <= kitchen.most_steps

const pause = 100ms

// A signal is only noticed between batches of steps, each of which takes a few milliseconds.
const batch_steps = 1000

// An animation has the terminal's alternate screen, so it leaves what was on the usual one alone.
// Ctrl-C can cut a frame short, so leaving also undoes the colours and the hidden cursor.
const hide_cursor = "\x1b[?25l"
const show_cursor = "\x1b[?25h"
const enter_screen = "\x1b[?1049h"
const leave_screen = "{draw.reset}{show_cursor}\x1b[?1049l"

// Shows the frames, and then the report. The cook stops at the first frame that can't be written.
pub fn serve(
  wanted: Shades,
  switches: Switches,
  steps: Steps,
  interval: Interval,
  support: ColorSupport,
  report_on: fn(Meal) -> Text,
) {
  require steps > 0

  var cooking = Kitchen.new(wanted, switches, steps)
  if draw.has_colour(support) { return animate(edit cooking, wanted, interval, report_on) }

  while cooking.step < steps {
    cooking.cook_until(next_stop(cooking, interval))
    output.print(Frame.of(cooking, wanted).plain_text())
  }

  output.print(report_on(cooking.meal()))
}

fn next_stop(cooking: Kitchen, interval: Interval) -> Steps {
  min(cooking.step + interval, cooking.steps)
}

fn animate(edit cooking: Kitchen, wanted: Shades, interval: Interval, report_on: fn(Meal) -> Text) {
  // The screen isn't taken until there's something to put on it.
  cooking.cook_until(next_stop(cooking, interval))
  output.undo_on_signal(() => {
    output.print(enter_screen)
    loop {
      // The cursor is back between frames, so the shell still has one after Ctrl-Z.
      drawing = paint.over_window(Frame.of(cooking, wanted), Window.current())
      output.print_until_canceled("{hide_cursor}{drawing}{show_cursor}")
      if tasks.sleep(pause) is not :woke { return leave_screen }
      if cooking.step == cooking.steps { break }
      if not cook_unless_canceled(edit cooking, next_stop(cooking, interval)) {
        return leave_screen
      }
    }

    output.print(leave_screen)
    output.print_until_canceled(report_on(cooking.meal()))

    // A slow terminal may be on either screen by now. Leaving the usual one would move the cursor.
    "{enter_screen}{leave_screen}"
  })
}

// Returns whether it got there.
fn cook_unless_canceled(edit cooking: Kitchen, stop: Steps) -> Bool {
  while cooking.step < stop {
    if not tasks.yield_now() { return false }
    cooking.cook_until(min(cooking.step + batch_steps, stop))
  }

  true
}
