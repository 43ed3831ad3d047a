// Writes to standard output, and puts a colour terminal back if a signal stops that.
import io
import sockets { Signals }
import tasks
import ./draw
import ./window { Window }

const frame_pause = 100ms

// An animation has the terminal's alternate screen, so it leaves what was on the usual one alone.
// Ctrl-C can cut a frame short, so leaving also undoes the colours and the hidden cursor.
const hide_cursor = "\x1b[?25l"
const show_cursor = "\x1b[?25h"
const enter_screen = "\x1b[?1049h"
const leave_screen = "{draw.reset}{show_cursor}\x1b[?1049l"

type Animation = not_begun | playing | ended

// The codes that put the terminal back. Ctrl-C throws away what it has yet to read, so after an
// animation it may be on either screen, and leaving the usual one would move the cursor.
table undo_codes(animation: Animation) -> Text {
  :not_begun => draw.reset
  :playing   => leave_screen
  :ended     => "{enter_screen}{leave_screen}"
}

pub type Output { pub readonly has_colour: Bool, animation: Animation = :not_begun }

// A signal has come, so nothing more is to be cooked or shown.
type Signaled {}

// Runs `show`. On a colour terminal, a signal stops it at its next line, pause or
// `stop_if_signaled`. The terminal is then put back, and the signal ends the command once main
// returns. Ctrl-C waits for the terminal however long it takes, but a second one doesn't wait at
// all, and the other signals wait two seconds.
//
// Plain text leaves nothing to put back, so there a signal ends the command as it would any other.
pub fn put_back_on_signal(show: fn(edit Output) fails io.Error | Signaled) {
  var out = Output { has_colour: draw.has_colour(Window.current().support) }
  if not out.has_colour { return show_until_signaled(edit out, show) }

  (ctrl_c, other) = sockets.until_signal([:term, :hup, :quit], 2s, () => {
    (_, received) = sockets.until_signal([:int], forever, () => show_until_signaled(edit out, show))
    if received is not none or tasks.is_canceled() { write(undo_codes(out.animation)) }
    received
  })

  if (other else ctrl_c) is some(signal) { Signals.exit_with_signal(signal) }
}

fn show_until_signaled(edit out: Output, show: fn(edit Output) fails io.Error | Signaled) {
  show(edit out) catch Signaled(_) {}
}

pub fn stop_if_signaled() {
  if not tasks.yield_now() { fail Signaled {} }
}

// In colour this goes a line at a time, since a slow terminal takes seconds over a whole drawing.
pub fn Output.print(self, text: Str) {
  if not @has_colour { return write(text) }

  var rest = text
  while not rest.is_empty() {
    stop_if_signaled()
    end = min(rest.find_or_end('\n') + 1, rest.size)
    write(rest[..end])
    rest = rest[end..]
  }
}

// Shows a drawing as an animation's next frame, and leaves it there for a moment.
pub fn Output.animate(edit self, drawing: Str) {
  if @animation is not :playing {
    write(enter_screen)
    @animation = :playing
  }

  // The cursor is back between frames, so the shell still has one after Ctrl-Z.
  @print("{hide_cursor}{drawing}{show_cursor}")
  if tasks.sleep(frame_pause) is not :woke { fail Signaled {} }
}

// Goes back to the usual screen, if an animation has left it.
pub fn Output.end_animation(edit self) {
  if @animation is :playing {
    write(leave_screen)
    @animation = :ended
  }
}

// This writes at once, and waits for a slow reader.
fn write(text: Str) { io.with_stdout(add => add(text)) }
