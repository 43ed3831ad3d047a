// Writes to standard output, and leaves a colour terminal usable if a signal stops that.
import io
import sockets { Signals }
import tasks

// This writes at once, and waits for a slow reader.
pub fn print(text: Str) { io.with_stdout(add => add(text)) }

// Goes a line at a time, since a slow terminal takes seconds over a whole drawing.
pub fn print_until_canceled(text: Str) {
  var rest = text
  while not rest.is_empty() and tasks.yield_now() {
    end = min(rest.find_or_end('\n') + 1, rest.size)
    print(rest[..end])
    rest = rest[end..]
  }
}

// Runs `show`, which returns the codes that would put the terminal right. A signal cancels it, has
// those codes sent, and ends the command once main returns.
//
// Ctrl-C throws away what the terminal has yet to read, so the codes can't count on any of that.
// They wait for the terminal however long it takes, but a second Ctrl-C or another signal won't.
pub fn undo_on_signal<E>(show: fn() -> Text fails E) {
  (ctrl_c, other) = sockets.until_signal([:term, :hup, :quit], 2s, () => {
    (undo, received) = sockets.until_signal([:int], forever, show)
    if received is not none or tasks.is_canceled() { print(undo) }
    received
  })

  if (other else ctrl_c) is some(signal) { Signals.exit_with_signal(signal) }
}
