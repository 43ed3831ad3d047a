// What standard output can show.
import colors { ColorSupport }
import terminal
import unix { Terminal }

pub data Window { support: ColorSupport, columns: Size, rows: Size }

// Ask just before drawing, since the window may be resized. A pipe, or a terminal of unknown size,
// counts as 80 by 24.
pub fn Window.current() -> Window {
  support = terminal.palette(:output)
  if Terminal.is_terminal(:output) and Terminal.size(:output) is :ok(columns, rows) {
    if columns > 0 and rows > 0 { return Window { support, columns, rows } }
  }

  Window { support, columns: 80, rows: 24 }
}
