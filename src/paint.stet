// Draws a frame in colour, to fit a terminal's window.
import colors { ColorSupport }
import ./chip
import ./draw
import ./frame { Crowding, Frame, HeatBand, View, overfull }
import ./grid { Core, cores_across }
import ./heat
import ./report { gap }
import ./window { Window }

// Colours take up no room, so a line keeps count of its columns.
data Line { text: Text, width: Int }

// These are from the 256 colours, which a true-colour terminal has too. Nearly every busy core
// has one, two or three tasks, so those are blue, green and yellow. More go through pale tints to
// white, and nothing is near a throttled core's red.
const crowding_colours = [236, 26, 40, 226, 222, 218, 183, 153, 123, 231]
const throttled_colour = "5;196"
const off_colour = "5;127"
const heat_colours = [233, 53, 90, 126, 162, 203, 208, 220, 229]

// Each character stands for two cores, one above the other, so a map is square.
const map_rows = cores_across / 2

// The maps are only shown if there's room for the step, their titles, the key, Work and Hot too.
const rows_with_maps = map_rows + 5

// Draws over whatever the window holds. It's never cleared first, since that would flicker.
pub fn over_window(shown: Frame, window: Window) -> Text {
  lines = fitted(shown, window)
  var text = "\x1b[H"
  for row, line in lines {
    text.add(line.text)

    // After a full line, the cursor is still on its last character, which this would erase.
    if line.width < window.columns { text.add("\x1b[K") }
    if row + 1 < window.rows { text.add("\n") }
  }

  if lines.size < window.rows { text.add("\x1b[J") }
  text
}

// A line that's too wide is left out whole, since a number that was cut short would mislead.
fn fitted(shown: Frame, window: Window) -> List<Line> {
  var lines = [words(shown.heading())] + maps(shown, window)
  lines += (shown.activity() + report.figures(shown.meal, shown.wanted)).map(text => words(text))
  lines.retain(line => line.width <= window.columns)
  lines.truncate(window.rows)
  lines
}

// As many maps as there's room for, each with its title above it and its key below.
fn maps(shown: Frame, window: Window) -> List<Line> {
  views = View.all.first_items((window.columns + gap.size) / (cores_across + gap.size))
  if views.is_empty() or window.rows < rows_with_maps { return [] }

  [beside(views.map(view => words(view.title)))]
    + List.filled_by(map_rows, row => beside(views.map(view => map_row(shown, view, row, window))))
    + [beside(views.map(view => key(shown, view, window.support)))]
}

fn map_row(shown: Frame, view: View, row: Int, window: Window) -> Line {
  var text = ""
  for core in 2 * row * cores_across..(2 * row + 1) * cores_across {
    upper = colour(shown, view, core, window.support)
    text.add(draw.block(upper, colour(shown, view, core + cores_across, window.support)))
  }

  Line { text, width: cores_across }
}

fn colour(shown: Frame, view: View, core: Core, support: ColorSupport) -> Text? {
  match view {
    :tasks => match shown.status(core) {
      :working(tasks) => of_tasks(tasks)
      :throttled => throttled_colour
      :off => off_colour
    }
    :heat => of_heat(shown.heat_band(core))
    :pancake => shown.shade(core).map(shade => draw.colour(shade, :brown, support))
  }
}

fn of_tasks(tasks: Crowding) -> Text { "5;{crowding_colours[tasks]}" }

fn of_heat(band: HeatBand) -> Text { "5;{heat_colours[band]}" }

fn key(shown: Frame, view: View, support: ColorSupport) -> Line {
  top_band = heat.room_celsius + (frame.heat_bands - 1) * frame.degrees_per_band
  joined(match view {
    :tasks => tasks_key(shown.meal.switches.is_off.has(true))
    :heat => [
      words("{heat.room_celsius} °C "),
      swatches(List.filled_by(frame.heat_bands, band => of_heat(band))),
      words(" {top_band} °C or more"),
    ]
    :pancake => [
      words("pale "),
      swatches(List.filled_by(9, eighths => draw.colour(F32(eighths) / 8.0, :brown, support))),
      words(" dark"),
    ]
  })
}

// A key can be no wider than its map, so this one's labels are tighter when it has more to name.
fn tasks_key(is_any_off: Bool) -> List<Line> {
  (idle, full, more): (Text, Text, Text) = if is_any_off {
    ("0", "", "{overfull}+ ")
  } else {
    ("0 ", " {chip.slots} ", " more ")
  }

  var parts: List<Line> = [
    words(idle),
    swatches(List.filled_by(overfull, tasks => of_tasks(tasks))),
    words(full),
    swatches([of_tasks(overfull)]),
    words(more),
    swatches([throttled_colour]),
    words(" throttled"),
  ]

  if is_any_off { parts += [words(" "), swatches([off_colour]), words(" off")] }
  parts
}

fn words(text: Str) -> Line { Line { text, width: text.char_count() } }

// These are half as tall as a line, so they don't run into the map above.
fn swatches(colours: [Text]) -> Line {
  Line { text: colours.map(each => draw.block(none, each)).join(""), width: colours.size }
}

fn joined(parts: [Line]) -> Line {
  Line { text: parts.map(each => each.text).join(""), width: parts.sum(each => each.width) }
}

// Starts each part at the left edge of its map.
fn beside(parts: [Line]) -> Line {
  var line = words("")
  for i, each in parts {
    line = joined([line, words(" ".repeat(i * (cores_across + gap.size) - line.width)), each])
  }

  line
}
