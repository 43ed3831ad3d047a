import extra/tui
import ./grid { cell_count }
import ./helpers { off, raw_frame }
import ./kitchen

// What a terminal shows, if it was full of other text before the frame was drawn.
fn screen(
  columns: Size,
  rows: Size,
  support: ColorSupport = :ansi256,
  shown: Frame = raw_frame(),
) -> List<Text> {
  var pane = tui.Pane.new(columns, rows, 0)
  _ = pane.push("?".repeat(columns * rows))
  _ = pane.push(over_window(shown, Window { support, columns, rows }).replace("\n", "\r\n"))
  expect pane.lines_scrolled == 0
  pane.frame(0).text().trim_end().lines().map(line => "{line.trim_end()}")
}

test "a window of 80 by 24 has the step, two square maps, the key, Work and Hot" {
  lines = screen(80, 24, each(:ansi256, :true_color))
  expect lines[..2] == ["Step 1,200 of 30,000", "Tasks                             Heat"]
  expect lines[2..18].all(line => line == "{"▀".repeat(32)}  {"▀".repeat(32)}")
  expect lines[18..].join("\n") == """
    0 ▄▄▄▄▄▄▄▄▄ 8 ▄ more ▄ throttled  20 °C ▄▄▄▄▄▄▄▄▄ 220 °C or more
    Work   8 running + 2,040 queued + 0 stalled
    Hot    0 throttled, 0 under batter
    Tasks  2,048 on 1,024 cores, moved 0 times
    Cores  throttled 0 times, and peaked at 20 °C
    Heat   0 put in = 0 stored + 0 lost
    """
}

test "one of 100 by 25 has everything" {
  lines = screen(100, 25)
  expect lines[1].ends_with("  Pancake") and lines[18].ends_with("  pale ▄▄▄▄▄▄▄▄▄ dark")
  expect lines[9].char_count() == 100 and lines[24].starts_with("Error")
}

test "any window has as many maps as fit, and whole lines that neither wrap nor scroll" {
  (columns, rows) = (each(1, 20, 31, 32, 43, 65, 66, 99, 100, 200), each(1, 3, 20, 21, 24, 60))
  lines = screen(columns, rows)
  map_count = if rows < 21 { 0 } else { [32, 66, 100].count(width => width <= columns) }
  if map_count > 0 {
    expect lines[9] == List.filled(map_count, "▀".repeat(32)).join("  ")
  }

  in_full = raw_frame().plain_text()
  fitting = in_full.lines()
    .filter(line => line.bytes.any(c => c.is_digit()) and line.char_count() <= columns)
  others = if map_count > 0 { lines[..1] + lines[19..] } else { lines }
  expect others.join("\n") == fitting.first_items(rows - 18 * min(map_count, 1)).join("\n")
}

test "each character shows two cores, and only a throttled one is red" {
  var shown = raw_frame()
  shown.meal.is_throttled[cores_across] = true
  shown.meal.chip[0] = i32(heat.at_celsius(220))
  shown.meal.shades.fill(1.0)
  text = over_window(shown, Window { support: :true_color, columns: 100, rows: 25 })
  top = text.lines()[2]
  expect top.starts_with("\x1b[38;5;231;48;5;196m▀\x1b[0m\x1b[38;5;236;48;5;236m▀")
  expect top.contains("  \x1b[38;5;229;48;5;233m▀") and top.contains("\x1b[38;2;78;40;18m▄")
  expect text.lines()[2..18].sum(line => line.count("5;196")) == 1
}

// How many levels of red, green and blue lie between two colours of the 6 by 6 by 6 cube.
fn levels_apart(a: Int, b: Int) -> Int {
  [36, 6, 1].sum(place => ((a - 16) / place % 6 - (b - 16) / place % 6).abs())
}

test "one, two and three tasks have colours that are far apart, and far from red" {
  [_, one, two, three, ..] = crowding_colours
  for (a, b) in [(one, two), (two, three), (one, three), (each(one, two, three), 196)] {
    expect levels_apart(a, b) >= 5
  }

  expect Set.of(crowding_colours).size == crowding_colours.size
}

fn with_one_off() -> Frame {
  Frame { ..raw_frame(), meal: kitchen.cook([0.0; cell_count], off("1,2"), 0) }
}

test "a core that's off has a colour of its own, which the key names" {
  text = over_window(with_one_off(), Window { support: :ansi256, columns: 100, rows: 25 })
  expect text.lines()[2].starts_with("\x1b[38;5;231;48;5;127m▀")
  expect text.lines()[18].contains("\x1b[38;5;127m▄\x1b[0m off") and text.count("5;127") == 2
}

test "that key fits wherever the usual one does" {
  (columns, rows) = each((32, 21), (66, 21), (80, 24), (100, 25))
  (lines, usual) = (screen(columns, rows, shown: with_one_off()), screen(columns, rows))
  expect lines.size == usual.size and lines[18].starts_with("0▄▄▄▄▄▄▄▄▄▄9+ ▄ throttled ▄ off")
  expect lines[18].pad_end(32).char_list()[32..] == usual[18].char_list()[32..]
}
