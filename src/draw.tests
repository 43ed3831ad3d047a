import ./grid { cell_count }

// Each column is darker than the one before, from 0 at the left to 1 at the right.
fn ramp() -> Shades {
  var shades = [F32(0); cell_count]
  for cell in 0..cell_count { shades[cell] = F32(cell % side) / F32(side - 1) }
  shades
}

test "plain text is denser where the pancake is darker, and blank around it" {
  lines = disc(ramp(), :brown, each(:plain, :no_color, :ansi16))
  expect lines.size == 32 and lines.all(line => line.size == 64)
  expect lines[16] == "....::::::::--------========++++++++********########%%%%%%%%@@@@"
  expect lines[0].trim() == "======++++++++******"
}

test "in colour, each character shows two cells" {
  var shades = [F32(0); cell_count]
  shades[33 * side] = 1.0
  expect disc(shades, :brown, :true_color)[16].starts_with("\x1b[38;2;250;232;184;48;2;78;40;18m▀")
  expect disc(shades, :grey, :true_color)[16].starts_with("\x1b[38;2;255;255;255;48;2;0;0;0m▀")
  expect disc(shades, :brown, :ansi256)[16].starts_with("\x1b[38;5;230;48;5;52m▀")
  expect disc(shades, :grey, :ansi256)[16].starts_with("\x1b[38;5;255;48;5;232m▀")
}

test "the rim has half blocks, and no colour is left switched on" {
  lines = disc(ramp(), :brown, each(:ansi256, :true_color))
  expect lines[0].contains("▄") and not lines[31].contains("▄")
  expect lines.all(line => line.trim_end().ends_with(reset))
}

test "more browning never looks paler" (a: u8, b: u8) {
  (light, dark) = (brown(F32(min(a, b)) / 100.0), brown(F32(max(a, b)) / 100.0))
  for channel in 0..3 { expect dark[channel] <= light[channel] }
}

// The red, green and blue that a 256-colour terminal shows for the pancake's middle, at this shade.
fn shown_in_256(shade: F32, ink: Ink) -> [Int; 3] {
  cell = disc([shade; cell_count], ink, :ansi256)[16].trim_prefix("\x1b[38;5;")
  index = cell.cut(';').0.to_int() else panic("no colour was drawn")
  if index >= 232 { return [8 + 10 * (index - 232); 3] }
  levels = [0, 95, 135, 175, 215, 255]
  [levels[(index - 16) / 36], levels[(index - 16) / 6 % 6], levels[(index - 16) % 6]]
}

test "nor does it in 256 colours, where each new colour is darker than the last" {
  (ink, colour_count) = each((Ink.brown, 8), (Ink.grey, 24))
  var last = shown_in_256(0.0, ink), colours = 1
  for step in 1..=40 {  // This goes on past 1, to burnt.
    now = shown_in_256(F32(step) / 32.0, ink)
    for channel in 0..3 { expect now[channel] <= last[channel] }
    colours += Int(now != last)
    last = now
  }

  expect colours == colour_count
}
