import ./grid { cell_count }

// Each column is darker than the one before, from 0 at the left to 1 at the right.
fn ramp() -> Shades {
  var shades = [F32(0); cell_count]
  for cell in 0..cell_count { shades[cell] = F32(cell % side) / F32(side - 1) }
  shades
}

test "plain text is denser where the pancake is darker, and blank around it" {
  lines = disc(ramp(), :brown, each(:plain, :no_color, :ansi16))
  expect lines.size == 32 and lines.all(line => line.size == 64)
  expect lines[16] == "....::::::::--------========++++++++********########%%%%%%%%@@@@"
  expect lines[0].trim() == "======++++++++******"
}

test "in colour, each character shows two cells" {
  var shades = [F32(0); cell_count]
  shades[33 * side] = 1.0
  expect disc(shades, :brown, :true_color)[16].starts_with("\x1b[38;2;250;232;184;48;2;78;40;18m▀")
  expect disc(shades, :grey, :true_color)[16].starts_with("\x1b[38;2;255;255;255;48;2;0;0;0m▀")
  expect disc(shades, :brown, :ansi256)[16].starts_with("\x1b[38;5;230;48;5;52m▀")
  expect disc(shades, :grey, :ansi256)[16].starts_with("\x1b[38;5;255;48;5;232m▀")
}

test "the rim has half blocks, and no colour is left switched on" {
  lines = disc(ramp(), :brown, each(:ansi256, :true_color))
  expect lines[0].contains("▄") and not lines[31].contains("▄")
  expect lines.all(line => line.trim_end().ends_with(reset))
}

test "more browning never looks paler" (a: u8, b: u8) {
  (light, dark) = (brown(F32(min(a, b)) / 100.0), brown(F32(max(a, b)) / 100.0))
  for channel in 0..3 { expect dark[channel] <= light[channel] }
}
