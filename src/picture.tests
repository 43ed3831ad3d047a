type Length = Int where 1 <= it <= 150

test "a picture of the grid's size is kept as it is" {
  pixels = List.filled_by(cell_count, i => u16(i % 5))
  shades = Picture { width: side, height: side, white: 4, pixels }.fit()
  for cell, shade in shades { expect shade == F32(4 - cell % 5) / 4.0 }
}

test "a wide picture is centred, with white above and below" {
  shades = Picture { width: 2, height: 1, white: 2, pixels: [0, 1] }.fit()
  for cell, shade in shades {
    is_covered = 16 <= cell / side < 48
    expect shade == if not is_covered { 0.0 } else if cell % side < 32 { 1.0 } else { 0.5 }
  }
}

test "fine stripes turn grey" {
  pixels = List.filled_by(128 * 128, i => u16(i % 2))
  expect Picture { width: 128, height: 128, white: 1, pixels }.fit().all(shade => shade == 0.5)
}

test "scaling neither adds ink nor loses it" (width: Length, height: Length, stride: u8) {
  pixels = List.filled_by(width * height, i => u16(i * stride % 256))
  shades = Picture { width, height, white: 255, pixels }.fit()
  ink = F64(pixels.sum(pixel => 255 - Int(pixel))) / 255.0 / F64(max(width, height).pow(2))
  var total = 0.0
  for shade in shades { total += shade }
  expect (total / F64(cell_count) - ink).abs() < 1e-6
  expect shades.all(shade => 0.0 <= shade <= 1.0)
}
