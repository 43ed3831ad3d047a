import ./grid

type Length = Int where 1 <= it <= 4
type White = u16 where it > 0

test "both forms read back" (width: Length, height: Length, white: White, values: [u16; 16]) {
  pixels = values[..width * height].map(value => u16(Int(value) % (Int(white) + 1)))
  expected = Picture { width, height, white, pixels }
  expect parse("P2 {width} {height} {white} {pixels.map(pixel => "{pixel}").join(" ")}") == expected

  var raw = copy "P5\n{width} {height}\n{white}\n".bytes
  for pixel in pixels {
    if white < 256 { raw.push(u8(pixel)) } else { raw.put_be16(pixel) }
  }

  expect parse(raw) == expected
}

test "comments and any blanks may separate the numbers" {
  expect parse("P2\r\n# by hand\r\n2\t1# size\n 9\n\n0 # black\n9\n").pixels == [0, 9]
  expect parse("P5 2 1 255# white\nab").pixels == ['a', 'b']
}

test "what follows a text picture is ignored only if it begins with a blank or a #" {
  expect parse("P2 2 1 99 0 9{each(" ", "\n", "#")}P2 and then anything").pixels == [0, 9]
  expect parse("P2 2 1 99 0 9P2 1 1 9 0") fails :bad_number
}

test "raw pixels may look like blanks or comments" {
  expect parse("P5 3 1 255\n\n #").pixels == ['\n', ' ', '#']
}

test "a raw picture may have Windows line ends" {
  expect parse("P5\r\n2 2\r\n122\r\nzzzz").pixels == ['z', 'z', 'z', 'z']
  expect parse("P5\r\n2 2\r\n122\r\nzzz") fails :cut_short
}

test "a damaged picture is refused with its reason" {
  expect parse(each("", "P", "P6 1 1 255 abc", "GIF89a")) fails :not_pgm
  expect parse(
    each("P2 -1 1 9 0", "P2 1 1 9 1x", "P2 99999999999999999999 1 9 0")
  ) fails :bad_number
  expect parse(each("P2 0 1 9", "P5 1 0 9 ")) fails :no_pixels
}

test "pixels have to be in range" {
  expect parse(each("P2 1 1 0 0", "P2 1 1 65536 0")) fails :bad_white
  expect parse(each("P2 1 1 9 10", "P5 1 1 9 a", "P5 1 1 256 ab")) fails :too_bright
}

test "a picture can't promise more pixels than it has" {
  expect parse(
    each("P2", "P2 2 2 9 1 2 3", "P5 2 1 255 a", "P5 1 1 65535 a", "P5 9000000000 9000000000 255 a")
  ) fails :cut_short
}

test "a picture gets the same shades if it isn't copied" (size: [Length; 2], pixels: [u8; 16]) {
  bytes = concat(["P5 {size[0]} {size[1]} {max(pixels.max() else 1, 1)}\n", pixels[..]])
  expect read_shades(bytes) == parse(bytes).fit()
}

test "and it's refused for the same reasons" {
  expect read_shades("P5 2 1 97 ab") fails :too_bright
  expect read_shades(each("P5 2 1 255 a", "P5 3 3 255# a long comment\nab")) fails :cut_short
  expect read_shades("P5 3 3 97# a long comment\nab") fails :too_bright
  expect read_shades("P5 1 1 97 ab") == [0.0; grid.cell_count]
}

test "a picture that's one pixel wide or high is fitted too" {
  (width, height) = each((5000, 1), (1, 5000))
  shades = read_shades(concat(["P5 {width} {height} 255\n", List.filled(5000, u8(0))]))
  expect shades.count(shade => shade > 0.0) == 2 * grid.side
}

type Outcome = shades(Shades) | refused(Problem)

fn outcome_of(attempt: fn() -> Shades fails Problem) -> Outcome {
  :shades(attempt() catch problem { return :refused(problem) })
}

fn read_in_pieces(pieces: [[u8]]) -> Shades {
  var intake = Intake.new()
  for piece in pieces {
    if intake.add(piece) is some(shades) { return shades }
  }

  intake.finish()
}

test "a file gets the same answer wherever it's split, even inside a number" {
  bytes: [u8] = each(
    "P2 02 01 0255 12 200",
    "P2 1 1 255#c\n2550",
    "P2 1 1 9 10x",
    "P2 2 1 9 1",
    "P5 2 1 255# white\n12345",
    "P5 1 1 65535 123",
    "P5 1 1 655350 12",
    "P6",
  )

  whole = outcome_of(() => read_shades(bytes))
  for at in 0..=bytes.size {
    expect outcome_of(() => read_in_pieces([bytes[..at], bytes[at..]])) == whole
  }
}

test "raw pixels read back after any end of the header, however the file arrives" {
  comment = each("", "# white")
  blank = if comment == "" { each(" ", "\t", "\n", "\r", "\r\n") } else { each("\n", "\r", "\r\n") }
  awkward: [u8] = "\r\n #z"
  samples = [awkward[each(0..5)], awkward[each(0..5)]]
  if blank == "\r" and samples[0] == '\n' { return }  // That's a header that ends in CR LF.

  (width, white, pixels) = each(
    (2, u16(255), samples.map(sample => u16(sample))),
    (1, u16(65535), List.filled(1, 256 * u16(samples[0]) + u16(samples[1]))),
  )
  expected = Picture { width, height: 1, white, pixels }
  bytes = concat(["P5 {width} 1 {white}{comment}{blank}", samples[..]])
  expect parse(bytes) == expected

  (shades, at) = (expected.fit(), bytes.size - each(0..5))
  expect read_in_pieces([bytes[..at], bytes[at..]]) == shades
  expect parse(bytes[..bytes.size - 1]) fails :cut_short
}
