// Reads a picture in Netpbm's PGM format, whose pixels are either text (P2) or bytes (P5).
import ./picture { Picture, Shades }

pub table Problem | message: LogLine {
  not_pgm         | "it isn't a PGM picture, which starts with P2 or P5"
  bad_number      | "it has something else where a number should be"
  no_pixels       | "its width or its height is 0"
  bad_white       | "its value for white isn't from 1 to 65535"
  cut_short       | "it ends before its last pixel"
  too_bright      | "it has a pixel that's brighter than its value for white"
}

const word_ends = ascii_set(" \t\r\n\x0b\x0c#")
const line_ends = ascii_set("\r\n")

// `may_go_on` says that these are only the bytes that have arrived so far.
type Input { rest: [u8], may_go_on: Bool }

// `pixels` is all that follows the header.
data Header { is_text: Bool, width: Size, height: Size, white: u16, pixels: [u8] }
  where width > 0 and height > 0 and white > 0 and width * height <= 1 << 56

// Takes in a file a piece at a time, so that it needn't all be read. It may be huge, or have no
// end.
pub type Intake {
  bytes: List<u8> = [],
  // This starts with enough for "P2". It doubles, so all the tries cost about as much as two.
  next_try: Int = 2,
}

pub fn Intake.new() -> Intake { Intake {} }

// Returns the shades, or fails, only if nothing that follows could change that.
pub fn Intake.add(edit self, piece: [u8]) -> Shades? {
  claim never panics

  @bytes.extend(piece)
  if @bytes.size < @next_try { return none }
  @next_try = 2 * @bytes.size
  read_shades(@bytes, may_go_on: true) catch :cut_short { return none }
}

// This is for when the file has ended.
pub fn Intake.finish(self) -> Shades {
  claim never panics

  read_shades(@bytes)
}

// Reads a picture and fits it to the grid. Most have a byte for each pixel, and need no copy.
fn read_shades(bytes: [u8], may_go_on: Bool = false) -> Shades {
  tested claim same as plain_read_shades
  claim never panics

  header = read_header(bytes, may_go_on)
  pixels = header.byte_pixels() else return plain_read_shades(bytes, may_go_on)
  picture.fit(header.width, header.height, header.white, i => pixels[i])
}

// Returns the pixels, if they're all there and are a byte each.
fn Header.byte_pixels(self) -> [u8]? {
  claim never panics
  claim if succeeds and result is some(bytes) {
    bytes.size == @width * @height and bytes.all(byte => byte <= @white)
  }

  count = @width * @height
  if @is_text or @white > 255 or @pixels.size < count { return none }
  if brightest(@pixels[..count]) > @white { fail Problem.too_bright }
  @pixels[..count]
}

fn plain_read_shades(bytes: [u8], may_go_on: Bool) -> Shades { parse(bytes, may_go_on).fit() }

simd fn brightest(pixels: [u8]) -> u8 {
  claim pixels.all(pixel => pixel <= result)

  var most = u8(0)
  for pixel in pixels { most = max(most, pixel) }
  most
}

// Anything after the last pixel is ignored, since a PGM file may hold more pictures.
pub fn parse(bytes: [u8], may_go_on: Bool = false) -> Picture {
  claim never panics
  claim if succeeds { result.pixels.all(pixel => pixel <= result.white) }

  header = read_header(bytes, may_go_on)
  Header { is_text, width, height, white, .. } = header
  var input = Input { rest: header.pixels, may_go_on }, pixels = List<u16>()
  for _ in 0..width * height {
    pixel = if is_text { input.next_number() } else { input.next_sample(white) }
    if pixel > white { fail Problem.too_bright }
    pixels.push(u16(pixel))
  }

  Picture { width, height, white, pixels }
}

fn read_header(bytes: [u8], may_go_on: Bool) -> Header {
  claim never panics

  is_text = bytes.starts_with("P2")
  if not is_text and not bytes.starts_with("P5") { fail Problem.not_pgm }

  var input = Input { rest: bytes[2..], may_go_on }
  width = input.next_number()
  height = input.next_number()
  if width == 0 or height == 0 { fail Problem.no_pixels }
  white = u16.of(input.next_number()) else fail Problem.bad_white
  if white == 0 { fail Problem.bad_white }

  // A pixel takes at least a byte, so this refuses a huge size before any memory is set aside.
  if width > input.rest.size / height { fail Problem.cut_short }

  // In a P5 file, just one blank comes before the pixels, which may look like blanks themselves.
  // CR LF counts as one.
  if not is_text {
    input.skip_comment()
    if input.next_byte() == '\r' and input.rest.starts_with("\n") { _ = input.next_byte() }
  }

  Header { is_text, width, height, white, pixels: input.rest }
}

fn Input.next_number(edit self) -> Int {
  claim if succeeds { result >= 0 }

  while @rest.first() is some(byte) and word_ends.has(byte) {
    if byte == '#' { @skip_comment() } else { @rest = @rest[1..] }
  }

  if @rest.is_empty() { fail Problem.cut_short }
  end = @rest.find_in(word_ends) else @rest.size
  number = @rest[..end].parse_digits(10) else fail Problem.bad_number
  if @may_go_on and end == @rest.size { fail Problem.cut_short }  // It may have more digits.
  @rest = @rest[end..]
  Int.of(number) else fail Problem.bad_number
}

fn Input.skip_comment(edit self) {
  if @rest.starts_with("#") { @rest = @rest[(@rest.find_in(line_ends) else @rest.size)..] }
}

fn Input.next_sample(edit self, white: u16) -> Int {
  first = @next_byte()
  if white < 256 { first } else { 256 * first + @next_byte() }
}

fn Input.next_byte(edit self) -> Int {
  byte = @rest.first() else fail Problem.cut_short
  @rest = @rest[1..]
  byte
}
