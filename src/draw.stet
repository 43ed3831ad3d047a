// Draws the pancake's disc for a terminal. Each character stands for two cells, one above the
// other, so the disc comes out round.
import colors { ColorSupport }
import ./grid { Cell, side }
import ./picture { Shades }

// The picture is drawn in greys, and the pancake in browns.
pub type Ink = grey | brown

pub const characters = ".:-=+*#%@"
pub const reset = "\x1b[0m"

// These run from pale batter, at 0, to the darkest brown, at 1. The last two are burnt.
const browns = [
  [250, 232, 184],
  [236, 188, 102],
  [198, 130, 54],
  [140, 78, 30],
  [78, 40, 18],
  [38, 20, 12],
  [0, 0, 0],
]

const browns_per_shade = 4

// The nearest that a 256-colour terminal has, from 0 to 1.
const browns_of_256 = [230, 223, 222, 179, 172, 130, 94, 52]

// Without 256 colours, everything is drawn in plain characters.
pub table has_colour(support: ColorSupport) -> Bool {
  :plain or :no_color or :ansi16 => false
  :ansi256 or :true_color        => true
}

// Returns lines that are each `side` columns wide.
pub fn disc(shades: Shades, ink: Ink, support: ColorSupport) -> List<Text> {
  List.filled_by(side / 2, row => {
    var line = ""
    for x in 0..side {
      upper = shade_at(shades, 2 * row * side + x)
      lower = shade_at(shades, (2 * row + 1) * side + x)
      if has_colour(support) {
        top = upper.map(shade => colour(shade, ink, support))
        line.add(block(top, lower.map(shade => colour(shade, ink, support))))
      } else {
        line.push(character(upper, lower))
      }
    }

    line
  })
}

fn shade_at(shades: Shades, cell: Cell) -> F32? {
  if grid.has_batter[cell] { shades[cell] } else { none }
}

fn character(upper: F32?, lower: F32?) -> u8 {
  first = (upper else lower) else return ' '
  character_for((first + (lower else first)) / 2.0)
}

pub fn character_for(shade: F32) -> u8 { characters[nearest(shade, characters.size)] }

// A half with no colour keeps the terminal's own background.
pub fn block(upper: Text?, lower: Text?) -> Text {
  match (upper, lower) {
    (some(top), some(bottom)) => "\x1b[38;{top};48;{bottom}m▀{reset}"
    (some(top), none) => "\x1b[38;{top}m▀{reset}"
    (none, some(bottom)) => "\x1b[38;{bottom}m▄{reset}"
    (none, none) => " "
  }
}

pub fn colour(shade: F32, ink: Ink, support: ColorSupport) -> Text {
  if support is :true_color { rgb(shade, ink) } else { indexed(shade, ink) }
}

fn indexed(shade: F32, ink: Ink) -> Text {
  match ink {
    :grey => "5;{255 - nearest(shade, 24)}"
    :brown => "5;{browns_of_256[nearest(shade, browns_of_256.size)]}"
  }
}

fn rgb(shade: F32, ink: Ink) -> Text {
  [red, green, blue] = match ink {
    :grey => [255 - nearest(shade, 256); 3]
    :brown => brown(shade)
  }

  "2;{red};{green};{blue}"
}

fn brown(shade: F32) -> [Int; 3] {
  position = shade * F32(browns_per_shade)
  below = position.to_int_clamped(0, browns.size - 2)
  above_share = nearest(position - F32(below), 257)
  var mixed = browns[below]
  for channel, above in browns[below + 1] {
    mixed[channel] = (mixed[channel] * (256 - above_share) + above * above_share) / 256
  }

  mixed
}

// Picks one of `count` levels that run from 0 to 1. Anything darker gets the last.
fn nearest(shade: F32, count: Int) -> Int {
  require count > 0

  (shade * F32(count - 1)).round().to_int_clamped(0, count - 1)
}
