// A greyscale picture, and how it's fitted to the pancake's grid.
import ./grid { cell_count, side }

// A darkness for each cell, from 0 for white to 1 for black. A scorched pancake goes above 1.
pub type Shades = [F32; cell_count]

// The pixels go row by row, from 0 for black up to `white`.
pub data Picture { width: Size, height: Size, white: u16, pixels: List<u16> }
  where width > 0 and height > 0 and white > 0 and pixels.size == width * height

// Scales the picture so that its longer side spans the grid, and centres it on white. Each cell is
// the average of what it covers, so fine detail turns grey and doesn't flicker in and out.
pub fn Picture.fit(self) -> Shades { fit(@width, @height, @white, i => @pixels[i]) }

// The same, for pixels that are kept in any form.
pub inline fn fit(width: Size, height: Size, white: u16, pixel: fn(Int) -> u16) -> Shades {
  require width > 0, height > 0, white > 0

  // Lengths are in units that make a pixel, a cell and the margins all whole numbers.
  pixel_size = 2 * side
  cell_size = 2 * max(width, height)
  left = (cell_size * side - pixel_size * width) / 2
  top = (cell_size * side - pixel_size * height) / 2

  var shades = [F32(0); cell_count]
  for cell in 0..cell_count {
    var ink = 0.0
    each_overlap(cell / side * cell_size - top, cell_size, pixel_size, height, (y, tall) => {
      each_overlap(cell % side * cell_size - left, cell_size, pixel_size, width, (x, wide) => {
        // Callers that never panic need this, to rule out an overflow.
        prove 0 <= tall <= pixel_size and 0 <= wide <= pixel_size
        ink += F64(tall * wide * (white - pixel(y * width + x)))
      })
    })

    shades[cell] = F32(ink / (F64(cell_size) * F64(cell_size) * F64(white)))
  }

  shades
}

// Visits each of `count` pixels in a line that a span touches, with the length that they share.
inline fn each_overlap(start: Int, length: Int, pixel_size: Int, count: Int, visit: fn(Int, Int)) {
  end = start + length
  for pixel in max(start, 0) / pixel_size..min(end.ceil_div(pixel_size), count) {
    visit(pixel, min(end, (pixel + 1) * pixel_size) - max(start, pixel * pixel_size))
  }
}
