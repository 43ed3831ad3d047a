// How batter browns, and how close a pancake is to its picture.
import ./grid { cell_count, side }
import ./heat
import ./model/cells { Cells }
import ./picture { Shades }

// Batter doesn't brown below this temperature. Above it, the rate is the square of the excess.
pub const onset_celsius = 120
pub const onset = heat.at_celsius(onset_celsius)

// Batter goes from pale to its darkest brown in 20,000 steps at 50 °C above the onset.
pub const square_degree_steps = 50 * 50 * 20_000

// The excess is rounded down to 16ths of a degree, so that its square fits in 32 bits.
pub const excess_shift = 8
const excess_per_degree = heat.per_degree >> excess_shift
const darkest_dose = square_degree_steps * excess_per_degree * excess_per_degree

// Doses are whole numbers, since a float would stop growing in a long, slow cook.
pub type Pancake { pub readonly doses: [Int; cell_count] = [0; cell_count] }

pub fn Pancake.new() -> Pancake { Pancake {} }

// How much a cell browns in one step, if its batter has this much heat.
pub spec fn dose_from(warmth: Int) -> Int {
  excess = max(warmth - onset, 0) >> excess_shift
  excess * excess
}

// Cooks for one step. `batter` is the heat in each cell.
pub simd fn Pancake.brown(edit self, batter: [heat.Warmth]) {
  require batter.size == cell_count
  claim every cell in 0..cell_count { @doses[cell] >= (old @doses)[cell] }
  claim every cell in 0..cell_count { @doses[cell] == (old @doses)[cell] + dose_from(batter[cell]) }

  for cell in 0..cell_count {
    excess = (max(batter[cell], i32(onset)) - i32(onset)) >> excess_shift
    @doses[cell] += Int(excess) * Int(excess)
  }
}

pub fn Pancake.shades(self) -> Shades {
  claim every cell in 0..cell_count { identical(result[cell], shade(F32(@doses[cell]))) }

  var shades = [F32(0); cell_count]
  for cell, dose in @doses { shades[cell] = shade(F32(dose)) }
  shades
}

pub spec fn is_shade_of(darkness: F32, dose: Int) -> Bool {
  Int.of(dose) is some(whole) and identical(darkness, shade(F32(whole)))
}

pub spec fn are_shades_of(shades: Shades, doses: Cells) -> Bool {
  every cell in 0..cell_count {
    is_shade_of(shades[cell], doses.at(cell / side, cell % side))
  }
}

pub inline fn shade(dose: F32) -> F32 { dose / F32(darkest_dose) }

// So a cell whose dose never falls never gets paler.
pub proof fn a_larger_dose_is_no_paler(less: Int, more: Int) {
  require 0 <= less <= more <= Int.max_value()
  claim shade(F32(less)) <= shade(F32(more))
}

// The root mean square of the difference, over the cells that have batter.
pub fn error(cooked: Shades, wanted: Shades) -> F64 {
  batter_mean(cell => F64(cooked[cell] - wanted[cell]).powi(2)).sqrt()
}

// The error of the best pancake that's one shade all over, which is the score to beat.
pub fn even_error(wanted: Shades) -> F64 {
  error([F32(batter_mean(cell => F64(wanted[cell]))); cell_count], wanted)
}

fn batter_mean(value: fn(grid.Cell) -> F64) -> F64 {
  var total = 0.0, count = 0
  for cell in 0..cell_count {
    if grid.has_batter[cell] { (total, count) = (total + value(cell), count + 1) }
  }

  total / F64(count)
}
