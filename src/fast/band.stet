// A quarter of the chip and of the pancake, which one thread cooks.
//
// Threads are slow to meet, so a band cooks for a *stretch* of several steps without hearing from
// the others. To do that it also works out the rows around it, as far as they can still affect it.
import /src/chip
import /src/grid { cores_across, side }
import /src/heat
import ./level
import ./sweep { BatterSweep, Layer, Power }
import ./vector { CoreRow, Row, Totals, Vector, lanes, strands }

pub const count = 4
pub const strips = cores_across / count
pub const rows = side / count
pub type Number = Int where 0 <= it < count

// A longer stretch could brown a cell by more than a float can count.
pub const longest_stretch = 9
pub type Stretch = Int where 0 <= it <= longest_stretch

// A row of cores and the cells over it, which is what bands pass to each other. A core is
// throttled while it's above its threshold, which is lower if it's throttled already.
pub data Strip { chip: [Row; 2], batter: [Row; 2], thresholds: CoreRow }

const limit = level.of(heat.at_celsius(chip.limit_celsius))
const resume = level.of(heat.at_celsius(chip.resume_celsius))

const cold_row: Row = [[level.zero; lanes]; strands]

pub const cold = Strip {
  chip: [cold_row; 2],
  batter: [cold_row; 2],
  thresholds: [[limit; lanes]; 2],
}

// Floats count exactly from here up to as far above 0.
const no_dose: F32 = -16_777_216.0

pub type Band {
  pub readonly doses: [[Totals; strands]; rows] = [[[0; lanes]; strands]; rows],
  // The ledger, for the band's own cells and cores.
  pub readonly put_in: Totals = [0; lanes],
  pub readonly lost: Totals = [0; lanes],
  pub readonly trips: Totals = [0; lanes],
  pub readonly peak: Vector = [level.zero; lanes],
  // The rest is scratch space for a stretch.
  chip: Layer = [cold_row; side],
  batter: Layer = [cold_row; side],
  thresholds: [CoreRow; cores_across] = [cold.thresholds; cores_across],
  power: Power = [[[0.0; lanes]; 2]; cores_across],
  new_doses: [Row; rows] = [[[no_dose; lanes]; strands]; rows],
}

pub fn Band.new() -> Band { Band {} }

// Cooks for a stretch, from the whole chip's state `before`, and puts the band's part in `after`.
// `demand` is the power of the cores that aren't throttled.
pub simd fn Band.cook(
  edit self,
  number: Number,
  before: [Strip; cores_across],
  demand: Power,
  steps: Stretch,
  edit after: [Strip],
) {
  require after.size == strips

  // Heat crosses a row in a step, and can then throttle a core that also heats the row beyond.
  first = number * strips
  for y in max(first - steps, 0)..min(first + strips + steps, cores_across) {
    for half in 0..2 {
      @chip[2 * y + half] = before[y].chip[half]
      @batter[2 * y + half] = before[y].batter[half]
    }

    @thresholds[y] = before[y].thresholds
  }

  var put_in = [F32(0); lanes], lost = [F32(0); lanes]
  for steps_left in reverse 0..steps {
    @throttle(number, demand, steps_left + 1)
    for y in first..first + strips {
      put_in = vector.add(put_in, vector.add(@power[y][0], @power[y][1]))
    }

    lost = vector.add(lost, @step(number, 2 * steps_left))
  }

  vector.add_to(edit @put_in, vector.of(k => 4.0 * put_in[k]))
  vector.add_to(edit @lost, lost)
  @count_doses()
  for i, edit strip in after {
    y = first + i
    for half in 0..2 {
      strip.chip[half] = @chip[2 * y + half]
      strip.batter[half] = @batter[2 * y + half]
    }

    strip.thresholds = @thresholds[y]
  }
}

// Sets the power of the band's cores, and of `margin` more rows of them on each side.
inline fn Band.throttle(edit self, number: Number, demand: Power, margin: Stretch) {
  first = number * strips
  var peak = @peak, trips = [F32(0); lanes]
  for y in max(first - margin, 0)..min(first + strips + margin, cores_across) {
    is_own = F32(Int(first <= y < first + strips))
    for j in 0..2 {
      (upper, lower) = (@chip[2 * y], @chip[2 * y + 1])
      reading = vector.larger(
        vector.larger(upper[2 * j], upper[2 * j + 1]),
        vector.larger(lower[2 * j], lower[2 * j + 1]),
      )
      threshold = @thresholds[y][j]
      peak = vector.larger(peak, reading)
      trips = vector.of(k => {
        if (reading[k] > threshold[k]) & (threshold[k] == limit) {
          trips[k] + is_own
        } else {
          trips[k]
        }
      })

      @power[y][j] = vector.of(k => if reading[k] > threshold[k] { 0.0 } else { demand[y][j][k] })
      @thresholds[y][j] = vector.of(k => if reading[k] > threshold[k] { resume } else { limit })
    }
  }

  @peak = peak
  vector.add_to(edit @trips, trips)
}

// Runs one heat step on the band's rows, and on `margin` more on each side. Returns the heat that
// its own rows lost.
inline fn Band.step(edit self, number: Number, margin: Int) -> Vector {
  require 0 <= margin <= side

  first = number * rows
  (start, end) = (max(first - margin, 0), min(first + rows + margin, side))
  sweep.warm_chip(edit @chip, @power, start, end)

  var pass = BatterSweep.new(@batter, start), lost = [F32(0); lanes]
  for y in start..first { _ = pass.finish_row(edit @chip, edit @batter, y) }
  for y in first..first + rows {
    lost = vector.add(lost, pass.finish_row(edit @chip, edit @batter, y))
    sweep.brown(edit @new_doses[y - first], @batter[y])
  }

  for y in first + rows..end { _ = pass.finish_row(edit @chip, edit @batter, y) }
  lost
}

inline fn Band.count_doses(edit self) {
  for y in 0..rows {
    for j in 0..strands {
      for k in 0..lanes {
        @doses[y][j][k] += @new_doses[y][j][k].to_int_clamped(-(1 << 24), 1 << 24) + (1 << 24)
      }

      @new_doses[y][j] = [no_dose; lanes]
    }
  }
}
