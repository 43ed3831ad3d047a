// scheduler.stet's plan, to the last bit, worked out in the griddle's bands.
import parallel
import /src/chip
import /src/forecast
import /src/grid { cores_across, side }
import /src/picture { Shades }
import /src/pancake
import /src/scheduler
import ./band { Doses, Strip }
import ./convolve
import ./level
import ./rim
import ./vector { CoreGrid, CoreRow, Row, lanes, strands }

type Rows = [Row; band.rows]
const blank: Rows = [[[0.0; lanes]; strands]; band.rows]

// How one band of the pancake is coming along.
pub type Outlook {
  wanted: Rows,
  // The batter's temperature now, if every forecast had been right.
  expected: Rows = blank,
  // What another degree is worth in each cell.
  worth: Rows = blank,
}

pub type Outlooks = [Outlook; band.count]

// How many tasks each core should run on average.
pub type Plan = CoreGrid
pub const idle: Plan = vector.no_cores

// Appraises a pancake that has yet to be cooked.
pub fn outlooks(wanted: Shades, steps: Size) -> Outlooks {
  var all = [Outlook { wanted: blank }; band.count]
  for number, edit outlook in all {
    for y, edit row in outlook.wanted {
      row = vector.row_of(x => wanted[(number * band.rows + y) * side + x])
    }

    outlook.appraise(number, idle, band.raw, [band.cold; band.strips], steps)
  }

  all
}

// Predicts how the band would turn out under the plan, and so what more heat is worth.
pub simd fn Outlook.appraise(
  edit self,
  number: band.Number,
  plan: Plan,
  doses: [Doses; band.rows],
  strips: [Strip],
  steps_left: Size,
) {
  require strips.size == band.strips

  // Each cell's worth takes the place of its settled temperature.
  first = number * band.rows
  convolve.spread(forecast.measured, plan, first, edit @worth)
  time_left = scheduler.time_for(steps_left)
  for y in 0..band.rows {
    for j in 0..strands {
      settled = @worth[y][j]
      expected = vector.of(k => scheduler.settle(@expected[y][j][k], settled[k]))
      cooked = vector.of(k => pancake.shade(F32(doses[y][j][k])))
      worth = vector.of(k => {
        missed = scheduler.to_degrees(strips[y / 2].batter[y % 2][j][k] - level.zero) - expected[k]
        scheduler.worth_of_a_degree(@wanted[y][j][k] - cooked[k], settled[k] + missed, time_left)
      })

      @expected[y][j] = expected
      @worth[y][j] =
        vector.of(k => if rim.shares(first + y).up[j][k] > 0.0 { worth[k] } else { 0.0 })
    }
  }
}

// Moves each core's plan by its slope, within what the core and the tasks allow.
pub fn revise(edit plan: Plan, outlooks: Outlooks, task_count: Size) {
  parallel.each_index(band.count, k => {
    follow(k * band.strips, outlooks, edit plan.chunk(k, band.strips))
  })

  ration(edit plan, task_count)
}

const rate: F32 = scheduler.rate_for(forecast.measured)

simd fn follow(first: Size, outlooks: Outlooks, edit plan: [CoreRow]) {
  require first + plan.size <= cores_across

  for i, edit loads in plan {
    slopes = convolve.gather(
      forecast.measured,
      first + i,
      y => outlooks[y / band.rows].worth[y % band.rows],
    )
    for j in 0..2 {
      loads[j] = vector.of(k => (loads[j][k] + rate * slopes[j][k]).clamp(0.0, F32(chip.slots)))
    }
  }
}

// Scales the plan down if it asks for more tasks than there are.
simd fn ration(edit plan: Plan, task_count: Size) {
  // Adding up core by core is slow, and within 0.01% of this.
  var sums = [F32(0); lanes]
  for loads in plan { sums = vector.add(sums, vector.add(loads[0], loads[1])) }
  if vector.sum(sums) < 0.999 * F32(task_count) { return }

  var total = F32(0)
  for loads in plan {
    for k in 0..lanes { total = total + loads[0][k] + loads[1][k] }
  }

  if total > F32(task_count) {
    share = F32(task_count) / total
    for edit loads in plan {
      for j in 0..2 { loads[j] = vector.of(k => loads[j][k] * share) }
    }
  }
}
