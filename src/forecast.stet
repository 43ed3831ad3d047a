// Predicts how the heat from tasks will spread into the batter. Heat adds up, so the temperature
// under any plan is a sum of copies of one task's footprint.
import ./chip
import ./grid { cell_count, core_count, cores_across, side }
import ./heat { Heat }

// A number for each core, such as how many tasks it should run on average.
pub type PerCore = [F32; core_count]
pub type PerCell = [F32; cell_count]

// A footprint is a square of cells around a core. Its rows are two whole AVX2 vectors.
pub const span = 16
pub const margin = (span - 2) / 2

// The grid with a margin all around it, so that no footprint has to be cut at an edge.
const padded_side = side + 2 * margin
type Padded = [F32; padded_side * padded_side]

// By now the heat has come to within 1% of where it settles.
const settling_steps = 1000

// How many degrees one task adds to each cell of batter around it, once the heat has settled.
pub data Footprint { rows: [[F32; span]; span] }

// The chip is always the same, so this is measured once, when the program is built.
pub const measured: Footprint = Footprint.measure()

// Runs one core in the middle of a spare chip, and reads the batter above it.
fn Footprint.measure() -> Footprint {
  cells = grid.cells_over(core_count / 2 + cores_across / 2)
  var spare = Heat.new(), power = [i32(0); cell_count]
  for cell in cells { power[cell] = chip.slots * chip.task_power }
  for _ in 0..settling_steps { spare.step(power) }

  var rows = [[F32(0); span]; span]
  for y in 0..span {
    for x in 0..span {
      warmth = spare.batter()[cells[0] + (y - margin) * side + x - margin]
      rows[y][x] = F32(warmth) / F32(chip.slots * heat.per_degree)
    }
  }

  Footprint { rows }
}

// How many degrees the batter gains when every core runs one more task.
pub fn Footprint.degrees_per_task(self) -> F32 {
  var total = F32(0)
  for row in @rows {
    for degrees in row { total += degrees }
  }

  total * F32(core_count) / F32(cell_count)
}

// Returns how many degrees each cell would gain if the cores kept running these loads.
pub simd fn Footprint.spread(self, loads: PerCore) -> PerCell {
  var field: Padded = [0.0; padded_side * padded_side]
  for core in 0..core_count {
    load = loads[core]
    if load == 0.0 { continue }
    for y in 0..span {
      at = corner(core) + y * padded_side
      for x in 0..span { field[at + x] += load * @rows[y][x] }
    }
  }

  var degrees = [F32(0); cell_count]
  for y in 0..side {
    for x in 0..side {
      degrees[y * side + x] = field[(y + margin) * padded_side + margin + x]
    }
  }

  degrees
}

// The reverse question. Given what a degree is worth in each cell, returns what one more task is
// worth on each core.
pub simd fn Footprint.gather(self, worth: PerCell) -> PerCore {
  var field: Padded = [0.0; padded_side * padded_side]
  for y in 0..side {
    for x in 0..side {
      field[(y + margin) * padded_side + margin + x] = worth[y * side + x]
    }
  }

  var totals = [F32(0); core_count]
  for core in 0..core_count {
    var columns = [F32(0); span]
    for y in 0..span {
      at = corner(core) + y * padded_side
      for x in 0..span { columns[x] += field[at + x] * @rows[y][x] }
    }

    for column in columns { totals[core] += column }
  }

  totals
}

// Where a core's footprint starts in the padded grid.
inline fn corner(core: grid.Core) -> Int {
  2 * (core / cores_across * padded_side + core % cores_across)
}
