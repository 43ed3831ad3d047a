// One heat step for a range of rows, in two sweeps. Each cell gets what `Heat.step` and
// `Pancake.brown` would give it, but all of a row's stages are done while it's in registers.
//
// A sweep also reads the row on each side of its range.
import /src/grid { cores_across, side }
import /src/heat
import ./level
import ./rim
import ./vector { CoreGrid, Row, Vector, lanes, strands }

// The level of each cell in the chip, or in the batter.
pub type Layer = [Row; side]

// What each core adds to each of its cells in a step.
pub type Power = CoreGrid

// Warms the chip's rows from `start` up to `end`, and spreads their heat along the chip.
pub inline fn warm_chip(edit chip: Layer, power: Power, start: Int, end: Int) {
  require 0 <= start < end <= side

  // Past the chip's edge, a row is its own neighbour, so nothing flows.
  share = level.fraction(heat.along_chip)
  above = warmed(chip, power, max(start - 1, 0))
  var row = warmed(chip, power, start), filled = copy row
  for j in 0..strands {
    filled[j] = vector.of(k => row[j][k] + level.flow(above[j][k], row[j][k], share))
  }

  for y in start..end {
    below = warmed(chip, power, min(y + 1, side - 1))
    for j in 0..strands {
      flow = vector.of(k => level.flow(row[j][k], below[j][k], share))
      chip[y][j] = vector.subtract(filled[j], flow)
      filled[j] = vector.add(below[j], flow)
    }

    row = below
  }
}

// Returns a row of the chip once it has its cores' heat, and that has spread east and west.
inline fn warmed(chip: Layer, power: Power, y: Int) -> Row {
  require 0 <= y < side

  var row = chip[y], flows = copy row
  for j in 0..strands { row[j] = vector.add(row[j], power[y / 2][j / 2]) }
  for j in 0..strands {
    east = if j + 1 < strands { row[j + 1] } else { vector.from_next(row[0]) }
    flows[j] = vector.of(k => level.flow(row[j][k], east[k], chip_eastward[j][k]))
  }

  for j in 0..strands {
    arriving = if j > 0 { flows[j - 1] } else { vector.from_previous(flows[strands - 1]) }
    row[j] = vector.add(vector.subtract(row[j], flows[j]), arriving)
  }

  row
}

const chip_eastward: Row =
  vector.row_of(x => if x + 1 < side { level.fraction(heat.along_chip) } else { 0.0 })

// The rest of the step, which goes down the batter a row at a time. `row` is the next row to
// finish, as its southward flow sees it, and `filled` is that row plus the flow from the north.
pub type BatterSweep { row: Row, filled: Row }

pub inline fn BatterSweep.new(batter: Layer, start: Int) -> BatterSweep {
  require 0 <= start < side

  above = spread_batter(batter, max(start - 1, 0))
  var sweep = BatterSweep { row: above, filled: above }
  _ = sweep.flow_south(batter, start - 1)
  sweep
}

// Spreads heat along row y of the batter, passes heat up to it from the chip, and cools them both.
// Returns how much heat was lost, lane by lane.
pub inline fn BatterSweep.finish_row(
  edit self,
  edit chip: Layer,
  edit batter: Layer,
  y: Int,
) -> Vector {
  require 0 <= y < side

  row = @flow_south(batter, y)
  var lost = [[F32(0); lanes]; strands]
  for j in 0..strands {
    (under, share) = (chip[y][j], rim.shares(y).up[j])
    drop = vector.of(k => level.drop(under[k], row[j][k]))
    (cool_chip, to_sink) =
      cool(vector.of(k => level.give(under[k], drop[k], share[k])), heat.chip_to_heat_sink)
    (cool_batter, to_air) =
      cool(vector.of(k => level.receive(row[j][k], drop[k], share[k])), heat.batter_to_air)
    (chip[y][j], batter[y][j]) = (cool_chip, cool_batter)
    lost[j] = vector.add(to_sink, to_air)
  }

  vector.add(vector.add(lost[0], lost[1]), vector.add(lost[2], lost[3]))
}

// Returns row y once heat has flowed between it and the next, and moves on to that one.
inline fn BatterSweep.flow_south(edit self, batter: Layer, y: Int) -> Row {
  require -1 <= y < side

  below = spread_batter(batter, min(y + 1, side - 1))
  var finished = @filled
  for j in 0..strands {
    share = rim.southward(y)[j]
    drop = vector.of(k => level.drop(@row[j][k], below[j][k]))
    finished[j] = vector.of(k => level.give(finished[j][k], drop[k], share[k]))
    @filled[j] = vector.of(k => level.receive(below[j][k], drop[k], share[k]))
  }

  @row = below
  finished
}

// Returns a row of the batter once its heat has spread east and west.
inline fn spread_batter(batter: Layer, y: Int) -> Row {
  require 0 <= y < side

  before = batter[y]
  var row = before
  for j in 0..strands {
    share = rim.shares(y).east[j]
    east = if j + 1 < strands { before[j + 1] } else { vector.from_next(before[0]) }
    drop = vector.of(k => level.drop(before[j][k], east[k]))
    row[j] = vector.of(k => level.give(row[j][k], drop[k], share[k]))
    if j + 1 < strands {
      row[j + 1] = vector.of(k => level.receive(east[k], drop[k], share[k]))
    } else {
      first = vector.from_next(row[0])
      row[0] = vector.from_previous(vector.of(k => level.receive(first[k], drop[k], share[k])))
    }
  }

  row
}

// Returns the cooler levels, and what they lost.
inline fn cool(levels: Vector, conductance: Int) -> (Vector, Vector) {
  cooler = vector.of(k => level.cooled(levels[k], level.fraction(conductance)))
  (cooler, vector.subtract(levels, cooler))
}

// Adds a step's browning to a row's doses.
pub inline fn brown(edit doses: Row, batter: Row) {
  for j in 0..strands {
    excess = vector.of(k => level.excess(batter[j][k]))
    doses[j] = vector.of(k => excess[k].mul_add(excess[k], doses[j][k]))
  }
}
