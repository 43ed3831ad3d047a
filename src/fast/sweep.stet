// One heat step for a range of rows, in two sweeps. Each cell gets what `Heat.step` and
// `Pancake.brown` would give it, but all of a row's stages are done while it's in registers.
//
// A sweep also reads the row on each side of its range. `model` is the step that it's proved to
// carry out, and takes no time or room.
import /src/chip { most_heat }
import /src/grid { cores_across, side }
import /src/heat
import /src/model/cells { Cells }
import /src/model/step { Step }
import /src/pancake
import ./exact
import ./level
import ./rim
import ./vector { CoreGrid, CoreRow, Row, Vector, lanes, strands }

part proofs/sweep

// The level of each cell in the chip, or in the batter.
pub type LevelGrid = [Row; side]

// What each core adds to each of its cells in a step.
pub type Power = CoreGrid

// The row's levels are row y of `cells`.
pub spec fn shows(row: Row, cells: Cells, y: Int) -> Bool {
  opaque

  every j in 0..strands {
    every k in 0..lanes { level.holds(row[j][k], cells.at(y, strands * k + j)) }
  }
}

// The same holds for each row from `start` up to `end`.
pub spec fn rows_show(levels: LevelGrid, cells: Cells, start: Int, end: Int) -> Bool {
  every y in max(start, 0)..min(end, side) { shows(levels[y], cells, y) }
}

// A row of cores has what's added to each cell of row y.
pub spec fn supplies(cores: CoreRow, cells: Cells, y: Int) -> Bool {
  opaque

  every j in 0..strands {
    every k in 0..lanes { exact.equals(cores[j / 2][k], cells.at(y, strands * k + j)) }
  }
}

pub spec fn rows_supply(power: Power, cells: Cells, start: Int, end: Int) -> Bool {
  every y in max(start, 0)..min(end, side) { supplies(power[y / 2], cells, y) }
}

// The sum of the cells of row y that are in lane k.
pub spec fn in_lane(cells: Cells, y: Int, k: Int) -> Int {
  x = strands * k
  cells.at(y, x) + cells.at(y, x + 1) + cells.at(y, x + 2) + cells.at(y, x + 3)
}

// The most heat that those can lose in a step.
pub const most_lost = strands * most_heat * (heat.chip_to_heat_sink + heat.batter_to_air) / 1024

// Warms the chip's rows from `start` up to `end`, and spreads their heat along the chip.
pub inline fn warm_chip(
  edit chip: LevelGrid,
  power: Power,
  start: Int,
  end: Int,
  model: ProofOnly<Step>,
) {
  require 0 <= start < end <= side
  proved require model.is_in_range()
  proved require rows_show(chip, model.chip, start - 1, end + 1)
  proved require rows_supply(power, model.power, start - 1, end + 1)
  claim rows_show(chip, model.spread_chip(), start, end)

  // Past the chip's edge, a row is its own neighbour, so nothing flows.
  share = level.fraction(heat.along_chip)
  above = warmed(chip, power, max(start - 1, 0), model)
  var row = warmed(chip, power, start, model), filled = copy row
  for j in 0..strands {
    filled[j] = vector.of(k => row[j][k] + level.flow(above[j][k], row[j][k], share))
  }

  spec across = step.across(model.warmed(), :chip)
  prove every j in 0..strands {
    every k in 0..lanes {
      level.holds(filled[j][k], with_inflow(across, :chip, start, strands * k + j))
    }
  } by {
    chip_fills(above[j][k], row[j][k], across, start, strands * k + j)
  }

  for y in start..end {
    invariant rows_show(chip, model.spread_chip(), start, y)
      and rows_show(chip, model.chip, y, end + 1)
    invariant y == side or (shows(row, across, y) and is_filled(filled, across, :chip, y))

    below = warmed(chip, power, min(y + 1, side - 1), model)
    spec was_filled = filled
    for j in 0..strands {
      flow = vector.of(k => level.flow(row[j][k], below[j][k], share))
      chip[y][j] = vector.subtract(filled[j], flow)
      filled[j] = vector.add(below[j], flow)
    }

    prove every j in 0..strands {
      every k in 0..lanes {
        level.holds(chip[y][j][k], model.spread_chip().at(y, strands * k + j))
          and (y + 1 == side
            or level.holds(filled[j][k], with_inflow(across, :chip, y + 1, strands * k + j)))
      }
    } by {
      chip_drains(was_filled[j][k], row[j][k], below[j][k], across, y, strands * k + j)
      if y + 1 < side {
        chip_fills(row[j][k], below[j][k], across, y + 1, strands * k + j)
      }
    }

    row = below
  }
}

// Returns a row of the chip once it has its cores' heat, and that has spread east and west.
inline fn warmed(chip: LevelGrid, power: Power, y: Int, model: ProofOnly<Step>) -> Row {
  require 0 <= y < side
  proved require model.is_in_range()
  proved require shows(chip[y], model.chip, y), supplies(power[y / 2], model.power, y)
  claim shows(result, step.across(model.warmed(), :chip), y)

  var row = chip[y], flows = copy row
  for j in 0..strands { row[j] = vector.add(row[j], power[y / 2][j / 2]) }
  prove every j in 0..strands {
    every k in 0..lanes {
      level.holds(row[j][k], model.warmed().at(y, strands * k + j))
    }
  } by {
    warms(chip[y][j][k], power[y / 2][j / 2][k], model, y, strands * k + j)
  }

  spec before = row
  for j in 0..strands {
    east = if j + 1 < strands { row[j + 1] } else { vector.from_next(row[0]) }
    flows[j] = vector.of(k => level.flow(row[j][k], east[k], chip_eastward[j][k]))
  }

  prove every j in 0..strands {
    every k in 0..lanes { identical(flows[j][k], flow_east(before, j, k)) }
  }

  for j in 0..strands {
    arriving = if j > 0 { flows[j - 1] } else { vector.from_previous(flows[strands - 1]) }
    row[j] = vector.add(vector.subtract(row[j], flows[j]), arriving)
  }

  proof chip_spreads_across(before, flows, row, model.warmed(), y)
  row
}

const chip_eastward: Row =
  vector.row_of(x => if x + 1 < side { level.fraction(heat.along_chip) } else { 0.0 })

// The rest of the step, which goes down the batter a row at a time. `row` is the next row to
// finish, as its southward flow sees it, and `filled` is that row plus the flow from the north.
pub type BatterSweep { row: Row, filled: Row }

// The next row to finish is row y.
pub spec fn BatterSweep.is_at(self, y: Int, model: Step) -> Bool {
  across = step.across(model.batter, :batter)
  y == side or (shows(@row, across, y) and is_filled(@filled, across, :batter, y))
}

pub inline fn BatterSweep.new(
  batter: LevelGrid,
  start: Int,
  model: ProofOnly<Step>,
) -> BatterSweep {
  require 0 <= start < side
  proved require rows_show(batter, model.batter, start - 1, start + 1)
  proved require model.is_in_range()
  claim result.is_at(start, model)

  above = spread_batter(batter, max(start - 1, 0), model)
  var sweep = BatterSweep { row: above, filled: above }
  _ = sweep.flow_south(batter, start - 1, model)
  sweep
}

// Spreads heat along row y of the batter, passes heat up to it from the chip, and cools them both.
// Returns how much heat was lost, lane by lane.
pub inline fn BatterSweep.finish_row(
  edit self,
  edit chip: LevelGrid,
  edit batter: LevelGrid,
  y: Int,
  model: ProofOnly<Step>,
) -> Vector {
  require 0 <= y < side
  proved require model.is_in_range(), @is_at(y, model), rows_show(batter, model.batter, y, y + 2)
  proved require shows(chip[y], model.spread_chip(), y)
  claim @is_at(y + 1, model)
  claim shows(chip[y], model.next_chip(), y) and shows(batter[y], model.next_batter(), y)
  claim every other in 0..side {
    other == y
      or (identical(chip[other], (old chip)[other])
        and identical(batter[other], (old batter)[other]))
  }

  claim every k in 0..lanes {
    exact.equals(result[k], in_lane(model.lost(), y, k))
      and 0 <= in_lane(model.lost(), y, k) <= most_lost
  }

  row = @flow_south(batter, y, model)
  var lost = [[F32(0); lanes]; strands]
  for j in 0..strands {
    (under, share) = (chip[y][j], rim.shares(y).up[j])
    drop = vector.of(k => level.drop(under[k], row[j][k]))
    (cool_chip, to_sink) =
      cool(vector.of(k => level.give(under[k], drop[k], share[k])), heat.chip_to_heat_sink)
    (cool_batter, to_air) =
      cool(vector.of(k => level.receive(row[j][k], drop[k], share[k])), heat.batter_to_air)
    (chip[y][j], batter[y][j]) = (cool_chip, cool_batter)
    lost[j] = vector.add(to_sink, to_air)
  }

  prove every j in 0..strands {
    every k in 0..lanes {
      has_risen(chip[y][j][k], batter[y][j][k], lost[j][k], model, y, strands * k + j)
    }
  } by {
    rim.matches_the_batter(y, j, k)
    rises((old chip)[y][j][k], row[j][k], rim.shares(y).up[j][k], model, y, strands * k + j)
  }

  proof losses_add_up(lost, model.lost(), y)
  vector.add(vector.add(lost[0], lost[1]), vector.add(lost[2], lost[3]))
}

// Returns row y once heat has flowed between it and the next, and moves on to that one.
inline fn BatterSweep.flow_south(
  edit self,
  batter: LevelGrid,
  y: Int,
  model: ProofOnly<Step>,
) -> Row {
  require -1 <= y < side
  proved require model.is_in_range(), shows(@row, step.across(model.batter, :batter), max(y, 0))
  proved require shows(batter[min(y + 1, side - 1)], model.batter, min(y + 1, side - 1))
  claim @is_at(y + 1, model)
  claim if y >= 0 and (old self).is_at(y, model) { shows(result, model.spread_batter(), y) }

  below = spread_batter(batter, min(y + 1, side - 1), model)
  var finished = @filled
  for j in 0..strands {
    share = rim.southward(y)[j]
    drop = vector.of(k => level.drop(@row[j][k], below[j][k]))
    finished[j] = vector.of(k => level.give(finished[j][k], drop[k], share[k]))
    @filled[j] = vector.of(k => level.receive(below[j][k], drop[k], share[k]))
  }

  spec across = step.across(model.batter, :batter)
  prove every j in 0..strands {
    every k in 0..lanes {
      y + 1 == side
        or level.holds(@filled[j][k], with_inflow(across, :batter, y + 1, strands * k + j))
    }
  } by {
    rim.matches_the_batter(y, j, k)
    if y + 1 < side {
      batter_fills(@row[j][k], below[j][k], rim.southward(y)[j][k], across, y + 1, strands * k + j)
    }
  }

  prove every j in 0..strands {
    every k in 0..lanes {
      if y >= 0 and (old self).is_at(y, model) {
        level.holds(finished[j][k], model.spread_batter().at(y, strands * k + j))
      }
    }
  } by {
    rim.matches_the_batter(y, j, k)
    if y >= 0 and (old self).is_at(y, model) {
      batter_drains(
        (old @filled)[j][k],
        @row[j][k],
        below[j][k],
        rim.southward(y)[j][k],
        across,
        y,
        strands * k + j,
      )
    }
  }

  @row = below
  finished
}

// Returns a row of the batter once its heat has spread east and west.
inline fn spread_batter(batter: LevelGrid, y: Int, model: ProofOnly<Step>) -> Row {
  require 0 <= y < side
  proved require shows(batter[y], model.batter, y)
  claim shows(result, step.across(model.batter, :batter), y)

  before = batter[y]
  var row = before
  for j in 0..strands {
    invariant every i in 0..strands {
      every k in 0..lanes {
        identical(row[i][k], exchanged(before, rim.shares(y).east, i, k, j))
      }
    }

    share = rim.shares(y).east[j]
    east = if j + 1 < strands { before[j + 1] } else { vector.from_next(before[0]) }
    drop = vector.of(k => level.drop(before[j][k], east[k]))
    row[j] = vector.of(k => level.give(row[j][k], drop[k], share[k]))
    if j + 1 < strands {
      row[j + 1] = vector.of(k => level.receive(east[k], drop[k], share[k]))
    } else {
      first = vector.from_next(row[0])
      row[0] = vector.from_previous(vector.of(k => level.receive(first[k], drop[k], share[k])))
    }
  }

  proof batter_spreads_across(before, row, model.batter, y)
  row
}

// Returns the cooler levels, and what they lost.
inline fn cool(levels: Vector, conductance: Int) -> (Vector, Vector) {
  cooler = vector.of(k => level.cooled(levels[k], level.fraction(conductance)))
  (cooler, vector.subtract(levels, cooler))
}

// Adds a step's browning to a row's doses.
pub inline fn brown(edit doses: Row, batter: Row) {
  claim every j in 0..strands {
    every k in 0..lanes {
      identical(doses[j][k], level.browned((old doses)[j][k], batter[j][k]))
    }
  }

  for j in 0..strands {
    doses[j] = vector.of(k => level.browned(doses[j][k], batter[j][k]))
  }
}
