// What one heat step does to each cell, in exact arithmetic, and why it conserves heat.
import /src/chip
import /src/grid { side }
import /src/heat
import ./cells { Cells }

pub type Layer = chip | batter

pub spec fn covers(layer: Layer, y: Int, x: Int) -> Bool {
  cells.is_on_grid(y, x) and (layer is :chip or grid.has_batter[y * side + x])
}

// So many 1024ths of a difference in heat, to the nearest unit.
pub spec fn share(difference: Int, conductance: Int) -> Int {
  (difference * conductance + 512) >> 10
}

// What flows along a layer from one cell to another.
pub spec fn flow(warmth: Cells, layer: Layer, y: Int, x: Int, to_y: Int, to_x: Int) -> Int {
  if not covers(layer, y, x) or not covers(layer, to_y, to_x) { return 0 }
  difference = warmth.at(y, x) - warmth.at(to_y, to_x)
  match layer {
    :chip => share(difference, heat.along_chip)
    :batter => share(difference, heat.along_batter)
  }
}

// Spreads heat east and west.
pub spec fn across(warmth: Cells, layer: Layer) -> Cells {
  opaque

  claim every y in 0..side {
    every x in 0..side {
      result.at(y, x)
        == warmth.at(y, x)
          - flow(warmth, layer, y, x, y, x + 1)
          + flow(warmth, layer, y, x - 1, y, x)
    }
  }

  Cells.of(
    (y, x) => warmth.at(y, x)
      - flow(warmth, layer, y, x, y, x + 1)
      + flow(warmth, layer, y, x - 1, y, x)
  )
}

// Spreads heat north and south.
pub spec fn down(warmth: Cells, layer: Layer) -> Cells {
  opaque

  claim every y in 0..side {
    every x in 0..side {
      result.at(y, x)
        == warmth.at(y, x)
          - flow(warmth, layer, y, x, y + 1, x)
          + flow(warmth, layer, y - 1, x, y, x)
    }
  }

  Cells.of(
    (y, x) => warmth.at(y, x)
      - flow(warmth, layer, y, x, y + 1, x)
      + flow(warmth, layer, y - 1, x, y, x)
  )
}

// The heat in each layer as a step begins, and what the cores add to the chip.
pub spec data Step { chip: Cells, batter: Cells, power: Cells }

pub spec fn Step.warmed(self) -> Cells { @chip.plus(@power) }

pub spec fn Step.spread_chip(self) -> Cells { down(across(@warmed(), :chip), :chip) }

pub spec fn Step.spread_batter(self) -> Cells { down(across(@batter, :batter), :batter) }

// What then rises from the chip into the batter.
pub spec fn Step.rising(self, y: Int, x: Int) -> Int {
  difference = @spread_chip().at(y, x) - @spread_batter().at(y, x)
  if covers(:batter, y, x) { share(difference, heat.chip_to_batter) } else { 0 }
}

// Last, the heat sink and the air each take their share.
pub spec fn Step.to_sink(self, y: Int, x: Int) -> Int {
  share(@spread_chip().at(y, x) - @rising(y, x), heat.chip_to_heat_sink)
}

pub spec fn Step.to_air(self, y: Int, x: Int) -> Int {
  share(@spread_batter().at(y, x) + @rising(y, x), heat.batter_to_air)
}

pub spec fn Step.next_chip(self) -> Cells {
  opaque

  claim every y in 0..side {
    every x in 0..side {
      result.at(y, x) == @spread_chip().at(y, x) - @rising(y, x) - @to_sink(y, x)
    }
  }

  Cells.of((y, x) => @spread_chip().at(y, x) - @rising(y, x) - @to_sink(y, x))
}

pub spec fn Step.next_batter(self) -> Cells {
  opaque

  claim every y in 0..side {
    every x in 0..side {
      result.at(y, x) == @spread_batter().at(y, x) + @rising(y, x) - @to_air(y, x)
    }
  }

  Cells.of((y, x) => @spread_batter().at(y, x) + @rising(y, x) - @to_air(y, x))
}

pub spec fn Step.lost(self) -> Cells {
  opaque

  claim every y in 0..side {
    every x in 0..side { result.at(y, x) == @to_sink(y, x) + @to_air(y, x) }
  }

  Cells.of((y, x) => @to_sink(y, x) + @to_air(y, x))
}

// No cell is colder than the room or hotter than throttling allows, even with the cores' heat.
pub spec fn Step.is_in_range(self) -> Bool {
  opaque

  @warmed().is_within(0, side, chip.most_heat) and @batter.is_within(0, side, chip.most_heat)
}

// What was there and what's added is what's left and what's lost.
pub proof fn conserves_heat(step: Step) {
  claim step.chip.total() + step.batter.total() + step.power.total()
    == step.next_chip().total() + step.next_batter().total() + step.lost().total()

  cells.rows_add_up(step.chip, step.power, step.warmed(), side)

  // Heat only moves from cell to cell as it spreads along each layer.
  across_conserves(step.warmed(), :chip, side)
  across_conserves(step.batter, :batter, side)
  down_conserves(across(step.warmed(), :chip), :chip)
  down_conserves(across(step.batter, :batter), :batter)

  before = step.spread_chip().plus(step.spread_batter())
  after = step.next_chip().plus(step.next_batter())
  cells.rows_add_up(step.spread_chip(), step.spread_batter(), before, side)
  cells.rows_add_up(step.next_chip(), step.next_batter(), after, side)
  cells.rows_add_up(after, step.lost(), before, side)
}

proof fn across_conserves(warmth: Cells, layer: Layer, rows: Int) {
  require 0 <= rows <= side
  claim across(warmth, layer).rows_total(0, rows) == warmth.rows_total(0, rows)

  if rows > 0 {
    across_conserves(warmth, layer, rows - 1)
    leaves_eastward(warmth, layer, rows - 1, side)
  }
}

// The first columns of a row only lose what flows out of the last of them.
proof fn leaves_eastward(warmth: Cells, layer: Layer, y: Int, columns: Int) {
  require 0 <= y < side, 0 <= columns <= side
  claim across(warmth, layer).row_total(y, columns)
    == warmth.row_total(y, columns) - flow(warmth, layer, y, columns - 1, y, columns)

  if columns > 0 { leaves_eastward(warmth, layer, y, columns - 1) }
}

proof fn down_conserves(warmth: Cells, layer: Layer) {
  claim down(warmth, layer).total() == warmth.total()

  leaves_southward(warmth, layer, side)
}

// What flows into row y from the row above, in its first columns.
spec fn southward(warmth: Cells, layer: Layer, y: Int, columns: Int) -> Int {
  claim 0 < y < side or result == 0

  if columns <= 0 { return 0 }
  southward(warmth, layer, y, columns - 1) + flow(warmth, layer, y - 1, columns - 1, y, columns - 1)
}

// The first rows only lose what flows out of the last of them.
proof fn leaves_southward(warmth: Cells, layer: Layer, rows: Int) {
  require 0 <= rows <= side
  claim down(warmth, layer).rows_total(0, rows)
    == warmth.rows_total(0, rows) - southward(warmth, layer, rows, side)

  if rows > 0 {
    leaves_southward(warmth, layer, rows - 1)
    passes_through(warmth, layer, rows - 1, side)
  }
}

proof fn passes_through(warmth: Cells, layer: Layer, y: Int, columns: Int) {
  require 0 <= y < side, 0 <= columns <= side
  claim down(warmth, layer).row_total(y, columns)
    == warmth.row_total(y, columns)
      + southward(warmth, layer, y, columns)
      - southward(warmth, layer, y + 1, columns)

  if columns > 0 { passes_through(warmth, layer, y, columns - 1) }
}

// Spreading never takes a cell below 0, or above the hottest of those around it.
pub proof fn spreading_stays_within(warmth: Cells, layer: Layer, from: Int, to: Int, most: Int) {
  require warmth.is_within(from, to, most)
  claim across(warmth, layer).is_within(from, to, most)
  claim down(across(warmth, layer), layer).is_within(from + 1, to - 1, most)
}

pub proof fn stays_within(step: Step, from: Int, to: Int, most: Int) {
  require step.warmed().is_within(from, to, most), step.batter.is_within(from, to, most)
  claim step.next_chip().is_within(from + 1, to - 1, most)
  claim step.next_batter().is_within(from + 1, to - 1, most)

  spreading_stays_within(step.warmed(), :chip, from, to, most)
  spreading_stays_within(step.batter, :batter, from, to, most)
}

// Every stage of a step is then in that range too.
pub proof fn stages_are_in_range(step: Step) {
  require step.is_in_range()
  claim step.warmed().is_within(0, side, chip.most_heat)
  claim step.batter.is_within(0, side, chip.most_heat)
  claim across(step.warmed(), :chip).is_within(0, side, chip.most_heat)
  claim across(step.batter, :batter).is_within(0, side, chip.most_heat)
}

// Only its own core can take a cell over the limit. Near the limit, it loses more to the heat sink
// than it could gain from the hottest neighbours and batter.
pub proof fn stays_under_limit(step: Step, y: Int, x: Int) {
  require cells.is_on_grid(y, x), step.is_in_range(), step.warmed().at(y, x) <= chip.limit
  claim step.next_chip().at(y, x) <= chip.limit

  spreading_stays_within(step.warmed(), :chip, -1, side + 1, chip.most_heat)
  spreading_stays_within(step.batter, :batter, -1, side + 1, chip.most_heat)
  prove across(step.warmed(), :chip).at(y, x) <= chip.limit + heat.per_degree / 4
}
