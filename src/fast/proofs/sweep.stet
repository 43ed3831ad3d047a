// Why each stage of a sweep gives a cell what the model does.
part of sweep

// A cell's heat once it has the flow from the north, but before the flow to the south.
spec fn with_inflow(warmth: Cells, layer: step.Layer, y: Int, x: Int) -> Int {
  warmth.at(y, x) + step.flow(warmth, layer, y - 1, x, y, x)
}

spec fn is_filled(row: Row, warmth: Cells, layer: step.Layer, y: Int) -> Bool {
  every j in 0..strands {
    every k in 0..lanes {
      level.holds(row[j][k], with_inflow(warmth, layer, y, strands * k + j))
    }
  }
}

// The cells beside a cell. They go round from one end of the row to the other.
spec fn east_of(row: Row, j: Int, k: Int) -> F32 {
  require 0 <= j < strands, 0 <= k < lanes

  if j + 1 < strands { row[j + 1][k] } else { row[0][(k + 1) % lanes] }
}

spec fn west_of(row: Row, j: Int, k: Int) -> F32 {
  require 0 <= j < strands, 0 <= k < lanes

  if j > 0 { row[j - 1][k] } else { row[strands - 1][(k + lanes - 1) % lanes] }
}

proof fn neighbours(row: Row, cells: Cells, y: Int, j: Int, k: Int) {
  spec x = strands * k + j

  require shows(row, cells, y), 0 <= j < strands, 0 <= k < lanes

  claim level.holds(row[j][k], cells.at(y, x))
  claim level.holds(east_of(row, j, k), cells.at(y, if x + 1 < side { x + 1 } else { 0 }))
  claim level.holds(west_of(row, j, k), cells.at(y, if x > 0 { x - 1 } else { side - 1 }))
}

proof fn warms(cell: F32, power: F32, model: Step, y: Int, x: Int) {
  require cells.is_on_grid(y, x), model.is_in_range()
  require level.holds(cell, model.chip.at(y, x)), exact.equals(power, model.power.at(y, x))
  claim level.holds(cell + power, model.warmed().at(y, x))

  exact.sum(cell, power, (1 << 23) + model.chip.at(y, x), model.power.at(y, x))
}

spec fn flow_east(row: Row, j: Int, k: Int) -> F32 {
  require 0 <= j < strands, 0 <= k < lanes

  level.flow(row[j][k], east_of(row, j, k), chip_eastward[j][k])
}

proof fn flows_east(row: Row, warmth: Cells, y: Int, j: Int, k: Int) {
  spec x = strands * k + j

  require shows(row, warmth, y), 0 <= j < strands, 0 <= k < lanes

  claim level.is_flow(
    flow_east(row, j, k),
    if x + 1 < side { warmth.at(y, x) - warmth.at(y, x + 1) } else { 0 },
  )

  column = strands * k + j

  east = warmth.at(y, if column + 1 < side { column + 1 } else { 0 })
  level.flow_is_close(
    row[j][k],
    east_of(row, j, k),
    chip_eastward[j][k],
    warmth.at(y, column),
    east,
  )
}

proof fn chip_spreads_across(before: Row, flows: Row, after: Row, warmth: Cells, y: Int) {
  require 0 <= y < side, shows(before, warmth, y)
  require every j in 0..strands {
    every k in 0..lanes {
      identical(flows[j][k], flow_east(before, j, k))
        and identical(after[j][k], before[j][k] - flows[j][k] + west_of(flows, j, k))
    }
  }

  claim shows(after, step.across(warmth, :chip), y)

  prove every j in 0..strands {
    every k in 0..lanes {
      level.holds(after[j][k], step.across(warmth, :chip).at(y, strands * k + j))
    }
  } by {
    x = strands * k + j
    here = warmth.at(y, x)
    out = if x + 1 < side { here - warmth.at(y, x + 1) } else { 0 }
    into = if x > 0 { warmth.at(y, x - 1) - here } else { 0 }
    neighbours(before, warmth, y, j, k)
    flows_east(before, warmth, y, j, k)
    if j > 0 {
      flows_east(before, warmth, y, j - 1, k)
    } else {
      flows_east(before, warmth, y, strands - 1, (k + lanes - 1) % lanes)
    }

    level.flow_leaves(before[j][k], flows[j][k], here, out)
    level.flow_arrives(
      before[j][k] - flows[j][k],
      west_of(flows, j, k),
      here - step.share(out, heat.along_chip),
      into,
    )
  }
}

proof fn chip_fills(above: F32, cell: F32, warmth: Cells, y: Int, x: Int) {
  require cells.is_on_grid(y, x)
  require level.holds(above, warmth.at(max(y - 1, 0), x)), level.holds(cell, warmth.at(y, x))
  claim level.holds(
    cell + level.flow(above, cell, level.fraction(heat.along_chip)),
    with_inflow(warmth, :chip, y, x),
  )

  (share, north, here) =
    (level.fraction(heat.along_chip), warmth.at(max(y - 1, 0), x), warmth.at(y, x))
  level.flow_is_close(above, cell, share, north, here)
  level.flow_arrives(cell, level.flow(above, cell, share), here, north - here)
}

proof fn chip_drains(filled: F32, cell: F32, below: F32, warmth: Cells, y: Int, x: Int) {
  require cells.is_on_grid(y, x), warmth.is_within(0, side, most_heat)
  require level.holds(filled, with_inflow(warmth, :chip, y, x))
  require level.holds(cell, warmth.at(y, x)), level.holds(below, warmth.at(min(y + 1, side - 1), x))
  claim level.holds(
    filled - level.flow(cell, below, level.fraction(heat.along_chip)),
    step.down(warmth, :chip).at(y, x),
  )

  (share, here, south) =
    (level.fraction(heat.along_chip), warmth.at(y, x), warmth.at(min(y + 1, side - 1), x))
  level.flow_is_close(cell, below, share, here, south)
  level.flow_leaves(
    filled,
    level.flow(cell, below, share),
    with_inflow(warmth, :chip, y, x),
    here - south,
  )
}

// The conductance between two cells of the batter, and the share that stands for it.
spec fn link(y: Int, x: Int, to_y: Int, to_x: Int) -> Int {
  if step.covers(:batter, y, x) and step.covers(:batter, to_y, to_x) {
    heat.along_batter
  } else {
    0
  }
}

// What `spread_batter` has for a cell after some of its passes. The first strand gives before it
// receives, and the others after.
spec fn exchanged(row: Row, shares: Row, j: Int, k: Int, passes: Int) -> F32 {
  require 0 <= j < strands, 0 <= k < lanes

  (out, into) =
    (level.drop(row[j][k], east_of(row, j, k)), level.drop(west_of(row, j, k), row[j][k]))
  if j == 0 {
    given = if passes > 0 { level.give(row[j][k], out, shares[j][k]) } else { row[j][k] }
    if passes == strands { level.receive(given, into, west_of(shares, j, k)) } else { given }
  } else {
    received = if passes >= j {
      level.receive(row[j][k], into, west_of(shares, j, k))
    } else {
      row[j][k]
    }

    if passes > j { level.give(received, out, shares[j][k]) } else { received }
  }
}

proof fn batter_spreads_across(before: Row, after: Row, warmth: Cells, y: Int) {
  require 0 <= y < side, shows(before, warmth, y)
  require every j in 0..strands {
    every k in 0..lanes {
      identical(after[j][k], exchanged(before, rim.shares(y).east, j, k, strands))
    }
  }

  claim shows(after, step.across(warmth, :batter), y)

  prove every j in 0..strands {
    every k in 0..lanes {
      level.holds(after[j][k], step.across(warmth, :batter).at(y, strands * k + j))
    }
  } by {
    x = strands * k + j
    neighbours(before, warmth, y, j, k)
    rim.matches_the_batter(y, j, k)
    if j > 0 {
      rim.matches_the_batter(y, j - 1, k)
    } else {
      rim.matches_the_batter(y, strands - 1, (k + lanes - 1) % lanes)
    }

    exchanges(
      before,
      rim.shares(y).east,
      j,
      k,
      warmth.at(y, if x > 0 { x - 1 } else { side - 1 }),
      warmth.at(y, x),
      warmth.at(y, if x + 1 < side { x + 1 } else { 0 }),
      link(y, x - 1, y, x),
      link(y, x, y, x + 1),
    )
  }
}

proof fn exchanges(
  row: Row,
  shares: Row,
  j: Int,
  k: Int,
  west: Int,
  here: Int,
  east: Int,
  inward: Int,
  outward: Int,
) {
  require 0 <= j < strands, 0 <= k < lanes
  require level.holds(west_of(row, j, k), west),
    level.holds(row[j][k], here),
    level.holds(east_of(row, j, k), east)
  require inward == 0 or inward == heat.along_batter, outward == 0 or outward == heat.along_batter
  require level.is_share(west_of(shares, j, k), inward), level.is_share(shares[j][k], outward)
  claim level.holds(
    exchanged(row, shares, j, k, strands),
    here - step.share(here - east, outward) + step.share(west - here, inward),
  )

  (out, into) =
    (level.drop(row[j][k], east_of(row, j, k)), level.drop(west_of(row, j, k), row[j][k]))
  level.drop_is_close(row[j][k], east_of(row, j, k), here, east)
  if j == 0 {
    level.gives(row[j][k], out, shares[j][k], here, here - east, outward)
    level.receives(
      level.give(row[j][k], out, shares[j][k]),
      into,
      west_of(shares, j, k),
      here - step.share(here - east, outward),
      west - here,
      inward,
    )
  } else {
    level.receives(row[j][k], into, west_of(shares, j, k), here, west - here, inward)
    level.gives(
      level.receive(row[j][k], into, west_of(shares, j, k)),
      out,
      shares[j][k],
      here + step.share(west - here, inward),
      here - east,
      outward,
    )
  }
}

proof fn batter_fills(above: F32, cell: F32, share: F32, warmth: Cells, y: Int, x: Int) {
  require cells.is_on_grid(y, x), level.is_share(share, link(y - 1, x, y, x))
  require level.holds(above, warmth.at(max(y - 1, 0), x)), level.holds(cell, warmth.at(y, x))
  claim level.holds(
    level.receive(cell, level.drop(above, cell), share),
    with_inflow(warmth, :batter, y, x),
  )

  (north, here) = (warmth.at(max(y - 1, 0), x), warmth.at(y, x))
  level.drop_is_close(above, cell, north, here)
  level.receives(cell, level.drop(above, cell), share, here, north - here, link(y - 1, x, y, x))
}

proof fn batter_drains(
  filled: F32,
  cell: F32,
  below: F32,
  share: F32,
  warmth: Cells,
  y: Int,
  x: Int,
) {
  require cells.is_on_grid(y, x), warmth.is_within(0, side, most_heat)
  require level.is_share(share, link(y, x, y + 1, x))
  require level.holds(filled, with_inflow(warmth, :batter, y, x))
  require level.holds(cell, warmth.at(y, x)), level.holds(below, warmth.at(min(y + 1, side - 1), x))
  claim level.holds(
    level.give(filled, level.drop(cell, below), share),
    step.down(warmth, :batter).at(y, x),
  )

  (here, south) = (warmth.at(y, x), warmth.at(min(y + 1, side - 1), x))
  level.drop_is_close(cell, below, here, south)
  level.gives(
    filled,
    level.drop(cell, below),
    share,
    with_inflow(warmth, :batter, y, x),
    here - south,
    link(y, x, y + 1, x),
  )
}

spec fn has_risen(under: F32, over: F32, lost: F32, model: Step, y: Int, x: Int) -> Bool {
  level.holds(under, model.next_chip().at(y, x))
    and level.holds(over, model.next_batter().at(y, x))
    and exact.equals(lost, model.lost().at(y, x))
    and 0 <= model.lost().at(y, x) <= most_lost / strands
}

proof fn rises(under: F32, over: F32, share: F32, model: Step, y: Int, x: Int) {
  spec given = level.give(under, level.drop(under, over), share)
  spec received = level.receive(over, level.drop(under, over), share)
  spec cool_chip = level.cooled(given, level.fraction(heat.chip_to_heat_sink))
  spec cool_batter = level.cooled(received, level.fraction(heat.batter_to_air))

  require cells.is_on_grid(y, x)
  require level.is_share(share, if step.covers(:batter, y, x) { heat.chip_to_batter } else { 0 })
  require level.holds(under, model.spread_chip().at(y, x)),
    level.holds(over, model.spread_batter().at(y, x))

  claim has_risen(
    cool_chip,
    cool_batter,
    (given - cool_chip) + (received - cool_batter),
    model,
    y,
    x,
  )

  (low, high) = (model.spread_chip().at(y, x), model.spread_batter().at(y, x))
  conductance = if step.covers(:batter, y, x) { heat.chip_to_batter } else { 0 }
  drop = level.drop(under, over)
  (drained, filled) = (level.give(under, drop, share), level.receive(over, drop, share))
  level.drop_is_close(under, over, low, high)
  level.gives(under, drop, share, low, low - high, conductance)
  level.receives(over, drop, share, high, low - high, conductance)
  level.cools(drained, low - model.rising(y, x), heat.chip_to_heat_sink)
  level.cools(filled, high + model.rising(y, x), heat.batter_to_air)
  exact.sum(
    drained - level.cooled(drained, level.fraction(heat.chip_to_heat_sink)),
    filled - level.cooled(filled, level.fraction(heat.batter_to_air)),
    model.to_sink(y, x),
    model.to_air(y, x),
  )
}

proof fn losses_add_up(row: Row, lost: Cells, y: Int) {
  require every j in 0..strands {
    every k in 0..lanes {
      exact.equals(row[j][k], lost.at(y, strands * k + j))
        and 0 <= lost.at(y, strands * k + j) <= most_lost / strands
    }
  }

  claim every k in 0..lanes {
    exact.equals((row[0][k] + row[1][k]) + (row[2][k] + row[3][k]), in_lane(lost, y, k))
      and 0 <= in_lane(lost, y, k) <= most_lost
  } by {
    (a, b) = (lost.at(y, strands * k), lost.at(y, strands * k + 1))
    exact.sum(row[0][k], row[1][k], a, b)
  }
}
