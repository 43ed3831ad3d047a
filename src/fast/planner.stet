// scheduler.stet's plan, to the last bit, worked out in the griddle's bands.
import parallel
import /src/forecast
import /src/grid { cores_across, side }
import /src/picture { Shades }
import /src/pancake
import /src/scheduler
import /src/switches { Switches }
import ./band { Doses, Rows }
import ./convolve
import ./dealing { Debts }
import ./exact
import ./level
import ./rim
import ./sweep { LevelGrid }
import ./vector { CoreGrid, CoreRow, Row, Vector, lanes, strands }

const blank: Rows = [[[0.0; lanes]; strands]; band.most_rows]

// How one band of the pancake is coming along.
pub type Outlook {
  wanted: Rows,
  // This is 1 where a cell adds to its core's need, and 0 elsewhere. It's in floats so that one
  // multiplication masks a whole vector of needs.
  core_need_mask: Rows = blank,
  // The batter's temperature now, if every forecast had been right.
  expected: Rows = blank,
  // Where it would settle under the plan.
  settled: Rows = blank,
  // What another degree is worth in each cell.
  worth: Rows = blank,
}

pub type Outlooks = [Outlook; band.count]

// Appraises a pancake that has yet to be cooked.
pub fn outlooks(wanted: Shades, switches: Switches, steps: Size) -> Outlooks {
  var all = [Outlook { wanted: blank }; band.count]
  for number, edit outlook in all {
    (first, rows) = band.rows_of(number)
    for y in 0..rows {
      outlook.wanted[y] = vector.row_of(x => wanted[(first + y) * side + x])
      outlook.core_need_mask[y] = vector.row_of(x => {
        if scheduler.adds_to_core_need((first + y) * side + x, switches) { 1.0 } else { 0.0 }
      })
    }

    outlook.appraise(
      number,
      vector.no_cores,
      band.raw,
      [[[level.zero; lanes]; strands]; side],
      0,
      steps,
    )
  }

  all
}

// Predicts how the band would turn out under the plan, and so what more heat is worth.
pub simd fn Outlook.appraise(
  edit self,
  number: band.Number,
  plan: CoreGrid,
  doses: Doses,
  batter: LevelGrid,
  step: Size,
  steps: Size,
) {
  require step <= steps

  (first, rows) = band.rows_of(number)
  convolve.spread(forecast.measured, plan, first, edit @settled[..rows])
  needs = @needs(number, doses)
  @find_worth(number, needs, batter, step, steps)
}

// The browning that a band's cells still lack, and the needs of the cores under them.
data Needs { of_cells: Rows, of_cores: [CoreRow; band.most_rows / 2] }

inline fn Outlook.needs(self, number: band.Number, doses: Doses) -> Needs {
  (_, rows) = band.rows_of(number)
  var needs = Needs { of_cells: blank, of_cores: [vector.zero_core_row; band.most_rows / 2] }
  for y in 0..rows {
    for j in 0..strands {
      dose = vector.of(k => F32(doses[y][j][k]))
      need = vector.of(k => @wanted[y][j][k] - pancake.shade(dose[k]))
      weighted = vector.of(k => @core_need_mask[y][j][k] * scheduler.weighted_need(need[k]))
      needs.of_cells[y][j] = need
      edit core_need = vector.cores_under(edit needs.of_cores, y, j)
      core_need = vector.add(core_need, weighted)
    }
  }

  needs
}

// Moves the expected temperatures on by a round, and works out what another degree is worth.
inline fn Outlook.find_worth(
  edit self,
  number: band.Number,
  needs: Needs,
  batter: LevelGrid,
  step: Size,
  steps: Size,
) {
  (first, rows) = band.rows_of(number)
  time_left = scheduler.time_for(steps - step)
  for y in 0..rows {
    for j in 0..strands {
      settled = @settled[y][j]
      expected = vector.of(k => scheduler.settle(@expected[y][j][k], settled[k]))
      (need, core_need) = (needs.of_cells[y][j], vector.cores_under(needs.of_cores, y, j))
      worth = vector.of(k => {
        missed = scheduler.to_degrees(batter[first + y][j][k] - level.zero) - expected[k]
        capped_need = scheduler.cap_need(need[k], core_need[k], step)
        scheduler.worth_of_a_degree(need[k], capped_need, settled[k] + missed, time_left)
      })

      @expected[y][j] = expected
      @worth[y][j] =
        vector.of(k => if rim.shares(first + y).up[j][k] > 0.0 { worth[k] } else { 0.0 })
    }
  }
}

pub type Planner {
  // How many tasks each core should run on average, and how many it has this round.
  pub readonly plan: CoreGrid,
  pub readonly quotas: CoreGrid,
  debts: [Debts; cores_across],
  pub readonly switches: Switches,
  // The most that may be planned for each core, which is 0 if it's off.
  capacity: CoreGrid,
}
  claim dealing.is_capacity_for(@capacity, @switches.is_off)

pub fn Planner.new(switches: Switches) -> Planner {
  claim result.switches == switches

  Planner {
    plan: vector.no_cores,
    quotas: vector.no_cores,
    debts: [dealing.no_debts; cores_across],
    switches,
    capacity: vector.core_grid_of(core => F32(switches.capacity(core))),
  }
}

// Each thread revises this many rows of cores.
const part_rows = cores_across / band.count

// How many tasks a thread has planned, and how many it has dealt.
data Sums { planned: Vector, dealt: Vector }

// Moves each core's plan by its slope, within what the core and the tasks allow, and deals it.
pub fn Planner.revise(edit self, outlooks: Outlooks, task_count: Size) {
  proved require task_count <= exact.limit

  // Whatever the plan asks for, each task gets one place, on a core that's on.
  claim dealing.is_dealt(@quotas, task_count)
  claim @switches == old @switches and @switches.allow(dealing.counts(@quotas))

  var sums = [Sums { planned: [0.0; lanes], dealt: [0.0; lanes] }; band.count]
  edit plan = @plan[..]
  edit debts = @debts[..]
  edit quotas = @quotas[..]
  parallel.each_index(band.count, k => {
    // Each thread counts what it deals, so that `finish` needn't read every quota.
    invariant are_tallied(sums, quotas, k)

    sums[k] = follow(
      k,
      outlooks,
      @capacity,
      edit plan.chunk(k, part_rows),
      edit debts.chunk(k, part_rows),
      edit quotas.chunk(k, part_rows),
    )
  })

  proof dealing.rows_heed(@quotas, @capacity)
  @finish(sums, task_count)
}

// The first few threads' sums count the tasks that they dealt.
spec fn are_tallied(sums: [Sums; band.count], quotas: [CoreRow], threads: Int) -> Bool {
  require quotas.size == cores_across, threads <= band.count

  every k in 0..threads {
    dealing.tallies(sums[k].dealt, quotas[k * part_rows..(k + 1) * part_rows])
  }
}

const rate: F32 = scheduler.rate_for(forecast.measured)

simd fn follow(
  number: band.Number,
  outlooks: Outlooks,
  capacity: CoreGrid,
  edit plan: [CoreRow],
  edit debts: [Debts],
  edit quotas: [CoreRow],
) -> Sums {
  require plan.size == part_rows, debts.size == part_rows, quotas.size == part_rows
  proved require every y in 0..cores_across { dealing.is_capacity(capacity[y]) }
  claim dealing.tallies(result.dealt, quotas)
  claim every i in 0..part_rows { dealing.heeds(quotas[i], capacity[number * part_rows + i]) }

  var planned = [F32(0); lanes], dealt = [F32(0); lanes]
  for i, edit loads in plan {
    row = number * part_rows + i
    slopes = convolve.gather(
      forecast.measured,
      row,
      y => outlooks[band.places[y].band].worth[band.places[y].row],
    )
    for j in 0..2 {
      loads[j] = vector.of(k => (loads[j][k] + rate * slopes[j][k]).clamp(0.0, capacity[row][j][k]))
    }

    spec earlier = quotas[..i]
    quotas[i] = dealing.deal_row(loads, capacity[row], edit debts[i])
    proof {
      dealing.tallies_row(quotas[i])
      dealing.tallies_both(dealt, vector.add(quotas[i][0], quotas[i][1]), earlier, [quotas[i]])
    }

    planned = vector.add(planned, vector.add(loads[0], loads[1]))
    dealt = vector.add(dealt, vector.add(quotas[i][0], quotas[i][1]))
  }

  Sums { planned, dealt }
}

simd fn Planner.finish(edit self, sums: [Sums; band.count], task_count: Size) {
  proved require are_tallied(sums, @quotas, band.count), task_count <= exact.limit
  proved require dealing.all_heed(@quotas, @capacity)
  claim dealing.is_dealt(@quotas, task_count)
  claim @switches == old @switches and @switches.allow(dealing.counts(@quotas))

  var planned = [F32(0); lanes], all_dealt = [F32(0); lanes]
  for k, part in sums {
    proof {
      (earlier, rows) = (@quotas[..k * part_rows], @quotas[k * part_rows..(k + 1) * part_rows])
      dealing.tallies_both(all_dealt, part.dealt, earlier, rows)
    }

    (planned, all_dealt) = (vector.add(planned, part.planned), vector.add(all_dealt, part.dealt))
  }

  // This sum isn't in the plain version's order, but it's within 0.01% of that one.
  has_enough_tasks = vector.sum(planned) < 0.999 * F32(task_count)
  var dealt = dealing.count_tasks(all_dealt, proof_only(@quotas))
  if not has_enough_tasks { ration(edit @plan, task_count) }
  if not has_enough_tasks or dealt > task_count {
    dealt = dealing.deal_again(@plan, @capacity, task_count, edit @debts, edit @quotas)
  }

  dealing.park(edit @quotas, @switches.parking, task_count - dealt, proof_only(dealt))
}

// Scales the plan down if it asks for more tasks than there are.
simd fn ration(edit plan: CoreGrid, task_count: Size) {
  var total = F32(0)
  for loads in plan {
    for k in 0..lanes { total = total + loads[0][k] + loads[1][k] }
  }

  if total > F32(task_count) {
    scale = F32(task_count) / total
    for edit loads in plan {
      for j in 0..2 { loads[j] = vector.of(k => loads[j][k] * scale) }
    }
  }
}
