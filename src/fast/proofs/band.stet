// What it means for a band to follow the model, and the lemmas that its methods use.
part of band

// The band's own rows are as they are in the model.
pub spec fn Band.follows(self, number: Number, model: State) -> Bool {
  has_cells(@chip, @batter, model, number, 0)
    and are_set(@thresholds, model, number, 0)
    and has_doses(@doses, @new_doses, model.doses, number)
    and has_totals(@put_in, 4, model.put_in, number)
    and has_totals(@lost, 1, model.lost, number)
}

pub spec fn Post.follows(self, number: Number, model: State) -> Bool {
  opaque

  (first, rows) = rows_of(number)
  (every i in 0..rows {
    sweep.shows(@chip[i], model.chip, first + i)
      and sweep.shows(@batter[i], model.batter, first + i)
  }) and every i in 0..rows / 2 { is_set(@thresholds[i], model, first / 2 + i) }
}

pub spec fn all_follow(posts: Posts, model: State) -> Bool {
  every number in 0..count { posts[number].follows(number, model) }
}

pub proof fn is_placed(y: Int) {
  require 0 <= y < side
  claim rows_of(places[y].band).0 + places[y].row == y and places[y].row < rows_of(places[y].band).1
}

pub proof fn is_posted(posts: Posts, model: State, y: Int) {
  spec post = posts[places[y].band]

  require all_follow(posts, model), 0 <= y < side

  claim sweep.shows(post.chip[places[y].row], model.chip, y)
  claim sweep.shows(post.batter[places[y].row], model.batter, y)
  claim is_set(post.thresholds[places[y].row / 2], model, y / 2)

  is_placed(y)
}

proof fn starts_cold() {
  spec cold = State.cold()
  claim every y in 0..side {
    sweep.shows(cold_row, cold.chip, y) and sweep.shows(cold_row, cold.batter, y)
  }

  claim every y in 0..cores_across { is_set(unthrottled, cold, y) }
  claim every y in 0..side { is_dosed(raw[0], [[no_dose; lanes]; strands], cold.doses, y) }
  claim every number in 0..count {
    has_totals([0; lanes], 4, cold.put_in, number) and has_totals([0; lanes], 1, cold.lost, number)
  }

  level.of_holds(0)
  exact.conversion(-exact.limit)
  prove every y in 0..side {
    every k in 0..lanes { sweep.in_lane(State.cold().chip, y, k) == 0 }
  }

  prove every number in 0..count {
    every k in 0..lanes {
      lane_total(State.cold().chip, 2 * seams[number], 2 * seams[number + 1], k) == 0
    }
  } by {
    nothing_in_lane(State.cold().chip, 2 * seams[number], 2 * seams[number + 1], k)
  }
}

proof fn nothing_in_lane(zeros: Cells, from: Int, to: Int, k: Int) {
  require every y in from..to { sweep.in_lane(zeros, y, k) == 0 }
  decreases to - from
  claim lane_total(zeros, from, to, k) == 0

  if from < to { nothing_in_lane(zeros, from, to - 1, k) }
}

// The layers have the model's heat in the band's rows, and in `margin` more on each side.
spec fn has_cells(
  under: LevelGrid,
  over: LevelGrid,
  model: State,
  number: Number,
  margin: Int,
) -> Bool {
  (top, bottom) = (2 * seams[number] - margin, 2 * seams[number + 1] + margin)
  sweep.rows_show(under, model.chip, top, bottom)
    and sweep.rows_show(over, model.batter, top, bottom)
}

// The rows from `start` up to `y` are finished, and the rest are ready to be.
spec fn is_swept(
  under: LevelGrid,
  over: LevelGrid,
  model: Step,
  start: Int,
  y: Int,
  end: Int,
) -> Bool {
  sweep.rows_show(under, model.next_chip(), start, y)
    and sweep.rows_show(over, model.next_batter(), start, y)
    and sweep.rows_show(under, model.spread_chip(), y, end)
    and sweep.rows_show(over, model.batter, y, end + 1)
}

// This row of cores is in the band, or within `margin` of it.
spec fn is_near(y: Int, number: Number, margin: Int) -> Bool {
  seams[number] - margin <= y < seams[number + 1] + margin
}

// A core's threshold is the lower one just if the model has it throttled.
spec fn is_threshold(threshold: F32, model: State, y: Int, x: Int) -> Bool {
  threshold == if model.was_throttled(y, x) { resume } else { limit }
}

spec fn is_set(thresholds: CoreRow, model: State, y: Int) -> Bool {
  opaque

  every j in 0..2 {
    every k in 0..lanes { is_threshold(thresholds[j][k], model, y, 2 * k + j) }
  }
}

spec fn are_set(thresholds: CoreGrid, model: State, number: Number, margin: Int) -> Bool {
  every y in 0..cores_across {
    if is_near(y, number, margin) { is_set(thresholds[y], model, y) }
  }
}

spec fn are_released(thresholds: CoreGrid, number: Number) -> Bool {
  every y in seams[number]..seams[number + 1] { identical(thresholds[y], unthrottled) }
}

spec fn is_demand(power: CoreRow, loads: Loads, y: Int) -> Bool {
  opaque

  every j in 0..2 {
    every k in 0..lanes { exact.equals(power[j][k], state.demand(loads, y, 2 * k + j)) }
  }
}

spec fn are_unthrottled(power: Power, loads: Loads, number: Number, margin: Int) -> Bool {
  every y in 0..cores_across {
    if is_near(y, number, margin) { is_demand(power[y], loads, y) }
  }
}

// In a calm stretch, that stays true of all the cores that aren't watched.
spec fn runs_freely(
  power: Power,
  loads: Loads,
  number: Number,
  reach: Int,
  is_watched: Bool,
) -> Bool {
  every y in 0..cores_across {
    if is_near(y, number, reach) and not (is_watched and is_near(y, number, 0)) {
      is_demand(power[y], loads, y)
    }
  }
}

spec fn is_powered(power: CoreRow, model: State, loads: Loads, y: Int) -> Bool {
  opaque

  claim if result and 0 <= y < cores_across {
    sweep.supplies(power, model.power(loads), 2 * y)
      and sweep.supplies(power, model.power(loads), 2 * y + 1)
  }

  every j in 0..2 {
    every k in 0..lanes {
      exact.equals(power[j][k], model.core_power(loads, y, 2 * k + j))
    }
  }
}

proof fn demand_is_exact(quotas: CoreRow, demand: CoreRow, loads: Loads, y: Int) {
  require 0 <= y < cores_across, vector.lists(quotas, loads, y)
  require every j in 0..2 {
    every k in 0..lanes { identical(demand[j][k], power_of(quotas[j][k])) }
  }

  claim is_demand(demand, loads, y)

  prove every j in 0..2 {
    every k in 0..lanes {
      exact.equals(demand[j][k], state.demand(loads, y, 2 * k + j))
    }
  } by {
    power_is_exact(quotas[j][k], loads[y * cores_across + 2 * k + j])
  }
}

proof fn power_is_exact(quota: F32, tasks: Int) {
  require exact.equals(quota, tasks), tasks >= 0
  claim exact.equals(power_of(quota), min(tasks, chip.slots) * chip.task_power)

  exact.conversion(chip.slots)
  exact.order(quota, F32(chip.slots), tasks, chip.slots)
  if 0 < tasks < chip.slots {
    exact.is_the_conversion(quota, tasks)
    cases tasks
  }
}

// The larger of two floats, as `vector.larger` picks it.
spec fn larger(a: F32, b: F32) -> F32 {
  if a > b { a } else { b }
}

spec fn is_above(upper: Row, lower: Row, thresholds: CoreRow, j: Int, k: Int) -> Bool {
  require 0 <= j < 2, 0 <= k < lanes

  larger(larger(upper[2 * j][k], upper[2 * j + 1][k]), larger(lower[2 * j][k], lower[2 * j + 1][k]))
    > thresholds[j][k]
}

proof fn larger_holds(a: F32, b: F32, m: Int, n: Int) {
  require level.holds(a, m), level.holds(b, n)
  claim level.holds(larger(a, b), max(m, n)) and (a > b) == (m > n)

  exact.order(a, b, (1 << 23) + m, (1 << 23) + n)
}

proof fn senses(upper: Row, lower: Row, thresholds: CoreRow, model: State, y: Int, j: Int, k: Int) {
  require 0 <= j < 2, 0 <= k < lanes, is_set(thresholds, model, y)
  require sweep.shows(upper, model.chip, 2 * y), sweep.shows(lower, model.chip, 2 * y + 1)
  claim is_above(upper, lower, thresholds, j, k) == model.must_rest(y, 2 * k + j)

  (top, bottom) =
    (larger(upper[2 * j][k], upper[2 * j + 1][k]), larger(lower[2 * j][k], lower[2 * j + 1][k]))
  larger_holds(larger(top, bottom), limit, model.reading(y, 2 * k + j), chip.limit)
  larger_holds(larger(top, bottom), resume, model.reading(y, 2 * k + j), chip.resume)
}

proof fn throttles(
  upper: Row,
  lower: Row,
  was: CoreRow,
  now: CoreRow,
  demand: CoreRow,
  power: CoreRow,
  model: State,
  loads: Loads,
  y: Int,
) {
  require 0 <= y < cores_across, is_set(was, model, y), is_demand(demand, loads, y)
  require sweep.shows(upper, model.chip, 2 * y), sweep.shows(lower, model.chip, 2 * y + 1)
  require every j in 0..2 {
    every k in 0..lanes {
      identical(now[j][k], if is_above(upper, lower, was, j, k) { resume } else { limit })
        and identical(
          power[j][k],
          if is_above(upper, lower, was, j, k) { 0.0 } else { demand[j][k] },
        )
    }
  }

  claim is_set(now, model.next(loads), y) and is_powered(power, model, loads, y)

  prove every j in 0..2 {
    every k in 0..lanes {
      is_threshold(now[j][k], model.next(loads), y, 2 * k + j)
        and exact.equals(power[j][k], model.core_power(loads, y, 2 * k + j))
    }
  } by {
    senses(upper, lower, was, model, y, j, k)
  }
}

// After `done` steps of a calm stretch, no core can throttle in the rows that still matter.
spec fn is_cool(model: State, number: Number, reach: Int, done: Int) -> Bool {
  opaque

  top = 2 * (seams[max(number, 1)] - reach) + done
  bottom = 2 * (seams[min(number + 1, count - 1)] + reach) - done
  model.chip.is_within(top, bottom, chip.resume)
}

proof fn stays_calm(
  model: State,
  loads: Loads,
  number: Number,
  steps: Stretch,
  done: Int,
  is_watched: Bool,
  thresholds: CoreGrid,
  power: Power,
) {
  spec reach = steps / 2 + 1
  spec margin = steps - done

  require 0 <= done < steps,
    is_cool(model, number, reach, done),
    is_cool(model.next(loads), number, reach, done + 1)
  require runs_freely(power, loads, number, reach, is_watched)
  require if is_watched {
    every y in seams[number]..seams[number + 1] { is_powered(power[y], model, loads, y) }
  } else {
    0 < number < count - 1 and are_released(thresholds, number)
  }

  claim every y in 0..cores_across {
    if is_near(y, number, (margin + 1) / 2) { is_powered(power[y], model, loads, y) }
  }

  claim is_watched or are_set(thresholds, model.next(loads), number, 0)

  if not is_watched {
    prove every y in seams[number]..seams[number + 1] {
      is_set(thresholds[y], model.next(loads), y)
    }
  }
}

spec fn is_under(row: [Vector], most: Vector) -> Bool {
  every j in 0..row.size {
    every k in 0..lanes { row[j][k] <= most[k] }
  }
}

spec fn is_all_between(row: [Vector], low: F32, high: F32) -> Bool {
  every j in 0..row.size { vector.is_between(row[j], low, high) }
}

proof fn are_levels(row: Row, warmth: Cells, y: Int) {
  require sweep.shows(row, warmth, y)
  claim is_all_between(row, level.zero, 1e7)

  prove every j in 0..strands {
    every k in 0..lanes { level.zero <= row[j][k] <= 1e7 }
  } by {
    level.of_holds(0)
    larger_holds(level.of(0), row[j][k], 0, warmth.at(y, strands * k + j))
  }
}

proof fn is_power(row: CoreRow, loads: Loads, y: Int) {
  require is_demand(row, loads, y)
  claim is_all_between(row, 0.0, 25_000.0)

  prove every j in 0..2 {
    every k in 0..lanes { 0.0 <= row[j][k] <= 25_000.0 }
  } by {
    exact.order(0.0, row[j][k], 0, state.demand(loads, y, 2 * k + j))
  }
}

proof fn bounds_cells(
  levels: LevelGrid,
  warmth: Cells,
  from: Int,
  to: Int,
  most: Vector,
  highest: F32,
) {
  require 0 <= from,
    to <= side,
    sweep.rows_show(levels, warmth, from, to),
    level.zero <= highest <= 1e7
  require vector.is_between(most, -2e7, highest), every y in from..to { is_under(levels[y], most) }
  claim warmth.is_within(from, to, Int(highest) - (1 << 23))

  prove every y in from..to {
    every x in 0..side { 0 <= warmth.at(y, x) <= Int(highest) - (1 << 23) }
  } by {
    prove level.holds(levels[y][x % strands][x / strands], warmth.at(y, x))
  }
}

proof fn bounds_demand(
  demand: Power,
  loads: Loads,
  from: Int,
  to: Int,
  most: Vector,
  highest: F32,
) {
  require 0 <= from,
    to <= cores_across,
    0.0 <= highest <= 25_000.0,
    vector.is_between(most, -2e7, highest)
  require every y in from..to { is_demand(demand[y], loads, y) and is_under(demand[y], most) }
  claim every y in from..to {
    every x in 0..cores_across { state.demand(loads, y, x) <= Int(highest) }
  } by {
    prove exact.equals(demand[y][x % 2][x / 2], state.demand(loads, y, x))
  }
}

proof fn is_a_ceiling(warmth: Level, power: F32, steps: Stretch, done: Int) {
  require level.zero <= warmth <= 1e7, 0.0 <= power <= 25_000.0, 0 <= done <= steps
  require warmth + F32(steps) * power <= resume
  claim Int(warmth) >= 1 << 23 and Int(power) >= 0
  claim Int(warmth) - (1 << 23) + done * Int(power) <= chip.resume
}

// The sum of the cells in these rows that are in lane k.
pub spec fn lane_total(amounts: Cells, from: Int, to: Int, k: Int) -> Int {
  decreases to - from

  if to <= from {
    0
  } else {
    lane_total(amounts, from, to - 1, k) + sweep.in_lane(amounts, to - 1, k)
  }
}

// The most that a lane of the ledger can gain in a step.
const most_put_in = most_rows * state.most_power
const most_lost = most_rows * sweep.most_lost

// Each lane of the ledger is the model's total, if it's multiplied by `scale`.
pub spec fn has_totals(totals: Totals, scale: Int, amounts: Cells, number: Number) -> Bool {
  every k in 0..lanes {
    scale * totals[k] == lane_total(amounts, 2 * seams[number], 2 * seams[number + 1], k)
  }
}

pub spec fn rows_above(number: Int) -> Int {
  require 0 <= number <= count

  2 * seams[number]
}

// So the lanes together have what the model does in the band's rows.
pub proof fn totals_add_up(totals: Totals, scale: Int, amounts: Cells, number: Number) {
  require scale == 1 or scale == 4, has_totals(totals, scale, amounts, number)
  claim amounts.rows_total(0, rows_above(number)) + scale * totals.sum()
    == amounts.rows_total(0, rows_above(number + 1))

  (from, to) = (rows_above(number), rows_above(number + 1))

  lanes_make_rows(amounts, from, to)
}

spec fn first_lanes(amounts: Cells, from: Int, to: Int, lane_count: Int) -> Int {
  if lane_count <= 0 { return 0 }
  first_lanes(amounts, from, to, lane_count - 1) + lane_total(amounts, from, to, lane_count - 1)
}

proof fn lanes_make_rows(amounts: Cells, from: Int, to: Int) {
  require 0 <= from <= to
  decreases to - from
  claim amounts.rows_total(0, from) + first_lanes(amounts, from, to, lanes)
    == amounts.rows_total(0, to)

  if from < to {
    lanes_make_rows(amounts, from, to - 1)
    lanes_make_a_row(amounts, from, to - 1, lanes)
  } else {
    prove every k in 0..=lanes { first_lanes(amounts, from, to, k) == 0 }
  }
}

proof fn lanes_make_a_row(amounts: Cells, from: Int, y: Int, lane_count: Int) {
  require from <= y, 0 <= lane_count
  claim first_lanes(amounts, from, y + 1, lane_count)
    == first_lanes(amounts, from, y, lane_count) + amounts.row_total(y, strands * lane_count)

  if lane_count > 0 { lanes_make_a_row(amounts, from, y, lane_count - 1) }
}

// The same, for floats that are whole numbers up to `most`.
spec fn is_lane_total(
  sums: Vector,
  scale: Int,
  amounts: Cells,
  from: Int,
  to: Int,
  most: Int,
) -> Bool {
  every k in 0..lanes {
    exact.is_count(sums[k], most)
      and scale * exact.value(sums[k]) == lane_total(amounts, from, to, k)
  }
}

// The same, for a ledger and what it has yet to have added to it.
spec fn has_gained(
  totals: Totals,
  sums: Vector,
  scale: Int,
  amounts: Cells,
  number: Number,
  most: Int,
) -> Bool {
  opaque

  every k in 0..lanes {
    exact.is_count(sums[k], most)
      and scale * (totals[k] + exact.value(sums[k]))
        == lane_total(amounts, 2 * seams[number], 2 * seams[number + 1], k)
  }
}

proof fn adds_power(total: Vector, power: CoreRow, model: State, loads: Loads, first: Int, y: Int) {
  require 0 <= first <= y < cores_across, is_powered(power, model, loads, y)
  require is_lane_total(
    total,
    4,
    model.power(loads),
    2 * first,
    2 * y,
    (y - first) * 2 * state.most_power,
  )
  claim every k in 0..lanes {
    exact.is_count(total[k] + (power[0][k] + power[1][k]), (y + 1 - first) * 2 * state.most_power)
      and 4 * exact.value(total[k] + (power[0][k] + power[1][k]))
        == lane_total(model.power(loads), 2 * first, 2 * y + 2, k)
  } by {
    (left, right) = (model.core_power(loads, y, 2 * k), model.core_power(loads, y, 2 * k + 1))
    exact.sum(power[0][k], power[1][k], left, right)
    prove sweep.in_lane(model.power(loads), 2 * y, k) == 2 * (left + right)
    prove sweep.in_lane(model.power(loads), 2 * y + 1, k) == 2 * (left + right)
  }
}

proof fn adds_losses(total: Vector, more: Vector, lost: Cells, first: Int, y: Int) {
  require 0 <= first <= y < side,
    is_lane_total(total, 1, lost, first, y, (y - first) * sweep.most_lost)
  require every k in 0..lanes {
    exact.equals(more[k], sweep.in_lane(lost, y, k))
      and 0 <= sweep.in_lane(lost, y, k) <= sweep.most_lost
  }

  claim every k in 0..lanes {
    exact.is_count(total[k] + more[k], (y + 1 - first) * sweep.most_lost)
      and exact.value(total[k] + more[k]) == lane_total(lost, first, y + 1, k)
  } by {
    exact.sum(total[k], more[k], exact.value(total[k]), sweep.in_lane(lost, y, k))
  }
}

proof fn gains(
  totals: Totals,
  sums: Vector,
  more: Vector,
  scale: Int,
  amounts: Cells,
  added: Cells,
  number: Number,
  most: Int,
  most_more: Int,
) {
  require scale == 1 or scale == 4, most + most_more <= exact.limit
  require has_gained(totals, sums, scale, amounts, number, most)
  require is_lane_total(more, scale, added, 2 * seams[number], 2 * seams[number + 1], most_more)
  claim has_gained(
    totals,
    vector.add(sums, more),
    scale,
    amounts.plus(added),
    number,
    most + most_more,
  )

  prove every k in 0..lanes {
    exact.is_count(sums[k] + more[k], most + most_more)
      and scale * (totals[k] + exact.value(sums[k] + more[k]))
        == lane_total(amounts.plus(added), 2 * seams[number], 2 * seams[number + 1], k)
  } by {
    exact.sum(sums[k], more[k], exact.value(sums[k]), exact.value(more[k]))
    lanes_add_up(amounts, added, 2 * seams[number], 2 * seams[number + 1], k)
  }
}

proof fn lanes_add_up(a: Cells, b: Cells, from: Int, to: Int, k: Int) {
  require 0 <= from, to <= side, 0 <= k < lanes
  decreases to - from
  claim lane_total(a.plus(b), from, to, k)
    == lane_total(a, from, to, k) + lane_total(b, from, to, k)

  if from < to { lanes_add_up(a, b, from, to - 1, k) }
}

proof fn is_counted(
  before: Totals,
  sums: Vector,
  after: Totals,
  scale: Int,
  amounts: Cells,
  number: Number,
  most: Int,
) {
  require has_gained(before, sums, scale, amounts, number, most)
  require every k in 0..lanes { after[k] == before[k] + vector.whole(sums[k]) }
  claim has_totals(after, scale, amounts, number)
}

// A row's doses and its new doses add up to the model's.
spec fn is_dosed(doses: [Totals; strands], new_doses: Row, model: Cells, y: Int) -> Bool {
  opaque

  every j in 0..strands {
    every k in 0..lanes {
      exact.equals(new_doses[j][k], model.at(y, strands * k + j) - doses[j][k] - exact.limit)
    }
  }
}

pub spec fn has_doses(doses: Doses, new_doses: Rows, model: Cells, number: Number) -> Bool {
  every i in 0..rows_of(number).1 {
    is_dosed(doses[i], new_doses[i], model, rows_of(number).0 + i)
  }
}

spec fn has_headroom(new_doses: Rows, number: Number, headroom: Int) -> Bool {
  headroom <= 0 or every i in 0..rows_of(number).1 { row_has_headroom(new_doses[i], headroom) }
}

spec fn row_has_headroom(new_doses: Row, headroom: Int) -> Bool {
  every j in 0..strands {
    every k in 0..lanes { exact.value(new_doses[j][k]) + headroom <= exact.limit }
  }
}

// The doses alone are the model's.
pub spec fn are_counted(doses: Doses, model: Cells, number: Number) -> Bool {
  every i in 0..rows_of(number).1 { has_row_of(doses[i], model, rows_of(number).0 + i) }
}

pub spec fn has_row_of(doses: [Totals; strands], model: Cells, y: Int) -> Bool {
  opaque

  every j in 0..strands {
    every k in 0..lanes { doses[j][k] == model.at(y, strands * k + j) }
  }
}

spec fn is_row_counted(doses: [Totals; strands], new_doses: Row, model: Cells, y: Int) -> Bool {
  is_dosed(doses, new_doses, model, y)
    and has_row_of(doses, model, y)
    and row_has_headroom(new_doses, 2 * exact.limit)
}

spec fn is_moved(
  doses: [Totals; strands],
  new_doses: Row,
  after: [Totals; strands],
  left: Row,
) -> Bool {
  every j in 0..strands {
    every k in 0..lanes {
      after[j][k] == doses[j][k] + vector.whole(new_doses[j][k]) + exact.limit
        and identical(left[j][k], no_dose)
    }
  }
}

proof fn moves_doses(
  doses: [Totals; strands],
  new_doses: Row,
  after: [Totals; strands],
  left: Row,
  model: Cells,
  y: Int,
) {
  require is_dosed(doses, new_doses, model, y), is_moved(doses, new_doses, after, left)
  claim is_row_counted(after, left, model, y)

  exact.conversion(-exact.limit)
}

proof fn are_doses(doses: [Totals; strands], new_doses: Row, model: Cells, y: Int) {
  require is_dosed(doses, new_doses, model, y)
  claim is_all_between(new_doses, -2e7, 2e7)
}

// `after` has one more step's browning than `before`, wherever there was headroom for it.
spec fn is_browned(after: Row, before: Row, batter: Cells, y: Int) -> Bool {
  opaque

  every j in 0..strands {
    every k in 0..lanes {
      is_cell_browned(after[j][k], before[j][k], batter.at(y, strands * k + j))
    }
  }
}

spec fn is_cell_browned(after: F32, before: F32, warmth: Int) -> Bool {
  dose = exact.value(before)
  0 <= pancake.dose_from(warmth) <= state.most_dose
    and if exact.equals(before, dose) and dose + state.most_dose <= exact.limit {
      exact.equals(after, dose + pancake.dose_from(warmth))
    } else {
      true
    }
}

proof fn browns(after: Row, before: Row, levels: Row, batter: Cells, y: Int) {
  require sweep.shows(levels, batter, y)
  require every j in 0..strands {
    every k in 0..lanes {
      identical(after[j][k], level.browned(before[j][k], levels[j][k]))
    }
  }

  claim is_browned(after, before, batter, y)

  prove every j in 0..strands {
    every k in 0..lanes {
      is_cell_browned(after[j][k], before[j][k], batter.at(y, strands * k + j))
    }
  } by {
    (dose, warmth) = (exact.value(before[j][k]), batter.at(y, strands * k + j))
    prove 0 <= pancake.dose_from(warmth) <= state.most_dose
    if exact.equals(before[j][k], dose) and dose + state.most_dose <= exact.limit {
      level.browns(levels[j][k], before[j][k], warmth, dose)
    }
  }
}

proof fn doses_grow(
  doses: Doses,
  before: Rows,
  after: Rows,
  model: State,
  loads: Loads,
  number: Number,
  headroom: Int,
) {
  spec next = model.next(loads)

  require has_doses(doses, before, model.doses, number),
    has_headroom(before, number, headroom),
    headroom >= state.most_dose
  require every i in 0..rows_of(number).1 {
    is_browned(after[i], before[i], next.batter, rows_of(number).0 + i)
  }

  claim has_doses(doses, after, next.doses, number)
    and has_headroom(after, number, headroom - state.most_dose)

  prove every i in 0..rows_of(number).1 {
    is_dosed(doses[i], after[i], model.next(loads).doses, rows_of(number).0 + i)
      and row_has_headroom(after[i], headroom - state.most_dose)
  } by {
    row_grows(
      doses[i],
      before[i],
      after[i],
      model.doses,
      model.next(loads).batter,
      rows_of(number).0 + i,
      headroom,
    )
  }
}

proof fn row_grows(
  doses: [Totals; strands],
  before: Row,
  after: Row,
  model: Cells,
  batter: Cells,
  y: Int,
  headroom: Int,
) {
  require 0 <= y < side, is_dosed(doses, before, model, y), is_browned(after, before, batter, y)
  require row_has_headroom(before, headroom), headroom >= state.most_dose
  claim is_dosed(doses, after, model.plus(state.browning(batter)), y)
  claim row_has_headroom(after, headroom - state.most_dose)
}

proof fn bounds_doses(
  doses: Doses,
  new_doses: Rows,
  model: Cells,
  number: Number,
  fullest: Vector,
  most: F32,
) {
  require has_doses(doses, new_doses, model, number),
    -2e7 <= most <= 0.0,
    vector.is_between(fullest, -2e7, most)
  require every i in 0..rows_of(number).1 { is_under(new_doses[i], fullest) }
  claim has_headroom(new_doses, number, exact.limit - Int(most)) and Int(most) <= 0
}
