// About a quarter of the chip and of the pancake, which one thread cooks.
//
// Threads are slow to meet, so a band cooks for a *stretch* of several steps without hearing from
// the others. To do that it also works out the rows around it, as far as they can still affect it.
import /src/chip
import /src/grid { cores_across, side }
import /src/model/cells { Cells }
import /src/model/state { Loads, State }
import /src/model/step { Step }
import /src/pancake
import ./exact
import ./level { Level }
import ./sweep { BatterSweep, LevelGrid, Power }
import ./vector { CoreGrid, CoreRow, Row, Totals, Vector, lanes, strands }

part proofs/band

pub const count = 4
pub type Number = Int where 0 <= it < count

// The rows of cores where bands meet. The outer bands have only one neighbour, so they can take on
// more: the top one moves the tasks, and the bottom one has more rows. A seam that was any nearer
// to an edge would have the hot corners within its reach, and would never be calm.
type Seam = Int where 0 <= it <= cores_across
const seams: [Seam; count + 1] = [0, 8, 15, 22, 32]
pub const most_rows = 20

// A band's first row of cells, and how many it has.
pub inline fn rows_of(number: Number) -> (Int, Int) {
  (2 * seams[number], 2 * (seams[number + 1] - seams[number]))
}

// Which band each row of cells is in, and where in it.
pub data Place { band: Number, row: Int where 0 <= it < most_rows }
pub const places: [Place; side] = find_places()

fn find_places() -> [Place; side] {
  var all = [Place { band: 0, row: 0 }; side]
  for band in 0..count {
    (first, rows) = rows_of(band)
    for row in 0..rows { all[first + row] = Place { band, row } }
  }

  all
}

// Two of these make a round.
pub const longest_stretch = 13
pub type Stretch = Int where 1 <= it <= longest_stretch

pub type Rows = [Row; most_rows]

// A copy of a band's state, for the others to read. A band never reads its own, since that's slow
// once another thread has.
pub data Post { chip: Rows, batter: Rows, thresholds: [CoreRow; most_rows / 2] }
pub type Posts = [Post; count]

// A core is throttled while it's above its threshold, which is lower if it's throttled already.
const limit = level.of(chip.limit)
pub const resume = level.of(chip.resume)
const unthrottled: CoreRow = [[limit; lanes]; 2]

const cold_row: Row = [[level.zero; lanes]; strands]

pub fn Post.cold() -> Post {
  claim every number in 0..count { result.follows(number, State.cold()) } by { starts_cold() }

  Post {
    chip: [cold_row; most_rows],
    batter: [cold_row; most_rows],
    thresholds: [unthrottled; most_rows / 2],
  }
}

// New browning is summed in F32s, which count exactly from here up to as far above 0. That's enough
// for 9 steps at the greatest heat, and for a whole round at the usual heat.
const no_dose: F32 = -16_777_216.0

// A band's browning. A long cook could take it past what an F64 counts exactly.
pub type Doses = [[Totals; strands]; most_rows]
pub const raw: Doses = [[[0; lanes]; strands]; most_rows]

pub type Band {
  pub readonly doses: Doses,
  // The ledger, for the band's own cells and cores. `put_in` counts one of each core's four cells.
  pub readonly put_in: Totals,
  pub readonly lost: Totals,
  pub readonly trips: Totals,
  pub readonly peak: Vector,
  // Between stretches, only the band's own rows of these are up to date.
  chip: LevelGrid,
  pub readonly batter: LevelGrid,
  thresholds: CoreGrid,
  // The rest is scratch space for a stretch.
  demand: Power,  // This is the power that a core has unless it's throttled.
  power: Power,
  new_trips: Vector,
  new_doses: [Row; most_rows],
}

// These aren't the fields' defaults, since the program would then hold a copy of them all.
pub fn Band.new() -> Band {
  claim every number in 0..count { result.follows(number, State.cold()) } by { starts_cold() }
  claim every number in 0..count { are_counted(result.doses, State.cold().doses, number) }

  Band {
    doses: raw,
    put_in: [0; lanes],
    lost: [0; lanes],
    trips: [0; lanes],
    peak: [level.zero; lanes],
    chip: [cold_row; side],
    batter: [cold_row; side],
    thresholds: [unthrottled; cores_across],
    demand: vector.no_cores,
    power: vector.no_cores,
    new_trips: [0.0; lanes],
    new_doses: [[[no_dose; lanes]; strands]; most_rows],
  }
}

// What every band is told for a stretch. `loads` is the number of tasks on each core, and `peak`
// is a level that some core is known to have reached.
pub data Briefing { loads: read CoreGrid, steps: Stretch, peak: Level }

// Cooks for a stretch, given the posts from the one before. The last two parameters are the model's
// state as the stretch begins, and its loads.
pub simd fn Band.cook(
  edit self,
  number: Number,
  briefing: Briefing,
  before: Posts,
  edit after: Post,
  model: ProofOnly<State>,
  loads: ProofOnly<Loads>,
) {
  proved require model.is_in_range(), vector.lists_all(briefing.loads, loads)
  proved require @follows(number, model), all_follow(before, model)
  claim @follows(number, model.after(loads, briefing.steps))
  claim after.follows(number, model.after(loads, briefing.steps))

  // Heat crosses a row in a step, and can then throttle a core that also heats the row beyond. But
  // it's usually clear that no core near another band will throttle, and half as many rows will do.
  reach = briefing.steps / 2 + 1
  @load(number, reach, before, briefing.loads, model, loads)
  ceiling = @ceiling_near_seams(number, reach, briefing.steps, model, loads)
  is_calm = ceiling <= resume
  if not is_calm {
    @load(number, briefing.steps, before, briefing.loads, model, loads)
    @load_thresholds(number, briefing.steps, before, model)
  }

  // The ceiling covers the whole of an inner band, which then has nothing to learn from its
  // sensors. Any of its cores that was throttled has cooled, and starts again.
  is_watched = not is_calm or number == 0 or number == count - 1 or ceiling > briefing.peak
  if not is_watched {
    for y in seams[number]..seams[number + 1] { @thresholds[y] = unthrottled }
  }

  var put_in = [F32(0); lanes], lost = [F32(0); lanes], headroom = 0
  proof exact.conversion(0)
  for steps_left in reverse 0..briefing.steps {
    spec done = briefing.steps - steps_left
    spec so_far = model.after(loads, done)

    // The rows that are still right shrink toward the band's own.
    invariant has_cells(
      @chip,
      @batter,
      so_far,
      number,
      if is_calm { steps_left } else { 2 * steps_left },
    )
    invariant if is_watched or done > 0 {
      are_set(@thresholds, so_far, number, if is_calm { 0 } else { steps_left })
    }

    // Cores whose sensors aren't read stay unthrottled.
    invariant is_watched or are_released(@thresholds, number)
    invariant if is_calm { runs_freely(@power, loads, number, reach, is_watched) }

    // The floats that hold this stretch's doses and ledger stay small enough to be exact.
    invariant has_doses(@doses, @new_doses, so_far.doses, number)
      and has_headroom(@new_doses, number, headroom)
      and has_gained(@put_in, put_in, 4, so_far.put_in, number, done * most_put_in)
      and has_gained(@lost, lost, 1, so_far.lost, number, done * most_lost)

    spec earlier = briefing.steps - steps_left - 1
    spec now = model.after(loads, earlier)
    proof {
      state.goes_on(model, loads, earlier)
      state.stays_in_range(now, loads)
    }

    if headroom < state.most_dose {
      headroom = @make_headroom_for_doses(number, proof_only(now.doses))
    }

    if is_watched {
      @throttle(number, if is_calm { 0 } else { steps_left + 1 }, proof_only(now), loads)
    }

    proof if is_calm {
      stays_calm(now, loads, number, briefing.steps, earlier, is_watched, @thresholds, @power)
    }

    spec new_doses = @new_doses
    added = @own_power(number, proof_only(now), loads)
    margin = if is_calm { steps_left } else { 2 * steps_left }
    taken = @step(number, margin, proof_only(now.heat_step(loads)))
    proof {
      (power, losses) = (now.power(loads), now.heat_step(loads).lost())
      gains(
        @put_in,
        put_in,
        added,
        4,
        now.put_in,
        power,
        number,
        earlier * most_put_in,
        most_put_in,
      )
      gains(@lost, lost, taken, 1, now.lost, losses, number, earlier * most_lost, most_lost)
      doses_grow(@doses, new_doses, @new_doses, now, loads, number, headroom)
    }

    (put_in, lost) = (vector.add(put_in, added), vector.add(lost, taken))
    headroom -= state.most_dose
  }

  spec cooked = model.after(loads, briefing.steps)
  spec (put_in_before, lost_before) = (@put_in, @lost)
  vector.add_to(edit @put_in, put_in)
  vector.add_to(edit @lost, lost)
  vector.add_to(edit @trips, replace(edit @new_trips, [0.0; lanes]))
  proof {
    is_counted(
      put_in_before,
      put_in,
      @put_in,
      4,
      cooked.put_in,
      number,
      briefing.steps * most_put_in,
    )
    is_counted(lost_before, lost, @lost, 1, cooked.lost, number, briefing.steps * most_lost)
  }

  @save(number, edit after, proof_only(cooked))
}

// Returns a level that the stretch can't exceed in the cores that this band works out for its
// neighbours, nor in its own if it's an inner band. Spreading never makes a cell hotter than the
// hottest was, so only power can. This leaves out the chip's corners, which are hot but far away.
simd fn Band.ceiling_near_seams(
  self,
  number: Number,
  reach: Stretch,
  steps: Stretch,
  model: ProofOnly<State>,
  loads: ProofOnly<Loads>,
) -> Level {
  proved require reach == steps / 2 + 1
  proved require has_cells(@chip, @batter, model, number, 2 * reach)
  proved require are_unthrottled(@demand, loads, number, reach)
  claim if result <= resume {
    every done in 0..=steps { is_cool(model.after(loads, done), number, reach, done) }
  }

  start = seams[max(number, 1)] - reach
  end = seams[min(number + 1, count - 1)] + reach
  var hottest = [level.zero; lanes], strongest = [F32(0); lanes]
  for y in 2 * start..2 * end {
    invariant vector.is_between(hottest, level.zero, 1e7)
    invariant every row in 2 * start..y {
      is_under(@chip[row], hottest) and is_under(@batter[row], hottest)
    }

    proof are_levels(@chip[y], model.chip, y)
    proof are_levels(@batter[y], model.batter, y)
    hottest = vector.larger(hottest, vector.larger(highest(@chip[y]), highest(@batter[y])))
  }

  for y in start..end {
    invariant vector.is_between(strongest, 0.0, 25_000.0)
    invariant every row in start..y { is_under(@demand[row], strongest) }

    proof is_power(@demand[y], loads, y)
    strongest = vector.larger(strongest, vector.larger(@demand[y][0], @demand[y][1]))
  }

  (warmth, power) = (vector.largest(hottest), vector.largest(strongest))
  prove every done in 0..=steps {
    if warmth + F32(steps) * power <= resume {
      is_cool(model.after(loads, done), number, reach, done)
    }
  } by {
    if warmth + F32(steps) * power <= resume {
      bounds_cells(@chip, model.chip, 2 * start, 2 * end, hottest, warmth)
      bounds_cells(@batter, model.batter, 2 * start, 2 * end, hottest, warmth)
      bounds_demand(@demand, loads, start, end, strongest, power)
      is_a_ceiling(warmth, power, steps, done)
      state.warms_slowly(model, loads, start, end, Int(warmth) - (1 << 23), Int(power), done)
    }
  }

  warmth + F32(steps) * power
}

// The highest of a row's cells in each lane.
inline fn highest(row: Row) -> Vector {
  claim if is_all_between(row, -2e7, 2e7) {
    is_under(row, result) and every k in 0..lanes {
      any j in 0..strands { result[k] == row[j][k] }
    }
  }

  vector.larger(vector.larger(row[0], row[1]), vector.larger(row[2], row[3]))
}

// Visits the rows of cores that are within `margin` of the band, but not in it.
inline fn each_in_margin(number: Number, margin: Stretch, visit: fn(Int)) {
  (first, end) = (seams[number], seams[number + 1])
  for y in max(first - margin, 0)..first { visit(y) }
  for y in end..min(end + margin, cores_across) { visit(y) }
}

// Copies in the cells over `margin` rows of cores on each side, and sets all the cores to run.
simd fn Band.load(
  edit self,
  number: Number,
  margin: Stretch,
  before: Posts,
  quotas: CoreGrid,
  model: ProofOnly<State>,
  loads: ProofOnly<Loads>,
) {
  proved require has_cells(@chip, @batter, model, number, 0)
  proved require all_follow(before, model), vector.lists_all(quotas, loads)
  claim has_cells(@chip, @batter, model, number, 2 * margin)
  claim are_unthrottled(@demand, loads, number, margin)
    and are_unthrottled(@power, loads, number, margin)

  spec top = 2 * (seams[number] - margin)
  each_in_margin(number, margin, core_y => {
    invariant has_cells(@chip, @batter, model, number, 0)
    invariant sweep.rows_show(@chip, model.chip, top, 2 * core_y)
    invariant sweep.rows_show(@batter, model.batter, top, 2 * core_y)

    for y in 2 * core_y..2 * core_y + 2 {
      proof is_posted(before, model, y)
      place = places[y]
      @chip[y] = before[place.band].chip[place.row]
      @batter[y] = before[place.band].batter[place.row]
    }
  })

  start = max(seams[number] - margin, 0)
  for y in start..min(seams[number + 1] + margin, cores_across) {
    invariant every row in start..y {
      is_demand(@demand[row], loads, row) and is_demand(@power[row], loads, row)
    }

    @demand[y] = demand_of(quotas[y])
    @power[y] = @demand[y]
    proof demand_is_exact(quotas[y], @demand[y], loads, y)
  }
}

inline fn demand_of(quotas: CoreRow) -> CoreRow {
  claim every j in 0..2 {
    every k in 0..lanes { identical(result[j][k], power_of(quotas[j][k])) }
  }

  [vector.of(k => power_of(quotas[0][k])), vector.of(k => power_of(quotas[1][k]))]
}

inline fn power_of(tasks: F32) -> F32 {
  (if tasks < F32(chip.slots) { tasks } else { F32(chip.slots) }) * F32(chip.task_power)
}

inline fn Band.load_thresholds(
  edit self,
  number: Number,
  margin: Stretch,
  before: Posts,
  model: ProofOnly<State>,
) {
  proved require are_set(@thresholds, model, number, 0), all_follow(before, model)
  claim are_set(@thresholds, model, number, margin)

  each_in_margin(number, margin, y => {
    invariant are_set(@thresholds, model, number, 0)
    invariant every row in max(seams[number] - margin, 0)..min(y, cores_across) {
      is_set(@thresholds[row], model, row)
    }

    proof is_posted(before, model, 2 * y)
    place = places[2 * y]
    @thresholds[y] = before[place.band].thresholds[place.row / 2]
  })
}

simd fn Band.save(self, number: Number, edit after: Post, model: ProofOnly<State>) {
  proved require has_cells(@chip, @batter, model, number, 0), are_set(@thresholds, model, number, 0)
  claim after.follows(number, model)

  (first, rows) = rows_of(number)
  for i in 0..rows {
    (after.chip[i], after.batter[i]) = (@chip[first + i], @batter[first + i])
  }

  for i in 0..rows / 2 { after.thresholds[i] = @thresholds[first / 2 + i] }
}

// Sets the power of the band's cores, and of `margin` more rows of them on each side.
simd fn Band.throttle(
  edit self,
  number: Number,
  margin: Size,
  model: ProofOnly<State>,
  loads: ProofOnly<Loads>,
) {
  proved require has_cells(@chip, @batter, model, number, 2 * margin)
  proved require are_set(@thresholds, model, number, margin),
    are_unthrottled(@demand, loads, number, margin)
  claim are_set(@thresholds, model.next(loads), number, margin)
  claim every y in 0..cores_across {
    if is_near(y, number, margin) {
      is_powered(@power[y], model, loads, y)
    } else {
      identical(@power[y], (old @power)[y])
    }
  }

  (first, end) = (seams[number], seams[number + 1])
  var peak = @peak, trips = @new_trips
  for y in max(first - margin, 0)..min(end + margin, cores_across) {
    invariant every row in 0..cores_across {
      if is_near(row, number, margin) and row < y {
        is_set(@thresholds[row], model.next(loads), row)
          and is_powered(@power[row], model, loads, row)
      } else {
        identical(@thresholds[row], (old @thresholds)[row])
          and identical(@power[row], (old @power)[row])
      }
    }

    counted = F32(Int(first <= y < end))
    (upper, lower) = (@chip[2 * y], @chip[2 * y + 1])
    spec (thresholds, power) = (@thresholds, @power)
    for j in 0..2 {
      reading = vector.larger(
        vector.larger(upper[2 * j], upper[2 * j + 1]),
        vector.larger(lower[2 * j], lower[2 * j + 1]),
      )
      was = @thresholds[y][j]
      now = vector.of(k => if reading[k] > was[k] { resume } else { limit })
      @power[y][j] = vector.of(k => if reading[k] > was[k] { 0.0 } else { @demand[y][j][k] })
      @thresholds[y][j] = now
      trips = vector.of(k => if now[k] < was[k] { trips[k] + counted } else { trips[k] })
      peak = vector.larger(peak, reading)
    }

    proof throttles(
      upper,
      lower,
      thresholds[y],
      @thresholds[y],
      @demand[y],
      @power[y],
      model,
      loads,
      y,
    )
  }

  (@peak, @new_trips) = (peak, trips)
}

// Adds up the power of the band's own cores, lane by lane.
inline fn Band.own_power(
  self,
  number: Number,
  model: ProofOnly<State>,
  loads: ProofOnly<Loads>,
) -> Vector {
  proved require every y in seams[number]..seams[number + 1] {
    is_powered(@power[y], model, loads, y)
  }

  claim is_lane_total(
    result,
    4,
    model.power(loads),
    2 * seams[number],
    2 * seams[number + 1],
    most_put_in,
  )

  var total = [F32(0); lanes]
  for y in seams[number]..seams[number + 1] {
    proof adds_power(total, @power[y], model, loads, seams[number], y)
    total = vector.add(total, vector.add(@power[y][0], @power[y][1]))
  }

  total
}

// Runs one heat step on the band's rows, and on `margin` more on each side. Returns the heat that
// its own rows lost.
simd fn Band.step(edit self, number: Number, margin: Int, model: ProofOnly<Step>) -> Vector {
  spec top = 2 * seams[number] - margin
  spec bottom = 2 * seams[number + 1] + margin
  require 0 <= margin <= side
  proved require model.is_in_range(), sweep.rows_supply(@power, model.power, top - 1, bottom + 1)
  proved require sweep.rows_show(@chip, model.chip, top - 1, bottom + 1)
  proved require sweep.rows_show(@batter, model.batter, top - 1, bottom + 1)
  claim sweep.rows_show(@chip, model.next_chip(), top, bottom)
  claim sweep.rows_show(@batter, model.next_batter(), top, bottom)
  claim is_lane_total(result, 1, model.lost(), top + margin, bottom - margin, most_lost)
  claim every i in 0..rows_of(number).1 {
    is_browned(@new_doses[i], (old @new_doses)[i], model.next_batter(), top + margin + i)
  }

  (first, rows) = rows_of(number)
  (start, end) = (max(first - margin, 0), min(first + rows + margin, side))
  sweep.warm_chip(edit @chip, @power, start, end, model)

  var pass = BatterSweep.new(@batter, start, model), lost = [F32(0); lanes]
  for y in start..first {
    invariant pass.is_at(y, model) and is_swept(@chip, @batter, model, start, y, end)

    _ = pass.finish_row(edit @chip, edit @batter, y, model)
  }

  for y in first..first + rows {
    invariant pass.is_at(y, model) and is_swept(@chip, @batter, model, start, y, end)
    invariant is_lane_total(lost, 1, model.lost(), first, y, (y - first) * sweep.most_lost)

    taken = pass.finish_row(edit @chip, edit @batter, y, model)
    proof adds_losses(lost, taken, model.lost(), first, y)
    lost = vector.add(lost, taken)
    spec doses = @new_doses[y - first]
    sweep.brown(edit @new_doses[y - first], @batter[y])
    proof browns(@new_doses[y - first], doses, @batter[y], model.next_batter(), y)
  }

  for y in first + rows..end {
    invariant pass.is_at(y, model) and is_swept(@chip, @batter, model, start, y, end)

    _ = pass.finish_row(edit @chip, edit @batter, y, model)
  }

  lost
}

// Returns how much more `new_doses` can hold, which is at least a few steps' worth.
simd fn Band.make_headroom_for_doses(edit self, number: Number, model: ProofOnly<Cells>) -> Int {
  proved require has_doses(@doses, @new_doses, model, number)
  claim has_doses(@doses, @new_doses, model, number)
  claim has_headroom(@new_doses, number, result) and result >= state.most_dose

  var fullest = [no_dose; lanes]
  for i in 0..rows_of(number).1 {
    invariant vector.is_between(fullest, -2e7, 2e7)

    proof are_doses(@doses[i], @new_doses[i], model, rows_of(number).0 + i)
    fullest = vector.larger(fullest, highest(@new_doses[i]))
  }

  most = vector.largest(fullest)
  if most <= 0.0 {
    proof bounds_doses(@doses, @new_doses, model, number, fullest, most)
    return exact.limit - Int(most)
  }

  @count_doses(number, model)
  2 * exact.limit
}

// Brings `doses` up to date.
pub simd fn Band.count_doses(edit self, number: Number, model: ProofOnly<Cells>) {
  proved require has_doses(@doses, @new_doses, model, number)
  claim has_doses(@doses, @new_doses, model, number)
    and has_headroom(@new_doses, number, 2 * exact.limit)
  claim are_counted(@doses, model, number)

  for y in 0..rows_of(number).1 {
    spec (doses, new_doses) = (@doses[y], @new_doses[y])
    move_doses(edit @doses[y], edit @new_doses[y])
    proof moves_doses(doses, new_doses, @doses[y], @new_doses[y], model, rows_of(number).0 + y)
  }
}

inline fn move_doses(edit doses: [Totals; strands], edit new_doses: Row) {
  claim is_moved(old doses, old new_doses, doses, new_doses)

  for j in 0..strands {
    for k in 0..lanes { doses[j][k] += vector.whole(new_doses[j][k]) + exact.limit }
    new_doses[j] = [no_dose; lanes]
  }
}
