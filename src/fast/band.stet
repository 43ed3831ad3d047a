// About a quarter of the chip and of the pancake, which one thread cooks.
//
// Threads are slow to meet, so a band cooks for a *stretch* of several steps without hearing from
// the others. To do that it also works out the rows around it, as far as they can still affect it.
import /src/chip
import /src/grid { cores_across, side }
import /src/model/state { State }
import /src/model/step { Step }
import ./exact
import ./level { Level }
import ./sweep { BatterSweep, Layer, Power }
import ./vector { CoreGrid, CoreRow, Row, Totals, Vector, lanes, strands }

pub const count = 4
pub type Number = Int where 0 <= it < count

// The rows of cores where bands meet. The outer bands have only one neighbour, so they can take on
// more: the top one moves the tasks, and the bottom one has more rows. A seam that was any nearer
// to an edge would have the hot corners within its reach, and would never be calm.
type Seam = Int where 0 <= it <= cores_across
const seams: [Seam; count + 1] = [0, 8, 15, 22, 32]
pub const most_rows = 20

// A band's first row of cells, and how many it has.
pub inline fn rows_of(number: Number) -> (Int, Int) {
  (2 * seams[number], 2 * (seams[number + 1] - seams[number]))
}

// Which band each row of cells is in, and where in it.
pub data Place { band: Number, row: Int where 0 <= it < most_rows }
pub const places: [Place; side] = find_places()

fn find_places() -> [Place; side] {
  var all = [Place { band: 0, row: 0 }; side]
  for band in 0..count {
    (first, rows) = rows_of(band)
    for row in 0..rows { all[first + row] = Place { band, row } }
  }

  all
}

// Two of these make a round.
pub const longest_stretch = 13
pub type Stretch = Int where 1 <= it <= longest_stretch

pub type Rows = [Row; most_rows]

// A copy of a band's state, for the others to read. A band never reads its own, since that's slow
// once another thread has.
pub data Post { chip: Rows, batter: Rows, thresholds: [CoreRow; most_rows / 2] }
pub type Posts = [Post; count]

// A core is throttled while it's above its threshold, which is lower if it's throttled already.
const limit = level.of(chip.limit)
pub const resume = level.of(chip.resume)
const unthrottled: CoreRow = [[limit; lanes]; 2]

const cold_row: Row = [[level.zero; lanes]; strands]

pub fn Post.cold() -> Post {
  Post {
    chip: [cold_row; most_rows],
    batter: [cold_row; most_rows],
    thresholds: [unthrottled; most_rows / 2],
  }
}

// New browning is summed in F32s, which count exactly from here up to as far above 0. That's room
// for 9 steps at the greatest heat, and for a whole round at the usual heat.
const no_dose: F32 = -16_777_216.0
const most_dose: F32 = level.excess(level.of(chip.most_heat)).powi(2)

// A band's browning. A long cook could take it past what an F64 counts exactly.
pub type Doses = [[Totals; strands]; most_rows]
pub const raw: Doses = [[[0; lanes]; strands]; most_rows]

pub type Band {
  pub readonly doses: Doses,
  // The ledger, for the band's own cells and cores.
  pub readonly put_in: Totals,
  pub readonly lost: Totals,
  pub readonly trips: Totals,
  pub readonly peak: Vector,
  // Between stretches, only the band's own rows of these are up to date.
  chip: Layer,
  pub readonly batter: Layer,
  thresholds: CoreGrid,
  // The rest is scratch space for a stretch.
  demand: Power,  // This is the power that a core has unless it's throttled.
  power: Power,
  new_trips: Vector,
  new_doses: [Row; most_rows],
}

// These aren't the fields' defaults, since the program would then hold a copy of them all.
pub fn Band.new() -> Band {
  Band {
    doses: raw,
    put_in: [0; lanes],
    lost: [0; lanes],
    trips: [0; lanes],
    peak: [level.zero; lanes],
    chip: [cold_row; side],
    batter: [cold_row; side],
    thresholds: [unthrottled; cores_across],
    demand: vector.no_cores,
    power: vector.no_cores,
    new_trips: [0.0; lanes],
    new_doses: [[[no_dose; lanes]; strands]; most_rows],
  }
}

// What every band is told for a stretch. `loads` is the number of tasks on each core, and `peak`
// is a level that some core is known to have reached.
pub data Order { loads: read CoreGrid, steps: Stretch, peak: Level }

// Cooks for a stretch, given the posts from the one before.
pub simd fn Band.cook(edit self, number: Number, order: Order, before: Posts, edit after: Post) {
  // Heat crosses a row in a step, and can then throttle a core that also heats the row beyond. But
  // it's usually clear that no core near another band will throttle, and half as many rows will do.
  reach = order.steps / 2 + 1
  @load(number, reach, before, order.loads)
  ceiling = @ceiling_near_seams(number, reach, order.steps)
  is_calm = ceiling <= resume
  if not is_calm {
    @load(number, order.steps, before, order.loads)
    each_in_margin(number, order.steps, y => {
      place = places[2 * y]
      @thresholds[y] = before[place.band].thresholds[place.row / 2]
    })
  }

  // The ceiling covers the whole of an inner band, which then has nothing to learn from its
  // sensors. A threshold that's left low does no harm, since the next reading is below it.
  is_watched = not is_calm or number == 0 or number == count - 1 or ceiling > order.peak
  (first, end) = (seams[number], seams[number + 1])

  var put_in = [F32(0); lanes], lost = [F32(0); lanes], room = F32(0)
  for steps_left in reverse 0..order.steps {
    if room <= most_dose { room = @make_room_for_doses(number) }
    room -= most_dose
    if is_watched {
      @throttle(number, if is_calm { 0 } else { steps_left + 1 })
    }

    for y in first..end {
      put_in = vector.add(put_in, vector.add(@power[y][0], @power[y][1]))
    }

    lost = vector.add(
      lost,
      @step(
        number,
        if is_calm { steps_left } else { 2 * steps_left },
        proof_only(State.cold().heat_step([0; 1024])),
      ),
    )
  }

  vector.add_to(edit @put_in, vector.of(k => 4.0 * put_in[k]))
  vector.add_to(edit @lost, lost)
  vector.add_to(edit @trips, replace(edit @new_trips, [0.0; lanes]))
  @save(number, edit after)
}

// Returns a level that the stretch can't exceed in the cores that this band works out for its
// neighbours, nor in its own if it's an inner band. Spreading never makes a cell hotter than the
// hottest was, so only power can. This leaves out the chip's corners, which are hot but far away.
simd fn Band.ceiling_near_seams(self, number: Number, reach: Stretch, steps: Stretch) -> Level {
  start = seams[max(number, 1)] - reach
  end = seams[min(number + 1, count - 1)] + reach
  var hottest = [level.zero; lanes], strongest = [F32(0); lanes]
  for y in 2 * start..2 * end { hottest = vector.larger(hottest, @extreme(y, vector.larger)) }
  for row in @demand[start..end] {
    strongest = vector.larger(strongest, vector.larger(row[0], row[1]))
  }

  vector.largest(hottest) + F32(steps) * vector.largest(strongest)
}

// Uses `pick` to choose among a row's cells in each lane.
inline fn Band.extreme(self, y: Int, pick: fn(Vector, Vector) -> Vector) -> Vector {
  var row = cold_row
  for j in 0..strands { row[j] = pick(@chip[y][j], @batter[y][j]) }
  pick(pick(row[0], row[1]), pick(row[2], row[3]))
}

// Visits the rows of cores that are within `margin` of the band, but not in it.
inline fn each_in_margin(number: Number, margin: Stretch, visit: fn(Int)) {
  (first, end) = (seams[number], seams[number + 1])
  for y in max(first - margin, 0)..first { visit(y) }
  for y in end..min(end + margin, cores_across) { visit(y) }
}

// Copies in the cells over `margin` rows of cores on each side, and sets all the cores to run.
simd fn Band.load(edit self, number: Number, margin: Stretch, before: Posts, loads: CoreGrid) {
  each_in_margin(number, margin, core_y => {
    for y in 2 * core_y..2 * core_y + 2 {
      place = places[y]
      @chip[y] = before[place.band].chip[place.row]
      @batter[y] = before[place.band].batter[place.row]
    }
  })

  for y in max(seams[number] - margin, 0)..min(seams[number + 1] + margin, cores_across) {
    for j in 0..2 {
      running = vector.smaller(loads[y][j], [F32(chip.slots); lanes])
      @demand[y][j] = vector.of(k => running[k] * F32(chip.task_power))
    }

    @power[y] = @demand[y]
  }
}

simd fn Band.save(self, number: Number, edit after: Post) {
  var coldest = [level.zero; lanes], hottest = [level.zero; lanes]
  (first, rows) = rows_of(number)
  for y in first..first + rows {
    (after.chip[y - first], after.batter[y - first]) = (@chip[y], @batter[y])
    coldest = vector.smaller(coldest, @extreme(y, vector.smaller))
    hottest = vector.larger(hottest, @extreme(y, vector.larger))
  }

  for i in 0..rows / 2 { after.thresholds[i] = @thresholds[first / 2 + i] }
  if vector.any(k => (coldest[k] < level.zero) | (hottest[k] > level.of(chip.most_heat))) {
    panic("a cell is colder than the room, or hotter than throttling allows")
  }
}

// Sets the power of the band's cores, and of `margin` more rows of them on each side.
simd fn Band.throttle(edit self, number: Number, margin: Int) {
  (first, end) = (seams[number], seams[number + 1])
  var peak = @peak, trips = @new_trips
  for y in max(first - margin, 0)..min(end + margin, cores_across) {
    counted = F32(Int(first <= y < end))
    (upper, lower) = (@chip[2 * y], @chip[2 * y + 1])
    for j in 0..2 {
      reading = vector.larger(
        vector.larger(upper[2 * j], upper[2 * j + 1]),
        vector.larger(lower[2 * j], lower[2 * j + 1]),
      )
      was = @thresholds[y][j]
      now = vector.of(k => if reading[k] > was[k] { resume } else { limit })
      @power[y][j] = vector.of(k => if reading[k] > was[k] { 0.0 } else { @demand[y][j][k] })
      @thresholds[y][j] = now
      trips = vector.of(k => if now[k] < was[k] { trips[k] + counted } else { trips[k] })
      peak = vector.larger(peak, reading)
    }
  }

  (@peak, @new_trips) = (peak, trips)
}

// Runs one heat step on the band's rows, and on `margin` more on each side. Returns the heat that
// its own rows lost.
simd fn Band.step(edit self, number: Number, margin: Int, model: ProofOnly<Step>) -> Vector {
  spec top = rows_of(number).0 - margin
  spec bottom = 2 * seams[number + 1] + margin
  require 0 <= margin <= side
  proved require model.is_in_range(), sweep.rows_supply(@power, model.power, top - 1, bottom + 1)
  proved require sweep.rows_show(@chip, model.chip, top - 1, bottom + 1)
  proved require sweep.rows_show(@batter, model.batter, top - 1, bottom + 1)
  claim sweep.rows_show(@chip, model.next_chip(), top, bottom)
  claim sweep.rows_show(@batter, model.next_batter(), top, bottom)

  (first, rows) = rows_of(number)
  (start, end) = (max(first - margin, 0), min(first + rows + margin, side))
  sweep.warm_chip(edit @chip, @power, start, end, model)

  var pass = BatterSweep.new(@batter, start, model), lost = [F32(0); lanes]
  for y in start..first {
    invariant pass.is_at(y, model) and is_swept(@chip, @batter, model, start, y, end)

    _ = pass.finish_row(edit @chip, edit @batter, y, model)
  }

  for y in first..first + rows {
    invariant pass.is_at(y, model) and is_swept(@chip, @batter, model, start, y, end)

    lost = vector.add(lost, pass.finish_row(edit @chip, edit @batter, y, model))
    sweep.brown(edit @new_doses[y - first], @batter[y])
  }

  for y in first + rows..end {
    invariant pass.is_at(y, model) and is_swept(@chip, @batter, model, start, y, end)

    _ = pass.finish_row(edit @chip, edit @batter, y, model)
  }

  lost
}

// The rows from `start` up to `y` are finished, and the rest are ready to be.
spec fn is_swept(under: Layer, over: Layer, model: Step, start: Int, y: Int, end: Int) -> Bool {
  sweep.rows_show(under, model.next_chip(), start, y)
    and sweep.rows_show(over, model.next_batter(), start, y)
    and sweep.rows_show(under, model.spread_chip(), y, end)
    and sweep.rows_show(over, model.batter, y, end + 1)
}

// Returns how much more `new_doses` can hold, which is at least a few steps' worth.
simd fn Band.make_room_for_doses(edit self, number: Number) -> F32 {
  var fullest = [[no_dose; lanes]; strands]
  for row in @new_doses[..rows_of(number).1] {
    for j in 0..strands { fullest[j] = vector.larger(fullest[j], row[j]) }
  }

  upper = vector.larger(fullest[0], fullest[1])
  most = vector.largest(vector.larger(upper, vector.larger(fullest[2], fullest[3])))
  if most <= 0.0 { return -no_dose - most }
  @count_doses(number)
  -2.0 * no_dose
}

// Brings `doses` up to date.
pub simd fn Band.count_doses(edit self, number: Number) {
  for y in 0..rows_of(number).1 {
    for j in 0..strands {
      for k in 0..lanes {
        @doses[y][j][k] += vector.whole(@new_doses[y][j][k]) + exact.limit
      }

      @new_doses[y][j] = [no_dose; lanes]
    }
  }
}
