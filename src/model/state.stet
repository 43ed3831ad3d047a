// The chip and the pancake as proofs see them, and the rules that they keep. The plain cook and the
// fast one are each proved to follow this model, so what's proved here holds for both.
import /src/chip
import /src/grid { core_count, cores_across, side }
import /src/heat
import /src/pancake
import ./cells { Cells }
import ./step { Step }

// How many tasks sit on each core.
pub type Loads = [Size; core_count]

// The most heat and the most browning that a cell can gain in a step.
pub const most_power = chip.slots * chip.task_power
const most_excess = (chip.most_heat - pancake.onset) >> pancake.excess_shift
pub const most_dose = most_excess * most_excess

// `put_in`, `lost` and `doses` are each cell's running totals.
pub spec data State {
  chip: Cells,
  batter: Cells,
  put_in: Cells,
  lost: Cells,
  doses: Cells,
  // Whether each core was throttled in the latest step.
  throttled: List<Bool>,
}

pub spec fn State.cold() -> State {
  zeros = Cells.of((_, _) => 0)
  State { chip: zeros, batter: zeros, put_in: zeros, lost: zeros, doses: zeros, throttled: [] }
}

pub spec fn State.heat_in(self, layer: step.Layer) -> Cells {
  if layer is :chip { @chip } else { @batter }
}

// The core in row y and column x is as hot as the hottest of its cells.
pub spec fn State.reading(self, y: Int, x: Int) -> Int {
  max(
    max(@chip.at(2 * y, 2 * x), @chip.at(2 * y, 2 * x + 1)),
    max(@chip.at(2 * y + 1, 2 * x), @chip.at(2 * y + 1, 2 * x + 1)),
  )
}

pub spec fn State.was_throttled(self, y: Int, x: Int) -> Bool {
  @throttled.get(y * cores_across + x) else false
}

// The list says which cores were throttled in the latest step.
pub spec fn State.has_throttled(self, is_throttled: [Bool; core_count]) -> Bool {
  every core in 0..core_count {
    is_throttled[core] == @was_throttled(core / cores_across, core % cores_across)
  }
}

// Whether that core is throttled in the coming step.
pub spec fn State.must_rest(self, y: Int, x: Int) -> Bool {
  @reading(y, x) > if @was_throttled(y, x) { chip.resume } else { chip.limit }
}

// What a core adds to each of its cells, unless it's throttled.
pub spec fn demand(loads: Loads, y: Int, x: Int) -> Int {
  min(loads.get(y * cores_across + x) else 0, chip.slots) * chip.task_power
}

pub spec fn State.core_power(self, loads: Loads, y: Int, x: Int) -> Int {
  if @must_rest(y, x) { 0 } else { demand(loads, y, x) }
}

pub spec fn State.power(self, loads: Loads) -> Cells {
  opaque

  claim every y in 0..side {
    every x in 0..side { result.at(y, x) == @core_power(loads, y / 2, x / 2) }
  }

  Cells.of((y, x) => @core_power(loads, y / 2, x / 2))
}

pub spec fn State.heat_step(self, loads: Loads) -> Step {
  Step { chip: @chip, batter: @batter, power: @power(loads) }
}

pub spec fn browning(batter: Cells) -> Cells {
  opaque

  claim every y in 0..side {
    every x in 0..side { result.at(y, x) == pancake.dose_from(batter.at(y, x)) }
  }

  Cells.of((y, x) => pancake.dose_from(batter.at(y, x)))
}

// The state one step later.
pub spec fn State.next(self, loads: Loads) -> State {
  opaque
  spec coming = @heat_step(loads)
  claim result.chip == coming.next_chip() and result.batter == coming.next_batter()
  claim result.put_in == @put_in.plus(coming.power) and result.lost == @lost.plus(coming.lost())
  claim result.doses == @doses.plus(browning(result.batter))
  claim every y in 0..cores_across {
    every x in 0..cores_across { result.was_throttled(y, x) == @must_rest(y, x) }
  }

  ahead = @heat_step(loads)
  State {
    chip: ahead.next_chip(),
    batter: ahead.next_batter(),
    put_in: @put_in.plus(ahead.power),
    lost: @lost.plus(ahead.lost()),
    doses: @doses.plus(browning(ahead.next_batter())),
    throttled: range_list(0, core_count)
      .map(core => @must_rest(core / cores_across, core % cores_across)),
  }
}

// The state after a step with each of these loads, starting from cold.
pub spec fn cooked(schedule: [Loads]) -> State {
  opaque

  claim result.is_in_range() and result.is_balanced() by {
    if schedule.last() is some(loads) {
      stays_in_range(cooked(schedule[..schedule.size - 1]), loads)
      stays_balanced(cooked(schedule[..schedule.size - 1]), loads)
    } else {
      starts_well()
    }
  }

  loads = schedule.last() else return State.cold()
  cooked(schedule[..schedule.size - 1]).next(loads)
}

// The state after some more steps with the same loads.
pub spec fn State.after(self, loads: Loads, steps: Int) -> State {
  opaque

  claim if steps <= 0 { result == self }

  if steps <= 0 { self } else { @after(loads, steps - 1).next(loads) }
}

// No cell is colder than the room, or hotter than 236 °C.
pub spec fn State.is_in_range(self) -> Bool {
  opaque

  @chip.is_within(0, side, chip.most_heat) and @batter.is_within(0, side, chip.most_heat)
}

// Heat put in equals heat stored plus heat lost.
pub spec fn State.is_balanced(self) -> Bool {
  opaque

  @put_in.total() == @chip.total() + @batter.total() + @lost.total()
}

pub proof fn starts_well() {
  claim State.cold().is_in_range() and State.cold().is_balanced()

  zeros = State.cold().chip
  cells.rows_add_up(zeros, zeros, zeros, side)
}

pub proof fn stays_balanced(state: State, loads: Loads) {
  require state.is_balanced()
  claim state.next(loads).is_balanced()

  step.conserves_heat(state.heat_step(loads))
  cells.rows_add_up(state.put_in, state.power(loads), state.next(loads).put_in, side)
  cells.rows_add_up(state.lost, state.heat_step(loads).lost(), state.next(loads).lost, side)
}

pub proof fn stays_in_range(state: State, loads: Loads) {
  require state.is_in_range()
  claim state.heat_step(loads).is_in_range()
  claim state.next(loads).is_in_range()

  step.stays_within(state.heat_step(loads), -1, side + 1, chip.most_heat)
}

pub proof fn goes_on(state: State, loads: Loads, steps: Int) {
  require state.is_in_range(), steps >= 0
  claim state.after(loads, steps).is_in_range()
  claim state.after(loads, steps + 1) == state.after(loads, steps).next(loads)

  if steps > 0 {
    goes_on(state, loads, steps - 1)
    stays_in_range(state.after(loads, steps - 1), loads)
  }
}

pub proof fn goes_on_longer(state: State, loads: Loads, steps: Int, more: Int) {
  require steps >= 0, more >= 0
  claim state.after(loads, steps).after(loads, more) == state.after(loads, steps + more)

  if more > 0 { goes_on_longer(state, loads, steps, more - 1) }
}

// A schedule with some more steps, which all have the same loads.
pub spec fn extended(schedule: [Loads], loads: Loads, steps: Int) -> List<Loads> {
  opaque

  require steps >= 0
  claim result.size == schedule.size + steps and (steps == 0 or result.last() == loads)
  claim every each in result { each == loads or schedule.has(each) }
  claim cooked(result) == cooked(schedule).after(loads, steps)

  if steps == 0 { schedule } else { extended(schedule, loads, steps - 1) + [loads] }
}

// Spreading can't make a cell hotter than the hottest was, so only power can. Heat from outside
// these rows of cores comes one row of cells nearer in each step.
pub proof fn warms_slowly(
  state: State,
  loads: Loads,
  from: Int,
  to: Int,
  hottest: Int,
  strongest: Int,
  steps: Int,
) {
  spec later = state.after(loads, steps)

  require 0 <= from, to <= cores_across, 0 <= hottest, 0 <= strongest, 0 <= steps
  require state.chip.is_within(2 * from, 2 * to, hottest),
    state.batter.is_within(2 * from, 2 * to, hottest)
  require every y in from..to {
    every x in 0..cores_across { demand(loads, y, x) <= strongest }
  }

  claim later.chip.is_within(2 * from + steps, 2 * to - steps, hottest + steps * strongest)
  claim later.batter.is_within(2 * from + steps, 2 * to - steps, hottest + steps * strongest)

  if steps > 0 {
    warms_slowly(state, loads, from, to, hottest, strongest, steps - 1)
    last = state.after(loads, steps - 1)
    (top, bottom, most) = (2 * from + steps - 1, 2 * to - steps + 1, hottest + steps * strongest)
    prove last.power(loads).is_within(top, bottom, strongest)
    step.stays_within(last.heat_step(loads), top, bottom, most)
  }
}

pub proof fn a_step_adds_little(state: State, loads: Loads) {
  require state.is_in_range()
  claim state.power(loads).is_within(0, side, most_power)
  claim state.heat_step(loads).lost().is_within(0, side, chip.most_heat)
  claim browning(state.next(loads).batter).is_within(0, side, most_dose)

  stays_in_range(state, loads)
  step.spreading_stays_within(state.heat_step(loads).warmed(), :chip, -1, side + 1, chip.most_heat)
}

pub proof fn totals_grow_slowly(schedule: [Loads]) {
  claim cooked(schedule).put_in.is_within(0, side, schedule.size * most_power)
  claim cooked(schedule).lost.is_within(0, side, schedule.size * chip.most_heat)
  claim cooked(schedule).doses.is_within(0, side, schedule.size * most_dose)

  if schedule.last() is some(loads) {
    earlier = schedule[..schedule.size - 1]
    totals_grow_slowly(earlier)
    a_step_adds_little(cooked(earlier), loads)
  }
}

// Whatever the schedule, heat is conserved, and each cell stays between 20 °C and 236 °C.
pub proof fn keeps_its_heat(schedule: [Loads]) {
  spec model = cooked(schedule)
  spec most = (236 - heat.room_celsius) * heat.per_degree
  claim model.put_in.total() == model.chip.total() + model.batter.total() + model.lost.total()
  claim model.chip.is_within(0, side, most) and model.batter.is_within(0, side, most)
}

// A core that's over 230 °C does no work, in that step or any later one, until it's down to 220 °C.
pub proof fn rests_until_cool(schedule: [Loads], y: Int, x: Int, tripped: Int, now: Int) {
  require 0 <= y < cores_across, 0 <= x < cores_across, 0 <= tripped <= now < schedule.size
  require cooked(schedule[..tripped]).reading(y, x) > (230 - heat.room_celsius) * heat.per_degree
  require every at in tripped..=now {
    cooked(schedule[..at]).reading(y, x) > (220 - heat.room_celsius) * heat.per_degree
  }

  claim cooked(schedule[..=now]).was_throttled(y, x)
  claim every row in 2 * y..2 * y + 2 {
    every column in 2 * x..2 * x + 2 {
      cooked(schedule[..=now]).put_in.at(row, column)
        == cooked(schedule[..now]).put_in.at(row, column)
    }
  }

  if now > tripped { rests_until_cool(schedule, y, x, tripped, now - 1) }
  prove cooked(schedule[..=now]) == cooked(schedule[..now]).next(schedule[now])
}

// Any other core runs all the tasks that it has room for, and only those add heat.
pub proof fn works_when_cool(state: State, loads: Loads, y: Int, x: Int) {
  spec celsius = if state.was_throttled(y / 2, x / 2) { 220 } else { 230 }

  require cells.is_on_grid(y, x)
  require state.reading(y / 2, x / 2) <= (celsius - heat.room_celsius) * heat.per_degree

  claim state.next(loads).put_in.at(y, x) - state.put_in.at(y, x)
    == min(loads[y / 2 * cores_across + x / 2], chip.slots) * chip.task_power
}

// A core that never has a task adds no heat, and its neighbours can't warm it until it throttles.
pub proof fn stays_idle(schedule: [Loads], y: Int, x: Int) {
  require 0 <= y < cores_across, 0 <= x < cores_across
  require every loads in schedule { loads[y * cores_across + x] == 0 }

  claim cooked(schedule).reading(y, x) <= chip.limit and not cooked(schedule).was_throttled(y, x)
  claim every row in 2 * y..2 * y + 2 {
    every column in 2 * x..2 * x + 2 { cooked(schedule).put_in.at(row, column) == 0 }
  }

  if schedule.last() is some(loads) {
    earlier = schedule[..schedule.size - 1]
    stays_idle(earlier, y, x)
    idles_under_limit(cooked(earlier), loads, y, x)
    prove cooked(schedule) == cooked(earlier).next(loads)
  }
}

proof fn idles_under_limit(state: State, loads: Loads, y: Int, x: Int) {
  require 0 <= y < cores_across, 0 <= x < cores_across, loads[y * cores_across + x] == 0
  require state.is_in_range(), state.reading(y, x) <= chip.limit
  claim state.next(loads).reading(y, x) <= chip.limit

  // The reading is the hottest of the core's four cells.
  coming = state.heat_step(loads)
  step.stays_under_limit(coming, 2 * y, 2 * x)
  step.stays_under_limit(coming, 2 * y, 2 * x + 1)
  step.stays_under_limit(coming, 2 * y + 1, 2 * x)
  step.stays_under_limit(coming, 2 * y + 1, 2 * x + 1)
}

// A step never takes any browning away, and adds none to batter that's at 120 °C or below.
pub proof fn only_hot_batter_browns(state: State, loads: Loads, y: Int, x: Int) {
  spec next = state.next(loads)
  claim next.doses.at(y, x) >= state.doses.at(y, x)
  claim if next.batter.at(y, x) <= (120 - heat.room_celsius) * heat.per_degree {
    next.doses.at(y, x) == state.doses.at(y, x)
  }
}
