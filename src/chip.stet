// The cores, which turn their tasks into heat, and throttle when they're too hot.
import ./grid { Core, cell_count, core_count, cores_across, side }
import ./heat { Heat, Warmth }
import ./model/cells as model_cells
import ./model/state { State }

// A core runs this many tasks at once. Any more wait their turn, and add no heat.
pub const slots = 8

// What a running task adds, in one step, to each of its core's cells.
pub const task_power = heat.per_degree * 3 / 4

// A core stops when it's above the limit, and starts again once it's down to the second figure.
pub const limit_celsius = 230
pub const resume_celsius = 220
pub const limit = heat.at_celsius(limit_celsius)
pub const resume = heat.at_celsius(resume_celsius)

// A core stops above its limit, so no cell gets more than one step's heat beyond that.
pub const most_heat = limit + slots * task_power

type Running = i32 where 0 <= it <= slots

pub type Chip {
  pub readonly heat: Heat = Heat.new(),
  pub readonly is_throttled: [Bool; core_count] = [false; core_count],
  // How many tasks each core ran in the latest step.
  pub readonly running: [Running; core_count] = [0; core_count],
  // How many times a core has been throttled, and the hottest that one has been as a step began.
  pub readonly trips: Int = 0,
  pub readonly peak: Int = 0,
}

pub fn Chip.new() -> Chip {
  claim result.follows(State.cold()) by {
    model_cells.rows_add_up(State.cold().put_in, State.cold().put_in, State.cold().put_in, side)
  }

  Chip {}
}

// What a chip has to report, with its heat in whole units.
pub data Figures { trips: Int, peak: Int, put_in: Int, stored: Int, lost: Int }

pub spec fn Figures.has_ledger_of(self, model: State) -> Bool {
  @put_in == model.put_in.total()
    and @stored == model.chip.total() + model.batter.total()
    and @lost == model.lost.total()
}

pub spec fn Chip.follows(self, model: State) -> Bool {
  opaque

  @heat.holds(model.chip, model.batter)
    and @heat.put_in == model.put_in.total()
    and every core in 0..core_count {
      @is_throttled[core] == model.was_throttled(core / cores_across, core % cores_across)
    }
}

pub fn Chip.figures(self) -> Figures {
  claim result.put_in == result.stored + result.lost
  claim every model: State {
    if @follows(model) and model.is_balanced() { result.has_ledger_of(model) }
  } by {
    model_cells.list_adds_up(model.chip, @heat.chip(), side)
  }

  Figures {
    trips: @trips,
    peak: peak_with(@heat.chip(), @peak),
    put_in: @heat.put_in,
    stored: @heat.stored(),
    lost: @heat.lost,
  }
}

// The sensors are read as a step begins, so their peak leaves out the cells as they are now.
pub fn peak_with(cells: [Warmth], sensed: Int) -> Int {
  var peak = sensed
  for warmth in cells { peak = max(peak, Int(warmth)) }
  peak
}

// Runs one heat step, with `loads[core]` tasks on each core.
pub simd fn Chip.step(edit self, loads: [Size; core_count]) {
  // A core that's over its limit does no work, and nor does one that hasn't yet cooled.
  claim every core in 0..core_count {
    @is_throttled[core]
      == (is_above((old @heat).chip(), core, limit_celsius)
        or ((old @is_throttled)[core] and is_above((old @heat).chip(), core, resume_celsius)))
  }

  claim every core in 0..core_count {
    @running[core] == if @is_throttled[core] { 0 } else { min(loads[core], slots) }
  }

  // The only heat that goes in is from the tasks that ran.
  claim @heat.put_in == old @heat.put_in + power_from(@running).sum()
  claim every model: State {
    if (old self).follows(model) { @follows(model.next(loads)) }
  } by {
    prove every core in 0..core_count {
      @is_throttled[core] == model.must_rest(core / cores_across, core % cores_across)
    }

    model_cells.list_adds_up(model.power(loads), power_from(@running), side)
    model_cells.rows_add_up(model.put_in, model.power(loads), model.next(loads).put_in, side)
  }

  readings = sensors(@heat.chip())
  var trips: i32 = 0, peak: i32 = 0
  for core in 0..core_count {
    was_throttled = @is_throttled[core]
    is_throttled = readings[core] > if was_throttled { i32(resume) } else { i32(limit) }
    trips += i32(is_throttled & (not was_throttled))
    peak = max(peak, readings[core])
    @is_throttled[core] = is_throttled
    @running[core] = if is_throttled { 0 } else { i32(min(loads[core], slots)) }
  }

  @trips += trips
  @peak = max(@peak, Int(peak))
  @heat.step(power_from(@running))
}

// A core is as hot as the hottest of its cells. This goes by rows, so that it's vectorized.
inline fn sensors(cells: [Warmth]) -> [Warmth; core_count] {
  require cells.size == cell_count
  claim every core in 0..core_count { result[core] == hottest(cells, core) }

  var readings: [Warmth; core_count] = [0; core_count]
  for y in 0..cores_across {
    for x in 0..cores_across {
      at = 2 * (y * side + x)
      readings[y * cores_across + x] =
        max(max(cells[at], cells[at + 1]), max(cells[at + side], cells[at + side + 1]))
    }
  }

  readings
}

inline fn power_from(running: [Running; core_count]) -> [i32; cell_count] {
  claim every cell in 0..cell_count { result[cell] == running[grid.core_under(cell)] * task_power }

  var power = [i32(0); cell_count]
  for y in 0..side {
    for x in 0..cores_across {
      amount = running[y / 2 * cores_across + x] * task_power
      power[y * side + 2 * x] = amount
      power[y * side + 2 * x + 1] = amount
    }
  }

  power
}

spec fn is_above(cells: [Warmth], core: Core, celsius: Int) -> Bool {
  require cells.size == cell_count

  hottest(cells, core) > (celsius - heat.room_celsius) * heat.per_degree
}

spec fn hottest(cells: [Warmth], core: Core) -> Int {
  require cells.size == cell_count

  [a, b, c, d] = grid.cells_over(core)
  max(max(cells[a], cells[b]), max(cells[c], cells[d]))
}
