// Decides where the tasks should run.
//
// The scheduler keeps a plan of how many tasks each core runs on average. Each round, it predicts
// the finished pancake if that plan were kept to the end, and takes a step of gradient descent on
// the squared error. So a core gains tasks if the batter that it warms will be too pale, and loses
// them if that batter, its neighbours' included, will be too dark.
//
// A cell's *need* is the browning that it still lacks, which is negative if it's too dark already.
// Cold batter asks for heat by its need, and all of it may do so during the *warm-up*. After that,
// the scheduler eases off: a cold cell asks for no more than its *core's need*, which is a sum over
// the batter above that core. Otherwise a cell that can't be browned by itself, such as a black
// pixel among white ones or a cell over a core that's off, would ask ever harder as time ran out,
// and scorch its neighbours.
import ./chip
import ./forecast { Footprint, PerCell, PerCore }
import ./grid { Cell, cell_count, core_count }
import ./heat
import ./pancake
import ./picture { Shades }
import ./switches { Switches }

// These are in degrees above the room.
const onset = F32(pancake.onset_celsius - heat.room_celsius)
const hottest = F32(chip.limit_celsius - heat.room_celsius)

// How much of the way to its settled temperature the batter goes in a round.
const settling: F32 = 0.12

// How far a round moves the plan. From about twice this, a dark picture's plan starts to swing.
const gain: F32 = 1.0

// The whole pancake starts cold, so for this long each cell may ask for all the heat that it needs.
pub const warm_up_steps = 4000

// In a core's need, being too dark counts this many times as much as being too pale. A core has
// four cells, so if one is too dark by as much as the other three are too pale, it needs nothing.
const scorch_weight: F32 = 3.0

pub type Scheduler {
  wanted: Shades,
  task_count: Size,
  switches: Switches,
  footprint: Footprint,
  pub readonly plan: PerCore = [0.0; core_count],
  // The batter's temperature now, if every forecast had been right.
  expected: PerCell = [0.0; cell_count],
}

pub fn Scheduler.new(wanted: Shades, task_count: Size, switches: Switches) -> Scheduler {
  Scheduler { wanted, task_count, switches, footprint: forecast.measured }
}

// Improves the plan, given the pancake and the heat that's in its batter after `step` of `steps`.
pub simd fn Scheduler.revise(
  edit self,
  cooked: Shades,
  batter: [heat.Warmth],
  step: Size,
  steps: Size,
) {
  require batter.size == cell_count, step < steps

  var core_needs = [F32(0); core_count]
  for cell in 0..cell_count {
    if adds_to_core_need(cell, @switches) {
      core_needs[grid.core_under(cell)] += weighted_need(@wanted[cell] - cooked[cell])
    }
  }

  settled = @footprint.spread(@plan)
  time_left = time_for(steps - step)
  var worth = [F32(0); cell_count]
  for cell in 0..cell_count {
    // The footprint knows nothing of throttling or the pancake's rim, so what it has missed so far
    // is assumed to go on.
    @expected[cell] = settle(@expected[cell], settled[cell])
    missed = to_degrees(F32(batter[cell])) - @expected[cell]
    need = @wanted[cell] - cooked[cell]
    capped_need = cap_need(need, core_needs[grid.core_under(cell)], step)
    value = worth_of_a_degree(need, capped_need, settled[cell] + missed, time_left)
    worth[cell] = if grid.has_batter[cell] { value } else { 0.0 }
  }

  @follow(@footprint.gather(worth))
}

pub inline fn time_for(steps: Int) -> F32 { F32(steps) / F32(pancake.square_degree_steps) }

pub inline fn to_degrees(warmth: F32) -> F32 { warmth / F32(heat.per_degree) }

// Returns a temperature one round later.
pub inline fn settle(now: F32, settled: F32) -> F32 { now + settling * (settled - now) }

// A core that's off has no need, since it could never meet one.
pub fn adds_to_core_need(cell: Cell, switches: Switches) -> Bool {
  grid.has_batter[cell] and not switches.is_off[grid.core_under(cell)]
}

// Returns what a cell adds to its core's need. Only a negative need is scaled.
pub inline fn weighted_need(need: F32) -> F32 { min(need, scorch_weight * need) }

// Returns how much browning a cold cell may ask for.
pub inline fn cap_need(need: F32, core_need: F32, step: Int) -> F32 {
  if step < warm_up_steps { need } else { min(need, core_need) }
}

// Says how much a cell would gain from being hotter than `degrees`, if it still needs `need` more
// browning. It's negative if the cell is going to be too dark.
pub inline fn worth_of_a_degree(need: F32, capped_need: F32, degrees: F32, time_left: F32) -> F32 {
  excess = max(degrees - onset, 0.0)
  shortfall = max(need - time_left * excess * excess, -1.0)

  // Browning's slope is in proportion to the excess. A cold cell has none, so it would never ask
  // for heat unless it used the slope at the temperature that would brown it by `capped_need`.
  needed_excess = min((max(capped_need, 0.0) / time_left).sqrt(), hottest - onset)
  shortfall * max(excess, needed_excess)
}

// Moves each core's plan by its slope, within what the core and the tasks allow.
inline fn Scheduler.follow(edit self, slopes: PerCore) {
  rate = rate_for(@footprint)
  var total = F32(0)
  for core in 0..core_count {
    @plan[core] = (@plan[core] + rate * slopes[core]).clamp(0.0, F32(@switches.capacity(core)))
    total += @plan[core]
  }

  if total > F32(@task_count) {
    for edit load in @plan { load *= F32(@task_count) / total }
  }
}

// How many tasks a core gains for each unit of slope.
pub fn rate_for(footprint: Footprint) -> F32 {
  degrees = footprint.degrees_per_task()
  gain / (degrees * degrees * F32(cell_count / core_count))
}
