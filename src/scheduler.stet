// Decides where the tasks should run.
//
// The scheduler keeps a plan of how many tasks each core runs on average. Each round, it predicts
// the finished pancake if that plan were kept to the end, and takes a step of gradient descent on
// the squared error. So a core gains tasks if the batter that it warms will be too pale, and loses
// them if that batter, its neighbours' included, will be too dark.
import ./chip
import ./forecast { Footprint, PerCell, PerCore }
import ./grid { cell_count, core_count }
import ./heat
import ./pancake
import ./picture { Shades }
import ./switches { Switches }

// These are in degrees above the room.
const onset = F32(pancake.onset_celsius - heat.room_celsius)
const hottest = F32(chip.limit_celsius - heat.room_celsius)

// How much of the way to its settled temperature the batter goes in a round.
const settling: F32 = 0.12

// How far a round moves the plan. From about twice this, a dark picture's plan starts to swing.
const gain: F32 = 1.0

pub type Scheduler {
  wanted: Shades,
  task_count: Size,
  switches: Switches,
  footprint: Footprint,
  pub readonly plan: PerCore = [0.0; core_count],
  // The batter's temperature now, if every forecast had been right.
  expected: PerCell = [0.0; cell_count],
}

pub fn Scheduler.new(wanted: Shades, task_count: Size, switches: Switches) -> Scheduler {
  Scheduler { wanted, task_count, switches, footprint: forecast.measured }
}

// Improves the plan, given the pancake so far and the heat that's in its batter.
pub simd fn Scheduler.revise(edit self, cooked: Shades, batter: [heat.Warmth], steps_left: Int) {
  require batter.size == cell_count, steps_left > 0

  settled = @footprint.spread(@plan)
  time_left = time_for(steps_left)
  var worth = [F32(0); cell_count]
  for cell in 0..cell_count {
    // The footprint knows nothing of throttling or the pancake's rim, so what it has missed so far
    // is assumed to go on.
    @expected[cell] = settle(@expected[cell], settled[cell])
    missed = to_degrees(F32(batter[cell])) - @expected[cell]
    value = worth_of_a_degree(@wanted[cell] - cooked[cell], settled[cell] + missed, time_left)
    worth[cell] = if grid.has_batter[cell] { value } else { 0.0 }
  }

  @follow(@footprint.gather(worth))
}

pub inline fn time_for(steps: Int) -> F32 { F32(steps) / F32(pancake.square_degree_steps) }

pub inline fn to_degrees(warmth: F32) -> F32 { warmth / F32(heat.per_degree) }

// Returns a temperature one round later.
pub inline fn settle(now: F32, settled: F32) -> F32 { now + settling * (settled - now) }

// Says how much a cell would gain from being hotter than `degrees`, if it still needs `need` more
// browning. It's negative if the cell is going to be too dark.
pub inline fn worth_of_a_degree(need: F32, degrees: F32, time_left: F32) -> F32 {
  excess = max(degrees - onset, 0.0)
  shortfall = max(need - time_left * excess * excess, -1.0)

  // Browning's slope is in proportion to the excess. A cold cell has none, so it would never ask
  // for heat unless it used the slope at the temperature that it needs.
  needed_excess = min((max(need, 0.0) / time_left).sqrt(), hottest - onset)
  shortfall * max(excess, needed_excess)
}

// Moves each core's plan by its slope, within what the core and the tasks allow.
inline fn Scheduler.follow(edit self, slopes: PerCore) {
  rate = rate_for(@footprint)
  var total = F32(0)
  for core in 0..core_count {
    @plan[core] = (@plan[core] + rate * slopes[core]).clamp(0.0, F32(@switches.room(core)))
    total += @plan[core]
  }

  if total > F32(@task_count) {
    for edit load in @plan { load *= F32(@task_count) / total }
  }
}

// How many tasks a core gains for each unit of slope.
pub fn rate_for(footprint: Footprint) -> F32 {
  degrees = footprint.degrees_per_task()
  gain / (degrees * degrees * F32(cell_count / core_count))
}
