// The cores, which turn their tasks into heat, and throttle when they're too hot.
import ./grid { Core, cell_count, core_count }
import ./heat { Heat }

// A core runs this many tasks at once. Any more wait their turn, and add no heat.
pub const slots = 8

// What a running task adds, in one step, to each of its core's cells.
pub const task_power = heat.per_degree * 3 / 4

// A core stops when it's above the limit, and starts again once it's down to the second figure.
pub const limit_celsius = 230
pub const resume_celsius = 220
const limit = heat.at_celsius(limit_celsius)
const resume = heat.at_celsius(resume_celsius)

type Running = Int where 0 <= it <= slots

pub type Chip {
  pub readonly heat: Heat = Heat.new(),
  pub readonly is_throttled: [Bool; core_count] = [false; core_count],
  // How many tasks each core ran in the latest step.
  pub readonly running: [Running; core_count] = [0; core_count],
  // How many times a core has gone over its limit, and the hottest that one has been.
  pub readonly trips: Int = 0,
  pub readonly peak: Int = 0,
}

pub fn Chip.new() -> Chip { Chip {} }

// Runs one heat step, with `loads[core]` tasks on each core.
pub fn Chip.step(edit self, loads: [Size; core_count]) {
  var power = [i32(0); cell_count]
  for core in 0..core_count {
    reading = sensor(@heat.chip(), core)
    is_throttled = reading > if @is_throttled[core] { resume } else { limit }
    @trips += Int(is_throttled and not @is_throttled[core])
    @peak = max(@peak, reading)
    @is_throttled[core] = is_throttled
    @running[core] = if is_throttled { 0 } else { min(loads[core], slots) }
    for cell in grid.cells_over(core) { power[cell] = i32(@running[core] * task_power) }
  }

  @heat.step(power)
}

// A core is as hot as the hottest of its cells.
inline fn sensor(cells: [i32], core: Core) -> Int {
  require cells.size == cell_count

  [a, b, c, d] = grid.cells_over(core)
  max(max(cells[a], cells[b]), max(cells[c], cells[d]))
}
