// Which cores are switched off for the whole cook, and so where the spare tasks go.
import ./block { Block }
import ./chip
import ./grid { Core, core_count }

pub type Switches {
  pub readonly is_off: [Bool; core_count],
  // Tasks can't be stopped, so spare ones pile up on the cores that are on and farthest from the
  // batter. Those are the corners, unless all four are off.
  pub readonly parking: List<Core>,
}
  claim @parking.size > 0 and every core in @parking { not @is_off[core] }

// Switches off just the cores in these blocks. It's none if that's all of them, since the tasks
// have to sit somewhere.
pub fn Switches.turn_off(blocks: [Block]) -> Switches? {
  claim (result is none) == every core in 0..core_count { blocks.any(each => each.has(core)) }
  claim if result is some(switches) {
    every core in 0..core_count { switches.is_off[core] == blocks.any(each => each.has(core)) }
  }

  var is_off = [false; core_count]
  for core in 0..core_count { is_off[core] = blocks.any(each => each.has(core)) }
  parking = farthest_on(is_off)
  if parking.is_empty() { none } else { Switches { is_off, parking } }
}

// No core that's off has a task.
pub spec fn Switches.allow(self, loads: [Int]) -> Bool {
  loads.size == core_count and every core in 0..core_count { not @is_off[core] or loads[core] == 0 }
}

pub fn Switches.on_count(self) -> Int { @is_off.count(is_off => not is_off) }

// The most tasks that the scheduler may plan for a core.
pub fn Switches.capacity(self, core: Core) -> Int {
  if @is_off[core] { 0 } else { chip.slots }
}

fn farthest_on(is_off: [Bool; core_count]) -> List<Core> {
  claim every core in result { not is_off[core] }
  claim every core in 0..core_count { is_off[core] or result.size > 0 }

  var cores = List<Core>(), farthest = 0
  for core in 0..core_count {
    distance = remoteness[core]
    if is_off[core] or distance < farthest { continue }
    if distance > farthest { cores.clear() }
    farthest = distance
    cores.push(core)
  }

  cores
}

// This goes by a core's nearest cell, so a bare core is farther than any that's under batter.
const remoteness: List<Int> = List.filled_by(core_count, core => {
  radii = grid.cells_over(core).map(cell => grid.squared_radius(cell))
  radii.min() else panic("a core has four cells")
})
