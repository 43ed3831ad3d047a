// What the tasks were doing during a step.
import ./chip
import ./grid { core_count }

// A task is queued if it's beyond a working core's slots, and stalled if its core is throttled.
pub data Work { running: Int, queued: Int, stalled: Int }

pub fn count(loads: [Size; core_count], is_throttled: [Bool; core_count]) -> Work {
  // Every task is counted once, and none that's on a throttled core is running or queued.
  claim result.running + result.queued + result.stalled == loads.sum()
  claim result.running == on_working_cores(loads, is_throttled, core_count, load => min(load, 8))
  claim result.queued == on_working_cores(loads, is_throttled, core_count, load => max(load - 8, 0))

  var running = 0, queued = 0, stalled = 0
  for core, load in loads {
    // Each claim holds of the cores so far.
    invariant running + queued + stalled == loads[..core].sum()
    invariant running == on_working_cores(loads, is_throttled, core, each => min(each, 8))
    invariant queued == on_working_cores(loads, is_throttled, core, each => max(each - 8, 0))

    if is_throttled[core] {
      stalled += load
    } else {
      running += min(load, chip.slots)
      queued += max(load - chip.slots, 0)
    }
  }

  Work { running, queued, stalled }
}

// Adds up a part of each load, over those of the first few cores that aren't throttled.
spec fn on_working_cores(
  loads: [Size; core_count],
  is_throttled: [Bool; core_count],
  cores: Int,
  part_of: fn(Int) -> Int,
) -> Int {
  require 0 <= cores <= core_count

  range_list(0, cores).sum(core => if is_throttled[core] { 0 } else { part_of(loads[core]) })
}
