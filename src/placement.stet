// Which core each task sits on. Only this module can move a task.
import masks
import ./grid { Core, core_count }

// Tasks are numbered from 0, and `homes[task]` is the task's one core. `loads[core]` is how many
// tasks that core has, which is what the chip runs.
pub type Placement { pub readonly homes: List<Core>, pub readonly loads: [Size; core_count] }
  // A core counts just the tasks that sit on it, so none is counted twice or left out.
  claim every core in 0..core_count { @loads[core] == @homes.count(home => home == core) }
  claim @loads.sum() == @homes.size

// Every task starts on core 0.
pub fn Placement.new(task_count: Size) -> Placement {
  claim result.homes.size == task_count

  var loads: [Size; core_count] = [0; core_count]
  loads[0] = task_count
  Placement { homes: List.filled(task_count, 0), loads }
}

fn Placement.migrate(edit self, task: Size, to: Core) {
  require task < @homes.size
  claim @homes == (old @homes).with_item_at(task, to)

  @loads[@homes[task]] -= 1
  @loads[to] += 1
  @homes[task] = to
}

// Moves tasks until each core has its quota, and returns how many moved. A task only moves if its
// core has too many.
pub fn Placement.rebalance(edit self, quotas: [Size; core_count]) -> Int {
  require quotas.sum() == @homes.size
  tested claim same as Placement.plain_rebalance
  tested claim @loads == quotas
  claim @homes.size == (old @homes).size

  @fill_vacancies(@leavers(quotas), quotas)
}

// The first half of a rebalance. Returns the tasks that have to move.
pub simd fn Placement.leavers(self, quotas: [Size; core_count]) -> List<Size> {
  var surplus = [0; core_count], total = 0
  for core in 0..core_count {
    surplus[core] = @loads[core] - quotas[core]
    total += max(surplus[core], 0)
  }

  // Whether a task moves is hard to predict, so each is written down, and kept only if it does.
  var tasks = List<Size>.filled(total, 0), found = 0
  for task, home in @homes {
    if found == total { break }
    tasks[found] = task
    found += Int(surplus[home] > 0)
    surplus[home] -= 1
  }

  tasks
}

// The second half, which moves those tasks to the cores that have too few.
pub simd fn Placement.fill_vacancies(
  edit self,
  leavers: [Size],
  quotas: [Size; core_count],
) -> Int {
  claim @homes.size == (old @homes).size

  var moved = 0
  for first in 0..core_count by 64 {
    var vacancies = masks.bitmask_x64(k => @loads[first + k] < quotas[first + k])
    while vacancies != 0 {
      core = first + masks.first_set_bit(vacancies)
      vacancies = masks.clear_first_set_bit(vacancies)
      while @loads[core] < quotas[core] {
        @migrate(leavers[moved], core)
        moved += 1
      }
    }
  }

  moved
}

pub fn Placement.plain_rebalance(edit self, quotas: [Size; core_count]) -> Int {
  require quotas.sum() == @homes.size
  claim @homes.size == (old @homes).size
  claim @loads == quotas

  var moved = 0, vacancy = 0
  for task in 0..@homes.size {
    invariant every done in 0..task { @loads[@homes[done]] <= quotas[@homes[done]] }

    home = @homes[task]
    if @loads[home] <= quotas[home] { continue }

    // This core has too many, so some other has too few.
    while @loads[vacancy] >= quotas[vacancy] { vacancy += 1 }
    @migrate(task, vacancy)
    moved += 1
  }

  proof none_falls_short(@loads, quotas)
  moved
}

// If no load is over its quota, and the totals are the same, no load is under its quota either.
proof fn none_falls_short(loads: [Size], quotas: [Size]) {
  require loads.size == quotas.size, every i in 0..loads.size { loads[i] <= quotas[i] }
  claim loads.sum() <= quotas.sum()
  claim if loads.sum() == quotas.sum() { loads == quotas }

  if loads.size > 0 {
    none_falls_short(loads[..loads.size - 1], quotas[..quotas.size - 1])
  }
}
