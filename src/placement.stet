// Which core each task sits on. Only this module can move a task.
import masks
import ./grid { Core, core_count }

// Tasks are numbered from 0, and `homes[task]` is the task's one core. `loads[core]` is how many
// tasks that core has, which is what the chip runs.
pub type Placement { pub readonly homes: List<Core>, pub readonly loads: [Size; core_count] }
  // A core counts just the tasks that sit on it, so none is counted twice or left out.
  claim every core in 0..core_count { @loads[core] == @homes.count(home => home == core) }
  claim @loads.sum() == @homes.size

// Every task starts on the same core.
pub fn Placement.new(task_count: Size, start: Core) -> Placement {
  claim result.homes.size == task_count
  claim every core in 0..core_count { core == start or result.loads[core] == 0 }

  var loads: [Size; core_count] = [0; core_count]
  loads[start] = task_count
  Placement { homes: List.filled(task_count, start), loads }
}

fn Placement.migrate(edit self, task: Size, to: Core) {
  require task < @homes.size
  claim @homes == (old @homes).with_item_at(task, to)

  @loads[@homes[task]] -= 1
  @loads[to] += 1
  @homes[task] = to
}

// The list has no task twice, and has just as many from each core as that core has too many.
pub spec fn Placement.can_spare(self, tasks: [Int], quotas: [Size; core_count]) -> Bool {
  (every task in tasks { 0 <= task < @homes.size })
    and (every j in 0..tasks.size {
      every i in 0..j { tasks[i] < tasks[j] }
    })
    and every core in 0..core_count {
      on_core(tasks, @homes, core) == max(@loads[core] - quotas[core], 0)
    }
}

spec fn on_core(tasks: [Int], homes: [Int], core: Int) -> Int {
  tasks.count(task => homes.get(task) == core)
}

// The first half of a rebalance. Returns the tasks that have to move.
pub simd fn Placement.leavers(self, quotas: [Size; core_count]) -> List<Size> {
  claim @can_spare(result, quotas)

  var surplus = [0; core_count], total = 0
  for core in 0..core_count {
    invariant total == surplus[..core].sum(extra => max(extra, 0))

    surplus[core] = @loads[core] - quotas[core]
    total += max(surplus[core], 0)
  }

  // Whether a task moves is hard to predict, so each is written down, and kept only if it does.
  var tasks = List<Size>.filled(total, 0), found = 0
  for task, home in @homes {
    invariant 0 <= found
      and tasks.size == total
      and total - found == surplus.sum(extra => max(extra, 0))
    invariant every i in 0..found { tasks[i] < task }
    invariant every j in 0..found {
      every i in 0..j { tasks[i] < tasks[j] }
    }

    invariant every core in 0..core_count {
      surplus[core] == @loads[core] - quotas[core] - @homes[..task].count(each => each == core)
    }

    invariant every core in 0..core_count {
      on_core(tasks[..found], @homes, core) + max(surplus[core], 0)
        == max(@loads[core] - quotas[core], 0)
    }

    if found == total { break }
    tasks[found] = task
    found += Int(surplus[home] > 0)
    surplus[home] -= 1
  }

  prove found == total
  tasks
}

// The second half, which moves those tasks to the cores that have too few. Returns how many moved.
pub simd fn Placement.fill_vacancies(
  edit self,
  leavers: [Size],
  quotas: [Size; core_count],
) -> Int {
  proved require quotas.sum() == @homes.size, @can_spare(leavers, quotas)
  claim @homes.size == (old @homes).size
  claim @loads == quotas

  var moved = 0
  for first in 0..core_count by 64 {
    invariant @homes.size == (old @homes).size
      and 0 <= moved <= leavers.size
      and @can_spare(leavers[moved..], quotas)
    invariant every done in 0..first { @loads[done] >= quotas[done] }

    var vacancies = masks.bitmask_x64(k => @loads[first + k] < quotas[first + k])
    while vacancies != 0 {
      invariant every done in 0..first + 64 {
        @loads[done] >= quotas[done] or (done >= first and has_bit(vacancies, done - first))
      }

      core = first + masks.first_set_bit(vacancies)
      vacancies = masks.clear_first_set_bit(vacancies)
      while @loads[core] < quotas[core] {
        invariant every done in 0..first + 64 {
          done == core
            or @loads[done] >= quotas[done]
            or (done >= first and has_bit(vacancies, done - first))
        }

        @fill_vacancy(leavers[moved], core, proof_only(leavers[moved + 1..]), proof_only(quotas))
        moved += 1
      }
    }
  }

  // No core has too few, and the totals are the same, so none has too many.
  proof none_falls_short(quotas, @loads)
  moved
}

inline fn Placement.fill_vacancy(
  edit self,
  task: Size,
  core: Core,
  rest: ProofOnly<List<Size>>,
  quotas: ProofOnly<[Size; core_count]>,
) {
  proved require @can_spare([task] + rest, quotas), @loads[core] < quotas[core]
  claim @can_spare(rest, quotas) and @homes.size == (old @homes).size
  claim every other in 0..core_count {
    if (old @loads)[other] >= quotas[other] { @loads[other] >= quotas[other] }
  }

  @migrate(task, core)
}

// Moves tasks until each core has its quota, and returns how many moved. A task only moves if its
// core has too many. The command does the same in the two halves above.
pub fn Placement.plain_rebalance(edit self, quotas: [Size; core_count]) -> Int {
  require quotas.sum() == @homes.size
  claim @homes.size == (old @homes).size
  claim @loads == quotas

  var moved = 0, vacancy = 0
  for task in 0..@homes.size {
    invariant every done in 0..task { @loads[@homes[done]] <= quotas[@homes[done]] }

    home = @homes[task]
    if @loads[home] <= quotas[home] { continue }

    // This core has too many, so some other has too few.
    while @loads[vacancy] >= quotas[vacancy] { vacancy += 1 }
    @migrate(task, vacancy)
    moved += 1
  }

  proof none_falls_short(@loads, quotas)
  moved
}

// If no load is over its quota, and the totals are the same, no load is under its quota either.
proof fn none_falls_short(loads: [Size], quotas: [Size]) {
  require loads.size == quotas.size, every i in 0..loads.size { loads[i] <= quotas[i] }
  claim loads.sum() <= quotas.sum()
  claim if loads.sum() == quotas.sum() { loads == quotas }

  if loads.size > 0 {
    none_falls_short(loads[..loads.size - 1], quotas[..quotas.size - 1])
  }
}
