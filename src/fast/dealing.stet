// quotas.stet's dealing, sixteen cores at a time. There are usually enough tasks to go round, so
// each band deals to its own cores, and only if the total is too high is that done again.
import /src/chip
import /src/grid { core_count, cores_across }
import /src/quotas { parking }
import ./vector { CoreGrid, CoreRow, Vector, lanes }

const slots = F32(chip.slots)

// What a row of cores was owed before the latest deal, and is owed after it.
pub data Debts { before: CoreRow, after: CoreRow }
pub const no_debts = Debts { before: vector.no_cores[0], after: vector.no_cores[0] }

// Begins a new deal for a row of cores, as if there were no end of tasks.
pub inline fn deal_row(plan: CoreRow, edit debts: Debts) -> CoreRow {
  debts.before = debts.after
  shares = due_now(plan, debts)
  settle(plan, shares, edit debts)
  shares
}

// Does the latest deal again, for a plan that may have changed, and with just `task_count` tasks.
// Returns how many it dealt.
pub simd fn deal_again(
  plan: CoreGrid,
  task_count: Size,
  edit debts: [Debts; cores_across],
  edit shares: CoreGrid,
) -> Int {
  var sums = [F32(0); lanes]
  for y, edit row in shares {
    row = due_now(plan[y], debts[y])
    sums = vector.add(sums, vector.add(row[0], row[1]))
  }

  dealt = vector.to_int(vector.sum(sums))
  if dealt > task_count { take_back(edit shares, F32(dealt - task_count)) }
  for y, edit row in debts { settle(plan[y], shares[y], edit row) }
  min(dealt, task_count)
}

inline fn due_now(plan: CoreRow, debts: Debts) -> CoreRow {
  [whole_tasks(debts.before[0], plan[0]), whole_tasks(debts.before[1], plan[1])]
}

inline fn whole_tasks(owed: Vector, plan: Vector) -> Vector {
  possible = vector.smaller(vector.larger(vector.add(owed, plan), [0.0; lanes]), [slots; lanes])
  vector.of(k => possible[k].floor())
}

inline fn settle(plan: CoreRow, shares: CoreRow, edit debts: Debts) {
  for j in 0..2 {
    debts.after[j] = vector.of(k => min(debts.before[j][k] + plan[j][k] - shares[j][k], slots))
  }
}

// Cores are dealt to in order, so it's the last ones that go short.
fn take_back(edit shares: CoreGrid, excess: F32) {
  var left = excess
  for core in reverse 0..core_count {
    edit share = vector.at_core(edit shares, core)
    taken = min(share, left)
    share -= taken
    left -= taken
    if left == 0.0 { return }
  }
}

pub fn park(edit shares: CoreGrid, spare: Size) {
  for corner in parking {
    vector.at_core(edit shares, corner) += F32(spare / parking.size)
  }

  vector.at_core(edit shares, parking[0]) += F32(spare % parking.size)
}

// Puts the shares in the cores' own order.
pub simd fn quotas_of(shares: CoreGrid) -> [Size; core_count] {
  var counts: [Size; core_count] = [0; core_count]
  for y, row in shares {
    for half in 0..2 {
      ordered = vector.of(k => row[k % 2][half * lanes / 2 + k / 2])
      for k in 0..lanes {
        counts[y * cores_across + half * lanes + k] = ordered[k].to_int_clamped(0, 1 << 24)
      }
    }
  }

  counts
}
