// quotas.stet's dealing, sixteen cores at a time. There are usually enough tasks to go round, so
// each band deals to its own cores, and only if the total is too high is that done again.
import /src/chip
import /src/grid { Core, core_count, cores_across }
import ./exact
import ./vector { CoreGrid, CoreRow, Vector, lanes }

part proofs/dealing

const slots = F32(chip.slots)

// What a row of cores was owed before the latest deal, and is owed after it.
pub data Debts { before: CoreRow, after: CoreRow }
pub const no_debts = Debts { before: vector.zero_core_row, after: vector.zero_core_row }

// Begins a new deal for a row of cores, as if there were no end of tasks.
pub inline fn deal_row(plan: CoreRow, capacity: CoreRow, edit debts: Debts) -> CoreRow {
  proved require is_capacity(capacity)
  claim is_fair(result)
  claim heeds(result, capacity)

  debts.before = debts.after
  quotas = due_now(plan, capacity, debts)
  update_debts(plan, quotas, edit debts)
  quotas
}

// Does the latest deal again, for a plan that may have changed, and with just `task_count` tasks.
// Returns how many it dealt.
pub simd fn deal_again(
  plan: CoreGrid,
  capacity: CoreGrid,
  task_count: Size,
  edit debts: [Debts; cores_across],
  edit quotas: CoreGrid,
) -> Int {
  proved require every y in 0..cores_across { is_capacity(capacity[y]) }
  claim is_dealt(quotas, result) and 0 <= result <= task_count
  claim all_heed(quotas, capacity)

  var sums = [F32(0); lanes]
  for y in 0..cores_across {
    row = due_now(plan[y], capacity[y], debts[y])
    proof tallies_row(row)
    proof tallies_both(sums, vector.add(row[0], row[1]), quotas[..y], [row])
    quotas[y] = row
    sums = vector.add(sums, vector.add(row[0], row[1]))
  }

  proof rows_heed(quotas, capacity)
  dealt = count_tasks(sums, proof_only(quotas))
  if dealt > task_count {
    take_back(edit quotas, dealt - task_count, proof_only(dealt))
  }

  for y, edit row in debts { update_debts(plan[y], quotas[y], edit row) }
  min(dealt, task_count)
}

// Adds up the lanes of a tally of all the quotas.
pub inline fn count_tasks(sums: Vector, quotas: ProofOnly<CoreGrid>) -> Int {
  proved require tallies(sums, quotas)
  claim is_dealt(quotas, result) and 0 <= result <= chip.slots * core_count

  proof tally_is_dealt(sums, quotas)
  var total = 0
  for k in 0..lanes {
    invariant total == first_lanes(sums, k) and 0 <= total <= k * 2 * chip.slots * cores_across

    proof exact.to_int(sums[k], exact.value(sums[k]))
    total += vector.whole(sums[k])
  }

  total
}

inline fn due_now(plan: CoreRow, capacity: CoreRow, debts: Debts) -> CoreRow {
  proved require is_capacity(capacity)
  claim is_fair(result)
  claim heeds(result, capacity)

  [
    whole_tasks(debts.before[0], plan[0], capacity[0]),
    whole_tasks(debts.before[1], plan[1], capacity[1]),
  ]
}

inline fn whole_tasks(owed: Vector, plan: Vector, capacity: Vector) -> Vector {
  proved require vector.is_between(capacity, 0.0, slots)
  claim are_counts(result, chip.slots)
  claim every k in 0..lanes { capacity[k] != 0.0 or result[k] == 0.0 }

  possible = vector.smaller(vector.larger(vector.add(owed, plan), [0.0; lanes]), capacity)
  prove every k in 0..lanes { exact.is_count(possible[k].floor(), chip.slots) } by {
    rounds_down_to_count(possible[k])
  }

  vector.of(k => possible[k].floor())
}

inline fn update_debts(plan: CoreRow, quotas: CoreRow, edit debts: Debts) {
  for j in 0..2 {
    debts.after[j] = vector.of(k => min(debts.before[j][k] + plan[j][k] - quotas[j][k], slots))
  }
}

// Cores are dealt to in order, so it's the last ones that go short.
fn take_back(edit quotas: CoreGrid, excess: Size, dealt: ProofOnly<Int>) {
  proved require is_dealt(quotas, dealt), 0 < excess <= dealt <= exact.limit
  claim is_dealt(quotas, dealt - excess)
  claim every core in 0..core_count { counts(old quotas)[core] != 0 or counts(quotas)[core] == 0 }

  var left = excess
  for core in reverse 0..core_count {
    invariant is_dealt(quotas, dealt - excess + left) and 0 < left <= excess
    invariant every done in core..core_count { counts(quotas)[done] == 0 }

    proof exact.to_int(value_at(quotas, core), counts(quotas)[core])
    taken = min(vector.whole(vector.at_core(quotas, core)), left)
    add_tasks(edit quotas, core, -taken, proof_only(dealt - excess + left))
    left -= taken
    if left == 0 { return }
  }
}

pub fn park(edit quotas: CoreGrid, parking: [Core], spare: Size, dealt: ProofOnly<Int>) {
  proved require is_dealt(quotas, dealt), 0 <= dealt, dealt + spare <= exact.limit
  claim is_dealt(quotas, dealt + spare)
  claim every core in 0..core_count {
    parking.has(core) or counts(quotas)[core] == counts(old quotas)[core]
  }

  each_place = spare / parking.size
  for i, place in parking {
    add_tasks(edit quotas, place, each_place, proof_only(dealt + i * each_place))
  }

  add_tasks(
    edit quotas,
    parking[0],
    spare % parking.size,
    proof_only(dealt + parking.size * each_place),
  )
}

inline fn add_tasks(edit quotas: CoreGrid, core: Core, more: Int, dealt: ProofOnly<Int>) {
  proved require is_dealt(quotas, dealt),
    more >= 0 or -more <= counts(quotas)[core],
    dealt + more <= exact.limit
  claim is_dealt(quotas, dealt + more)
  claim every other in 0..core_count {
    counts(quotas)[other] == counts(old quotas)[other] + if other == core { more } else { 0 }
  }

  proof {
    quota_is_part(quotas, core, dealt)
    exact.conversion(more)
    exact.sum(value_at(quotas, core), F32(more), counts(quotas)[core], more)
  }

  vector.at_core(edit quotas, core) += F32(more)
  proof one_quota_changes(old quotas, quotas, core, dealt, more)
}

// Puts the quotas in the cores' own order.
pub simd fn in_core_order(quotas: CoreGrid) -> [Size; core_count] {
  claim never panics
  claim every core in 0..core_count {
    result[core] == value_at(quotas, core).to_int_clamped(0, exact.limit)
  }

  var ordered: [Size; core_count] = [0; core_count]
  for y, row in quotas {
    for half in 0..2 {
      invariant every core in 0..y * cores_across + half * lanes {
        ordered[core] == value_at(quotas, core).to_int_clamped(0, exact.limit)
      }

      values = vector.of(k => row[k % 2][half * lanes / 2 + k / 2])
      for k in 0..lanes {
        ordered[y * cores_across + half * lanes + k] = values[k].to_int_clamped(0, exact.limit)
      }
    }
  }

  ordered
}

// So the tasks are moved to the very cores that the chip runs them on, and none is left over.
pub proof fn core_order_is_exact(quotas: CoreGrid, tasks: Int) {
  require is_dealt(quotas, tasks)
  claim vector.lists_all(quotas, in_core_order(quotas)) and in_core_order(quotas).sum() == tasks
  claim every core in 0..core_count { in_core_order(quotas)[core] == counts(quotas)[core] }

  ordered = in_core_order(quotas)
  prove every core in 0..core_count { exact.equals(value_at(quotas, core), ordered[core]) }
}
