// quotas.stet's dealing, sixteen cores at a time. There are usually enough tasks to go round, so
// each band deals to its own cores, and only if the total is too high is that done again.
import /src/chip
import /src/grid { Core, core_count, cores_across }
import ./exact
import ./vector { CoreGrid, CoreRow, Vector, lanes }

part proofs/dealing

const slots = F32(chip.slots)

// What a row of cores was owed before the latest deal, and is owed after it.
pub data Debts { before: CoreRow, after: CoreRow }
pub const no_debts = Debts { before: vector.zero_core_row, after: vector.zero_core_row }

// Begins a new deal for a row of cores, as if there were no end of tasks.
pub inline fn deal_row(plan: CoreRow, room: CoreRow, edit debts: Debts) -> CoreRow {
  proved require is_room(room)
  claim is_fair(result)
  claim heeds(result, room)

  debts.before = debts.after
  shares = due_now(plan, room, debts)
  settle(plan, shares, edit debts)
  shares
}

// Does the latest deal again, for a plan that may have changed, and with just `task_count` tasks.
// Returns how many it dealt.
pub simd fn deal_again(
  plan: CoreGrid,
  room: CoreGrid,
  task_count: Size,
  edit debts: [Debts; cores_across],
  edit shares: CoreGrid,
) -> Int {
  proved require every y in 0..cores_across { is_room(room[y]) }
  claim is_dealt(shares, result) and 0 <= result <= task_count
  claim all_heed(shares, room)

  var sums = [F32(0); lanes]
  for y in 0..cores_across {
    row = due_now(plan[y], room[y], debts[y])
    proof tallies_row(row)
    proof tallies_both(sums, vector.add(row[0], row[1]), shares[..y], [row])
    shares[y] = row
    sums = vector.add(sums, vector.add(row[0], row[1]))
  }

  proof rows_heed(shares, room)
  dealt = count_tasks(sums, proof_only(shares))
  if dealt > task_count {
    take_back(edit shares, dealt - task_count, proof_only(dealt))
  }

  for y, edit row in debts { settle(plan[y], shares[y], edit row) }
  min(dealt, task_count)
}

// Adds up the lanes of a tally of all the shares.
pub inline fn count_tasks(sums: Vector, shares: ProofOnly<CoreGrid>) -> Int {
  proved require tallies(sums, shares)
  claim is_dealt(shares, result) and 0 <= result <= chip.slots * core_count

  proof tally_is_dealt(sums, shares)
  var total = 0
  for k in 0..lanes {
    invariant total == first_lanes(sums, k) and 0 <= total <= k * 2 * chip.slots * cores_across

    proof exact.to_int(sums[k], exact.value(sums[k]))
    total += vector.whole(sums[k])
  }

  total
}

inline fn due_now(plan: CoreRow, room: CoreRow, debts: Debts) -> CoreRow {
  proved require is_room(room)
  claim is_fair(result)
  claim heeds(result, room)

  [whole_tasks(debts.before[0], plan[0], room[0]), whole_tasks(debts.before[1], plan[1], room[1])]
}

inline fn whole_tasks(owed: Vector, plan: Vector, room: Vector) -> Vector {
  proved require vector.is_between(room, 0.0, slots)
  claim are_counts(result, chip.slots)
  claim every k in 0..lanes { room[k] != 0.0 or result[k] == 0.0 }

  possible = vector.smaller(vector.larger(vector.add(owed, plan), [0.0; lanes]), room)
  prove every k in 0..lanes { exact.is_count(possible[k].floor(), chip.slots) } by {
    rounds_down_to_count(possible[k])
  }

  vector.of(k => possible[k].floor())
}

inline fn settle(plan: CoreRow, shares: CoreRow, edit debts: Debts) {
  for j in 0..2 {
    debts.after[j] = vector.of(k => min(debts.before[j][k] + plan[j][k] - shares[j][k], slots))
  }
}

// Cores are dealt to in order, so it's the last ones that go short.
fn take_back(edit shares: CoreGrid, excess: Size, dealt: ProofOnly<Int>) {
  proved require is_dealt(shares, dealt), 0 < excess <= dealt <= exact.limit
  claim is_dealt(shares, dealt - excess)
  claim every core in 0..core_count { counts(old shares)[core] != 0 or counts(shares)[core] == 0 }

  var left = excess
  for core in reverse 0..core_count {
    invariant is_dealt(shares, dealt - excess + left) and 0 < left <= excess
    invariant every done in core..core_count { counts(shares)[done] == 0 }

    proof exact.to_int(share_of(shares, core), counts(shares)[core])
    taken = min(vector.whole(vector.at_core(shares, core)), left)
    add_tasks(edit shares, core, -taken, proof_only(dealt - excess + left))
    left -= taken
    if left == 0 { return }
  }
}

pub fn park(edit shares: CoreGrid, parking: [Core], spare: Size, dealt: ProofOnly<Int>) {
  proved require is_dealt(shares, dealt), 0 <= dealt, dealt + spare <= exact.limit
  claim is_dealt(shares, dealt + spare)
  claim every core in 0..core_count {
    parking.has(core) or counts(shares)[core] == counts(old shares)[core]
  }

  each_place = spare / parking.size
  for i, place in parking {
    add_tasks(edit shares, place, each_place, proof_only(dealt + i * each_place))
  }

  add_tasks(
    edit shares,
    parking[0],
    spare % parking.size,
    proof_only(dealt + parking.size * each_place),
  )
}

inline fn add_tasks(edit shares: CoreGrid, core: Core, more: Int, dealt: ProofOnly<Int>) {
  proved require is_dealt(shares, dealt),
    more >= 0 or -more <= counts(shares)[core],
    dealt + more <= exact.limit
  claim is_dealt(shares, dealt + more)
  claim every other in 0..core_count {
    counts(shares)[other] == counts(old shares)[other] + if other == core { more } else { 0 }
  }

  proof {
    share_is_part(shares, core, dealt)
    exact.conversion(more)
    exact.sum(share_of(shares, core), F32(more), counts(shares)[core], more)
  }

  vector.at_core(edit shares, core) += F32(more)
  proof one_share_changes(old shares, shares, core, dealt, more)
}

// Puts the shares in the cores' own order.
pub simd fn quotas_of(shares: CoreGrid) -> [Size; core_count] {
  claim never panics
  claim every core in 0..core_count {
    result[core] == share_of(shares, core).to_int_clamped(0, exact.limit)
  }

  var ordered: [Size; core_count] = [0; core_count]
  for y, row in shares {
    for half in 0..2 {
      invariant every core in 0..y * cores_across + half * lanes {
        ordered[core] == share_of(shares, core).to_int_clamped(0, exact.limit)
      }

      values = vector.of(k => row[k % 2][half * lanes / 2 + k / 2])
      for k in 0..lanes {
        ordered[y * cores_across + half * lanes + k] = values[k].to_int_clamped(0, exact.limit)
      }
    }
  }

  ordered
}

// So the tasks are moved to the very cores that the chip runs them on, and none is left over.
pub proof fn quotas_are_the_shares(shares: CoreGrid, tasks: Int) {
  require is_dealt(shares, tasks)
  claim vector.lists_all(shares, quotas_of(shares)) and quotas_of(shares).sum() == tasks
  claim every core in 0..core_count { quotas_of(shares)[core] == counts(shares)[core] }

  quotas = quotas_of(shares)
  prove every core in 0..core_count { exact.equals(share_of(shares, core), quotas[core]) }
}
