import random
import /src/helpers { all_on, some_off }
import /src/quotas { Dealer }

test "the quotas are the plain dealer's, whether or not tasks are short" (seed: u64, odd: F32) {
  var rng = random.new(seed), plain = Dealer.new(), debts = [no_debts; cores_across]
  task_count = rng.below(3000)
  switches = if each(false, true) { some_off(edit rng) } else { all_on() }
  capacity = vector.core_grid_of(core => F32(switches.capacity(core)))
  for _ in 0..12 {
    var plan = [F32(0); core_count], quotas = vector.no_cores
    most = 9.0 * rng.float() * rng.float()
    for edit load in plan { load = F32(most * rng.float()) }
    plan[rng.below(core_count)] = odd
    rows = vector.core_grid_of(core => plan[core])
    for y, edit row in quotas { row = deal_row(rows[y], capacity[y], edit debts[y]) }

    var dealt = in_core_order(quotas).sum()
    if dealt > task_count {
      dealt = deal_again(rows, capacity, task_count, edit debts, edit quotas)
    }

    park(edit quotas, switches.parking, task_count - dealt, proof_only(dealt))
    expect in_core_order(quotas) == plain.deal(plan, task_count, switches)
  }
}
