import random

test "the quotas are the plain dealer's, whether or not tasks are short" (seed: u64, odd: F32) {
  var rng = random.new(seed), plain = quotas.Dealer.new(), dealer = Dealer.new()
  task_count = rng.below(3000)
  for _ in 0..12 {
    var plan = [F32(0); core_count], shares = vector.no_cores
    most = 9.0 * rng.float() * rng.float()
    for edit load in plan { load = F32(most * rng.float()) }
    plan[rng.below(core_count)] = odd
    dealer.deal(vector.core_grid_of(core => plan[core]), u16(task_count), edit shares)
    expect quotas_of(shares) == plain.deal(plan, task_count)
  }
}
