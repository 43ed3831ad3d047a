// Rebalances in two halves, as the command does, and expects what the plain version gives.
fn Placement.rebalance(edit self, quotas: [Size; core_count]) -> Int {
  var plain = copy self
  moved = @fill_vacancies(@leavers(quotas), quotas)
  expect moved == plain.plain_rebalance(quotas) and self == plain
  moved
}

fn quotas_for(homes: [Core]) -> [Size; core_count] {
  var quotas: [Size; core_count] = [0; core_count]
  for home in homes { quotas[home] += 1 }
  quotas
}

test "a task stays put unless its core has too many" {
  var placement = Placement.new(3, 0)
  expect placement.rebalance(quotas_for([0, 5, 1023])) == 2
  expect placement.homes == [5, 1023, 0]
  expect placement.rebalance(quotas_for([0, 5, 1023])) == 0
  expect placement.rebalance(quotas_for([5, 5, 1023])) == 1
  expect placement.homes == [5, 1023, 5]
}

test "any quotas are met, with the fewest moves" (rounds: List<[Core; 6]>) {
  var placement = Placement.new(6, 0)
  for homes in rounds {
    quotas = quotas_for(homes)
    surplus =
      Set.of(placement.homes).keys().sum(core => max(placement.loads[core] - quotas[core], 0))
    expect placement.rebalance(quotas) == surplus
    expect placement.homes.sorted() == homes.sorted()
  }
}
