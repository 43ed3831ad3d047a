import ./helpers { all_on, off }

test "fractions of a task are paid over several rounds" {
  var dealer = Dealer.new(), plan = [F32(0); core_count]
  plan[500] = 2.25
  expect List.filled_by(8, _ => dealer.deal(plan, 10, all_on())[500]) == [2, 2, 2, 3, 2, 2, 2, 3]
}

test "spare tasks are shared among the corners" {
  quotas = Dealer.new().deal([0.0; core_count], 42, all_on())
  expect [0, 31, 992, 1023].map(corner => quotas[corner]) == [12, 10, 10, 10]
}

test "cores take turns when there's only one task between them" {
  var dealer = Dealer.new(), plan = [F32(0); core_count], turns = [0, 0]
  (plan[100], plan[900]) = (0.5, 0.5)
  for _ in 0..21 {
    quotas = dealer.deal(plan, 1, all_on())
    turns = [turns[0] + quotas[100], turns[1] + quotas[900]]
  }

  expect turns == [10, 10]
}

test "even a senseless plan places every task" (wish: F32, task_count: u16) {
  expect Dealer.new().deal([wish; core_count], task_count, all_on()).sum() == task_count
}

test "a core that's off gets neither what's planned for it nor any spare tasks" {
  var plan = [F32(0); core_count]
  plan[36] = 3.0
  quotas = Dealer.new().deal(plan, 44, off("1,1 5,2"))
  expect [0, 36, 31, 992, 1023].map(core => quotas[core]) == [0, 0, 16, 14, 14]
}
