import math
import ./helpers { all_on, off }

test "a cell asks for heat if it will be too pale, and refuses it if it will be too dark" {
  time_left: F32 = 1.0 / 2500.0  // At 50 degrees above the onset, this browns by 1.
  expect worth_of_a_degree(0.5, 0.5, 0.0, time_left) > 0.0
  expect worth_of_a_degree(0.5, 0.5, onset + 30.0, time_left) > 0.0
  expect worth_of_a_degree(0.5, 0.5, onset + 40.0, time_left) < 0.0
  expect worth_of_a_degree(-0.1, -0.1, onset + 1.0, time_left) < 0.0

  // A cell that's done doesn't mind its neighbours' heat until that would brown it.
  need: F32 = each(0.0, -0.1)
  expect worth_of_a_degree(need, need, onset - 1.0, time_left) == 0.0
}

// Returns whether any task is planned, while all the batter is cold.
fn asks_for_heat(wanted: Shades, cooked: Shades, switches: Switches, step: Size) -> Bool {
  var scheduler = Scheduler.new(wanted, 100, switches)
  scheduler.revise(cooked, [0; cell_count], step, 30_000)
  scheduler.plan.any(load => load > 0.0)
}

test "after the warm-up, cold batter asks for no heat if its core is off or has scorched a cell" {
  [first, second, ..] = grid.cells_over(10 * 32 + 10)
  raw = [F32(0); cell_count]
  var wanted = copy raw, scorched = copy raw
  (wanted[first], scorched[second]) = (0.5, 0.2)
  expect asks_for_heat(wanted, raw, all_on(), warm_up_steps)

  step = each(warm_up_steps - 1, warm_up_steps)
  expect asks_for_heat(wanted, raw, off("11,11"), step) == (step < 4000)
  expect asks_for_heat(wanted, scorched, all_on(), step) == (step < 4000)
}

test "tasks go to what still needs browning, within the number that there are" {
  // The top half is already done.
  var cooked = [F32(0); cell_count]
  cooked[..cell_count / 2].fill(1.0)
  var scheduler = Scheduler.new([1.0; cell_count], 100, all_on())
  for _ in 0..5 { scheduler.revise(cooked, [0; cell_count], 0, 30_000) }

  expect scheduler.plan[..12 * 32].all(load => load == 0.0)
  expect scheduler.plan[24 * 32 + 16] > 0.1
  expect math.sum(scheduler.plan).is_near(100.0, 0.01)
}

test "cores that are off have no plan, so the others share all the tasks" {
  var scheduler = Scheduler.new([1.0; cell_count], 100, off("1-32,1-16"))
  for _ in 0..5 {
    scheduler.revise([0.0; cell_count], [0; cell_count], 0, 30_000)
    expect scheduler.plan[..16 * 32].all(load => load == 0.0)
    expect math.sum(scheduler.plan).is_near(100.0, 0.01)
  }
}
