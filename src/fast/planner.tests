import random
import /src/chip
import /src/grid { cell_count }
import /src/heat { Warmth }
import /src/helpers { all_on, some_off }
import /src/quotas { Dealer }
import /src/scheduler { Scheduler }

test "the plan is the plain scheduler's, whether or not tasks are short" (seed: u64) {
  var rng = random.new(seed), wanted = [F32(0); cell_count]
  for edit shade in wanted { shade = F32(rng.float()) }
  task_count = 1 + rng.below(3000)

  // The rounds after the first are either in the warm-up or past it.
  later = each(scheduler.warm_up_steps - 1, scheduler.warm_up_steps)
  steps = later + 1 + rng.below(100_000)
  switches = if each(false, true) { some_off(edit rng) } else { all_on() }
  var plain = Scheduler.new(wanted, task_count, switches), cooked = [F32(0); cell_count]
  var batter: [Warmth; cell_count] = [0; cell_count]
  var planner = Planner.new(switches)
  var all = outlooks(wanted, switches, steps)
  var dealer = Dealer.new()
  for step in [0, later, later, later] {
    plain.revise(cooked, batter, step, steps)
    planner.revise(all, task_count)
    expect planner.plan == vector.core_grid_of(core => plain.plan[core])
    expect dealing.in_core_order(planner.quotas) == dealer.deal(plain.plan, task_count, switches)

    for number, edit outlook in all {
      var doses = band.raw, levels = [vector.row_of(_ => level.zero); side]
      (first, rows) = band.rows_of(number)
      for i in 0..rows * side {
        (x, y, cell) = (i % side, i / side, first * side + i)
        dose = rng.below(15_000_000_000)
        (cooked[cell], batter[cell]) = (pancake.shade(F32(dose)), i32(rng.below(chip.most_heat)))
        doses[y][x % strands][x / strands] = dose
        levels[cell / side][x % strands][x / strands] = level.of(batter[cell])
      }

      outlook.appraise(number, planner.plan, doses, levels, later, steps)
    }
  }
}
