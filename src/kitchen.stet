// Cooks a pancake, by running the scheduler and the chip in turn.
import ./chip { Chip }
import ./pancake { Pancake }
import ./picture { Shades }
import ./placement { Placement }
import ./quotas { Dealer }
import ./scheduler { Scheduler }

// This is enough to brown the whole pancake at once, with some to spare.
pub const task_count = 2048

const steps_per_round = 25

pub data Meal { pancake: Pancake, chip: Chip, placement: Placement, migrations: Int }

pub fn cook(wanted: Shades, steps: Size) -> Meal {
  claim result.placement.homes.size == task_count

  var scheduler = Scheduler.new(wanted, task_count), dealer = Dealer.new()
  var placement = Placement.new(task_count), migrations = 0
  var chip = Chip.new(), pancake = Pancake.new()
  for step in 0..steps {
    if step % steps_per_round == 0 {
      scheduler.revise(pancake.shades(), chip.heat.batter(), steps - step)
      migrations += placement.rebalance(dealer.deal(scheduler.plan, task_count))
    }

    chip.step(placement.loads)
    pancake.brown(chip.heat.batter())
  }

  Meal { pancake, chip, placement, migrations }
}
