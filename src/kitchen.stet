// Cooks a pancake, by running the scheduler and the chip in turn.
import ./chip { Chip, Figures }
import ./fast/band
import ./fast/dealing
import ./fast/griddle { Griddle }
import ./fast/mover { Mover, Movers }
import ./fast/planner { Planner }
import ./grid { cell_count, side }
import ./heat { Warmth }
import ./model/cells
import ./model/state { Loads, State }
import ./pancake { Pancake }
import ./picture { Shades }
import ./placement { Placement }
import ./quotas { Dealer }
import ./scheduler { Scheduler }

// This is enough to brown the whole pancake at once, with some to spare.
pub const task_count = 2048

const steps_per_round = 25

const most_steps = 10_000_000_000
pub type Steps = Int where 0 <= it <= most_steps

pub data Meal {
  shades: Shades,
  batter: [Warmth; cell_count],
  figures: Figures,
  placement: Placement,
  migrations: Int,
}

// The loads on the cores in each step of a cook.
spec data Schedule { steps: List<Loads> }

// The meal is what the model makes of a schedule that has every task on a core in every step, and
// that ends with the meal's placement.
spec fn Meal.is_cooked_by(self, schedule: Schedule) -> Bool {
  model = state.cooked(schedule.steps)
  (every loads in schedule.steps { loads.sum() == task_count })
    and (schedule.steps.last() else @placement.loads) == @placement.loads
    and @figures.has_ledger_of(model)
    and model.batter.is_listed_in(@batter)
    and pancake.are_shades_of(@shades, model.doses)
}

// Even with every core flat out, the longest cook's ledger and doses fit in an Int.
pub proof fn totals_fit(schedule: [Loads]) {
  spec model = state.cooked(schedule)

  require schedule.size <= most_steps

  claim 0 <= model.lost.total() <= model.put_in.total() <= Int.max_value()
  claim model.doses.is_within(0, side, Int.max_value())

  state.totals_grow_slowly(schedule)
  cooked = state.cooked(schedule)
  cells.rows_are_bounded(cooked.put_in, side, schedule.size * state.most_power)
}

// The claims tie the meal to the model, so the rules in model/state.stet hold for it.
pub fn cook(wanted: Shades, steps: Steps) -> Meal {
  tested claim same as plain_cook
  claim any schedule: Schedule {
    schedule.steps.size == steps and result.is_cooked_by(schedule)
  }

  claim result.figures.put_in == result.figures.stored + result.figures.lost
  claim every warmth in result.batter { warmth <= chip.most_heat }
  claim result.placement.homes.size == task_count

  var outlooks = planner.outlooks(wanted, steps), plans = Planner.new()
  var griddle = Griddle.new(), steps_left = steps

  // The top band has only one neighbour, so its thread has the time to move the tasks.
  var movers: Movers = [Box.of(Mover.new(task_count)), none, none, none]
  spec var done = Schedule { steps: [] }
  while steps_left > 0 {
    invariant every loads in done.steps { loads.sum() == task_count }
    invariant movers[0] is some(top)
      and (done.steps.last() else top.placement.loads) == top.placement.loads
    invariant griddle.model == state.cooked(done.steps) and griddle.is_counted()

    plans.revise(outlooks, task_count)
    round = min(steps_per_round, steps_left)
    steps_left -= round
    griddle.cook(
      plans.shares,
      proof_only(task_count),
      round,
      edit movers,
      edit outlooks,
      (edit outlook, number, doses, batter) => {
        outlook.appraise(number, plans.plan, doses, batter, steps_left)
      },
    )

    proof dealing.quotas_are_the_shares(plans.shares, task_count)
    spec done = Schedule {
      steps: state.extended(done.steps, dealing.quotas_of(plans.shares), round),
    }
  }

  top = movers[0] else panic("the top band keeps the tasks")
  meal = Meal {
    shades: griddle.shades(),
    batter: griddle.batter(),
    figures: griddle.figures(),
    placement: top.placement,
    migrations: top.migrations,
  }

  meal
}

// This says what a cook is. The command runs `cook`, which has to give exactly the same meal.
fn plain_cook(wanted: Shades, steps: Steps) -> Meal {
  claim result.placement.homes.size == task_count
  claim any schedule: Schedule {
    schedule.steps.size == steps and result.is_cooked_by(schedule)
  }

  var scheduler = Scheduler.new(wanted, task_count), dealer = Dealer.new()
  var placement = Placement.new(task_count), migrations = 0
  var chip = Chip.new(), pancake = Pancake.new()
  spec var done = Schedule { steps: [] }
  for step in 0..steps {
    invariant every loads in done.steps { loads.sum() == task_count }
    invariant (done.steps.last() else placement.loads) == placement.loads
    invariant chip.follows(state.cooked(done.steps))
    invariant state.cooked(done.steps).doses.is_listed_in(pancake.doses)

    if step % steps_per_round == 0 {
      scheduler.revise(pancake.shades(), chip.heat.batter(), steps - step)
      migrations += placement.plain_rebalance(dealer.deal(scheduler.plan, task_count))
    }

    chip.step(placement.loads)
    pancake.brown(chip.heat.batter())
    prove state.cooked(done.steps + [placement.loads])
      == state.cooked(done.steps).next(placement.loads)
    spec done = Schedule { steps: done.steps + [placement.loads] }
  }

  var batter: [Warmth; cell_count] = [0; cell_count]
  batter.copy_from(chip.heat.batter())
  meal = Meal { shades: pancake.shades(), batter, figures: chip.figures(), placement, migrations }
  prove meal.is_cooked_by(done)
  meal
}
