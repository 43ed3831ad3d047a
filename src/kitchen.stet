// Cooks a pancake, by running the scheduler and the chip in turn.
import ./chip { Chip, Figures }
import ./fast/band
import ./fast/dealing
import ./fast/griddle { Griddle }
import ./fast/mover { Mover, Movers }
import ./fast/planner { Outlooks, Planner }
import ./grid { cell_count, core_count, side }
import ./heat { Warmth }
import ./model/cells
import ./model/state { Loads, State }
import ./pancake { Pancake }
import ./picture { Shades }
import ./placement { Placement }
import ./quotas { Dealer }
import ./scheduler { Scheduler }
import ./switches { Switches }

// This is enough to brown the whole pancake at once, with some to spare.
pub const task_count = 2048

const steps_per_round = 25

pub const most_steps = 10_000_000_000
pub type Steps = Int where 0 <= it <= most_steps

pub data Meal {
  shades: Shades,
  batter: [Warmth; cell_count],
  chip: [Warmth; cell_count],
  // Whether each core was throttled during the latest step.
  is_throttled: [Bool; core_count],
  switches: Switches,
  figures: Figures,
  placement: Placement,
  migrations: Int,
}

// The loads on the cores in each step of a cook.
spec data Schedule { steps: List<Loads> }

// The meal is what the model makes of a schedule that has every task on a core that's on in every
// step, and that ends with the meal's placement.
spec fn Meal.is_cooked_by(self, schedule: Schedule) -> Bool {
  model = state.cooked(schedule.steps)
  (every loads in schedule.steps { loads.sum() == task_count })
    and (every loads in schedule.steps { @switches.allow(loads) })
    and @switches.allow(@placement.loads)
    and (schedule.steps.last() else @placement.loads) == @placement.loads
    and @figures.has_ledger_of(model)
    and model.batter.is_listed_in(@batter)
    and model.chip.is_listed_in(@chip)
    and model.has_throttled(@is_throttled)
    and pancake.are_shades_of(@shades, model.doses)
}

// So a core that's off holds none of a meal's tasks, has added no heat, and isn't throttled.
pub proof fn stays_off(meal: Meal, schedule: Schedule, core: grid.Core) {
  require meal.is_cooked_by(schedule), meal.switches.is_off[core]

  claim not meal.placement.homes.has(core) and not meal.is_throttled[core]
  claim every cell in grid.cells_over(core) {
    state.cooked(schedule.steps).put_in.at(cell / side, cell % side) == 0
  }

  state.stays_idle(schedule.steps, core / grid.cores_across, core % grid.cores_across)
}

// Even with every core flat out, the longest cook's ledger and doses fit in an Int.
pub proof fn totals_fit(schedule: [Loads]) {
  spec model = state.cooked(schedule)

  require schedule.size <= most_steps

  claim 0 <= model.lost.total() <= model.put_in.total() <= Int.max_value()
  claim model.doses.is_within(0, side, Int.max_value())

  state.totals_grow_slowly(schedule)
  cooked = state.cooked(schedule)
  cells.rows_are_bounded(cooked.put_in, side, schedule.size * state.most_power)
}

// A cook that's under way. It can stop after any step, even in mid-round, and go on as if it
// hadn't.
pub type Kitchen {
  pub readonly steps: Steps,
  // How many of those steps are done.
  pub readonly step: Steps,
  outlooks: Outlooks,
  plans: Planner,
  griddle: Griddle,
  movers: Movers,
  done: ProofOnly<Schedule>,
}
  claim @done.steps.size == @step and @step <= @steps
  claim every loads in @done.steps { loads.sum() == task_count }
  claim @griddle.model == state.cooked(@done.steps) and @griddle.is_counted()
  claim mover.all_have(@movers, task_count)
  claim @movers[0] is some(top)
    and (@done.steps.last() else top.placement.loads) == top.placement.loads
  claim @step % steps_per_round == 0 or dealing.is_dealt(@plans.quotas, task_count)
  // A core that's off has had no task, has none now, and has none coming in the rest of the round.
  claim every loads in @done.steps { @plans.switches.allow(loads) }
  claim @movers[0] is some(top) and @plans.switches.allow(top.placement.loads)
  claim @step % steps_per_round == 0 or @plans.switches.allow(dealing.counts(@plans.quotas))

pub fn Kitchen.new(wanted: Shades, switches: Switches, steps: Steps) -> Kitchen {
  claim result.steps == steps and result.step == 0
  claim result.plans.switches == switches

  Kitchen {
    steps,
    step: 0,
    outlooks: planner.outlooks(wanted, switches, steps),
    plans: Planner.new(switches),
    griddle: Griddle.new(),
    // The top band has only one neighbour, so its thread has the time to move the tasks.
    movers: [Box.of(Mover.new(task_count, switches.parking[0])), none, none, none],
    done: proof_only(Schedule { steps: [] }),
  }
}

pub fn Kitchen.cook_until(edit self, stop: Steps) {
  require @step <= stop <= @steps
  claim @step == stop and @steps == old @steps
  claim @plans.switches == old @plans.switches

  while @step < stop {
    @cook_in_round(min(stop, (@step + 1).round_up(steps_per_round)))
  }
}

// Cooks a round, or a part of one. The scheduler mustn't notice a stop, so it only plans as a round
// begins, and only appraises the pancake as one ends.
fn Kitchen.cook_in_round(edit self, stop: Steps) {
  require @step < stop <= @steps
  claim @step == stop and @steps == old @steps
  claim @plans.switches == old @plans.switches

  if @step % steps_per_round == 0 { @plans.revise(@outlooks, task_count) }
  proof dealing.core_order_is_exact(@plans.quotas, task_count)
  steps_to_cook = stop - @step
  plan = @plans.plan
  @griddle.cook(
    @plans.quotas,
    proof_only(task_count),
    steps_to_cook,
    edit @movers,
    edit @outlooks,
    (edit outlook, number, doses, batter) => {
      if stop % steps_per_round == 0 { outlook.appraise(number, plan, doses, batter, stop, @steps) }
    },
  )

  @step = stop
  @done = proof_only(
    Schedule {
      steps: state.extended(@done.steps, dealing.in_core_order(@plans.quotas), steps_to_cook),
    }
  )
}

// The meal so far. The claims tie it to the model, so the rules in model/state.stet hold for it.
pub fn Kitchen.meal(self) -> Meal {
  claim @done.steps.size == @step and result.is_cooked_by(@done)
  claim result.switches == @plans.switches
  claim result.figures.put_in == result.figures.stored + result.figures.lost
  claim every warmth in result.batter { warmth <= chip.most_heat }
  claim result.placement.homes.size == task_count

  top = @movers[0] else panic("the top band keeps the tasks")
  Meal {
    shades: @griddle.shades(),
    batter: @griddle.heat_in(:batter),
    chip: @griddle.heat_in(:chip),
    is_throttled: @griddle.throttled(),
    switches: @plans.switches,
    figures: @griddle.figures(),
    placement: top.placement,
    migrations: top.migrations,
  }
}

// A whole cook. The command takes these same steps, and may stop on the way for frames.
pub fn cook(wanted: Shades, switches: Switches, steps: Steps) -> Meal {
  tested claim same as plain_cook
  claim result.switches == switches
  claim any schedule: Schedule {
    schedule.steps.size == steps and result.is_cooked_by(schedule)
  }

  claim result.figures.put_in == result.figures.stored + result.figures.lost
  claim every warmth in result.batter { warmth <= chip.most_heat }
  claim result.placement.homes.size == task_count

  var kitchen = Kitchen.new(wanted, switches, steps)
  kitchen.cook_until(steps)
  kitchen.meal()
}

fn plain_cook(wanted: Shades, switches: Switches, steps: Steps) -> Meal {
  claim result.placement.homes.size == task_count
  claim result.switches == switches
  claim any schedule: Schedule {
    schedule.steps.size == steps and result.is_cooked_by(schedule)
  }

  plain_cook_until(wanted, switches, steps, steps)
}

// This says what a cook is, up to any of its steps. The command runs a Kitchen, which has to give
// exactly the same meal.
fn plain_cook_until(wanted: Shades, switches: Switches, steps: Steps, stop: Steps) -> Meal {
  require stop <= steps
  claim result.placement.homes.size == task_count
  claim result.switches == switches
  claim any schedule: Schedule {
    schedule.steps.size == stop and result.is_cooked_by(schedule)
  }

  var scheduler = Scheduler.new(wanted, task_count, switches), dealer = Dealer.new()
  var placement = Placement.new(task_count, switches.parking[0]), migrations = 0
  var chip = Chip.new(), pancake = Pancake.new()
  spec var done = Schedule { steps: [] }
  for step in 0..stop {
    invariant every loads in done.steps { loads.sum() == task_count }
    invariant (done.steps.last() else placement.loads) == placement.loads
    invariant switches.allow(placement.loads)
      and every loads in done.steps { switches.allow(loads) }
    invariant chip.follows(state.cooked(done.steps))
    invariant state.cooked(done.steps).doses.is_listed_in(pancake.doses)

    if step % steps_per_round == 0 {
      scheduler.revise(pancake.shades(), chip.heat.batter(), step, steps)
      migrations += placement.plain_rebalance(dealer.deal(scheduler.plan, task_count, switches))
    }

    chip.step(placement.loads)
    pancake.brown(chip.heat.batter())
    prove state.cooked(done.steps + [placement.loads])
      == state.cooked(done.steps).next(placement.loads)
    spec done = Schedule { steps: done.steps + [placement.loads] }
  }

  var over: [Warmth; cell_count] = [0; cell_count], under: [Warmth; cell_count] = [0; cell_count]
  over.copy_from(chip.heat.batter())
  under.copy_from(chip.heat.chip())
  meal = Meal {
    shades: pancake.shades(),
    batter: over,
    chip: under,
    is_throttled: chip.is_throttled,
    switches,
    figures: chip.figures(),
    placement,
    migrations,
  }

  prove meal.is_cooked_by(done)
  meal
}
