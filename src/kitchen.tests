import random
import ./doodle
import ./grid { cell_count, side }
import ./helpers { all_on, off, some_off }
import ./scheduler

// A short cook can only brown lightly. The scripts in test/ cook for the full time.
test "a short cook browns a faint picture, and keeps its books" {
  set_time_limit(120s)
  var wanted = [F32(0); cell_count]
  for cell in 0..cell_count {
    if cell % side < 24 and cell / side < 40 { wanted[cell] = 0.1 }
  }

  meal = cook(wanted, all_on(), 2010)
  shades = meal.shades
  expect pancake.error(shades, wanted) < pancake.even_error(wanted) / 3.0
  expect shades[28 * side + 12].is_near(0.1, 0.01)
  expect shades[50 * side + 45] == 0.0

  expect meal.migrations > 0 and meal.placement.loads.sum() == task_count
  expect meal.figures.put_in == meal.figures.stored + meal.figures.lost
}

test "a white picture leaves the batter cold, with every task parked" {
  meal = cook([0.0; cell_count], all_on(), 200)
  expect meal.placement.homes.all(home => [0, 31, 992, 1023].has(home))
  expect meal.batter.all(warmth => warmth < heat.per_degree)
}

// These are too short for their pictures, so they throttle, and use every task.
test "a cook gives exactly the plain version's meal" {
  set_time_limit(120s)
  (wanted, steps) = (doodle.make_up(each(0, 3)).shades, each(0, 1, 13, 14, 26, 413))
  expect cook(wanted, all_on(), steps) == plain_cook(wanted, all_on(), steps)
}

test "and so it does for a speckled picture of any darkness" (seed: u64) {
  set_time_limit(120s)
  var rng = random.new(seed), wanted = [F32(0); cell_count]
  (darkest, steps) = (rng.float().powi(4), rng.below(60))
  for edit shade in wanted { shade = F32(darkest * rng.float()) }
  expect cook(wanted, all_on(), steps) == plain_cook(wanted, all_on(), steps)
}

test "and when it goes on past the warm-up" {
  set_time_limit(300s)
  (wanted, switches) = (doodle.make_up(1).shades, off("8-11,7-9"))
  steps = scheduler.warm_up_steps + 60
  expect cook(wanted, switches, steps) == plain_cook(wanted, switches, steps)
}

test "a kitchen that stops at and around a round's ends has the plain meal at each stop" {
  set_time_limit(120s)
  wanted = doodle.make_up(1).shades
  var kitchen = Kitchen.new(wanted, all_on(), 110)
  for stop in [0, 1, 13, 24, 25, 25, 26, 50, 77, 110] {
    kitchen.cook_until(stop)
    expect kitchen.meal() == plain_cook_until(wanted, all_on(), 110, stop)
  }
}

test "stopping anywhere, however often, doesn't change the meal" (seed: u64) {
  set_time_limit(120s)
  var rng = random.new(seed)
  (wanted, steps, longest) = (doodle.make_up(seed).shades, rng.below(150), 1 + rng.below(40))
  var kitchen = Kitchen.new(wanted, all_on(), steps)
  while kitchen.step < steps {
    kitchen.cook_until(min(kitchen.step + 1 + rng.below(longest), steps))
  }

  expect kitchen.meal() == cook(wanted, all_on(), steps)
}

// Looks before the first step, and after each.
fn check_cores_stay_off(wanted: Shades, switches: Switches, steps: Steps) {
  var kitchen = Kitchen.new(wanted, switches, steps)
  for stop in 0..=steps {
    kitchen.cook_until(stop)
    meal = kitchen.meal()
    expect meal.placement.homes.count(home => not switches.is_off[home]) == task_count
    for core, is_off in switches.is_off { expect not (is_off and meal.is_throttled[core]) }
  }

  expect kitchen.meal() == plain_cook(wanted, switches, steps)
}

test "no task sits on a core that's off, even if that's a corner or all but one core" {
  set_time_limit(120s)
  blocks = each("1,1", "1,1 32,1 1,32 32,32 16,16", "1-32,1-15 1-32,17-32 1-15,16 17-32,16")
  check_cores_stay_off([1.0; cell_count], off(blocks), 110)
}

test "and with any cores off, a cook gives the plain version's meal" (seed: u64) {
  set_time_limit(120s)
  var rng = random.new(seed)
  switches = some_off(edit rng)
  check_cores_stay_off(doodle.make_up(seed).shades, switches, rng.below(60))
}
