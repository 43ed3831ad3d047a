import random
import ./doodle
import ./grid { cell_count, side }

// A short cook can only brown lightly. The scripts in test/ cook for the full time.
test "a short cook browns a faint picture, and keeps its books" {
  set_time_limit(120s)
  var wanted = [F32(0); cell_count]
  for cell in 0..cell_count {
    if cell % side < 24 and cell / side < 40 { wanted[cell] = 0.1 }
  }

  meal = cook(wanted, 2010)
  shades = meal.shades
  expect pancake.error(shades, wanted) < pancake.even_error(wanted) / 3.0
  expect shades[28 * side + 12].is_near(0.1, 0.01)
  expect shades[50 * side + 45] == 0.0

  expect meal.migrations > 0 and meal.placement.loads.sum() == task_count
  expect meal.figures.put_in == meal.figures.stored + meal.figures.lost
}

test "a white picture leaves the batter cold, with every task parked" {
  meal = cook([0.0; cell_count], 200)
  expect meal.placement.homes.all(home => quotas.parking.has(home))
  expect meal.batter.all(warmth => warmth < heat.per_degree)
}

// These are too short for their pictures, so they throttle, and use every task.
test "a cook gives exactly the plain version's meal" {
  set_time_limit(120s)
  (wanted, steps) = (doodle.make_up(each(0, 3)).shades, each(0, 1, 13, 14, 26, 413))
  expect cook(wanted, steps) == plain_cook(wanted, steps)
}

test "and so it does for a speckled picture of any darkness" (seed: u64) {
  set_time_limit(120s)
  var rng = random.new(seed), wanted = [F32(0); cell_count]
  (darkest, steps) = (rng.float().powi(4), rng.below(60))
  for edit shade in wanted { shade = F32(darkest * rng.float()) }
  expect cook(wanted, steps) == plain_cook(wanted, steps)
}

test "a kitchen that stops at and around a round's ends has the plain meal at each stop" {
  set_time_limit(120s)
  wanted = doodle.make_up(1).shades
  var kitchen = Kitchen.new(wanted, 110)
  for stop in [0, 1, 13, 24, 25, 25, 26, 50, 77, 110] {
    kitchen.cook_until(stop)
    expect kitchen.meal() == plain_cook_until(wanted, 110, stop)
  }
}

test "stopping anywhere, however often, doesn't change the meal" (seed: u64) {
  set_time_limit(120s)
  var rng = random.new(seed)
  (wanted, steps, longest) = (doodle.make_up(seed).shades, rng.below(150), 1 + rng.below(40))
  var kitchen = Kitchen.new(wanted, steps)
  while kitchen.step < steps {
    kitchen.cook_until(min(kitchen.step + 1 + rng.below(longest), steps))
  }

  expect kitchen.meal() == cook(wanted, steps)
}
