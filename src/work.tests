import ./doodle
import ./helpers { all_on }
import ./kitchen { Kitchen }

test "a working core runs eight tasks and queues the rest, and a throttled one stalls them all" {
  var loads: [Size; core_count] = [0; core_count], is_throttled = [false; core_count]
  loads[..6].copy_from([3, 8, 9, 0, 2, 100])
  is_throttled[3..6].fill(true)
  expect count(loads, is_throttled) == Work { running: 19, queued: 1, stalled: 102 }
}

// This cook is too short for its picture, so cores throttle all over the chip.
test "in every step of a cook, the heat that goes in is just that of the running tasks" {
  set_time_limit(120s)
  var cook = Kitchen.new(doodle.make_up(1).shades, all_on(), 300), put_in = 0, most_throttled = 0
  for step in 1..=300 {
    cook.cook_until(step)
    meal = cook.meal()
    work = count(meal.placement.loads, meal.is_throttled)
    expect work.running + work.queued + work.stalled == 2048
    expect meal.figures.put_in - put_in == work.running * 4 * chip.task_power
    put_in = meal.figures.put_in
    most_throttled = max(most_throttled, meal.is_throttled.count(is_throttled => is_throttled))
  }

  expect most_throttled > 20
}
