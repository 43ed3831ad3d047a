import math

test "the forecast is close to what the chip really does" {
  var loads: [Size; core_count] = [0; core_count], plan = [F32(0); core_count]
  for (x, y, tasks) in [(8, 10, 4), (9, 10, 2), (20, 12, 5), (15, 24, 3), (16, 25, 3)] {
    loads[y * cores_across + x] = tasks
    plan[y * cores_across + x] = F32(tasks)
  }

  var real = chip.Chip.new()
  for _ in 0..settling_steps { real.step(loads) }

  predicted = measured.spread(plan)
  expect predicted.any(degrees => degrees > 40.0)
  for cell, warmth in real.heat.batter() {
    expect predicted[cell].is_near(F32(warmth) / F32(heat.per_degree), 1.0)
  }
}

// A lopsided footprint shows a mistake that a real, round one would hide.
test "gather prices a task at the worth of the heat that it spreads" (core: grid.Core) {
  var footprint = Footprint { rows: [[0.0; span]; span] }
  for i in 0..span * span { footprint.rows[i / span][i % span] = F32(i % 7) }

  var loads = [F32(0); core_count], worth = [F32(0); cell_count]
  loads[core] = 1.0
  for cell in 0..cell_count { worth[cell] = F32(cell % 11) - 5.0 }
  expect footprint.gather(worth)[core] == math.dot(footprint.spread(loads), worth)
}
