fn shade_after(steps: Int, celsius: Int) -> F32 {
  var pancake = Pancake.new()
  for _ in 0..steps { pancake.brown([i32(heat.at_celsius(celsius)); cell_count]) }
  pancake.shades()[2080]
}

test "batter doesn't brown up to 120 °C" { expect shade_after(10, each(20, 100, 120)) == 0.0 }

test "twice as far above the onset browns four times as fast" {
  expect shade_after(20, 170).is_near(0.001, 1e-8)
  expect shade_after(20, 220).is_near(0.004, 1e-8)
}

test "the error leaves out the corners, where there's no batter" {
  var corners = [F32(0); cell_count]
  for cell, is_batter in grid.has_batter {
    corners[cell] = if is_batter { 0.0 } else { 1.0 }
  }

  expect error([0.0; cell_count], corners) == 0.0
  expect error([0.25; cell_count], corners) == 0.25
}

test "an even pancake is half wrong about a picture that's half black" {
  var halves = [F32(0); cell_count]
  halves[..cell_count / 2].fill(1.0)
  expect even_error(halves) == 0.5
  expect error([0.0; cell_count], halves) == F64(0.5).sqrt()
}
