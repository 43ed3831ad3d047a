import ./grid { cell_count }
import ./helpers { off, raw_frame }

test "a frame has its step, three maps side by side, and its figures" {
  text = raw_frame().plain_text()
  lines = text.lines()
  dots = ".".repeat(32)
  expect lines[0] == "Step 1,200 of 30,000"
  expect lines[1] == "Tasks                             Heat                              Pancake"
  expect lines[2] == "+{dots[1..]}  {dots}             .........."
  expect lines[17] == "{dots}  {dots}  {dots}"
  expect lines[34..].join("\n") == """
    Work   8 running + 2,040 queued + 0 stalled
    Hot    0 throttled, 0 under batter
    Tasks  2,048 on 1,024 cores, moved 0 times
    Cores  throttled 0 times, and peaked at 20 °C
    Heat   0 put in = 0 stored + 0 lost
    Error  0.0% RMS, where an evenly browned pancake gets 0.0%

    """
}

test "Tasks counts up to eight, and marks a throttled core whatever it holds" {
  var shown = raw_frame(), loads: [Size; core_count] = [0; core_count]
  loads[32..45].copy_from([0, 1, 2, 3, 4, 5, 6, 7, 8, 9, 2000, 0, 3])
  _ = shown.meal.placement.plain_rebalance(loads)
  shown.meal.is_throttled[43..45].fill(true)
  expect shown.row(:tasks, 1) == ".12345678++XX..................."
}

test "a core that's off is marked, and isn't counted as on or as throttled" {
  shown = Frame { ..raw_frame(), meal: kitchen.cook([0.0; cell_count], off("5-6,2"), 0) }
  expect shown.row(:tasks, 1) == "....oo.........................."
  expect shown.plain_text().contains("0 throttled, 0 under batter\nTasks  2,048 on 1,022 cores")
}

test "Heat goes by a core's hottest cell, in bands of 25 °C" {
  var shown = raw_frame()
  for x, celsius in [45, 70, 95, 120, 145, 170, 195, 220, 236] {
    shown.meal.chip[grid.cells_over(2 * x)[x % 4]] = i32(heat.at_celsius(celsius) - 1)
    shown.meal.chip[grid.cells_over(2 * x + 1)[x % 4]] = i32(heat.at_celsius(celsius))
  }

  expect shown.row(:heat, 0) == ".::--==++**##%%@@@.............."
}

test "Pancake averages just the cells that have batter" {
  var shown = raw_frame()
  for cell in 0..cell_count { shown.meal.shades[cell] = F32(Int(grid.has_batter[cell])) }
  expect shown.row(:pancake, 0) == "           @@@@@@@@@@           "
  shown.meal.shades[grid.cells_over(16 * 32)[0]] = 0.0
  shown.meal.shades[grid.cells_over(16 * 32 + 1)[0]] = 9.0
  expect shown.row(:pancake, 16).starts_with("#@@")
}

test "Hot counts a core as under batter if any of its cells is" {
  var shown = raw_frame()
  shown.meal.is_throttled[..32].fill(true)
  expect shown.activity()
    == ["Work   0 running + 0 queued + 2,048 stalled", "Hot    32 throttled, 10 under batter"]
}
