import ./grid { cell_count }
import ./helpers { all_on, off }

fn raw_lines(columns: Size) -> List<Text> {
  var halves = [F32(0); cell_count]
  halves[cell_count / 2..].fill(1.0)
  order = Order { title: "The picture", wanted: halves }
  text(order, kitchen.cook(halves, all_on(), 0), Window { support: :plain, columns, rows: 24 })
    .lines()
    .map(line => "{line}")
}

test "a narrow window has the pancake below the picture, and the error comes last" {
  lines = raw_lines(129)
  expect lines[0] == "The picture" and lines[17] == "@".repeat(64)
  expect lines[34] == "The pancake" and lines[51] == ".".repeat(64)
  expect lines[67..].join("\n") == """

    Tasks  2,048 on 1,024 cores, moved 0 times
    Cores  throttled 0 times, and peaked at 20 °C
    Heat   0 put in = 0 stored + 0 lost
    Error  70.7% RMS, where an evenly browned pancake gets 50.0%
    """
}

test "a wide window has them side by side" {
  lines = raw_lines(130)
  expect lines.size == 38 and lines[0].find_bytes("The pancake") == 66
  expect lines[17] == "{"@".repeat(64)}  {".".repeat(64)}"
}

test "just a count of one has a singular noun" {
  (blocks, cores) = each(("2-32,1 1-32,2-32", "1 core"), ("3-32,1 1-32,2-32", "2 cores"))
  (moves, moved) = each((0, "0 times"), (1, "1 time"), (1001, "1,001 times"))
  (trips, throttled) = each((0, "0 times"), (1, "1 time"), (1001, "1,001 times"))
  white = [F32(0); cell_count]
  var meal = kitchen.cook(white, off(blocks), 0)
  (meal.migrations, meal.figures.trips) = (moves, trips)
  lines = figures(meal, white)
  expect lines[0] == "Tasks  2,048 on {cores}, moved {moved}"
  expect lines[1] == "Cores  throttled {throttled}, and peaked at 20 °C"
}
