fn hottest_celsius(chip: Chip, core: Core) -> F64 {
  hottest = grid.cells_over(core).map(cell => chip.heat.chip()[cell]).max() else panic("no cells")
  20.0 + F64(hottest) / F64(heat.per_degree)
}

test "each running task adds the same heat, and one that's waiting adds none" (load: u8) {
  var chip = Chip.new(), loads: [Size; core_count] = [0; core_count]
  loads[500] = load
  chip.step(loads)
  expect chip.heat.put_in == min(Int(load), 8) * 4 * task_power
  expect chip.heat.chip().find_max_by(cell => cell) is some(hottest)
    and (load == 0 or grid.core_under(hottest) == 500)
}

test "a core stops above 230 °C, adds no heat until it's down to 220 °C, and then goes on" {
  var chip = Chip.new(), loads: [Size; core_count] = [0; core_count]
  loads[0] = 100
  var is_cooling = false, stops = 0
  for _ in 0..200 {
    celsius = hottest_celsius(chip, 0)
    if celsius > 230.0 and not is_cooling { (is_cooling, stops) = (true, stops + 1) }
    if celsius <= 220.0 { is_cooling = false }

    before = chip.heat.put_in
    chip.step(loads)
    expect (chip.heat.put_in == before) == is_cooling
    expect (chip.running[0] == 0) == is_cooling
  }

  expect stops > 3 and chip.trips == stops
}

test "a chip that's flat out is never more than one step's heat over its limit" {
  var chip = Chip.new()
  for _ in 0..200 { chip.step([slots; core_count]) }
  expect limit < chip.peak <= limit + slots * task_power
  expect chip.heat.put_in == chip.heat.stored() + chip.heat.lost
}
