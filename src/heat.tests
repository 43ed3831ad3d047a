fn power_at(spots: [(Cell, u16)]) -> [i32; cell_count] {
  var power = [i32(0); cell_count]
  for (cell, amount) in spots { power[cell] = i32(amount) }
  power
}

// The plain version: textbook diffusion in floats, by rows and columns, with no tables.
type Plain { chip: List<F64>, batter: List<F64> }

fn Plain.step(edit self, power: [i32]) {
  for cell, amount in power { @chip[cell] += F64(amount) }
  for (across, down) in [(1, 0), (0, 1)] {
    before = copy self
    for y in 0..side - down {
      for x in 0..side - across {
        (a, b) = (y * side + x, (y + down) * side + x + across)
        move(edit @chip, a, b, (before.chip[a] - before.chip[b]) * 20.0 / 1024.0)
        if grid.has_batter[a] and grid.has_batter[b] {
          move(edit @batter, a, b, (before.batter[a] - before.batter[b]) * 8.0 / 1024.0)
        }
      }
    }
  }

  for cell in 0..cell_count {
    rising = if grid.has_batter[cell] { (@chip[cell] - @batter[cell]) / 16.0 } else { 0.0 }
    @chip[cell] = (@chip[cell] - rising) * (1.0 - 8.0 / 1024.0)
    @batter[cell] = (@batter[cell] + rising) * (1.0 - 2.0 / 1024.0)
  }
}

fn move(edit layer: [F64], from: Int, to: Int, amount: F64) {
  layer[from] -= amount
  layer[to] += amount
}

test "it follows the plain version, to within rounding" (spots: List<(Cell, u16)>) {
  // The fixed spots are on the chip's corners, its edges, the pancake's rim and the middle.
  power = power_at(
    [0, 63, 32, 2048, 2111, 4064, 4095, 585, 2080].map(cell => (cell, u16(60_000))) + spots
  )
  var heat = Heat.new()
  var plain = Plain { chip: List.filled(cell_count, 0.0), batter: List.filled(cell_count, 0.0) }
  steps = 8
  for _ in 0..steps {
    heat.step(power)
    plain.step(power)
  }

  // A cell has six flows in a step, and each is rounded by at most half a unit.
  for cell, exact in plain.chip + plain.batter {
    expect (F64(heat.cells[cell]) - exact).abs() <= 3.0 * F64(steps)
  }
}

test "heat put in is heat stored plus heat lost" (bursts: [List<(Cell, u16)>; 4]) {
  var heat = Heat.new(), given = 0
  for spots in bursts {
    power = power_at(spots)
    heat.step(power)
    given += power.sum(amount => Int(amount))
    expect heat.put_in == given and given == heat.stored() + heat.lost
    expect heat.lost >= 0 and heat.cells.all(cell => cell >= 0)
  }
}

test "heat doesn't wrap around an edge, or enter batter that isn't there" {
  var heat = Heat.new()
  for _ in 0..50 { heat.step(power_at([(63, 60_000), (4095, 60_000)])) }
  expect heat.chip()[62] > 0 and heat.chip()[127] > 0 and heat.chip()[64] == 0
  expect heat.batter().all(cell => cell == 0)
}
