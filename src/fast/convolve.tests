import random { Rng }
import /src/grid { cell_count, core_count }

// A lopsided footprint shows a mistake that a real, round one would hide.
fn any_footprint(edit rng: Rng) -> Footprint {
  var rows = [[F32(0); span]; span]
  for i in 0..span * span { rows[i / span][i % span] = F32(rng.float()) }
  Footprint { rows }
}

test "any rows are spread to the same bits as in the plain version" (seed: u64) {
  var rng = random.new(seed), plain = [F32(0); core_count]
  footprint = any_footprint(edit rng)
  for edit load in plain { load = F32(max(10.0 * rng.float() - 2.0, 0.0)) }
  loads = vector.core_grid_of(core => plain[core])

  var degrees = [vector.row_of(_ => 1.0); side]
  cut = rng.below(side + 1)
  spread(footprint, loads, 0, edit degrees[..cut])
  spread(footprint, loads, cut, edit degrees[cut..])
  expected = footprint.spread(plain)
  for y, row in degrees { expect row == vector.row_of(x => expected[y * side + x]) }
}

test "and so are they gathered" (seed: u64) {
  var rng = random.new(seed), plain = [F32(0); cell_count]
  footprint = any_footprint(edit rng)
  for edit value in plain { value = F32(rng.float() - 0.5) }
  var worth = [vector.row_of(_ => 0.0); side]
  for y, edit row in worth { row = vector.row_of(x => plain[y * side + x]) }

  expected = footprint.gather(plain)
  for y in 0..cores_across {
    expect gather(footprint, y, row => worth[row])
      == vector.core_row_of(x => expected[y * cores_across + x])
  }
}
