import random
import /src/chip
import /src/grid { cell_count }
import /src/heat { Heat }
import /src/model/state { State }

fn levels_of(cells: [heat.Warmth]) -> LevelGrid {
  var levels = [vector.row_of(_ => 0.0); side]
  for y in 0..side {
    levels[y] = vector.row_of(x => level.of(cells[y * side + x]))
  }

  levels
}

// Only proofs look at the model, so a test can pass any.
fn any_model() -> ProofOnly<Step> { proof_only(State.cold().heat_step([0; grid.core_count])) }

test "any range of rows gets what the plain step gives it" (seed: u64) {
  var rng = random.new(seed), plain = Heat.new()
  for _ in 0..12 {
    amounts = List.filled_by(grid.core_count, _ => rng.below(chip.slots + 1) * chip.task_power)
    var by_cell = [i32(0); cell_count], power = [vector.core_row_of(_ => 0.0); cores_across]
    for cell in 0..cell_count { by_cell[cell] = i32(amounts[grid.core_under(cell)]) }
    for y in 0..cores_across {
      power[y] = vector.core_row_of(x => F32(amounts[y * cores_across + x]))
    }

    (start, end) = if rng.chance(0.5) { (0, side) } else { (rng.below(32), 32 + rng.below(33)) }
    var under = levels_of(plain.chip()), batter = levels_of(plain.batter()), lost = plain.lost
    warm_chip(edit under, power, start, end, any_model())
    var sweep = BatterSweep.new(batter, start, any_model())
    for y in start..end {
      lost += sweep.finish_row(edit under, edit batter, y, any_model())
        .sum(amount => vector.to_int(amount))
    }

    plain.step(by_cell)
    expect under[start..end] == levels_of(plain.chip())[start..end]
    expect batter[start..end] == levels_of(plain.batter())[start..end]
    if end - start == side { expect lost == plain.lost }
  }
}
