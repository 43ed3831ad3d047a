import random
import /src/chip { Chip }
import /src/grid { core_count, cores_across }
import /src/pancake { Pancake }

// Cooks each round on a griddle and on a plain chip, and expects them to agree on everything. Their
// peak has to be the most heat that any cell has had after any step.
fn compare(rounds: Int, loads_for: fn(Int) -> ([Size; core_count], Size)) -> Figures {
  var griddle = Griddle.new(), plain = Chip.new(), plain_pancake = Pancake.new(), hottest = 0
  for round in 0..rounds {
    (loads, steps) = loads_for(round)
    var movers: Movers = [none, none, none, none], visits = [0; band.count]
    movers[round % band.count] = Box.of(mover.Mover.new(loads.sum(), 0))
    griddle.cook(
      vector.core_grid_of(core => F32(loads[core])),
      proof_only(loads.sum()),
      steps,
      edit movers,
      edit visits,
      (edit count, _, _, _) => { count += 1 },
    )

    expect visits == [min(steps, 1); band.count]
    expect steps == 0 or movers[round % band.count]?.placement.loads == loads
    for _ in 0..steps {
      plain.step(loads)
      plain_pancake.brown(plain.heat.batter())
      for warmth in plain.heat.chip() { hottest = max(hottest, Int(warmth)) }
    }

    expect plain.figures().peak == hottest
    expect griddle.figures() == plain.figures()
    expect griddle.heat_in(:batter)[..] == plain.heat.batter()
    expect griddle.heat_in(:chip)[..] == plain.heat.chip()
    expect griddle.throttled() == plain.is_throttled
    expect griddle.shades() == plain_pancake.shades()
  }

  griddle.figures()
}

test "a griddle that's flat out throttles and browns just as the plain chip does" {
  expect compare(12, _ => ([chip.slots; core_count], 27)).trips > 10_000
}

test "so does one with any loads, in rounds of any length" (seed: u64) {
  var rng = random.new(seed)
  _ = compare(8, _ => {
    var loads: [Size; core_count] = [0; core_count]
    (least, spread) = (rng.below(9), 1 + rng.below(6))
    for edit load in loads { load = least + rng.below(spread) }
    (loads, rng.below(40))
  })
}

// A busy corner sets the peak, as in a real cook. The one busy core takes its band from calm to
// throttling and back, at each distance from a seam.
test "so does a calm one, where a single core heats up, throttles and cools" {
  (y, busy) = (each(2..30), each(5, 8))
  _ = compare(9, round => {
    var loads: [Size; core_count] = [1; core_count]
    loads[0] = 100
    for x in 0..2 {
      loads[y * cores_across + x] = if 2 <= round < 7 { busy } else { 0 }
    }

    (loads, 26)
  })
}

// The busy cores lose their tasks while they may be throttled. A step later their band can be calm,
// and so not read its sensors.
test "a core isn't left marked as throttled when its band turns calm" {
  busy_steps = each(100..112)
  figures = compare(8, round => {
    var loads: [Size; core_count] = [0; core_count]
    loads[0] = 100
    for y in 11..13 {
      for x in 15..17 {
        loads[y * cores_across + x] = if round == 0 { 8 } else { 0 }
      }
    }

    (loads, if round == 0 { busy_steps } else { 1 })
  })

  expect figures.trips > 0
}

test "the peak is found when it's in a calm inner band" {
  y = each(11, 18)
  figures = compare(3, _ => {
    var loads: [Size; core_count] = [0; core_count]
    loads[y * cores_across + 16] = 2
    (loads, 25)
  })

  expect figures.trips == 0 and figures.peak > 0
}
