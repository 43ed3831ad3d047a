import /src/chip { most_heat }

fn share(difference: Int, conductance: Int) -> Int { (difference * conductance + 512) >> 10 }

// The nudge depends on the level that's subtracted, so each difference is tried at both extremes.
fn each_pair(check: fn(Int, Int)) {
  for warmth in 0..=most_heat {
    check(warmth, 0)
    check(0, warmth)
    check(warmth, most_heat)
    check(most_heat, warmth)
  }
}

test "a flow along the chip is rounded as in whole numbers" {
  each_pair((a, b) => {
    moved = flow(of(a), of(b), fraction(heat.along_chip))
    exact = share(a - b, heat.along_chip)
    expect of(a) - moved == of(a - exact) and of(b) + moved == of(b + exact)
  })
}

test "so is a flow along the batter, or up into it, or where there's no batter" {
  conductance = each(heat.along_batter, heat.chip_to_batter, 0)
  each_pair((a, b) => {
    difference = drop(of(a), of(b))
    exact = share(a - b, conductance)
    expect give(of(a), difference, fraction(conductance)) == of(a - exact)
    expect receive(of(b), difference, fraction(conductance)) == of(b + exact)
  })
}

test "so is cooling" {
  conductance = each(heat.chip_to_heat_sink, heat.batter_to_air)
  for warmth in 0..=most_heat {
    expect cooled(of(warmth), fraction(conductance)) == of(warmth - share(warmth, conductance))
  }
}

test "the excess is rounded down" {
  for warmth in 0..=most_heat {
    expect excess(of(warmth)) == F32(max(warmth - pancake.onset, 0) >> pancake.excess_shift)
  }
}
