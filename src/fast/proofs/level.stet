// Why level.stet's sums are exact. As in exact.stet, the build tries every level. That settles the
// sums that have only one, and shows how far off a sum of several can be and still round to it.
part of level

const nearly_half: F32 = 0.4995

// Floats are closer together below `zero`, so there's less room under it.
fn slack_below(warmth: Int) -> F32 {
  if warmth == 0 { 0.2 } else { nearly_half }
}

fn is_sound(warmth: Int) -> Bool {
  (level, below) = (of(warmth), -slack_below(warmth))
  level == F32((1 << 23) + warmth)
    and level + nearly_half == level
    and level + below == level
    and nearly_half.mul_add(1.0, level) == level
    and below.mul_add(1.0, level) == level
    and cooled(level, fraction(heat.chip_to_heat_sink))
      == F32((1 << 23) + warmth - ((warmth * heat.chip_to_heat_sink + 512) >> 10))
    and cooled(level, fraction(heat.batter_to_air))
      == F32((1 << 23) + warmth - ((warmth * heat.batter_to_air + 512) >> 10))
    and excess(level) == F32(max(warmth - pancake.onset, 0) >> pancake.excess_shift)
}

type Tried { count: Int }
  claim every warmth in 0..@count { is_sound(warmth) }

fn Tried.new(count: Int) -> Tried {
  for warmth in 0..count {
    if not is_sound(warmth) { panic("the level for {warmth} isn't exact") }
  }

  Tried { count }
}

const tried = Tried.new(chip.most_heat + 1)

proof fn sound(warmth: Int) {
  require 0 <= warmth <= chip.most_heat
  claim is_sound(warmth)
  claim holds(of(warmth), warmth)

  prove every each in 0..tried.count { is_sound(each) }

  exact.conversion((1 << 23) + warmth)
}

pub proof fn of_holds(warmth: Int) {
  require 0 <= warmth <= chip.most_heat
  claim holds(of(warmth), warmth)

  sound(warmth)
}

pub proof fn to_heat_is_exact(level: Level, warmth: Int) {
  require holds(level, warmth)
  claim to_heat(level) == warmth

  exact.difference(level, zero, (1 << 23) + warmth, 1 << 23)
}

// A real sum that's this near to a level is rounded to it.
spec fn is_near(sum: F64, warmth: Int) -> Bool {
  0 <= warmth <= chip.most_heat
    and F64((1 << 23) + warmth) - (if warmth == 0 { 0.19 } else { 0.4994 }) <= sum
    and sum <= F64((1 << 23) + warmth) + 0.4994
}

proof fn sum_rounds(a: Level, b: F32, warmth: Int) {
  require -1e7 <= a <= 1e7, -1e7 <= b <= 1e7, is_near(F64(a) + F64(b), warmth)
  claim holds(a + b, warmth)

  sound(warmth)
  prove a + b <= of(warmth) + nearly_half
  prove a + b >= of(warmth) + -slack_below(warmth) by { cases warmth == 0 }
}

proof fn product_rounds(a: F32, share: F32, b: Level, warmth: Int) {
  require -1e7 <= a <= 1e7, 0.0 <= share <= 1.0, -1e7 <= b <= 1e7
  require is_near(F64(a) * F64(share) + F64(b), warmth)
  claim holds(a.mul_add(share, b), warmth)

  sound(warmth)
  prove a.mul_add(share, b) <= nearly_half.mul_add(1.0, of(warmth))
  prove a.mul_add(share, b) >= (-slack_below(warmth)).mul_add(1.0, of(warmth)) by {
    cases warmth == 0
  }
}

// `moved` is what `flow` gives along the chip, between cells that differ by this much.
pub spec fn is_flow(moved: F32, difference: Int) -> Bool {
  opaque

  -chip.most_heat <= difference <= chip.most_heat
    and (F64(moved) - (F64(difference) * (F64(heat.along_chip) / 1024.0) + 1.0 / 512.0)).abs()
      <= 0.0012
}

pub proof fn flow_is_close(a: Level, b: Level, share: F32, m: Int, n: Int) {
  require holds(a, m), holds(b, n)
  claim if share == fraction(heat.along_chip) { is_flow(flow(a, b, share), m - n) }
  claim if share == 0.0 { is_flow(flow(a, b, share), 0) }

  exact.difference(a, b, (1 << 23) + m, (1 << 23) + n)
}

pub proof fn flow_leaves(level: Level, moved: F32, warmth: Int, difference: Int) {
  spec left = warmth - step.share(difference, heat.along_chip)

  require holds(level, warmth), is_flow(moved, difference)
  require 0 <= left <= chip.most_heat, left > 0 or difference <= 0

  claim holds(level - moved, left)

  sum_rounds(level, -moved, warmth - step.share(difference, heat.along_chip))
  prove level - moved == level + -moved
}

pub proof fn flow_arrives(level: Level, moved: F32, warmth: Int, difference: Int) {
  spec filled = warmth + step.share(difference, heat.along_chip)

  require holds(level, warmth), is_flow(moved, difference)
  require 0 <= filled <= chip.most_heat, filled > 0 or difference >= 0

  claim holds(level + moved, filled)

  sum_rounds(level, moved, warmth + step.share(difference, heat.along_chip))
}

// `nudged` is what `drop` gives for cells that differ by this much.
pub spec fn is_drop(nudged: F32, difference: Int) -> Bool {
  opaque

  -chip.most_heat <= difference <= chip.most_heat
    and F64(difference) + 0.4 <= F64(nudged) <= F64(difference) + 0.7
}

pub proof fn drop_is_close(a: Level, b: Level, m: Int, n: Int) {
  require holds(a, m), holds(b, n)
  claim is_drop(drop(a, b), m - n)

  prove F64(m - n) + 0.4 <= F64(drop(a, b)) <= F64(m - n) + 0.7 by { cases drop(a, b) >= 0.0 }
}

// The share is one that `give` and `receive` can take.
pub spec fn is_share(share: F32, conductance: Int) -> Bool {
  (conductance == 0 and share == 0.0)
    or (conductance == heat.along_batter and share == fraction(heat.along_batter))
    or (conductance == heat.chip_to_batter and share == fraction(heat.chip_to_batter))
}

pub proof fn gives(
  level: Level,
  nudged: F32,
  share: F32,
  warmth: Int,
  difference: Int,
  conductance: Int,
) {
  spec left = warmth - step.share(difference, conductance)

  require holds(level, warmth), is_drop(nudged, difference), is_share(share, conductance)
  require 0 <= left <= chip.most_heat, left > 0 or difference <= 0 or conductance == 0

  claim holds(give(level, nudged, share), left)

  if conductance == 0 {
    product_rounds(-nudged, share, level, warmth)
  } else if conductance == heat.along_batter {
    product_rounds(-nudged, share, level, warmth - step.share(difference, heat.along_batter))
  } else {
    product_rounds(-nudged, share, level, warmth - step.share(difference, heat.chip_to_batter))
  }
}

pub proof fn receives(
  level: Level,
  nudged: F32,
  share: F32,
  warmth: Int,
  difference: Int,
  conductance: Int,
) {
  spec filled = warmth + step.share(difference, conductance)

  require holds(level, warmth), is_drop(nudged, difference), is_share(share, conductance)
  require 0 <= filled <= chip.most_heat, filled > 0 or difference >= 0 or conductance == 0

  claim holds(receive(level, nudged, share), filled)

  if conductance == 0 {
    product_rounds(nudged, share, level, warmth)
  } else if conductance == heat.along_batter {
    product_rounds(nudged, share, level, warmth + step.share(difference, heat.along_batter))
  } else {
    product_rounds(nudged, share, level, warmth + step.share(difference, heat.chip_to_batter))
  }
}

pub proof fn cools(level: Level, warmth: Int, conductance: Int) {
  spec loss = step.share(warmth, conductance)

  require holds(level, warmth)
  require conductance == heat.chip_to_heat_sink or conductance == heat.batter_to_air

  claim holds(cooled(level, fraction(conductance)), warmth - loss)
  claim exact.equals(level - cooled(level, fraction(conductance)), loss)

  sound(warmth)
  prove identical(level, of(warmth))
  left = (1 << 23) + warmth - step.share(warmth, conductance)
  exact.conversion(left)

  exact.difference(level, cooled(level, fraction(conductance)), (1 << 23) + warmth, left)
}

pub proof fn browns(level: Level, dose: F32, warmth: Int, so_far: Int) {
  require holds(level, warmth), exact.equals(dose, so_far)
  require so_far + pancake.dose_from(warmth) <= exact.limit
  claim exact.equals(browned(dose, level), so_far + pancake.dose_from(warmth))

  sound(warmth)
  prove identical(level, of(warmth))
  above = max(warmth - pancake.onset, 0) >> pancake.excess_shift
  exact.conversion(above)
  exact.square_added(excess(level), dose, above, so_far)
}
