// heat.stet's whole-number arithmetic, done exactly in floats, in about half the instructions.
//
// A *level* is a cell's heat plus `zero`. Floats of that size are 1 apart, so adding a fraction to
// a level rounds it, and one fused multiply-add takes a share, rounds it and moves it. Floats round
// a half to even, where heat.stet rounds it up. So each share is first nudged up, by too little to
// change anything but a tie.
//
// This all holds for heat up to `chip.most_heat`, as proofs/level.stet shows. Don't
// rearrange these sums, since each depends on just where it's rounded.
import /src/chip
import /src/heat
import /src/model/step
import /src/pancake
import ./exact
import ./vector

part proofs/level

pub type Level = F32

// Floats are 1 apart from here up to twice this.
pub const zero: Level = 8_388_608.0

// This is the largest float below 1. It takes just over a half off a level.
const nearly_one: F32 = 1.0 - 0.5 / zero

// The level stands for this much heat.
pub spec fn holds(level: Level, warmth: Int) -> Bool {
  0 <= warmth <= chip.most_heat and exact.equals(level, (1 << 23) + warmth)
}

pub inline fn of(warmth: Int) -> Level { zero + F32(warmth) }

pub inline fn to_heat(level: Level) -> Int { vector.to_int(level - zero) }

pub inline fn fraction(conductance: Int) -> F32 { F32(conductance) / F32(1 << heat.share_bits) }

// The flow from a to b, which is rounded as it's taken from one level and added to the other.
pub inline fn flow(a: Level, b: Level, share: F32) -> F32 { (a - b).mul_add(share, 1.0 / 512.0) }

// If the share is a power of two, a nudge of about a half will do, and comes free with the
// subtraction. This is that difference, for `give` and `receive`.
pub inline fn drop(a: Level, b: Level) -> F32 { (-b).mul_add(nearly_one, a) }

pub inline fn give(a: Level, difference: F32, share: F32) -> Level {
  (-difference).mul_add(share, a)
}

pub inline fn receive(b: Level, difference: F32, share: F32) -> Level {
  difference.mul_add(share, b)
}

// Takes away a share of the heat, which has to be a power of two.
pub inline fn cooled(level: Level, share: F32) -> Level {
  level.mul_add(1.0 - share, zero * share - share / 2.0)
}

// How far batter is above the onset of browning, rounded down as in pancake.stet.
pub inline fn excess(level: Level) -> F32 {
  unit = F32(1 << pancake.excess_shift)
  above = level.mul_add(1.0 / unit, -of(pancake.onset) / unit)
  (if above > 0.0 { above } else { 0.0 }).floor()
}

// Adds a step's browning to a dose.
pub inline fn browned(dose: F32, level: Level) -> F32 {
  above = excess(level)
  above.mul_add(above, dose)
}
