// Proves that floats do whole-number arithmetic exactly, up to 2^24.
//
// The prover only knows that rounding is small, and that it keeps numbers in order. So the build
// tries every whole number, and finds that sums just above and just below it both round to it. Any
// sum between those two then has to round to it as well.

pub const limit = 1 << 24

// The float is this whole number.
pub spec fn equals(x: F32, n: Int) -> Bool {
  opaque

  claim if result { -limit <= n <= limit and value(x) == n }

  -limit <= n <= limit and F64(x) == F64(n)
}

pub spec fn value(x: F32) -> Int {
  opaque

  x.to_int() else 0
}

// The float is a whole number from 0 to `most`.
pub spec fn is_count(x: F32, most: Int) -> Bool { equals(x, value(x)) and 0 <= value(x) <= most }

const largest_squared = 2048
const hair: F32 = 1e-8

fn is_steady(n: Int) -> Bool {
  x = F32(n)
  if n == 0 { return x == 0.0 }
  F64(x) == F64(n)
    and F32(-n) == -x
    and x + hair == x
    and x + -hair == x
    and hair.mul_add(1.0, x) == x
    and (-hair).mul_add(1.0, x) == x
    and (n < 0 or n > largest_squared or x.mul_add(x, F32(-n * n)) == 0.0)
}

type Tried { from: Int, to: Int }
  claim every n in @from..@to { is_steady(n) }

fn Tried.new(from: Int, to: Int) -> Tried {
  for n in from..to {
    if not is_steady(n) { panic("floats aren't exact at {n}") }
  }

  Tried { from, to }
}

// These are apart because there's a limit on the work for one constant.
const negatives = Tried.new(-limit, 0)
const others = Tried.new(0, limit + 1)

proof fn steady(n: Int) {
  require -limit <= n <= limit
  claim is_steady(n)
  claim F64(F32(n)) == F64(n)

  prove every m in negatives.from..negatives.to { is_steady(m) }
  prove every m in others.from..others.to { is_steady(m) }
}

pub proof fn conversion(n: Int) {
  require -limit <= n <= limit
  claim equals(F32(n), n)

  steady(n)
}

pub proof fn is_the_conversion(a: F32, n: Int) {
  require equals(a, n)
  claim a == F32(n) and (n == 0 or identical(a, F32(n)))

  steady(n)
  prove a == F32(n)
}

pub proof fn sum(a: F32, b: F32, m: Int, n: Int) {
  require equals(a, m), equals(b, n), -limit <= m + n <= limit
  claim equals(a + b, m + n)

  steady(m + n)
  if m + n == 0 {
    steady(m)
    steady(n)
    prove b == -a
    prove a + b == a - a
  } else {
    prove a + b <= F32(m + n) + hair
    prove a + b >= F32(m + n) + -hair
  }
}

pub proof fn difference(a: F32, b: F32, m: Int, n: Int) {
  require equals(a, m), equals(b, n), -limit <= m - n <= limit
  claim equals(a - b, m - n)

  steady(n)
  steady(-n)
  sum(a, -b, m, -n)
  prove a - b == a + -b
}

pub proof fn square_added(a: F32, b: F32, m: Int, n: Int) {
  require equals(a, m), equals(b, n), 0 <= m <= largest_squared, -limit <= m * m + n <= limit
  claim equals(a.mul_add(a, b), m * m + n)

  steady(m * m + n)
  if m * m + n != 0 {
    prove a.mul_add(a, b) <= hair.mul_add(1.0, F32(m * m + n))
    prove a.mul_add(a, b) >= (-hair).mul_add(1.0, F32(m * m + n))
  } else if m == 0 {
    prove a == 0.0 and b == 0.0
  } else {
    steady(m)
    steady(n)
    prove identical(a, F32(m)) and identical(b, F32(-m * m))
  }
}

pub proof fn order(a: F32, b: F32, m: Int, n: Int) {
  require equals(a, m), equals(b, n)
  claim (a < b) == (m < n) and (a > b) == (m > n) and (a <= b) == (m <= n)

  if m == n {
    is_the_conversion(a, m)
    is_the_conversion(b, m)
  }
}

pub proof fn to_int(a: F32, n: Int) {
  require equals(a, n)
  claim a.to_int() == n
  claim a.to_int_clamped(-(1 << 30), 1 << 30) == n
}

pub proof fn is_at_most(a: F32, n: Int, bound: F32) {
  require equals(a, n), a <= bound <= 2e7
  claim n <= Int(bound)
}
