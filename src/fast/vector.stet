// Sixteen floats that are worked on at once, and how a row of the grid is dealt out to them.
import /src/grid { Core, core_count, cores_across, side }
import ./exact

pub const lanes = 16
pub type Lane = Int where 0 <= it < lanes
pub type Vector = [F32; lanes]

// A row of cells. Column x is in lane x / 4 of vector x % 4, so that most cells are in the same
// lane as their neighbours, and few values have to cross lanes.
pub const strands = side / lanes
pub type Row = [Vector; strands]

// A row of cores. Column x is in lane x / 2 of vector x % 2, which is the lane of its cells.
pub type CoreRow = [Vector; 2]
pub const zero_core_row: CoreRow = [[0.0; lanes]; 2]

// A number for each core.
pub type CoreGrid = [CoreRow; cores_across]
pub const no_cores: CoreGrid = [zero_core_row; cores_across]

// The row has the loads of the cores in row y.
pub spec fn lists(row: CoreRow, loads: [Size; core_count], y: Int) -> Bool {
  opaque

  require 0 <= y < cores_across

  every j in 0..2 {
    every k in 0..lanes { exact.equals(row[j][k], loads[y * cores_across + 2 * k + j]) }
  }
}

pub spec fn lists_all(cores: CoreGrid, loads: [Size; core_count]) -> Bool {
  every y in 0..cores_across { lists(cores[y], loads, y) }
}

// A whole number for each lane, for sums that would outgrow a float.
pub type Totals = [Int; lanes]

pub inline fn of(value: fn(Lane) -> F32) -> Vector {
  claim every k in 0..lanes { identical(result[k], value(k)) }

  var values = [F32(0); lanes]
  for k in 0..lanes { values[k] = value(k) }
  values
}

pub inline fn add(a: Vector, b: Vector) -> Vector { of(k => a[k] + b[k]) }

pub inline fn subtract(a: Vector, b: Vector) -> Vector { of(k => a[k] - b[k]) }

pub fn to_int(number: F32) -> Int { number.to_int() else panic("a count isn't a number") }

// The same, in a form that's vectorized, for a float that's known to be a whole number.
pub inline fn whole(number: F32) -> Int { number.to_int_clamped(-(1 << 30), 1 << 30) }

pub inline fn add_to(edit totals: Totals, amounts: Vector) {
  claim every k in 0..lanes { totals[k] == (old totals)[k] + whole(amounts[k]) }

  for k in 0..lanes { totals[k] += whole(amounts[k]) }
}

// This is one instruction, since it does nothing special about NaNs, as `max` has to.
pub inline fn larger(a: Vector, b: Vector) -> Vector {
  of(k => if a[k] > b[k] { a[k] } else { b[k] })
}

pub inline fn smaller(a: Vector, b: Vector) -> Vector {
  of(k => if a[k] < b[k] { a[k] } else { b[k] })
}

pub spec fn is_between(values: Vector, low: F32, high: F32) -> Bool {
  every k in 0..lanes { low <= values[k] <= high }
}

pub inline fn largest(values: Vector) -> F32 {
  claim if is_between(values, -2e7, 2e7) {
    is_between(values, -2e7, result) and any k in 0..lanes { result == values[k] }
  }

  var best = values
  for gap in [8, 4, 2, 1] { best = larger(best, of(k => best[k ^ gap])) }
  best[0]
}

// This adds in an order of its own.
pub inline fn sum(values: Vector) -> F32 {
  var sums = values
  for gap in [8, 4, 2, 1] { sums = add(sums, of(k => sums[k ^ gap])) }
  sums[0]
}

// Gives each lane the value of the next one, and the last lane the first's.
pub inline fn from_next(values: Vector) -> Vector {
  claim every k in 0..lanes { identical(result[k], values[(k + 1) % lanes]) }

  of(k => values[(k + 1) % lanes])
}

pub inline fn from_previous(values: Vector) -> Vector {
  claim every k in 0..lanes { identical(result[k], values[(k + lanes - 1) % lanes]) }

  of(k => values[(k + lanes - 1) % lanes])
}

// Gives each lane the value that's `offset` lanes on, or 0 if that's past an end.
pub inline fn shifted(values: Vector, offset: Int) -> Vector {
  of(k => if 0 <= k + offset < lanes { values[k + offset] } else { 0.0 })
}

pub inline fn row_of(value: fn(Int) -> F32) -> Row {
  var row = [[F32(0); lanes]; strands]
  for j in 0..strands { row[j] = of(k => value(strands * k + j)) }
  row
}

pub inline fn core_row_of(value: fn(Int) -> F32) -> CoreRow {
  [of(k => value(2 * k)), of(k => value(2 * k + 1))]
}

pub fn core_grid_of(value: fn(Core) -> F32) -> CoreGrid {
  claim every y in 0..cores_across {
    every j in 0..2 {
      every k in 0..lanes {
        identical(result[y][j][k], value(y * cores_across + 2 * k + j))
      }
    }
  }

  var cores = no_cores
  for y, edit row in cores { row = core_row_of(x => value(y * cores_across + x)) }
  cores
}

pub inline fn at_core(cores: CoreGrid, core: Core) -> edit F32 {
  cores[core / cores_across][core % 2][core % cores_across / 2]
}

// The cores that are under vector j of row y of cells, lane for lane. A core is two cells each way.
pub inline fn cores_under(cores: [CoreRow], y: Size, j: Size) -> edit Vector { cores[y / 2][j / 2] }

pub inline fn at_column(row: Row, x: Size) -> F32 { row[x % strands][x / strands] }

test "a core is in the same lane as its cells" {
  (cells, cores) = (row_of(x => F32(x)), core_row_of(x => F32(x)))
  for x in 0..side {
    expect at_column(cells, x) == F32(x)
    expect cores[x % strands / 2][x / strands] == F32(x / 2)
  }
}

test "values go round the lanes" {
  numbers = of(k => F32(k))
  expect from_next(numbers)[0] == 1.0 and from_next(numbers)[15] == 0.0
  expect from_previous(from_next(numbers)) == numbers
}
