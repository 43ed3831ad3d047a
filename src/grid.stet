// The shape of the chip and of the pancake. Both are cut into the same square grid of cells, which
// are numbered row by row. Each core lies under a block of 2 by 2 cells.

pub const cores_across = 32
pub const core_count = cores_across * cores_across
pub const side = 2 * cores_across
pub const cell_count = side * side

pub type Core = Int where 0 <= it < core_count
pub type Cell = Int where 0 <= it < cell_count

// The pancake is the largest disc that fits on the chip, so the chip's corners are bare.
pub const has_batter: [Bool; cell_count] = disc()

fn disc() -> [Bool; cell_count] {
  var inside = [false; cell_count]
  for cell in 0..cell_count { inside[cell] = squared_radius(cell) <= side * side }
  inside
}

// The radius runs from the chip's middle to the cell's middle, in half cells.
pub fn squared_radius(cell: Cell) -> Int {
  across = 2 * (cell % side) + 1 - side
  down = 2 * (cell / side) + 1 - side
  across * across + down * down
}

pub fn core_under(cell: Cell) -> Core { cell / side / 2 * cores_across + cell % side / 2 }

pub fn cells_over(core: Core) -> [Cell; 4] {
  first = 2 * (core / cores_across * side + core % cores_across)
  [first, first + 1, first + side, first + side + 1]
}

test "each cell is over one core" {
  for cell in 0..cell_count { expect cells_over(core_under(cell)).has(cell) }
  expect cells_over(33) == [130, 131, 194, 195]
}

test "the pancake reaches the chip's edges, but not its corners" {
  expect has_batter[side / 2] and has_batter[side / 2 * side] and has_batter[cell_count - side / 2]
  expect not has_batter[0] and not has_batter[cell_count - 1]
}
