// A whole number for each cell of the grid, for proofs to talk about. None of this is ever run.
import /src/grid { side }

pub spec data Cells { values: List<Int> }

pub spec fn is_on_grid(y: Int, x: Int) -> Bool { 0 <= y < side and 0 <= x < side }

// The number in row y and column x. It's 0 past the grid's edges.
pub spec fn Cells.at(self, y: Int, x: Int) -> Int {
  opaque

  claim is_on_grid(y, x) or result == 0

  if is_on_grid(y, x) { @values.get(y * side + x) else 0 } else { 0 }
}

pub spec fn Cells.of(value: fn(Int, Int) -> Int) -> Cells {
  opaque

  claim every y in 0..side {
    every x in 0..side { result.at(y, x) == value(y, x) }
  }

  Cells { values: range_list(0, side * side).map(cell => value(cell / side, cell % side)) }
}

pub spec fn Cells.plus(self, other: Cells) -> Cells {
  opaque

  claim every y in 0..side {
    every x in 0..side { result.at(y, x) == @at(y, x) + other.at(y, x) }
  }

  Cells.of((y, x) => @at(y, x) + other.at(y, x))
}

pub spec fn Cells.minus(self, other: Cells) -> Cells {
  opaque

  claim every y in 0..side {
    every x in 0..side { result.at(y, x) == @at(y, x) - other.at(y, x) }
  }

  Cells.of((y, x) => @at(y, x) - other.at(y, x))
}

// Whether a list has these numbers, row by row.
pub spec fn Cells.is_listed_in(self, list: [Int]) -> Bool {
  list.size == side * side
    and every cell in 0..side * side { list[cell] == @at(cell / side, cell % side) }
}

// Each cell in these rows has from 0 to `most`.
pub spec fn Cells.is_within(self, rows_from: Int, rows_to: Int, most: Int) -> Bool {
  every y in rows_from..rows_to {
    every x in 0..side { 0 <= @at(y, x) <= most }
  }
}

// The sum of the first `columns` cells of row y.
pub spec fn Cells.row_total(self, y: Int, columns: Int) -> Int {
  if columns <= 0 { 0 } else { @row_total(y, columns - 1) + @at(y, columns - 1) }
}

pub spec fn Cells.rows_total(self, from: Int, to: Int) -> Int {
  decreases to - from

  if to <= from { 0 } else { @rows_total(from, to - 1) + @row_total(to - 1, side) }
}

pub spec fn Cells.total(self) -> Int { @rows_total(0, side) }

pub proof fn rows_add_up(a: Cells, b: Cells, sum: Cells, rows: Int) {
  require 0 <= rows <= side
  require every y in 0..side {
    every x in 0..side { sum.at(y, x) == a.at(y, x) + b.at(y, x) }
  }

  claim sum.rows_total(0, rows) == a.rows_total(0, rows) + b.rows_total(0, rows)

  if rows > 0 {
    rows_add_up(a, b, sum, rows - 1)
    row_adds_up(a, b, sum, rows - 1, side)
  }
}

proof fn row_adds_up(a: Cells, b: Cells, sum: Cells, y: Int, columns: Int) {
  require every x in 0..columns { sum.at(y, x) == a.at(y, x) + b.at(y, x) }
  claim sum.row_total(y, columns) == a.row_total(y, columns) + b.row_total(y, columns)

  if columns > 0 { row_adds_up(a, b, sum, y, columns - 1) }
}

pub proof fn list_adds_up(cells: Cells, list: [Int], rows: Int) {
  require cells.is_listed_in(list), 0 <= rows <= side
  claim list[..rows * side].sum() == cells.rows_total(0, rows)

  if rows > 0 {
    list_adds_up(cells, list, rows - 1)
    listed_row_adds_up(cells, list, rows - 1, side)
  }
}

proof fn listed_row_adds_up(cells: Cells, list: [Int], y: Int, columns: Int) {
  require cells.is_listed_in(list), 0 <= y < side, 0 <= columns <= side
  claim list[..y * side + columns].sum() == list[..y * side].sum() + cells.row_total(y, columns)

  if columns > 0 { listed_row_adds_up(cells, list, y, columns - 1) }
}

pub proof fn rows_are_bounded(cells: Cells, rows: Int, most: Int) {
  require cells.is_within(0, side, most), 0 <= rows <= side
  claim 0 <= cells.rows_total(0, rows) <= rows * side * most

  if rows > 0 {
    rows_are_bounded(cells, rows - 1, most)
    row_is_bounded(cells, rows - 1, side, most)
  }
}

proof fn row_is_bounded(cells: Cells, y: Int, columns: Int, most: Int) {
  require 0 <= columns, every x in 0..columns { 0 <= cells.at(y, x) <= most }
  claim 0 <= cells.row_total(y, columns) <= columns * most

  if columns > 0 { row_is_bounded(cells, y, columns - 1, most) }
}
