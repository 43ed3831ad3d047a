// The conductances that depend on where the batter is. They're 0 outside the pancake's rim.
import /src/grid { side }
import /src/heat
import /src/model/step { covers }
import ./level
import ./vector { Row }

// The shares that flow from each cell of a row: to the batter that's east of it, to the batter in
// any row that's at least as wide, and up from the chip.
pub data Shares { east: Row, across: Row, up: Row }

// A row is known by how many bare cells it has at each end. Rows of one width then share a table,
// which saves room in the cache. The last width has no batter at all.
const widths = side / 2 + 1
type Bare = Int where 0 <= it < widths
const by_width: [Shares; widths] = all_shares()
const bare_in_row: [Bare; side + 2] = count_bare()

pub inline fn shares(y: Int) -> read Shares { by_width[bare_in_row[y + 1]] }

// The shares that flow from row y of the batter to row y + 1. Either may be off the grid.
pub inline fn southward(y: Int) -> read Row {
  by_width[max(bare_in_row[y + 1], bare_in_row[y + 2])].across
}

fn all_shares() -> [Shares; widths] {
  blank = vector.row_of(_ => 0.0)
  var all = [Shares { east: blank, across: blank, up: blank }; widths]
  for bare, edit row in all {
    row.east = between(bare, side - bare - 1, heat.along_batter)
    row.across = between(bare, side - bare, heat.along_batter)
    row.up = between(bare, side - bare, heat.chip_to_batter)
  }

  all
}

fn between(start: Int, end: Int, conductance: Int) -> Row {
  vector.row_of(x => if start <= x < end { level.fraction(conductance) } else { 0.0 })
}

// This has an extra row at each end.
fn count_bare() -> [Bare; side + 2] {
  var counts: [Bare; side + 2] = [side / 2; side + 2]
  for y in 0..side {
    counts[y + 1] = grid.has_batter.chunk(y, side).count(is_batter => not is_batter) / 2
  }

  counts
}

// The tables have a share just where there's batter on both sides.
pub proof fn matches_the_batter(y: Int, j: Int, k: Int) {
  spec x = vector.strands * k + j
  spec is_batter = covers(:batter, y, x)

  require -1 <= y < side, 0 <= j < vector.strands, 0 <= k < vector.lanes

  claim shares(y).up[j][k] == if is_batter { level.fraction(heat.chip_to_batter) } else { 0.0 }
  claim shares(y).east[j][k]
    == if is_batter and covers(:batter, y, x + 1) { level.fraction(heat.along_batter) } else { 0.0 }
  claim southward(y)[j][k]
    == if is_batter and covers(:batter, y + 1, x) { level.fraction(heat.along_batter) } else { 0.0 }

  prove is_right(y, j, k) by { prove tried.rows == side }
}

// The build tries every entry, since it can't make `tried` unless its `where` holds.
data Tried { rows: Int }
  where rows <= side and every y in -1..rows {
    every j in 0..vector.strands {
      every k in 0..vector.lanes { is_right(y, j, k) }
    }
  }

const tried = Tried { rows: side }

fn is_right(y: Int, j: Int, k: Int) -> Bool {
  x = vector.strands * k + j
  shares(y).up[j][k] == share_if(has_batter(y, x), heat.chip_to_batter)
    and shares(y).east[j][k]
      == share_if(has_batter(y, x) and has_batter(y, x + 1), heat.along_batter)
    and southward(y)[j][k] == share_if(has_batter(y, x) and has_batter(y + 1, x), heat.along_batter)
}

fn has_batter(y: Int, x: Int) -> Bool {
  0 <= y < side and 0 <= x < side and grid.has_batter[y * side + x]
}

fn share_if(is_linked: Bool, conductance: Int) -> F32 {
  if is_linked { level.fraction(conductance) } else { 0.0 }
}

test "heat flows just where there's batter" {
  for cell, is_batter in grid.has_batter {
    (x, y) = (cell % side, cell / side)
    is_east = x + 1 < side and grid.has_batter[cell + 1]
    is_south = y + 1 < side and grid.has_batter[cell + side]
    expect (vector.at_column(shares(y).up, x) > 0.0) == is_batter
    expect (vector.at_column(shares(y).east, x) > 0.0) == (is_batter and is_east)
    expect (vector.at_column(southward(y), x) > 0.0) == (is_batter and is_south)
  }
}
