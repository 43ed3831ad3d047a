// `Footprint.spread` and `Footprint.gather`, for a few rows at a time. Each sum has the same terms
// as there, in the same order, so it comes out the same to the last bit.
import /src/forecast { Footprint, margin, span }
import /src/grid { cores_across, side }
import ./vector { CoreGrid, CoreRow, Row, lanes, strands }

// Sets `degrees`, which are the rows from `first` on, to what they'd gain under these loads.
pub inline fn spread(footprint: Footprint, loads: CoreGrid, first: Size, edit degrees: [Row]) {
  require first + degrees.size <= side

  degrees.fill([[0.0; lanes]; strands])
  end = first + degrees.size
  for core_y in max(first - margin, 0) / 2..min((end + margin + 1) / 2, cores_across) {
    // In each lane, these are the loads of the cores that reach its cells, from west to east.
    var nearby = [[F32(0); lanes]; 10]
    for i in 0..10 { nearby[i] = vector.shifted(loads[core_y][i % 2], i / 2 - 2) }

    top = 2 * core_y - margin
    for y in max(top, first)..min(top + span, end) {
      weights = footprint.rows[y - top]
      for j in 0..strands {
        var sums = degrees[y - first][j]
        for i in (j + 1) / 2..(j + 1) / 2 + span / 2 {
          sums = vector.of(k => sums[k] + nearby[i][k] * weights[j + margin - 2 * (i - 4)])
        }

        degrees[y - first][j] = sums
      }
    }
  }
}

// Given what a degree is worth in each row's cells, returns what a task is worth on a row of cores.
pub inline fn gather(footprint: Footprint, core_y: Size, worth: fn(Int) -> Row) -> CoreRow {
  require core_y < cores_across

  top = 2 * core_y - margin
  var totals = [[F32(0); lanes]; 2]

  // There are only registers for half of the footprint's columns at once.
  for half in 0..2 {
    // A column is summed in its cells' lane, and only then moved to its core's.
    var columns = [[[F32(0); lanes]; span / 2]; 2]
    for y in max(top, 0)..min(top + span, side) {
      row = worth(y)
      for x in 0..span / 2 {
        weight = footprint.rows[y - top][half * span / 2 + x]
        for j in 0..2 {
          cells = row[(2 * j + x + 1) % strands]
          columns[j][x] = vector.of(k => columns[j][x][k] + cells[k] * weight)
        }
      }
    }

    for x in 0..span / 2 {
      for j in 0..2 {
        offset = (2 * j + x + 1) / strands + 2 * (half - 1)
        totals[j] = vector.add(totals[j], vector.shifted(columns[j][x], offset))
      }
    }
  }

  totals
}
