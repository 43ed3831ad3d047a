// quotas.stet's dealing, sixteen cores at a time while there are enough tasks to go round.
import /src/chip
import /src/grid { core_count, cores_across }
import /src/quotas { parking }
import ./vector { CoreGrid, lanes }

pub type Dealer { owed: CoreGrid = vector.no_cores }

pub fn Dealer.new() -> Dealer { Dealer {} }

const slots = F32(chip.slots)

// Sets `shares` to a whole number of tasks for each core.
pub simd fn Dealer.deal(edit self, plan: CoreGrid, task_count: u16, edit shares: CoreGrid) {
  var dealt = [F32(0); lanes]
  for y, edit row in shares {
    for j in 0..2 {
      due = vector.add(@owed[y][j], plan[y][j])
      possible = vector.smaller(vector.larger(due, [0.0; lanes]), [slots; lanes])
      row[j] = vector.of(k => possible[k].floor())
    }

    dealt = vector.add(dealt, vector.add(row[0], row[1]))
  }

  spare = Int(task_count) - vector.to_int(vector.sum(dealt))
  if spare < 0 { take_back(edit shares, F32(-spare)) }
  for y, edit row in @owed {
    for j in 0..2 {
      row[j] = vector.of(k => min(row[j][k] + plan[y][j][k] - shares[y][j][k], slots))
    }
  }

  if spare > 0 {
    for corner in parking {
      vector.at_core(edit shares, corner) += F32(spare / parking.size)
    }

    vector.at_core(edit shares, parking[0]) += F32(spare % parking.size)
  }
}

// Cores are dealt to in order, so it's the last ones that go short.
fn take_back(edit shares: CoreGrid, excess: F32) {
  var left = excess
  for core in reverse 0..core_count {
    edit share = vector.at_core(edit shares, core)
    taken = min(share, left)
    share -= taken
    left -= taken
    if left == 0.0 { return }
  }
}

// Puts the shares in the cores' own order.
pub simd fn quotas_of(shares: CoreGrid) -> [Size; core_count] {
  var counts: [Size; core_count] = [0; core_count]
  for y, row in shares {
    for half in 0..2 {
      ordered = vector.of(k => row[k % 2][half * lanes / 2 + k / 2])
      for k in 0..lanes {
        counts[y * cores_across + half * lanes + k] = ordered[k].to_int_clamped(0, u16.max_value())
      }
    }
  }

  counts
}
