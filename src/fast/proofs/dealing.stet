// How quotas, which are floats in lanes, are counted as whole tasks.
part of dealing

// Each lane is a whole number from 0 to `most`.
pub spec fn are_counts(values: Vector, most: Int) -> Bool {
  every k in 0..lanes { exact.is_count(values[k], most) }
}

pub spec fn first_lanes(values: Vector, count: Int) -> Int {
  require count <= lanes

  if count <= 0 {
    0
  } else {
    first_lanes(values, count - 1) + exact.value(values[count - 1])
  }
}

pub spec fn tasks_in(values: Vector) -> Int { first_lanes(values, lanes) }

pub spec fn tasks_in_row(row: CoreRow) -> Int { tasks_in(row[0]) + tasks_in(row[1]) }

// No core in the row has more than it can run.
pub spec fn is_fair(row: CoreRow) -> Bool {
  are_counts(row[0], chip.slots) and are_counts(row[1], chip.slots)
}

// No core's capacity is more than it can run.
pub spec fn is_capacity(capacity: CoreRow) -> Bool {
  vector.is_between(capacity[0], 0.0, slots) and vector.is_between(capacity[1], 0.0, slots)
}

// The cores that are off have no capacity.
pub spec fn is_capacity_for(capacity: CoreGrid, is_off: [Bool; core_count]) -> Bool {
  (every y in 0..cores_across { is_capacity(capacity[y]) })
    and every core in 0..core_count { not is_off[core] or value_at(capacity, core) == 0.0 }
}

// A core that has no capacity has no quota.
pub spec fn heeds(quotas: CoreRow, capacity: CoreRow) -> Bool {
  every j in 0..2 {
    every k in 0..lanes { capacity[j][k] != 0.0 or quotas[j][k] == 0.0 }
  }
}

// The same for the whole chip, in tasks.
pub spec fn all_heed(quotas: CoreGrid, capacity: CoreGrid) -> Bool {
  every core in 0..core_count { value_at(capacity, core) != 0.0 or counts(quotas)[core] == 0 }
}

pub proof fn rows_heed(quotas: CoreGrid, capacity: CoreGrid) {
  require every y in 0..cores_across { heeds(quotas[y], capacity[y]) }
  claim all_heed(quotas, capacity)

  prove every core in 0..core_count {
    value_at(capacity, core) != 0.0 or counts(quotas)[core] == 0
  } by {
    core_heeds(quotas, capacity, core)
  }
}

proof fn core_heeds(quotas: CoreGrid, capacity: CoreGrid, core: Int) {
  require 0 <= core < core_count, heeds(quotas[core / cores_across], capacity[core / cores_across])
  claim value_at(capacity, core) != 0.0 or counts(quotas)[core] == 0

  if value_at(quotas, core) == 0.0 { exact.to_int(value_at(quotas, core), 0) }
}

// `sums` counts the tasks in these rows.
pub spec fn tallies(sums: Vector, rows: [CoreRow]) -> Bool {
  opaque

  (every row in rows { is_fair(row) })
    and are_counts(sums, 2 * chip.slots * rows.size)
    and tasks_in(sums) == rows.sum(row => tasks_in_row(row))
}

pub proof fn nothing_is_tallied() { claim tallies([0.0; lanes], []) }

pub proof fn tallies_row(row: CoreRow) {
  require is_fair(row)
  claim tallies(vector.add(row[0], row[1]), [row])

  counts_add(row[0], row[1], vector.add(row[0], row[1]), chip.slots, chip.slots, lanes)
}

pub proof fn tallies_both(a: Vector, b: Vector, first: [CoreRow], second: [CoreRow]) {
  require tallies(a, first), tallies(b, second), first.size + second.size <= cores_across
  claim tallies(vector.add(a, b), first + second)

  counts_add(
    a,
    b,
    vector.add(a, b),
    2 * chip.slots * first.size,
    2 * chip.slots * second.size,
    lanes,
  )
}

proof fn counts_add(a: Vector, b: Vector, sum: Vector, most_a: Int, most_b: Int, count: Int) {
  require are_counts(a, most_a), are_counts(b, most_b), most_a + most_b <= exact.limit
  require 0 <= count <= lanes, every k in 0..lanes { identical(sum[k], a[k] + b[k]) }
  claim every k in 0..count { exact.is_count(sum[k], most_a + most_b) }
  claim first_lanes(sum, count) == first_lanes(a, count) + first_lanes(b, count)

  if count > 0 {
    k = count - 1
    counts_add(a, b, sum, most_a, most_b, k)
    exact.sum(a[k], b[k], exact.value(a[k]), exact.value(b[k]))
  }
}

spec fn value_at(quotas: CoreGrid, core: Int) -> F32 {
  require 0 <= core < core_count

  quotas[core / cores_across][core % 2][core % cores_across / 2]
}

// Each core's quota, in the cores' own order.
pub spec fn counts(quotas: CoreGrid) -> List<Int> {
  opaque

  claim result.size == core_count
  claim every core in 0..core_count { result[core] == exact.value(value_at(quotas, core)) }

  range_list(0, core_count).map(core => exact.value(value_at(quotas, core)))
}

// Each core's quota is a whole number, and they add up to `tasks`.
pub spec fn is_dealt(quotas: CoreGrid, tasks: Int) -> Bool {
  opaque

  (every core in 0..core_count { exact.is_count(value_at(quotas, core), exact.limit) })
    and counts(quotas).sum() == tasks
}

pub proof fn tally_is_dealt(sums: Vector, quotas: CoreGrid) {
  require tallies(sums, quotas)
  claim is_dealt(quotas, tasks_in(sums)) and are_counts(sums, 2 * chip.slots * cores_across)

  rows_add_up(quotas, cores_across)
}

proof fn rows_add_up(quotas: CoreGrid, rows: Int) {
  require 0 <= rows <= cores_across
  claim counts(quotas)[..rows * cores_across].sum() == quotas[..rows].sum(row => tasks_in_row(row))

  if rows > 0 {
    rows_add_up(quotas, rows - 1)
    row_adds_up(quotas, rows - 1, lanes)
  }
}

proof fn row_adds_up(quotas: CoreGrid, y: Int, count: Int) {
  require 0 <= y < cores_across, 0 <= count <= lanes
  claim counts(quotas)[..y * cores_across + 2 * count].sum()
    == counts(quotas)[..y * cores_across].sum()
      + first_lanes(quotas[y][0], count)
      + first_lanes(quotas[y][1], count)

  if count > 0 {
    row_adds_up(quotas, y, count - 1)
    at = y * cores_across + 2 * count - 2
    prove counts(quotas)[at] == exact.value(quotas[y][0][count - 1])
  }
}

// `after` differs from `before` in just one core's quota.
spec fn differs_at(before: CoreGrid, after: CoreGrid, core: Int) -> Bool {
  every other in 0..core_count {
    other == core or identical(value_at(after, other), value_at(before, other))
  }
}

proof fn one_quota_changes(before: CoreGrid, after: CoreGrid, core: Int, tasks: Int, more: Int) {
  require 0 <= core < core_count, is_dealt(before, tasks), differs_at(before, after, core)
  require exact.equals(value_at(after, core), counts(before)[core] + more),
    counts(before)[core] + more >= 0
  claim is_dealt(after, tasks + more)

  prove counts(after) == counts(before).with_item_at(core, counts(before)[core] + more)
}

proof fn quota_is_part(quotas: CoreGrid, core: Int, tasks: Int) {
  require 0 <= core < core_count, is_dealt(quotas, tasks)
  claim exact.equals(value_at(quotas, core), counts(quotas)[core])
    and 0 <= counts(quotas)[core] <= tasks
}

proof fn rounds_down_to_count(possible: F32) {
  require 0.0 <= possible <= slots
  claim exact.is_count(possible.floor(), chip.slots)

  prove any n in 0..=chip.slots { F64(possible.floor()) == F64(n) }
}
