import /src/grid { Core }

data Round { homes: [Core; 6], is_split: Bool }

test "it moves the tasks that the plain version does, in one turn or in two" (rounds: List<Round>) {
  var mover = Mover.new(6, 0), plain = Placement.new(6, 0), migrations = 0
  for round in rounds {
    var quotas: [Size; core_count] = [0; core_count]
    for home in round.homes { quotas[home] += 1 }
    in_lanes = vector.core_grid_of(core => F32(quotas[core]))
    if round.is_split {
      mover.work(in_lanes, Turn { is_first: true, is_last: false })
    }

    mover.work(in_lanes, Turn { is_first: not round.is_split, is_last: true })

    migrations += plain.plain_rebalance(quotas)
    expect mover.placement == plain and mover.migrations == migrations
    expect mover.placement.loads == quotas
  }
}
