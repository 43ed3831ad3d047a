// Moves the tasks while the chip cooks. That's done in two halves, since neither of a round's
// stretches has the time to spare for all of it.
import /src/grid { core_count }
import /src/placement { Placement }
import ./dealing
import ./griddle { Turn }
import ./vector { CoreGrid }

pub type Mover {
  pub readonly placement: Placement,
  pub readonly migrations: Int = 0,
  pub readonly quotas: [Size; core_count],
  // The tasks that have yet to move for each core to have its quota.
  leavers: List<Size> = [],
}
  claim @quotas.sum() == @placement.homes.size and @placement.can_spare(@leavers, @quotas)

pub fn Mover.new(task_count: Size) -> Mover {
  claim result.placement.homes.size == task_count and result.quotas == result.placement.loads

  placement = Placement.new(task_count)
  Mover { quotas: placement.loads, placement }
}

// The chip is run by the shares, so by the end of the last turn they're where the tasks really are.
pub fn Mover.work(edit self, shares: CoreGrid, turn: Turn) {
  proved require dealing.is_dealt(shares, @placement.homes.size)
  claim @placement.homes.size == old @placement.homes.size
  claim @quotas == if turn.is_first { dealing.quotas_of(shares) } else { old @quotas }
  claim if turn.is_last { @placement.loads == @quotas }

  if turn.is_first {
    proof dealing.quotas_are_the_shares(shares, @placement.homes.size)
    @quotas = dealing.quotas_of(shares)
    @leavers = @placement.leavers(@quotas)
  }

  if turn.is_last {
    @migrations += @placement.fill_vacancies(@leavers, @quotas)
    @leavers.clear()
  }
}
