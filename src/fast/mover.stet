// Moves the tasks while the chip cooks. That's done in two halves, since neither of a round's
// stretches has the time to spare for all of it.
import /src/grid { core_count }
import /src/placement { Placement }
import ./dealing
import ./griddle { Turn }
import ./vector { CoreGrid }

pub type Mover {
  pub readonly placement: Placement,
  pub readonly migrations: Int = 0,
  quotas: [Size; core_count] = [0; core_count],
  leavers: List<Size> = [],
}

pub fn Mover.new(task_count: Size) -> Mover { Mover { placement: Placement.new(task_count) } }

// By the end of the last turn, each core has its share.
pub fn Mover.work(edit self, shares: CoreGrid, turn: Turn) {
  if turn.is_first {
    @quotas = dealing.quotas_of(shares)
    @leavers = @placement.leavers(@quotas)
  }

  if turn.is_last {
    @migrations += @placement.fill_vacancies(@leavers, @quotas)

    // The chip is run by the shares, so they have to be where the tasks really are.
    if @placement.loads != @quotas { panic("a core doesn't have the tasks that it was dealt") }
  }
}
