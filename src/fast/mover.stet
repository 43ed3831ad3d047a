// Moves the tasks while the chip cooks. That's done in two halves, since neither of a round's
// stretches has the time to spare for all of it.
import /src/grid { Core, core_count }
import /src/placement { Placement }
import ./band
import ./dealing
import ./griddle { Turn }
import ./vector { CoreGrid }

pub type Mover {
  pub readonly placement: Placement,
  pub readonly migrations: Int = 0,
  // The round's quotas, taken out of their lanes.
  pub readonly quotas: [Size; core_count],
  // The tasks that have yet to move for each core to have its quota.
  leavers: List<Size> = [],
}
  claim @quotas.sum() == @placement.homes.size and @placement.can_spare(@leavers, @quotas)

pub fn Mover.new(task_count: Size, start: Core) -> Mover {
  claim result.placement.homes.size == task_count and result.quotas == result.placement.loads
  claim every core in 0..core_count { core == start or result.placement.loads[core] == 0 }

  placement = Placement.new(task_count, start)
  Mover { quotas: placement.loads, placement }
}

// The chip is run by the quotas, so by the end of the last turn they're where the tasks really are.
pub fn Mover.work(edit self, quotas: CoreGrid, turn: Turn) {
  proved require dealing.is_dealt(quotas, @placement.homes.size)
  claim @placement.homes.size == old @placement.homes.size
  claim @quotas == if turn.is_first { dealing.in_core_order(quotas) } else { old @quotas }
  claim if turn.is_last { @placement.loads == @quotas }

  if turn.is_first {
    proof dealing.core_order_is_exact(quotas, @placement.homes.size)
    @quotas = dealing.in_core_order(quotas)
    @leavers = @placement.leavers(@quotas)
  }

  if turn.is_last {
    @migrations += @placement.fill_vacancies(@leavers, @quotas)
    @leavers.clear()
  }
}

// A thread can only edit its own item of a list, so each band has a place for the one mover.
pub type Movers = [Box<Mover>?; band.count]

pub inline fn take_turn(
  edit mover: Box<Mover>?,
  quotas: CoreGrid,
  tasks: ProofOnly<Int>,
  turn: Turn,
) {
  proved require dealing.is_dealt(quotas, tasks),
    has_got_to(mover, quotas, tasks, not turn.is_first, false)
  claim (mover is none) == (old mover is none)
    and has_got_to(mover, quotas, tasks, true, turn.is_last)

  if edit mover is some(worker) { worker.work(quotas, turn) }
}

// Says how far a mover has got with a round's quotas, and that it still has all the tasks.
pub spec fn has_got_to(
  mover: Box<Mover>?,
  quotas: CoreGrid,
  tasks: Int,
  is_begun: Bool,
  is_done: Bool,
) -> Bool {
  worker = mover else return true
  worker.placement.homes.size == tasks
    and (not is_begun or worker.quotas == dealing.in_core_order(quotas))
    and (not is_done or worker.placement.loads == dealing.in_core_order(quotas))
}

pub spec fn have_got_to(
  before: Movers,
  now: Movers,
  quotas: CoreGrid,
  tasks: Int,
  is_begun: Bool,
  is_done: Bool,
) -> Bool {
  every k in 0..band.count {
    (now[k] is none) == (before[k] is none) and has_got_to(now[k], quotas, tasks, is_begun, is_done)
  }
}

pub spec fn all_have(movers: Movers, tasks: Int) -> Bool {
  every k in 0..band.count {
    if movers[k] is some(worker) { worker.placement.homes.size == tasks }
  }
}
