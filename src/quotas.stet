// Turns a plan, which asks for fractions of tasks, into a whole number of tasks for each core.
import ./chip
import ./forecast { PerCore }
import ./grid { core_count }
import ./switches { Switches }

// What each core is still owed from earlier rounds. So a core whose plan is a quarter of a task
// gets a task in one round of every four.
pub type Dealer { owed: PerCore = [0.0; core_count] }

pub fn Dealer.new() -> Dealer { Dealer {} }

pub fn Dealer.deal(
  edit self,
  plan: PerCore,
  task_count: Size,
  switches: Switches,
) -> [Size; core_count] {
  // Whatever the plan asks for, each task gets one place, on a core that's on.
  claim result.sum() == task_count
  claim switches.allow(result)

  var quotas: [Size; core_count] = [0; core_count], spare = task_count
  for core in 0..core_count {
    invariant quotas.sum() + spare == task_count

    due = @owed[core] + plan[core]
    quota = due.to_int_clamped(0, min(switches.capacity(core), spare))
    quotas[core] += quota
    spare -= quota

    // A long shortage isn't all paid back later, since that would come as a burst of heat.
    @owed[core] = min(due - F32(quota), F32(chip.slots))
  }

  parking = switches.parking
  each_place = spare / parking.size
  for i, place in parking {
    invariant quotas.sum() + spare == task_count + i * each_place

    quotas[place] += each_place
  }

  quotas[parking[0]] += spare % parking.size
  quotas
}
