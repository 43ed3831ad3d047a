// What a watcher is shown of a cook after one step, and how that looks in plain characters.
import ./chip
import ./draw
import ./grid { Core, core_count, cores_across }
import ./heat
import ./kitchen { Kitchen, Meal }
import ./picture { Shades }
import ./report
import ./work

pub data Frame { step: Int, steps: Int, wanted: Shades, meal: Meal }

pub fn Frame.of(cooking: Kitchen, wanted: Shades) -> Frame {
  Frame { step: cooking.step, steps: cooking.steps, wanted, meal: cooking.meal() }
}

// The maps, from left to right.
pub table View | title: Str {
  tasks        | "Tasks"
  heat         | "Heat"
  pancake      | "Pancake"
}

// A core with more than the eight tasks that it can run is shown as this, however many it has.
pub const overfull = chip.slots + 1
pub type Crowding = Int where 0 <= it <= overfull

// What the Tasks map says of a core.
pub type Status = working(Crowding) | throttled | off

// These go up from room temperature, and the last has no top.
pub const heat_bands = 9
pub const degrees_per_band = 25
pub type HeatBand = Int where 0 <= it < heat_bands

pub fn Frame.status(self, core: Core) -> Status {
  if @meal.switches.is_off[core] { return :off }
  if @meal.is_throttled[core] { return :throttled }
  :working(min(@meal.placement.loads[core], overfull))
}

pub fn Frame.heat_band(self, core: Core) -> HeatBand {
  var hottest = 0
  for cell in grid.cells_over(core) { hottest = max(hottest, Int(@meal.chip[cell])) }
  min(hottest / (degrees_per_band * heat.per_degree), heat_bands - 1)
}

// The mean shade of the batter over the core, if there is any.
pub fn Frame.shade(self, core: Core) -> F32? {
  var total = 0.0, count = 0
  for cell in grid.cells_over(core) {
    if grid.has_batter[cell] {
      (total, count) = (total + F64(@meal.shades[cell]), count + 1)
    }
  }

  if count == 0 { none } else { F32(total / F64(count)) }
}

pub fn Frame.heading(self) -> Text { "Step {@step.with_commas()} of {@steps.with_commas()}" }

// The Work and Hot lines.
pub fn Frame.activity(self) -> List<Text> {
  tasks = work.count(@meal.placement.loads, @meal.is_throttled)
  var throttled = 0, covered = 0
  for core in 0..core_count {
    if not @meal.is_throttled[core] { continue }
    throttled += 1
    covered += Int(grid.cells_over(core).any(cell => grid.has_batter[cell]))
  }

  (running, queued) = (tasks.running.with_commas(), tasks.queued.with_commas())
  [
    "Work   {running} running + {queued} queued + {tasks.stalled.with_commas()} stalled",
    "Hot    {throttled.with_commas()} throttled, {covered.with_commas()} under batter",
  ]
}

pub fn Frame.plain_text(self) -> Text {
  titles = View.all.map(view => view.title.pad_end(cores_across)).join(report.gap)
  maps = List.filled_by(cores_across, y => View.all.map(view => @row(view, y)).join(report.gap))
  report.join_lines(
    [@heading(), titles] + maps + @activity() + report.figures(@meal, @wanted) + [""]
  )
}

fn Frame.row(self, view: View, y: Int) -> Text {
  var line = ""
  for core in y * cores_across..(y + 1) * cores_across {
    line.push(match view {
      :tasks => match @status(core) {
        :working(tasks) => ".12345678+"[tasks]
        :throttled => 'X'
        :off => 'o'
      }
      :heat => draw.characters[@heat_band(core)]
      :pancake => if @shade(core) is some(shade) { draw.character_for(shade) } else { ' ' }
    })
  }

  line
}
