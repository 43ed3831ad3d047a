// The chip and the pancake on it, cooked in bands on several threads.
import parallel
import /src/chip { Figures }
import /src/grid { cell_count, core_count, cores_across, side }
import /src/heat { Warmth }
import /src/pancake
import /src/picture { Shades }
import ./band { Band, Doses, Order, State, Strip }
import ./level { Level }
import ./sweep { Power }
import ./vector { CoreGrid, lanes, strands }

pub type Griddle {
  bands: [Band; band.count] = [Band.new(); band.count],
  demand: Power = vector.no_cores,
  // A stretch reads the latest of these, and writes the other.
  states: [State; 2] = [[band.cold; cores_across]; 2],
  latest: Int where 0 <= it < 2 = 0,
  // The peak so far, which is only kept up to date while it's low enough to matter to a band.
  known_peak: Level = level.zero,
}

pub fn Griddle.new() -> Griddle { Griddle {} }

// Runs heat steps with these numbers of tasks on the cores. As each band finishes its last step,
// its thread has `observe` update that band's item of `notes`, which saves the threads a meeting.
pub inline fn Griddle.cook<T: Plain>(
  edit self,
  loads: CoreGrid,
  steps: Size,
  edit notes: [T; band.count],
  observe: pure fn(edit T, band.Number, [Doses; band.rows], [Strip]),
) {
  set_demand(edit @demand, loads)
  if @known_peak < band.resume { @known_peak = @peak() }
  edit bands = @bands[..]
  var steps_left = steps
  for stretches_left in reverse 1..=steps.ceil_div(band.longest_stretch) {
    order = Order { demand: @demand, steps: steps_left / stretches_left, peak: @known_peak }
    @states.edit_two(@latest, 1 - @latest, (edit before, edit after) => {
      parallel.each_index(band.count, k => {
        edit strips = after.chunk(k, band.strips)
        bands[k].cook(k, order, before, edit strips)
        if stretches_left == 1 { observe(edit notes[k], k, bands[k].doses, strips) }
      })
    })

    @latest = 1 - @latest
    steps_left -= order.steps
  }
}

simd fn set_demand(edit demand: Power, loads: CoreGrid) {
  for y, edit row in demand {
    for j in 0..2 {
      running = vector.smaller(loads[y][j], [F32(chip.slots); lanes])
      row[j] = vector.of(k => running[k] * F32(chip.task_power))
    }
  }
}

pub fn Griddle.shades(self) -> Shades {
  var shades = [F32(0); cell_count]
  for cell in 0..cell_count {
    (x, y) = (cell % side, cell / side)
    dose = @bands[y / band.rows].doses[y % band.rows][x % strands][x / strands]
    shades[cell] = pancake.shade(F32(dose))
  }

  shades
}

pub fn Griddle.batter(self) -> [Warmth; cell_count] {
  var cells: [Warmth; cell_count] = [0; cell_count]
  for cell in 0..cell_count {
    (x, y) = (cell % side, cell / side)
    cells[cell] = i32(level.to_heat(vector.at_column(@states[@latest][y / 2].batter[y % 2], x)))
  }

  cells
}

pub fn Griddle.figures(self) -> Figures {
  var stored = 0
  for strip in @states[@latest] {
    for row in [strip.chip[0], strip.chip[1], strip.batter[0], strip.batter[1]] {
      stored += row.sum(levels => levels.sum(level.to_heat))
    }
  }

  Figures {
    trips: @bands.sum(part => part.trips.sum()),
    peak: level.to_heat(@peak()),
    put_in: @bands.sum(part => part.put_in.sum()),
    stored,
    lost: @bands.sum(part => part.lost.sum()),
  }
}

fn Griddle.peak(self) -> Level {
  var peak = [level.zero; lanes]
  for part in @bands { peak = vector.larger(peak, part.peak) }
  vector.largest(peak)
}
