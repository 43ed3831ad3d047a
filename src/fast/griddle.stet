// The chip and the pancake on it, cooked in bands on several threads.
import parallel
import /src/chip { Figures }
import /src/grid { cell_count, core_count, cores_across, side }
import /src/heat { Warmth }
import /src/model/cells { Cells }
import /src/model/state { Loads, State }
import /src/pancake
import /src/picture { Shades }
import ./band { Band, Doses, Order, Post, Posts }
import ./level { Level }
import ./sweep { Layer }
import ./vector { CoreGrid, lanes, strands }

// The lists are on the heap, where they can reuse the memory that a picture's file was read into.
pub type Griddle {
  bands: List<Band>,
  // A stretch reads the latest of these, and writes the other.
  posts: List<Posts>,
  latest: Int where 0 <= it < 2,
  // The peak so far, which is only kept up to date while it's low enough to matter to a band.
  known_peak: Level,
}

pub fn Griddle.new() -> Griddle {
  Griddle {
    bands: List.filled(band.count, Band.new()),
    posts: List.filled(2, [Post.cold(); band.count]),
    latest: 0,
    known_peak: level.zero,
  }
}

// Where a stretch comes in its round.
pub data Turn { is_first: Bool, is_last: Bool }

// Runs heat steps with these numbers of tasks on the cores. To save the threads a meeting, each
// band's thread also does other work: `before_each` stretch on its item of `chores`, and
// `after_last` on its item of `notes`.
pub inline fn Griddle.cook<C: Any, N: Any>(
  edit self,
  loads: CoreGrid,
  steps: Size,
  edit chores: [C; band.count],
  before_each: pure fn(edit C, Turn),
  edit notes: [N; band.count],
  after_last: pure fn(edit N, band.Number, Doses, Layer),
) {
  if @known_peak < band.resume { @known_peak = @peak() }
  edit bands = @bands[..]
  stretches = steps.ceil_div(band.longest_stretch)
  for stretch in 0..stretches {
    turn = Turn { is_first: stretch == 0, is_last: stretch == stretches - 1 }
    order = Order { loads, steps: (steps + stretch) / stretches, peak: @known_peak }
    model: ProofOnly<State> = proof_only(State.cold())
    tasks: ProofOnly<Loads> = proof_only([0; core_count])
    doses: ProofOnly<Cells> = proof_only(model.doses)
    @posts.edit_two(@latest, 1 - @latest, (edit before, edit after) => {
      parallel.each_index(band.count, k => {
        before_each(edit chores[k], turn)
        bands[k].cook(k, order, before, edit after[k], model, tasks)
        if turn.is_last {
          bands[k].count_doses(k, doses)
          after_last(edit notes[k], k, bands[k].doses, bands[k].batter)
        }
      })
    })

    @latest = 1 - @latest
  }
}

pub fn Griddle.shades(self) -> Shades {
  var shades = [F32(0); cell_count]
  for cell in 0..cell_count {
    (x, y) = (cell % side, cell / side)
    place = band.places[y]
    dose = @bands[place.band].doses[place.row][x % strands][x / strands]
    shades[cell] = pancake.shade(F32(dose))
  }

  shades
}

pub fn Griddle.batter(self) -> [Warmth; cell_count] {
  var cells: [Warmth; cell_count] = [0; cell_count]
  for cell in 0..cell_count {
    (x, y) = (cell % side, cell / side)
    cells[cell] = i32(level.to_heat(vector.at_column(@bands[band.places[y].band].batter[y], x)))
  }

  cells
}

pub fn Griddle.figures(self) -> Figures {
  var stored = 0
  for place in band.places {
    post = @posts[@latest][place.band]
    for row in [post.chip[place.row], post.batter[place.row]] {
      stored += row.sum(levels => levels.sum(level.to_heat))
    }
  }

  Figures {
    trips: @bands.sum(part => part.trips.sum()),
    peak: level.to_heat(@peak()),
    put_in: 4 * @bands.sum(part => part.put_in.sum()),
    stored,
    lost: @bands.sum(part => part.lost.sum()),
  }
}

fn Griddle.peak(self) -> Level {
  var peak = [level.zero; lanes]
  for part in @bands { peak = vector.larger(peak, part.peak) }
  vector.largest(peak)
}
