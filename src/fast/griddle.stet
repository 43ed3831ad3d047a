// The chip and the pancake on it, cooked in bands on several threads.
import parallel
import /src/chip { Figures }
import /src/grid { cell_count, core_count, cores_across, side }
import /src/heat { Warmth }
import /src/model/cells { Cells }
import /src/model/state { Loads, State }
import /src/model/step
import /src/pancake
import /src/picture { Shades }
import ./band { Band, Briefing, Doses, Post, Posts }
import ./dealing
import ./level { Level }
import ./mover { Movers }
import ./sweep { LevelGrid }
import ./vector { CoreGrid, lanes, strands }

// The lists are on the heap, where they can reuse the memory that a picture's file was read into.
pub type Griddle {
  bands: List<Band>,
  // A stretch reads the latest of these, and writes the other.
  posts: List<Posts>,
  latest: Int where 0 <= it < 2,
  // The peak so far, which is only kept up to date while it's low enough to matter to a band.
  known_peak: Level,
  // What the model would hold by now.
  pub readonly model: ProofOnly<State>,
}
  claim @bands.size == band.count and @posts.size == 2 and @model.is_in_range()
  claim every k in 0..band.count { @bands[k].follows(k, @model) }
  claim band.all_follow(@posts[@latest], @model)

// The doses are up to date, as they are between rounds.
pub spec fn Griddle.is_counted(self) -> Bool {
  every k in 0..band.count { band.are_counted(@bands[k].doses, @model.doses, k) }
}

pub fn Griddle.new() -> Griddle {
  claim result.model == State.cold() and result.is_counted()

  proof state.starts_well()
  Griddle {
    bands: List.filled(band.count, Band.new()),
    posts: List.filled(2, [Post.cold(); band.count]),
    latest: 0,
    known_peak: level.zero,
    model: proof_only(State.cold()),
  }
}

// Where a stretch comes in its round.
pub data Turn { is_first: Bool, is_last: Bool }

// Runs heat steps with as many tasks on each core as its quota, which add up to `tasks`. To save
// the threads a meeting, each band's thread also does other work. If it has a mover, it moves the
// tasks to match, and it runs `after_last` on its item of `notes`.
pub inline fn Griddle.cook<N: Any>(
  edit self,
  quotas: CoreGrid,
  tasks: ProofOnly<Int>,
  steps: Size,
  edit movers: Movers,
  edit notes: [N; band.count],
  after_last: pure fn(edit N, band.Number, Doses, LevelGrid),
) {
  proved require dealing.is_dealt(quotas, tasks), mover.all_have(movers, tasks), @is_counted()
  claim @model == (old @model).after(dealing.in_core_order(quotas), steps) and @is_counted()
  claim mover.have_got_to(old movers, movers, quotas, tasks, steps > 0, steps > 0)

  if @known_peak < band.resume { @known_peak = @peak() }
  loads: ProofOnly<Loads> = proof_only(dealing.in_core_order(quotas))
  proof dealing.core_order_is_exact(quotas, tasks)

  var left = steps
  while left > 0 {
    invariant 0 <= left <= steps and @model == (old @model).after(loads, steps - left)
    invariant left > 0 or @is_counted()
    invariant mover.have_got_to(
      old movers,
      movers,
      quotas,
      tasks,
      left < steps,
      left == 0 and steps > 0,
    )

    // The stretches are as few as they can be, and of about the same length.
    briefing = Briefing {
      loads: quotas,
      steps: left / left.ceil_div(band.longest_stretch),
      peak: @known_peak,
    }

    turn = Turn { is_first: left == steps, is_last: left == briefing.steps }
    proof state.goes_on_longer(old @model, loads, steps - left, briefing.steps)
    @cook_stretch(briefing, turn, loads, tasks, edit movers, edit notes, after_last)
    left -= briefing.steps
  }
}

inline fn Griddle.cook_stretch<N: Any>(
  edit self,
  briefing: Briefing,
  turn: Turn,
  loads: ProofOnly<Loads>,
  tasks: ProofOnly<Int>,
  edit movers: Movers,
  edit notes: [N; band.count],
  after_last: pure fn(edit N, band.Number, Doses, LevelGrid),
) {
  proved require vector.lists_all(briefing.loads, loads), dealing.is_dealt(briefing.loads, tasks)
  proved require mover.have_got_to(movers, movers, briefing.loads, tasks, not turn.is_first, false)
  claim @model == (old @model).after(loads, briefing.steps)
  claim if turn.is_last { @is_counted() }
  claim mover.have_got_to(old movers, movers, briefing.loads, tasks, true, turn.is_last)

  start: ProofOnly<State> = proof_only(@model)
  end: ProofOnly<State> = proof_only(@model.after(loads, briefing.steps))
  doses: ProofOnly<Cells> = proof_only(end.doses)
  proof state.goes_on(start, loads, briefing.steps)

  edit bands = @bands[..]
  @posts.edit_two(@latest, 1 - @latest, (edit before, edit after) => {
    parallel.each_index(band.count, k => {
      invariant every done in 0..k {
        bands[done].follows(done, end)
          and after[done].follows(done, end)
          and (not turn.is_last or band.are_counted(bands[done].doses, doses, done))
      }

      invariant every i in 0..band.count {
        (movers[i] is none) == ((old movers)[i] is none)
          and mover.has_got_to(
            movers[i],
            briefing.loads,
            tasks,
            i < k or not turn.is_first,
            i < k and turn.is_last,
          )
      }

      mover.take_turn(edit movers[k], briefing.loads, tasks, turn)
      bands[k].cook(k, briefing, before, edit after[k], start, loads)
      if turn.is_last {
        bands[k].count_doses(k, doses)
        after_last(edit notes[k], k, bands[k].doses, bands[k].batter)
      }
    })
  })

  (@latest, @model) = (1 - @latest, end)
}

pub fn Griddle.shades(self) -> Shades {
  proved require @is_counted()
  claim pancake.are_shades_of(result, @model.doses)

  var shades = [F32(0); cell_count]
  for cell in 0..cell_count {
    invariant every done in 0..cell {
      pancake.is_shade_of(shades[done], @model.doses.at(done / side, done % side))
    }

    (x, y) = (cell % side, cell / side)
    place = band.places[y]
    proof band.is_placed(y)
    prove band.has_row_of(@bands[place.band].doses[place.row], @model.doses, y)
    dose = @bands[place.band].doses[place.row][x % strands][x / strands]
    shades[cell] = pancake.shade(F32(dose))
  }

  shades
}

// Whether each core was throttled during the latest step.
pub fn Griddle.throttled(self) -> [Bool; core_count] {
  claim @model.has_throttled(result)

  var is_throttled = [false; core_count]
  for core in 0..core_count {
    invariant every done in 0..core {
      is_throttled[done] == @model.was_throttled(done / cores_across, done % cores_across)
    }

    (x, y) = (core % cores_across, core / cores_across)
    place = band.places[2 * y]
    thresholds = @posts[@latest][place.band].thresholds[place.row / 2]
    proof band.is_posted(@posts[@latest], @model, 2 * y)
    is_throttled[core] = thresholds[x % 2][x / 2] == band.resume
  }

  is_throttled
}

pub fn Griddle.heat_in(self, layer: step.Layer) -> [Warmth; cell_count] {
  claim @model.heat_in(layer).is_listed_in(result)

  spec modelled = @model.heat_in(layer)
  var warmth: [Warmth; cell_count] = [0; cell_count]
  for cell in 0..cell_count {
    invariant every done in 0..cell { warmth[done] == modelled.at(done / side, done % side) }

    (x, y) = (cell % side, cell / side)
    place = band.places[y]
    post = @posts[@latest][place.band]
    row = if layer is :chip { post.chip[place.row] } else { post.batter[place.row] }
    proof band.is_posted(@posts[@latest], @model, y)
    proof level.to_heat_is_exact(vector.at_column(row, x), modelled.at(y, x))
    warmth[cell] = i32(level.to_heat(vector.at_column(row, x)))
  }

  warmth
}

// Each of the ledger's three figures is counted, and none is worked out from the others.
pub fn Griddle.figures(self) -> Figures {
  claim result.has_ledger_of(@model)

  (under, over) = (@heat_in(:chip), @heat_in(:batter))
  var put_in = 0, lost = 0
  for k, part in @bands {
    invariant put_in == @model.put_in.rows_total(0, band.rows_above(k))
    invariant lost == @model.lost.rows_total(0, band.rows_above(k))

    proof band.totals_add_up(part.put_in, 4, @model.put_in, k)
    proof band.totals_add_up(part.lost, 1, @model.lost, k)
    put_in += 4 * part.put_in.sum()
    lost += part.lost.sum()
  }

  proof cells.list_adds_up(@model.chip, under, side)
  proof cells.list_adds_up(@model.batter, over, side)
  Figures {
    trips: @bands.sum(part => part.trips.sum()),
    peak: chip.peak_with(under, level.to_heat(@peak())),
    put_in,
    stored: under.sum(warmth => Int(warmth)) + over.sum(warmth => Int(warmth)),
    lost,
  }
}

fn Griddle.peak(self) -> Level {
  var peak = [level.zero; lanes]
  for part in @bands { peak = vector.larger(peak, part.peak) }
  vector.largest(peak)
}
