// How heat moves through the chip and the batter. It's counted in whole units, and whatever leaves
// one cell is added to another or to the losses, so rounding can't make or destroy any.
import ./grid { Cell, cell_count, side }
import ./model/cells { Cells }
import ./model/step { Step }

part proofs/heat

// A cell that holds no heat is at room temperature, and each `per_degree` units add 1 °C.
pub const room_celsius = 20
pub const per_degree = 1 << 12

// This goes up to 1,024 degrees, which throttling keeps far out of reach. With that range, a flow
// is worked out in 32-bit vector lanes, with no test for overflow.
pub type Warmth = i32 where 0 <= it < 1024 * per_degree

type Flow = i32 where -1024 * per_degree <= it <= 1024 * per_degree

// The chip's cells come first, and then the batter's, so both layers are one array.
const both_layers = 2 * cell_count

// A conductance is the share of a difference in heat that flows in one step, in 1024ths.
pub const share_bits = 10
pub const along_chip = 20
pub const along_batter = 8
pub const chip_to_batter = 64
pub const chip_to_heat_sink = 8
pub const batter_to_air = 2

// Entry i is the conductance from cell i to the one that's `gap` further on. It's 0 past an edge.
type Links { gap: Size, conductance: [u8; both_layers] }
  claim every i in 0..both_layers - @gap { @conductance[i] == conductance_between(i, i + @gap) }

const eastward = Links.new(1)
const southward = Links.new(side)
const upward = Links.new(cell_count)

pub type Heat {
  cells: [Warmth; both_layers] = [0; both_layers],
  pub readonly put_in: Int = 0,
  pub readonly lost: Int = 0,
}
  // Heat put in equals heat stored plus heat lost, exactly.
  claim @put_in == @cells.sum() + @lost

pub fn Heat.new() -> Heat { Heat {} }

pub fn at_celsius(celsius: Int) -> Int { (celsius - room_celsius) * per_degree }

pub fn to_celsius(heat: Int) -> Int { room_celsius + heat / per_degree }

pub fn Heat.chip(self) -> [Warmth] {
  claim result.size == cell_count

  @cells[..cell_count]
}

// A cell with no batter stays at 0.
pub fn Heat.batter(self) -> [Warmth] {
  claim result.size == cell_count

  @cells[cell_count..]
}

pub fn Heat.stored(self) -> Int {
  claim @put_in == result + @lost

  @cells.sum()
}

pub spec fn Heat.holds(self, chip: Cells, batter: Cells) -> Bool {
  chip.is_listed_in(@cells[..cell_count]) and batter.is_listed_in(@cells[cell_count..])
}

// Adds `power` to the chip's cells, lets heat spread, and takes away what the surroundings draw.
pub fn Heat.step(edit self, power: [i32; cell_count]) {
  claim @put_in == old @put_in + power.sum()
  claim @lost >= old @lost  // No heat comes back in from the surroundings.
  claim every model: Step {
    if (old self).holds(model.chip, model.batter) and model.power.is_listed_in(power) {
      @holds(model.next_chip(), model.next_batter())
    }
  }

  @put_in += warm(edit @cells[..cell_count], power)
  spec warmed = @cells
  prove @put_in == @cells.sum() + @lost

  var flows: [Flow; both_layers] = [0; both_layers]
  conduct(edit @cells, eastward.gap, eastward.conductance, edit flows)
  spec across = @cells
  conduct(edit @cells, southward.gap, southward.conductance, edit flows)
  spec spread = @cells
  conduct(edit @cells, upward.gap, upward.conductance, edit flows)
  spec risen = @cells

  @lost += cool(edit @cells[..cell_count], chip_to_heat_sink)
  prove @put_in == @cells.sum() + @lost
  @lost += cool(edit @cells[cell_count..], batter_to_air)
  prove @put_in == @cells.sum() + @lost

  prove every model: Step {
    if (old self).holds(model.chip, model.batter) and model.power.is_listed_in(power) {
      @holds(model.next_chip(), model.next_batter())
    }
  } by {
    spreads_as_modelled(model.warmed(), model.batter, warmed, across, spread)
    rises_as_modelled(model, spread, risen)
  }
}

// Returns how much was added.
simd fn warm(edit cells: [Warmth], power: [i32]) -> Int {
  require cells.size == cell_count, power.size == cell_count
  claim result == power.sum() and cells.sum() == (old cells).sum() + result
  claim every i in 0..cell_count { cells[i] == (old cells)[i] + power[i] }

  var added = 0
  for i in 0..cell_count {
    cells[i] += power[i]
    added += power[i]
  }

  added
}

// Moves heat between each cell and the one that's `gap` further on. `flows` is scratch space.
simd fn conduct(edit cells: [Warmth], gap: Size, conductance: [u8], edit flows: [Flow]) {
  require cells.size == both_layers, conductance.size == both_layers, flows.size == both_layers
  require gap <= cell_count
  claim cells.sum() == (old cells).sum()
  claim is_conducted(old cells, cells, gap, conductance)

  links = both_layers - gap
  for i in 0..links { flows[i] = share(cells[i] - cells[i + gap], conductance[i]) }

  // Each flow leaves cell i, and arrives `gap` cells later. The invariants count what's on its way.
  for i in 0..gap {
    invariant cells.sum() + flows[..i].sum() == (old cells).sum()

    cells[i] -= flows[i]
  }

  for i in gap..links {
    invariant cells.sum() + flows[..i].sum() - flows[..i - gap].sum() == (old cells).sum()

    cells[i] += flows[i - gap] - flows[i]
  }

  for i in links..both_layers {
    invariant cells.sum() + flows[..links].sum() - flows[..i - gap].sum() == (old cells).sum()

    cells[i] += flows[i - gap]
  }
}

// Returns how much was taken away.
simd fn cool(edit cells: [Warmth], conductance: u8) -> Int {
  require cells.size == cell_count
  claim result >= 0 and cells.sum() == (old cells).sum() - result
  claim every i in 0..cell_count {
    cells[i] == (old cells)[i] - step.share((old cells)[i], conductance)
  }

  var taken = 0
  for i in 0..cell_count {
    loss = share(cells[i], conductance)
    cells[i] -= loss
    taken += loss
  }

  taken
}

// Rounds to the nearest unit.
inline fn share(difference: i32, conductance: u8) -> i32 {
  (difference * i32(conductance) + (1 << (share_bits - 1))) >> share_bits
}

fn Links.new(gap: Size) -> Links {
  var conductance = [u8(0); both_layers]
  for from in 0..both_layers - gap { conductance[from] = conductance_between(from, from + gap) }
  Links { gap, conductance }
}

fn conductance_between(from: Int, to: Int) -> u8 {
  (a, b) = (from % cell_count, to % cell_count)
  if a == b {
    return if grid.has_batter[a] { chip_to_batter } else { 0 }
  }

  is_beside = (a % side - b % side).abs() + (a / side - b / side).abs() == 1
  if not is_beside { return 0 }
  if from < cell_count { return along_chip }
  if grid.has_batter[a] and grid.has_batter[b] { along_batter } else { 0 }
}
