// Why `Heat.step`, which keeps both layers in one array, does what the model's step does.
part of heat

// What flows from cell i to the one that's `gap` further on.
spec fn outflow(all: [Int], gap: Int, conductance: [u8], i: Int) -> Int {
  require all.size == both_layers, conductance.size == both_layers, gap >= 0

  if 0 <= i < both_layers - gap { step.share(all[i] - all[i + gap], conductance[i]) } else { 0 }
}

spec fn is_conducted(before: [Int], after: [Int], gap: Int, conductance: [u8]) -> Bool {
  opaque

  require conductance.size == both_layers, gap >= 0

  before.size == both_layers and after.size == both_layers and every i in 0..both_layers {
    after[i]
      == before[i]
        - outflow(before, gap, conductance, i)
        + outflow(before, gap, conductance, i - gap)
  }
}

spec fn has_layers(all: [Int], chip: Cells, batter: Cells) -> Bool {
  all.size == both_layers
    and chip.is_listed_in(all[..cell_count])
    and batter.is_listed_in(all[cell_count..])
}

proof fn spreads_as_modelled(chip: Cells, batter: Cells, start: [Int], middle: [Int], end: [Int]) {
  require has_layers(start, chip, batter)
  require is_conducted(start, middle, 1, eastward.conductance)
  require is_conducted(middle, end, side, southward.conductance)
  claim has_layers(
    end,
    step.down(step.across(chip, :chip), :chip),
    step.down(step.across(batter, :batter), :batter),
  )

  prove has_layers(middle, step.across(chip, :chip), step.across(batter, :batter))
}

proof fn rises_as_modelled(model: Step, before: [Int], after: [Int]) {
  require has_layers(before, model.spread_chip(), model.spread_batter())
  require is_conducted(before, after, cell_count, upward.conductance)
  claim every cell in 0..cell_count {
    after[cell] == before[cell] - model.rising(cell / side, cell % side)
      and after[cell_count + cell]
        == before[cell_count + cell] + model.rising(cell / side, cell % side)
  }
}
