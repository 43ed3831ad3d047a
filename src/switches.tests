import random
import ./helpers { all_on, off, some_off }

test "a core that's in several blocks is only counted once" {
  expect all_on().on_count() == 1024 and off("8-11,7-9").on_count() == 1012
  expect off("6-12,8-9 10,4-20 32,15-18 10,4").on_count() == 991
}

test "spare tasks park on the corners that are on, or else as far out as they can" {
  expect all_on().parking == [0, 31, 992, 1023]
  expect off("1,1").parking == [31, 992, 1023]
  expect off("1-32,1 1,32").parking == [1023]
  expect off("1,1 32,1 1,32 32,32").parking == [1, 30, 32, 63, 960, 991, 993, 1022]
  expect off("1-32,1-15 1-32,17-32 1-15,16 17-32,16").parking == [15 * 32 + 15]
}

fn is_bare(core: Core) -> Bool { grid.cells_over(core).all(cell => not grid.has_batter[cell]) }

test "they only park under batter if every bare core is off" (seed: u64) {
  var rng = random.new(seed)
  switches = some_off(edit rng)
  for core in 0..core_count {
    if is_bare(core) and not switches.is_off[core] {
      expect switches.parking.all(place => is_bare(place) and not switches.is_off[place])
    }
  }
}

test "at least one core has to stay on" {
  blocks = each("1-32,1-32", "1-32,2-32 1-31,1 32,1").words().filter_map(text => Block.parse(text))
  expect Switches.turn_off(blocks) is none
}
