// Chips with some cores off, and a frame, for the tests of several modules.
import random { Rng }
import ./block { Block }
import ./frame { Frame }
import ./grid { cell_count }
import ./kitchen
import ./switches { Switches }

// Takes blocks as --off does, with spaces between them.
pub fn off(blocks: Str) -> Switches {
  parsed = blocks.words().map(text => Block.parse(text) else panic("that isn't a block"))
  Switches.turn_off(parsed) else panic("every core is off")
}

pub fn all_on() -> Switches { off("") }

// Up to five blocks, which often reach the chip's edges and corners.
pub fn some_off(edit rng: Rng) -> Switches {
  loop {
    var blocks = List<Block>()
    for _ in 0..=rng.below(5) {
      (columns, rows) = (some_span(edit rng), some_span(edit rng))
      blocks.push(Block.parse("{columns},{rows}") else panic("that isn't a block"))
    }

    if Switches.turn_off(blocks) is some(drawn) { return drawn }
  }
}

fn some_span(edit rng: Rng) -> Text {
  (a, b) = ((rng.below(56) - 11).clamp(1, 32), (rng.below(56) - 11).clamp(1, 32))
  "{min(a, b)}-{max(a, b)}"
}

// Every task is on core 0, and all is cold and pale.
pub fn raw_frame() -> Frame {
  white = [F32(0); cell_count]
  Frame { step: 1200, steps: 30_000, wanted: white, meal: kitchen.cook(white, all_on(), 0) }
}
