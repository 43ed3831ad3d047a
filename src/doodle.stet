// Makes up a picture from a seed. Its shapes are bold, since diffusion would wipe out thin ones.
import math { tau }
import random { Rng }
import ./grid { cell_count, side }
import ./picture { Shades }

pub type Subject = cat | panda | smiley | flower | fish

pub data Doodle { subject: Subject, shades: Shades }

// The middle is (0, 0), the pancake's radius is 1, and y grows downward.
type Point = (F64, F64)
type Canvas { shades: Shades }

const pale = 0.05
const golden = 0.4
const dark = 0.95

pub fn make_up(seed: u64) -> Doodle {
  var rng = random.new(seed), canvas = Canvas { shades: [F32(pale); cell_count] }
  subject = Subject.all[Int(seed % u64(Subject.all.size))]
  match subject {
    :cat => canvas.cat(edit rng)
    :panda => canvas.panda(edit rng)
    :smiley => canvas.smiley(edit rng)
    :flower => canvas.flower(edit rng)
    :fish => canvas.fish(edit rng)
  }

  Doodle { subject, shades: canvas.shades }
}

fn Canvas.cat(edit self, edit rng: Rng) {
  fur = between(edit rng, 0.65, dark)
  ear = between(edit rng, 0.45, 0.6)
  eye = between(edit rng, 0.15, 0.2)
  gaze = between(edit rng, -0.06, 0.06)
  @oval((0.0, 0.15), 0.72, 0.58, fur)
  for flip in [-1.0, 1.0] {
    @stroke((flip * 0.38, -0.15), (flip * ear, -0.72), 0.28, 0.03, fur)
    @oval((flip * 0.3, 0.02), 0.2, eye, pale)
    @oval((flip * 0.3 + gaze, 0.02), 0.06, eye, fur)
    @oval((flip * 0.13, 0.47), 0.17, 0.12, pale)
    for tip in [0.2, 0.45] {
      @stroke((flip * 0.6, 0.32), (flip * 0.9, tip), 0.04, 0.03, fur)
    }
  }

  @oval((0.0, 0.35), 0.1, 0.08, fur)
}

fn Canvas.panda(edit self, edit rng: Rng) {
  ear = between(edit rng, 0.18, 0.25)
  droop = between(edit rng, 0.05, 0.16)
  @oval((0.0, 0.0), 1.1, 1.1, golden)
  for flip in [-1.0, 1.0] { @oval((flip * 0.52, -0.5), ear, ear, dark) }
  @oval((0.0, 0.1), 0.75, 0.66, pale)
  for flip in [-1.0, 1.0] {
    @stroke((flip * 0.26, -0.06), (flip * 0.36, droop - 0.04), 0.13, 0.16, dark)
  }

  @oval((0.0, 0.3), 0.14, 0.09, dark)
  @smile((0.0, 0.42), between(edit rng, 0.15, 0.26), 0.14, 0.04)
}

fn Canvas.smiley(edit self, edit rng: Rng) {
  apart = between(edit rng, 0.26, 0.36)
  @oval((0.0, 0.0), 1.1, 1.1, between(edit rng, 0.55, 0.75))
  @oval((0.0, 0.0), 0.86, 0.86, 0.15)
  @oval((-apart, -0.26), 0.11, 0.19, dark)
  if rng.chance(0.5) {
    @oval((apart, -0.26), 0.11, 0.19, dark)
  } else {
    @stroke((apart - 0.12, -0.22), (apart + 0.14, -0.26), 0.06, 0.06, dark)
  }

  @smile((0.0, 0.2), between(edit rng, 0.38, 0.52), between(edit rng, 0.22, 0.38), 0.075)
}

fn Canvas.flower(edit self, edit rng: Rng) {
  petals = 5 + rng.below(4)
  turn = rng.float()
  (petal, ground) = if rng.chance(0.5) { (0.7, pale) } else { (pale, 0.7) }
  @oval((0.0, 0.0), 1.1, 1.1, ground)
  for i in 0..petals {
    angle = tau * (turn + F64(i) / F64(petals))
    @stroke((0.0, 0.0), (0.64 * angle.cos(), 0.64 * angle.sin()), 0.02, 1.35 / F64(petals), petal)
  }

  @oval((0.0, 0.0), 0.3, 0.3, golden)
  @oval((0.0, 0.0), 0.19, 0.19, dark)
}

fn Canvas.fish(edit self, edit rng: Rng) {
  facing = if rng.chance(0.5) { 1.0 } else { -1.0 }
  plump = between(edit rng, 0.34, 0.46)
  for tip in [-0.28, 0.48] {
    @stroke((facing * -0.45, 0.1), (facing * -0.75, tip), 0.15, 0.06, 0.6)
  }

  @stroke((facing * 0.15, -0.15), (facing * -0.15, -0.2 - plump), 0.22, 0.05, 0.6)
  @oval((facing * 0.15, 0.1), 0.62, plump, 0.85)
  for x in [-0.2, 0.1] { @oval((facing * x, 0.1), 0.06, 0.75 * plump, 0.25) }
  @oval((facing * 0.47, 0.0), 0.11, 0.11, pale)
  @oval((facing * 0.66, -0.42), 0.07, 0.07, 0.6)
  @oval((facing * 0.5, -0.66), 0.1, 0.1, 0.6)
}

fn between(edit rng: Rng, low: F64, high: F64) -> F64 { low + (high - low) * rng.float() }

// A curve whose ends are `reach` to each side of `middle`, and which sags by `depth`.
fn Canvas.smile(edit self, middle: Point, reach: F64, depth: F64, radius: F64) {
  points = List.filled_by(9, i => {
    along = F64(i - 4) / 4.0
    (middle.0 + reach * along, middle.1 + depth * (1.0 - along * along))
  })

  for i in 1..points.size { @stroke(points[i - 1], points[i], radius, radius, dark) }
}

fn Canvas.oval(edit self, middle: Point, wide: F64, tall: F64, shade: F64) {
  @paint(
    shade,
    (x, y) => (((x - middle.0) / wide).hypot((y - middle.1) / tall) - 1.0) * min(wide, tall),
  )
}

// A line with round ends, whose radius changes evenly along it.
fn Canvas.stroke(edit self, from: Point, to: Point, first: F64, last: F64, shade: F64) {
  (across, down) = (to.0 - from.0, to.1 - from.1)
  @paint(shade, (x, y) => {
    ahead = (x - from.0) * across + (y - from.1) * down
    along = (ahead / (across * across + down * down)).clamp(0.0, 1.0)
    (x - from.0 - along * across).hypot(y - from.1 - along * down) - first - along * (last - first)
  })
}

// `outside` says how far a point is outside the shape. A cell on its edge is partly covered.
fn Canvas.paint(edit self, shade: F64, outside: fn(F64, F64) -> F64) {
  width = 2.0 / F64(side)
  for cell in 0..cell_count {
    (x, y) = ((F64(cell % side) + 0.5) * width - 1.0, (F64(cell / side) + 0.5) * width - 1.0)
    cover = (0.5 - outside(x, y) / width).clamp(0.0, 1.0)
    @shades[cell] += F32(cover) * (F32(shade) - @shades[cell])
  }
}
