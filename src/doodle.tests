import ./pancake

test "every seed gives a picture that's in range and has contrast" (seed: u64) {
  shades = make_up(seed).shades
  expect shades.all(shade => 0.0 <= shade <= 1.0)
  expect pancake.even_error(shades) > 0.2
}

test "a seed repeats its picture, and other seeds give other pictures" {
  doodles = List.filled_by(16, seed => make_up(u64(seed)))
  expect doodles[3] == make_up(3)
  for i, doodle in doodles { expect not doodles[..i].has(doodle) }
  for subject in Subject.all { expect doodles.any(doodle => doodle.subject == subject) }
}
