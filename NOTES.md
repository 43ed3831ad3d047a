# Notes

## Rules that must always hold
1. Every task sits on exactly one core. Moving tasks never loses one or makes a second copy, so in
   every frame, running, queued and stalled add up to 2,048.
2. A core that's over its limit does no work until it has cooled, and no frame counts its tasks as
   running.
3. Heat put in equals heat stored plus heat lost, in every frame and in the report.
4. A core that's off holds no task in any step, adds no heat, and is never throttled.
5. No cell is colder than the room, or hotter than 236 °C.
6. The pancake is browned by the chip's heat alone, and never gets paler.
7. The pancake looks like the picture, and the error that's printed is that pancake's error.
8. The command's cook gives exactly what `plain_cook` does, on any number of threads.
9. Watching never changes the cook. For any `--watch` and on any number of threads, a frame shows
   the true state at its step, even in mid-round, and the report is byte for byte the usual one.
10. Tens of thousands of heat steps finish in seconds, apart from an animation's pauses.
11. A damaged picture is refused with a reason. It never crashes the command.
12. One Ctrl-C leaves the terminal as usable as before, even if it's slow. SIGTERM, SIGHUP and
    SIGQUIT end the command within two seconds, even if the screen isn't back by then.

## Other rules
### Options and exit codes
- `--steps` goes from 0 to 10 billion, and `--watch` from 1 to 10 billion.
- `--off` takes only digits, with no sign or blank. Leading zeros and a range like `5-5` are fine.
- Giving both a picture and `--seed` is a wrong option. So is switching every core off, even with
  `--steps 0`.
- The exit code is 1 for a damaged picture, 2 for a wrong option or a file that can't be read, and
  3 if the output couldn't be written. A closed pipe ends the command quietly, with 141.

### Pictures
- A picture of any size is scaled so that its longer side spans the pancake, and is centred on
  white. The pancake is round, so the corners are cut off, and don't count toward the error.
- A made-up picture is a cat, a panda, a smiley, a flower or a fish. Its seed is printed above it.
- In P5, whatever follows the last pixel is ignored, even if it never ends. In P2, that's so only if
  it begins with a blank or a `#`. Anything else is read as part of the last number.
- All that's read of a picture is held in memory, so a comment or a run of blanks is held however
  long it is. The reader needs no more than a whole picture or a damaged header, but may read up to
  about twice that before it stops, and may wait for that much from a pipe that stays open.

### The cook
- The scheduler can't stop a task, so it eases off by piling tasks on a core. Spare tasks are shared
  equally among the cores where they park, and a core's distance from the middle is that of its
  nearest cell. The first of those cores in reading order takes the remainder, and has every task
  before the first step.
- The batter above a core that's off still counts toward the error.
- White is unbrowned batter and black is the darkest brown. Batter can burn past that, which counts
  as error. Only a true-colour terminal draws it darker.
- A black picture comes out underdone in under 10,000 steps, and a mid-grey one in under 5,000.
- At 30,000 steps, detail that's too fine to cook has a mean shade within 0.03 of its picture's, and
  an error at most half a point over an even pancake's.

### The report
- The picture and the pancake are side by side on a terminal of 130 columns or more. Otherwise the
  pancake is below.
- A pipe, `NO_COLOR` or a terminal with under 256 colours gets plain characters, for the frames too.
  No line ends in a space.
- The peak temperature is the hottest that any core was after any step, rounded down.
- A count of one has a singular noun, as in `on 1 core`, `moved 1 time` and `throttled 1 time`.

### Frames
- `--steps 0` has no frames.
- A frame's moves are those made for its own step and earlier ones, and not for the next.
- Each frame is written as soon as it's reached, and plain ones don't pause. The cook stops at the
  first frame that can't be written.
- An animation is on the terminal's alternate screen, where each frame replaces the last and never
  wraps or scrolls. A line that's too wide is left out whole, and a short window loses the last
  lines. A window of unknown size counts as 80 by 24.
- An animation has two maps from 66 columns and three from 100, and none in under 32 columns or 21
  rows.
- If any core is off, the key says so, and has `9+` for `8` and `more`, to fit under its map.

### Signals
- Ctrl-C stops a colour frame or report at the end of a line, and an animation that it stops gets no
  report.
- The command may end with the last few KB of its report still queued for a slow terminal. A Ctrl-C
  after that goes to the shell, and can cut the report short in mid-colour.
- Ctrl-Z leaves the shell on the alternate screen until the animation is resumed and ends.
