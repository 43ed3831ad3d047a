# Notes

## Open questions
- The ticket has Ctrl-C wait for a stalled terminal, but doesn't name other signals. SIGTERM, SIGHUP
  and SIGQUIT still end the command within two seconds, so that `kill` and `timeout` work, even if
  that leaves a stalled terminal on the alternate screen. Should they wait too?

## Rules that must always hold
1. Every task sits on exactly one core. Moving tasks never loses one or makes a second copy.
2. A core that's over its limit does no work until it has cooled.
3. Heat put in equals heat stored plus heat lost.
4. The pancake is browned by the chip's heat alone, and never gets paler.
5. The pancake looks like the picture, and the error that's printed is that pancake's error.
6. A damaged picture is refused with a reason. It never crashes the command.
7. Tens of thousands of heat steps finish in seconds, apart from an animation's pauses.
8. The command's cook gives exactly what `plain_cook` does, on any number of threads.
9. No cell is colder than the room, or hotter than 236 °C.
10. Watching never changes the cook. The report is byte for byte what it is without `--watch`.
11. A frame shows the true state at its step, even in mid-round, for any `--watch` and on any number
    of threads.
12. In every frame, running, queued and stalled add up to 2,048, no throttled core's task is
    running, and heat put in equals heat stored plus heat lost.
13. A core that's off holds no task in any step, adds no heat, and is never throttled.
14. A cook of 4,000 steps or fewer keeps its exact pancake and figures, whatever is done to improve
    longer ones.
15. With all cores on, easing off makes no picture's error more than a point worse, however long the
    cook, and nothing noticeably slower. test/likeness.py has the errors to compare with.
16. One Ctrl-C leaves the terminal as usable as before, even if it's slow.

## Other rules
- Tasks may share a core. The scheduler can't stop a task, so that is how it eases off.
- Spare tasks are shared among the cores that are on and farthest from the pancake's middle, going
  by each one's nearest cell. Those are the corners that are on, if any is. The first of them in
  reading order takes the remainder, and has every task before the first step.
- Switching every core off is refused as a wrong option, even with `--steps 0`.
- `--off` takes only digits, with no sign or blank. Leading zeros and a range like `5-5` are fine.
- The plan for a core that's off is always zero, so it takes no share when tasks are short. The
  batter above it still counts toward the error. After the first 4,000 steps, it only draws tasks to
  the neighbours while it's hot enough to brown.
- At 30,000 steps, detail that's too fine to cook has a mean shade within 0.03 of its picture's, and
  an error at most half a point over an even pancake's.
- A count of one has a singular noun, as in `on 1 core`, `moved 1 time` and `throttled 1 time`.
- A picture of any size is scaled so that its longer side spans the pancake, and is centred on
  white. The pancake is round, so the corners are cut off, and don't count toward the error.
- White is unbrowned batter and black is the darkest brown. Batter can burn past that, which counts
  as error. Only a true-colour terminal draws it darker.
- The picture and the pancake are side by side on a terminal of 130 columns or more. Otherwise the
  pancake is below. A pipe, `NO_COLOR` or a terminal with under 256 colours gets plain characters.
- A made-up picture is a cat, a panda, a smiley, a flower or a fish. Its seed is printed above it.
  Giving both a picture and `--seed` is refused.
- Anything after a PGM picture's last pixel is ignored, even if it never ends. Reading stops at a
  damaged header, or by about twice the length that the picture should have. That much may be held
  in memory, and waited for if it comes through a pipe that stays open.
- The peak temperature is the hottest that any core was after any step, rounded down.
- `--steps` goes from 0 to 10 billion, which keeps the heat ledger and the browning within 64 bits.
  A black picture comes out underdone in under 10,000 steps, and a mid-grey one in under 5,000.
- `--watch N` takes 1 to 10 billion. There's a frame after every Nth step and after the last, and
  then the report. `--steps 0` has no frames.
- A frame's moves are those made for its own step and earlier ones, and not for the next.
- Where the report is in plain characters, so are the frames, and they don't pause. No line ends in
  a space.
- On a colour terminal, each frame replaces the last and stays a tenth of a second. A frame leaves
  out what doesn't fit, and never wraps or scrolls. A window of 80 by 24 has at least the step, two
  maps, the key, Work and Hot.
- An animation has two maps from 66 columns and three from 100, and none in under 32 columns or 21
  rows. A line that's too wide is left out whole, and a short window loses the last lines. A window
  of unknown size counts as 80 by 24.
- In an animation, one, two and three tasks are blue, green and yellow, and a core that's off is
  purple. If any is off, the key says so, and has `9+` for `8` and `more`, to fit under its map.
- An animation is on the terminal's alternate screen, so only the report stays when it ends. Ctrl-C
  prints no report. Ctrl-Z leaves the shell on that screen until the cook is resumed and ends.
- Ctrl-C stops a colour frame or report at the end of a line. The command may end with the last few
  KB of its report still queued for a slow terminal. A Ctrl-C after that goes to the shell, and can
  cut the report short in mid-colour.
- Each frame is written as soon as it's reached, and memory doesn't grow with their number. The cook
  stops at the first frame that can't be written.
- The exit code is 1 for a damaged picture, 2 for a wrong option or a file that can't be read, and
  3 if the output couldn't be written. A closed pipe ends the command quietly, with 141.
