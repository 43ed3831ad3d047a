# Pancake Pictures by Scheduler

This command is a toy for people who are curious about thermal scheduling. A pancake lies on a
simulated chip of 1,024 cores, and a scheduler moves 2,048 busy tasks around the chip so that their
heat browns a picture into the pancake.

## Cooking a pancake
Build the command, and then have it make up a picture and cook it:

    stet build -o tmp/pancake
    tmp/pancake --seed 1

It draws the picture and then the pancake, in colour if the terminal has it. A pipe gets plain text,
so `tmp/pancake --seed 1 | tail -n 38` shows the end of the report like this:

```
The pancake
                      ====================
                 ==============================
              =+================================+=
           ==========================================
         ==+*#####++========================++#####*+==
       ==+%@@@@@@@@%#+====================+#%@@@@@@@@%+==
      ==*%@@@%@@@@%@@%+==================+%@@%@@@@%@@@%*==
     ==+%@@%@@@@@@@@@%*=--::::::::::::--=*%@@@@@@@@@%@@%+==
   ====+%@@%@@%@@%#*=-:..................:-=*#%@@%@@%@@%+====
   =====#%@@@%@%+-............................-+%@%@@@%#=====
  =======+#@@#=:................................:=#@@#+=======
 =========+==:....::........................::....:==+=========
 =========-:....::....::::............::::....::....:-=========
=========-:...:....:=*%@@#=-...::...-=#@@%*=:....:...:-=========
========-:.......:+#%@%%%@@*:..::..:*@@%%%@%#+:.......:-========
======+=-:.....:+%@@@@@@%@@*:......:*@@%@@@@@@%+:.....:-=+======
======+=::....:+%@@%@@%@@%*-...::...-*%@@%@@%@@%+:....::=+======
======+=:.....-+%@@%@@%%@*:...::::...:*@%%@@%@@%+-.....:=+======
======+=:......:*@@@@@@%+-............-+%@@@@@@*:......:=+======
 =====+=::......:-+***+-:..:-=****=-:..:-+***+-:......::=+=====
 =======-:...:............:=#@@%%@@#=:............:...:-=======
  =======-:.........::...::-*%%@@%%*-::...::.........:-=======
   =======-:...........:#%=-.:-==-:.-=%#:...........:-=======
   =========::.........:=#@%+-:..:-+%@#=:.........::=========
     ========-::....:....:+#@@%%%%@@#+:....:....::-========
      ==========::.........:-=****=-:.........::==========
       ===========--::....................::--===========
         =============---::::::::::::::---=============
           ==========================================
              =+================================+=
                 ==============================
                      ====================

Tasks  2,048 on 1,024 cores, moved 328,716 times
Cores  throttled 14,022 times, and peaked at 232 °C
Heat   533,213,650,944 put in = 3,572,748,276 stored + 529,640,902,668 lost
Error  5.3% RMS, where an evenly browned pancake gets 30.6%
```

The error is the root mean square of the difference in shade, where white to black is 100%.

The same seed always makes up the same picture, and without `--seed` one is chosen at random. To
cook a picture of your own, name a greyscale PGM file (P2 or P5), or give `-` for standard input:

    printf 'P2 2 2 9  0 9  6 3' > squares.pgm
    tmp/pancake squares.pgm

A cook usually lasts 30,000 heat steps, which take about a tenth of a second. `--steps` sets another
length. For example, `--steps 3000` is too short a cook, so the chip's cores throttle.

## Watching
`--watch N` shows a frame after every Nth step and after the last, and then the usual report. On a
colour terminal, `tmp/pancake --seed 1 --watch 100` plays the frames as an animation, and only the
report stays when it ends. To read a frame at leisure, send the output through a pipe.
`tmp/pancake --seed 1 --watch 20010 | head -n 40` prints this:

```
Step 20,010 of 30,000
Tasks                             Heat                              Pancake
X.......1111112211111111.......X  @=...::-=+************+=-::...=@             ----------
......112121122222211212.1......  =:..:-=+****************+=-:..:=          ----------------
......23222222222222222232......  ...:-=********************=-:...         ------------------
...11212122122222222122121311...  ..:-+**********************+-:..       ----------------------
..1122222212222222222122222211..  .:-+************************+-:.      --+++=------------=+++--
..1223222321112112121222222121..  :-=**************************=-:     -=*****=----------=*****=-
.121221222212222122213222222121.  :=+***************************=:     -+******----------******+-
.121222122221211112122221222221.  -+**********++++++++**********+-    --*******=:::..:::=*******--
12212222231111222212.13222221221  =**********++++++++++**********+   ---*****+-..........-+*****---
.22122122.122112211221.22112122.  +********++++++++++++++********+   ---+***-..............-***+---
12111232122222211222222113211121  +*******++++++++++++++++*******+   ----**:................:**----
2121222.1112222222222111.2221212  *******++++++++++++++++++*******  ------:..................:------
12122212211211121111211221222121  ******++++++++++++++++++++******  -----:.....:........:.....:-----
12222221112232111123321112222221  *****+++++**#*++++*##*+++++*****  -----.....=**-....-**=.....-----
21222111.22122122.22122.11122212  ****+++++*****++++*****+++++****  ----:....=***+....+***=....:----
2112212.2222221111222222.2122112  ****++++******++++******++++****  ----:...+****+....+****+...:----
21121212222122111122122221212212  ****+++*******++++*******+++****  ----:..-*****-....-*****-..:----
22222212222121122112122221222222  ****+++******++++++******+++****  ----...-****+......+****-...----
1122111122222.2..112322212112211  ****++++*****++++++*****++++****  ----:..:+***-......-***+:..:----
22221221122111122111122112212112  ****+++++***++****++***+++++****  ----:...:==-..-==-..-==:...:----
211212222..1122222222..222222112  ****+++++++++******++++++++*****  ----:........:****:........:----
121221122221.133231.112221222121  +****+++++++++#**#+++++++++****+   ----........:+**+:........----
12222222221132.22.23112222222221  +*****++++++**+**+**+++++++****+   ----:.....:+-.::.-+:.....:----
122122111121221..122121111221221  =*****++++++***++***++++++*****+   -----:.....=*-..-*=.....:-----
112122211122.323223.221112221211  -+*****++++++******++++++*****+-    -----:.....=****=.....:-----
.112121221221122221122122121211.  :=+*****++++++****++++++*****+=:     -----:.....-==-.....:-----
..1221222212221..1222122222121..  :-=*******++++++++++++*******=-:     ------:............:------
..1122221222111111112222221211..  .:-+********++++++++********+-:.      -------:::....:::-------
....122212121222222121222221....  ..:-+**********************+-:..       ----------------------
....111212121222222121212211....  ...:-=+******************+=-:...         ------------------
......11222122211222122211......  =:..:-=+****************+=-:..:=          ----------------
X.....11112122111122121111.....+  @=...::-=+************+=-::...=@             ----------
Work   1,461 running + 140 queued + 447 stalled
Hot    3 throttled, 0 under batter
Tasks  2,048 on 1,024 cores, moved 217,727 times
Cores  throttled 9,344 times, and peaked at 232 °C
Heat   351,951,286,272 put in = 3,512,045,435 stored + 348,439,240,837 lost
Error  16.9% RMS, where an evenly browned pancake gets 30.6%
```

Each map has a character for each core, and lies as the picture does.

| Map | What it shows | How to read it |
|-|-|-|
| Tasks | Each core during the step | `o` is off, and `X` is throttled, whatever it holds. Otherwise `.` is no tasks, `1` to `8` is that many, and `+` is more. |
| Heat | Its hottest cell after the step | `.:-=+*#%@` are bands of 25 °C, from under 45 °C to 220 °C or more. |
| Pancake | The mean shade of its batter so far | `.` is pale, `@` is dark, and a space has no batter. |

**Work** counts the tasks that ran in the step, those queued beyond a working core's eight, and
those stalled on a throttled core. **Hot** counts the `X` cores, and those of them with batter over
any cell. The last four lines are the report's, as they stand after the step. Here the spare tasks
are parked on the four bare corners, and three of those are throttled, which does the pancake no
harm.

An animation shows each frame for a tenth of a second, and its maps have a key. In Tasks, one, two
and three tasks are blue, green and yellow, a throttled core is red, and one that's off is purple. A
window of 100 by 25 has room for all three maps and the figures, and one of 80 by 24 leaves out
Pancake and the error.

Ctrl-C stops an animation or a colour report, and puts the screen, the colours and the cursor back.
On a slow or stalled terminal, it waits for that as long as it takes. **A second Ctrl-C ends the
command at once,** and Ctrl-\ or `kill` within two seconds, even if the screen isn't back yet. To
get it back, type `printf '\033[0m\033[?25h\033[?1049l'`, or `reset`.

## Switching cores off
`--off COLUMNS,ROWS` switches cores off for the whole cook. Each part is a number from 1 to 32, or a
range that includes both ends, counting from the top left of the maps. So `--off 5,2` is the fifth
core of the second row. The option may be repeated, and blocks may overlap, but one core has to stay
on. `tmp/pancake --seed 1 --off 8-11,7-9 --watch 30000 | head -n 14` prints this:

```
Step 30,000 of 30,000
Tasks                             Heat                              Pancake
+......1.11121211211121.1......X  @=...::==+*****+******+==::...=@             ==========
........212222222122222211......  =:..:-=+****************+=-:..:=          ================
....11222122212222212122221.....  ...:=+********************+-::..         =================+
...11222212122212212222222211..1  ..:=+**********************+=:..       =====+================
...12122322211212112221222121...  .:-+****#*******************+-:.      =+*##+============+##*+=
...212232222221121212222222121..  :-=**************************+-:     =+%@@%%*==========*@@@@%+=
..21222oooo221222212122222222211  :=***#*=--=*******************=-     =#%%....=========+%%@@%@#=
.121232oooo2321111222211222222..  -+**##*-::-+**+++++***********+-    ==@%%....=--:::::-+@@@@@@%==
.322322oooo112221221113212221221  =***##*==-=++++++++++**********+   ===%%@....:........:-#@@@@%===
1222222332222211122112.232122211  +********++++++++++++++*#******+   ===#@%%=::............=%%@#===
12222221121121222222222112311222  +*******+*++++++++++++++**#*****   ===+%%:................-%%+===
12221221322122211221222212111111  *******+***++++++++++++*+*******  =====+-..::...........:..-+=====
```

Those twelve cores get no tasks, and the Tasks line says `2,048 on 1,012 cores`. Heat still spreads
through them, but too little to brown the batter above, and the scheduler eases off where their
neighbours would scorch. So the panda's ear has a pale hole, and the error goes from 5.3% to
12.6%. The hole is a little wider in a longer, cooler cook: the error is 13.6% at 300,000 steps, and
14.3% at 3 million.

**If every bare core is off, spare tasks burn the batter.** They stay on the cores that are on and
farthest from the middle, which then have batter over them. A white picture with the outer four rows
and columns off gets 4.4%, and far more in a longer cook.

## Limits
**Very long cooks come out worse.** An even grey's error is 0.5% at 30,000 steps, 1.5% at 10 million
and 3.1% at 100 million.

**Detail that's too fine to cook only comes out about the right tone.** A dither with one black
pixel in four gets a mean shade of 0.25. The picture is still drawn unblurred and the error is
measured against it, so that scores 43.1%, where an even pancake gets 43.3%.

**A P5 picture's header ends with one blank,** and CR LF counts as one. Every byte after that is a
pixel, even a `#` or another line end, so a comment line or an empty line there is cooked with no
warning. If a header ends in a lone CR, its first pixel can't begin with the byte 10, which is LF.

## How it works
- **The chip** has 32 by 32 cores. Each runs up to 8 tasks, stops above 230 °C, and starts again at
  220 °C. Heat spreads through 64 by 64 cells of chip and a disc of batter above them, and leaks to
  a heat sink and the air. It's counted in whole units, 4,096 of which warm a cell by 1 °C.
- **The batter** browns above 120 °C, at a rate that's the square of the excess.
- **The scheduler** first measures how one task's heat spreads. Then, every 25 steps, it predicts
  the finished pancake, and shifts tasks toward what will be too pale and away from what will be
  too dark. After the first 4,000 steps, cold batter stops asking for heat if its core is off, or is
  scorching the other batter above it. Spare tasks pile up on the four bare corners, where most
  throttling happens. If any of those is off, they go to the cores that are on and farthest from the
  middle.

src/kitchen.stet has the loop that ties these together, in two versions. `plain_cook_until` and the
modules in src/ say what a cook is, so read and change those first. The command runs a `Kitchen`,
which can stop after any step for a frame, and gets the same answer to the last bit from src/fast/:
- **Floats do the whole-number arithmetic** (level.stet), 16 cells at a time, and a step is two
  sweeps down the rows (sweep.stet).
- **Four threads each cook a band of rows** (band.stet, griddle.stet). A band also works out the
  rows around it, so they only meet twice in a round, and once more to revise the plan.
- **The scheduler runs on those threads too** (planner.stet), with its sums in the same order.

src/model/ says what a step does in exact arithmetic. Only proofs use it: the rules are proved of
the model, and both versions are proved to follow it. So a change to the physics goes in all three.
`stet doc FILE --code` prints a file without its proofs.

src/serve.stet takes a cook to its frames and then to the report, and src/output.stet writes them
and puts the terminal back after a signal.

## Speed
The command runs on up to four of your computer's processors, or on fewer if `STET_CORES` says so,
and prints the same on any number.

Six cooks of 90,000 steps took from 1.0 to 1.6 s on four shared processors with AVX-512, depending
on how busy the host was, and peaked at 2.8 MB. The plain version took 7.8 to 8.9 s on one
processor, and peaked at 1.7 MB, since it needs no runtime for threads. With only AVX2 the fast one
takes 1.4 times as long, and on one processor about twice as long. It relies on fused multiply-adds,
so expect it to be slow on an x86 processor from before AVX2.

In plain text, the usual cook takes about 0.1 s with `--watch 100`, and 6 s with `--watch 1`.

## What's proved
These hold for the cook that the command runs, with any picture, any `--steps` and any cores off.
They hold for the plain cook too.
- **Tasks.** Each of the 2,048 tasks sits on exactly one core, and is counted there once. In every
  step, the chip is given all 2,048. Whenever the cook stops, each core holds just as many as it was
  given in the last step.
- **Throttling.** A core that's over 230 °C does no work until it's down to 220 °C. Every other core
  runs its tasks, up to eight, and only running tasks add heat.
- **Cores that are off.** Such a core holds no task at the start or in any step, adds no heat, and
  is never throttled. Which cores an `--off` names is only tested.
- **Heat** put in equals heat stored plus heat lost, exactly. Each figure is the true total: what
  the cores added, what the cells hold, and what the heat sink and the air took.
- **Temperature.** No cell is ever colder than the room, or hotter than 236 °C.
- **Browning.** In each step, a cell browns by the square of how far its own batter is above 120 °C,
  rounded down to 16ths of a degree, and by nothing else. So it never gets paler, and cooler batter
  doesn't brown.
- **Exactness.** With the same tasks on the same cores, the fast cook's floats give just the heat
  and the browning that whole numbers would. The totals of both fit in 64 bits, even after 10
  billion steps with every core flat out.
- **Frames.** All of that holds after any step at which the cook stops for a frame. The tasks,
  throttled cores, heat and shades that it hands over are all from that same step. The count behind
  the Work line takes each task once, and never calls a throttled core's tasks running or queued.

No input can crash the code that reads a PGM picture and scales it, short of using up the memory.

Where the proofs stop:
- They're about the result that a cook hands over, at its end or for a frame. It's only tested that
  the cook gets your picture and options, that it runs all its steps and doesn't panic or hang, and
  that the report and the frames, with their Work line, show that result.
- They hold wherever the scheduler puts the tasks, so they don't say that it chooses well.
- They share some definitions with the code, so they wouldn't catch a mistake in those: how readily
  heat flows, a task's heat, the pancake's outline, the temperature at which browning starts, and
  how much browning makes each shade.
- The prover can't show that a float's rounding is exact. So the compiler tries every whole number
  up to 2^24, and every heat that a cell can have, and the proofs build on what it finds
  (src/fast/exact.stet).
- They treat the four threads as if they took turns, which Stet guarantees gives the same result.

## What's only tested
Tests check the rest, and nothing proves it. `stet test --thorough --scripts` runs them, apart from
the two long scripts in slow/.
- The fast cook makes the plain one's plans and moves the same tasks, and so gives exactly the same
  meal. That's tried on whole cooks and on each part, and the scripts in test/ and slow/ try it on
  real threads.
- Stopping for frames doesn't change the plans, so the report is the same with `--watch`, and a
  step's frame is the same for any N and on any number of threads.
- The right steps get frames, and a frame has the right maps, colours and Hot line. An animation
  keeps time and fits its window. Ctrl-C puts the terminal back, even if it's slow or stalls.
- `--off` switches off the cores that it names, and the report counts those that are on. The plan
  for a core that's off is zero, and spare tasks park on the farthest cores that are on.
- A watched cook stops when its output can't be written, and its memory doesn't grow.
- The report has the right counts of moves and of throttlings, and the right peak temperature.
- Heat spreads as it does in a plain floating-point model, and the forecast matches the chip.
- The PGM reader gets the right pixels, with or without a copy and however the file arrives. It
  refuses a damaged picture, and stops reading soon after it has its answer.
- Pictures are scaled, made up and drawn correctly. A darker shade never looks paler, in true colour
  or in 256 colours.
- The pancake looks like its picture, and the printed error matches the pancake that's drawn. The
  scripts in test/ check these on the built program.
- The batter around cores that are off doesn't burn, a dither keeps its tone, and easing off costs
  at most a point of error. The usual cook takes under a second. Only `stet test --thorough
  --scripts` checks these, since it optimizes the program.
