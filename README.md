# Pancake Pictures by Scheduler

A toy about thermal scheduling. A pancake lies on a simulated chip of 1,024 cores, and a scheduler
moves 2,048 busy tasks around so that their heat browns a picture into it.

    stet build -o tmp/pancake
    tmp/pancake                        # makes up a picture
    tmp/pancake --seed 1               # makes up the same one each time
    tmp/pancake --seed 1 --steps 3000  # too short a cook, so the cores throttle
    printf 'P2 2 2 9  0 9  6 3' > squares.pgm
    tmp/pancake squares.pgm            # any PGM file (P2 or P5), or - for standard input

It draws the picture and then the pancake, in colour if the terminal has it. The usual 30,000 heat
steps take under a tenth of a second. It uses up to four cores, or fewer if `STET_CORES` says so,
and prints the same on any number. In plain text, `--seed 1` ends like this:

```
The pancake
                      ====================
                 ==============================
              =+================================+=
           ==========================================
         ==+*#####*+========================+*#####*+==
       ==+%@@@@@@@@%#*====================*#%@@@@@@@@%+==
      =+#%@@@%@@@@%@@%+==================+%@@%@@@@%@@@%#+=
     ==+%@@%@@@@@@@@@%*=--::::::::::::--=*%@@@@@@@@@%@@%+==
   ====+%@@%@@@@@@%*=-:..................:-=*%@@@@@@%@@%+====
   =====#%@@@@@%*=:..........................:=*%@@@@@%#=====
  =======+%@@#=:.....:....................:.....:=#@@%+=======
 =========++=-....::........................::....-=++=========
 =========--....::....::::............::::....::....--=========
==========:...::...:=#%@@%+-...::...-+%@@%#=:...::...:==========
=========-...:...:+#@@@%%@@*:..::..:*@@%%@@@#+:...:...-=========
======+=-:.....:*%@@@@@@@@@*:..::..:*@@@@@@@@@%*:.....:-=+======
======+=::....-+%@@%@@%@@%*=...::...=*%@@%@@%@@%+-....::=+======
======+=:.....-+%@@%@@%@@*:...::::...:*@@%@@%@@%+-.....:=+======
======+=::.....:#@@@@@@%*-............-*%@@@@@@#:.....::=+======
 =====+=-:......:-+***+-:..:-+*##*+-:..:-+***+-:......:-=+=====
 =======-:...:............:=%@@@@@@%=:............:...:-=======
  =======-:.........::...::-*@@@@@@*-::...::.........:-=======
   =====+=-:...........:#%+-::-==-::-+%#:...........:-=+=====
   =========::.........:+#@@+-:..:-+@@#+:.........::=========
     ========-::....:....:+%@@%%%%@@%+:....:....::-========
      ==========::....:....:-+****+-:....:....::==========
       ===========--::....................::--===========
         =============---::::::::::::::---=============
           ==========================================
              =+================================+=
                 ==============================
                      ====================

Tasks  2,048 on 1,024 cores, moved 327,209 times
Cores  throttled 14,022 times, and peaked at 233 °C
Heat   534,325,309,440 put in = 3,715,803,476 stored + 530,609,505,964 lost
Error  5.5% RMS, where an evenly browned pancake gets 30.6%
```

The error is the root mean square of the difference in shade, where white to black is 100%.

## How it works
- **The chip** has 32 by 32 cores. Each runs up to 8 tasks, stops above 230 °C, and starts again at
  220 °C. Heat spreads through 64 by 64 cells of chip and a disc of batter above them, and leaks to
  a heat sink and the air. It's counted in whole units, 4,096 of which warm a cell by 1 °C.
- **The batter** browns above 120 °C, at a rate that's the square of the excess.
- **The scheduler** first measures how one task's heat spreads. Then, every 25 steps, it predicts
  the finished pancake, and shifts tasks toward what will be too pale and away from what will be
  too dark. Spare tasks pile up on the four bare corners, where most throttling happens.

src/kitchen.stet has the loop that ties these together, in two versions. `plain_cook` and the
modules in src/ say what a cook is, so read and change those first. The command runs `cook`, which
gets the same answer to the last bit from src/fast/:
- **Floats do the whole-number arithmetic** (level.stet), 16 cells at a time, and a step is two
  sweeps down the rows (sweep.stet).
- **Four threads each cook a band of rows** (band.stet, griddle.stet). A band also works out the
  rows around it, so they only meet twice in a round, and once more to revise the plan.
- **The scheduler runs on those threads too** (planner.stet), with its sums in the same order.

src/model/ says what a step does in exact arithmetic. Only proofs use it: the rules are proved of
the model, and both versions are proved to follow it. So a change to the physics goes in all three.
`stet doc FILE --code` prints a file without its proofs.

## Speed
Six cooks of 90,000 steps took from 1.0 to 1.6 s on four shared cores with AVX-512, depending on how
busy the host was, and peaked at 2.8 MB. The plain version took 7.8 to 8.9 s on one core, and peaked
at 1.7 MB, since it needs no runtime for threads. With only AVX2 the fast one takes 1.4 times as
long, and on one core about twice as long. It relies on fused multiply-adds, so expect it to be slow
on an x86 processor from before AVX2.

## What's proved
These hold for the cook that the command runs, with any picture and any `--steps`. They hold for
the plain cook too.
- **Tasks.** Every task sits on exactly one core, and is counted there once. The tasks that are
  dealt in a round add up to 2,048, and those are what the chip runs. When the round ends, each core
  has just the tasks that it was dealt. (The fast cook moves them while the round is cooking.)
- **Throttling.** A core that's over 230 °C does no work until it's down to 220 °C. Every other core
  runs all the tasks that it has room for, and only running tasks add heat.
- **Heat** put in equals heat stored plus heat lost, exactly. Each of the three is counted, and none
  is worked out from the others.
- **Temperature.** No cell is ever colder than the room, or hotter than 236 °C.
- **Browning.** In each step, a cell browns by the square of how far its own batter is above 120 °C,
  rounded down to 16ths of a degree, and by nothing else. So it never gets paler, and cooler batter
  doesn't brown.
- **Exactness.** The fast cook's floats give just the heat and the browning that whole numbers
  would. The totals fit in 64 bits, even after 10 billion steps with every core flat out.

No input can crash the code that reads a PGM picture and scales it, short of using up the memory.

Where the proofs stop:
- They're about the meal that a cook returns. That it does return, and doesn't panic or hang, is
  only tested, and so is printing it.
- They hold for any plan, so they don't say that the scheduler's is a good one.
- They share some definitions with the code, so they wouldn't catch a mistake in those: the
  conductances, a task's heat, the pancake's outline, and how much browning makes each shade.
- The prover can't show that a float's rounding is exact. So the compiler tries every whole number
  up to 2^24, and every heat that a cell can have, and the proofs build on what it finds
  (src/fast/exact.stet).
- They treat the four threads as if they took turns, which Stet guarantees gives the same result.

## What's only tested
- The fast cook makes the plain one's plans and moves the same tasks, and so gives exactly the same
  meal. That's tried on whole cooks and on each part, and the scripts in test/ and slow/ try it on
  real threads.
- The counts of moves and of throttlings, and the peak temperature that's printed.
- Heat spreads as it does in a plain floating-point model, and the forecast matches the chip.
- The PGM reader gets the right pixels, with or without a copy and however the file arrives. It
  refuses a damaged picture, and stops reading soon after it has its answer.
- The scaling of pictures, the made-up pictures and the drawing, where a darker shade never looks
  paler in true colour or in 256 colours.
- The pancake looks like its picture, and the printed error matches the pancake that's drawn. The
  scripts in test/ check these on the built program.
- The usual cook takes under a second. Only `stet test --thorough --scripts` checks that, since it
  optimizes the program.
