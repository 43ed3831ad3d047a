# Pancake Pictures by Scheduler

A toy about thermal scheduling. A pancake lies on a simulated chip of 1,024 cores, and a scheduler
moves 2,048 busy tasks around so that their heat browns a picture into it.

    stet build -o tmp/pancake
    tmp/pancake                        # makes up a picture
    tmp/pancake --seed 1               # makes up the same one each time
    tmp/pancake --seed 1 --steps 3000  # too short a cook, so the cores throttle
    printf 'P2 2 2 9  0 9  6 3' > squares.pgm
    tmp/pancake squares.pgm            # any PGM file (P2 or P5), or - for standard input

It draws the picture and then the pancake, in colour if the terminal has it. The usual 30,000 heat
steps take under a tenth of a second. It uses up to four cores, or fewer if `STET_CORES` says so,
and prints the same on any number. In plain text, `--seed 1` ends like this:

```
The pancake
                      ====================
                 ==============================
              =+================================+=
           ==========================================
         ==+*#####*+========================+*#####*+==
       ==+%@@@@@@@@%#*====================*#%@@@@@@@@%+==
      =+#%@@@%@@@@%@@%+==================+%@@%@@@@%@@@%#+=
     ==+%@@%@@@@@@@@@%*=--::::::::::::--=*%@@@@@@@@@%@@%+==
   ====+%@@%@@@@@@%*=-:..................:-=*%@@@@@@%@@%+====
   =====#%@@@@@%*=:..........................:=*%@@@@@%#=====
  =======+%@@#=:.....:....................:.....:=#@@%+=======
 =========++=-....::........................::....-=++=========
 =========--....::....::::............::::....::....--=========
==========:...::...:=#%@@%+-...::...-+%@@%#=:...::...:==========
=========-...:...:+#@@@%%@@*:..::..:*@@%%@@@#+:...:...-=========
======+=-:.....:*%@@@@@@@@@*:..::..:*@@@@@@@@@%*:.....:-=+======
======+=::....-+%@@%@@%@@%*=...::...=*%@@%@@%@@%+-....::=+======
======+=:.....-+%@@%@@%@@*:...::::...:*@@%@@%@@%+-.....:=+======
======+=::.....:#@@@@@@%*-............-*%@@@@@@#:.....::=+======
 =====+=-:......:-+***+-:..:-+*##*+-:..:-+***+-:......:-=+=====
 =======-:...:............:=%@@@@@@%=:............:...:-=======
  =======-:.........::...::-*@@@@@@*-::...::.........:-=======
   =====+=-:...........:#%+-::-==-::-+%#:...........:-=+=====
   =========::.........:+#@@+-:..:-+@@#+:.........::=========
     ========-::....:....:+%@@%%%%@@%+:....:....::-========
      ==========::....:....:-+****+-:....:....::==========
       ===========--::....................::--===========
         =============---::::::::::::::---=============
           ==========================================
              =+================================+=
                 ==============================
                      ====================

Tasks  2,048 on 1,024 cores, moved 327,209 times
Cores  throttled 14,022 times, and peaked at 233 °C
Heat   534,325,309,440 put in = 3,715,803,476 stored + 530,609,505,964 lost
Error  5.5% RMS, where an evenly browned pancake gets 30.6%
```

The error is the root mean square of the difference in shade, where white to black is 100%.

## How it works
- **The chip** has 32 by 32 cores. Each runs up to 8 tasks, stops above 230 °C, and starts again at
  220 °C. Heat spreads through 64 by 64 cells of chip and a disc of batter above them, and leaks to
  a heat sink and the air. It's counted in whole units, 4,096 of which warm a cell by 1 °C.
- **The batter** browns above 120 °C, at a rate that's the square of the excess.
- **The scheduler** first measures how one task's heat spreads. Then, every 25 steps, it predicts
  the finished pancake, and shifts tasks toward what will be too pale and away from what will be
  too dark. Spare tasks pile up on the four bare corners, where most throttling happens.

src/kitchen.stet has the loop that ties these together, in two versions. `plain_cook` and the
modules in src/ say what a cook is, so read and change those first. The command runs `cook`, which
gets the same answer to the last bit from src/fast/:
- **Floats do the whole-number arithmetic** (level.stet), 16 cells at a time, and a step is two
  sweeps down the rows (sweep.stet).
- **Four threads each cook a band of rows** (band.stet, griddle.stet). A band also works out the
  rows around it, so they only meet twice in a round, and once more to revise the plan.
- **The scheduler runs on those threads too** (planner.stet), with its sums in the same order.

## Speed
Six cooks of 90,000 steps took from 1.0 to 1.6 s on four shared cores with AVX-512, depending on how
busy the host was, and peaked at 2.8 MB. The plain version took 7.8 to 8.9 s on one core, and peaked
at 1.7 MB, since it needs no runtime for threads. With only AVX2 the fast one takes 1.4 times as
long, and on one core about twice as long. It relies on fused multiply-adds, so expect it to be slow
on an x86 processor from before AVX2.

## What's proved
Of the code that the command runs:
- Every task sits on exactly one core, and is counted there once. A cook ends with all 2,048.
- No input can crash the PGM reader. That it reads the right pixels, and scaling them, are only
  tested.

Of the plain version, which the command's cook is only tested to match:
- Migration gives each core just the number of tasks that it was dealt.
- In each step, a core that's over its limit runs no task, and nor does one that has yet to cool.
  Every other core runs all the tasks that it has room for. Only running tasks add heat.
- Heat put in equals heat stored plus heat lost, exactly.
- A step of cooking never takes away any of a cell's browning.

## What's only tested
- The fast cook gives exactly the plain one's pancake, figures and placement of tasks. That's tried
  on whole cooks and on each part, and the scripts in test/ and slow/ try it on real threads.
- In the fast cook, heat put in equals heat stored plus heat lost. Each of the three is counted.
- Heat spreads as it does in a plain floating-point model, and the forecast matches the chip.
- The browning curve, the scaling of pictures, the made-up pictures and the drawing.
- The pancake looks like its picture, the printed error matches the pancake that's drawn, and a
  cook takes seconds at most. The scripts in test/ check these on the built program.

It's checked at run time, in every round, that each core has the tasks that it was dealt, and that
no cell is colder than the room or hotter than 236 °C.
