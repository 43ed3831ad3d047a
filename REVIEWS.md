# Reviews

Mended since these reviews: Ctrl-C on a slow terminal, CR LF in a P5 header, the burning around
cores that are off, and the tone of very fine detail.

## 2027-01-07, a second review, of c336307
I found no new bug. The code is the same as in the review below, so its Ctrl-C bug and its six
questions are still open.

### For the owner to decide
I saw each of these. An owner could fairly accept them, so they aren't counted as bugs.
- **On a colour terminal, README.md's examples of frames vanish before they can be read.**
  `--seed 1 --off 8-11,7-9 --watch 30000` shows its one frame for a tenth of a second, and only the
  report stays. Any animation's last frame goes the same way. A pipe or `NO_COLOR` keeps the frames.
- **The warning about very fine detail holds for two-cell detail too, if it straddles the cores.** A
  64 by 64 chessboard with squares of 2 pixels gets 25.0%. Moved one pixel across and down, it gets
  53.3%, where an even pancake gets 50%. Stripes that are 2 pixels wide and straddle them get 52.4%.
- **README.md's own picture is refused if another follows it.** `cat squares.pgm squares.pgm |
  pancake -` exits with 1, since the file has no final newline and its last pixel reads as `3P2`.
  NOTES.md says that anything after the last pixel is ignored, but in P2 a blank has to come first.
- **A P2 file that's cut inside its last number is cooked with no warning.** If
  `P2 2 2 255 255 255 255 255` loses its last byte, a white quarter turns nearly black. Only
  requiring a final blank would catch that, and it would refuse README.md's picture.
- **A comment is held in memory however long it is.** `P2 2 2 9 0 #` and then 1 GB of zeros took
  980 MB to refuse, though NOTES.md says that reading stops by about twice the picture's length.
  I know of no real file like that.

### What I tried
- **Likeness.** 32 built pictures (even greys, gradients, halves, a dot, a ring, a line, stripes and
  chessboards), each at seven lengths from 3,000 to 500,000 steps. 1,000 drawn seeds of up to 64
  bits got from 4.6% to 7.6%. README.md's three printed examples are exact.
- **Long cooks.** `--seed 1` gets 6.9% at 80 million steps. Two cooks of 10 billion steps browned at
  about the right pace for their first 100 million, which is as far as I ran them.
- **Cores off.** Blocks of up to 10 by 10 off at all four corners never browned a white picture, in
  up to a million steps. Also a row off, half the chip off, and all but a row or the corners.
- **Other builds.** Without `--off`, 300 drawn cooks printed just what the build from before that
  option does. Whole cooks took within 2% of its time, and `--steps 0` took 0.1 ms more. The release
  build printed the same as `stet build`'s on 300 cooks, most with cores off.
- **A busy or limited machine.** Beside 16 busy processes the usual cook takes 0.8 s, or 6 s under
  `nice`. Also four threads on one core, odd values of `STET_CORES`, and low limits on the stack,
  memory, open files and file size. The runtime refuses a few of those, with a reason.
- **Terminals.** A non-blocking one, Ctrl-S, typing during an animation, floods of stop, continue
  and resize signals, ignored signals, a shell loop, `timeout`, and the report at 40 to 300 columns.
  300 Ctrl-Cs at drawn moments all put a fast terminal back. Memory didn't grow in 8 minutes of
  frames, plain or in colour.
- **Input.** Odd file names, a typed picture, closed input, huge numbers, and a single column of 30
  million pixels (1.3 s).

## 2027-01-07, of 49a81dd
One minor bug, in the animation. I found no wrong figure, wrong map or panic.

### Bug: on a slow terminal, Ctrl-C leaves the shell on the alternate screen with no cursor
**Input.** Run `--seed 1 --watch 100` on a colour terminal that's slow or stalls, as over a poor SSH
link, and press Ctrl-C once. A frame is about 40 KB in a window of 100 by 25. After `stet build`,
this shows it:

```python
import os, pty, time
child, terminal = pty.fork()
if child == 0:
    os.execve("tmp/main", "main --seed 1 --watch 100".split(), {"TERM": "xterm-256color"})
time.sleep(2); os.write(terminal, b"\x03"); time.sleep(3)  # Nothing is read meanwhile.
output = b""
try:
    while piece := os.read(terminal, 65536): output += piece
except OSError: pass
print("screen back:", b"\x1b[?1049l" in output)
print("cursor back:", output.rfind(b"\x1b[?25h") > output.rfind(b"\x1b[?25l"))
```

**Right answer.** Both are `True`. NOTES.md says "Ctrl-C leaves the terminal as usable as before."

**What it did.** Both are `False`. The command died in mid-frame, and never left the alternate
screen or showed the cursor again. A terminal that reads steadily but slowly gets this too. These
are the runs, out of 12, that stayed on the alternate screen:

| The terminal reads | One Ctrl-C | Two, 0.3 s apart |
|-|-|-|
| 4 KB/s | 9 | 12 |
| 11.5 KB/s | 3 | 11 |
| 30 KB/s | 0 | 8 |
| 125 KB/s | 0 | 0 |

### For the owner to decide
NOTES.md or README.md names each of these, so they aren't counted as bugs. I saw them all.
- **A P5 header that ends in CR LF, or in a comment line, cooks the wrong picture with no warning.**
  `printf 'P5\r\n2 2\r\n255\r\n\xff\xff\xff\xff'` is all white, but its top left quarter is drawn
  nearly black. The error is measured against that misreading, so it looks good, at 4.4%.
- **With cores off, a longer cook burns the pancake.** `--seed 1 --off 8-11,7-9` gets 17.0% at
  30,000 steps and 69.5% at 3 million, where an even pancake gets 30.6%. One core is enough: a black
  picture with `--off 16,16` gets 14.2% at 3 million steps, against 1.3% with all on.
- **With every bare core off, spare tasks burn the batter.** A white picture with the outer four
  rows and columns off gets 4.4%, against 0.0% with the outer three.
- **A whole picture can wait on a pipe that stays open.** `(cat 640x480.pgm; sleep 3) | pancake -`
  only finished once the pipe had closed, so a sender that waits for the report would hang.
- **Ctrl-Z leaves the shell on the alternate screen** until the cook is resumed and ends.
- **Very fine detail and very long cooks come out worse.** A chessboard of single cells gets 53.5%,
  where an even pancake gets 50%, and an even grey gets 1.7% at 10 million steps.

### What I tried
- **The cook.** About 1,000 drawn cooks against a slow model in C, with six kinds of picture, up to
  30,000 steps, 1 to 4 threads, and from none to nearly all of the cores off. All 9,863 frames
  matched, in every map and figure, and `--watch` never changed a report. Seeds 0 to 99 get errors
  from 4.6% to 7.5%. I ran only the first 2 million steps of a 10-billion-step cook.
- **Pictures.** 300 drawn ones against my own scaler, each as P2 and P5, twice in a row and cut
  short, with 16-bit pixels, comments, and pixels that look like blanks. 3,000 mangled files, 100
  million pixels (0.4 s), a single row of 30 million, endless input, a link, and its own output.
- **Options and output.** The edges and wrong forms of every option, all cores off and all but one,
  a full disk, closed streams, and 16 cooks at once.
- **Terminals.** 60 window sizes with and without `--off`, a resize, the colours of Tasks and Heat
  against the plain maps, `TERM` and `NO_COLOR`, signals, and Ctrl-C and Ctrl-Z in tmux.
