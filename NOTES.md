# Notes

## Open questions
- The spec doesn't say whether tasks may share a core. Here they may, and that is how the scheduler
  eases off: it can't stop a task, so it piles the spare ones on the chip's bare corners.
- Should a P5 picture with extra bytes be refused? The format allows one blank after the header, and
  more pictures after the last pixel. So a header that ends in CR LF, or in a comment line, has its
  extra bytes cooked as pixels with no warning: the picture is shifted, and a 16-bit one can be
  garbled. The alternative is to refuse anything after the pixels but another picture.
- Should `--steps` stop well short of 10 billion? Very long cooks get worse, and scorch at the rim.
  An even grey's error is 0.5% at 30,000 steps, 1.7% at 10 million and 4.0% at 100 million. The spec
  only asks for tens of thousands. The alternative is a lower limit, or a scheduler that's tuned for
  long cooks.
- Should detail that's finer than a core be blurred before it's cooked? It isn't now, so a chessboard
  of single cells comes out too dark, with an error of 53.5% where an even pancake gets 50%.

## Rules that must always hold
1. Every task sits on exactly one core. Moving tasks never loses one or makes a second copy.
2. A core that's over its limit does no work until it has cooled.
3. Heat put in equals heat stored plus heat lost.
4. The pancake is browned by the chip's heat alone, and never gets paler.
5. The pancake looks like the picture, and the error that's printed is that pancake's error.
6. A damaged picture is refused with a reason. It never crashes the command.
7. Tens of thousands of heat steps finish in seconds.
8. The command's cook gives exactly what `plain_cook` does, on any number of threads.
9. No cell is colder than the room, or hotter than 236 °C.

## Other rules
- A picture of any size is scaled so that its longer side spans the pancake, and is centred on
  white. The pancake is round, so the corners are cut off, and don't count toward the error.
- White is unbrowned batter and black is the darkest brown. Batter can burn past that, which counts
  as error. Only a true-colour terminal draws it darker.
- The picture and the pancake are side by side on a terminal of 130 columns or more. Otherwise the
  pancake is below. A pipe, `NO_COLOR` or a terminal with under 256 colours gets plain characters.
- A made-up picture is a cat, a panda, a smiley, a flower or a fish. Its seed is printed above it.
  Giving both a picture and `--seed` is refused.
- Anything after a PGM picture's last pixel is ignored, even if it never ends. Reading stops at a
  damaged header, or by about twice the length that the picture should have. That much may be held
  in memory, and waited for if it comes through a pipe that stays open.
- The peak temperature is the hottest that any core was after any step, rounded down.
- `--steps` goes from 0 to 10 billion, which keeps the heat ledger and the browning within 64 bits.
  A black picture comes out underdone in under 10,000 steps, and a mid-grey one in under 5,000.
- The exit code is 1 for a damaged picture, 2 for a wrong option or a file that can't be read, and
  3 if the output couldn't be written.
