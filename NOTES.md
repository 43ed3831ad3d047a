# Notes

## Open questions
- The spec doesn't say whether tasks may share a core. Here they may, and that is how the scheduler
  eases off: it can't stop a task, so it piles the spare ones on the chip's bare corners.

## Rules that must always hold
1. Every task sits on exactly one core. Moving tasks never loses one or makes a second copy.
2. A core that's over its limit does no work until it has cooled.
3. Heat put in equals heat stored plus heat lost.
4. The pancake is browned by the chip's heat alone, and never gets paler.
5. The pancake looks like the picture, and the error that's printed is that pancake's error.
6. A damaged picture is refused with a reason. It never crashes the command.
7. Tens of thousands of heat steps finish in seconds.
