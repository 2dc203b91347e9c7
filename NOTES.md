# Notes

## Open questions about the spec
- Does a sample take gold out of the ground? The spec speaks of "the remaining gold", so here it
  does. The player keeps what's in the pan, and every other grain stays where it was.
- Must reworked gravel yield strictly less? Here each washing takes a fixed share of what's left, in
  whole grains, so two washings in a row can tie. A better tool can also get more than a worse one
  did before it.

## Rules that must always hold
1. Gold lies only at a vein or downstream from one.
2. Every grain in my pouch came out of the gravel, and the gravel is poorer by just that much.
3. Washing the same gravel the same way again never pays more than it did before.
4. Sampling never moves the gold that I leave behind.
5. All work costs provisions, I can't spend what I don't have, and a refused order costs nothing.
6. The clues are honest: rough gold means that a vein is near, and following it pays.
7. Until autumn, I'm told only about the gold that I've washed myself.
