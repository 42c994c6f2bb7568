# Notes

## Open questions about the spec
- **What does the tolerance measure?** Here it limits the root mean square of the gaps before the change, in the outcome's own units. A fit that equals it passes.
- **Which units are compared?** Here it's the changed unit and every donor, however well each one fits. The tolerance doesn't filter the placebos, so it can't be tuned to get a better rank.
- **May a placebo's blend use the changed unit?** Here it may not, since that would leak the real effect into the placebos. Some published studies allow it.

## Rules that must always hold
1. No donor has a negative weight, and the weights add up to one, within rounding.
2. Nothing that happened on or after the date of the change affects the blend.
3. No other blend tracks the earlier history better, beyond rounding.
4. I'm given no effect if the earlier fit misses my tolerance, and I'm always given one if it doesn't.
5. The rank is an exact count of the units that look at least as unusual as mine, out of all that were compared. A tie never flatters my unit.
6. Data with a hole, a repeat or a bad number in it is refused, and never patched up.
