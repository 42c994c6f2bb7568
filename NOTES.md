# Notes

## Open questions about the spec
- **What does the tolerance measure?** Here it limits the root mean square of the gaps before the change, in the outcome's own units. A fit that equals it passes.
- **Which units are compared?** Here it's the changed unit and every donor, however well each one fits. The tolerance doesn't filter the placebos, so it can't be tuned to get a better rank. But only a unit that fits well gets a rank at all, and a good fit raises its score. In simulations with 11 donors, 12 earlier dates and no real effect, 10% of units ranked first, and 19% of those that passed a tolerance which refused three in five. 1/12 is 8%. The alternative is to compare only the placebos that pass the tolerance too.
- **May a placebo's blend use the changed unit?** Here it may not, since that would leak the real effect into the placebos. The price is that a placebo has one donor fewer, and so fits worse. With two donors, a change that did nothing ranked first 53% of the time, where 1/3 is reported. Some published studies allow it, which treats every unit alike.
- **Is a gap below 1e-12 of the outcomes ever real?** Here it's taken to be rounding, as for a cent in ten billion. A placebo with such gaps scores 0, so it doesn't count against a unit whose gaps are just above that. The alternative is a lower threshold, which would sometimes rank units by their rounding.

## Rules that must always hold
1. No donor has a negative weight, and the weights add up to one, within rounding.
2. Nothing that happened on or after the date of the change affects the blend.
3. No other blend tracks the earlier history better, beyond rounding.
4. I'm given no effect if the earlier fit misses my tolerance, and I'm always given one if it doesn't.
5. The rank is an exact count of the units that look at least as unusual as mine, out of all that were compared. A tie never flatters my unit.
6. Data with a hole, a repeat or a bad number in it is refused, and never patched up.

## Other rules
- The blend is fitted to the outcomes alone, with every earlier date counting equally. There's no offset, so a unit that's far above or below all of its donors gets a poor fit.
- If donors have the same earlier history, the first that's listed gets their weight. `study_from` lists them by name.
- A donor that's over 4e307 times as far from the unit as the nearest one gets no weight, since a float couldn't hold one that small accurately. Rule 3 is then about the other donors.
- Should the solver ever go wrong, so that its amounts can't be scaled into weights, `analyze` panics. It never falls back to a worse blend.
- A poor fit still reports its blend and its earlier gaps, but no projection and no placebos.
- The tolerance is compared with the error as it was computed, so a tolerance of 0 can refuse a fit that's perfect but for rounding. An infinite one accepts any fit.
- In a score, an error below 1e-12 of the outcomes' size is taken to be rounding. If the later error is that small, the score is 0 and the unit ranks last. If only the earlier one is, the score divides by that threshold instead.
- A larger error is taken to be uncertain by 1e-14 of the outcomes' size. `lowest_score` and `highest_score` are the score with both errors moved that far, against the unit and for it.
