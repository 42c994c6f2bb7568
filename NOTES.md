# Notes

## Open questions about the spec
- **When several blends fit equally well, should I get the one with the fewest donors?** Say that my unit is exactly 1.1 times A on every date, and that with few dates, a blend of other donors fits it perfectly too. Rounding in the resizing can then choose that blend over A, and its later gaps earn a score. Preferring A would change today's weights and gaps, which the ticket says to keep. So for now such gaps count as real, and that's the limit of rules 8 and 15.

## Rules that must always hold
1. No donor has a negative weight, and the weights add up to one, within rounding.
2. Nothing that happened on or after the date of the change affects a weight, a factor or an offset. So a missing row from then onward never takes a donor out of the blend.
3. No other blend of the resized donors tracks the earlier history better, beyond rounding.
4. I'm given no effect if the earlier fit misses my tolerance, and I'm always given one if it doesn't, unless the study is refused. The tolerance limits the root mean square of the earlier gaps, in my unit's own units. It's compared with the fit error as that's reported, and an error that equals it passes. So rounding can refuse a fit that would exactly equal any tolerance.
5. The rank is an exact count of the units that look at least as unusual as mine, out of mine and every donor in the study, however it fits. A tie never flatters my unit, unless the placebo's later gaps are rounding, by rule 8.
6. No missing outcome is ever filled in. Data with a repeat or a bad number in it is refused, even in a donor that would be left out. So is data with a hole, unless I ask for donors to be left out and the hole is in one that is.
7. No placebo's blend or sizing uses my unit, since that would leak the real effect into the placebos.
8. Rounding alone never gives me a score or a lift, or breaks a tie in my favor, even when donors are a billion times my unit's size. Gaps below 1e-12 of the outcomes are rounding, as for a cent in ten billion, even where it's a shifted donor's level that makes them so. So are later gaps that rounding in the weights could have made. An effect well beyond both still gets its score and rank. README.md gives the limits.
9. A donor's size doesn't matter, unless it gets the study refused. Multiplying its whole history by a positive number when scaling, or adding a constant when shifting, leaves my fit error as it was, beyond rounding. Where each best blend is unique, the same goes for my weights, gaps and rank. The limit is rule 8's: a shifted donor's level can put gaps below 1e-12 of the outcomes, which can move a score and my rank. So a placebo at 1e9 whose later gaps are below 0.002 scores 0, and doesn't count against a small unit with the same gaps and a blend of small donors.
10. A donor is left out only if I ask, and only if it lacks a date before the change. I'm told of each one, in order of name, with the first date that it lacks and how many it lacks. The study's dates are those that any row has, and my unit is never left out.
11. A report is the same, to the last bit, as if I had removed the left-out donors' rows myself. So they have no weight and no placebo, and aren't counted in the rank.
12. With four or more earlier dates, a donor whose earlier outcomes are all zero, apart perhaps from the last, is never scaled or shifted. The study is refused, whatever the tolerance. This outranks rules 4 and 9.
13. A study in which two donors have equal outcomes on every date is refused, under every sizing and whatever the tolerance. This outranks rules 4 and 9 too. Neither it nor rule 12 looks at my unit, or at donors that were left out.
14. A placebo that fits perfectly but for rounding, and then has gaps beyond rounding, always counts against my unit, under every sizing and whatever our sizes. Its `highest_score` is infinite.
15. A stand-in whose later total is zero but for rounding gives no lift, under every sizing and after any fit, for my unit and for each placebo. README.md gives the limit.

## Other rules
- **The rank can flatter my unit.** The tolerance doesn't filter the placebos, so it can't be tuned to get a better rank. But only a unit that fits well gets a rank at all, and a good fit raises its score. In simulations with 11 donors as they are, 12 earlier dates and no real effect, 10% of units ranked first, and 19% of those that passed a tolerance which refused three in five. 1/12 is 8%. A placebo also has one donor fewer, and so fits worse. With two donors, a change that did nothing ranked first 53% of the time, where 1/3 is reported.
- The blend is fitted to the outcomes alone, with every earlier date counting equally.
- When donors may be left out, rows are refused in this order: the first repeat, the first bad number, no row for my unit, the first date that my unit lacks, and the first donor by name that only lacks later dates. `analyze` refuses the rest, such as too few donors, so by then I've been told who was left out.
- These refusals come after all others, in this order: too few earlier dates to resize, a unit that can't be scaled, a unit that's out of range, donors that are copies, and a donor with almost no history. Each names the first unit at fault, starting with mine.
- If donors have the same earlier history, the first that's listed gets their weight. `study_from` lists them by name.
- A donor that's over 4e307 times as far from the unit as the nearest one gets no weight, since a float couldn't hold one that small accurately. Rule 3 is then about the other donors.
- Should the solver ever go wrong, so that its amounts can't be scaled into weights, `analyze` panics. It never falls back to a worse blend.
- A poor fit still reports its blend and its earlier gaps, but no projection and no placebos.
- An infinite tolerance accepts any fit.
- A placebo whose later gaps are rounding doesn't count against a unit whose gaps are just above that.
- An error is taken to be uncertain by 1e-14 of the outcomes' size, and a later one by the drift as well. `lowest_score` and `highest_score` are the score with both errors moved that far, against the unit and for it. So a unit whose later gaps are within twice the drift ranks last, even if it has a score.
