# Notes

## Rules that must always hold
1. **Weights.** No donor has a negative weight, and the weights add up to one, within rounding.
2. **Later data.** Nothing that happened on or after the date of the change affects a weight, a factor or an offset.
3. **The best blend.** No other blend of the resized donors tracks the earlier history better, beyond rounding. That leaves aside a donor that's too far away for a float to hold its weight.
4. **The tolerance.** I'm given no effect if the earlier fit misses my tolerance, and I'm always given one if it doesn't, unless the study is refused. The tolerance limits the fit error as that's reported, in my unit's own units, and an error that equals it passes.
5. **Placebos.** No placebo's blend or sizing uses my unit, since that would leak the real effect into the placebos. The rank is an exact count of the units that look at least as unusual as mine, out of mine and every donor in the study, however it fits.
6. **Rounding and ties.** Rounding alone never gives a score or a lift, to my unit or a placebo, and a tie never flatters my unit. That holds under every sizing and after any fit, even when donors are a billion times my unit's size. So a stand-in whose later total is zero but for rounding gives no lift, and a placebo that fits perfectly but for rounding, and then has gaps beyond rounding, always counts against me. An effect well beyond rounding still gets its score and rank. README.md says what counts as rounding. The rule has two limits:
   - A placebo whose later gaps are rounding can lose a tie with my unit.
   - Among blends that fit equally well I get any one, so its gaps can earn a score.
7. **A donor's size doesn't matter,** unless it gets the study refused. Multiplying its whole history by a positive number when scaling, or adding a constant when shifting, leaves my fit error as it was, beyond rounding. Where each best blend is unique, the same goes for my weights, gaps and rank. The limit is that a shifted donor's level can make gaps count as rounding, which can move a score and my rank.
8. **Missing rows.** No missing outcome is ever filled in. The study's dates are those that any row has, and rows with a hole are refused, unless I ask for donors to be left out and the hole is in one that is. A donor is left out only if it lacks a date before the change, never for a later one alone, and my unit is never left out. I'm told of each one, in order of name, with the first date that it lacks and how many it lacks. The report is the same, to the last bit, as if I had removed their rows myself. A repeat or a bad number is refused, even in a donor that would be left out.
9. **Donors that would mislead** get the study refused, whatever the tolerance. This outranks rules 4 and 7, and doesn't look at my unit, or at donors that were left out. There are two kinds:
   - Two donors that have equal outcomes on every date, under every sizing.
   - A donor that would be scaled or shifted, when there are four or more earlier dates and its earlier outcomes are all zero, apart perhaps from the last.

## Other rules
- The blend is fitted to the outcomes alone, with every earlier date counting equally.
- When donors may be left out, rows are refused in this order: the first repeat, the first bad number, no row for my unit, the first date that my unit lacks, and the first donor by name that only lacks later dates. `analyze` refuses the rest, such as too few donors, so by then I've been told who was left out.
- These refusals come after all others, in this order: too few earlier dates to resize, a unit that can't be scaled, a unit that's out of range, donors that are copies, and a donor with almost no history. The second and third name the first unit at fault, starting with mine. The last two only look at donors, and start from the first at fault in the study's order.
