# standin
One store changed its opening hours. What would its sales have been otherwise? This Stet package builds a *stand-in* for it (a synthetic control): the blend of untouched stores that best tracks its history before the change. It projects that blend forward and measures the gap. Then it pretends that each untouched store changed instead, to see how unusual the gap is.

## Using it
Add the package with `stet add PATH/TO/THIS/FOLDER local/standin`.

```stet
import local/standin { History, Study }
import time { Date }

fn main() {
  first = Date.of(2026, 3, 1) else panic("that's a date")
  change = Date.of(2026, 3, 5) else panic("that's a date")
  last = Date.of(2026, 3, 6) else panic("that's a date")
  study = Study {
    dates: first.through(last),
    change,
    treated: History { name: "Market", outcomes: [15.0, 17.5, 16.0, 19.0, 26.0, 28.0] },
    donors: [
      History { name: "Canal", outcomes: [10.0, 13.0, 11.0, 15.0, 14.0, 16.0] },
      History { name: "Garden", outcomes: [20.0, 21.0, 21.0, 24.0, 23.0, 24.0] },
      History { name: "Airport", outcomes: [30.0, 25.0, 34.0, 27.0, 33.0, 29.0] },
    ],
  }

  report = standin.analyze(study, tolerance: 1.0)
  for share in report.blend { Console.print("{share.donor}: {share.weight.to_fixed(2)}") }
  match report.verdict {
    :poor_fit => Console.print("No claim: the fit is off by {report.fit_error}")
    :estimate(effect) => Console.print("Gap {effect.mean_gap.to_fixed(1)}, rank {effect.rank}")
  }
}
```

If your data is rows of a unit, a date and an outcome, `standin.study_from(rows, "Market", change)` makes the `Study`. demo/main.stet does that with a CSV file, for a store of the usual size and for one that's larger than all of its donors. Run it with `stet run demo/main.stet`.

Both calls fail with an `InputError` that says what's wrong. A study needs rising dates on both sides of the change, at least two donors, a different name for each unit, and one number within ±1e290 for each unit on each date.

**No two donors may have equal outcomes on every date,** as a store that's listed under two names does, or dormant stores whose rows are all zero. Each would be the other's perfect stand-in, and flatter your rank. The refusal names the first donor that has a copy, and all of its copies, in the study's order. Only exact copies are refused. Donors that differ on any date are accepted, however slightly and even if resizing makes them equal, and can still flatter your rank. A donor that equals your unit is accepted too.

## Donors with missing rows
`study_from` refuses rows in which any unit lacks a date. To go ahead without a store that opened late or was shut for a refit, call this in its place:

```stet
(study, left_out) = standin.study_leaving_out_donors(rows, "Market", change)
for it in left_out {
  Console.print("Left out {it.donor}: {it.missing_count} missing, first on {it.first_missing}")
}

report = standin.analyze(study, tolerance: 1.0)
```

The study's dates are those that any row has. **A donor is left out exactly when it has no row for one of those dates that's before the change.** `left_out` lists those donors by name, each with the first date that it lacks, and how many it lacks on either side of the change. Nothing is filled in. The report is the one that you'd get by removing their rows yourself, so they have no weight and no placebo, and aren't counted in the rank.

These are still refused:
- **A donor that has every date before the change, but lacks a later one.** Leaving it out would let what happened after the change move the weights, and the change may be why it shut. Find its missing rows, or end the study before that date. If you're sure that the change had nothing to do with it, remove its rows yourself.
- **Your unit, if it lacks any date,** even one that only a left-out donor has.
- **A repeated row, or an outcome that isn't a number within ±1e290,** even in a donor that would be left out.
- **A study that `analyze` can't use,** as when fewer than two donors remain. Only the units that remain are checked for copies, and for what resizing needs, below.

## Units of different sizes
A blend can't match a unit that's larger or smaller than all of its donors. So `analyze` can resize them first, as in `standin.analyze(study, tolerance: 1.0, sizing: :scaled)`.

| `sizing` | Use it when | What happens to a donor's whole history |
|-|-|-|
| `:as_they_are`, the default | Your unit has donors of about its own size, both above and below it. | Nothing. |
| `:scaled` | Units move by the same percentage, as sales in large and small stores do. | It's multiplied by a factor: your unit's earlier mean over its own. |
| `:shifted` | Units move by the same amount, as temperatures or margins may. It also takes negative outcomes. | An offset is added: your unit's earlier mean less its own. |

An earlier mean is over the dates before the change, so no later data gets into the blend. Your unit is never resized, so its stand-in, gaps, fit error and tolerance stay in its own units. Each placebo has the other donors brought to its size in the same way, and its figures are in its own units. Choose the sizing before you see the answer.

Resizing needs more of a study, whatever the tolerance:
- Both ways need two dates before the change.
- Scaling needs each unit's earlier outcomes to be zero or more, and not all zero. Later ones may be zero or negative.
- **The limit is 1e90.** Every unit's outcomes and earlier mean have to be within ±1e90, and for scaling that mean has to be at least 1e-90.
- With four or more earlier dates, both ways refuse a donor whose earlier outcomes are all zero, apart perhaps from the last. That's how a store that has just opened looks in a sales export, and resizing it would wreck the estimate. Remove its rows, or just those from before it opened, so that it can be left out. **A donor that opened a little sooner is accepted, and can still mislead.**

## Reading the report
| Field | What it is |
|-|-|
| `blend` | Each donor's `weight`, `factor` and `offset`. The last two are 1 and 0 where they aren't used. The stand-in is the weighted sum of factor × outcome + offset. |
| `earlier` | The actual outcome, the stand-in's and the gap between them, for each date before the change. |
| `fit_error` | The root mean square of those gaps. This is what `tolerance` limits, in the outcome's own units. |
| `verdict` | `:poor_fit`, or `:estimate(effect)` if the fit is within the tolerance. |
| `effect.later` | Like `earlier`, from the date of the change onward. `mean_gap` and `total_gap` sum it up. |
| `effect.lift` | `total_gap` over the stand-in's later total, so 0.1 means 10% more. It lets you read large and small units side by side. It's none if that total isn't above zero, beyond rounding, or the quotient isn't finite. |
| `effect.score` | The root mean square of the later gaps, divided by `fit_error`. Gaps in either direction count. |
| `effect.placebos` | The gaps, fit error, lift and score of each donor, with a stand-in made of the other donors. |
| `effect.rank` | `position` out of `out_of`: how many units, yours included, scored at least as high as yours. `p_value()` divides them. So that rounding can't break a tie, it compares `effect.lowest_score` with each placebo's `highest_score`. That's infinite if a placebo fits perfectly but for rounding, and then has gaps beyond rounding, so such a placebo always counts. |

- **An estimate isn't yet a finding, so look at its rank.** With 11 donors the best that it can be is 1/12, which a change that did nothing gets about one time in twelve.
- **`p_value()` can flatter your unit,** if there are few donors, or if a fit like yours would often have missed the tolerance. NOTES.md has the figures.
- **Date each week or month by its last day,** so that one which includes the change counts as after it.
- **Give it a long earlier history.** With few dates and many donors, several blends may fit perfectly by chance and disagree about the future. You get one of them.
- **Leave out donors that the change touched,** such as a neighbor that lost customers to it.

Each donor takes one more fit, and the fits run on all cores. On four cores, with a year of daily history, 1,000 donors take about a second, and 3,000 about ten. Resizing adds about a third, or more if it puts more donors in each blend.

## What counts as rounding
The limits go by two amounts, which each placebo has too:
- **The outcomes' size** is the unit's largest outcome, plus the weighted sum of the donors' largest. A donor's is multiplied by its factor, and the size of its offset is added, since shifting a donor down doesn't undo its rounding.
- **The drift** is how far the stand-in's later outcomes could move, as a root mean square, if the weights were fitted to earlier outcomes that were out by 1e-15 of their size. It's usually about that small itself. But it's about a million times larger if two donors in the blend agree to six digits before the change and then part, or if one grows a millionfold after it. A miss in the fit makes the first case larger still. Donors with no weight add nothing to it.

**A stand-in's later total counts as zero,** and gives no lift, unless its mean is over the drift plus 1e-14 of a size. That size is the earlier outcomes' plus the donors' later outcomes'. The lift is exactly 0 if `mean_gap` is within the same limit.

**Later gaps count as rounding** if their root mean square is at most 1e-12 of the outcomes' size, or at most the drift. The score is then 0, and your unit ranks last, though the gaps are still reported. A real effect that small is lost too. A placebo gets the benefit of the doubt above 1e-6 of its outcomes' size, so gaps that large can count against you whatever its drift.

**A fit is perfect** if `fit_error` is at most 1e-12 of the outcomes' size. The score then divides by that threshold instead.

The drift doesn't cover a choice between blends that fit equally well within rounding, as when there are few dates and many donors, or two resized donors agree before the change to within 1e-14 of the outcomes' size. After an imperfect fit, agreeing to about seven digits can be enough. You get one of those blends, and its gaps can earn a score where another's wouldn't.

## What's proved
`study_from` always ends, without a panic.
- It refuses exactly those rows that have a repeat, a hole, or nothing for your unit.
- Otherwise each row's outcome is in the study, under its own unit and date, and every outcome in the study came from such a row. A bad number gets as far as `analyze`, which refuses it.

`study_leaving_out_donors` always ends, without a panic, too.
- It refuses exactly those rows that have a repeat, a bad number, nothing for your unit, a date that your unit lacks, or a donor that only lacks dates from the change onward.
- Otherwise it lists exactly the donors that lack a date before the change, in order of name, each with the right first date and count.
- The study has just the dates that any row has. It's the same, to the last bit, as what `study_from` makes of the rows without those donors, and so the report is too.
- Every outcome in the study came from a row for that unit and date, and each row is either in the study or belongs to a listed donor. No listed donor has a weight or a placebo, or is counted in the rank.
- If two sets of rows agree before the change and both get a report, at the same sizing and tolerance, their blends are the same to the last bit, whichever later rows either has or lacks.

`analyze` has no index, size or integer that can go out of range, and its solver always ends. These hold under each sizing, for every call that passes the one check in the next section. That the blend is the best one is only tested.
- **Refusals.** A study is refused exactly when it lacks one of the things that it needs, above, or the tolerance is negative or NaN.
- **Weights.** Each donor has one, under its own name. None is negative, and they add up to one, within 1e-15 for each donor.
- **Resizing.** Each donor's factor and offset come from the earlier means as the table says, in floating point. Both are finite, and the factor is above zero.
- **Later data.** Two studies with the same outcomes before the change, the same order of donors and the same sizing get the same weights, factors, offsets, earlier gaps and `fit_error`, to the last bit, whatever comes after. At the same tolerance, both get an estimate or neither does. That's if neither is refused, and later outcomes do count in whether two donors are copies.
- **Figures.** Each stand-in is the weighted sum of the resized donors' outcomes on its date, and each gap is the actual outcome less that, and is finite. `fit_error`, `total_gap`, `mean_gap`, the lift and the scores are worked out from those gaps as the table says, in floating point, apart from the allowances for rounding above. The effect's lift is finite, and never has the opposite sign to `total_gap`.
- **Tolerance.** There's an estimate exactly when `fit_error` is within the tolerance. With n earlier dates, no gap behind an estimate is more than √n times the tolerance, beyond rounding, and a poor fit always has a gap that's over it.
- **The fit error's accuracy.** Its square is the mean squared gap, to within 1e-8 of the largest gap's square. That proof stops at a million earlier dates, and needs the largest gap to be between 1e-20 and 1e20.
- **Placebos.** Each donor has one, under its own name. Its blend is resized and fitted in the same way, from the other donors' outcomes before the change, and its figures follow from that blend. Neither your unit's outcomes nor the tolerance can change a placebo.
- **Rank.** It's out of all the donors and your unit. Its position counts your unit, and exactly those placebos whose `highest_score` beats your `lowest_score` or ties it to nine digits. That includes every placebo whose reported `score` beats or ties yours. No score is NaN.
- **Perfect placebos.** A placebo counts against your unit if its `fit_error` is at most 1e-12 of its largest outcome and its `score` is above 0, whatever your own score is. That a real gap gets a `score` above 0 is only tested.

**The lift, the scores and the rank are proved to follow their formulas. It isn't proved that they tell rounding from a real effect.** The formulas use the limits under "What counts as rounding", and the claims would allow any drift that isn't negative.

The proofs rely on Stet's own libraries, such as `math.exact_sum` for totals and means, and don't cover running out of memory. The claims are on the three public functions in standin.stet and in proved.stet, and figures.stet defines the figures.

## What's checked on every call
The solver gives an amount of each donor, which is then scaled into a weight. A fit checks that the amounts add up to between 0.25 and 2, and panics if they don't, since it would otherwise have to guess a blend. That's the one call of `panic` that `stet add` mentions. No input is known to reach it.

## What's only tested
- That the blend is the best one. Tests check the condition for an optimum, and that a planted blend is matched to 13 digits. They include ties, donors that are nearly alike, far away or cancel each other, and a blend of a hundred. The claims alone would allow any weights that are worked out from the earlier history.
- That the solver's amounts pass the check above.
- The accuracy of `fit_error` beyond the limits of its proof, and that `total_gap` doesn't overflow.
- That the allowance for rounding is wide enough to keep every tie, and narrow enough that a lead of a thousandth counts. Both are tested with outcomes of up to a billion times the gaps, and the first also beside donors that are nearly alike or grow sharply.
- That a donor's size doesn't matter when it's resized, and that what resizing loses to rounding makes no effect or lift and breaks no tie. These are tested with donors of up to a billion times your unit's size. NOTES.md says where a shifted donor's level does matter.
- That rounding alone gives no score or lift, to your unit or a placebo, and that an effect or a total well beyond it does. Tests plant a blend, with a perfect or an imperfect fit, among donors that agree to as many as nine digits or grow up to a billionfold. Others check that real gaps keep their score when many blends fit.
- That a gap which is only rounding ranks last, and that a change which did nothing ranks first about as often as chance would have it, with nine donors as they are and any fit accepted.
- That data with little or no noise takes no longer.
- That a refusal names the right problem, unit and date, and how a rank prints and becomes a `p_value()`.
