# standin
One store changed its opening hours. What would its sales have been otherwise? This Stet package estimates that, for a store or any other *unit* that you have a history of.

It builds a *stand-in* (a synthetic control), which is the blend of untouched units, or *donors*, that best tracks your unit before the change. The *gap* between your unit and its stand-in after the change is the estimated effect. The package then pretends that each donor changed instead, and ranks your gap among those *placebos* to show how unusual it is.

It's proved that the weights are never negative, add up to one and never depend on later data, that the rank is an exact count, and that a poor fit gives no effect. It's only tested that the blend is the best one, and that rounding is told from a real effect. [The full lists](#whats-proved) are below.

## Estimating an effect
In your own project, run `stet add PATH/TO/THIS/FOLDER local/standin`. Save this as src/main.stet, and run `stet run src/main.stet`.

```stet
import local/standin { History, Study }
import time { Date }

fn main() {
  first = Date.of(2026, 3, 1) else panic("that's a date")
  change = Date.of(2026, 3, 5) else panic("that's a date")
  last = Date.of(2026, 3, 6) else panic("that's a date")
  study = Study {
    dates: first.through(last),
    change,
    treated: History { name: "Market", outcomes: [15.0, 17.5, 16.0, 19.0, 26.0, 28.0] },
    donors: [
      History { name: "Canal", outcomes: [10.0, 13.0, 11.0, 15.0, 14.0, 16.0] },
      History { name: "Garden", outcomes: [20.0, 21.0, 21.0, 24.0, 23.0, 24.0] },
      History { name: "Airport", outcomes: [30.0, 25.0, 34.0, 27.0, 33.0, 29.0] },
    ],
  }

  report = standin.analyze(study, tolerance: 1.0)
  for share in report.blend { Console.print("{share.donor}: {share.weight.to_fixed(2)}") }
  match report.verdict {
    :poor_fit => Console.print("No claim: the fit is off by {report.fit_error}")
    :estimate(effect) => Console.print("Gap {effect.mean_gap.to_fixed(1)}, rank {effect.rank}")
  }
}
```

It prints this:

```text
Canal: 0.52
Garden: 0.47
Airport: 0.02
Gap 7.8, rank 1/4
```

So Market's stand-in is about half Canal and half Garden. Market sold 7.8 a day more than it after the change, and that's the most unusual gap of the four stores.

The `tolerance` is how far the stand-in may miss before the change, in your outcome's own units. If it misses by more, you get no estimate. An infinite tolerance accepts any fit.

If your data is rows of a unit, a date and an outcome, `standin.study_from(rows, "Market", change)` makes the `Study`, with the donors in order of name. To see that done with a CSV file, run `stet run demo/main.stet` in this folder.

## Reading the report
| Field | What it holds |
|-|-|
| `blend` | Each donor has a `weight`, a `factor` and an `offset`. The stand-in is the weighted sum of factor × outcome + offset. The last two are 1 and 0 unless you resize the donors. |
| `earlier` | Each date before the change has your actual outcome, the stand-in's, and the gap between them. |
| `fit_error` | This is the root mean square of the earlier gaps, which the tolerance limits. |
| `verdict` | This is `:estimate(effect)` if the fit is within the tolerance. Otherwise it's `:poor_fit`, and you get only the fields above. |
| `effect.later` | This is like `earlier`, from the date of the change onward. `mean_gap` and `total_gap` sum it up. |
| `effect.lift` | This is `total_gap` over the stand-in's later total, so 0.1 means 10% more. It's none if that total isn't above zero, or the quotient isn't finite. |
| `effect.score` | This is the root mean square of the later gaps, divided by `fit_error`. Gaps in either direction count. |
| `effect.placebos` | Each donor has its gaps, fit error, lift and score, from a stand-in made of the other donors. |
| `effect.rank` | Of `out_of` units, `position` scored at least as high as yours. Both count yours, and `p_value()` divides them. |

## Before you trust an estimate
- **Look at its rank.** With 11 donors the best rank is 1/12, which a change that did nothing gets about one time in twelve.
- **A tight tolerance flatters the rank.** It doesn't filter the placebos, but only a unit that fits well gets a rank, and a good fit raises its score. With 11 donors as they are, 12 earlier dates and no effect, 10% of units ranked first, but 19% of those that passed a tolerance which refused three in five.
- **Having few donors flatters it too,** since a placebo has one fewer and so fits worse. With two donors, a change that did nothing ranked first 53% of the time, where 1/3 is reported.
- **When scaled, the rank flatters a large store among smaller, noisier ones.** With no effect, a p-value of 0.05 or less came up in 91 of 300 studies, against 2 of 300 for a middling store.
- **With few earlier dates, even a large effect ranks poorly,** because many placebos fit perfectly and count against your unit. With 19 scaled donors, a gain of 30% reached a p-value of 0.1 in none of 300 studies with four earlier dates, and in 294 with eight.
- **Among blends that fit equally well you get any one, so its gaps can earn a score** where another's wouldn't. That's likeliest with few dates and many donors. If donors have the same earlier history, the first that's listed gets their weight.
- **Leave out donors that the change touched,** such as a neighbor that lost customers to it.
- **Date each week or month by its last day,** so that one which includes the change counts as after it.

## What a study needs
A call that can't use your data fails with an `InputError` that says what's wrong. A study needs rising dates on both sides of the change, at least two donors, a different name for each unit, and one number within ±1e290 for each unit on each date. The tolerance has to be zero or more.

No two donors may have equal outcomes on every date, as with dormant stores or a store that's listed under two names, since each would be the other's perfect stand-in and flatter your rank. The refusal names the first donor that has a copy, and all of its copies, in the study's order. Donors that differ on any date are accepted, however slightly and even if resizing makes them equal, and **they can still flatter your rank**. A donor that equals your unit is accepted too.

Each donor takes one more fit. On four cores, with a year of daily history, 1,000 donors take about a second, and 3,000 about ten. Resizing adds about a third, or more if it puts more donors in each blend.

## Units of different sizes
A blend can't match a unit that's larger or smaller than all of its donors. So `analyze` can resize them first, as in `standin.analyze(study, tolerance: 1.0, sizing: :scaled)`. Choose the sizing before you see the answer.

| `sizing` | When to use it | What happens to a donor's whole history |
|-|-|-|
| `:as_they_are`, the default | Your unit has donors of about its own size, both above and below it. | It isn't changed. |
| `:scaled` | Units move by the same percentage, as sales do. | It's multiplied by your unit's earlier mean over its own. |
| `:shifted` | Units move by the same amount, as temperatures may, or can be negative. | Your unit's earlier mean less its own is added to it. |

Your unit is never resized, so its figures and the tolerance stay in its own units. The same goes for each placebo. Resizing needs more of a study, whatever the tolerance:
- There have to be two dates before the change.
- For scaling, each unit's earlier outcomes have to be zero or more, and not all zero. Later ones may be zero or negative.
- Every unit's outcomes and earlier mean have to be within ±1e90, and for scaling that mean has to be at least 1e-90.
- With four or more earlier dates, no donor's earlier outcomes may be all zero, or all zero but the last. That's how a store that has just opened looks, and resizing it would wreck the estimate. Remove its rows, or just those from before it opened, so that it can be left out. **A donor that opened a little sooner is accepted, and can still mislead.**

## Donors with missing rows
`study_from` refuses rows in which any unit lacks a date that another has. To go ahead without a store that opened late, call this in its place:

```stet
(study, left_out) = standin.study_leaving_out_donors(rows, "Market", change)
```

A donor is left out exactly when it lacks a date before the change, and nothing is filled in. `left_out` lists each such `donor` by name, with its `first_missing` date and its `missing_count` on both sides of the change. The report is the one that you'd get by removing their rows yourself.

These are still refused:
- No donor may lack only later dates, since the change may be why it shut. Find its rows, or end the study sooner. If you're sure that the change had nothing to do with it, remove its rows yourself.
- Your unit may not lack any date, even one that only a left-out donor has.
- No row may be repeated or have a bad number, even in a donor that would be left out.
- The units that remain have to make a study that `analyze` can use. Only they are checked for copies, and for what resizing needs.

## What's proved
These hold of `analyze` under every sizing, for every call that passes the one check in the next section. No index or integer in it can go out of range, and its solver always ends.
- **Refusals.** A study is refused exactly when it lacks something that it needs, above, or the tolerance is negative or NaN.
- **Weights.** Each donor has one, under its own name. None is negative, and they add up to one, within 1e-15 for each donor.
- **Resizing.** Each factor and offset comes from the earlier means as the table says. Both are finite, and the factor is above zero.
- **Later data.** If two studies agree before the change, with the same sizing and order of donors, and neither is refused, they get the same weights, factors, offsets, earlier gaps and `fit_error`, to the last bit. At the same tolerance, both get an estimate or neither does. Later outcomes can still get a study refused, as they count in whether donors are copies.
- **Figures.** Every figure follows from the blend as the report's table says, in floating point, apart from the allowances for rounding below. Each gap is finite, and no score is NaN. The effect's lift is finite, and never has the opposite sign to `total_gap`.
- **Tolerance.** There's an estimate exactly when `fit_error` is within the tolerance. With n earlier dates, no gap behind an estimate is over √n times the tolerance, beyond rounding, and a poor fit always has a gap that's over the tolerance.
- **Placebos.** Each donor has one, under its own name, which is resized and fitted in the same way from the other donors' earlier outcomes. Neither your unit's outcomes nor the tolerance can change it.
- **Rank.** It's an exact count, out of your unit and every donor. It includes every placebo whose score beats or ties yours, and every one that has a score above 0 after fitting to within 1e-12 of its largest outcome.

The two calls that take rows always end without a panic, and refuse exactly the rows that are described above, or rows with nothing for your unit. `study_from` refuses a repeat, but leaves a bad number for `analyze` to refuse.
- Every outcome in the study came from a row for that unit and date, and every row is in the study unless its donor is listed as left out.
- That list has exactly the donors that lack an earlier date, in order of name, with the right dates and counts. They have no weight and no placebo, and aren't counted in the rank.
- The study then has just the dates that any row has, and is the same, to the last bit, as `study_from` makes without those donors.
- When donors may be left out, two sets of rows that agree before the change and both get a report, at the same sizing and tolerance, have the same blend to the last bit, whichever later rows either has or lacks.

The proofs rely on Stet's own libraries, and don't cover running out of memory. The claims are in standin.stet and proved.stet, and figures.stet defines the figures.

## What's checked on every call
Each fit checks that the solver's amounts of the donors add up to between 0.25 and 2 before it scales them into weights. If they don't, it panics, and never guesses a blend. That's the one `panic` that `stet add` mentions. No study is known to reach it, but that's only tested.

## What's only tested
- **The blend is the best one.** The claims alone would allow any weights that come from the earlier history. Tests check the condition for an optimum, and match planted blends to 13 digits, among donors that tie, are nearly alike, are far away or cancel each other.
- **Rounding alone gives no score or lift, and an effect well beyond it gets both.** The claims would allow any drift, below, that isn't negative. Tests plant blends among donors that agree to as many as nine digits, or grow up to a billionfold.
- **Rounding never breaks a tie in your favor, and a small lead still counts.** Tests use outcomes of up to a billion times the gaps, with a lead of a thousandth, or a hundredth when donors are resized. Ties are also tested beside donors that are nearly alike or grow sharply.
- **A resized donor's size doesn't matter,** for donors of up to a billion times your unit's size. The one limit is below.
- **A change that did nothing ranks first about as often as chance would have it,** with nine donors as they are and any fit accepted.
- Tests also check that a refusal names the right problem, unit and date, that a rank prints and gives its `p_value()` correctly, that `total_gap` doesn't overflow, and that data with little or no noise takes no longer.

## The fine print on rounding
This only matters if your gaps are tiny beside your outcomes, or your donors are extreme. The limits go by two amounts, which each placebo has too.
- **The outcomes' size** is the unit's largest outcome, plus the weighted sum of the donors' largest. A donor's is multiplied by its factor, and the size of its offset is added, since shifting a donor down doesn't undo its rounding.
- **The drift** is how far the stand-in's later outcomes could move, as a root mean square, if the weights were fitted to earlier outcomes that were out by 1e-15 of their size. It's usually about that small itself. But it's about a million times larger if two donors in the blend agree to six digits before the change and then part, or if one grows a millionfold after it. A miss in the fit makes the first case larger still. Donors with no weight add nothing to it.

**Later gaps count as rounding** if their root mean square is at most the drift, or 1e-12 of the outcomes' size. The score is then 0 and your unit ranks last, though the gaps are still reported. A real effect that small is lost too, and a placebo with such gaps doesn't count against a unit whose gaps are just above the limit. But a placebo's gaps above 1e-6 of its outcomes' size can count against you whatever its drift.

**A shifted donor's level can matter** for that reason. A placebo at 1e9 whose later gaps are below 0.002 scores 0, and doesn't count against a small unit with the same gaps and a blend of small donors.

**A fit is perfect** if `fit_error` is at most 1e-12 of the outcomes' size. The score then divides by that threshold instead.

**The rank gives any doubt to the placebos.** It's proved to count your unit, and exactly those placebos whose `highest_score` beats your `lowest_score` or ties it to nine digits. Those are the scores with both errors moved against you by 1e-14 of the outcomes' size, and the later one by the drift as well. So a unit whose later gaps are within twice the drift ranks last, even if it has a score. A placebo that fits perfectly and then has gaps beyond rounding has an infinite `highest_score`, and always counts.

**There's no lift** unless the stand-in's later mean is over the drift plus 1e-14 of a size. That size is the earlier outcomes' plus the donors' later outcomes'. The lift is exactly 0 if `mean_gap` is within the same limit.

**The drift doesn't cover a choice between blends that fit equally well** within rounding, as when two resized donors agree before the change to within 1e-14 of the outcomes' size. After an imperfect fit, agreeing to about seven digits can be enough.

**The tolerance is compared with `fit_error` as it's reported,** so rounding can refuse a fit that would exactly equal it. That error's square is proved to be the mean squared gap, within 1e-8 of the largest gap's square, for up to a million earlier dates and a largest gap between 1e-20 and 1e20. Beyond that its accuracy is only tested.

**A donor gets no weight** if it's over 4e307 times as far from your unit as the nearest one, since a float couldn't hold so small a weight accurately. The blend is then the best of the other donors.
