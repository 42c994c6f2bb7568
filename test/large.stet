// Analyzes large studies in a built program, and prints how long each one takes.
import math
import random
import standin { History, Sizing, Study }
import time { Date }

const true_effect = 50.0

// Every unit follows `trend_count` shared trends in its own proportions, with noise. More trends
// put more donors in each blend, which is what makes a fit slow.
fn make_study(
  donor_count: Size,
  earlier_count: Size,
  trend_count: Size,
  noise: F64 = 1.0,
) -> Study {
  var rng = random.new(1)
  first = Date.of(2020, 1, 1) else panic("that's a date")
  dates = List.filled_by(earlier_count + 90, t => first.plus_days(t) else panic("it's in range"))
  trends = dates.map(_ => List.filled_by(trend_count, _ => rng.normal()))
  var units = List.filled_by(donor_count + 1, j => {
    loadings = List.filled_by(trend_count, _ => rng.normal())
    History {
      name: "store {j}",
      outcomes: trends.map(trend => 100.0 + math.dot(loadings, trend) + rng.normal() * noise),
    }
  })

  var treated = units.remove(0)
  for edit outcome in treated.outcomes[earlier_count..] { outcome += true_effect }
  Study { dates, change: dates[earlier_count], treated, donors: units }
}

fn finds_the_effect(
  donor_count: Size,
  earlier_count: Size,
  trend_count: Size,
  sizing: Sizing,
) -> Bool {
  study = make_study(donor_count, earlier_count, trend_count)
  start = Clock.monotonic()
  :estimate(effect) = standin.analyze(study, 20.0, sizing).verdict else return false
  size = "{donor_count} donors, {earlier_count} days, {trend_count} trends, {sizing.name}"
  Console.print("{size}: gap {effect.mean_gap}, rank {effect.rank}, {Clock.monotonic() - start}")
  (effect.mean_gap - true_effect).abs() < 5.0
    and effect.rank.position == 1
    and effect.rank.out_of == donor_count + 1
}

fn time_to_analyze(study: Study, sizing: Sizing) -> Duration {
  start = Clock.monotonic()
  _ = standin.analyze(study, F64.infinity(), sizing)
  Clock.monotonic() - start
}

// Data with little or no noise has nothing more to fit, so it shouldn't take longer. The factor of
// three is room for a busy machine.
fn clean_data_is_as_quick(trend_count: Size, sizing: Sizing) -> Bool {
  usual = time_to_analyze(make_study(1500, 60, trend_count), sizing)
  times = [1e-13, 1e-15, 0.0].map(
    noise => time_to_analyze(make_study(1500, 60, trend_count, noise), sizing)
  )
  Console.print(
    "{trend_count} trends, {sizing.name}: {usual} with noise, and {times} with little or none"
  )
  times.all(clean => clean < usual * 3)
}

// Every donor is the same until the last date, so comparing each pair would take minutes.
fn finds_copies_among(donor_count: Size) -> Bool {
  var study = make_study(donor_count, 10, 0, noise: 0.0)
  for j, edit donor in study.donors { donor.outcomes[99] = F64(min(j, donor_count - 2)) }
  start = Clock.monotonic()
  _ = standin.analyze(study, 0.0) catch e {
    Console.print("{donor_count} donors: {e}, {Clock.monotonic() - start}")
    return e == :copied_donors(["store {donor_count - 1}", "store {donor_count}"])
  }

  false
}

fn main() -> u8 {
  sizes = [(100, 104, 5), (1000, 365, 5), (300, 730, 100), (20, 100_000, 5)]
  passed = Sizing.all.all(sizing => {
    trend_counts: List<Size> = if sizing is :as_they_are { [2, 5, 6] } else { [5] }
    sizes.all(((donors, days, trends)) => finds_the_effect(donors, days, trends, sizing))
      and trend_counts.all(trends => clean_data_is_as_quick(trends, sizing))
  })

  if passed and finds_copies_among(200_000) { 0 } else { 1 }
}
