// Studies that are made from rows in which some donors lack dates.
import random
import ./readings { effect_of, refusal, rounded, weights_of }
import ./samples { any_fit, day, random_study, rows_of, similar_stores, smaller_stores }
import ./standin {
  InputError, LeftOut, Observation, Report, Sizing, Study, analyze, study_from,
  study_leaving_out_donors,
}

fn rows_from(first_day: Int, unit: Str, outcomes: [F64]) -> List<Observation> {
  List.filled_by(outcomes.size, t => {
    Observation { unit, date: day(first_day + t), outcome: outcomes[t] }
  })
}

// D opened on day 2.
fn with_late_store() -> List<Observation> {
  rows_of(smaller_stores()) + rows_from(2, "D", [51.0, 59.0, 40.0, 45.0])
}

// Each hole is a unit and the number of a day.
fn without(rows: [Observation], holes: [(Str, Int)]) -> List<Observation> {
  rows.filter(row => not holes.any(hole => row.unit == hole.0 and row.date == day(hole.1)))
}

fn with_holes(holes: [(Str, Int)]) -> List<Observation> { without(with_late_store(), holes) }

fn lacks(donor: Str, first_day: Int, missing_count: Size) -> LeftOut {
  LeftOut { donor, first_missing: day(first_day), missing_count }
}

fn run(rows: [Observation]) -> (Report, List<LeftOut>) {
  (study, left_out) = study_leaving_out_donors(rows, "Mine", day(4))
  (analyze(study, 3.0, :scaled), left_out)
}

test "a new store is left out, but only if the caller asks" {
  (report, left_out) = run(with_late_store())
  expect left_out == [lacks("D", 0, 2)]
  expect report.blend.map(share => share.donor) == ["A", "B", "C"]
  expect rounded(weights_of(report)) == [0.5, 0.5, 0.0]

  effect = effect_of(report)
  expect report.fit_error.round_to(9) == 2.0 and effect.lift?.round_to(9) == 0.1
  expect effect.placebos.map(it => it.unit) == ["A", "B", "C"] and "{effect.rank}" == "1/4"
  expect study_from(with_late_store(), "Mine", day(4)) fails :missing_outcome("D", day(0))
}

test "with nothing missing, no donor is left out, and the report is the same" {
  rows = with_late_store().filter(row => row.unit != "D")
  (report, left_out) = run(rows)
  expect left_out.is_empty() and report == run(with_late_store()).0
  expect report == analyze(study_from(rows, "Mine", day(4)), 3.0, :scaled)
}

test "donors that are left out are listed by name, whatever the order of the rows" {
  (report, left_out) = run(with_holes([("C", 2)]).reversed())
  expect left_out == [lacks("C", 2, 1), lacks("D", 0, 2)]
  expect report.blend.map(share => share.donor) == ["A", "B"]
  expect rounded(weights_of(report)) == [0.5, 0.5]

  effect = effect_of(report)
  expect report.fit_error.round_to(9) == 2.0 and effect.lift?.round_to(9) == 0.1
  expect effect.placebos.map(it => rounded(it.gaps))
    == [[0.0, 4.0, -4.0, 0.0, 0.0, -2.0], [0.0, -8.0, 8.0, 0.0, 0.0, 4.0]]
  expect "{effect.rank}" == "1/3"
}

test "there's no report if fewer than two donors remain" {
  holes: List<(Str, Int)> = [("C", 2), ("B", 1), ("A", 3)]
  expect refusal(() => run(with_holes(holes[..each(2, 3)])))
    == "placebos need at least two untouched units"
}

test "my unit is never left out" {
  expect refusal(() => run(with_holes([("Mine", 1)]))) == "Mine has no outcome on 2026-03-02"
  expect refusal(() => run(with_holes([("Mine", 5), ("Mine", 4)])))
    == "Mine has no outcome on 2026-03-05"
  expect refusal(() => run(with_late_store().filter(row => row.unit != "Mine")))
    == "no unit is named Mine"
  expect refusal(() => run([])) == "no unit is named Mine"
}

test "a date that only a left-out donor has is still one of the study's" {
  expect refusal(() => run(with_late_store() + rows_from(-1, "D", [50.0])))
    == "Mine has no outcome on 2026-02-28"
}

test "a repeat or a bad number is refused, even in a donor that would be left out" {
  expect refusal(() => run(with_late_store() + rows_from(2, "D", [51.0])))
    == "D has more than one outcome on 2026-03-03"

  bad = each(F64.nan(), 1e300, -F64.infinity())
  expect refusal(() => run(with_holes([("D", 2)]) + rows_from(2, "D", [bad])))
    == "the outcome of D on 2026-03-03 isn't a number within ±1e290"
}

test "a donor that's left out needn't be fit to scale" {
  rows = with_holes([("D", 2)]) + rows_from(2, "D", [each(-1.0, 1e290)])
  expect run(rows) == run(with_late_store())
}

test "a donor that only lacks dates from the change onward is refused, and not left out" {
  expect refusal(() => run(with_holes([("B", 5), ("B", 4)])))
    == "B has no outcome on 2026-03-05, and can't be left out for a date on or after the change"
  expect run(with_holes([("C", 5)])) fails :missing_only_later("C", day(5))
}

test "a donor that lacks an earlier date is left out, and its later ones are counted too" {
  expect run(with_holes([("C", 3), ("C", 5)])).1 == [lacks("C", 3, 2), lacks("D", 0, 2)]

  (report, left_out) = run(with_late_store() + rows_from(5, "E", [9.0]))
  expect left_out == [lacks("D", 0, 2), lacks("E", 0, 5)] and report == run(with_late_store()).0
}

test "rows are refused for a repeat, then a bad number, then my hole, then a donor's later one" {
  whole = rows_of(similar_stores())
  with_later_hole = without(whole, [("A", 5)])
  with_my_hole = without(with_later_hole, [("Mine", 1)])
  with_bad_number = without(with_my_hole, [("A", 2)]) + rows_from(2, "A", [F64.nan()])
  with_repeat = with_bad_number + rows_from(0, "B", [98.0])

  stages = [with_repeat, with_bad_number, with_my_hole, with_later_hole, whole]
  expect stages.map(rows => refusal(() => study_leaving_out_donors(rows, "Mine", day(4)))) == [
    "B has more than one outcome on 2026-03-01",
    "the outcome of A on 2026-03-03 isn't a number within ±1e290",
    "Mine has no outcome on 2026-03-02",
    "A has no outcome on 2026-03-06, and can't be left out for a date on or after the change",
    "accepted",
  ]
}

test "a donor that has just opened is only refused if it isn't left out" {
  opened = rows_from(1, "New", [0.0, 0.0, 10.0, 100.0, 100.0])
  expect run(with_late_store() + opened).0 == run(with_late_store()).0
  expect run(with_late_store() + opened + rows_from(0, "New", [0.0])) fails :almost_no_history(
    "New"
  )
}

test "donors that are copies are only refused if they aren't left out" {
  expect run(with_late_store() + rows_from(2, "D2", [51.0, 59.0, 40.0, 45.0])).0
    == run(with_late_store()).0
  expect refusal(
    () => run(with_late_store() + rows_from(0, "A2", smaller_stores().donors[0].outcomes))
  ) == "A and A2 are copies, with equal outcomes on every date"
}

// Five donors on seven dates, of which the last three are from the change onward.
type Donor = Int where 0 <= it < 5
type Day = Int where 0 <= it < 7

test "leaving donors out is the same as removing them by hand" (seed: u64, holes: [(Donor, Day)]) {
  whole = random_study(seed, 5, 4, 3)
  named_holes = holes.map(((j, t)) => (whole.donors[j].name[..], Int(t)))
  var rows = without(rows_of(whole), named_holes), rng = random.new(seed)
  rng.shuffle(edit rows)

  var by_hand = Study { ..whole, donors: [] }, expected = List<LeftOut>()
  for donor in whole.donors {
    lacked =
      whole.dates.filter(date => not rows.any(it => it.unit == donor.name and it.date == date))
    first_missing = lacked.first() else {
      by_hand.donors.push(donor)
      continue
    }

    if first_missing >= whole.change {
      expect refusal(() => study_leaving_out_donors(rows, "Mine", whole.change))
        == "{InputError.missing_only_later(donor.name, first_missing)}"
      rows.retain(row => row.unit != donor.name)
    } else if rows.any(row => row.unit == donor.name) {
      expected.push(LeftOut { donor: donor.name, first_missing, missing_count: lacked.size })
    }
  }

  expect study_leaving_out_donors(rows, "Mine", whole.change) == (by_hand, expected)
}

test "a row that's lost after the change never moves the blend" (seed: u64) {
  whole = random_study(seed, 5, 4, 3)
  sizing = each(Sizing.all)
  (usual, _) = study_leaving_out_donors(without(rows_of(whole), [("B", 2)]), "Mine", whole.change)

  (donor, date) = (whole.donors[each(0..5)].name, each(4..7))
  rows = without(rows_of(whole), [("B", 2), (donor, date)])
  (study, _) = study_leaving_out_donors(rows, "Mine", whole.change) catch e {
    expect donor != "B" and e == :missing_only_later(donor, day(date))
    return
  }

  expect analyze(study, any_fit, sizing).blend == analyze(usual, any_fit, sizing).blend
}
