// Which studies are refused, and in what order. copies.tests and new_stores.tests have the rest.
import ./readings { refusal }
import ./samples {
  any_fit, day, random_study, similar_stores, smaller_stores, study_of, with_donor,
}
import ./standin { analyze }

fn sample() -> Study {
  study_of(2, [[1.0, 2.0, 3.0], [0.0, 1.0, 2.0], [2.0, 3.0, 4.0]])
}

test "the date of the change counts as after it, and needn't be one of the dates" {
  expect sample().validate() succeeds
  expect sample().earlier_count() == 2
  expect Study { ..sample(), dates: [day(0), day(7), day(14)] }.earlier_count() == 1
}

test "dates that repeat or go backward are refused" {
  last = day(each(0, 1))
  study = Study { ..sample(), dates: [day(0), day(1), last] }
  expect study.validate() fails :date_out_of_order(last)
}

test "there have to be dates on both sides of the change" {
  expect Study { ..sample(), change: day(0) }.validate() fails :nothing_before_change
  expect Study { ..sample(), change: day(3) }.validate() fails :nothing_after_change
  expect study_of(0, [[], [], []]).validate() fails :nothing_before_change
}

test "one donor isn't enough" {
  expect study_of(1, [[1.0, 2.0], [1.0, 2.0]]).validate() fails :too_few_donors
}

test "a unit can't be listed twice" {
  var study = sample()
  name = each("Mine", "A")
  study.donors[1].name = name
  expect refusal(() => study.validate()) == "more than one unit is named {name}"
}

test "a history that's too short or too long is refused" {
  expect study_of(1, [[1.0, 2.0], [1.0, 2.0], [1.0]]).validate() fails :wrong_length("B")
  expect Study { ..sample(), dates: [day(0), day(2)] }.validate() fails :wrong_length("Mine")
}

test "a bad number is refused, with its unit and date" {
  var study = sample()
  study.donors[0].outcomes[2] = each(F64.nan(), F64.infinity(), -2e290)
  expect refusal(() => study.validate())
    == "the outcome of A on 2026-03-03 isn't a number within ±1e290"
}

test "resizing needs two earlier dates, and says so before anything about a unit" {
  rows: List<List<F64>> = [[-1.0, 2.0], [0.0, 1.0], [1e290, 3.0]]
  expect refusal(() => study_of(1, rows).validate_sizing(each(:scaled, :shifted)))
    == "resizing needs at least two dates before the change"
  expect refusal(() => study_of(1, rows).validate_sizing(:as_they_are)) == "accepted"
}

test "scaling refuses any unit that's negative or all zero, but only before the change" {
  var rows: List<List<F64>> = [[1.0, -0.0, -3.0], [0.0, 1.0, 0.0], [2.0, 3.0, -4.0]]
  expect refusal(() => study_of(2, rows).validate_sizing(:scaled)) == "accepted"

  rows[0][2] = 1e91  // The range is checked last.
  (row, name) = each((0, "Mine"), (1, "A"), (2, "B"))
  rows[row] = [5.0, -1e-300, 1.0]
  expect refusal(() => study_of(2, rows).validate_sizing(:scaled))
    == "{name} can't be scaled, as it's negative on 2026-03-02"

  rows[row] = [0.0, -0.0, 1.0]
  expect refusal(() => study_of(2, rows).validate_sizing(:scaled))
    == "{name} can't be scaled, as it's always zero before the change"
}

test "scaling refuses any unit that's out of range" {
  var rows: List<List<F64>> = [[1e90, 1e90, -1e90], [0.0, 2e-90, 1e-300], [2.0, 3.0, 4.0]]
  expect refusal(() => study_of(2, rows).validate_sizing(:scaled)) == "accepted"

  (row, name) = each((0, "Mine"), (1, "A"), (2, "B"))
  rows[row] = each([1.0, 1.1e90, 1.0], [1.0, 1.0, -1.1e90], [0.0, 1.9e-90, 1.0], [0.0, 5e-324, 1.0])
  expect refusal(() => study_of(2, rows).validate_sizing(:scaled))
    == "the outcomes of {name} are too large or too small to resize"
  expect refusal(() => study_of(2, rows).validate_sizing(:as_they_are)) == "accepted"
}

test "shifting refuses only a unit that's too large" {
  var rows: List<List<F64>> = [[-1e90, -1e90, 1e90], [0.0, 0.0, 0.0], [1e-300, 0.0, 4.0]]
  expect refusal(() => study_of(2, rows).validate_sizing(:shifted)) == "accepted"

  (row, name) = each((0, "Mine"), (1, "A"), (2, "B"))
  rows[row][each(0..3)] = each(1.1e90, -1.1e90)
  expect refusal(() => study_of(2, rows).validate_sizing(:shifted))
    == "the outcomes of {name} are too large or too small to resize"
}

test "scaling refuses a negative earlier outcome, whatever the tolerance" {
  var study = smaller_stores()
  study.donors[0].outcomes[1] = -1.0
  expect analyze(study, each(0.0, any_fit), :scaled) fails :negative_outcome("A", day(1))
  expect analyze(study, 3.0, :shifted) succeeds
}

test "scaling refuses a unit whose earlier outcomes are all zero" {
  var study = smaller_stores()
  study.donors[2].outcomes[..4].fill(0.0)
  expect analyze(study, 3.0, :scaled) fails :all_zero("C")
  expect analyze(study, 3.0, :shifted) fails :almost_no_history("C")

  study = smaller_stores()
  study.treated.outcomes[..4].fill(0.0)
  expect analyze(study, 3.0, :scaled) fails :all_zero("Mine")
  expect analyze(study, 3.0, :shifted) succeeds
}

test "one earlier date is enough only for donors as they are" {
  study = Study { ..smaller_stores(), change: day(1) }
  expect analyze(study, 3.0, each(:scaled, :shifted)) fails :too_few_dates_to_resize
  expect analyze(study, 3.0, :as_they_are) succeeds
}

test "a bad tolerance or a bad study is refused before anything about resizing" {
  var study = Study { ..smaller_stores(), change: day(1) }
  expect analyze(study, -1.0, :scaled) fails :bad_tolerance
  study.donors[2].outcomes[5] = 1e291
  expect analyze(study, 3.0, :scaled) fails :bad_outcome("C", _)
}

test "a bad tolerance or a bad study is refused" {
  expect analyze(random_study(1, 2, 2, 2), each(-1.0, F64.nan())) fails :bad_tolerance
  expect analyze(random_study(1, 1, 2, 2), 1.0) fails :too_few_donors
}

test "an importer can check for copies and new stores without analyzing the study" {
  opened = with_donor(similar_stores(), "New", [0.0, 0.0, 0.0, 10.0, 100.0, 100.0])
  expect opened.validate_donors(:as_they_are) succeeds
  expect opened.validate_donors(:scaled) fails :almost_no_history("New")

  copied = with_donor(opened, "A2", opened.donors[0].outcomes)
  expect copied.validate() succeeds
  expect copied.validate_donors(:scaled) fails :copied_donors(["A", "A2"])
}

test "a refusal says in words what's wrong with the tolerance, the dates or a unit" {
  expect refusal(() => analyze(similar_stores(), -1.0))
    == "the tolerance has to be a number that's zero or more"
  expect refusal(() => analyze(Study { ..similar_stores(), change: day(0) }, 2.0))
    == "no date is before the change"
  expect refusal(() => analyze(Study { ..similar_stores(), change: day(6) }, 2.0))
    == "no date is on or after the change"

  var study = similar_stores()
  study.dates[2] = day(1)
  expect refusal(() => analyze(study, 2.0)) == "2026-03-02 isn't later than the date before it"

  study = similar_stores()
  study.donors[1].name = "A"
  expect refusal(() => analyze(study, 2.0)) == "more than one unit is named A"

  study = similar_stores()
  study.donors[1].outcomes.truncate(5)
  expect refusal(() => analyze(study, 2.0)) == "B doesn't have exactly one outcome for each date"
}
