import random
import ./readings { refusal }
import ./samples { any_fit, day, donor_name, random_study, rows_of }
import ./standin { Sizing, analyze }

fn sample_rows() -> List<Observation> { rows_of(random_study(1, 2, 2, 1)) }

test "rows in any order give the same study" (seed: u64) {
  study = random_study(seed, 4, 5, 2)
  var rows = rows_of(study), rng = random.new(seed)
  rng.shuffle(edit rows)
  expect to_study(rows, "Mine", study.change) == study
}

test "any row that's missing is named" {
  var rows = sample_rows()
  lost = rows.remove(each(0..9))
  expect refusal(() => to_study(rows, "Mine", day(2)))
    == "{lost.unit} has no outcome on {lost.date}"
}

test "a row that's repeated is refused, even if the two agree" {
  rows = sample_rows()
  expect refusal(() => to_study(rows + [rows[4]], "Mine", day(2)))
    == "A has more than one outcome on 2026-03-02"
}

test "the treated unit has to be among the rows" {
  expect refusal(() => to_study(sample_rows(), "mine", day(2))) == "no unit is named mine"
  expect refusal(() => to_study([], "Mine", day(2))) == "no unit is named Mine"
}

// With so few units and dates, generated rows often repeat, and sometimes leave no hole.
type Cell = Int where 0 <= it < 6

test "a refusal names a repeat or a hole that's really there" (cells: [Cell]) {
  rows =
    cells.map(cell => Observation { unit: "unit {cell % 3}", date: day(cell / 3), outcome: 1.0 })
  study = to_study(rows, "unit 1", day(1)) catch e {
    match e {
      :repeated_outcome(unit, date) =>
        expect rows.count(it => it.unit == unit and it.date == date) > 1
      :missing_outcome(unit, date) => {
        expect rows.any(it => it.unit == unit) and rows.any(it => it.date == date)
        expect not rows.any(it => it.unit == unit and it.date == date)
      }
      else => expect e == :unknown_unit("unit 1") and rows.all(it => it.unit != "unit 1")
    }

    return
  }

  expect (study.donors.size + 1) * study.dates.size == rows.size
}

// Five donors on seven dates, of which the last three are from the change onward.
type Donor = Int where 0 <= it < 5
type Day = Int where 0 <= it < 7

fn rows_with_holes(study: Study, holes: [(Donor, Day)]) -> List<Observation> {
  rows_of(study).filter(row => {
    not holes.any(hole => row.unit == donor_name(hole.0) and row.date == day(hole.1))
  })
}

test "leaving donors out is the same as removing them by hand" (seed: u64, holes: [(Donor, Day)]) {
  whole = random_study(seed, 5, 4, 3)
  var rows = rows_with_holes(whole, holes), rng = random.new(seed)
  rng.shuffle(edit rows)

  var by_hand = Study { ..whole, donors: [] }, expected = List<LeftOut>()
  for donor in whole.donors {
    lacked =
      whole.dates.filter(date => not rows.any(it => it.unit == donor.name and it.date == date))
    first_missing = lacked.first() else {
      by_hand.donors.push(donor)
      continue
    }

    if first_missing >= whole.change {
      expect refusal(() => to_study_leaving_out(rows, "Mine", whole.change))
        == "{InputError.missing_only_later(donor.name, first_missing)}"
      rows.retain(row => row.unit != donor.name)
    } else if rows.any(row => row.unit == donor.name) {
      expected.push(LeftOut { donor: donor.name, first_missing, missing_count: lacked.size })
    }
  }

  expect to_study_leaving_out(rows, "Mine", whole.change) == (by_hand, expected)
}

test "a row that's lost after the change never moves the blend" (seed: u64) {
  whole = random_study(seed, 5, 4, 3)
  sizing = each(Sizing.all)
  (usual, _) = to_study_leaving_out(rows_with_holes(whole, [(1, 2)]), "Mine", whole.change)

  (donor, date) = (each(0..5), each(4..7))
  rows = rows_with_holes(whole, [(1, 2), (donor, date)])
  (study, _) = to_study_leaving_out(rows, "Mine", whole.change) catch e {
    expect donor != 1 and e == :missing_only_later(donor_name(donor), day(date))
    return
  }

  expect analyze(study, any_fit, sizing).blend == analyze(usual, any_fit, sizing).blend
}
