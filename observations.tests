// How rows become a study. leaving_out.tests has those in which donors may lack dates.
import random
import ./readings { refusal }
import ./samples { day, random_study, rows_of }

fn sample_rows() -> List<Observation> { rows_of(random_study(1, 2, 2, 1)) }

test "rows in any order give the same study" (seed: u64) {
  study = random_study(seed, 4, 5, 2)
  var rows = rows_of(study), rng = random.new(seed)
  rng.shuffle(edit rows)
  expect to_study(rows, "Mine", study.change) == study
}

test "any row that's missing is named" {
  var rows = sample_rows()
  lost = rows.remove(each(0..9))
  expect refusal(() => to_study(rows, "Mine", day(2)))
    == "{lost.unit} has no outcome on {lost.date}"
}

test "a row that's repeated is refused, even if the two agree" {
  rows = sample_rows()
  expect refusal(() => to_study(rows + [rows[4]], "Mine", day(2)))
    == "A has more than one outcome on 2026-03-02"
}

test "the treated unit has to be among the rows" {
  expect refusal(() => to_study(sample_rows(), "mine", day(2))) == "no unit is named mine"
  expect refusal(() => to_study([], "Mine", day(2))) == "no unit is named Mine"
}

// With so few units and dates, generated rows often repeat, and sometimes leave no hole.
type Cell = Int where 0 <= it < 6

test "a refusal names a repeat or a hole that's really there" (cells: [Cell]) {
  rows =
    cells.map(cell => Observation { unit: "unit {cell % 3}", date: day(cell / 3), outcome: 1.0 })
  study = to_study(rows, "unit 1", day(1)) catch e {
    match e {
      :repeated_outcome(unit, date) =>
        expect rows.count(it => it.unit == unit and it.date == date) > 1
      :missing_outcome(unit, date) => {
        expect rows.any(it => it.unit == unit) and rows.any(it => it.date == date)
        expect not rows.any(it => it.unit == unit and it.date == date)
      }
      else => expect e == :unknown_unit("unit 1") and rows.all(it => it.unit != "unit 1")
    }

    return
  }

  expect (study.donors.size + 1) * study.dates.size == rows.size
}
