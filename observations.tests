import random
import ./samples { day, random_study }

fn rows_of(study: Study) -> List<Observation> {
  ([study.treated] + study.donors).flat_map(unit => List.filled_by(study.dates.size, t => {
    Observation { unit: unit.name, date: study.dates[t], outcome: unit.outcomes[t] }
  }))
}

fn sample_rows() -> List<Observation> { rows_of(random_study(1, 2, 2, 1)) }

fn refusal(rows: [Observation], treated: Str) -> Text {
  _ = to_study(rows, treated, day(2)) catch e { return "{e}" }
  "accepted"
}

test "rows in any order give the same study" (seed: u64) {
  study = random_study(seed, 4, 5, 2)
  var rows = rows_of(study), rng = random.new(seed)
  rng.shuffle(edit rows)
  expect to_study(rows, "treated", study.change) == study
}

test "any row that's missing is named" {
  var rows = sample_rows()
  lost = rows.remove(each(0..9))
  expect refusal(rows, "treated") == "{lost.unit} has no outcome on {lost.date}"
}

test "a row that's repeated is refused, even if the two agree" {
  rows = sample_rows()
  expect refusal(rows + [rows[4]], "treated") == "donor 0 has more than one outcome on 2026-03-02"
}

test "the treated unit has to be among the rows" {
  expect refusal(sample_rows(), "Treated") == "no unit is named Treated"
  expect refusal([], "treated") == "no unit is named treated"
}
