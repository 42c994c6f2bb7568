// Turns rows of a unit, a date and an outcome, as a database or a CSV file has them, into a study.
import time { Date }
import ./studies { History, InputError, Study }

pub data Observation { unit: Text, date: Date, outcome: F64 }

pub data LeftOut { donor: Text, first_missing: Date, missing_count: Size }

pub fn to_study(rows: [Observation], treated: Str, change: Date) -> Study fails InputError {
  claim succeeds == are_complete(rows, treated)
  claim if succeeds { arranges(result, rows, treated, change) }

  dates = dates_of(rows)
  var donors = histories_of(rows, dates)
  position = donors.find_where(unit => unit.name == treated) else fail :unknown_unit(treated)

  Study { dates, change, treated: donors.remove(position), donors }
}

// Removes the rows of each donor that lacks a date before the change, and arranges the rest.
pub fn to_study_leaving_out(
  rows: [Observation],
  treated: Str,
  change: Date,
) -> (Study, List<LeftOut>) fails InputError {
  left_out = donors_to_leave_out(rows, treated, change)
  names = Set.of(left_out.map(it => it.donor))
  (to_study(rows.filter(row => not names.has(row.unit)), treated, change), left_out)
}

fn donors_to_leave_out(rows: [Observation], treated: Str, change: Date) -> List<LeftOut>
    fails InputError {
  by_unit = group_by_unit(rows)

  // `analyze` never sees a donor that's left out, so it couldn't refuse that one's bad number.
  if rows.first_where(row => studies.is_bad_number(row.outcome)) is some(bad) {
    fail :bad_outcome(bad.unit, bad.date)
  }

  dates = dates_of(rows)
  if not by_unit.has(treated) { fail :unknown_unit(treated) }
  if shortfall(treated, by_unit[treated], dates) is some(mine) {
    fail :missing_outcome(treated, mine.first_missing)
  }

  left_out = sorted_keys(by_unit).filter_map(unit => shortfall(unit, by_unit[unit], dates))

  // Leaving out a donor for a later date alone would let what came after the change move the blend.
  if left_out.first_where(it => it.first_missing >= change) is some(late) {
    fail :missing_only_later(late.donor, late.first_missing)
  }

  left_out
}

// Returns what a unit lacks, or none if it has every date.
fn shortfall(unit: Str, by_date: Map<Date, F64>, dates: [Date]) -> LeftOut? {
  first_missing = try dates.first_where(date => not by_date.has(date))
  LeftOut { donor: unit, first_missing, missing_count: dates.size - by_date.size }
}

// Sorting the units keeps the order of the rows from deciding a tie between donors.
fn histories_of(rows: [Observation], dates: [Date]) -> List<History> fails InputError {
  claim succeeds
    == (has_no_repeat(rows) and every row in rows {
      every date in dates { has_row(rows, row.unit, date) }
    })

  claim if succeeds {
    every j in 0..result.size {
      every i in 0..j { result[i].name < result[j].name }
    }
  }

  claim if succeeds {
    every unit in result {
      comes_from(rows, unit, dates) and rows.any(row => row.unit == unit.name)
    }
  }

  claim if succeeds {
    every row in rows { result.any(unit => unit.name == row.unit) }
  }

  by_unit = group_by_unit(rows)
  sorted_keys(by_unit).map(unit => history(unit, by_unit[unit], dates))
}

fn sorted_keys(by_unit: Map<Text, Map<Date, F64>>) -> List<Text> {
  claim every j in 0..result.size {
    every i in 0..j { result[i] < result[j] }
  }

  claim every unit: Text { result.has(unit) == by_unit.has(unit) }

  by_unit.keys().sorted()
}

fn group_by_unit(rows: [Observation]) -> Map<Text, Map<Date, F64>> fails InputError {
  claim succeeds == has_no_repeat(rows)
  claim if succeeds { holds_just(result, rows) }

  var by_unit = Map<Text, Map<Date, F64>>()
  for at, row in rows {
    invariant has_no_repeat(rows[..at]) and holds_just(by_unit, rows[..at])

    edit outcomes = by_unit.get_or_insert(row.unit, Map())
    if outcomes.has(row.date) { fail :repeated_outcome(row.unit, row.date) }
    outcomes[row.date] = row.outcome
  }

  by_unit
}

// Returns each date that any row has, in rising order.
fn dates_of(rows: [Observation]) -> List<Date> {
  claim every i in 1..result.size { result[i - 1] < result[i] }
  claim every row in rows { result.has(row.date) }
  claim every date in result { rows.any(row => row.date == date) }

  var dates = Set<Date>()
  for row in rows { dates.add(row.date) }
  dates.keys().sorted()
}

fn history(name: Str, by_date: Map<Date, F64>, dates: [Date]) -> History fails InputError {
  claim succeeds == every date in dates { by_date.has(date) }
  claim if succeeds {
    result.name == name
      and result.outcomes.size == dates.size
      and every t, date in dates { identical(result.outcomes[t], by_date[date]) }
  }

  History {
    name,
    outcomes: dates.map(date => by_date.get(date) else fail InputError.missing_outcome(name, date)),
  }
}

pub spec fn are_complete(rows: [Observation], treated: Str) -> Bool {
  has_no_repeat(rows) and has_no_hole(rows) and rows.any(row => row.unit == treated)
}

spec fn has_no_repeat(rows: [Observation]) -> Bool {
  every i in 0..rows.size {
    every j in 0..i { rows[i].unit != rows[j].unit or rows[i].date != rows[j].date }
  }
}

// Each unit has a row for each date that any unit has.
spec fn has_no_hole(rows: [Observation]) -> Bool {
  every a in rows {
    every b in rows { has_row(rows, a.unit, b.date) }
  }
}

// The study has every row's outcome in its place, and nothing that no row gave.
pub spec fn arranges(study: Study, rows: [Observation], treated: Str, change: Date) -> Bool {
  study.change == change
    and study.treated.name == treated
    and (every i in 1..study.dates.size { study.dates[i - 1] < study.dates[i] })
    and (every j in 1..study.donors.size { study.donors[j - 1].name < study.donors[j].name })
    and comes_from(rows, study.treated, study.dates)
    and (every donor in study.donors {
      donor.name != treated and comes_from(rows, donor, study.dates)
    })
    and every row in rows {
      study.dates.has(row.date)
        and (row.unit == treated or study.donors.any(donor => donor.name == row.unit))
    }
}

spec fn comes_from(rows: [Observation], unit: History, dates: [Date]) -> Bool {
  unit.outcomes.size == dates.size and every t, date in dates {
    any row in rows {
      row.unit == unit.name and row.date == date and identical(row.outcome, unit.outcomes[t])
    }
  }
}

spec fn has_row(rows: [Observation], unit: Str, date: Date) -> Bool {
  any row in rows { row.unit == unit and row.date == date }
}

spec fn holds_just(by_unit: Map<Text, Map<Date, F64>>, rows: [Observation]) -> Bool {
  (every row in rows {
    by_unit.has(row.unit)
      and by_unit[row.unit].has(row.date)
      and identical(by_unit[row.unit][row.date], row.outcome)
  })
    and every unit: Text {
      if by_unit.has(unit) {
        (any row in rows { row.unit == unit }) and every date: Date {
          if by_unit[unit].has(date) { has_row(rows, unit, date) }
        }
      }
    }
}

pub spec fn has_outcome(study: Study, row: Observation) -> Bool {
  is_in(row, study.treated, study.dates)
    or any donor in study.donors { is_in(row, donor, study.dates) }
}

spec fn is_in(row: Observation, unit: History, dates: [Date]) -> Bool {
  unit.name == row.unit and unit.outcomes.size == dates.size and any t, date in dates {
    date == row.date and identical(unit.outcomes[t], row.outcome)
  }
}
