// Turns rows of a unit, a date and an outcome, as a database or a CSV file has them, into a study.
part proofs/observations

import time { Date }
import ./studies { History, InputError, Study }

pub data Observation { unit: Text, date: Date, outcome: F64 }

pub data LeftOut { donor: Text, first_missing: Date, missing_count: Size }

pub fn to_study(rows: [Observation], treated: Str, change: Date) -> Study fails InputError {
  claim succeeds == are_complete(rows, treated)
  claim if succeeds { arranges(result, rows, treated, change) }

  dates = dates_of(rows)
  var donors = histories_of(rows, dates)
  position = donors.find_where(unit => unit.name == treated) else fail :unknown_unit(treated)

  Study { dates, change, treated: donors.remove(position), donors }
}

// Removes the rows of each donor that lacks a date before the change, and arranges the rest.
pub fn to_study_leaving_out(
  rows: [Observation],
  treated: Str,
  change: Date,
) -> (Study, List<LeftOut>) fails InputError {
  claim succeeds == can_leave_out(rows, treated, change)
  claim if succeeds { tells_of(result.1, rows, result.0.dates, change) }
  claim if succeeds { are_dates_of(result.0.dates, rows) }
  claim if succeeds {
    arranges(result.0, without_donors(rows, result.1), treated, change)
  }

  claim if succeeds {
    to_study(without_donors(rows, result.1), treated, change) returns by_hand
      and identical(result.0, by_hand)
  }

  left_out = donors_to_leave_out(rows, treated, change)
  names = Set.of(left_out.map(it => it.donor))
  kept = rows.filter(row => not names.has(row.unit))
  prove every row in rows { names.has(row.unit) == is_listed(left_out, row.unit) }
  prove identical(kept, without_donors(rows, left_out))
  proof the_rest_are_complete(rows, treated, change, left_out)
  study = to_study(kept, treated, change)
  spec dates = dates_of(rows)
  proof dates_are_kept(study, rows, kept, treated, change)
  proof dates_are_unique(study.dates, dates, rows)
  (study, left_out)
}

fn donors_to_leave_out(rows: [Observation], treated: Str, change: Date) -> List<LeftOut>
    fails InputError {
  claim succeeds == can_leave_out(rows, treated, change)
  claim if succeeds { tells_of(result, rows, dates_of(rows), change) }

  by_unit = group_by_unit(rows)

  // `analyze` never sees a donor that's left out, so it couldn't refuse that one's bad number.
  if rows.first_where(row => studies.is_bad_number(row.outcome)) is some(bad) {
    fail :bad_outcome(bad.unit, bad.date)
  }

  dates = dates_of(rows)
  if not by_unit.has(treated) { fail :unknown_unit(treated) }
  if shortfall(treated, by_unit[treated], dates) is some(mine) {
    fail :missing_outcome(treated, mine.first_missing)
  }

  left_out = shortfalls(by_unit, dates)
  proof shortfalls_describe_the_rows(left_out, by_unit, rows, dates)
  proof first_missing_dates_decide(left_out, rows, dates, change)

  // Leaving out a donor for a later date alone would let what came after the change move the blend.
  if left_out.first_where(it => it.first_missing >= change) is some(late) {
    fail :missing_only_later(late.donor, late.first_missing)
  }

  left_out
}

fn shortfalls(by_unit: Map<Text, Map<Date, F64>>, dates: [Date]) -> List<LeftOut> {
  proved require every i in 1..dates.size { dates[i - 1] < dates[i] }
  proved require every _, by_date in by_unit {
    every date, _ in by_date { dates.has(date) }
  }

  claim every j in 1..result.size { result[j - 1].donor < result[j].donor }
  claim are_shortfalls(result, by_unit, dates)

  units = sorted_keys(by_unit)
  var found = List<LeftOut>()
  for at, unit in units {
    invariant every it in found {
      every k in at..units.size { it.donor < units[k] }
    }

    invariant every it in found {
      by_unit.has(it.donor) and it.is_shortfall_of(by_unit[it.donor], dates)
    }

    invariant every k in 0..at {
      is_listed(found, units[k]) or every date in dates { by_unit[units[k]].has(date) }
    }

    if shortfall(unit, by_unit[unit], dates) is some(it) { found.push(it) }
  }

  found
}

// Returns what a unit lacks, or none if it has every date.
fn shortfall(unit: Str, by_date: Map<Date, F64>, dates: [Date]) -> LeftOut? {
  proved require every i in 1..dates.size { dates[i - 1] < dates[i] }
  proved require every date, _ in by_date { dates.has(date) }

  claim (result is none) == every date in dates { by_date.has(date) }
  claim if result is some(it) { it.donor == unit and it.is_shortfall_of(by_date, dates) }

  proof keys_are_counted(by_date, dates)
  first_missing = try dates.first_where(date => not by_date.has(date))
  LeftOut { donor: unit, first_missing, missing_count: dates.size - by_date.size }
}

// Sorting the units keeps the order of the rows from deciding a tie between donors.
fn histories_of(rows: [Observation], dates: [Date]) -> List<History> fails InputError {
  claim succeeds
    == (has_no_repeat(rows) and every row in rows {
      every date in dates { has_row(rows, row.unit, date) }
    })

  claim if succeeds {
    every j in 0..result.size {
      every i in 0..j { result[i].name < result[j].name }
    }
  }

  claim if succeeds {
    every unit in result {
      comes_from(rows, unit, dates) and rows.any(row => row.unit == unit.name)
    }
  }

  claim if succeeds {
    every row in rows { result.any(unit => unit.name == row.unit) }
  }

  by_unit = group_by_unit(rows)
  sorted_keys(by_unit).map(unit => history(unit, by_unit[unit], dates))
}

fn sorted_keys(by_unit: Map<Text, Map<Date, F64>>) -> List<Text> {
  claim every j in 0..result.size {
    every i in 0..j { result[i] < result[j] }
  }

  claim every unit: Text { result.has(unit) == by_unit.has(unit) }

  by_unit.keys().sorted()
}

fn group_by_unit(rows: [Observation]) -> Map<Text, Map<Date, F64>> fails InputError {
  claim succeeds == has_no_repeat(rows)
  claim if succeeds { holds_just(result, rows) }

  var by_unit = Map<Text, Map<Date, F64>>()
  for at, row in rows {
    invariant has_no_repeat(rows[..at]) and holds_just(by_unit, rows[..at])

    edit outcomes = by_unit.get_or_insert(row.unit, Map())
    if outcomes.has(row.date) { fail :repeated_outcome(row.unit, row.date) }
    outcomes[row.date] = row.outcome
  }

  by_unit
}

// Returns each date that any row has, in rising order.
fn dates_of(rows: [Observation]) -> List<Date> {
  claim every i in 1..result.size { result[i - 1] < result[i] }
  claim every row in rows { result.has(row.date) }
  claim every date in result { rows.any(row => row.date == date) }

  var dates = Set<Date>()
  for row in rows { dates.add(row.date) }
  dates.keys().sorted()
}

fn history(name: Str, by_date: Map<Date, F64>, dates: [Date]) -> History fails InputError {
  claim succeeds == every date in dates { by_date.has(date) }
  claim if succeeds {
    result.name == name
      and result.outcomes.size == dates.size
      and every t, date in dates { identical(result.outcomes[t], by_date[date]) }
  }

  History {
    name,
    outcomes: dates.map(date => by_date.get(date) else fail InputError.missing_outcome(name, date)),
  }
}

pub spec fn are_complete(rows: [Observation], treated: Str) -> Bool {
  has_no_repeat(rows) and has_no_hole(rows) and rows.any(row => row.unit == treated)
}

spec fn has_no_repeat(rows: [Observation]) -> Bool {
  every i in 0..rows.size {
    every j in 0..i { rows[i].unit != rows[j].unit or rows[i].date != rows[j].date }
  }
}

// Each unit has a row for each date that any unit has.
spec fn has_no_hole(rows: [Observation]) -> Bool {
  every a in rows {
    every b in rows { has_row(rows, a.unit, b.date) }
  }
}

// The treated unit has every date, and so does each donor, unless it lacks one before the change.
pub spec fn can_leave_out(rows: [Observation], treated: Str, change: Date) -> Bool {
  has_no_repeat(rows)
    and (every row in rows { -1e290 <= row.outcome <= 1e290 })
    and rows.any(row => row.unit == treated)
    and has_every_date(rows, treated)
    and every row in rows {
      has_every_date(rows, row.unit) or lacks_earlier_date(rows, row.unit, change)
    }
}

spec fn has_every_date(rows: [Observation], unit: Str) -> Bool {
  every row in rows { has_row(rows, unit, row.date) }
}

spec fn lacks_earlier_date(rows: [Observation], unit: Str, change: Date) -> Bool {
  any row in rows { row.date < change and not has_row(rows, unit, row.date) }
}

// `left_out` has just the units that lack a date before the change, in order of name.
pub spec fn tells_of(
  left_out: [LeftOut],
  rows: [Observation],
  dates: [Date],
  change: Date,
) -> Bool {
  (every j in 1..left_out.size { left_out[j - 1].donor < left_out[j].donor })
    and (every row in rows {
      is_listed(left_out, row.unit) == lacks_earlier_date(rows, row.unit, change)
    })
    and every it in left_out { it.describes(rows, dates) }
}

spec fn LeftOut.describes(self, rows: [Observation], dates: [Date]) -> Bool {
  rows.any(row => row.unit == @donor)
    and dates.has(@first_missing)
    and not has_row(rows, @donor, @first_missing)
    and (every date in dates { date >= @first_missing or has_row(rows, @donor, date) })
    and @missing_count == dates.count(date => not has_row(rows, @donor, date))
}

spec fn are_shortfalls(
  found: [LeftOut],
  by_unit: Map<Text, Map<Date, F64>>,
  dates: [Date],
) -> Bool {
  (every it in found {
    by_unit.has(it.donor) and it.is_shortfall_of(by_unit[it.donor], dates)
  })
    and every unit, by_date in by_unit {
      is_listed(found, unit) or every date in dates { by_date.has(date) }
    }
}

spec fn LeftOut.is_shortfall_of(self, by_date: Map<Date, F64>, dates: [Date]) -> Bool {
  dates.has(@first_missing)
    and not by_date.has(@first_missing)
    and (every date in dates { date >= @first_missing or by_date.has(date) })
    and @missing_count == dates.count(date => not by_date.has(date))
}

pub spec fn is_listed(left_out: [LeftOut], unit: Str) -> Bool {
  any it in left_out { it.donor == unit }
}

pub spec fn without_donors(rows: [Observation], left_out: [LeftOut]) -> [Observation] {
  rows.filter(row => not is_listed(left_out, row.unit))
}

// Each of `others` that's before the change is in `rows` too.
pub spec fn has_earlier_rows_of(rows: [Observation], others: [Observation], change: Date) -> Bool {
  every other in others {
    other.date >= change or any row in rows { identical(row, other) }
  }
}

// `dates` are those that any row has, in rising order.
pub spec fn are_dates_of(dates: [Date], rows: [Observation]) -> Bool {
  (every i in 1..dates.size { dates[i - 1] < dates[i] })
    and (every row in rows { dates.has(row.date) })
    and every date in dates { rows.any(row => row.date == date) }
}

// The study has every row's outcome in its place, and nothing that no row gave.
pub spec fn arranges(study: Study, rows: [Observation], treated: Str, change: Date) -> Bool {
  study.change == change
    and study.treated.name == treated
    and (every i in 1..study.dates.size { study.dates[i - 1] < study.dates[i] })
    and (every j in 1..study.donors.size { study.donors[j - 1].name < study.donors[j].name })
    and comes_from(rows, study.treated, study.dates)
    and (every donor in study.donors {
      donor.name != treated and comes_from(rows, donor, study.dates)
    })
    and every row in rows {
      study.dates.has(row.date)
        and (row.unit == treated or study.donors.any(donor => donor.name == row.unit))
    }
}

pub spec fn comes_from(rows: [Observation], unit: History, dates: [Date]) -> Bool {
  unit.outcomes.size == dates.size and every t, date in dates {
    any row in rows {
      row.unit == unit.name and row.date == date and identical(row.outcome, unit.outcomes[t])
    }
  }
}

spec fn has_row(rows: [Observation], unit: Str, date: Date) -> Bool {
  any row in rows { row.unit == unit and row.date == date }
}

spec fn holds_just(by_unit: Map<Text, Map<Date, F64>>, rows: [Observation]) -> Bool {
  (every row in rows {
    by_unit.has(row.unit)
      and by_unit[row.unit].has(row.date)
      and identical(by_unit[row.unit][row.date], row.outcome)
  })
    and every unit: Text {
      if by_unit.has(unit) {
        (any row in rows { row.unit == unit }) and every date: Date {
          if by_unit[unit].has(date) { has_row(rows, unit, date) }
        }
      }
    }
}

pub spec fn has_outcome(study: Study, row: Observation) -> Bool {
  is_in(row, study.treated, study.dates)
    or any donor in study.donors { is_in(row, donor, study.dates) }
}

spec fn is_in(row: Observation, unit: History, dates: [Date]) -> Bool {
  unit.name == row.unit and unit.outcomes.size == dates.size and any t, date in dates {
    date == row.date and identical(unit.outcomes[t], row.outcome)
  }
}
