// Turns rows of a unit, a date and an outcome, as a database or a CSV file has them, into a study.
import time { Date }
import ./studies { History, InputError, Study }

pub data Observation { unit: Text, date: Date, outcome: F64 }

pub fn to_study(observations: [Observation], treated: Str, change: Date) -> Study fails InputError {
  var by_unit = Map<Text, Map<Date, F64>>(), all_dates = Set<Date>()
  for row in observations {
    edit outcomes = by_unit.get_or_insert(row.unit, Map())
    if outcomes.has(row.date) { fail :repeated_outcome(row.unit, row.date) }
    outcomes[row.date] = row.outcome
    all_dates.add(row.date)
  }

  // Sorting the donors keeps the order of the rows from deciding a tie between them.
  dates = all_dates.keys().sorted()
  var donors = by_unit.keys().sorted().map(unit => history(unit, by_unit[unit], dates))
  position = donors.find_where(unit => unit.name == treated) else fail :unknown_unit(treated)
  Study { dates, change, treated: donors.remove(position), donors }
}

fn history(name: Str, by_date: Map<Date, F64>, dates: [Date]) -> History fails InputError {
  History {
    name,
    outcomes: dates.map(date => by_date.get(date) else fail InputError.missing_outcome(name, date)),
  }
}
