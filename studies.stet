// What the user supplies, and the checks that it has to pass.
import time { Date }

// The largest magnitude that an outcome may have. It leaves room to add up the gaps of any history
// without overflowing an F64.
const max_outcome = 1e290

// One unit's outcomes, with one for each of the study's dates.
pub data History { name: Text, outcomes: List<F64> }

// `dates` are in rising order, and those from `change` onward count as after the change. `treated`
// is the unit that changed, and `donors` are the untouched ones.
pub data Study { dates: List<Date>, change: Date, treated: History, donors: List<History> }

pub type InputError =
  | date_out_of_order(Date)
  | nothing_before_change
  | nothing_after_change
  | too_few_donors
  | repeated_unit(Text)
  | wrong_length(Text)
  | bad_outcome(unit: Text, date: Date)
  | bad_tolerance
  | unknown_unit(Text)
  | missing_outcome(unit: Text, date: Date)
  | repeated_outcome(unit: Text, date: Date)

InputError is Shown {
  fn text(self) -> Text {
    match self {
      :date_out_of_order(date) => "{date} isn't later than the date before it"
      :nothing_before_change => "no date is before the change"
      :nothing_after_change => "no date is on or after the change"
      :too_few_donors => "placebos need at least two untouched units"
      :repeated_unit(unit) => "more than one unit is named {unit}"
      :wrong_length(unit) => "{unit} doesn't have exactly one outcome for each date"
      :bad_outcome(unit, date) => "the outcome of {unit} on {date} isn't a number within ±1e290"
      :bad_tolerance => "the tolerance has to be a number that's zero or more"
      :unknown_unit(unit) => "no unit is named {unit}"
      :missing_outcome(unit, date) => "{unit} has no outcome on {date}"
      :repeated_outcome(unit, date) => "{unit} has more than one outcome on {date}"
    }
  }
}

// Returns how many dates are before the change.
pub fn Study.earlier_count(self) -> Size { @dates.count(date => date < @change) }

pub fn Study.validate(self) fails InputError {
  claim never panics
  claim terminates
  claim succeeds == @is_valid()

  for i in 1..@dates.size {
    if @dates[i] <= @dates[i - 1] { fail :date_out_of_order(@dates[i]) }
  }

  if @earlier_count() == 0 { fail :nothing_before_change }
  if @earlier_count() == @dates.size { fail :nothing_after_change }
  if @donors.size < 2 { fail :too_few_donors }

  @treated.validate(@dates)
  var names = Set<Text>()
  for at, donor in @donors {
    invariant every j in 0..at { names.has(@donors[j].name) }
    invariant every name in names {
      any j in 0..at { @donors[j].name == name }
    }

    // A unit that's listed twice would be its own perfect stand-in.
    if donor.name == @treated.name or names.has(donor.name) { fail :repeated_unit(donor.name) }
    names.add(donor.name)
    donor.validate(@dates)
  }
}

fn History.validate(self, dates: [Date]) fails InputError {
  claim succeeds == @is_valid(dates)

  if @outcomes.size != dates.size { fail :wrong_length(@name) }
  for t, outcome in @outcomes {
    if outcome.is_nan() or outcome.abs() > max_outcome { fail :bad_outcome(@name, dates[t]) }
  }
}

pub spec fn Study.is_valid(self) -> Bool {
  (every i in 1..@dates.size { @dates[i - 1] < @dates[i] })
    and @dates.any(date => date < @change)
    and @dates.any(date => date >= @change)
    and @donors.size >= 2
    and @treated.is_valid(@dates)
    and (every donor in @donors { donor.is_valid(@dates) and donor.name != @treated.name })
    and every i in 0..@donors.size {
      every j in 0..i { @donors[i].name != @donors[j].name }
    }
}

pub spec fn History.is_valid(self, dates: [Date]) -> Bool {
  @outcomes.size == dates.size and every outcome in @outcomes { -1e290 <= outcome <= 1e290 }
}

pub spec fn Study.before_change(self, unit: History) -> [F64] {
  unit.outcomes.first_items(@dates.count(date => date < @change))
}
