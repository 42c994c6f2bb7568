// What the user supplies, and the checks that it has to pass.
import time { Date }
import ./blend
import ./sizes { Sizing }

// The largest magnitude that an outcome may have. It leaves room to add up the gaps of any history
// without overflowing an F64.
const max_outcome = 1e290

// The limits for resizing. They keep a factor between 1e-180 and 1e180, so that a resized outcome
// is within `max_outcome`, whichever two units are compared.
const max_to_resize = 1e90
const min_mean_to_scale = 1e-90

// With fewer earlier dates than this, a run of zeros is too short to say that a donor was closed.
const min_dates_to_spot_opening = 4

// One unit's outcomes, with one for each of the study's dates.
pub data History { name: Text, outcomes: List<F64> }

// `dates` are in rising order, and those from `change` onward count as after the change. `treated`
// is the unit that changed, and `donors` are the untouched ones.
pub data Study { dates: List<Date>, change: Date, treated: History, donors: List<History> }

pub type InputError =
  | date_out_of_order(Date)
  | nothing_before_change
  | nothing_after_change
  | too_few_donors
  | repeated_unit(Text)
  | wrong_length(Text)
  | bad_outcome(unit: Text, date: Date)
  | bad_tolerance
  | unknown_unit(Text)
  | missing_outcome(unit: Text, date: Date)
  | repeated_outcome(unit: Text, date: Date)
  | too_few_dates_to_resize
  | negative_outcome(unit: Text, date: Date)
  | all_zero(Text)
  | too_extreme_to_resize(Text)
  | missing_only_later(unit: Text, date: Date)
  | almost_no_history(Text)
  | copied_donors(List<Text>)

InputError is Shown {
  fn text(self) -> Text {
    match self {
      :date_out_of_order(date) => "{date} isn't later than the date before it"
      :nothing_before_change => "no date is before the change"
      :nothing_after_change => "no date is on or after the change"
      :too_few_donors => "placebos need at least two untouched units"
      :repeated_unit(unit) => "more than one unit is named {unit}"
      :wrong_length(unit) => "{unit} doesn't have exactly one outcome for each date"
      :bad_outcome(unit, date) => "the outcome of {unit} on {date} isn't a number within ±1e290"
      :bad_tolerance => "the tolerance has to be a number that's zero or more"
      :unknown_unit(unit) => "no unit is named {unit}"
      :missing_outcome(unit, date) => "{unit} has no outcome on {date}"
      :repeated_outcome(unit, date) => "{unit} has more than one outcome on {date}"
      :too_few_dates_to_resize => "resizing needs at least two dates before the change"
      :negative_outcome(unit, date) => "{unit} can't be scaled, as it's negative on {date}"
      :all_zero(unit) => "{unit} can't be scaled, as it's always zero before the change"
      :too_extreme_to_resize(unit) => "the outcomes of {unit} are too large or too small to resize"
      :missing_only_later(unit, date) =>
        "{unit} has no outcome on {date}, and can't be left out for a date on or after the change"
      :almost_no_history(unit) =>
        "{unit} can't be resized, as it has almost no history before the change"
      :copied_donors(units) => "{listed(units)} are copies, with equal outcomes on every date"
    }
  }
}

// Joins names as in "X, Y and Z".
fn listed(names: [Text]) -> Text {
  if names.size < 2 { return names.join("") }
  last = names.size - 1
  names[..last].join(", ") + " and " + names[last]
}

// Returns how many dates are before the change.
pub fn Study.earlier_count(self) -> Size {
  claim result == earlier_count_of(self)

  @dates.count(date => date < @change)
}

pub spec fn earlier_count_of(study: Study) -> Int { study.dates.count(date => date < study.change) }

pub spec fn Study.before_change(self, unit: History) -> [F64] {
  unit.outcomes.first_items(earlier_count_of(self))
}

// Makes every check that `analyze` needs of a study, in the order that decides which refusal is
// given.
internal fn Study.validate_for(self, sizing: Sizing) fails InputError {
  claim never panics
  claim terminates
  claim succeeds == @is_valid_for(sizing)

  @validate()
  @validate_sizing(sizing)
  @validate_no_copies()
  @validate_no_new_store(sizing)
}

pub spec fn Study.is_valid_for(self, sizing: Sizing) -> Bool {
  @is_valid() and @has_valid_sizing(sizing) and @has_no_copies() and @has_no_new_store(sizing)
}

// Checks that the study is well formed, which the other checks rely on.
pub fn Study.validate(self) fails InputError {
  claim never panics
  claim terminates
  claim succeeds == @is_valid()

  @validate_dates()
  @validate_units()
}

pub spec fn Study.is_valid(self) -> Bool { @has_valid_dates() and @has_valid_units() }

fn Study.validate_dates(self) fails InputError {
  claim succeeds == @has_valid_dates()

  for i in 1..@dates.size {
    if @dates[i] <= @dates[i - 1] { fail :date_out_of_order(@dates[i]) }
  }

  if @earlier_count() == 0 { fail :nothing_before_change }
  if @earlier_count() == @dates.size { fail :nothing_after_change }
}

spec fn Study.has_valid_dates(self) -> Bool {
  (every i in 1..@dates.size { @dates[i - 1] < @dates[i] })
    and @dates.any(date => date < @change)
    and @dates.any(date => date >= @change)
}

fn Study.validate_units(self) fails InputError {
  claim succeeds == @has_valid_units()

  if @donors.size < 2 { fail :too_few_donors }

  @treated.validate(@dates)
  var names = Set<Text>()
  for at, donor in @donors {
    // `names` holds just those of the donors so far.
    invariant every j in 0..at { names.has(@donors[j].name) }
    invariant every name in names {
      any j in 0..at { @donors[j].name == name }
    }

    // A unit that's listed twice would be its own perfect stand-in.
    if donor.name == @treated.name or names.has(donor.name) { fail :repeated_unit(donor.name) }
    names.add(donor.name)
    donor.validate(@dates)
  }
}

spec fn Study.has_valid_units(self) -> Bool {
  @donors.size >= 2
    and @treated.is_valid(@dates)
    and (every donor in @donors { donor.is_valid(@dates) and donor.name != @treated.name })
    and every i in 0..@donors.size {
      every j in 0..i { @donors[i].name != @donors[j].name }
    }
}

fn History.validate(self, dates: [Date]) fails InputError {
  claim succeeds == @is_valid(dates)

  if @outcomes.size != dates.size { fail :wrong_length(@name) }
  for t, outcome in @outcomes {
    if is_bad_number(outcome) { fail :bad_outcome(@name, dates[t]) }
  }
}

pub spec fn History.is_valid(self, dates: [Date]) -> Bool {
  @outcomes.size == dates.size and every outcome in @outcomes { -1e290 <= outcome <= 1e290 }
}

pub fn is_bad_number(outcome: F64) -> Bool { outcome.is_nan() or outcome.abs() > max_outcome }

// Checks what the placebos need as well, so that a refusal doesn't depend on the tolerance.
pub fn Study.validate_sizing(self, sizing: Sizing) fails InputError {
  proved require @is_valid()

  claim never panics
  claim terminates
  claim succeeds == @has_valid_sizing(sizing)

  if sizing is :as_they_are { return }
  earlier_count = @earlier_count()

  // With one date, every resized donor would fit perfectly.
  if earlier_count < 2 { fail :too_few_dates_to_resize }
  if sizing is :scaled {
    @treated.validate_signs(@dates[..earlier_count])
    for donor in @donors { donor.validate_signs(@dates[..earlier_count]) }
  }

  @treated.validate_range(sizing, earlier_count)
  for donor in @donors { donor.validate_range(sizing, earlier_count) }
}

pub spec fn Study.has_valid_sizing(self, sizing: Sizing) -> Bool {
  sizing is :as_they_are
    or (earlier_count_of(self) >= 2
      and @can_resize(@treated, sizing)
      and every donor in @donors { @can_resize(donor, sizing) })
}

spec fn Study.can_resize(self, unit: History, sizing: Sizing) -> Bool {
  earlier = @before_change(unit)
  sizes.is_in_range(sizing, unit.outcomes, earlier.size)
    and (sizing is not :scaled or has_valid_signs(earlier))
}

fn History.validate_signs(self, earlier_dates: [Date]) fails InputError {
  require earlier_dates.size <= @outcomes.size

  proved require every outcome in @outcomes { -1e290 <= outcome <= 1e290 }

  claim succeeds == has_valid_signs(@outcomes[..earlier_dates.size])

  earlier = @outcomes[..earlier_dates.size]
  if earlier.find_where(outcome => outcome < 0.0) is some(t) {
    fail :negative_outcome(@name, earlier_dates[t])
  }

  if earlier.all(outcome => outcome == 0.0) { fail :all_zero(@name) }
}

spec fn has_valid_signs(earlier: [F64]) -> Bool {
  (every outcome in earlier { outcome >= 0.0 }) and any outcome in earlier { outcome > 0.0 }
}

fn History.validate_range(self, sizing: Sizing, earlier_count: Size) fails InputError {
  require earlier_count <= @outcomes.size

  proved require sizing is not :as_they_are

  claim succeeds == sizes.is_in_range(sizing, @outcomes, earlier_count)

  mean = sizes.mean(@outcomes[..earlier_count])
  lowest_mean = if sizing is :scaled { min_mean_to_scale } else { -max_to_resize }
  is_in_range =
    lowest_mean <= mean <= max_to_resize and @outcomes.all(it => it.abs() <= max_to_resize)
  if not is_in_range { fail :too_extreme_to_resize(@name) }
}

// Each copy is its twin's perfect stand-in, so both would score 0 and still count in the rank.
fn Study.validate_no_copies(self) fails InputError {
  proved require @is_valid()

  claim succeeds == @has_no_copies()

  if first_with_copy(@donors) is some(first) {
    copies = @donors.filter(donor => donor.outcomes == @donors[first].outcomes)
    fail :copied_donors(copies.map(donor => donor.name))
  }
}

spec fn Study.has_no_copies(self) -> Bool { all_differ(@donors) }

spec fn all_differ(donors: [History]) -> Bool {
  every i in 0..donors.size {
    every j in 0..i { donors[i].outcomes != donors[j].outcomes }
  }
}

// Comparing every pair would take far longer than a fit, if there are many donors.
fn first_with_copy(donors: [History]) -> Size? {
  proved require every donor in donors { blend.are_outcomes(donor.outcomes) }

  claim (result is none) == all_differ(donors)
  claim if result is some(first) { first < donors.size }

  var later_keys = Set<List<u64>>(), first: Size? = none
  for at, donor in reverse donors {
    invariant every j in at..donors.size { later_keys.has(key_of(donors[j].outcomes)) }
    invariant every key in later_keys {
      any j in at..donors.size { key_of(donors[j].outcomes) == key }
    }

    invariant (first is none) == every i in at..donors.size {
      every j in at..i { key_of(donors[i].outcomes) != key_of(donors[j].outcomes) }
    }

    key = key_of(donor.outcomes)
    if later_keys.has(key) { first = at }
    later_keys.add(key)
  }

  prove every i in 0..donors.size {
    every j in 0..i {
      (key_of(donors[i].outcomes) == key_of(donors[j].outcomes))
        == (donors[i].outcomes == donors[j].outcomes)
    }
  }

  first
}

// A float can't be a key. Zero and minus zero are the only equal outcomes whose bits differ.
fn key_of(outcomes: [F64]) -> List<u64> {
  outcomes.map(outcome => if outcome == 0.0 { 0 } else { outcome.bits() })
}

// A store that has just opened would be resized by the zeros from while it was closed.
fn Study.validate_no_new_store(self, sizing: Sizing) fails InputError {
  proved require @is_valid()

  claim succeeds == @has_no_new_store(sizing)

  earlier_count = @earlier_count()
  if sizing is :as_they_are or earlier_count < min_dates_to_spot_opening { return }
  for donor in @donors {
    if donor.outcomes[..earlier_count - 1].all(outcome => outcome == 0.0) {
      fail :almost_no_history(donor.name)
    }
  }
}

// With four or more earlier dates, a donor that's resized has an outcome other than zero on one
// that isn't the last.
spec fn Study.has_no_new_store(self, sizing: Sizing) -> Bool {
  sizing is :as_they_are or every donor in @donors { has_history(@before_change(donor)) }
}

spec fn has_history(earlier: [F64]) -> Bool {
  earlier.size < 4 or any t in 0..earlier.size - 1 { earlier[t] != 0.0 }
}

// `analyze` doesn't use this. It's kept because an importer can call any `pub` method of Study.
pub fn Study.validate_donors(self, sizing: Sizing) fails InputError {
  proved require @is_valid()

  claim never panics
  claim terminates
  claim succeeds == @has_valid_donors(sizing)

  @validate_no_copies()
  @validate_no_new_store(sizing)
}

pub spec fn Study.has_valid_donors(self, sizing: Sizing) -> Bool {
  @has_no_copies() and @has_no_new_store(sizing)
}
