// Why the rows that remain make a study, and why the counts of missing dates are right.
part of observations

proof fn the_rest_are_complete(
  rows: [Observation],
  treated: Str,
  change: Date,
  left_out: [LeftOut],
) {
  require can_leave_out(rows, treated, change)
  require every row in rows {
    is_listed(left_out, row.unit) == lacks_earlier_date(rows, row.unit, change)
  }

  spec kept = without_donors(rows, left_out)
  claim are_complete(kept, treated)
  claim every row in rows { has_row(kept, treated, row.date) }
  claim every row in kept { rows.any(it => it.date == row.date) }

  prove every a in kept {
    has_every_date(rows, a.unit) and not is_listed(left_out, a.unit)
  }
}

proof fn dates_are_kept(
  study: Study,
  rows: [Observation],
  kept: [Observation],
  treated: Str,
  change: Date,
) {
  require arranges(study, kept, treated, change)
  require every row in rows { has_row(kept, treated, row.date) }
  require every row in kept { rows.any(it => it.date == row.date) }

  claim are_dates_of(study.dates, rows)
}

proof fn shortfalls_describe_the_rows(
  found: [LeftOut],
  by_unit: Map<Text, Map<Date, F64>>,
  rows: [Observation],
  dates: [Date],
) {
  require holds_just(by_unit, rows),
    are_dates_of(dates, rows),
    are_shortfalls(found, by_unit, dates)

  claim every it in found { it.describes(rows, dates) }
  claim every row in rows { is_listed(found, row.unit) or has_every_date(rows, row.unit) }

  prove every it in found { it.describes(rows, dates) } by {
    prove every date in dates { by_unit[it.donor].has(date) == has_row(rows, it.donor, date) }
  }
}

proof fn first_missing_dates_decide(
  found: [LeftOut],
  rows: [Observation],
  dates: [Date],
  change: Date,
) {
  require are_dates_of(dates, rows), every it in found { it.describes(rows, dates) }

  claim every it in found {
    not has_every_date(rows, it.donor)
      and lacks_earlier_date(rows, it.donor, change) == (it.first_missing < change)
  }
}

proof fn dates_are_unique(a: [Date], b: [Date], rows: [Observation]) {
  require are_dates_of(a, rows), are_dates_of(b, rows)

  claim identical(a, b)

  same_members_sorted(a, b, (x, y) => x < y)
}

proof fn keys_are_counted(by_date: Map<Date, F64>, dates: [Date]) {
  require every i in 1..dates.size { dates[i - 1] < dates[i] }
  require every date, _ in by_date { dates.has(date) }

  claim dates.count(date => not by_date.has(date)) == dates.size - by_date.size

  spec present = dates.filter(date => by_date.has(date))
  pigeonhole(present, date => date, by_date.keys())
  pigeonhole(by_date.keys(), date => date, present)
}

// The study has every unit that lacks no date before the change, with its outcomes from the rows.
spec fn has_whole_units(study: Study, rows: [Observation], treated: Str, change: Date) -> Bool {
  study.change == change
    and study.treated.name == treated
    and are_dates_of(study.dates, rows)
    and (every j in 1..study.donors.size { study.donors[j - 1].name < study.donors[j].name })
    and comes_from(rows, study.treated, study.dates)
    and (every donor in study.donors {
      donor.name != treated and comes_from(rows, donor, study.dates)
    })
    and every row in rows {
      row.unit == treated
        or study.donors.any(donor => donor.name == row.unit)
        or lacks_earlier_date(rows, row.unit, change)
    }
}

pub proof fn keeps_its_whole_units(
  study: Study,
  left_out: [LeftOut],
  rows: [Observation],
  treated: Str,
  change: Date,
) {
  require arranges(study, without_donors(rows, left_out), treated, change)
  require are_dates_of(study.dates, rows), tells_of(left_out, rows, study.dates, change)

  claim has_whole_units(study, rows, treated, change)
}

pub proof fn keeps_the_other_rows(
  study: Study,
  left_out: [LeftOut],
  rows: [Observation],
  treated: Str,
  change: Date,
) {
  require arranges(study, without_donors(rows, left_out), treated, change), has_no_repeat(rows)

  claim every row in rows { has_outcome(study, row) or is_listed(left_out, row.unit) }

  spec kept = without_donors(rows, left_out)
  prove has_no_repeat(kept)
}

pub proof fn has_no_listed_unit(
  study: Study,
  left_out: [LeftOut],
  rows: [Observation],
  treated: Str,
  change: Date,
) {
  require arranges(study, without_donors(rows, left_out), treated, change), study.dates.size > 0

  claim not is_listed(left_out, treated)
  claim every donor in study.donors { not is_listed(left_out, donor.name) }
}

spec fn has_earlier_dates_first(study: Study) -> Bool {
  every t, date in study.dates {
    (t < study.before_change(study.treated).size) == (date < study.change)
  }
}

pub proof fn earlier_rows_decide(
  one: Study,
  other: Study,
  a: [Observation],
  b: [Observation],
  treated: Str,
  change: Date,
) {
  require has_whole_units(one, a, treated, change), has_whole_units(other, b, treated, change)
  require has_earlier_rows_of(a, b, change), has_earlier_rows_of(b, a, change), has_no_repeat(a)
  require has_earlier_dates_first(one), has_earlier_dates_first(other)
  require one.dates.any(date => date < change), other.dates.any(date => date < change)

  claim identical(one.donors.map(donor => donor.name), other.donors.map(donor => donor.name))
  claim identical(one.before_change(one.treated), other.before_change(other.treated))
  claim identical(
    one.donors.map(donor => one.before_change(donor)),
    other.donors.map(donor => other.before_change(donor)),
  )

  spec count = one.before_change(one.treated).size
  spec other_count = other.before_change(other.treated).size
  earlier_dates_are_shared(one.dates, other.dates, count, other_count, a, b, change)
  earlier_dates_are_shared(other.dates, one.dates, other_count, count, b, a, change)
  same_members_sorted(one.dates[..count], other.dates[..other_count], (x, y) => x < y)

  prove every donor in one.donors { other.donors.any(it => it.name == donor.name) } by {
    a_whole_unit_is_shared(donor, one.dates, other, a, b, treated, change)
  }

  prove every donor in other.donors { one.donors.any(it => it.name == donor.name) } by {
    a_whole_unit_is_shared(donor, other.dates, one, b, a, treated, change)
  }

  names_are_unique(one.donors, other.donors)

  earlier_outcomes_agree(one.treated, other.treated, one.dates, other.dates, count, a, b, change)
  prove every j, donor in one.donors {
    identical(one.before_change(donor), other.before_change(other.donors[j]))
  } by {
    earlier_outcomes_agree(donor, other.donors[j], one.dates, other.dates, count, a, b, change)
  }
}

proof fn earlier_dates_are_shared(
  dates: [Date],
  others: [Date],
  count: Int,
  other_count: Int,
  a: [Observation],
  b: [Observation],
  change: Date,
) {
  require are_dates_of(dates, a), are_dates_of(others, b), has_earlier_rows_of(b, a, change)
  require 0 <= count <= dates.size, every t, date in dates { (t < count) == (date < change) }
  require 0 <= other_count <= others.size,
    every t, date in others { (t < other_count) == (date < change) }

  claim every date in dates[..count] { others[..other_count].has(date) }
}

proof fn a_whole_unit_is_shared(
  donor: History,
  dates: [Date],
  other: Study,
  a: [Observation],
  b: [Observation],
  treated: Str,
  change: Date,
) {
  require comes_from(a, donor, dates), donor.name != treated, are_dates_of(dates, a)
  require dates.any(date => date < change), has_whole_units(other, b, treated, change)
  require has_earlier_rows_of(a, b, change), has_earlier_rows_of(b, a, change)

  claim other.donors.any(it => it.name == donor.name)

  prove every date in dates { date >= change or has_row(b, donor.name, date) }
}

proof fn names_are_unique(a: [History], b: [History]) {
  require every j in 1..a.size { a[j - 1].name < a[j].name }
  require every j in 1..b.size { b[j - 1].name < b[j].name }
  require every unit in a { b.any(it => it.name == unit.name) }
  require every unit in b { a.any(it => it.name == unit.name) }

  claim identical(a.map(unit => unit.name), b.map(unit => unit.name))

  same_members_sorted(a.map(unit => unit.name), b.map(unit => unit.name), (x, y) => x < y)
}

proof fn earlier_outcomes_agree(
  one: History,
  other: History,
  dates: [Date],
  others: [Date],
  count: Int,
  a: [Observation],
  b: [Observation],
  change: Date,
) {
  require one.name == other.name, comes_from(a, one, dates), comes_from(b, other, others)
  require has_no_repeat(a), has_earlier_rows_of(a, b, change)
  require 0 <= count <= min(dates.size, others.size),
    every t in 0..count { dates[t] == others[t] and dates[t] < change }

  claim identical(one.outcomes[..count], other.outcomes[..count])
}
