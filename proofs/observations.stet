// Why the rows that remain make a study, and why the counts of missing dates are right.
part of observations

proof fn the_rest_are_complete(
  rows: [Observation],
  treated: Str,
  change: Date,
  left_out: [LeftOut],
) {
  require can_leave_out(rows, treated, change)
  require every row in rows {
    is_listed(left_out, row.unit) == lacks_earlier_date(rows, row.unit, change)
  }

  spec kept = without_donors(rows, left_out)
  claim are_complete(kept, treated)
  claim every row in rows { has_row(kept, treated, row.date) }
  claim every row in kept { rows.any(it => it.date == row.date) }

  prove every a in kept {
    has_every_date(rows, a.unit) and not is_listed(left_out, a.unit)
  }

  prove every a in kept {
    every b in rows { has_row(kept, a.unit, b.date) }
  } by {
    a_unit_keeps_its_rows(rows, left_out, a.unit)
  }

  a_unit_keeps_its_rows(rows, left_out, treated)
}

proof fn a_unit_keeps_its_rows(rows: [Observation], left_out: [LeftOut], unit: Str) {
  require has_every_date(rows, unit), not is_listed(left_out, unit)

  claim every row in rows { has_row(without_donors(rows, left_out), unit, row.date) }
}

proof fn dates_are_kept(
  study: Study,
  rows: [Observation],
  kept: [Observation],
  treated: Str,
  change: Date,
) {
  require arranges(study, kept, treated, change)
  require every row in rows { has_row(kept, treated, row.date) }
  require every row in kept { rows.any(it => it.date == row.date) }

  claim are_dates_of(study.dates, rows)
}

proof fn shortfalls_describe_the_rows(
  found: [LeftOut],
  by_unit: Map<Text, Map<Date, F64>>,
  rows: [Observation],
  dates: [Date],
) {
  require holds_just(by_unit, rows),
    are_dates_of(dates, rows),
    are_shortfalls(found, by_unit, dates)

  claim every it in found { it.describes(rows, dates) }
  claim every row in rows { is_listed(found, row.unit) or has_every_date(rows, row.unit) }

  prove every it in found { it.describes(rows, dates) } by {
    prove every date in dates { by_unit[it.donor].has(date) == has_row(rows, it.donor, date) }
    count_same(
      dates,
      date => not by_unit[it.donor].has(date),
      date => not has_row(rows, it.donor, date),
    )
  }
}

proof fn first_missing_dates_decide(
  found: [LeftOut],
  rows: [Observation],
  dates: [Date],
  change: Date,
) {
  require are_dates_of(dates, rows), every it in found { it.describes(rows, dates) }

  claim every it in found {
    not has_every_date(rows, it.donor)
      and lacks_earlier_date(rows, it.donor, change) == (it.first_missing < change)
  }
}

proof fn dates_are_unique(a: [Date], b: [Date], rows: [Observation]) {
  require are_dates_of(a, rows), are_dates_of(b, rows)

  claim identical(a, b)

  same_members_sorted(a, b, (x, y) => x < y)
}

proof fn keys_are_counted(by_date: Map<Date, F64>, dates: [Date]) {
  require every i in 1..dates.size { dates[i - 1] < dates[i] }
  require every date, _ in by_date { dates.has(date) }

  claim dates.count(date => not by_date.has(date)) == dates.size - by_date.size

  spec present = dates.filter(date => by_date.has(date))
  pigeonhole(present, date => date, by_date.keys())
  pigeonhole(by_date.keys(), date => date, present)
}
