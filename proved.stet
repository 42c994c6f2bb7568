// Laws about the package as a whole. Its users can't import this file.
import time { Date }
import ./standin { Study, analyze }

// Two studies that agree before the change get the same blend, to the last bit, whatever either
// holds from that date onward, and however long it goes on.
pub proof fn later_data_never_moves_the_blend(a: Study, b: Study, tolerance: F64) {
  require identical(a.before_change(a.treated), b.before_change(b.treated))
  require identical(
    a.donors.map(donor => a.before_change(donor)),
    b.donors.map(donor => b.before_change(donor)),
  )

  claim if analyze(a, tolerance) returns first and analyze(b, tolerance) returns second {
    identical(first.blend.map(share => share.weight), second.blend.map(share => share.weight))
  }
}

// The outcomes that `before_change` keeps are exactly those whose dates are before the change.
pub proof fn earlier_dates_come_first(study: Study) {
  require study.is_valid()

  claim every t, date in study.dates {
    (t < study.before_change(study.treated).size) == (date < study.change)
  }

  sorted_dates_split(study.dates, study.change)
}

proof fn sorted_dates_split(dates: [Date], change: Date) {
  require every i in 1..dates.size { dates[i - 1] < dates[i] }

  claim every t, date in dates { (t < dates.count(each => each < change)) == (date < change) }

  if dates.size > 0 { sorted_dates_split(dates[..dates.size - 1], change) }
}
