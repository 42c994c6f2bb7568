// Studies for the other tests to use.
import time { Date }
import ./studies { History, Study }

// Day 0 is the first of March, 2026.
pub fn day(number: Int) -> Date {
  Date.of(2026, 3, 1)?.plus_days(number) else panic("the day is in range")
}

// The first row is the treated unit's, and the change is on day `earlier_count`.
pub fn study_of(earlier_count: Size, rows: [List<F64>]) -> Study {
  Study {
    dates: List.filled_by(rows[0].size, t => day(t)),
    change: day(earlier_count),
    treated: History { name: "treated", outcomes: rows[0] },
    donors: List.filled_by(rows.size - 1, j => History {
      name: "donor {j}",
      outcomes: rows[j + 1],
    }),
  }
}
