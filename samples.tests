// Studies for the other tests to use.
import random
import time { Date }
import ./standin { History, Observation, Sizing, Study }

pub const any_fit = F64.infinity()

pub type Digits = Int where 0 <= it <= 9
pub type DonorCount = Int where 2 <= it <= 13

// With a dozen earlier dates, so few donors have just one best blend.
pub type FewDonors = Int where 2 <= it <= 9

// Day 0 is the first of March, 2026.
pub fn day(number: Int) -> Date {
  Date.of(2026, 3, 1)?.plus_days(number) else panic("the day is in range")
}

// The units are named Mine, A, B and so on, and the change is on day `earlier_count`.
pub fn study_of(earlier_count: Size, units: [List<F64>]) -> Study {
  Study {
    dates: List.filled_by(units[0].size, t => day(t)),
    change: day(earlier_count),
    treated: History { name: "Mine", outcomes: units[0] },
    donors: List.filled_by(units.size - 1, j => {
      History { name: donor_name(j), outcomes: units[j + 1] }
    }),
  }
}

// After Z come AA, BB and so on.
fn donor_name(j: Size) -> Text { "{Char('A' + u8(j % 26))}".repeat(j / 26 + 1) }

pub fn with_donor(take study: Study, name: Str, outcomes: [F64]) -> Study {
  study.donors.push(History { name, outcomes: copy outcomes })
  study
}

pub fn rows_of(study: Study) -> List<Observation> {
  ([study.treated] + study.donors).flat_map(unit => List.filled_by(study.dates.size, t => {
    Observation { unit: unit.name, date: study.dates[t], outcome: unit.outcomes[t] }
  }))
}

// Mine is about half A and half B, and gains 1 on each later date.
pub fn similar_stores() -> Study {
  study_of(4, [
    [99.0, 101.0, 97.0, 103.0, 102.0, 100.0],
    [102.0, 100.0, 98.0, 100.0, 104.0, 96.0],
    [98.0, 104.0, 98.0, 100.0, 98.0, 102.0],
  ])
}

// Mine is larger than every donor. Once they're scaled, it's about half A and half B, and gains
// 10%.
pub fn smaller_stores() -> Study {
  study_of(4, [
    [78.0, 102.0, 102.0, 118.0, 115.0, 138.0],
    [8.0, 12.0, 8.0, 12.0, 10.0, 12.0],
    [16.0, 16.0, 24.0, 24.0, 20.0, 28.0],
    [60.0, 45.0, 45.0, 50.0, 50.0, 55.0],
  ])
}

// Units that share two trends, each in its own proportions and with its own noise. The treated unit
// is drawn just as the others are, and the change does nothing.
pub fn random_study(seed: u64, donor_count: Size, earlier_count: Size, later_count: Size) -> Study {
  var rng = random.new(seed)
  trends = List.filled_by(earlier_count + later_count, _ => (rng.normal(), rng.normal()))
  study_of(earlier_count, List.filled_by(donor_count + 1, _ => {
    (a, b) = (rng.float() * 10.0, rng.float() * 10.0)
    trends.map(trend => 100.0 + a * trend.0 + b * trend.1 + rng.normal())
  }))
}

// Changes a unit's size, in the way that `sizing` should undo.
pub fn grow(edit unit: History, sizing: Sizing, size: F64) {
  for edit outcome in unit.outcomes {
    outcome = match sizing {
      :as_they_are => outcome
      :scaled => outcome * size
      :shifted => outcome + size
    }
  }
}

// Grows each donor by an amount of its own, between 1 and `size`.
pub fn uneven(take study: Study, seed: u64, sizing: Sizing, size: F64) -> Study {
  var rng = random.new(seed)
  for edit donor in study.donors { grow(edit donor, sizing, size.pow(rng.float())) }
  study
}

// Straight lines, one above another, whose values all have to be rounded.
pub fn parallel_lines(levels: [F64]) -> Study {
  study_of(5, levels.map(level => List.filled_by(9, t => level + 0.7 * F64(t))))
}

// Mine is half of each of the first two donors, and gains 5.
pub fn perfect_fit_beside(others: [List<F64>]) -> Study {
  small: List<List<F64>> = [
    [15.0, 16.0, 17.0, 18.0, 24.0],
    [10.0, 12.0, 12.0, 14.0, 14.0],
    [20.0, 20.0, 22.0, 22.0, 24.0],
  ]

  study_of(4, small[..] + others)
}

pub fn multiply(edit outcomes: [F64], factor: F64) {
  for edit outcome in outcomes { outcome *= factor }
}
