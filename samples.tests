// Studies for the other tests to use.
import random
import time { Date }
import ./standin { Effect, Report }
import ./studies { History, Study }

pub const any_fit = F64.infinity()

pub fn effect_of(report: Report) -> Effect {
  :estimate(effect) = report.verdict else panic("the fit is good enough")
  effect
}

// Day 0 is the first of March, 2026.
pub fn day(number: Int) -> Date {
  Date.of(2026, 3, 1)?.plus_days(number) else panic("the day is in range")
}

// The first row is the treated unit's, and the change is on day `earlier_count`.
pub fn study_of(earlier_count: Size, rows: [List<F64>]) -> Study {
  Study {
    dates: List.filled_by(rows[0].size, t => day(t)),
    change: day(earlier_count),
    treated: History { name: "treated", outcomes: rows[0] },
    donors: List.filled_by(rows.size - 1, j => History {
      name: "donor {j}",
      outcomes: rows[j + 1],
    }),
  }
}

// Units that share two trends, each in its own proportions and with its own noise. The treated unit
// is drawn just as the others are, and the change does nothing.
pub fn random_study(seed: u64, donor_count: Size, earlier_count: Size, later_count: Size) -> Study {
  var rng = random.new(seed)
  trends = List.filled_by(earlier_count + later_count, _ => (rng.normal(), rng.normal()))
  study_of(earlier_count, List.filled_by(donor_count + 1, _ => {
    (a, b) = (rng.float() * 10.0, rng.float() * 10.0)
    trends.map(trend => 100.0 + a * trend.0 + b * trend.1 + rng.normal())
  }))
}

// The first unit is the treated one, and the change is on day `earlier_count`.
pub fn study_of_units(earlier_count: Size, units: [History]) -> Study {
  Study {
    dates: List.filled_by(units[0].outcomes.size, t => day(t)),
    change: day(earlier_count),
    treated: units[0],
    donors: copy units[1..],
  }
}

pub fn unit(name: Str, outcomes: [F64]) -> History { History { name, outcomes: copy outcomes } }
