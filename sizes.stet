// Brings donors to the size of the unit that they stand in for.
part proofs/sizes

import math
import ./blend
import ./lengths

pub type Sizing = as_they_are | scaled | shifted

// A donor's outcomes are multiplied by `factor`, and then `offset` is added.
pub data Resizing { factor: F64, offset: F64 }

// Returns what brings each donor's earlier mean to that of `target`, which is the unit's outcomes
// before the change.
pub fn resizings(sizing: Sizing, target: [F64], donors: [[F64]]) -> List<Resizing> {
  require every donor in donors { target.size <= donor.size }

  claim result.size == donors.size and identical(result, resizings_of(sizing, target, donors))

  match sizing {
    :as_they_are => List.filled(donors.size, Resizing { factor: 1.0, offset: 0.0 })
    :scaled => {
      wanted = mean(target)
      donors.map(donor => Resizing { factor: wanted / mean(donor[..target.size]), offset: 0.0 })
    }
    :shifted => {
      wanted = mean(target)
      donors.map(donor => Resizing { factor: 1.0, offset: wanted - mean(donor[..target.size]) })
    }
  }
}

// Returns each donor's whole history, with its resizing applied.
pub fn resize(resizings: [Resizing], donors: [[F64]]) -> List<List<F64>> {
  require resizings.size == donors.size

  claim result.size == donors.size
  claim every j, outcomes in result { identical(outcomes[..], applied(resizings[j], donors[j])) }

  List.filled_by(donors.size, j => resizings[j].apply(donors[j]))
}

pub fn Resizing.apply(self, outcomes: [F64]) -> List<F64> {
  claim identical(result[..], applied(self, outcomes))

  outcomes.map(outcome => @factor * outcome + @offset)
}

// Returns the size of the numbers that go into a resized donor. That isn't its peak once it's
// resized, since shifting a donor down doesn't undo its rounding.
pub fn Resizing.reach(self, outcomes: [F64]) -> F64 {
  @factor * lengths.peak(outcomes) + @offset.abs()
}

// A running sum's rounding would grow with the history's length, and could pass for a gap.
pub fn mean(values: [F64]) -> F64 {
  claim identical(result, mean_of(values))

  math.exact_sum(values) / F64(values.size)
}

pub spec fn mean_of(values: [F64]) -> F64 {
  total_of(values) / F64(min(values.size, Size.max_items()))
}

// No list in a program is longer than the limit, but one in a proof may be.
pub spec fn total_of(values: [F64]) -> F64 {
  opaque

  if values.size <= Size.max_items() { math.exact_sum(values) } else { 0.0 }
}

pub spec fn resizings_of(sizing: Sizing, target: [F64], donors: [[F64]]) -> [Resizing] {
  range_list(0, donors.size)
    .map(j => resizing_of(sizing, target, donors[j].first_items(target.size)))
}

// `target` and `history` hold only the outcomes before the change.
pub spec fn resizing_of(sizing: Sizing, target: [F64], history: [F64]) -> Resizing {
  Resizing {
    factor: if sizing is :scaled { mean_of(target) / mean_of(history) } else { 1.0 },
    offset: if sizing is :shifted { mean_of(target) - mean_of(history) } else { 0.0 },
  }
}

// Each donor's outcomes, times its factor, plus its offset.
pub spec fn resized(sizing: Sizing, target: [F64], donors: [[F64]]) -> [[F64]] {
  claim result.size == donors.size and every j, donor in result { donor.size == donors[j].size }

  if sizing is :as_they_are { return donors }
  range_list(0, donors.size)
    .map(j => applied(resizing_of(sizing, target, donors[j].first_items(target.size)), donors[j]))
}

pub spec fn applied(resizing: Resizing, outcomes: [F64]) -> [F64] {
  outcomes.map(outcome => resizing.factor * outcome + resizing.offset)
}

// The size of the numbers that go into a resized donor, where `peak` is its largest outcome.
pub spec fn reach_of(resizing: Resizing, peak: F64) -> F64 {
  resizing.factor * peak + resizing.offset.abs()
}

pub spec fn is_in_range(sizing: Sizing, outcomes: [F64], earlier_count: Int) -> Bool {
  sizing is :as_they_are
    or (0 <= earlier_count <= outcomes.size
      and (every outcome in outcomes { -1e90 <= outcome <= 1e90 })
      and -1e90 <= mean_of(outcomes[..earlier_count]) <= 1e90
      and (sizing is not :scaled or mean_of(outcomes[..earlier_count]) >= 1e-90))
}

pub spec fn Resizing.is_sound(self) -> Bool { 0.0 < @factor <= 1e181 and -1e91 <= @offset <= 1e91 }
