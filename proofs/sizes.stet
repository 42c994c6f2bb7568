// Why resizing stays in range, and why it needs only the earlier outcomes.
part of sizes

pub proof fn stays_in_range(sizing: Sizing, actual: [F64], donor: [F64], earlier_count: Int) {
  require 0 <= earlier_count <= actual.size <= 1 << 48, donor.size == actual.size
  require is_in_range(sizing, actual, earlier_count), is_in_range(sizing, donor, earlier_count)

  spec resizing = resizing_of(sizing, actual[..earlier_count], donor[..earlier_count])
  claim resizing.is_sound()
  claim if sizing is not :as_they_are { blend.are_outcomes(applied(resizing, donor)) }

  if sizing is :scaled {
    factor_is_bounded(mean_of(actual[..earlier_count]), mean_of(donor[..earlier_count]))
  }

  if sizing is :shifted {
    offset_is_bounded(mean_of(actual[..earlier_count]), mean_of(donor[..earlier_count]))
  }

  if sizing is not :as_they_are {
    prove every outcome in donor {
      -1e290 <= resizing.factor * outcome + resizing.offset <= 1e290
    } by {
      outcome_is_bounded(resizing.factor, resizing.offset, outcome)
    }
  }
}

proof fn factor_is_bounded(wanted: F64, own: F64) {
  require 1e-90 <= wanted <= 1e90, 1e-90 <= own <= 1e90

  claim 0.0 < wanted / own <= 1e181

  prove 1e-90 / own <= wanted / own <= 1e90 / own
  prove F64(1e-90) / F64(1e90) <= 1e-90 / own
  prove 1e90 / own <= F64(1e90) / F64(1e-90)
}

proof fn offset_is_bounded(wanted: F64, own: F64) {
  require -1e90 <= wanted <= 1e90, -1e90 <= own <= 1e90

  claim -1e91 <= wanted - own <= 1e91

  prove 1e90 - own <= F64(1e90) - F64(-1e90)
  prove -1e90 - own >= F64(-1e90) - F64(1e90)
}

proof fn outcome_is_bounded(factor: F64, offset: F64, outcome: F64) {
  require 0.0 < factor <= 1e181, -1e91 <= offset <= 1e91, -1e90 <= outcome <= 1e90

  claim -1e290 <= factor * outcome + offset <= 1e290

  prove factor * -1e90 <= factor * outcome <= factor * 1e90
  prove factor * 1e90 <= F64(1e181) * F64(1e90)
  prove factor * -1e90 >= F64(1e181) * F64(-1e90)

  spec part = factor * outcome
  prove -1e272 <= part <= 1e272
  blend.sums_keep_order(part, 1e272, offset, 1e91)
  blend.sums_keep_order(-1e272, part, -1e91, offset)
}

// Resizing and then cutting off the later outcomes is the same as doing it the other way around.
pub proof fn needs_no_later_outcome(sizing: Sizing, target: [F64], donors: [[F64]]) {
  require target.size <= 1 << 48, every donor in donors { target.size <= donor.size <= 1 << 48 }

  spec histories = donors.map(donor => donor[..target.size])
  claim identical(
    resized(sizing, target, donors).map(donor => donor[..target.size]),
    resized(sizing, target, histories),
  )
}
