// The lemmas behind the laws in proved.stet, in the same order.
part of proved

proof fn sorted_dates_split(dates: [Date], change: Date) {
  require every i in 1..dates.size { dates[i - 1] < dates[i] }

  claim every t, date in dates { (t < dates.count(each => each < change)) == (date < change) }

  if dates.size > 0 { sorted_dates_split(dates[..dates.size - 1], change) }
}

proof fn gaps_use_only_earlier_data(study: Study, sizing: Sizing, report: Report) {
  require study.is_valid(),
    report.blend.size == study.donors.size,
    figures.earlier_is_right(study, sizing, report)

  spec actual = study.before_change(study.treated)
  spec donors = sizes.resized(sizing, actual, study.donors.map(donor => study.before_change(donor)))
  spec whole = sizes.resized(sizing, actual, figures.outcomes_of(study.donors))
  spec weights = figures.weights_of(report)
  claim report.earlier.size == actual.size
  claim every t, period in report.earlier {
    identical(period.gap, actual[t] - blend.outcome_at(weights, donors, t))
  }

  prove every t in 0..actual.size {
    identical(blend.outcome_at(weights, donors, t), blend.outcome_at(weights, whole, t))
  } by {
    blend.outcome_uses_one_period(weights, donors, whole, t)
  }
}

proof fn same_gaps_make_the_same_list(a: [Period], b: [Period]) {
  require a.size == b.size, every t in 0..a.size { identical(a[t].gap, b[t].gap) }

  claim identical(figures.gaps_of(a), figures.gaps_of(b))
}

proof fn the_studies_agree_before_the_change(
  a: [Observation],
  b: [Observation],
  treated: Str,
  change: Date,
) {
  require observations.has_earlier_rows_of(a, b, change),
    observations.has_earlier_rows_of(b, a, change)

  claim if study_leaving_out_donors(a, treated, change) returns (one, _)
      and study_leaving_out_donors(b, treated, change) returns (other, _)
      and one.is_valid()
      and other.is_valid() {
    identical(one.donors.map(donor => donor.name), other.donors.map(donor => donor.name))
      and identical(one.before_change(one.treated), other.before_change(other.treated))
      and identical(
        one.donors.map(donor => one.before_change(donor)),
        other.donors.map(donor => other.before_change(donor)),
      )
  }

  if study_leaving_out_donors(a, treated, change) returns (one, one_left_out)
      and study_leaving_out_donors(b, treated, change) returns (other, other_left_out)
      and one.is_valid()
      and other.is_valid() {
    observations.keeps_its_whole_units(one, one_left_out, a, treated, change)
    observations.keeps_its_whole_units(other, other_left_out, b, treated, change)
    earlier_dates_come_first(one)
    earlier_dates_come_first(other)
    observations.earlier_rows_decide(one, other, a, b, treated, change)
  }
}

proof fn same_fields_make_the_same_blend(a: [Share], b: [Share]) {
  require identical(a.map(share => share.donor), b.map(share => share.donor))
  require identical(a.map(share => share.weight), b.map(share => share.weight))
  require identical(a.map(share => share.factor), b.map(share => share.factor))
  require identical(a.map(share => share.offset), b.map(share => share.offset))

  claim identical(a, b)
}

proof fn shares_stay_in_range(study: Study, sizing: Sizing, shares: [Share]) {
  require study.is_valid(), study.has_valid_sizing(sizing), study.dates.size <= 1 << 48
  require shares.size == study.donors.size
  require every j, share in shares { figures.share_is_right(study, sizing, j, share) }

  claim every j, share in shares {
    0.0 < share.factor <= 1e181 and -1e91 <= share.offset <= 1e91
  } by {
    sizes.stays_in_range(
      sizing,
      study.treated.outcomes,
      study.donors[j].outcomes,
      studies.earlier_count_of(study),
    )
  }
}

proof fn the_error_answers_to_the_gaps(periods: [Period], error: F64, tolerance: F64) {
  require 1 <= periods.size <= 1 << 48, every period in periods { period.gap.is_finite() }
  require identical(error, lengths.rms(figures.gaps_of(periods))), tolerance >= 0.0

  claim if error <= tolerance {
    every period in periods {
      period.gap.abs() * (1.0 / F64(periods.size)).sqrt() <= tolerance
    }
  } else {
    any period in periods { period.gap.abs() > tolerance }
  }

  lengths.rms_is_bounded(figures.gaps_of(periods))
}

proof fn the_error_is_accurate(gaps: [F64]) {
  require lengths.are_finite(gaps), gaps.size >= 1

  claim if gaps.size <= 1_000_000 and 1e-20 <= lengths.largest_size(gaps) <= 1e20 {
    lengths.is_near_mean_square(lengths.rms(gaps), gaps)
  } by {
    lengths.rms_is_accurate(gaps)
  }
}

proof fn the_lift_keeps_its_sign(study: Study, sizing: Sizing, report: Report, effect: Effect) {
  require figures.effect_is_right(study, sizing, report, effect)
  require identical(effect.total_gap, sizes.total_of(figures.gaps_of(effect.later)))

  claim if effect.lift is some(lift) {
    lift.is_finite() and if effect.total_gap > 0.0 { lift >= 0.0 } else { lift <= 0.0 }
  }

  if effect.lift is some(lift) {
    spec total = sizes.total_of(figures.stand_ins_of(effect.later))
    quotient_keeps_its_sign(effect.total_gap, total)
  }
}

proof fn quotient_keeps_its_sign(gap: F64, total: F64) {
  require total > 0.0, (gap / total).is_finite()

  claim if gap > 0.0 { gap / total >= 0.0 } else { gap / total <= 0.0 }
}

proof fn the_same_placebos_are_right(
  a: Study,
  b: Study,
  sizing: Sizing,
  one: [Placebo],
  other: [Placebo],
) {
  require identical(a.dates, b.dates), a.change == b.change, identical(a.donors, b.donors)
  require one.size == a.donors.size, other.size == a.donors.size
  require every j, placebo in one { figures.placebo_is_right(a, sizing, j, placebo) }
  require every j, placebo in other { figures.placebo_is_right(b, sizing, j, placebo) }

  claim identical(one, other)

  prove every j in 0..a.donors.size { identical(one[j], other[j]) } by {
    one_placebo_is_right(a, b, sizing, j, one[j], other[j])
  }
}

proof fn one_placebo_is_right(
  a: Study,
  b: Study,
  sizing: Sizing,
  j: Int,
  one: Placebo,
  other: Placebo,
) {
  require identical(a.dates, b.dates),
    a.change == b.change,
    identical(a.donors, b.donors),
    0 <= j < a.donors.size
  require figures.placebo_is_right(a, sizing, j, one), figures.placebo_is_right(b, sizing, j, other)

  claim identical(one, other)
}

proof fn rounding_only_adds_rivals(placebos: [Placebo], score: F64, lowest: F64) {
  require lowest <= score, every placebo in placebos { placebo.score <= placebo.highest_score }

  claim placebos.count(placebo => rivals(placebo.score, score))
    <= placebos.map(placebo => placebo.highest_score).count(highest => rivals(highest, lowest))

  if placebos.last() is some(last) {
    rounding_only_adds_rivals(placebos[..placebos.size - 1], score, lowest)
    a_rival_stays_one(last.score, last.highest_score, score, lowest)
  }
}

proof fn a_rival_stays_one(other: F64, highest: F64, score: F64, lowest: F64) {
  require other <= highest, lowest <= score

  claim if rivals(other, score) { rivals(highest, lowest) }

  if highest < lowest and rivals(other, score) {
    prove lowest - highest <= score - highest
    prove other * 1e-9 <= highest * 1e-9
  }
}

proof fn one_perfect_placebo_counts(study: Study, sizing: Sizing, j: Int, placebo: Placebo) {
  require 0 <= j < study.donors.size, figures.placebo_is_right(study, sizing, j, placebo)

  claim counts_if_perfect(study.donors[j], placebo)

  spec own = lengths.largest_size(study.donors[j].outcomes)
  prove every size: F64 {
    if own <= size { own * 1e-12 <= size * 1e-12 }
  }
}

proof fn kept_row_is_sound(study: Study, row: Observation) {
  require study.is_valid(), observations.has_outcome(study, row)

  claim -1e290 <= row.outcome <= 1e290
}
