// Laws about the package as a whole, by subject. Its users can't import this file. What a law
// promises is in its `require` and `claim` lines, and any lines after those only guide the prover.
part proofs/proved

import time { Date }
import ./blend
import ./figures
import ./lengths
import ./observations
import ./sizes
import ./standin {
  Effect, History, Observation, Period, Placebo, Report, Share, Sizing, Study, analyze, study_from,
  study_leaving_out_donors,
}
import ./studies

// Later data
// ----------

// The outcomes that `before_change` keeps are exactly those whose dates are before the change.
pub proof fn earlier_dates_come_first(study: Study) {
  require study.is_valid()

  claim every t, date in study.dates {
    (t < study.before_change(study.treated).size) == (date < study.change)
  }

  sorted_dates_split(study.dates, study.change)
}

// Two studies that agree before the change get the same weights, factors and offsets, to the last
// bit, whatever either holds from that date onward, and however long it goes on.
pub proof fn later_data_never_moves_the_blend(a: Study, b: Study, tolerance: F64, sizing: Sizing) {
  require identical(a.before_change(a.treated), b.before_change(b.treated))
  require identical(
    a.donors.map(donor => a.before_change(donor)),
    b.donors.map(donor => b.before_change(donor)),
  )

  claim if analyze(a, tolerance, sizing) returns first
      and analyze(b, tolerance, sizing) returns second {
    identical(first.blend.map(share => share.weight), second.blend.map(share => share.weight))
      and identical(first.blend.map(share => share.factor), second.blend.map(share => share.factor))
      and identical(first.blend.map(share => share.offset), second.blend.map(share => share.offset))
  }
}

// Later data can't move the earlier gaps or the fit error, or turn a poor fit into an estimate.
pub proof fn later_data_never_moves_the_verdict(
  a: Study,
  b: Study,
  tolerance: F64,
  sizing: Sizing,
) {
  require identical(a.before_change(a.treated), b.before_change(b.treated))
  require identical(
    a.donors.map(donor => a.before_change(donor)),
    b.donors.map(donor => b.before_change(donor)),
  )

  claim if analyze(a, tolerance, sizing) returns first
      and analyze(b, tolerance, sizing) returns second {
    identical(figures.gaps_of(first.earlier), figures.gaps_of(second.earlier))
      and identical(first.fit_error, second.fit_error)
      and (first.verdict is :poor_fit) == (second.verdict is :poor_fit)
  }

  if analyze(a, tolerance, sizing) returns first and analyze(b, tolerance, sizing) returns second {
    gaps_use_only_earlier_data(a, sizing, first)
    gaps_use_only_earlier_data(b, sizing, second)
    same_gaps_make_the_same_list(first.earlier, second.earlier)
  }
}

// Two sets of rows that agree before the change get the same blend, to the last bit, whichever
// rows either has or lacks from then onward.
pub proof fn later_rows_never_move_the_blend(
  a: [Observation],
  b: [Observation],
  treated: Str,
  change: Date,
  tolerance: F64,
  sizing: Sizing,
) {
  require observations.has_earlier_rows_of(a, b, change),
    observations.has_earlier_rows_of(b, a, change)

  claim if study_leaving_out_donors(a, treated, change) returns (one, _)
      and study_leaving_out_donors(b, treated, change) returns (other, _)
      and analyze(one, tolerance, sizing) returns first
      and analyze(other, tolerance, sizing) returns second {
    identical(first.blend, second.blend)
  }

  if study_leaving_out_donors(a, treated, change) returns (one, _)
      and study_leaving_out_donors(b, treated, change) returns (other, _)
      and analyze(one, tolerance, sizing) returns first
      and analyze(other, tolerance, sizing) returns second {
    the_studies_agree_before_the_change(a, b, treated, change)
    later_data_never_moves_the_blend(one, other, tolerance, sizing)
    same_fields_make_the_same_blend(first.blend, second.blend)
  }
}

// Resizing
// --------

// Resizing never wipes a donor out, turns it upside down or overflows.
pub proof fn factors_and_offsets_are_usable(study: Study, tolerance: F64, sizing: Sizing) {
  claim if analyze(study, tolerance, sizing) returns report {
    every share in report.blend {
      share.factor > 0.0 and share.factor.is_finite() and share.offset.is_finite()
    }
  }

  if analyze(study, tolerance, sizing) returns report {
    shares_stay_in_range(study, sizing, report.blend)
  }
}

// The tolerance
// -------------

// Whatever the fit error's formula, it can't hide a miss from the tolerance, or make one up. One
// gap among n dates gives an error of its size over √n, so no gap behind an estimate may be larger.
pub proof fn the_verdict_answers_to_the_gaps(study: Study, tolerance: F64, sizing: Sizing) {
  claim if analyze(study, tolerance, sizing) returns report {
    if report.verdict is :poor_fit {
      any period in report.earlier { period.gap.abs() > tolerance }
    } else {
      every period in report.earlier {
        period.gap.abs() * (1.0 / F64(report.earlier.size)).sqrt() <= tolerance
      }
    }
  }

  claim if analyze(study, tolerance, sizing) returns report
      and report.earlier.size <= 1_000_000
      and 1e-20 <= lengths.largest_size(figures.gaps_of(report.earlier)) <= 1e20 {
    lengths.is_near_mean_square(report.fit_error, figures.gaps_of(report.earlier))
  }

  if analyze(study, tolerance, sizing) returns report {
    the_error_answers_to_the_gaps(report.earlier, report.fit_error, tolerance)
    the_error_is_accurate(figures.gaps_of(report.earlier))
  }
}

// The lift
// --------

// A lift is a number, and never shows a loss as a gain or a gain as a loss.
pub proof fn the_lift_agrees_with_the_gap(study: Study, tolerance: F64, sizing: Sizing) {
  claim if analyze(study, tolerance, sizing) returns report
      and report.verdict is :estimate(effect)
      and effect.lift is some(lift) {
    lift.is_finite() and if effect.total_gap > 0.0 { lift >= 0.0 } else { lift <= 0.0 }
  }

  if analyze(study, tolerance, sizing) returns report and report.verdict is :estimate(effect) {
    the_lift_keeps_its_sign(study, sizing, report, effect)
  }
}

// Placebos and the rank
// ---------------------

// The real effect can't leak into the placebos, and the tolerance can't be tuned to change them.
pub proof fn placebos_ignore_the_treated_unit(
  a: Study,
  b: Study,
  a_tolerance: F64,
  b_tolerance: F64,
  sizing: Sizing,
) {
  require identical(a.dates, b.dates), a.change == b.change, identical(a.donors, b.donors)

  claim if analyze(a, a_tolerance, sizing) returns first
      and analyze(b, b_tolerance, sizing) returns second
      and first.verdict is :estimate(one)
      and second.verdict is :estimate(other) {
    identical(one.placebos, other.placebos)
  }

  if analyze(a, a_tolerance, sizing) returns first
      and analyze(b, b_tolerance, sizing) returns second
      and first.verdict is :estimate(one)
      and second.verdict is :estimate(other) {
    the_same_placebos_are_right(a, b, sizing, one.placebos, other.placebos)
  }
}

// Allowing for rounding can only cost the treated unit places. It's never put ahead of a placebo
// whose reported score beats its own, or ties it to nine digits.
pub proof fn no_rival_is_passed_over(study: Study, tolerance: F64, sizing: Sizing) {
  claim if analyze(study, tolerance, sizing) returns report
      and report.verdict is :estimate(effect) {
    effect.rank.position > effect.placebos.count(placebo => rivals(placebo.score, effect.score))
  }

  if analyze(study, tolerance, sizing) returns report and report.verdict is :estimate(effect) {
    rounding_only_adds_rivals(effect.placebos, effect.score, effect.lowest_score)
  }
}

spec fn rivals(other: F64, score: F64) -> Bool { other >= score or score - other <= other * 1e-9 }

// A placebo that fits to 1e-12 of its own outcomes, and then has gaps that earn it any score at
// all, counts against the treated unit, whatever the sizing and whatever their sizes.
pub proof fn a_perfect_placebo_with_a_gap_counts(study: Study, tolerance: F64, sizing: Sizing) {
  claim if analyze(study, tolerance, sizing) returns report
      and report.verdict is :estimate(effect) {
    every j, placebo in effect.placebos { counts_if_perfect(study.donors[j], placebo) }
  }

  claim if analyze(study, tolerance, sizing) returns report
      and report.verdict is :estimate(effect) {
    effect.rank.position > effect.placebos.count(placebo => placebo.highest_score == F64.infinity())
  }

  if analyze(study, tolerance, sizing) returns report and report.verdict is :estimate(effect) {
    prove every j, placebo in effect.placebos { counts_if_perfect(study.donors[j], placebo) } by {
      one_perfect_placebo_counts(study, sizing, j, placebo)
    }
  }
}

spec fn counts_if_perfect(donor: History, placebo: Placebo) -> Bool {
  if placebo.fit_error <= lengths.largest_size(donor.outcomes) * 1e-12 and placebo.score > 0.0 {
    placebo.highest_score == F64.infinity()
  }
}

// Rows
// ----

// `study_from` lets a bad number through, but never drops it or mends it, so `analyze` refuses it.
pub proof fn no_bad_row_is_analyzed(
  rows: [Observation],
  treated: Str,
  change: Date,
  tolerance: F64,
  sizing: Sizing,
) {
  claim if study_from(rows, treated, change) returns study
      and analyze(study, tolerance, sizing) returns _ {
    every row in rows { -1e290 <= row.outcome <= 1e290 }
  }

  // Without this step, the proof takes a long search.
  if study_from(rows, treated, change) returns study and study.is_valid() {
    prove every row in rows { -1e290 <= row.outcome <= 1e290 } by { kept_row_is_sound(study, row) }
  }
}

// No outcome is made up, and none is dropped unless the caller is told of its donor.
pub proof fn leaving_out_hides_nothing(rows: [Observation], treated: Str, change: Date) {
  claim if study_leaving_out_donors(rows, treated, change) returns (study, left_out) {
    observations.comes_from(rows, study.treated, study.dates)
      and (every donor in study.donors { observations.comes_from(rows, donor, study.dates) })
      and every row in rows {
        observations.has_outcome(study, row) or observations.is_listed(left_out, row.unit)
      }
  }

  if study_leaving_out_donors(rows, treated, change) returns (study, left_out) {
    observations.keeps_its_whole_units(study, left_out, rows, treated, change)
    observations.keeps_the_other_rows(study, left_out, rows, treated, change)
  }
}

// A donor that's left out has no weight and no placebo, and isn't counted in the rank.
pub proof fn a_left_out_donor_takes_no_part(
  rows: [Observation],
  treated: Str,
  change: Date,
  tolerance: F64,
  sizing: Sizing,
) {
  claim if study_leaving_out_donors(rows, treated, change) returns (study, left_out)
      and analyze(study, tolerance, sizing) returns report {
    not observations.is_listed(left_out, treated)
      and (every share in report.blend { not observations.is_listed(left_out, share.donor) })
      and if report.verdict is :estimate(effect) {
        effect.rank.out_of == report.blend.size + 1 and every placebo in effect.placebos {
          not observations.is_listed(left_out, placebo.unit)
        }
      }
  }

  if study_leaving_out_donors(rows, treated, change) returns (study, left_out)
      and study.is_valid() {
    observations.has_no_listed_unit(study, left_out, rows, treated, change)
  }
}
