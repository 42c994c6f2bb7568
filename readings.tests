// Ways for the other tests to read a report or a refusal.
import ./standin { Effect, InputError, Period, Report }

pub fn effect_of(report: Report) -> Effect {
  :estimate(effect) = report.verdict else panic("the fit is good enough")
  effect
}

pub fn weights_of(report: Report) -> List<F64> { report.blend.map(share => share.weight) }

pub fn gaps_of(periods: [Period]) -> List<F64> { periods.map(period => period.gap) }

pub fn stand_ins_of(periods: [Period]) -> List<F64> { periods.map(period => period.stand_in) }

pub fn all_gaps(report: Report) -> List<F64> { gaps_of(report.earlier + effect_of(report).later) }

// Returns the words of the refusal, or "accepted".
pub fn refusal<T>(call: fn() -> T fails InputError) -> Text {
  _ = call() catch e { return "{e}" }
  "accepted"
}

pub fn rounded(values: [F64]) -> List<F64> { values.map(value => value.round_to(9)) }

pub fn are_near(a: [F64], b: [F64], tolerance: F64) -> Bool {
  a.size == b.size and every i in 0..a.size { a[i].is_near(b[i], tolerance) }
}

pub fn lift_and_rank(report: Report) -> (F64?, Text) {
  effect = effect_of(report)
  (effect.lift?.round_to(9), "{effect.rank}")
}
