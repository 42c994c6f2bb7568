// Studies with a planted blend, for the tests of what rounding may and may not do.
import random
import ./readings { effect_of }
import ./samples { Digits, any_fit, grow, multiply, study_of }
import ./standin { Effect, History, Placebo, Sizing, Study, analyze }

// A study whose true stand-in is known, and is as hard for rounding as `Trouble` makes it.
pub data Planted { study: Study, stand_in: List<F64>, sizing: Sizing }

// The first two donors agree to `alike` digits before the change, and the last then grows by
// `growth` digits. The fit misses by about 1/10^`fit` of the outcomes, or is perfect. Beyond
// the limit here, both donors fit equally well within rounding, so no one blend is the true one.
pub data Trouble { alike: Digits, growth: Digits, fit: Digits? }
  where if fit is some(digits) { 2 * alike <= digits + 9 } else { true }

pub fn Trouble.miss(self) -> F64 {
  if @fit is some(digits) { 0.4 * F64(0.1).powi(digits) } else { 0.0 }
}

// What README.md's limit comes to, roughly, as a fraction of the outcomes. It's worked out from how
// the study was made, and not from the report.
pub fn Trouble.reach_of_rounding(self) -> F64 {
  (closeness, growth) = (F64(10.0).powi(@alike), F64(10.0).powi(@growth))

  // The other donors can be close by chance too, and a miss makes that count twice over.
  1e-12 * (closeness + growth) * (1.0 + 100.0 * @miss() * closeness)
}

pub const planted_earlier = 12

// The earlier dates come in threes, and each donor's third outcome is the mean of the other two. So
// no blend, resized or not, can take anything off a miss of 1, 1 and -2 times some amount.
pub fn plant(seed: u64, trouble: Trouble, sizing: Sizing) -> Planted {
  var rng = random.new(seed)
  var rows = List.filled_by(3 + rng.below(4), _ => {
    earlier = List
      .filled_by(4, _ => (1.0 + rng.float(), 1.0 + rng.float()))
      .flat_map(((a, b)) => [a, b, (a + b) / 2.0])
    earlier + List.filled_by(3, _ => 1.0 + rng.float())
  })

  for t in 0..planted_earlier {
    rows[1][t] = rows[0][t] + rows[1][t] * F64(0.1).powi(trouble.alike)
  }

  multiply(edit rows[rows.size - 1][planted_earlier..], F64(10.0).powi(trouble.growth))

  // The donor that grows has no weight, and nor have some others.
  var weights = rows.map(_ => F64(rng.below(3)))
  weights[0] += 1.0
  weights[rows.size - 1] = 0.0
  stand_in = List.filled_by(rows[0].size, t => {
    List.filled_by(rows.size, j => weights[j] * rows[j][t]).sum() / weights.sum()
  })

  var mine = copy stand_in
  miss = trouble.miss()
  for t in 0..planted_earlier {
    mine[t] += if t % 3 == 2 { -2.0 * miss } else { miss }
  }

  Planted { study: study_of(planted_earlier, [mine] + rows), stand_in, sizing }
}

// Gives each donor a size of its own, which the sizing should undo.
fn Planted.uneven(self) -> Study {
  var study = copy @study
  for j, edit donor in study.donors { grow(edit donor, @sizing, 1.7 * F64(j + 1)) }
  study
}

// My effect, and the placebo that I'd have if I were a donor.
pub fn Planted.results(self) -> (Effect, Placebo) {
  study = @uneven()

  // Each outcome moves by its last bit, since an exact copy of a donor would be refused.
  outcomes = study.treated.outcomes.map(outcome => outcome.nextafter(F64.infinity()))
  pretended = Study {
    ..study,
    treated: History { ..study.donors[0], name: "other" },
    donors: [History { name: "Mine", outcomes }] + study.donors,
  }

  effect = effect_of(analyze(study, any_fit, @sizing))
  (effect, effect_of(analyze(pretended, any_fit, @sizing)).placebos[0])
}
