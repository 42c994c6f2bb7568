// Where my unit's score stands among the placebos'. ties.tests has those that rounding could move.
import ./readings { effect_of }
import ./samples { any_fit, random_study }
import ./standin { analyze }

fn shown(score: F64, placebo_scores: [F64]) -> Text { "{rank(score, placebo_scores)}" }

test shown {
  9.0, [1.0, 3.0, 2.0]                    => "1/4"
  2.5, [1.0, 3.0, 2.0]                    => "2/4"
  0.5, [1.0, 3.0, 2.0]                    => "4/4"
  2.0, [1.0, 3.0, 2.0]                    => "3/4"
  0.0, [0.0, 0.0]                         => "3/3"
  1.000000000001, [1.0]                   => "2/2"
  1.000001, [1.0]                         => "1/2"
  F64.infinity(), [F64.infinity(), 1e300] => "2/3"
}

expect rank(9.0, [1.0, 3.0, 2.0]).p_value() == 0.25

test "a large effect in either direction ranks first" {
  var study = random_study(each(u64(1), 2, 3), 19, 30, 10)
  shift = each(-100.0, 100.0)
  for edit outcome in study.treated.outcomes[30..] { outcome += shift }
  effect = effect_of(analyze(study, any_fit))
  expect "{effect.rank}" == "1/20" and (effect.mean_gap - shift).abs() < 3.0
}

test "a change that did nothing seldom ranks first" {
  var firsts = 0
  for seed in 0..500 {
    report = analyze(random_study(u64(seed), 9, 12, 4), any_fit)
    if effect_of(report).rank.position == 1 { firsts += 1 }
  }

  expect 30 <= firsts <= 70  // One in ten would be 50, with a standard deviation of 7.
}
