fn shown(score: F64, placebo_scores: [F64]) -> Text { "{rank(score, placebo_scores)}" }

test shown {
  9.0, [1.0, 3.0, 2.0]                    => "1/4"
  2.5, [1.0, 3.0, 2.0]                    => "2/4"
  0.5, [1.0, 3.0, 2.0]                    => "4/4"
  2.0, [1.0, 3.0, 2.0]                    => "3/4"
  0.0, [0.0, 0.0]                         => "3/3"
  1.000000000001, [1.0]                   => "2/2"
  1.000001, [1.0]                         => "1/2"
  F64.infinity(), [F64.infinity(), 1e300] => "2/3"
}

expect rank(9.0, [1.0, 3.0, 2.0]).p_value() == 0.25
