// Rounding mustn't make a score or a lift, or put my unit ahead of a placebo.
import ./samples { effect_of, study_of }
import ./standin { Sizing, Study, analyze }

fn rank_of(study: Study, sizing: Sizing) -> Text { "{effect_of(analyze(study, 1.0, sizing)).rank}" }

// Mine is half of each of the first two donors, and gains 5.
fn perfect_fit_beside(others: [List<F64>]) -> Study {
  small: List<List<F64>> = [
    [15.0, 16.0, 17.0, 18.0, 24.0],
    [10.0, 12.0, 12.0, 14.0, 14.0],
    [20.0, 20.0, 22.0, 22.0, 24.0],
  ]

  study_of(4, small[..] + others)
}

test "a larger placebo that fits perfectly counts against me, if it then has any gap" {
  (last, rank) = each((1024.0, "2/6"), (1069.0, "2/6"), (1020.0, "2/6"), (1019.0, "1/6"))
  study = perfect_fit_beside([
    [1010.0, 1014.0, 1010.0, 1014.0, 1014.0],
    [1020.0, 1018.0, 1020.0, 1024.0, 1024.0],
    [1015.0, 1016.0, 1015.0, 1019.0, last],
  ])

  expect rank_of(study, :as_they_are) == rank
}

test "so does one that's scaled" {
  study = perfect_fit_beside([
    [10.0, 50.0, 10.0, 14.0, 14.0],
    [20.0, 70.0, 20.0, 24.0, 24.0],
    [15.0, 60.0, 15.0, 19.0, 25.0],
  ])

  expect rank_of(study, :scaled) == "2/6"
}
