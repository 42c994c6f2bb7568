// Each donor is analyzed as if it had changed, with a stand-in made of the other donors.
import ./readings { all_gaps, effect_of, rounded }
import ./samples { any_fit, random_study, study_of, uneven }
import ./standin { History, Sizing, Study, analyze }

test "each placebo is scored by how much worse its stand-in does after the change" {
  // Each unit's best stand-in is its neighbor toward B, whose own is half A and half C.
  study = study_of(2, [[32.0, 32.0, 50.0], [0.0, 0.0, 0.0], [11.0, 9.0, 3.0], [20.0, 20.0, 2.0]])
  effect = effect_of(analyze(study, any_fit))
  expect effect.score == 4.0 and "{effect.rank}" == "1/4"
  expect effect.placebos.map(it => it.unit) == ["A", "B", "C"]
  expect effect.placebos.map(it => rounded(it.gaps))
    == [[-11.0, -9.0, -3.0], [1.0, -1.0, 2.0], [9.0, 11.0, -1.0]]
  expect effect.placebos.map(it => (it.fit_error.round_to(3), it.score.round_to(3)))
    == [(10.05, 0.299), (1.0, 2.0), (10.05, 0.1)]
}

test "the placebos don't depend on the treated unit or the tolerance" (seed: u64) {
  study = random_study(seed, 5, 8, 3)
  report = analyze(study, any_fit)
  twin = Study { ..study, treated: History { name: "twin", outcomes: study.donors[0].outcomes } }
  expect effect_of(analyze(twin, 0.0)).placebos == effect_of(report).placebos
  expect analyze(study, report.fit_error) == report
}

test "a placebo is the same analysis, with a donor in the treated unit's place" (seed: u64) {
  sizing = each(Sizing.all)
  study = uneven(random_study(seed, 5, each(7, 12), 3), seed, sizing, 1000.0)
  for j, placebo in effect_of(analyze(study, any_fit, sizing)).placebos {
    var pretended = copy study
    pretended.treated = pretended.donors.remove(j)
    report = analyze(pretended, any_fit, sizing)
    expect placebo.gaps == all_gaps(report) and placebo.fit_error == report.fit_error
    expect placebo.lift == effect_of(report).lift and placebo.score == effect_of(report).score
  }
}
