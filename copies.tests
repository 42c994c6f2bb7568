// Donors that are copies are refused, since each would be the other's perfect stand-in.
import random
import ./readings { effect_of, lift_and_rank, refusal }
import ./samples { any_fit, grow, similar_stores, study_of, with_donor }
import ./standin { Sizing, Study, analyze }

fn with_copy(study: Study, donor: Size) -> Study {
  with_donor(study, "{study.donors[donor].name}2", study.donors[donor].outcomes)
}

fn with_dormant(names: [Str]) -> Study {
  var study = similar_stores()
  for name in names { study = with_donor(study, name, [0.0; 6]) }
  study
}

test "copies are refused under every sizing, whatever the tolerance" {
  study = with_copy(with_copy(similar_stores(), 0), 1)
  expect refusal(() => analyze(study, each(0.0, 2.0, any_fit), each(Sizing.all)))
    == "A and A2 are copies, with equal outcomes on every date"
}

test "a donor that equals my unit is accepted" {
  study = with_donor(similar_stores(), "Twin", similar_stores().treated.outcomes)
  expect refusal(() => analyze(study, 2.0, each(Sizing.all))) == "accepted"
}

test "a donor that differs on one date is accepted" {
  var study = with_copy(similar_stores(), 0)
  study.donors[2].outcomes[5] = 97.0
  expect refusal(() => analyze(study, 2.0, each(Sizing.all))) == "accepted"
  expect lift_and_rank(analyze(study, 2.0, :as_they_are)).1 == "4/4"
}

test "donors that only resizing makes equal are accepted" {
  (sizing, size) = each((Sizing.scaled, 2.0), (Sizing.shifted, 50.0))
  var study = with_copy(similar_stores(), 0)
  grow(edit study.donors[2], sizing, size)

  report = analyze(study, 2.0, sizing)
  expect lift_and_rank(report) == (0.01, "2/4")
  [a, b, c] = effect_of(report).placebos else panic("each donor has one")
  expect a.score == 0.0 and b.score.round_to(2) == 2.12 and c.score == 0.0
}

test "dormant stores take one refusal, which comes before that for having no history" {
  study = with_dormant(["X", "Y", "Z"])
  expect refusal(() => analyze(study, 2.0, each(:as_they_are, :shifted)))
    == "X, Y and Z are copies, with equal outcomes on every date"
  expect refusal(() => analyze(study, 2.0, :scaled))
    == "X can't be scaled, as it's always zero before the change"
}

test "one dormant store is accepted as it is" {
  expect lift_and_rank(analyze(with_dormant(["X"]), 2.0, :as_they_are)).1 == "4/4"
}

test "a study in which every unit is all zero is refused for its copies" {
  expect refusal(() => analyze(study_of(4, List.filled(3, List.filled(6, 0.0))), 0.0, :as_they_are))
    == "A and B are copies, with equal outcomes on every date"
}

// With so few possible histories, many of the units are equal. Zeros of either sign are equal too.
test "the first donor that has a copy is named, with all its copies" (seed: u64) {
  var rng = random.new(seed)
  var study = study_of(2, List.filled_by(each(3..9), _ => {
    [F64(1 + rng.below(2)), [0.0, -0.0, 1.0][rng.below(3)], F64(rng.below(2))]
  }))

  // The refusal has to go by the study's order, and not by name.
  for j, edit donor in study.donors { donor.name = "S{8 - j}" }
  groups = study.donors.map(donor => study.donors.filter(other => other.outcomes == donor.outcomes))
  answer = refusal(() => analyze(study, 2.0, each(Sizing.all)))
  if groups.first_where(group => group.size > 1) is some(copies) {
    named = answer.replace(",", "").words().filter(word => word.starts_with("S"))
    expect named.join(" ") == copies.map(donor => donor.name).join(" ")
  } else {
    expect answer == "accepted"
  }
}
