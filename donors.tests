// Donors that are refused, because a report with them in it would show an effect that isn't there.
import random
import ./readings { effect_of, refusal, rounded, weights_of }
import ./samples { any_fit, random_study, similar_stores, study_of, with_donor }
import ./standin { Sizing, Study, analyze }

fn with_new_store(earlier: [F64]) -> Study {
  with_donor(similar_stores(), "New", earlier + [100.0, 100.0])
}

fn lift_and_rank(study: Study, sizing: Sizing) -> (F64?, Text) {
  effect = effect_of(analyze(study, 2.0, sizing))
  (effect.lift?.round_to(9), "{effect.rank}")
}

test "the usual stores give a small lift under every sizing" {
  sizing = each(Sizing.all)
  expect rounded(weights_of(analyze(similar_stores(), 2.0, sizing))) == [0.5, 0.5]
  expect lift_and_rank(similar_stores(), sizing) == (0.01, "3/3")
}

test "a store that has just opened can't be resized, whatever the tolerance" {
  study = with_new_store([0.0, 0.0, 0.0, 10.0])
  expect lift_and_rank(study, :as_they_are) == (0.01, "3/4")
  expect refusal(() => analyze(study, each(0.0, 2.0, any_fit), each(:scaled, :shifted)))
    == "New can't be resized, as it has almost no history before the change"
}

test "nor can one that only opens with the change" {
  study = with_new_store([0.0, 0.0, 0.0, 0.0])
  expect refusal(() => analyze(study, 2.0, :scaled))
    == "New can't be scaled, as it's always zero before the change"
  expect refusal(() => analyze(study, 2.0, :shifted))
    == "New can't be resized, as it has almost no history before the change"
}

test "a store that opened a date sooner is accepted" {
  study = with_new_store([0.0, 0.0, 10.0, 100.0])
  expect analyze(study, 2.0, each(Sizing.all)).verdict is :estimate(_)
}

test "so is one that has just opened, if there are only three earlier dates" {
  var study = with_new_store([0.0, 0.0, 0.0, 10.0])
  _ = study.dates.remove(0)
  _ = study.treated.outcomes.remove(0)
  for edit donor in study.donors { _ = donor.outcomes.remove(0) }
  expect analyze(study, 3.0, each(Sizing.all)).verdict is :estimate(_)
}

test "the first donor that has just opened is the one that's named" (seed: u64) {
  earlier = each(2..8)
  var study = random_study(seed, 4, earlier, 2), rng = random.new(seed)
  study.treated.outcomes[..rng.below(earlier)].fill(0.0)
  var just_opened = List<Text>()
  for edit donor in study.donors {
    closed_count = rng.below(earlier)
    donor.outcomes[..closed_count].fill(if rng.below(2) == 0 { 0.0 } else { -0.0 })
    if earlier >= 4 and closed_count == earlier - 1 { just_opened.push(donor.name) }
  }

  expect refusal(() => analyze(study, 2.0, :as_they_are)) == "accepted"
  expect refusal(() => analyze(study, 2.0, each(:scaled, :shifted)))
    == if just_opened.first() is some(name) {
      "{name} can't be resized, as it has almost no history before the change"
    } else {
      "accepted"
    }
}

test "a unit that's out of range is named before a donor that has just opened" {
  study = with_donor(with_new_store([0.0, 0.0, 0.0, 10.0]), "Huge", [1e91; 6])
  expect analyze(study, 2.0, each(:scaled, :shifted)) fails :too_extreme_to_resize("Huge")
}

fn with_copy(study: Study, donor: Size) -> Study {
  with_donor(study, "{study.donors[donor].name}2", study.donors[donor].outcomes)
}

fn with_dormant(names: [Str]) -> Study {
  var study = similar_stores()
  for name in names { study = with_donor(study, name, [0.0; 6]) }
  study
}

test "copies are refused under every sizing, whatever the tolerance" {
  study = with_copy(with_copy(similar_stores(), 0), 1)
  expect refusal(() => analyze(study, each(0.0, 2.0, any_fit), each(Sizing.all)))
    == "A and A2 are copies, with equal outcomes on every date"
}

test "a donor that equals my unit is accepted" {
  study = with_donor(similar_stores(), "Twin", similar_stores().treated.outcomes)
  expect refusal(() => analyze(study, 2.0, each(Sizing.all))) == "accepted"
}

test "a donor that differs on one date is accepted" {
  var study = with_copy(similar_stores(), 0)
  study.donors[2].outcomes[5] = 97.0
  expect refusal(() => analyze(study, 2.0, each(Sizing.all))) == "accepted"
  expect lift_and_rank(study, :as_they_are).1 == "4/4"
}

test "dormant stores take one refusal, which comes before that for having no history" {
  study = with_dormant(["X", "Y", "Z"])
  expect refusal(() => analyze(study, 2.0, each(:as_they_are, :shifted)))
    == "X, Y and Z are copies, with equal outcomes on every date"
  expect refusal(() => analyze(study, 2.0, :scaled))
    == "X can't be scaled, as it's always zero before the change"
}

test "one dormant store is accepted as it is" {
  expect lift_and_rank(with_dormant(["X"]), :as_they_are).1 == "4/4"
}

test "a study in which every unit is all zero is refused for its copies" {
  expect refusal(() => analyze(study_of(4, List.filled(3, List.filled(6, 0.0))), 0.0, :as_they_are))
    == "A and B are copies, with equal outcomes on every date"
}

// With so few possible histories, many of the units are equal. Zeros of either sign are equal too.
test "the first donor that has a copy is named, with all its copies" (seed: u64) {
  var rng = random.new(seed)
  var study = study_of(2, List.filled_by(each(3..9), _ => {
    [F64(1 + rng.below(2)), [0.0, -0.0, 1.0][rng.below(3)], F64(rng.below(2))]
  }))

  // The refusal has to go by the study's order, and not by name.
  for j, edit donor in study.donors { donor.name = "S{8 - j}" }
  groups = study.donors.map(donor => study.donors.filter(other => other.outcomes == donor.outcomes))
  answer = refusal(() => analyze(study, 2.0, each(Sizing.all)))
  if groups.first_where(group => group.size > 1) is some(copies) {
    named = answer.replace(",", "").words().filter(word => word.starts_with("S"))
    expect named.join(" ") == copies.map(donor => donor.name).join(" ")
  } else {
    expect answer == "accepted"
  }
}
