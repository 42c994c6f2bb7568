// A donor with almost no history can't be resized, as it would show an effect that isn't there.
import random
import ./readings { lift_and_rank, refusal }
import ./samples { any_fit, random_study, similar_stores, with_donor }
import ./standin { Sizing, Study, analyze }

fn with_new_store(earlier: [F64]) -> Study {
  with_donor(similar_stores(), "New", earlier + [100.0, 100.0])
}

test "a store that has just opened can't be resized, whatever the tolerance" {
  study = with_new_store([0.0, 0.0, 0.0, 10.0])
  expect lift_and_rank(analyze(study, 2.0, :as_they_are)) == (0.01, "3/4")
  expect refusal(() => analyze(study, each(0.0, 2.0, any_fit), each(:scaled, :shifted)))
    == "New can't be resized, as it has almost no history before the change"
}

test "a store that only opens with the change can't be resized" {
  study = with_new_store([0.0, 0.0, 0.0, 0.0])
  expect refusal(() => analyze(study, 2.0, :scaled))
    == "New can't be scaled, as it's always zero before the change"
  expect refusal(() => analyze(study, 2.0, :shifted))
    == "New can't be resized, as it has almost no history before the change"
}

test "a store that opened two dates before the change is accepted" {
  study = with_new_store([0.0, 0.0, 10.0, 100.0])
  expect analyze(study, 2.0, each(Sizing.all)).verdict is :estimate(_)
}

test "a store that has just opened is accepted, if there are only three earlier dates" {
  var study = with_new_store([0.0, 0.0, 0.0, 10.0])
  _ = study.dates.remove(0)
  _ = study.treated.outcomes.remove(0)
  for edit donor in study.donors { _ = donor.outcomes.remove(0) }
  expect analyze(study, 3.0, each(Sizing.all)).verdict is :estimate(_)
}

test "the first donor that has just opened is the one that's named" (seed: u64) {
  earlier = each(2..8)
  var study = random_study(seed, 4, earlier, 2), rng = random.new(seed)
  study.treated.outcomes[..rng.below(earlier)].fill(0.0)
  var just_opened = List<Text>()
  for edit donor in study.donors {
    closed_count = rng.below(earlier)
    donor.outcomes[..closed_count].fill(if rng.below(2) == 0 { 0.0 } else { -0.0 })
    if earlier >= 4 and closed_count == earlier - 1 { just_opened.push(donor.name) }
  }

  expect refusal(() => analyze(study, 2.0, :as_they_are)) == "accepted"
  expect refusal(() => analyze(study, 2.0, each(:scaled, :shifted)))
    == if just_opened.first() is some(name) {
      "{name} can't be resized, as it has almost no history before the change"
    } else {
      "accepted"
    }
}

test "a unit that's out of range is named before a donor that has just opened" {
  study = with_donor(with_new_store([0.0, 0.0, 0.0, 10.0]), "Huge", [1e91; 6])
  expect analyze(study, 2.0, each(:scaled, :shifted)) fails :too_extreme_to_resize("Huge")
}
