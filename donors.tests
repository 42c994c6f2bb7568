// Donors that are refused, because a report with them in it would show an effect that isn't there.
import random
import ./samples { any_fit, effect_of, random_study, study_of_units, unit }
import ./standin { History, Sizing, Study, analyze }

// Mine is about half A and half B, and the change is on the fifth date.
fn stores_with(others: [History]) -> Study {
  usual = [
    unit("Mine", [99.0, 101.0, 97.0, 103.0, 102.0, 100.0]),
    unit("A", [102.0, 100.0, 98.0, 100.0, 104.0, 96.0]),
    unit("B", [98.0, 104.0, 98.0, 100.0, 98.0, 102.0]),
  ]

  study_of_units(4, usual[..] + others)
}

fn new_store(earlier: [F64]) -> History { unit("New", earlier + [100.0, 100.0]) }

fn lift_and_rank(study: Study, sizing: Sizing) -> (F64?, Text) {
  effect = effect_of(analyze(study, 2.0, sizing))
  (effect.lift?.round_to(9), "{effect.rank}")
}

fn refusal(study: Study, sizing: Sizing, tolerance: F64 = 2.0) -> Text {
  _ = analyze(study, tolerance, sizing) catch e { return "{e}" }
  "accepted"
}

test "the usual stores give a small lift under every sizing" {
  sizing = each(Sizing.all)
  expect analyze(stores_with([]), 2.0, sizing).blend.map(it => it.weight.round_to(9)) == [0.5, 0.5]
  expect lift_and_rank(stores_with([]), sizing) == (0.01, "3/3")
}

test "a store that has just opened can't be resized, whatever the tolerance" {
  study = stores_with([new_store([0.0, 0.0, 0.0, 10.0])])
  expect lift_and_rank(study, :as_they_are) == (0.01, "3/4")
  expect refusal(study, each(:scaled, :shifted), each(0.0, 2.0, any_fit))
    == "New can't be resized, as it has almost no history before the change"
}

test "nor can one that only opens with the change" {
  study = stores_with([new_store([0.0, 0.0, 0.0, 0.0])])
  expect refusal(study, :scaled) == "New can't be scaled, as it's always zero before the change"
  expect refusal(study, :shifted)
    == "New can't be resized, as it has almost no history before the change"
}

test "a store that opened a date sooner is accepted" {
  study = stores_with([new_store([0.0, 0.0, 10.0, 100.0])])
  expect analyze(study, 2.0, each(Sizing.all)).verdict is :estimate(_)
}

test "so is one that has just opened, if there are only three earlier dates" {
  var study = stores_with([new_store([0.0, 0.0, 0.0, 10.0])])
  _ = study.dates.remove(0)
  _ = study.treated.outcomes.remove(0)
  for edit donor in study.donors { _ = donor.outcomes.remove(0) }
  expect analyze(study, 3.0, each(Sizing.all)).verdict is :estimate(_)
}

type Count = Int where 2 <= it <= 7

test "the first donor that has just opened is the one that's named" (seed: u64, earlier: Count) {
  var study = random_study(seed, 4, earlier, 2), rng = random.new(seed)
  study.treated.outcomes[..rng.below(earlier)].fill(0.0)
  var just_opened = List<Text>()
  for edit donor in study.donors {
    closed_count = rng.below(earlier)
    donor.outcomes[..closed_count].fill(if rng.below(2) == 0 { 0.0 } else { -0.0 })
    if earlier >= 4 and closed_count == earlier - 1 { just_opened.push(donor.name) }
  }

  expect refusal(study, :as_they_are) == "accepted"
  expect refusal(study, each(:scaled, :shifted))
    == if just_opened.first() is some(name) {
      "{name} can't be resized, as it has almost no history before the change"
    } else {
      "accepted"
    }
}

test "a unit that's out of range is named before a donor that has just opened" {
  study = stores_with([new_store([0.0, 0.0, 0.0, 10.0]), unit("Huge", [1e91; 6])])
  expect analyze(study, 2.0, each(:scaled, :shifted)) fails :too_extreme_to_resize("Huge")
}

fn copy_of(name: Str, donor: Size) -> History { unit(name, stores_with([]).donors[donor].outcomes) }

fn dormant(names: [Str]) -> List<History> { names.map(name => unit(name, [0.0; 6])) }

test "copies are refused under every sizing, whatever the tolerance" {
  study = stores_with([copy_of("A2", 0), copy_of("B2", 1)])
  expect refusal(study, each(Sizing.all), each(0.0, 2.0, any_fit))
    == "A and A2 are copies, with equal outcomes on every date"
}

test "a donor that equals my unit is accepted" {
  study = stores_with([unit("Twin", stores_with([]).treated.outcomes)])
  expect refusal(study, each(Sizing.all)) == "accepted"
}

test "a donor that differs on one date is accepted" {
  var study = stores_with([copy_of("A2", 0)])
  study.donors[2].outcomes[5] = 97.0
  expect refusal(study, each(Sizing.all)) == "accepted"
  expect lift_and_rank(study, :as_they_are).1 == "4/4"
}

test "dormant stores take one refusal, which comes before that for having no history" {
  study = stores_with(dormant(["X", "Y", "Z"]))
  expect refusal(study, each(:as_they_are, :shifted))
    == "X, Y and Z are copies, with equal outcomes on every date"
  expect refusal(study, :scaled) == "X can't be scaled, as it's always zero before the change"
}

test "one dormant store is accepted as it is" {
  expect lift_and_rank(stores_with(dormant(["X"])), :as_they_are).1 == "4/4"
}

test "a study in which every unit is all zero is refused for its copies" {
  expect refusal(study_of_units(4, dormant(["Mine", "X", "Y"])), :as_they_are, 0.0)
    == "X and Y are copies, with equal outcomes on every date"
}

// With so few possible histories, many of the units are equal. Zeros of either sign are equal too.
test "the first donor that has a copy is named, with all its copies" (seed: u64, count: Count) {
  var rng = random.new(seed)
  units = List.filled_by(count + 1, j => {
    unit("S{9 - j}", [F64(1 + rng.below(2)), [0.0, -0.0, 1.0][rng.below(3)], F64(rng.below(2))])
  })

  study = study_of_units(2, units)
  groups = study.donors.map(donor => study.donors.filter(other => other.outcomes == donor.outcomes))
  sizing = each(Sizing.all)
  if groups.first_where(group => group.size > 1) is some(copies) {
    named = refusal(study, sizing).replace(",", "").words().filter(word => word.starts_with("S"))
    expect named.join(" ") == copies.map(donor => donor.name).join(" ")
  } else {
    expect refusal(study, sizing) == "accepted"
  }
}
