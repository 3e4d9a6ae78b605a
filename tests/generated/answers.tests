// The package reports what the model does, and knows the same objects.

import ordermon { Checker }
import random
import ../model
import ./playing { perform, position_of, reports_of, thing }
import ./trials { Trial, procession, reshuffle, trial, trials, trials_with_ends, trials_with_frees }

fn compare_with_model(case: Trial) {
  history = model.history_of(case.actions).finished()
  expected = case.rules.flat_map(rule => model.reports(rule, history))
  found = reports_of(case.rules_text(), case.actions)
  expect Set.of(found) == Set.of(expected) and found.size == expected.size
  expect found.map(report => (position_of(report, history), report.rule)).is_sorted()
}

test "the violations are the model's, each reported once and in order" (seed: u64) {
  for case in trials(seed) { compare_with_model(case) }
}

test "rules that see frees have the model's violations" (seed: u64) {
  for case in trials_with_frees(seed) { compare_with_model(case) }
}

test "rules that see the run's end have the model's violations" (seed: u64) {
  for case in trials_with_ends(seed) { compare_with_model(case) }
}

test "an object with many partners, most of them dropped, has the model's violations" (seed: u64) {
  var rng = random.new(seed)
  for _ in 0..10 { compare_with_model(procession(edit rng, 10)) }
}

test "no partner is missed among dropped ones, as they move, go and come back" (seed: u64) {
  compare_with_model(reshuffle(seed))
}

test "no partner is missed among dropped ones when frees move them, or at the end" (seed: u64) {
  var rng = random.new(seed)
  compare_with_model(reshuffle(seed).with_free_lines(edit rng).with_end_lines(edit rng))
}

test "an address means the same object until it's freed, whatever happens at others" (seed: u64) {
  case = trial(seed)
  var checker = Checker(case.rules_text())
  for at, action in case.actions {
    perform(edit checker, action)
    living = model.history_of(case.actions[..at + 1]).living
    for address in u64(0)..6 {
      expect checker.object_at(address).map(thing) == living.first_where(one => one.0 == address)
    }
  }
}
