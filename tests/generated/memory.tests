// A checker keeps the monitors that the model needs, and no others.

import ordermon { Checker }
import ../model { Action }
import ./playing { perform }
import ./trials { Trial, trials, trials_with_ends, trials_with_frees }

// Returns a checker that has played the run, and has the model's objects and monitors.
fn with_needed_monitors(case: Trial) -> Checker {
  var checker = Checker(case.rules_text())
  for action in case.actions { perform(edit checker, action) }
  history = model.history_of(case.actions)
  expect checker.usage().objects == history.living.size
  expect checker.usage().monitors == case.rules.sum(rule => model.monitors_needed(rule, history))
  checker
}

fn compare_usage(case: Trial) {
  var checker = with_needed_monitors(case)
  history = model.history_of(case.actions)

  // No pair is left once every object is freed. An object's own monitor may be, if it's a danger
  // to later objects.
  frees = history.living.map(((address, _)) => Action.free(address))
  for action in frees { perform(edit checker, action) }
  ended = model.history_of(case.actions + frees)
  expect checker.usage().records == model.records_left(case.rules, ended)
}

test "only the monitors that can still fail are kept, and nothing leaks" (seed: u64) {
  for case in trials(seed) { compare_usage(case) }
}

test "rules that see frees keep only the monitors that can still fail, and leak nothing" (
  seed: u64,
) {
  for case in trials_with_frees(seed) { compare_usage(case) }
}

test "a monitor outlives its objects just if it can still fail, even if only at the end" (
  seed: u64,
) {
  for case in trials_with_ends(seed) {
    _ = with_needed_monitors(case)
    frees = model.history_of(case.actions).living.map(((address, _)) => Action.free(address))
    usage = with_needed_monitors(Trial { ..case, actions: case.actions + frees }).usage()
    expect (usage.records == 0) == (usage.monitors == 0)
  }
}
