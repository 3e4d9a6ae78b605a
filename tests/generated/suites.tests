// A run that follows others through one checker goes as it would alone.

import ordermon { Checker, Usage, Violation }
import random
import ../samples { filler_rules }
import ./playing { perform }
import ./trials { reshuffle, trials_with_ends }

fn in_run(take violation: Violation, run: Int) -> Violation {
  violation.run = run
  for edit binding in violation.objects { binding.object.run = run }
  for edit call in violation.events {
    for edit object in call.objects { object.run = run }
  }

  violation
}

test "after `finish`, a run is the same as a new checker's, apart from its number" (seed: u64) {
  var rng = random.new(seed)
  for case in trials_with_ends(seed) + [reshuffle(seed)] {
    rules_text = filler_rules(:about_one, 31 * rng.below(2)) + case.rules_text()
    var used = Checker(rules_text), new = Checker(rules_text)
    for action in case.actions[rng.below(case.actions.size)..] { perform(edit used, action) }
    used.finish()
    _ = used.take_violations()

    visits = used.usage().visits
    for action in case.actions {
      expect used.usage() == Usage { ..new.usage(), visits: visits + new.usage().visits }
      perform(edit used, action)
      perform(edit new, action)
    }

    expect used.take_violations() == new.take_violations().map(found => in_run(found, 2))
  }
}

test "each scene of a suite reads as a new checker's, whenever its violations are taken" (
  seed: u64,
) {
  var rng = random.new(seed)
  for case in trials_with_ends(seed).last_items(10) + [reshuffle(seed)] {
    var suite = Checker(case.rules_text())
    var found = List<Violation>()
    var expected = List<(Int, Violation)>()
    for run in 1..=4 {
      var alone = Checker(case.rules_text())
      for action in case.actions[rng.below(case.actions.size + 1)..] {
        if rng.below(30) == 0 { found += suite.take_violations() }
        perform(edit suite, action)
        perform(edit alone, action)
      }

      expect suite.run == run and suite.event_count == alone.event_count
      suite.finish()
      alone.finish()
      expected += alone.take_violations().map(violation => (run, violation))
    }

    found += suite.take_violations()
    expect found == expected.map(((run, violation)) => in_run(violation, run))
    expect found.map(violation => "{violation}") == expected.map(((_, violation)) => "{violation}")
  }
}
