// A call looks only at the monitors that it concerns.

import ordermon { Checker }
import random
import ../model
import ../samples { filler_rules }
import ../script { visits_for }
import ./playing { perform, script_of, thing }
import ./trials { Trial, crowd, procession, trials, trials_with_ends }

test "an object's events take time for the monitors that they concern, and no others" (seed: u64) {
  var rng = random.new(seed)
  partners = 128
  for _ in 0..5 {
    case = procession(edit rng, partners)
    var checker = Checker(case.rules_text()), events = 0, visits = 0
    for action in case.actions {
      looks = visits_for(edit checker, script_of(action))
      if action is :call(_, [0]) {
        events += 1
        visits += looks
      }
    }

    stayer = thing(checker.object_at(0) else continue)
    history = model.history_of(case.actions)
    concerned = model.monitors_concerned(case.rules[0], history, stayer)

    // Beyond those, this allows one look at what was dropped between each two of them, the steps of
    // a binary search for each event, and two looks in all at each partner.
    expect visits <= 2 * concerned + 7 * events + 2 * partners
  }
}

test "an event that no monitor reacts to takes no time for its object's partners" (seed: u64) {
  var rng = random.new(seed)
  for _ in 0..5 {
    case = crowd(edit rng, 32)
    rule = case.rules[0]
    var checker = Checker(case.rules_text())
    for action in case.actions { perform(edit checker, action) }

    lead = thing(checker.object_at(0) else continue)
    history = model.history_of(case.actions)
    for event in Set.of(rule.transitions.filter(t => t.arguments.size == 1).map(t => t.event)) {
      if not model.is_quiet(rule, history, event, lead) { continue }

      // It may look at the object's own monitor for each parameter. Dropped pairs may take a few
      // events to get past, and then a look or two for each of a rule's states.
      visits = List.filled_by(7, _ => visits_for(edit checker, "{event} 0"))
      if model.has_every_pair(rule, history, lead) { expect visits[0] <= 2 }
      expect visits[6] <= 2 + 2 * 5
    }
  }
}

test "rules that see no event make no difference to the monitors that are looked at" (seed: u64) {
  var rng = random.new(seed)
  for case in trials(seed).last_items(15) + [crowd(edit rng, 8), procession(edit rng, 8)] {
    others = filler_rules(:about_one, 24 + rng.below(10))
    var alone = Checker(case.rules_text())
    var above = Checker(others + case.rules_text()), below = Checker(case.rules_text() + others)
    for call in case.actions.map(script_of) {
      visits = visits_for(edit alone, call)
      expect visits_for(edit above, call) == visits and visits_for(edit below, call) == visits
    }
  }
}

test "each call looks at just the monitors that it would under each rule alone" (seed: u64) {
  for case in trials(seed) + trials_with_ends(seed) {
    var together = Checker(case.rules_text())
    var apart = case.rules.map(rule => Checker(Trial { ..case, rules: [rule] }.rules_text()))
    for action in case.actions {
      var visits = 0
      for at, rule in case.rules {
        if action is :call(name, _) and not rule.transitions.any(t => t.event == name) { continue }
        visits += visits_for(edit apart[at], script_of(action))
      }

      expect visits_for(edit together, script_of(action)) == visits
    }
  }
}
