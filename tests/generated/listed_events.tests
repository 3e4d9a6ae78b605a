// The events that a violation lists are real, and explain it.

import random
import ../model { Choice, Happening, History, Report, Rule }
import ./playing { address_of, outline, position_of, reports_of, unique_address_of, without_frees }
import ./trials { Trial, round_trips, trial }

fn Trial.rule_of(self, report: Report) -> Rule {
  @rules.first_where(rule => rule.name == report.rule) else panic("a violation names a rule")
}

test "a violation's events really happened, and bring it about by themselves" (seed: u64) {
  case = trial(seed)
  history = model.history_of(case.actions)
  for report in reports_of(case.rules_text(), case.actions).last_items(5) {
    expect report.events.all(happening => history.events.has(happening))

    replay = History { events: report.events, things: [], living: [] }
    offences = [[report.choice[0], none], [none, report.choice[1]], report.choice].filter_map(
      choice => model.outcome(case.rule_of(report), choice, replay).offences.last()
    )
    expect offences.last()?.report == report

    // If one object has the same violation by itself in the replay, it's reported for that alone.
    due = offences.first_where(
      offence => offence.as_by(report.choice) == offences.last()?.as_by(report.choice)
    )
    again = reports_of(case.rules_text(), without_frees(report.events))
    expected = due.map(offence => outline(offence.report, unique_address_of))
    expect again.any(other => outline(other, address_of) == expected)
  }
}

fn state_after(rule: Rule, choice: Choice, events: [Happening]) -> Int {
  model.outcome(rule, choice, History { events, things: [], living: [] }).state
}

// This knows nothing of trails or round trips.
test "a violation's events end with its monitor's last change, and lead to its state" (seed: u64) {
  var rng = random.new(seed)
  for _ in 0..10 {
    case = round_trips(edit rng)
    history = model.history_of(case.actions)
    for report in reports_of(case.rules_text(), case.actions).last_items(5) {
      rule = case.rule_of(report)
      listed = report.events[..report.events.size - 1]
      earlier = history.events[..position_of(report, history)].filter(e => e.event != "freed")
      states = List.filled_by(earlier.size + 1, n => state_after(rule, report.choice, earlier[..n]))
      last_change = earlier.last_where(e => states[e.number] != states[e.number - 1])
      expect listed.last() == last_change
      expect listed.all(happening => earlier[happening.number - 1] == happening)
      expect state_after(rule, report.choice, listed) == states[earlier.size]
    }
  }
}
