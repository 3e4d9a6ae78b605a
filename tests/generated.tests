import ordermon { Checker, Object, Usage, Violation }
import random
import ./generate {
  Trial, crowd, parameter_names, procession, reshuffle, round_trips, trial, trials,
  trials_with_ends, trials_with_frees,
}
import ./model { Action, Choice, Happening, History, Report, Rule, Thing, Transition }
import ./samples { filler_rules }
import ./script { visits_for }

fn perform(edit checker: Checker, action: Action) {
  match action {
    :free(address) => checker.free(address)
    :call(name, addresses) => checker.observe(checker.event(name), addresses[0], addresses.get(1))
  }
}

fn script_of(action: Action) -> Text {
  match action {
    :free(address) => "free {address}"
    :call(name, addresses) => "{name} {addresses.map(address => "{address}").join(" ")}"
  }
}

// Returns what the package reports of a whole run, in the model's terms.
fn reports_of(rules_text: Str, actions: [Action]) -> List<Report> {
  var checker = Checker(rules_text)
  for action in actions { perform(edit checker, action) }
  checker.finish()
  checker.take_violations().map(report_of)
}

fn report_of(violation: Violation) -> Report {
  chosen = parameter_names.map(name => {
    violation.objects.first_where(binding => binding.parameter == name).map(b => thing(b.object))
  })

  events = violation.events.map(call => {
    Happening { number: call.number, event: call.event, things: call.objects.map(thing) }
  })

  Report { rule: violation.rule, choice: [chosen[0], chosen[1]], events }
}

fn thing(object: Object) -> Thing { (object.address, object.first_event) }

fn address_of(object: Thing) -> u64 { object.0 }

fn unique_address_of(object: Thing) -> u64 { u64(object.1) * 100 + object.0 }

// Writes a report without event numbers or ages, to compare it with one from a different run.
fn outline(report: Report, address: fn(Thing) -> u64) -> Text {
  events = report.events.map(e => (e.event, e.things.map(address)))
  "{report.rule} {report.choice.map(chosen => chosen.map(address))} {events}"
}

// Turns events into a run where every object has an address of its own, and nothing is freed.
fn without_frees(events: [Happening]) -> List<Action> {
  events
    .filter(e => e.event != "freed")
    .map(e => Action.call(e.event, e.things.map(unique_address_of)))
}

test "the violations are the model's, each reported once and in order" (seed: u64) {
  for case in trials(seed) { compare_with_model(case) }
}

test "rules that see frees have the model's violations" (seed: u64) {
  for case in trials_with_frees(seed) { compare_with_model(case) }
}

test "rules that see the run's end have the model's violations" (seed: u64) {
  for case in trials_with_ends(seed) { compare_with_model(case) }
}

test "an object with many partners, most of them dropped, has the model's violations" (seed: u64) {
  var rng = random.new(seed)
  for _ in 0..10 { compare_with_model(procession(edit rng, 10)) }
}

test "no partner is missed among dropped ones, as they move, go and come back" (seed: u64) {
  compare_with_model(reshuffle(seed))
}

test "no partner is missed among dropped ones when frees move them, or at the end" (seed: u64) {
  var rng = random.new(seed)
  compare_with_model(reshuffle(seed).with_free_lines(edit rng).with_end_lines(edit rng))
}

test "rules that come after the flags have run out are checked all the same" (seed: u64) {
  for case in trials(seed).first_items(5) + trials_with_ends(seed).first_items(5) {
    expect reports_of(
      filler_rules(:about_one, 25 + Int(seed % 8)) + case.rules_text(),
      case.actions,
    ) == reports_of(case.rules_text(), case.actions)
  }
}

// The proofs are about one rule's step. They don't show that it leaves other rules' flags, fields
// and trails alone, and a trial has too few rules to use many of those.
test "dozens of rules that share their objects each report what they would alone" (seed: u64) {
  compare_together(trials(seed))
}

test "dozens of rules that see frees and the end each report what they would alone" (seed: u64) {
  compare_together(trials_with_ends(seed).first_items(12))
}

fn compare_together(cases: [Trial]) {
  var rules = cases.flat_map(case => case.rules)
  for at in 0..rules.size { rules[at].name = "r{at}" }
  actions = cases.first_items(4).flat_map(case => case.actions)
  together = reports_of(Trial { rules, actions }.rules_text(), actions)
  history = model.history_of(actions).finished()
  for rule in rules {
    found = together.filter(report => report.rule == rule.name)
    expected = model.reports(rule, history)
    expect Set.of(found) == Set.of(expected) and found.size == expected.size
  }
}

test "other rules make no difference to the order of a rule's violations" (seed: u64) {
  for case in trials_with_ends(seed).first_items(10) {
    // This mentions every event, and keeps nothing.
    idle = "rule idle(x)\ns: a(x) -> s\ns: b(x) -> s\ns: c(x) -> s\n"
      + "s: p(x, _) -> s\ns: q(x, _) -> s\ns: end(x) -> s\ns: unused(x) -> fail"
    alone = Trial { ..case, rules: case.rules[..1] }.rules_text() + idle
    expect reports_of(case.rules_text(), case.actions)
        .filter(report => report.rule == case.rules[0].name)
      == reports_of(alone, case.actions)
  }
}

// Puts states and events that the run never uses ahead of a rule's own.
fn padded(rule: Rule, count: Int) -> Rule {
  other: Int? = if rule.parameter_count == 2 { 1 } else { none }
  padding = List.filled_by(count, n => {
    Transition {
      from: 0,
      event: "unused{n}",
      arguments: [0, other],
      to: 100 + n,
      is_violation: false,
    }
  })

  // Without lines of their own, those states would all be one, `done`.
  stays = padding.map(t => Transition { ..t, from: t.to })
  Rule { ..rule, transitions: padding + stays + rule.transitions }
}

test "a rule reports the same when only some of its steps fit in a word" (seed: u64) {
  case = trial(seed)
  large = Trial { ..case, rules: case.rules.map(rule => padded(rule, 250 + Int(seed % 6))) }
  expect reports_of(large.rules_text(), case.actions) == reports_of(case.rules_text(), case.actions)
}

fn compare_with_model(case: Trial) {
  history = model.history_of(case.actions).finished()
  expected = case.rules.flat_map(rule => model.reports(rule, history))
  found = reports_of(case.rules_text(), case.actions)
  expect Set.of(found) == Set.of(expected) and found.size == expected.size
  expect found.map(report => (position_of(report, history), report.rule)).is_sorted()
}

// Where in the run a report's offending event came.
fn position_of(report: Report, history: History) -> Size {
  history.events.find_where(e => e == report.events.last()) else panic("the event happened")
}

test "a violation's events really happened, and bring it about by themselves" (seed: u64) {
  case = trial(seed)
  history = model.history_of(case.actions)
  for report in reports_of(case.rules_text(), case.actions).last_items(5) {
    expect report.events.all(happening => history.events.has(happening))

    replay = History { events: report.events, things: [], living: [] }
    offences = [[report.choice[0], none], [none, report.choice[1]], report.choice].filter_map(
      choice => model.outcome(case.rule_of(report), choice, replay).offences.last()
    )
    expect offences.last()?.report == report

    // If one object has the same violation by itself in the replay, it's reported for that alone.
    due = offences.first_where(
      offence => offence.as_by(report.choice) == offences.last()?.as_by(report.choice)
    )
    again = reports_of(case.rules_text(), without_frees(report.events))
    expected = due.map(offence => outline(offence.report, unique_address_of))
    expect again.any(other => outline(other, address_of) == expected)
  }
}

fn Trial.rule_of(self, report: Report) -> Rule {
  @rules.first_where(rule => rule.name == report.rule) else panic("a violation names a rule")
}

// This knows nothing of trails or round trips.
test "a violation's events end with its monitor's last change, and lead to its state" (seed: u64) {
  var rng = random.new(seed)
  for _ in 0..10 {
    case = round_trips(edit rng)
    history = model.history_of(case.actions)
    for report in reports_of(case.rules_text(), case.actions).last_items(5) {
      rule = case.rule_of(report)
      listed = report.events[..report.events.size - 1]
      earlier = history.events[..position_of(report, history)].filter(e => e.event != "freed")
      states = List.filled_by(earlier.size + 1, n => state_after(rule, report.choice, earlier[..n]))
      last_change = earlier.last_where(e => states[e.number] != states[e.number - 1])
      expect listed.last() == last_change
      expect listed.all(happening => earlier[happening.number - 1] == happening)
      expect state_after(rule, report.choice, listed) == states[earlier.size]
    }
  }
}

fn state_after(rule: Rule, choice: Choice, events: [Happening]) -> Int {
  model.outcome(rule, choice, History { events, things: [], living: [] }).state
}

test "events about other objects make no difference to a pair" (seed: u64) {
  case = trial(seed)
  calls = case.actions.filter(action => action is :call(_, _))

  // Addresses 0 and 1 are the pair. An event that names a third object can only concern them
  // through `_`, which a rule about pairs can't have.
  own_calls = calls.filter(action => action is :call(_, addresses) and addresses.all(a => a <= 1))
  rules_text = case.rules_text()
  pair_rules = case.rules.filter(rule => rule.parameter_count == 2).map(rule => rule.name)
  outlines = [calls, own_calls].map(actions => {
    reports_of(rules_text, actions)
      .filter(report => pair_rules.has(report.rule) and report.choice.all(c => (c?.0 else 0) <= 1))
      .map(report => outline(report, address_of))
      .sorted()
  })

  expect outlines[0] == outlines[1]
}

test "freeing and reusing addresses is the same as using new ones and freeing none" (seed: u64) {
  compare_without_frees(trial(seed))
}

test "a free settles nothing that's left undone, unless a `freed` line says so" (seed: u64) {
  var rng = random.new(seed)
  for case in trials(seed).last_items(20) { compare_without_frees(case.with_end_lines(edit rng)) }
}

fn compare_without_frees(case: Trial) {
  with_frees = reports_of(case.rules_text(), case.actions)
  spread_out = reports_of(case.rules_text(), without_frees(model.history_of(case.actions).events))
  expect with_frees.map(report => outline(report, unique_address_of)).sorted()
    == spread_out.map(report => outline(report, address_of)).sorted()
}

test "only the monitors that can still fail are kept, and nothing leaks" (seed: u64) {
  for case in trials(seed) { compare_usage(case) }
}

test "rules that see frees keep only the monitors that can still fail, and leak nothing" (
  seed: u64,
) {
  for case in trials_with_frees(seed) { compare_usage(case) }
}

test "a monitor outlives its objects just if it can still fail, even if only at the end" (
  seed: u64,
) {
  for case in trials_with_ends(seed) {
    _ = with_needed_monitors(case)
    frees = model.history_of(case.actions).living.map(((address, _)) => Action.free(address))
    usage = with_needed_monitors(Trial { ..case, actions: case.actions + frees }).usage()
    expect (usage.records == 0) == (usage.monitors == 0)
  }
}

// Returns a checker that has played the run, and has the model's objects and monitors.
fn with_needed_monitors(case: Trial) -> Checker {
  var checker = Checker(case.rules_text())
  for action in case.actions { perform(edit checker, action) }
  history = model.history_of(case.actions)
  expect checker.usage().objects == history.living.size
  expect checker.usage().monitors == case.rules.sum(rule => model.monitors_needed(rule, history))
  checker
}

fn compare_usage(case: Trial) {
  var checker = with_needed_monitors(case)
  history = model.history_of(case.actions)

  // No pair is left once every object is freed. An object's own monitor may be, if it's a danger
  // to later objects.
  frees = history.living.map(((address, _)) => Action.free(address))
  for action in frees { perform(edit checker, action) }
  ended = model.history_of(case.actions + frees)
  expect checker.usage().records == model.records_left(case.rules, ended)
}

test "an object's events take time for the monitors that they concern, and no others" (seed: u64) {
  var rng = random.new(seed)
  partners = 128
  for _ in 0..5 {
    case = procession(edit rng, partners)
    var checker = Checker(case.rules_text()), events = 0, visits = 0
    for action in case.actions {
      looks = visits_for(edit checker, script_of(action))
      if action is :call(_, [0]) {
        events += 1
        visits += looks
      }
    }

    stayer = thing(checker.object_at(0) else continue)
    history = model.history_of(case.actions)
    concerned = model.monitors_concerned(case.rules[0], history, stayer)

    // Beyond those, this allows one look at what was dropped between each two of them, the steps of
    // a binary search for each event, and two looks in all at each partner.
    expect visits <= 2 * concerned + 7 * events + 2 * partners
  }
}

test "an event that no monitor reacts to takes no time for its object's partners" (seed: u64) {
  var rng = random.new(seed)
  for _ in 0..5 {
    case = crowd(edit rng, 32)
    rule = case.rules[0]
    var checker = Checker(case.rules_text())
    for action in case.actions { perform(edit checker, action) }

    lead = thing(checker.object_at(0) else continue)
    history = model.history_of(case.actions)
    for event in Set.of(rule.transitions.filter(t => t.arguments.size == 1).map(t => t.event)) {
      if not model.is_quiet(rule, history, event, lead) { continue }

      // It may look at the object's own monitor for each parameter. Dropped pairs may take a few
      // events to get past, and then a look or two for each of a rule's states.
      visits = List.filled_by(7, _ => visits_for(edit checker, "{event} 0"))
      if model.has_every_pair(rule, history, lead) { expect visits[0] <= 2 }
      expect visits[6] <= 2 + 2 * 5
    }
  }
}

test "rules that see no event make no difference to the monitors that are looked at" (seed: u64) {
  var rng = random.new(seed)
  for case in trials(seed).last_items(15) + [crowd(edit rng, 8), procession(edit rng, 8)] {
    others = filler_rules(:about_one, 24 + rng.below(10))
    var alone = Checker(case.rules_text())
    var above = Checker(others + case.rules_text()), below = Checker(case.rules_text() + others)
    for call in case.actions.map(script_of) {
      visits = visits_for(edit alone, call)
      expect visits_for(edit above, call) == visits and visits_for(edit below, call) == visits
    }
  }
}

test "each call looks at just the monitors that it would under each rule alone" (seed: u64) {
  for case in trials(seed) + trials_with_ends(seed) {
    var together = Checker(case.rules_text())
    var apart = case.rules.map(rule => Checker(Trial { ..case, rules: [rule] }.rules_text()))
    for action in case.actions {
      var visits = 0
      for at, rule in case.rules {
        if action is :call(name, _) and not rule.transitions.any(t => t.event == name) { continue }
        visits += visits_for(edit apart[at], script_of(action))
      }

      expect visits_for(edit together, script_of(action)) == visits
    }
  }
}

test "an address means the same object until it's freed, whatever happens at others" (seed: u64) {
  case = trial(seed)
  var checker = Checker(case.rules_text())
  for at, action in case.actions {
    perform(edit checker, action)
    living = model.history_of(case.actions[..at + 1]).living
    for address in u64(0)..6 {
      expect checker.object_at(address).map(thing) == living.first_where(one => one.0 == address)
    }
  }
}

test "after `finish`, a run is the same as a new checker's, apart from its number" (seed: u64) {
  var rng = random.new(seed)
  for case in trials_with_ends(seed) + [reshuffle(seed)] {
    rules_text = filler_rules(:about_one, 31 * rng.below(2)) + case.rules_text()
    var used = Checker(rules_text), new = Checker(rules_text)
    for action in case.actions[rng.below(case.actions.size)..] { perform(edit used, action) }
    used.finish()
    _ = used.take_violations()

    visits = used.usage().visits
    for action in case.actions {
      expect used.usage() == Usage { ..new.usage(), visits: visits + new.usage().visits }
      perform(edit used, action)
      perform(edit new, action)
    }

    expect used.take_violations() == new.take_violations().map(found => in_run(found, 2))
  }
}

fn in_run(take violation: Violation, run: Int) -> Violation {
  violation.run = run
  for edit binding in violation.objects { binding.object.run = run }
  for edit call in violation.events {
    for edit object in call.objects { object.run = run }
  }

  violation
}

test "each scene of a suite reads as a new checker's, whenever its violations are taken" (
  seed: u64,
) {
  var rng = random.new(seed)
  for case in trials_with_ends(seed).last_items(10) + [reshuffle(seed)] {
    var suite = Checker(case.rules_text())
    var found = List<Violation>()
    var expected = List<(Int, Violation)>()
    for run in 1..=4 {
      var alone = Checker(case.rules_text())
      for action in case.actions[rng.below(case.actions.size + 1)..] {
        if rng.below(30) == 0 { found += suite.take_violations() }
        perform(edit suite, action)
        perform(edit alone, action)
      }

      expect suite.run == run and suite.event_count == alone.event_count
      suite.finish()
      alone.finish()
      expected += alone.take_violations().map(violation => (run, violation))
    }

    found += suite.take_violations()
    expect found == expected.map(((run, violation)) => in_run(violation, run))
    expect found.map(violation => "{violation}") == expected.map(((_, violation)) => "{violation}")
  }
}

// Lets 9,000 objects come by, which is enough to make a checker queue its calls if they all stay.
fn after_a_crowd(case: Trial, does_stay: Bool) -> Checker {
  var checker = Checker(case.rules_text() + "rule crowd(x)\ns: go(x) -> t\nt: enter(x) -> fail")
  enter = checker.event("enter")
  for address in u64(100)..9_100 {
    checker.observe(enter, if does_stay { address } else { 100 })
  }

  checker
}

test "a checker with many objects gives a small one's answers, after every call" (seed: u64) {
  var rng = random.new(seed)
  compare_with_small(trial(seed), edit rng)
}

test "a checker with many objects gives a small one's answers for frees and the end" (seed: u64) {
  var rng = random.new(seed)
  compare_with_small(trial(seed).with_free_lines(edit rng).with_end_lines(edit rng), edit rng)
}

fn compare_with_small(case: Trial, edit rng: random.Rng) {
  var large = after_a_crowd(case, true), small = after_a_crowd(case, false)
  for _ in 0..300 {
    action = rng.choice(case.actions) else break
    perform(edit large, action)
    perform(edit small, action)
    for address in u64(0)..6 { expect large.object_at(address) == small.object_at(address) }

    usage = small.usage()
    expect large.usage()
      == Usage { ..usage, objects: usage.objects + 8_999, records: usage.records + 8_999 }
    if rng.below(60) == 0 { expect large.take_violations() == small.take_violations() }
  }

  large.finish()
  small.finish()
  expect large.take_violations() == small.take_violations() and large.usage() == small.usage()
}
