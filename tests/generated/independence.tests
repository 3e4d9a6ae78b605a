// A rule's violations don't depend on other rules, on other objects or on the checker's size.

import ordermon { Checker, Usage }
import random
import ../model { Rule, Transition }
import ../samples { filler_rules }
import ./playing { address_of, outline, perform, reports_of, unique_address_of, without_frees }
import ./trials { Trial, trial, trials, trials_with_ends }

test "rules that come after the flags have run out are checked all the same" (seed: u64) {
  for case in trials(seed).first_items(5) + trials_with_ends(seed).first_items(5) {
    expect reports_of(
      filler_rules(:about_one, 25 + Int(seed % 8)) + case.rules_text(),
      case.actions,
    ) == reports_of(case.rules_text(), case.actions)
  }
}

fn compare_together(cases: [Trial]) {
  var rules = cases.flat_map(case => case.rules)
  for at in 0..rules.size { rules[at].name = "r{at}" }
  actions = cases.first_items(4).flat_map(case => case.actions)
  together = reports_of(Trial { rules, actions }.rules_text(), actions)
  history = model.history_of(actions).finished()
  for rule in rules {
    found = together.filter(report => report.rule == rule.name)
    expected = model.reports(rule, history)
    expect Set.of(found) == Set.of(expected) and found.size == expected.size
  }
}

// The proofs are about one rule's step. They don't show that it leaves other rules' flags, fields
// and trails alone, and a trial has too few rules to use many of those.
test "dozens of rules that share their objects each report what they would alone" (seed: u64) {
  compare_together(trials(seed))
}

test "dozens of rules that see frees and the end each report what they would alone" (seed: u64) {
  compare_together(trials_with_ends(seed).first_items(12))
}

test "other rules make no difference to the order of a rule's violations" (seed: u64) {
  for case in trials_with_ends(seed).first_items(10) {
    // This mentions every event, and keeps nothing.
    idle = "rule idle(x)\ns: a(x) -> s\ns: b(x) -> s\ns: c(x) -> s\n"
      + "s: p(x, _) -> s\ns: q(x, _) -> s\ns: end(x) -> s\ns: unused(x) -> fail"
    alone = Trial { ..case, rules: case.rules[..1] }.rules_text() + idle
    expect reports_of(case.rules_text(), case.actions)
        .filter(report => report.rule == case.rules[0].name)
      == reports_of(alone, case.actions)
  }
}

// Puts states and events that the run never uses ahead of a rule's own.
fn padded(rule: Rule, count: Int) -> Rule {
  other: Int? = if rule.parameter_count == 2 { 1 } else { none }
  padding = List.filled_by(count, n => {
    Transition {
      from: 0,
      event: "unused{n}",
      arguments: [0, other],
      to: 100 + n,
      is_violation: false,
    }
  })

  // Without lines of their own, those states would all be one, `done`.
  stays = padding.map(t => Transition { ..t, from: t.to })
  Rule { ..rule, transitions: padding + stays + rule.transitions }
}

test "a rule reports the same when only some of its steps fit in a word" (seed: u64) {
  case = trial(seed)
  large = Trial { ..case, rules: case.rules.map(rule => padded(rule, 250 + Int(seed % 6))) }
  expect reports_of(large.rules_text(), case.actions) == reports_of(case.rules_text(), case.actions)
}

test "events about other objects make no difference to a pair" (seed: u64) {
  case = trial(seed)
  calls = case.actions.filter(action => action is :call(_, _))

  // Addresses 0 and 1 are the pair. An event that names a third object can only concern them
  // through `_`, which a rule about pairs can't have.
  own_calls = calls.filter(action => action is :call(_, addresses) and addresses.all(a => a <= 1))
  rules_text = case.rules_text()
  pair_rules = case.rules.filter(rule => rule.parameter_count == 2).map(rule => rule.name)
  outlines = [calls, own_calls].map(actions => {
    reports_of(rules_text, actions)
      .filter(report => pair_rules.has(report.rule) and report.choice.all(c => (c?.0 else 0) <= 1))
      .map(report => outline(report, address_of))
      .sorted()
  })

  expect outlines[0] == outlines[1]
}

fn compare_without_frees(case: Trial) {
  with_frees = reports_of(case.rules_text(), case.actions)
  spread_out = reports_of(case.rules_text(), without_frees(model.history_of(case.actions).events))
  expect with_frees.map(report => outline(report, unique_address_of)).sorted()
    == spread_out.map(report => outline(report, address_of)).sorted()
}

test "freeing and reusing addresses is the same as using new ones and freeing none" (seed: u64) {
  compare_without_frees(trial(seed))
}

test "a free settles nothing that's left undone, unless a `freed` line says so" (seed: u64) {
  var rng = random.new(seed)
  for case in trials(seed).last_items(20) { compare_without_frees(case.with_end_lines(edit rng)) }
}

// Lets 9,000 objects come by, which is enough to make a checker queue its calls if they all stay.
fn after_a_crowd(case: Trial, does_stay: Bool) -> Checker {
  var checker = Checker(case.rules_text() + "rule crowd(x)\ns: go(x) -> t\nt: enter(x) -> fail")
  enter = checker.event("enter")
  for address in u64(100)..9_100 {
    checker.observe(enter, if does_stay { address } else { 100 })
  }

  checker
}

fn compare_with_small(case: Trial, edit rng: random.Rng) {
  var large = after_a_crowd(case, true), small = after_a_crowd(case, false)
  for _ in 0..300 {
    action = rng.choice(case.actions) else break
    perform(edit large, action)
    perform(edit small, action)
    for address in u64(0)..6 { expect large.object_at(address) == small.object_at(address) }

    usage = small.usage()
    expect large.usage()
      == Usage { ..usage, objects: usage.objects + 8_999, records: usage.records + 8_999 }
    if rng.below(60) == 0 { expect large.take_violations() == small.take_violations() }
  }

  large.finish()
  small.finish()
  expect large.take_violations() == small.take_violations() and large.usage() == small.usage()
}

test "a checker with many objects gives a small one's answers, after every call" (seed: u64) {
  var rng = random.new(seed)
  compare_with_small(trial(seed), edit rng)
}

test "a checker with many objects gives a small one's answers for frees and the end" (seed: u64) {
  var rng = random.new(seed)
  compare_with_small(trial(seed).with_free_lines(edit rng).with_end_lines(edit rng), edit rng)
}
