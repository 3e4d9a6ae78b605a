// Makes up rules and runs, from so few events and addresses that they keep running into each other.

import random { Rng }
import ../model { Action, Rule, Transition }

pub const parameter_names = ["x", "y"]

const events = [("a", 1), ("b", 1), ("c", 1), ("p", 2), ("q", 2)]

pub data Trial { rules: List<Rule>, actions: List<Action> }

pub fn trial(seed: u64) -> Trial {
  var rng = random.new(seed)
  var rules = List.filled_by(1 + rng.below(2), at => {
    parameter_count = if rng.below(4) == 0 { 1 } else { 2 }
    rule(edit rng, "r{at}", parameter_count, [])
  })

  // Only an event about both objects can start these two, and such rules are run in their own way.
  if rng.below(3) == 0 {
    arguments = arguments_for(edit rng, 2, 2)
    opening = Transition { from: 0, event: "p", arguments, to: 1, is_violation: false }
    for _ in 0..2 { rules.push(rule(edit rng, "r{rules.size}", 2, [opening])) }
  }

  with_run(edit rng, rules)
}

// A trial whose rules can go back the way that they came, and fail in many of their states.
pub fn round_trips(edit rng: Rng) -> Trial {
  var rules = trial(rng.next()).rules
  for edit each_rule in rules {
    for outward in copy each_rule.transitions {
      (event, object_count) = events[rng.below(events.size)]
      arguments = arguments_for(edit rng, object_count, each_rule.parameter_count)
      is_violation = rng.below(3) == 0
      from = if is_violation { outward.from } else { outward.to }
      if each_rule.transitions.any(t => t.is_for(from, event, arguments)) { continue }
      back = Transition { from, event, arguments, to: outward.from, is_violation }
      each_rule.transitions.push(back)
    }
  }

  with_run(edit rng, rules)
}

fn Transition.is_for(self, from: Int, event: Str, arguments: [Int?]) -> Bool {
  @from == from and @event == event and @arguments == arguments
}

fn with_run(edit rng: Rng, take rules: List<Rule>) -> Trial {
  mentioned = events.filter(((name, _)) => rules.any(r => r.transitions.any(t => t.event == name)))
  address_count = 2 + rng.below(4)
  free_percent = 15 * rng.below(3)
  actions = List.filled_by(rng.below(40), _ => {
    address = u64(rng.below(address_count))
    if rng.below(100) < free_percent { return Action.free(address) }

    (name, object_count) = mentioned[rng.below(mentioned.size)]
    other = (address + 1 + u64(rng.below(address_count - 1))) % u64(address_count)
    Action.call(name, if object_count == 1 { [address] } else { [address, other] })
  })

  Trial { rules, actions }
}

// Most of the odd cases need a rare rule and a rare run together, so a seed is worth many trials.
pub fn trials(seed: u64) -> List<Trial> {
  var rng = random.new(seed)
  List.filled_by(30, _ => trial(rng.next())) + List.filled_by(10, _ => round_trips(edit rng))
}

// The same trial, with `freed` lines in many of the states that may have them.
pub fn Trial.with_free_lines(self, edit rng: Rng) -> Trial {
  var rules = copy @rules
  for edit each_rule in rules {
    states = Set.of([0] + each_rule.transitions.map(t => t.to)).keys()
    for _ in 0..rng.below(12) {
      (from, to) = (states[rng.below(states.size)], states[rng.below(states.size)])
      arguments = arguments_for(edit rng, 1, each_rule.parameter_count)
      if each_rule.transitions.any(t => t.is_for(from, "freed", arguments)) { continue }
      is_violation = rng.below(3) == 0
      each_rule.transitions.push(Transition { from, event: "freed", arguments, to, is_violation })
      if frees_a_stranger(each_rule) { _ = each_rule.transitions.pop() }
    }

    if rng.below(3) == 0 { fail_only_by(edit each_rule, t => t.event == "freed") }
  }

  Trial { rules, actions: @actions }
}

// The same trial, with `at end` lines in some of its states.
pub fn Trial.with_end_lines(self, edit rng: Rng) -> Trial {
  var rules = copy @rules
  for edit each_rule in rules {
    for from in Set.of(each_rule.transitions.map(t => t.to)) {
      if from == 0 or rng.below(2) == 0 { continue }
      end = Transition { from, event: "end", arguments: [], to: from, is_violation: true }
      each_rule.transitions.push(end)
    }

    if rng.below(3) == 0 { fail_only_by(edit each_rule, t => t.arguments.is_empty()) }
  }

  Trial { rules, actions: @actions }
}

// Whether lines that don't name a parameter can lead from the first state to a free of it.
fn frees_a_stranger(only: Rule) -> Bool {
  only.transitions.filter(t => t.event == "freed").any(free => {
    others = only.transitions.filter(t => not t.arguments.has(free.arguments[0]))
    var reached = Set.of([0])
    for _ in others {
      reached.extend(others.filter(t => reached.has(t.from)).map(t => t.to))
    }

    reached.has(free.from)
  })
}

// Takes `fail` off the other lines, unless that would leave the rule with none.
fn fail_only_by(edit only: Rule, is_kept: fn(Transition) -> Bool) {
  if not only.transitions.any(t => t.is_violation and is_kept(t)) { return }
  for edit t in only.transitions { t.is_violation = t.is_violation and is_kept(t) }
}

// Trials of each shape, whose rules see their objects' frees.
pub fn trials_with_frees(seed: u64) -> List<Trial> {
  var rng = random.new(seed)
  plain = trials(seed) + [procession(edit rng, 8), crowd(edit rng, 6)]
  plain
    .filter(case => case.actions.any(action => action is :free(_)))
    .map(case => case.with_free_lines(edit rng))
}

// Trials whose rules see the run's end as well.
pub fn trials_with_ends(seed: u64) -> List<Trial> {
  var rng = random.new(seed)
  trials_with_frees(rng.next()).map(case => case.with_end_lines(edit rng))
}

// One rule about pairs, and a scene that address 0 plays with one newcomer after another. The scene
// follows the rule to a state that can't fail, if nothing is skipped. After each one, an earlier
// partner has an event.
pub fn procession(edit rng: Rng, scene_count: Size) -> Trial {
  var only = rule(edit rng, "r", 2, []), scene = scene_for(edit rng, only)
  state = scene.last()?.to else 0
  side = rng.below(2)
  ending = Transition { from: state, event: "end", arguments: [side], to: 9, is_violation: false }
  only.transitions.push(ending)
  scene.push(ending)

  order = rng.below(3)
  skip_percent = 10 * rng.below(3)
  var actions = List<Action>()
  for n in 1..=scene_count {
    for transition in scene {
      if rng.below(100) >= skip_percent { actions.push(call_for(transition, side, 0, n)) }
    }

    earlier = 1 + [n - 1, n / 3, rng.below(n)][order]
    actions.push(call_for(only.transitions[rng.below(only.transitions.size)], side, 0, earlier))
    if rng.below(4) == 0 { actions.push(:free(u64(earlier))) }
  }

  Trial { rules: [only], actions }
}

// One rule about pairs, and a scene that address 0 plays with each of its partners. Then a few of
// them have more events, or are freed.
pub fn crowd(edit rng: Rng, partner_count: Size) -> Trial {
  only = rule(edit rng, "r", 2, [])
  side = rng.below(2)
  var actions = List<Action>()
  for transition in scene_for(edit rng, only) {
    for n in 1..=partner_count { actions.push(call_for(transition, side, 0, n)) }
  }

  for _ in 0..rng.below(12) {
    partner = 1 + rng.below(3) * partner_count / 3
    actions.push(call_for(only.transitions[rng.below(only.transitions.size)], side, 0, partner))
    if rng.below(8) == 0 { actions.push(:free(u64(partner))) }
  }

  Trial { rules: [only], actions }
}

// A few changes of state in a row, from the first one.
fn scene_for(edit rng: Rng, only: Rule) -> List<Transition> {
  var scene = List<Transition>(), state = 0
  for _ in 0..=rng.below(3) {
    next = rng.choice(only.transitions.filter(t => t.from == state and t.to != state)) else break
    scene.push(next)
    state = next.to
  }

  scene
}

// An object has its pairs with a few partners dropped one at a time, while those go round three
// states. Other pairs are set aside and brought back. Every so often another object takes the lead,
// on the other side.
pub fn reshuffle(seed: u64) -> Trial {
  halves = [round_for(0), round_for(1)]
  var rng = random.new(seed), actions = List<Action>()
  for turn in 0..8 {
    side = turn % 2
    lead = rng.below(5)
    for _ in 0..40 {
      if rng.below(40) == 0 { actions.push(:free(u64(rng.below(5)))) }
      transition = halves[side][rng.below(halves[side].size)]
      actions.push(call_for(transition, side, lead, (lead + 1 + rng.below(4)) % 5))
    }
  }

  Trial {
    rules: [Rule { name: "r", parameter_count: 2, transitions: halves[0] + halves[1] }],
    actions,
  }
}

// The half of that rule for a lead on this side, whose `c` fails while a partner is on its round.
fn round_for(side: Int) -> List<Transition> {
  (a, b, c) = ("a{side}", "b{side}", "c{side}")
  (near, far, aside, partner) = (1 + side, 3 + side, 5 + side, 1 - side)
  [
    Transition { from: 0, event: a, arguments: [partner], to: near, is_violation: false },
    Transition { from: near, event: b, arguments: [partner], to: far, is_violation: false },
    Transition { from: far, event: a, arguments: [partner], to: near, is_violation: false },
    Transition { from: far, event: b, arguments: [partner], to: 0, is_violation: false },
    Transition { from: near, event: "p", arguments: [0, 1], to: 9, is_violation: false },
    Transition { from: far, event: "p", arguments: [0, 1], to: 9, is_violation: false },
    Transition { from: near, event: "q", arguments: [0, 1], to: aside, is_violation: false },
    Transition { from: aside, event: "q", arguments: [0, 1], to: near, is_violation: false },
    Transition { from: near, event: c, arguments: [side], to: near, is_violation: true },
    Transition { from: far, event: c, arguments: [side], to: far, is_violation: true },
  ]
}

// Puts the lead in the parameter at `side`, and the partner in the other.
fn call_for(transition: Transition, side: Int, lead: Int, partner: Int) -> Action {
  addresses = transition.arguments.map(at => u64(if at == side { lead } else { partner }))
  :call(transition.event, addresses)
}

// Each transition leaves a state that an earlier one reached, so that the rule is a valid one.
// If it's given any openings, it has no other transitions from its first state.
fn rule(edit rng: Rng, name: Str, parameter_count: Int, openings: [Transition]) -> Rule {
  most_states = 2 + rng.below(4)
  wanted = 1 + rng.below(12)
  var transitions = copy openings, state_count = 1 + openings.size
  for _ in 0..wanted {
    from = rng.below(state_count)
    if from == 0 and not openings.is_empty() { continue }
    (event, object_count) = events[rng.below(events.size)]
    arguments = arguments_for(edit rng, object_count, parameter_count)
    if transitions.any(t => t.is_for(from, event, arguments)) { continue }

    is_violation = rng.below(5) == 0
    to = if is_violation and rng.below(2) == 0 {
      from
    } else {
      min(rng.below(state_count + 2), min(state_count, most_states - 1))
    }

    state_count = max(state_count, to + 1)
    transitions.push(Transition { from, event, arguments, to, is_violation })
  }

  if not transitions.any(t => t.is_violation) {
    transitions[transitions.size - 1].is_violation = true
  }

  Rule { name, parameter_count, transitions }
}

fn arguments_for(edit rng: Rng, object_count: Int, parameter_count: Int) -> List<Int?> {
  if object_count == 1 { return [rng.below(parameter_count)] }
  other: Int? = if parameter_count == 2 { 1 } else { none }
  if rng.below(2) == 0 { [0, other] } else { [other, 0] }
}

pub fn Trial.rules_text(self) -> Text {
  var text = ""
  for rule in @rules {
    text.add("rule {rule.name}({parameter_names[..rule.parameter_count].join(", ")})\n")
    for t in rule.transitions {
      names =
        t.arguments.map(argument => if argument is some(at) { parameter_names[at] } else { "_" })
      to = if rule.transitions.any(other => other.from == t.to) { "s{t.to}" } else { "done" }
      outcome = if not t.is_violation {
        to
      } else if t.to == t.from {
        "fail"
      } else {
        "fail then {to}"
      }

      call = if names.is_empty() { "at end" } else { "{t.event}({names.join(", ")})" }
      text.add("s{t.from}: {call} -> {outcome}\n")
    }
  }

  text
}
