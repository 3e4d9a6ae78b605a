// The plain version, which uses none of the package's code. It keeps the whole run, and plays it
// through each rule once for every object and once for every pair. It indexes and drops nothing.

// An argument is the position of a parameter, or none for `_`. A rule starts in state 0. An
// `at end` line has no arguments.
pub data Transition { from: Int, event: Text, arguments: List<Int?>, to: Int, is_violation: Bool }
pub data Rule { name: Text, parameter_count: Int, transitions: List<Transition> }

pub type Action = call(Text, List<u64>) | free(u64)

// An address, and the number of the first event that named it since it was last freed.
pub type Thing = (u64, Int)

// An object for each of a rule's two parameters, where none is one that no event names.
pub type Choice = [Thing?; 2]

// An event, a free, which is called `freed`, or the run's end, which is an `end` with no things.
// The last two have the latest event's number.
pub data Happening { number: Int, event: Text, things: List<Thing> }
pub data Report { rule: Text, choice: Choice, events: List<Happening> }
pub data History { events: List<Happening>, things: List<Thing>, living: List<Thing> }

// Each event that led to a state, without round trips, and with the state that it led from.
pub type Trail = List<(Int, Happening)>

// `trail` is the monitor's just before the offending event.
pub data Offence { report: Report, trail: Trail }

// `listed` has the events that a violation would list before its offending one.
pub data Outcome { state: Int, trail: Trail, listed: List<Happening>, offences: List<Offence> }

fn History.last_number(self) -> Int { @events.last()?.number else 0 }

pub fn history_of(actions: [Action]) -> History {
  var history = History { events: [], things: [], living: [] }
  for action in actions {
    match action {
      :free(address) => {
        thing = history.living.first_where(known => known.0 == address) else continue
        history.events.push(Happening {
          number: history.last_number(),
          event: "freed",
          things: [thing],
        })

        history.living.retain(other => other != thing)
      }
      :call(event, addresses) => {
        number = history.last_number() + 1
        var things = List<Thing>()
        for address in addresses {
          thing = history.living.first_where(known => known.0 == address) else (address, number)
          things.push(thing)
          history.living.push_unique(thing)
          history.things.push_unique(thing)
        }

        history.events.push(Happening { number, event, things })
      }
    }
  }

  history
}

pub fn History.finished(self) -> History {
  end = Happening { number: @last_number(), event: "end", things: [] }
  History { ..self, events: @events + [end] }
}

pub fn choices(rule: Rule, history: History) -> List<Choice> {
  var all = List<Choice>()
  for first in history.things {
    all.push([first, none])
    if rule.parameter_count == 1 { continue }
    all.push([none, first])
    for second in history.things {
      if second != first { all.push([first, second]) }
    }
  }

  all
}

pub fn outcome(rule: Rule, choice: Choice, history: History) -> Outcome {
  var state = 0, trail: Trail = [], listed = List<Happening>(), offences = List<Offence>()
  for happening in history.events {
    transition = rule.transitions.first_where(
      t => t.from == state and matches(t, choice, happening)
    ) else continue
    if transition.is_violation {
      report = Report { rule: rule.name, choice, events: listed + [happening] }
      offences.push(Offence { report, trail })
    }

    if transition.to == state { continue }
    trail.push((state, happening))
    listed = trail.map(step => step.1)
    state = transition.to
    if trail.find_where(step => step.0 == state) is some(at) { trail.truncate(at) }
  }

  Outcome { state, trail, listed, offences }
}

fn matches(transition: Transition, choice: Choice, happening: Happening) -> Bool {
  if transition.event != happening.event { return false }
  if transition.arguments.size != happening.things.size { return false }
  for at, argument in transition.arguments {
    if argument is some(parameter) and choice[parameter] != happening.things[at] { return false }
  }

  true
}

// A pair's report is left out if one of its objects has the same offending event by itself, after
// the same trail.
pub fn reports(rule: Rule, history: History) -> List<Report> {
  all = choices(rule, history).flat_map(choice => outcome(rule, choice, history).offences)
  known = Set.of(all.map(offence => offence.as_by(offence.report.choice)))
  news = all.filter(offence => {
    [some(first), some(second)] = offence.report.choice else return true
    not known.has(offence.as_by([first, none])) and not known.has(offence.as_by([none, second]))
  })

  news.map(offence => offence.report)
}

pub fn Offence.as_by(self, choice: Choice) -> (Choice, Trail, Happening) {
  (choice, @trail, @report.events[@report.events.size - 1])
}

// Counts the monitors that can still fail, apart from those that say nothing new: an object's own
// that has no events to keep, and a pair's that has only followed one object while the other did
// nothing.
pub fn monitors_needed(rule: Rule, history: History) -> Int {
  choices(rule, history).count(choice => {
    now = outcome(rule, choice, history)
    if not can_fail(rule, choice, now.state, history) { return false }
    [some(first), some(second)] = choice else {
      is_living = history.living.any(thing => choice.has(thing))
      return now.state != 0 or is_living and not kept(rule, now).is_empty()
    }

    first_alone = outcome(rule, [first, none], history)
    second_alone = outcome(rule, [none, second], history)
    like_first = now.trail == first_alone.trail
    like_second = now.trail == second_alone.trail
    if like_first and not history.living.has(second) { return false }
    if like_second and not history.living.has(first) { return false }
    if like_first and like_second {
      // All three are in the first state, where only an event about both is the pair's violation.
      later = [first_alone, second_alone].max_by(own => own.listed.last()?.number else 0)
      return now.listed != later?.listed
        and rule.transitions.any(t => t.from == 0 and t.is_violation and t.arguments.size == 2)
    }

    not (like_first and second_alone.state == 0 and kept(rule, now) == kept(rule, first_alone))
      and not (like_second
        and first_alone.state == 0
        and kept(rule, now) == kept(rule, second_alone))
  })
}

// A round trip is only worth keeping in a state that has a `fail` line.
fn kept(rule: Rule, now: Outcome) -> List<Happening> {
  has_fail_line = rule.transitions.any(t => t.from == now.state and t.is_violation)
  if has_fail_line { now.listed } else { now.trail.map(step => step.1) }
}

// Counts a record for each event that's kept, and one for each object that has such events.
pub fn records_left(rules: [Rule], history: History) -> Int {
  var events = 0, things = Set<Thing>()
  for rule in rules {
    for choice in choices(rule, history) {
      now = outcome(rule, choice, history)
      if now.state == 0 or not can_fail(rule, choice, now.state, history) { continue }
      events += kept(rule, now).size
      things.extend(choice.filter_map(thing => thing))
    }
  }

  events + things.size
}

// Adds up, over the events about this object alone, the monitors that each one concerns. Those have
// the object where the rule mentions the event, have started, and can still fail if none is freed.
pub fn monitors_concerned(rule: Rule, history: History, thing: Thing) -> Int {
  at_risk = Set.of(rule.transitions.map(t => t.from))
    .filter(state => can_fail(rule, [none, none], state, history))
  var count = 0
  for choice in choices(rule, history) {
    if not choice.has(thing) { continue }

    var state = 0, has_started = false
    for happening in history.events {
      if not at_risk.has(state) { break }
      if not choice.has(happening.things[0]) { continue }
      matching = rule.transitions.filter(t => matches(t, choice, happening))
      state = matching.first_where(t => t.from == state)?.to else state
      has_started = has_started or state != 0
      if has_started and happening.things == [thing] and not matching.is_empty() { count += 1 }
    }
  }

  count
}

// Whether this event about one object would change or violate nothing that can still fail.
pub fn is_quiet(rule: Rule, history: History, event: Str, thing: Thing) -> Bool {
  happening = Happening { number: history.last_number() + 1, event, things: [thing] }
  choices(rule, history).filter(choice => choice.has(thing)).all(choice => {
    state = outcome(rule, choice, history).state
    not can_fail(rule, choice, state, history) or not rule.transitions.any(t => {
      t.from == state and matches(t, choice, happening) and (t.is_violation or t.to != state)
    })
  })
}

// Whether none of an object's pairs can have been dropped.
pub fn has_every_pair(rule: Rule, history: History, thing: Thing) -> Bool {
  history.living.size == history.things.size
    and choices(rule, history).filter(choice => choice.has(thing)).all(choice => {
      can_fail(rule, choice, outcome(rule, choice, history).state, history)
    })
}

fn can_fail(rule: Rule, choice: Choice, state: Int, history: History) -> Bool {
  gone = [0, 1].filter(at => choice[at] is some(thing) and not history.living.has(thing))
  can_fail_without(rule, gone, state)
}

// Searches for a violation, by the transitions that name no parameter whose object has been freed.
fn can_fail_without(rule: Rule, gone: [Int], state: Int) -> Bool {
  possible = rule.transitions.filter(t => gone.all(at => not t.arguments.has(at)))
  var reached = Set.of([state])
  for _ in possible {
    for transition in possible {
      if reached.has(transition.from) and transition.event != "freed" { reached.add(transition.to) }
    }
  }

  possible.filter(t => reached.has(t.from)).any(t => {
    t.is_violation
      or t.event == "freed"
        and can_fail_without(rule, gone + t.arguments.filter_map(at => at), t.to)
  })
}
