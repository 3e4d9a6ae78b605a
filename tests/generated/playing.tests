// Plays generated runs through the package, and puts what it reports in the model's terms.

import ordermon { Checker, Object, Violation }
import ../model { Action, Happening, History, Report, Thing }
import ./trials { parameter_names }

pub fn perform(edit checker: Checker, action: Action) {
  match action {
    :free(address) => checker.free(address)
    :call(name, addresses) => checker.observe(checker.event(name), addresses[0], addresses.get(1))
  }
}

pub fn script_of(action: Action) -> Text {
  match action {
    :free(address) => "free {address}"
    :call(name, addresses) => "{name} {addresses.map(address => "{address}").join(" ")}"
  }
}

// Returns what the package reports of a whole run, in the model's terms.
pub fn reports_of(rules_text: Str, actions: [Action]) -> List<Report> {
  var checker = Checker(rules_text)
  for action in actions { perform(edit checker, action) }
  checker.finish()
  checker.take_violations().map(report_of)
}

fn report_of(violation: Violation) -> Report {
  chosen = parameter_names.map(name => {
    violation.objects.first_where(binding => binding.parameter == name).map(b => thing(b.object))
  })

  events = violation.events.map(call => {
    Happening { number: call.number, event: call.event, things: call.objects.map(thing) }
  })

  Report { rule: violation.rule, choice: [chosen[0], chosen[1]], events }
}

pub fn thing(object: Object) -> Thing { (object.address, object.first_event) }

pub fn address_of(object: Thing) -> u64 { object.0 }

pub fn unique_address_of(object: Thing) -> u64 { u64(object.1) * 100 + object.0 }

// Writes a report without event numbers or ages, to compare it with one from a different run.
pub fn outline(report: Report, address: fn(Thing) -> u64) -> Text {
  events = report.events.map(e => (e.event, e.things.map(address)))
  "{report.rule} {report.choice.map(chosen => chosen.map(address))} {events}"
}

// Turns events into a run where every object has an address of its own, and nothing is freed.
pub fn without_frees(events: [Happening]) -> List<Action> {
  events
    .filter(e => e.event != "freed")
    .map(e => Action.call(e.event, e.things.map(unique_address_of)))
}

// Where in the run a report's offending event came.
pub fn position_of(report: Report, history: History) -> Size {
  history.events.find_where(e => e == report.events.last()) else panic("the event happened")
}
