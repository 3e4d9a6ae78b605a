// What's reported when a rule is broken.
//
// The claims show that a violation is stored with the current run, and that `take_all` gives each
// one once, unchanged and in the order of their runs. They leave out what a violation names and
// lists, its objects' run, its place within its run, and that it's left alone while it's stored.

import ./machine { Machine }
import ./monitors { Step }
import ./objects { Label, Object }
import ./rules { free_name }

// `objects` are in the order of the rule's parameters. A rule about pairs has just one here if that
// object broke it by its own events, whoever its partner might be.
//
// `events` end with the one that last changed the monitor's state, if any did, and the offending
// one. Before those come the events that led from the first state to that change, without round
// trips.
//
// `run` is the one in which it happened. Its text doesn't show that.
pub data Violation { rule: Text, objects: List<Binding>, events: List<Call>, run: Int = 1 }

pub data Binding { parameter: Text, object: Object }

// An event that was observed. Each run's are numbered from 1. A free is called `freed`, and the
// run's end is an `end` with no objects. Those have the number of the latest event before them.
pub data Call { number: Int, event: Text, objects: List<Object> }

Violation is Shown {
  fn text(self) -> Text {
    culprits = @objects.map(binding => "{binding.parameter} {binding.object}").join(" and ")
    var text = "{@rule} was broken by {culprits}"
    for call in @events { text.add("\n  {call}") }
    text
  }
}

Call is Shown {
  fn text(self) -> Text {
    if @objects.is_empty() { return "after event {@number}: end of run" }
    call = "event {@number}: {@event}({@objects.map(object => "{object}").join(", ")})"
    if @event == free_name { "after {call}" } else { call }
  }
}

// Where a violation comes among those of its run. An event doesn't reach the rules in the order
// that they were written, so violations are sorted by these fields. Ties stay in the order they
// were found.
type Rank {
  event_number: Size,
  turn: Size,
  rule: Size,
  // These are the monitor's first step, and are only given at the run's end. Its violations are
  // found by going through rows, whose order depends on the other rules.
  first_input: u32 = 0,
  first_number: Int = 0,
}

Rank is Ordered

type Report { rank: Rank, violation: Violation }

// The violations that haven't been taken yet.
pub type Reports {
  found: List<Report>,
  // Tells apart the calls that share an event's number.
  turn: Size = 0,
  // The run that new violations belong to.
  pub readonly run: Size = 1,
}

pub spec fn Reports.count(self) -> Int { @found.size }

// Whether just one violation has been added, which is of this rule and by this event of this run.
pub spec fn Reports.has_added(self, before: Reports, rule: Size, number: Size) -> Bool {
  opaque
  @found.size == before.found.size + 1
    and before.found.is_prefix_of(@found)
    and @found[before.found.size].rank.event_number == number
    and @found[before.found.size].rank.rule == rule
    and @found[before.found.size].violation.run == before.run
}

// Whether the earlier violations are all there, with this many more.
pub spec fn Reports.has_grown(self, before: Reports, added: Int) -> Bool {
  before.found.is_prefix_of(@found) and @found.size == before.found.size + added
}

// Whether a move was reported if it's a violation, and nothing else was.
pub spec fn Reports.reflects(
  self,
  before: Reports,
  is_violation: Bool,
  rule: Size,
  number: Size,
) -> Bool {
  if is_violation { @has_added(before, rule, number) } else { identical(self, before) }
}

pub fn Reports.new() -> Reports { Reports { found: [] } }

// Starts a call that takes no number, so that its violations come after all those so far.
pub inline fn Reports.next_turn(edit self) { @turn += 1 }

pub fn Reports.next_run(edit self) {
  claim identical(@found, old @found)

  @run += 1
}

// `last` is the offending step, which came after the others.
pub fn Reports.add(
  edit self,
  machine: Machine,
  rule: Size,
  bound: [Label?; 2],
  steps: [Step],
  last: Step,
) {
  claim @has_added(old self, rule, last.number)

  violation = violation_of(machine, bound, steps, call_of(machine, bound, last, @run), @run)
  @found.push(Report { rank: Rank { event_number: last.number, turn: @turn, rule }, violation })
}

// Adds a violation by the run's end.
pub fn Reports.add_end(
  edit self,
  machine: Machine,
  rule: Size,
  bound: [Label?; 2],
  steps: [Step],
  number: Size,
) {
  claim @has_added(old self, rule, number)

  rank = Rank {
    event_number: number,
    turn: @turn,
    rule,
    first_input: steps[0].input,
    first_number: steps[0].number,
  }

  violation = violation_of(machine, bound, steps, Call { number, event: "end", objects: [] }, @run)
  @found.push(Report { rank, violation })
}

pub fn Reports.take_all(edit self) -> List<Violation> {
  claim result.size == (old self).count() and @count() == 0
  claim is_permutation(result, (old @found).map(report => report.violation))
  claim every at in 1..result.size { result[at - 1].run <= result[at].run }

  @found.sort_by(report => (report.violation.run, report.rank))
  var violations = List<Violation>()
  spec sorted = @found
  for at, report in take @found.take() {
    invariant violations == sorted[..at].map(report => report.violation)

    violations.push(report.violation)
  }

  violations
}

fn violation_of(
  machine: Machine,
  bound: [Label?; 2],
  steps: [Step],
  take last: Call,
  run: Size,
) -> Violation {
  var objects = List<Binding>()
  for side, parameter in machine.parameters {
    if bound[side] is some(label) {
      objects.push(Binding { parameter, object: label.in_run(run) })
    }
  }

  var events = steps.map(step => call_of(machine, bound, step, run))
  events.push(last)
  Violation { rule: machine.name, objects, events, run }
}

fn call_of(machine: Machine, bound: [Label?; 2], step: Step, run: Size) -> Call {
  pattern = machine.pattern(step.input)
  objects = pattern.arguments.map(argument => {
    label = match argument {
      :first => bound[0]
      :second => bound[1]
      :anything => step.ignored
    }

    label?.in_run(run) else panic("a monitor only gets events about its own objects")
  })

  Call { number: step.number, event: pattern.event, objects }
}
