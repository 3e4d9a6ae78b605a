// What's reported when a rule is broken.

import ./objects { Object }

// `objects` are in the order of the rule's parameters. A rule about pairs has just one here if that
// object broke it by its own events, whoever its partner might be.
//
// `events` are those that led from the rule's first state to the violation, without round trips,
// and the last of them is the offending one.
pub data Violation { rule: Text, objects: List<Binding>, events: List<Call> }

pub data Binding { parameter: Text, object: Object }

// An event that was observed. Events are numbered from 1.
pub data Call { number: Int, event: Text, objects: List<Object> }

Violation is Shown {
  fn text(self) -> Text {
    culprits = @objects.map(binding => "{binding.parameter} {binding.object}").join(" and ")
    var text = "{@rule} was broken by {culprits}"
    for call in @events { text.add("\n  {call}") }
    text
  }
}

Call is Shown {
  fn text(self) -> Text {
    "event {@number}: {@event}({@objects.map(object => "{object}").join(", ")})"
  }
}
