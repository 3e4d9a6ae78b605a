// Lets a test write a run as a line of text.

import ordermon { Checker, Violation }

// Makes calls such as "attach 1 2; move 2; free 1; finish".
pub fn feed(edit checker: Checker, script: Str) {
  for line in script.split(';') {
    words = line.words().list()
    addresses = words[1..].map(word => word.to_u64() else panic("an address is a number"))
    if words[0] == "free" {
      checker.free(addresses[0])
    } else if words[0] == "finish" {
      checker.finish()
    } else {
      checker.observe(checker.event(words[0]), addresses[0], addresses.get(1))
    }
  }
}

// Makes the calls, and returns their violations as `summary` does.
pub fn play(edit checker: Checker, script: Str) -> List<Text> {
  feed(edit checker, script)
  checker.take_violations().map(summary)
}

pub fn violations(rules: Str, script: Str) -> List<Text> {
  var checker = Checker(rules)
  play(edit checker, script)
}

pub fn printed(rules: Str, script: Str) -> List<Text> {
  var checker = Checker(rules)
  feed(edit checker, script)
  checker.take_violations().map(violation => "{violation}")
}

// Gives the objects' addresses and the events' numbers, as in "winch 2 by events 1 4".
fn summary(violation: Violation) -> Text {
  objects = violation.objects.map(binding => "{binding.parameter} {binding.object.address}")
  "{objects.join(", ")} by events {violation.events.map(call => "{call.number}").join(" ")}"
}
