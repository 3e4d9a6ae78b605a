// Lets a test write a run as a line of text.

import ordermon { Checker, Object, Violation }

// Makes calls such as "attach 1 2; move 2; free 1; finish".
pub fn feed(edit checker: Checker, script: Str) {
  for line in script.split(';') {
    words = line.words().list()
    addresses = words[1..].map(word => word.to_u64() else panic("an address is a number"))
    if words[0] == "free" {
      checker.free(addresses[0])
    } else if words[0] == "finish" {
      checker.finish()
    } else {
      checker.observe(checker.event(words[0]), addresses[0], addresses.get(1))
    }
  }
}

// Makes the calls, and returns their violations, each as in "winch 2 by events 1 4".
pub fn play(edit checker: Checker, script: Str) -> List<Text> {
  feed(edit checker, script)
  checker.take_violations().map(violation => summary(violation, object => "{object.address}"))
}

pub fn violations(rules: Str, script: Str) -> List<Text> {
  var checker = Checker(rules)
  play(edit checker, script)
}

// Tells apart the objects at one address, as in "winch 0x2#1 by events 1 4".
pub fn violations_with_ages(rules: Str, script: Str) -> List<Text> {
  reported(rules, script).map(violation => summary(violation, object => "{object}"))
}

pub fn printed(rules: Str, script: Str) -> List<Text> {
  reported(rules, script).map(violation => "{violation}")
}

// Makes the calls, and returns how many times they looked at a monitor.
pub fn visits_for(edit checker: Checker, script: Str) -> Int {
  before = checker.usage().visits
  feed(edit checker, script)
  checker.usage().visits - before
}

// The same, for calls that have to break no rule.
pub fn visits_for_lawful(edit checker: Checker, script: Str) -> Int {
  visits = visits_for(edit checker, script)
  expect checker.take_violations().is_empty()
  visits
}

fn reported(rules: Str, script: Str) -> List<Violation> {
  var checker = Checker(rules)
  feed(edit checker, script)
  checker.take_violations()
}

fn summary(violation: Violation, name_of: fn(Object) -> Text) -> Text {
  objects = violation.objects.map(binding => "{binding.parameter} {name_of(binding.object)}")
  "{objects.join(", ")} by events {violation.events.map(call => "{call.number}").join(" ")}"
}
