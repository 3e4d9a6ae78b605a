// How runs and their events are numbered, when several are played through one checker.

import ordermon { Checker, Object }
import ./samples { stage_rules }
import ./script { feed }

const left_open = """
  closed was broken by trap 0x30#1
    event 1: open(0x30#1)
    after event 1: end of run
  """

// Takes the violations, and returns each one's run and text.
fn taken(edit checker: Checker) -> List<(Int, Text)> {
  checker.take_violations().map(violation => (violation.run, "{violation}"))
}

test "each finish begins the next run, and what it reports belongs to the one that it ends" {
  var checker = Checker(stage_rules)
  expect checker.run == 1
  feed(edit checker, "open 48; move 32; finish; finish; open 48; free 48; open 49; finish")
  expect checker.run == 4
  expect checker.take_violations().map(violation => violation.run) == [1, 1, 3, 3]
}

test "an object has its run, in a violation as at its address" {
  var checker = Checker(stage_rules)
  feed(edit checker, "finish; attach 16 32; attach 17 32")
  controller = Object { address: 16, first_event: 1, run: 2 }
  winch = Object { address: 32, first_event: 1, run: 2 }
  expect checker.object_at(16) == controller and checker.object_at(32) == winch

  checker.finish()
  [violation] = checker.take_violations() else panic("just `one_owner` is broken")
  expect violation.objects[0].object == winch
  expect violation.events[0].objects == [controller, winch]
}

test "after a finish, the next event is number 1" {
  var checker = Checker(stage_rules)
  feed(edit checker, "open 48; close 48; finish")
  expect checker.event_count == 0 and checker.run == 2
  feed(edit checker, "open 49")
  expect checker.event_count == 1 and checker.object_at(49).map(trap => "{trap}") == "0x31#1"

  checker.finish()
  expect taken(edit checker) == [(2, left_open.replace("0x30", "0x31"))]
}

test "a free has the number of its own run's latest event" {
  var checker = Checker(stage_rules)
  feed(edit checker, "move 33; move 33; move 34; finish; attach 16 32; free 16; move 32")
  report = """
    no_move_after_release was broken by controller 0x10#1 and winch 0x20#1
      event 1: attach(0x10#1, 0x20#1)
      after event 1: freed(0x10#1)
      event 2: move(0x20#1)
    """
  expect taken(edit checker) == [(2, report)]
}

test "a violation that's taken in a later run has the run and the numbers that it had" {
  var checker = Checker(stage_rules)
  feed(edit checker, "open 48; finish; move 32; open 49; free 49")
  freed_open = """
    closed was broken by trap 0x31#2
      event 2: open(0x31#2)
      after event 2: freed(0x31#2)
    """
  expect taken(edit checker) == [(1, left_open), (2, freed_open)]
}

test "a run without events has a number, and a free before a run's first event does nothing" {
  var checker = Checker(stage_rules)
  expect checker.run == 1
  feed(edit checker, "finish; finish")
  expect checker.run == 3 and checker.event_count == 0
  feed(edit checker, "free 48; open 48; finish")
  expect checker.run == 4 and taken(edit checker) == [(3, left_open)]
}

test "a refused event doesn't take a run's first number" {
  var checker = Checker(stage_rules)
  feed(edit checker, "move 32; finish")
  expect feed(edit checker, "attach 16 16") fails :same_object_twice("attach")
  expect checker.event_count == 0

  feed(edit checker, "attach 16 33; attach 17 33")
  report = """
    one_owner was broken by winch 0x21#1
      event 1: attach(0x10#1, 0x21#1)
      event 2: attach(0x11#2, 0x21#1)
    """
  expect taken(edit checker) == [(2, report)]
}

test "an earlier run's violations come first, even if their numbers are higher" {
  var checker = Checker(stage_rules)
  feed(edit checker, "move 32; move 32; open 48; move 32; finish; open 48; move 32")
  expect checker.take_violations().map(found => (found.run, found.events[1].number))
    == [(1, 4), (1, 4), (2, 2)]
}

test "an address that's reused in a later run is a new object, though it reads the same" {
  var checker = Checker(stage_rules)
  feed(edit checker, each("open 48; finish; open 48", "open 48; free 48; finish; open 48"))
  culprit = checker.take_violations()[0].objects[0].object
  successor = checker.object_at(48) else panic("an event has named it")
  expect successor != culprit and "{successor}" == "{culprit}"
}

test "calls that are waiting at a finish belong to the run that it ends" {
  var checker = Checker(stage_rules)
  for _ in 0..2 {
    // With this many objects, a checker's calls wait.
    for winch in 100..9_100 { feed(edit checker, "move {winch}") }
    feed(edit checker, "open 48; free 48; finish")
  }

  report = """
    closed was broken by trap 0x30#9001
      event 9001: open(0x30#9001)
      after event 9001: freed(0x30#9001)
    """
  expect taken(edit checker) == [(1, report), (2, report)]
}
