// A free is one last event about its object.

import ordermon { Call, Checker, Object }
import ./samples { closed, hole, orphaned }
import ./script { feed, play, printed, violations }

test "a free has its object and the latest event's number, and takes none of its own" {
  var checker = Checker(closed)
  feed(edit checker, "free 1; open 1; close 2; free 2; free 3; free 1; free 1")
  trap = Object { address: 1, first_event: 1 }
  expect checker.take_violations().map(violation => violation.events) == [
    [
      Call { number: 1, event: "open", objects: [trap] },
      Call { number: 2, event: "freed", objects: [trap] },
    ],
  ]
  expect checker.event_count == 2
}

test "`freed` can't be looked up as an event" {
  expect Checker(each(closed, orphaned, hole)).event("freed") fails :unknown("freed")
}

test "a free reaches its object's pairs, even if the partner has been freed" {
  run = "attach 16 32; attach 16 33; detach 16 33; free 16; move 33; move 32; free 32"
  expect printed(orphaned, run) == [
    """
      orphaned was broken by controller 0x10#1 and winch 0x20#1
        event 1: attach(0x10#1, 0x20#1)
        after event 3: freed(0x10#1)
        event 5: move(0x20#1)
      """,
    """
      orphaned was broken by controller 0x10#1 and winch 0x20#1
        event 1: attach(0x10#1, 0x20#1)
        after event 3: freed(0x10#1)
        after event 5: freed(0x20#1)
      """,
  ]
}

test "a free reaches pairs whose partner hasn't been named yet" {
  expect violations(hole, "open 1; move 8; free 1; fence 8; move 8; move 9")
    == ["trap 1, winch 9 by events 1 2 5"]
}

test "several frees after one event are reported in the order of the calls" {
  (rules, opening) = ("{closed}\n{orphaned}", "open 48; attach 16 32")
  orphan = """
    orphaned was broken by controller 0x10#2 and winch 0x20#2
      event 2: attach(0x10#2, 0x20#2)
      after event 2: freed(0x10#2)
      after event 2: freed(0x20#2)
    """
  trap = """
    closed was broken by trap 0x30#1
      event 1: open(0x30#1)
      after event 2: freed(0x30#1)
    """

  expect printed(rules, "{opening}; free 16; free 32; free 48") == [orphan, trap]
  expect printed(rules, "{opening}; free 32; free 16; free 48") == [trap]
}

test "a free's violations follow those of the event before it, in the order of the rules" {
  expect violations(
    "{orphaned}\n{closed}\n{hole}",
    "open 2; free 2; open 9; attach 1 9; free 1; move 9; free 9",
  )
    == [
      "trap 2 by events 1 1",
      "controller 1, winch 9 by events 3 3 4",
      "trap 2, winch 9 by events 1 1 4",
      "controller 1, winch 9 by events 3 3 4",
      "trap 9 by events 2 4",
    ]
}

test "an object whose free breaks a rule about pairs by itself is reported once" {
  rule = """
    rule r(trap, winch)
      shut:   open(trap)  -> open
      shut:   load(winch) -> loaded
      loaded: open(trap)  -> open
      open:   freed(trap) -> fail
    """

  expect violations(rule, "load 8; open 1; load 9; free 1")
    == ["trap 1 by events 2 3", "trap 1, winch 8 by events 1 2 3"]
}

test "a pair is kept just while some order of frees could still break it" {
  var checker = Checker(orphaned)
  expect play(edit checker, "attach 1 9; free 9") == [] and checker.usage().monitors == 0
  expect play(edit checker, "attach 1 9; free 1") == [] and checker.usage().monitors == 1
  expect play(edit checker, "free 9").size == 1 and checker.usage().records == 0
}

test "a rule that could only fail by an event about a freed object is accepted, and keeps nothing" {
  var checker = Checker("""
    rule late(trap)
      shut: open(trap)  -> open
      open: freed(trap) -> gone
      gone: open(trap)  -> fail
    """)

  feed(edit checker, "open 48")
  expect checker.usage().objects == 1 and checker.usage().monitors == 0
  expect play(edit checker, "free 48; open 48; finish") == []
}
