// The end of a run, and the start of the next.

import ordermon { Call, Checker, InvalidRule, Object }
import ./samples { closed, hole, orphaned, returned }
import ./script { feed, play, printed, violations, visits_for }

fn is_empty(checker: Checker) -> Bool {
  usage = checker.usage()
  (usage.objects, usage.monitors, usage.records) == (0, 0, 0)
}

test "finishing sets off no `freed` line, and leaves nothing" {
  var checker = Checker("{orphaned}\n{hole}")
  expect play(edit checker, "open 3; attach 1 9; free 1; finish") == []
  expect is_empty(checker) and checker.object_at(9) is none
}

test "nothing of one run is paired with anything of the next" {
  expect violations(
    "{orphaned}\n{hole}",
    "open 3; free 3; attach 1 9; free 1; finish; move 9; free 9",
  ) == ["trap 3 by events 1 1 2"]
}

test "events are numbered afresh, and violations are kept until they're taken" {
  var checker = Checker(closed)
  feed(edit checker, "finish; open 1; free 1; close 1; finish; finish; open 1")
  expect checker.object_at(1) == Object { address: 1, first_event: 1, run: 4 }
  expect play(edit checker, "free 1") == ["trap 1 by events 1 1", "trap 1 by events 1 1"]
}

test "a trap is reported when it's freed open, or else when it's left open" {
  expect printed(closed, "open 48; open 49; close 49; free 48; free 49; free 48; open 48; finish")
    == [
      """
        closed was broken by trap 0x30#1
          event 1: open(0x30#1)
          after event 3: freed(0x30#1)
        """,
      """
        closed was broken by trap 0x30#4
          event 4: open(0x30#4)
          after event 4: end of run
        """,
    ]
}

test "a free doesn't settle what a pair left undone" {
  var checker = Checker(returned)
  expect play(edit checker, "attach 16 32; free 16; free 32") == []
  expect play(edit checker, "attach 16 32; detach 16 32; free 16; free 32") == []
  expect checker.usage().objects == 0 and checker.usage().monitors == 1

  checker.finish()
  [violation] = checker.take_violations() else panic("just the first pair is reported")
  expect violation.events.last() == Call { number: 3, event: "end", objects: [] }
  expect "{violation}" == """
    returned was broken by controller 0x10#1 and winch 0x20#1
      event 1: attach(0x10#1, 0x20#1)
      after event 3: end of run
    """
}

test "a free doesn't settle what one object left undone, and `_` is still named at the end" {
  rule = "rule r(winch)\nspare: attach(_, winch) -> owned\nowned: at end -> fail"
  expect printed(rule, "attach 1 2; free 1; free 2; attach 3 2; finish; finish") == [
    "r was broken by winch 0x2#1\n  event 1: attach(0x1#1, 0x2#1)\n  after event 2: end of run",
    "r was broken by winch 0x2#2\n  event 2: attach(0x3#2, 0x2#2)\n  after event 2: end of run",
  ]
}

test "an object that's left undone by itself is reported alone, and only for its own run" {
  var checker = Checker(hole)
  feed(edit checker, "open 48; free 48; fence 32; move 32; move 33; finish")
  expect is_empty(checker)
  feed(edit checker, "move 33")
  expect checker.object_at(33) == Object { address: 33, first_event: 1, run: 2 }

  checker.finish()
  found = checker.take_violations()
  expect found.map(violation => violation.run) == [1, 1]
  expect found.map(violation => "{violation}") == [
    """
      hole was broken by trap 0x30#1 and winch 0x21#4
        event 1: open(0x30#1)
        after event 1: freed(0x30#1)
        event 4: move(0x21#4)
      """,
    """
      hole was broken by trap 0x30#1
        event 1: open(0x30#1)
        after event 1: freed(0x30#1)
        after event 4: end of run
      """,
  ]
}

test "the end's violations come after the last event's and free's, in the order of the rules" {
  run = "open 3; free 3; open 4; attach 1 9; open 5; move 9; free 5; finish"
  var checker = Checker("{returned}\n{hole}\n{closed}")
  feed(edit checker, run)
  expect checker.take_violations().map(violation => violation.rule)
    == ["closed", "hole", "closed", "returned", "hole", "hole", "closed"]
}

test "an event's, a free's and the end's violations each follow the rules' order, whatever kind" {
  openings = [
    "powered(controller, winch)\noff: power(controller) -> on\non: attach(controller, winch)",
    "paired(controller, winch)\noff: attach(controller, winch)",
    "single(winch)\noff: attach(_, winch)",
  ]
  failing = "live: move(winch) -> fail\nlive: freed(winch) -> fail\nlive: at end -> fail"
  rules = openings.map(opening => "rule {opening} -> live\n{failing}").join("\n")

  pair = "controller 0x10#1 and winch 0x20#2"
  attach = "event 2: attach(0x10#1, 0x20#2)"
  endings = ["event 3: move(0x20#2)", "after event 3: freed(0x20#2)", "after event 3: end of run"]
  expect printed(rules, "power 16; attach 16 32; move 32; free 32; finish")
    == endings.flat_map(ending => [
      "powered was broken by {pair}\n  event 1: power(0x10#1)\n  {attach}\n  {ending}",
      "paired was broken by {pair}\n  {attach}\n  {ending}",
      "single was broken by winch 0x20#2\n  {attach}\n  {ending}",
    ])
}

test "the end lists the round trip that a monitor's last change closed" {
  rule = "{returned}\nowned: park(winch) -> parked\nparked: move(winch) -> owned"
  expect violations(rule, "attach 1 9; park 9; move 9; park 9; move 9; park 8; finish")
    == ["controller 1, winch 9 by events 1 4 5 6"]
}

test "work that gets done leaves nothing for the end" {
  var checker = Checker("{closed}\n{orphaned}\n{returned}")
  for n in 0..300_000 by 3 {
    feed(edit checker, "open {n}; close {n}; free {n}")
    feed(edit checker, "attach {n + 1} {n + 2}; detach {n + 1} {n + 2}; free {n + 1}; free {n + 2}")
  }

  expect is_empty(checker) and play(edit checker, "finish") == []
}

test "a misplaced `freed` or `at end` line is refused, with its number" {
  line = each(
    "shut: freed(trap) -> fail",
    "open: freed(winch) -> fail",
    "lost: freed(winch) -> done",
    "done: freed(trap, winch) -> fail",
    "shut: at end -> fail",
    "open: at end -> shut",
    "open: at end -> fail then shut",
  )
  expect Checker("{hole}\n{line}") fails InvalidRule { line: 7, .. }
}

test "a `freed` line may follow any line that names its parameter" {
  expect violations("{hole}\ndone: freed(winch) -> fail", "open 1; free 1; fence 9; free 9")
    == ["trap 1, winch 9 by events 1 1 2 2"]
}

test "the end isn't an event, though an event may be called `end`" {
  expect Checker(hole).event("end") fails :unknown("end")
  expect violations("{hole}\nopen: end(trap) -> shut", "open 1; end 1; free 1; finish") == []
  expect printed("{hole}\nopen: end(trap) -> fail", "open 1; end 1; finish")
    == ["hole was broken by trap 0x1#1\n  event 1: open(0x1#1)\n  event 2: end(0x1#1)"]
}

test "pairs that are kept for a free or the end don't slow a rule that has no such line" {
  pausing = """
    rule pausing(controller, winch)
      apart:  attach(controller, winch) -> owned
      owned:  pause(controller)         -> paused
      paused: move(winch)               -> fail
    """
  keeper = returned.replace("at end", each("at end", "freed(controller)"))
  var checker = Checker("{pausing}\n{keeper}")
  for _ in 0..200 { feed(edit checker, "attach 1 9; free 9") }
  feed(edit checker, "attach 1 9")

  expect visits_for(edit checker, "pause 1") == 1
  expect play(edit checker, "free 1; finish").size == 201
}
