// Which events a violation lists, when its monitor has made round trips.

import ordermon { Checker }
import ./script { feed, violations, violations_with_ages }

const anchored = """
  rule anchored(winch)
    loose: attach(_, winch) -> owned
    owned: detach(_, winch) -> loose
    loose: move(winch)      -> fail
  """

const driven = """
  rule driven(controller, winch)
    apart: attach(controller, winch) -> owned
    owned: detach(controller, winch) -> apart
    apart: drive(controller, winch)  -> fail
  """

const guarded = """
  rule guarded(trap, winch)
    shut: open(trap)     -> open
    open: close(trap)    -> shut
    open: guard(winch)   -> safe
    safe: unguard(winch) -> open
    open: move(winch)    -> fail
  """

const allowed = """
  rule allowed(crew, winch)
    waiting: allow(crew)  -> cleared
    cleared: revoke(crew) -> waiting
    waiting: move(winch)  -> fail
  """

test "a violation says which controller let the winch go, even if that's been freed" {
  var checker = Checker(anchored)
  feed(edit checker, "attach 16 32; move 32; detach 16 32; free 16; move 32; move 32")
  [first, second] = checker.take_violations() else panic("both late moves are reported")
  expect "{first}" == """
    anchored was broken by winch 0x20#1
      event 1: attach(0x10#1, 0x20#1)
      event 3: detach(0x10#1, 0x20#1)
      event 4: move(0x20#1)
    """
  expect second.events.map(call => call.number) == [1, 3, 5]
}

test "only the latest round trip is listed, and a new object has made none" {
  run = "attach 16 32; detach 16 32; attach 17 32; detach 17 32; move 32; free 32; move 32"
  expect violations_with_ages(anchored, run)
    == ["winch 0x20#1 by events 3 4 5", "winch 0x20#6 by events 6"]
}

test "a pair's round trip is listed for that pair alone" {
  expect violations_with_ages(driven, "attach 16 32; detach 16 32; drive 16 32; drive 17 32") == [
    "controller 0x10#1, winch 0x20#1 by events 1 2 3",
    "controller 0x11#4, winch 0x20#1 by events 4",
  ]
}

test "a round trip from a later state is listed until the state changes again" {
  run = "open 48; guard 32; unguard 32; move 32; move 33; close 48; open 48; move 32"
  expect violations_with_ages(guarded, run) == [
    "trap 0x30#1, winch 0x20#2 by events 1 2 3 4",
    "trap 0x30#1, winch 0x21#5 by events 1 5",
    "trap 0x30#1, winch 0x20#2 by events 7 8",
  ]
}

test "a violation that names one object lists no round trip of a partner's" {
  expect violations_with_ages(allowed, "allow 16; revoke 16; move 32")
    == ["winch 0x20#3 by events 3"]
}

test "a pair's round trip is listed if the object's own monitor hasn't the same violation" {
  rule = "{allowed}\nwaiting: park(winch) -> parked\nparked: drive(crew, winch) -> fail"
  expect violations(rule, "allow 1; park 9; revoke 1; move 9")
    == ["crew 1, winch 9 by events 1 3 4"]
}

test "a `fail then` can close a round trip, and a line that stays in its state doesn't hide one" {
  (parameters, arguments, addresses, objects) =
    each(("x", "x", "1", "x 1"), ("x, y", "x", "1", "x 1"), ("x, y", "x, y", "1 2", "x 1, y 2"))
  rule = """
    rule r({parameters})
      down: lift({arguments}) -> up
      up:   lift({arguments}) -> fail then down
      down: wait({arguments}) -> down
      down: drop({arguments}) -> fail
    """

  expect violations(rule, "lift {addresses}; lift {addresses}; wait {addresses}; drop {addresses}")
    == ["{objects} by events 1 2", "{objects} by events 1 2 4"]
}

test "a pair that no event has named lists the later of its objects' own round trips" {
  rule = """
    rule r(crew, winch)
      idle:    arrive(crew)       -> manned
      manned:  leave(crew)        -> idle
      idle:    power(winch)       -> powered
      powered: cut(winch)         -> idle
      idle:    drive(crew, winch) -> fail
    """

  run = "arrive 1; leave 1; power 9; cut 9; arrive 2; leave 2; drive 1 9; drive 2 9; drive 1 8"
  expect violations(rule, run) == [
    "crew 1, winch 9 by events 3 4 7",
    "crew 2, winch 9 by events 5 6 8",
    "crew 1, winch 8 by events 1 2 9",
  ]
}

test "a thousand round trips take no more memory than one" {
  (rule, opening, trip) = each(
    (anchored, "move 9", "attach 1 9; detach 1 9; free 1"),
    (driven, "drive 1 9", "attach 1 9; detach 1 9"),
    (guarded, "open 1", "guard 9; unguard 9"),
    (allowed, "move 9", "allow 1; revoke 1"),
  )
  var checker = Checker(rule)
  feed(edit checker, "{opening}; {trip}")
  after_one = checker.usage().records
  for _ in 0..1_000 { feed(edit checker, trip) }
  expect checker.usage().records == after_one
}
