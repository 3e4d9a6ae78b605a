import ordermon { Checker }
import ./samples { open_traps }
import ./script { play, violations }

const ownership = """
  rule no_move_after_release(controller, winch)
    apart:    attach(controller, winch) -> owned
    owned:    release(controller)       -> released
    released: move(winch)               -> fail
  """

test "a winch that moves after its controller's release is reported, with both objects" {
  var checker = Checker(ownership)
  checker.observe(checker.event("attach"), 0x10, 0x20)
  checker.observe(checker.event("move"), 0x20)
  checker.observe(checker.event("release"), 0x10)
  checker.observe(checker.event("move"), 0x20)
  expect checker.take_violations().map(violation => "{violation}") == [
    """
      no_move_after_release was broken by controller 0x10#1 and winch 0x20#1
        event 1: attach(0x10#1, 0x20#1)
        event 3: release(0x10#1)
        event 4: move(0x20#1)
      """,
  ]
}

test "a release reaches each of that controller's winches, and no others" {
  run = "attach 1 11; attach 1 12; attach 2 13; release 1; move 11; move 12; move 13; move 14"
  expect violations(ownership, run)
    == ["controller 1, winch 11 by events 1 4 5", "controller 1, winch 12 by events 2 4 6"]
}

test "one event can break a rule for several pairs" {
  expect violations(ownership, "attach 1 9; attach 2 9; release 2; release 1; move 9").sorted()
    == ["controller 1, winch 9 by events 1 4 5", "controller 2, winch 9 by events 2 3 5"]
}

test "a pair outlives a freed controller" {
  expect violations(ownership, "attach 1 9; release 1; free 1; move 9")
    == ["controller 1, winch 9 by events 1 2 3"]
}

test "a new object doesn't inherit the pairs of the last one at its address" {
  expect violations(ownership, "attach 1 9; free 1; release 1; move 9") == []
  expect violations(ownership, "attach 1 9; release 1; free 9; move 9") == []
}

test "two objects are a pair even if no event names both" {
  expect violations(open_traps, "move 8; open 1; move 8; move 9; close 1; move 8")
    == ["trap 1, winch 8 by events 2 3", "trap 1, winch 9 by events 2 4"]
}

test "what happened to an object before it met its partner counts" {
  rule = "rule r(controller, winch)\nok: release(controller) -> gone\ngone: attach(controller, winch) -> fail"
  expect violations(rule, "attach 1 9; release 1; attach 2 8; attach 1 8")
    == ["controller 1, winch 8 by events 2 4"]
}

test "an object can take either side, but isn't a pair with itself" {
  rule = """
    rule one_at_a_time(first, second)
      still:  start(first)  -> moving
      moving: stop(first)   -> still
      moving: start(second) -> fail
    """

  expect violations(rule, "start 1; start 1; start 2; stop 1; start 1")
    == ["first 1, second 2 by events 1 3", "first 2, second 1 by events 3 5"]
}

test "the order of an event's objects matters" {
  rule = "rule no_circle(a, b)\napart: follow(a, b) -> linked\nlinked: follow(b, a) -> fail"
  expect violations(rule, "follow 1 2; follow 1 2; follow 2 3; follow 2 1")
    == ["a 1, b 2 by events 1 4"]
}

test "an object that breaks a rule by itself is reported once, and not for every partner" {
  rule = """
    rule r(winch, cable)
      new:   jam(winch)   -> jammed
      new:   fray(cable)  -> worn
      worn:  jam(winch)   -> jammed
      new:   rig(winch, cable) -> spare
      spare: drop(cable)  -> new
      jammed: move(winch) -> fail
    """

  expect violations(rule, "rig 1 7; drop 7; jam 1; drop 8; move 1") == ["winch 1 by events 3 5"]

  // This cable led there by other events, so its pair is news.
  expect violations(rule, "fray 7; jam 1; move 1")
    == ["winch 1 by events 2 3", "winch 1, cable 7 by events 1 2 3"]
}

test "a pair is named even if one of its objects only took part in an earlier round trip" {
  rule = """
    rule r(crew, winch)
      unchecked: check(winch) -> checked
      checked:   relieve(crew) -> unchecked
      unchecked: oil(winch) -> oiled
      oiled:     wipe(winch) -> unchecked
      unchecked: move(winch) -> fail
    """

  expect violations(rule, "check 9; move 9; relieve 1; move 9")
    == ["crew 1, winch 9 by events 1 3 4"]
  expect violations(rule, "check 9; relieve 1; oil 9; wipe 9; move 9")
    == ["crew 1, winch 9 by events 3 4 5"]
}

test "a rule's violations come in the same order, whatever other rules there are" {
  rule = """
    rule no_tick(controller, winch)
      apart: attach(controller, winch) -> owned
      owned: detach(controller, winch) -> apart
      owned: tick(controller)          -> fail
    """

  run = "attach 1 8; attach 1 9; detach 1 8; attach 1 8; tick 1"
  expect violations("{rule}\n{each("", ownership)}", run)
    == ["controller 1, winch 8 by events 4 5", "controller 1, winch 9 by events 2 5"]
}

test "a rule can have hundreds of states and events" {
  (parameters, arguments, addresses) =
    each(("x", "x", "1"), ("x", "x, _", "1 2"), ("x, y", "x", "1"), ("x, y", "x, y", "1 2"))
  var rule = "rule r({parameters})\n"
  for n in 1..=260 {
    rule.add("s0: go{n}({arguments}) -> s{n}\ns{n}: stay(x) -> s{n}\n")
  }

  for n in 252..=260 {
    rule.add("s{n}: back{n}({arguments}) -> s0\ns{n}: move(x) -> fail\n")
  }

  var checker = Checker(rule)
  for n in 252..=260 {
    first = checker.event_count + 1
    found = play(edit checker, "go{n} {addresses}; move 1; back{n} {addresses}; move 1")
    expect found.size == 1 and found[0].ends_with("by events {first} {first + 1}")
    expect checker.usage().records == checker.usage().objects
  }
}
