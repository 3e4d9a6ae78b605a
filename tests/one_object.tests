import ordermon { Checker, InvalidEvent, InvalidRule, Object }
import ./script { feed, play, violations }

const brakes = """
  rule no_move_while_braked(winch)
    rolling: brake(winch)   -> braked
    braked:  unbrake(winch) -> rolling
    braked:  move(winch)    -> fail
  """

const one_owner = """
  rule one_owner(winch)
    spare: attach(_, winch) -> owned
    owned: detach(_, winch) -> spare
    owned: attach(_, winch) -> fail
  """

test "a run that keeps the rule has no violations" {
  expect violations(brakes, "move 1; brake 1; brake 1; unbrake 1; move 1") == []
}

test "each offending event is reported, with the events that made it one" {
  expect violations(brakes, "brake 1; unbrake 1; brake 1; move 1; move 1")
    == ["winch 1 by events 3 4", "winch 1 by events 3 5"]
}

test "`fail then` moves on after a violation" {
  rule = "rule r(winch)\nnew: move(winch) -> fail then done"
  expect violations(rule, "move 1; move 1; move 2")
    == ["winch 1 by events 1", "winch 2 by events 3"]
}

test "an event about one object doesn't advance another's monitor" {
  expect violations(brakes, "brake 1; move 2; unbrake 2; move 1") == ["winch 1 by events 1 4"]
}

test "a reused address is a new object" {
  expect violations(brakes, "brake 1; free 1; move 1") == []
  expect violations(brakes, "brake 1; free 1; move 2") == []
  expect violations(brakes, "brake 1; free 2; move 1") == ["winch 1 by events 1 2"]
}

test "an address can be looked up, to match a violation's objects with the caller's" {
  var checker = Checker(brakes)
  _ = play(edit checker, "move 1; move 2; free 1; move 1; free 2")
  expect checker.object_at(1) == Object { address: 1, first_event: 3 }
  expect checker.object_at(2) is none
}

test "a violation names every object of its events, even one that's been freed" {
  var checker = Checker(one_owner)
  attach = checker.event("attach")
  checker.observe(attach, 0x10, 0x20)
  checker.free(0x10)
  checker.observe(attach, 0x10, 0x20)
  expect checker.take_violations().map(violation => "{violation}") == [
    """
      one_owner was broken by winch 0x20#1
        event 1: attach(0x10#1, 0x20#1)
        event 2: attach(0x10#2, 0x20#1)
      """,
  ]
  expect checker.take_violations().is_empty()
}

test "each step names the object that its `_` stood for, and none is kept afterward" {
  var checker = Checker("""
    rule relayed(winch)
      new:   attach(_, winch) -> owned
      owned: lend(winch, _)   -> lent
      lent:  attach(_, winch) -> fail
    """)

  feed(edit checker, "attach 16 32; free 16; lend 32 16; free 16; attach 16 32; free 16; free 32")
  usage = checker.usage()
  expect (usage.objects, usage.monitors, usage.records) == (0, 0, 0)
  expect checker.take_violations().map(violation => "{violation}") == [
    """
      relayed was broken by winch 0x20#1
        event 1: attach(0x10#1, 0x20#1)
        event 2: lend(0x20#1, 0x10#2)
        event 3: attach(0x10#3, 0x20#1)
      """,
  ]
}

test "an event reaches every rule that mentions it, in the order they were written" {
  var checker = Checker("rule b(x)\ns: e(x) -> fail\n{brakes}\nrule a(x)\ns: e(x) -> fail")
  checker.observe(checker.event("e"), 1)
  expect checker.take_violations().map(violation => violation.rule) == ["b", "a"]
}

test "any number is an address" {
  address = each(u64(0), u64.max_value())
  expect violations(brakes, "brake {address}; move {address}") == ["winch {address} by events 1 2"]
}

test "a bad event is refused, and isn't counted" {
  var checker = Checker("{brakes}\n{one_owner}")
  expect checker.event("mvoe") fails :unknown("mvoe")
  expect play(edit checker, "brake 1 2") fails :needs_one_object("brake")
  expect play(edit checker, "attach 1") fails :needs_two_objects("attach")
  expect play(edit checker, "attach 1 1") fails :same_object_twice("attach")
  expect play(edit checker, "move 1; brake 1; move 1") == ["winch 1 by events 2 3"]
}

test "an event from another checker is known by its name" {
  other = Checker("{one_owner}\nrule r(x)\ns: move(x) -> fail\ns: brake(x) -> done")
  var checker = Checker(brakes)
  checker.observe(other.event("brake"), 1)
  expect checker.observe(other.event("attach"), 1, 2) fails :unknown("attach")
  expect play(edit checker, "move 1") == ["winch 1 by events 1 2"]
}

expect Checker("\nrule r(x)") fails InvalidRule { line: 2, .. }

expect "{InvalidEvent.unknown("mvoe")}" == "no rule mentions `mvoe`"
expect "{InvalidEvent.needs_one_object("move")}" == "`move` is about one object, and was given two"
expect "{InvalidEvent.needs_two_objects("rig")}" == "`rig` is about two objects, and was given one"
expect "{InvalidEvent.same_object_twice("rig")}" == "`rig` was given the same object twice"

const prepared = Checker(brakes) catch _ { panic("the rules are valid") }

test "a checker can be a constant, and each copy of it goes its own way" {
  var one = copy prepared, other = copy prepared
  expect play(edit one, "brake 1; move 1") == ["winch 1 by events 1 2"]
  expect play(edit other, "move 1") == []
}
