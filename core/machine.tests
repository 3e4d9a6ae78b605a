import ../tests/samples { scrapped }
import ./rules

fn machine_of(text: Str) -> Machine { Machine(rules.parse(text)[0]) }

fn Machine.states_that_can_fail(self, first: Bool, second: Bool) -> List<Bool> {
  List.filled_by(@state_count, state => @can_fail(u32(state), Living { first, second }))
}

test "an event without a transition leaves a monitor where it is" {
  machine = machine_of(scrapped)
  expect machine.inputs.map(input => input.pattern.event) == ["attach", "release", "scrap", "move"]
  expect machine.move(start, 0) == Move { to: 1, is_violation: false }
  expect machine.move(start, 3) == Move { to: start, is_violation: false }
  expect machine.move(2, 3) == Move { to: 2, is_violation: true }
  expect machine.reacts(start, 0) and machine.reacts(2, 3) and not machine.reacts(start, 3)
}

test "fewer states can fail as objects are freed" {
  machine = machine_of(scrapped)
  expect machine.states_that_can_fail(true, true) == [true, true, true, false]
  expect machine.states_that_can_fail(false, true) == [false, false, true, false]
  expect machine.states_that_can_fail(true, false) == [false, false, false, false]
  expect machine.states_that_can_fail(false, false) == [false, false, false, false]
}

test "a circle of states with no way out can't fail" {
  machine = machine_of("""
    rule r(a)
      new: go(a)   -> fail then up
      up:  down(a) -> low
      low: go(a)   -> up
    """)

  expect machine.states_that_can_fail(true, true) == [true, false, false]
}

test "an event's ignored object needn't be living" {
  machine = machine_of("rule r(winch)\ns: attach(_, winch) -> fail")
  expect machine.states_that_can_fail(true, false) == [true]
  expect machine.states_that_can_fail(false, true) == [false]
}

test "no event about an object can follow its free" {
  machine = machine_of("""
    rule r(a, b)
      new:   join(a, b) -> one
      one:   freed(a)   -> two
      two:   freed(b)   -> fail
      new:   link(a, b) -> three
      three: freed(a)   -> four
      four:  {each("go(a)", "freed(a)", "join(a, b)")} -> fail
    """)

  expect machine.states_that_can_fail(true, true) == [true, true, true, false, true]
  expect machine.states_that_can_fail(false, true) == [false, false, true, false, false]
  expect machine.states_that_can_fail(true, false)[..4] == [false, false, false, false]
}
