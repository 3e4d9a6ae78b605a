// Rules together take no longer than they would apart. test/slowdowns.stet times that.

import ordermon { Checker }
import ./script { feed, play }

const homed = """
  rule homed(controller, winch)
    apart:  attach(controller, winch) -> adrift
    adrift: home(controller)          -> apart
    adrift: move(winch)               -> fail
  """

const held = """
  rule held(controller, winch)
    apart:    attach(controller, winch) -> owned
    owned:    detach(controller, winch) -> apart
    owned:    release(controller)       -> released
    released: move(winch)               -> fail
  """

test "an event doesn't look at pairs that are only kept by a rule which doesn't mention it" {
  homing = homed.replace("-> apart", each("-> apart", "-> done"))
  var checker = Checker(each("{homing}\n{held}", "{held}\n{homing}"))
  for n in 1..=200 { feed(edit checker, "attach 0 {n}; home 0") }
  expect checker.usage().visits == 3 * 200
  expect play(edit checker, "release 0; move 1") == ["controller 0, winch 1 by events 1 401 402"]
}
