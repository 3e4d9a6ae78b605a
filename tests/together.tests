// Rules together take no longer than they would apart. test/slowdowns.stet times that.

import ordermon { Checker }
import ./samples { held, homed }
import ./script { feed, play }

test "an event doesn't look at pairs that are only kept by a rule which doesn't mention it" {
  homing = homed.replace("-> apart", each("-> apart", "-> done"))
  var checker = Checker(each("{homing}\n{held}", "{held}\n{homing}"))
  for n in 1..=200 { feed(edit checker, "attach 0 {n}; home 0") }
  expect checker.usage().visits == 3 * 200
  expect play(edit checker, "release 0; move 1") == ["controller 0, winch 1 by events 1 401 402"]
}
