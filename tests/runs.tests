// How runs and their events are numbered, when several are played through one checker.

import ordermon { Checker, Object }
import ./script { feed }

const stage_rules: Str = embed "../demo/stage.rules"

test "each finish begins the next run, and what it reports belongs to the one that it ends" {
  var checker = Checker(stage_rules)
  expect checker.run == 1
  feed(edit checker, "open 48; move 32; finish; finish; open 48; free 48; open 49; finish")
  expect checker.run == 4
  expect checker.take_violations().map(violation => violation.run) == [1, 1, 3, 3]
}

test "an object has its run, in a violation as at its address" {
  var checker = Checker(stage_rules)
  feed(edit checker, "finish; attach 16 32; attach 17 32")
  controller = Object { address: 16, first_event: 1, run: 2 }
  winch = Object { address: 32, first_event: 1, run: 2 }
  expect checker.object_at(16) == controller and checker.object_at(32) == winch

  checker.finish()
  [violation] = checker.take_violations() else panic("just `one_owner` is broken")
  expect violation.objects[0].object == winch
  expect violation.events[0].objects == [controller, winch]
}
