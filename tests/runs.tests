// How runs and their events are numbered, when several are played through one checker.

import ordermon { Checker }
import ./script { feed }

const stage_rules: Str = embed "../demo/stage.rules"

test "each finish begins the next run, and what it reports belongs to the one that it ends" {
  var checker = Checker(stage_rules)
  expect checker.run == 1
  feed(edit checker, "open 48; move 32; finish; finish; open 48; free 48; open 49; finish")
  expect checker.run == 4
  expect checker.take_violations().map(violation => violation.run) == [1, 1, 3, 3]
}
