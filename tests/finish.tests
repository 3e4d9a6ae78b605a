// The end of a run, and the start of the next.

import ordermon { Checker, Object }
import ./frees { orphaned }
import ./script { feed, play, violations }

fn is_empty(checker: Checker) -> Bool {
  usage = checker.usage()
  (usage.objects, usage.monitors, usage.records) == (0, 0, 0)
}

test "finishing sets off no `freed` line, and leaves nothing" {
  var checker = Checker("{frees.closed}\n{orphaned}\n{frees.hole}")
  expect play(edit checker, "open 3; attach 1 9; free 1; finish") == []
  expect is_empty(checker) and checker.object_at(9) is none
}

test "nothing of one run is paired with anything of the next" {
  expect violations(
    "{orphaned}\n{frees.hole}",
    "open 3; free 3; attach 1 9; free 1; finish; move 9; free 9",
  ) == []
}

test "events go on being numbered, and violations are kept until they're taken" {
  var checker = Checker(frees.closed)
  feed(edit checker, "finish; open 1; free 1; close 1; finish; finish; open 1")
  expect checker.object_at(1) == Object { address: 1, first_event: 3 }
  expect play(edit checker, "free 1") == ["trap 1 by events 1 1", "trap 1 by events 3 3"]
}
