// An event to which none of its object's monitors would react takes no time for their number.

import ordermon { Checker }
import ./samples { Filler, filler_rules, ticking }
import ./script { play, visits_for_lawful }

// Returns a checker that has played a scene with each of 200 partners, which take the place of `N`.
fn crowded(rules: Str, scene: Str) -> Checker {
  var checker = Checker(rules)
  for n in 100..300 { expect play(edit checker, scene.replace("N", "{n}")) == [] }
  checker
}

// test/large_runs.stet has this with 20,000 winches.
test "rules that see no event don't make a tick look at a controller's winches" {
  others = filler_rules(:about_pairs, each(0, 15, 1_000))
  var checker = crowded(each("{others}\n{ticking}", "{ticking}\n{others}"), "attach 1 N")
  for _ in 0..200 { expect play(edit checker, "tick 1") == [] }
  expect checker.usage().visits == 200
  expect play(edit checker, "release 1; tick 1").size == 200
}

test "rules that see no event don't make an event look at an object's own monitor" {
  rule = "rule r(winch)\nfree: brake(winch) -> braked\nbraked: move(winch) -> fail then free"
  var checker = Checker(filler_rules(each(Filler.all), each(0, 16, 32)) + rule)
  expect visits_for_lawful(edit checker, "move 1") == 0
  expect play(edit checker, "brake 1; move 1").size == 1
  expect visits_for_lawful(edit checker, "move 1; brake 1; free 1; move 1") == 1
}

test "a pair that would have reacted a moment ago doesn't make an event look at the others" {
  var checker = crowded(
    """
      rule r(controller, winch)
        apart:  attach(controller, winch) -> owned
        owned:  run(controller, winch)    -> moving
        moving: stop(controller, winch)   -> owned
        moving: tick(controller)          -> fail
        {each("", "apart: retire(controller) -> done")}
      """,
    "attach 1 N",
  )

  expect play(edit checker, "run 1 150; stop 1 150") == []
  expect visits_for_lawful(edit checker, "tick 1") == 0
  expect play(edit checker, "run 1 150; tick 1").size == 1
}

test "an event that could start a rule doesn't look at pairs that are past that" {
  var checker = crowded(
    """
      rule r(trap, winch)
        shut:   open(trap)       -> open
        open:   rig(trap, winch) -> rigged
        rigged: move(winch)      -> fail
      """,
    "open 1; rig 1 N",
  )

  expect visits_for_lawful(edit checker, "open 1") == 1
}

const fenced_or_welded = """
  rule r(trap, winch)
    shut:   open(trap)           -> open
    open:   close(trap)          -> shut
    open:   fence(trap, winch)   -> fenced
    fenced: unfence(trap, winch) -> open
    fenced: close(trap)          -> shut
    open:   weld(trap, winch)    -> done
    open:   move(winch)          -> moved
    moved:  move(winch)          -> fail
  """

test "a winch that's fenced off from every open trap doesn't look at them as it moves" {
  var checker = crowded(fenced_or_welded, "open N; fence N 9")
  expect visits_for_lawful(edit checker, "move 9") <= 1
  expect play(edit checker, "unfence 150 9; {each("fence 150 9", "close 150")}") == []
  expect visits_for_lawful(edit checker, "move 9") <= 1
  expect play(edit checker, "unfence 200 9; move 9; move 9").size == 1
}

test "a fenced-off winch soon stops looking at open traps, even if some pairs were dropped" {
  var checker = crowded(fenced_or_welded, "open N; fence N 9; open 1N; weld 1N 9")
  for _ in 0..10 { expect play(edit checker, "move 9") == [] }
  expect visits_for_lawful(edit checker, "move 9") <= 2
  expect play(edit checker, "unfence 150 9; fence 150 9") == []
  expect visits_for_lawful(edit checker, "move 9") <= 5
  expect play(edit checker, "unfence {each(100, 150, 200, 299)} 9; move 9; move 9").size == 1
}
