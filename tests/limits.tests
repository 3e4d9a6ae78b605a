// Answers that may surprise a user, which README.md warns of.

import ordermon { Checker }
import ./samples { stage_rules }
import ./script { feed, play, printed }

test "objects of different kinds that share a number are one object" {
  expect printed(stage_rules, "open 1; move 1; move 2") == [
    """
      no_move_over_an_open_trap was broken by trap 0x1#1 and winch 0x2#3
        event 1: open(0x1#1)
        event 3: move(0x2#3)
      """,
  ]
}

test "an object can break a rule about pairs alone, though every partner excused it" {
  used = """
    rule used(controller, winch)
      idle:  arm(controller)           -> armed
      armed: attach(controller, winch) -> done
      armed: at end                    -> fail
    """

  expect printed(used, "arm 16; attach 16 32; finish") == [
    """
      used was broken by controller 0x10#1
        event 1: arm(0x10#1)
        after event 2: end of run
      """,
  ]
}

const confirmed = """
  rule confirmed(cue, operator)
    quiet:   announce(cue)     -> pending
    pending: confirm(operator) -> done
    pending: fire(operator)    -> fail
  """

const round = "announce 1; confirm 2; fire 2; free 1; free 2"

test "a freed object is kept while it can still fail with a later partner" {
  var checker = Checker(confirmed)
  expect play(edit checker, round) == []
  expect checker.usage().objects == 0 and checker.usage().monitors == 1

  feed(edit checker, "fire 2")
  expect checker.take_violations().map(violation => "{violation}") == [
    """
      confirmed was broken by cue 0x1#1 and operator 0x2#4
        event 1: announce(0x1#1)
        event 4: fire(0x2#4)
      """,
  ]
}

test "a `freed` line lets go of an object that could have failed with a later partner" {
  var checker = Checker("{confirmed}\npending: freed(cue) -> quiet")
  expect play(edit checker, round) == [] and checker.usage().monitors == 0
  expect play(edit checker, "fire 2") == []
}

test "dropped pairs can take a record for each object of one kind with each of another" {
  var checker = Checker(confirmed)
  for cue in 0..40 { feed(edit checker, "announce {cue}") }
  for operator in 100..140 { feed(edit checker, "confirm {operator}") }
  expect checker.usage().monitors == 40 and checker.usage().records >= 40 * 40
}
