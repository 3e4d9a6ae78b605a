import ordermon { Checker }
import ./samples { scrapped }
import ./script { play, visits_for, visits_for_lawful }

fn monitors_after(rules: Str, script: Str) -> Int {
  var checker = Checker(rules)
  _ = play(edit checker, script)
  checker.usage().monitors
}

test "a monitor is dropped when it reaches a state that can't fail" {
  expect monitors_after(scrapped, "attach 1 9") == 1
  expect monitors_after(scrapped, "attach 1 9; scrap 9") == 0
}

test "a monitor is dropped when an object that it needs is freed, and only then" {
  expect monitors_after(scrapped, "attach 1 9; free 1") == 0
  expect monitors_after(scrapped, "attach 1 9; release 1; free 9") == 0
  expect monitors_after(scrapped, "attach 1 9; release 1; free 1") == 1
}

test "a dropped pair doesn't start again" {
  var checker = Checker(scrapped)
  expect play(edit checker, "attach 1 9; scrap 9; attach 1 9; release 1; move 9") == []
}

test "a dropped object doesn't start again, with any partner" {
  var checker = Checker("""
    rule r(trap, winch)
      shut: weld(trap)  -> done
      shut: open(trap)  -> open
      open: move(winch) -> fail
    """)

  expect play(edit checker, "weld 1; open 1; move 9") == []
  expect checker.usage().monitors == 0
}

test "what's kept to stop a dropped pair from starting again goes when its object is dropped" {
  var checker = Checker(scrapped + "\napart: retire(controller) -> done")
  _ = play(edit checker, "attach 1 8; attach 1 9; scrap 8; scrap 9")
  expect checker.usage().records == 5

  // Only a record for each object is left.
  expect play(edit checker, "retire 1; attach 1 9; release 1; move 9") == []
  expect checker.usage().records == 3
}

test "a trap that's freed while it's open stays a danger to winches that come later" {
  var checker = Checker("rule r(trap, winch)\nshut: open(trap) -> open\nopen: move(winch) -> fail")
  expect play(edit checker, "open 1; free 1; move 1") == ["trap 1, winch 1 by events 1 2"]
}

test "objects that come and go around one that stays leave nothing behind" {
  var checker = Checker(scrapped)
  for _ in 0..100 {
    _ = play(edit checker, "attach 1 8; attach 1 9; scrap 8; free 8; free 9")
    expect checker.usage().objects == 1 and checker.usage().records == 1
  }

  checker.free(1)
  expect checker.usage().objects == 0 and checker.usage().records == 0
}

test "an event visits only its own object's monitors, however many others there are" {
  var checker =
    Checker(scrapped + "\nrule unrelated(x)\nnew: paint(x) -> wet\nwet: paint(x) -> fail")
  for n in 1..=200 {
    _ = play(edit checker, "attach {n} {1000 + n}; attach {n} {2000 + n}; paint {n}")
  }

  // Each is the monitors of the object's pairs, or just the one pair, or nothing if none of them
  // would react.
  calls = [
    ("move 1007", 0),
    ("release 7", 2),
    ("move 1007", 1),
    ("attach 8 1008", 1),
    ("move 5", 0),
  ]
  for (call, visits) in calls { expect visits_for(edit checker, call) == visits }
}

test "an event takes no longer for all the pairs that its object has finished with" {
  var checker = Checker("""
    rule confirm_before_go(cue, operator)
      quiet:   announce(cue)     -> pending
      pending: confirm(operator) -> done
      pending: go(operator)      -> fail
    """)

  cue = "announce 1; confirm 9; go 9; free 1"
  for _ in 0..500 { expect play(edit checker, cue) == [] }

  expect visits_for_lawful(edit checker, cue) <= 10
  expect play(edit checker, "announce 1; go 9") == ["cue 1, operator 9 by events 1504 1505"]
}

const fenced_for_good = """
  rule r(trap, winch)
    quiet:  open(trap)         -> open
    open:   close(trap)        -> quiet
    open:   fence(trap, winch) -> done
    open:   move(winch)        -> fail
    quiet:  load(winch)        -> loaded
    loaded: drop(trap)         -> fail
  """

test "a new object doesn't pass by the partners that the last one had finished with" {
  var checker = Checker(fenced_for_good)
  fencing = each("fence 1 9; fence 2 9", "fence 2 9; fence 1 9")
  expect play(edit checker, "open 1; open 2; {fencing}; move 9; free 9") == []
  expect play(edit checker, "fence 1 9; move 9") == ["trap 2, winch 9 by events 2 7"]
}

test "both objects of a dropped pair pass it by in turn, and miss no other partner" {
  var checker = Checker(fenced_for_good)
  expect play(edit checker, "open 1; open 2; fence 1 9; fence 2 9; move 9; close 1; close 2") == []
  expect play(edit checker, "load 9; drop 1") == []
  expect play(edit checker, "load 8; drop 1") == ["trap 1, winch 8 by events 10 11"]
}

test "a pair that's back where it started takes no room, and can start again" {
  var checker = Checker("""
    rule r(controller, winch)
      apart: attach(controller, winch) -> owned
      owned: detach(controller, winch) -> apart
      owned: attach(controller, winch) -> fail
    """)

  _ = play(edit checker, "attach 1 9; detach 1 9")
  expect checker.usage().monitors == 0
  expect play(edit checker, "attach 1 9; attach 1 9") == ["controller 1, winch 9 by events 3 4"]
}

test "open traps and moving winches take a monitor for each trap, and none for each pair" {
  rules = "rule r(trap, winch)\nshut: open(trap) -> open\nopen: move(winch) -> fail"
  expect monitors_after(rules, "open 1; open 2; move 7; move 8; move 9") == 2
}

test "a pair that one rule has dropped can start again for another" {
  var checker = Checker(
    scrapped + """

      rule no_tick(controller, winch)
        apart: attach(controller, winch) -> owned
        owned: scrap(winch)              -> apart
        owned: tick(controller)          -> fail
      """
  )

  expect play(edit checker, "attach 1 8; attach 1 9; scrap 8; scrap 9; attach 1 9; tick 1")
    == ["controller 1, winch 9 by events 5 6"]
}

test "a freed object's record goes with the last pair that needed it" {
  var checker = Checker(scrapped + "\nreleased: scrap(winch) -> done")
  _ = play(edit checker, "attach 1 9; release 1; free 1")

  // There's one for each object, one for the pair and one for its second event.
  expect checker.usage().records == 4
  _ = play(edit checker, "scrap 9")
  expect checker.usage().records == 1
}

test "calls stay in order while a run grows large and then small again" {
  var checker = Checker("rule r(x)\nnew: use(x) -> used\nused: use(x) -> fail")
  use = checker.event("use")
  for n in 1..=12_400 {
    checker.observe(use, u64(n))

    // The table of addresses doubles in this stretch.
    if n > 12_280 { expect checker.usage().objects == n }
  }

  for n in 1..=12_400 {
    checker.observe(use, u64(n))
    if n > 5 { checker.free(u64(n - 5)) }
  }

  expect checker.take_violations().size == 12_400 and checker.usage().objects == 5
}
