// Simulates a short show, in which the control software makes four mistakes.

import ordermon { Checker }

const rules: Str = embed "stage.rules"
const events = ["attach", "detach", "release", "move", "open", "close"]

const fly_desk = 0x100
const floor_desk = 0x140
const curtain = 0x200
const chandelier = 0x240
const grave_trap = 0x300

fn main() {
  var checker = Checker(rules, events)
  attach = checker.event("attach")
  release = checker.event("release")
  move = checker.event("move")
  open = checker.event("open")
  close = checker.event("close")

  checker.observe(attach, fly_desk, curtain)
  checker.observe(attach, floor_desk, chandelier)
  checker.observe(move, curtain)
  review(edit checker, "The curtain rises.")

  checker.observe(open, grave_trap)
  checker.observe(move, chandelier)
  checker.observe(close, grave_trap)
  review(edit checker, "The chandelier comes down before the ghost's trap has closed.")

  checker.observe(attach, fly_desk, chandelier)
  review(edit checker, "The fly desk takes the chandelier, which the floor desk still owns.")

  checker.observe(release, floor_desk)
  checker.free(floor_desk)
  checker.observe(move, curtain)
  review(edit checker, "The floor desk is released. The curtain isn't its winch, and may move.")

  checker.observe(move, chandelier)
  review(edit checker, "The chandelier goes back up.")

  checker.free(chandelier)
  checker.observe(attach, fly_desk, chandelier)
  checker.observe(move, chandelier)
  review(edit checker, "A new winch gets the chandelier's address, and none of its past.")

  checker.observe(open, grave_trap)
  checker.finish()
  review(edit checker, "The ghost leaves by its trap, which is still open when the show ends.")
}

fn review(edit checker: Checker, scene: Str) {
  Console.print("{scene} ({checker.usage().monitors} monitors)")
  for violation in checker.take_violations() {
    for line in "{violation}".lines() { Console.print("    {line}") }
  }
}
