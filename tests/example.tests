// Users copy the rules in the README and the demo, so those have to be right.

import ordermon { Checker }
import ./samples { stage_rules }
import ./script { feed, printed }

const readme: Str = embed "../README.md"

fn readme_rules(name: Str = "rules") -> Text {
  rest = readme.cut_text("const {name} = \"\"\"").1 else panic("the README's example has rules")
  rest.cut_text("\"\"\"").0
}

test "a winch mustn't move under a controller that was released before it was attached" {
  expect printed(each(readme_rules(), stage_rules), "release 16; attach 16 32; move 32; move 33")
    == [
      """
        no_move_after_release was broken by controller 0x10#1 and winch 0x20#2
          event 1: release(0x10#1)
          event 2: attach(0x10#1, 0x20#2)
          event 3: move(0x20#2)
        """,
    ]
}

test "a winch may move if it was detached before its controller was released" {
  early = "attach 16 32; detach 16 32; release 16; move 32"
  late = "attach 17 32; detach 17 32; attach 17 32; release 17; move 32"
  expect printed(stage_rules, "{early}; {late}") == [
    """
      no_move_after_release was broken by controller 0x11#5 and winch 0x20#1
        event 7: attach(0x11#5, 0x20#1)
        event 8: release(0x11#5)
        event 9: move(0x20#1)
      """,
  ]
}

test "in the demo, a free releases a controller, and a freed trap stops no winch" {
  run = "attach 16 32; open 48; free 48; move 32; free 16; move 32; open 49; finish"
  expect printed(stage_rules, run) == [
    """
      closed was broken by trap 0x30#2
        event 2: open(0x30#2)
        after event 2: freed(0x30#2)
      """,
    """
      no_move_after_release was broken by controller 0x10#1 and winch 0x20#1
        event 1: attach(0x10#1, 0x20#1)
        after event 3: freed(0x10#1)
        event 4: move(0x20#1)
      """,
    """
      closed was broken by trap 0x31#5
        event 5: open(0x31#5)
        after event 5: end of run
      """,
  ]
}

test "in the demo, a stranger's detach doesn't let a second owner in unseen" {
  expect printed(stage_rules, "attach 16 32; detach 17 32; attach 18 32") == [
    """
      only_owner_detaches was broken by controller 0x11#2 and winch 0x20#1
        event 2: detach(0x11#2, 0x20#1)
      """,
  ]
}

test "in the demo, a winch may be handed over, and then its last owner can't detach it" {
  handover = "attach 16 32; detach 16 32; attach 17 32"
  expect printed(stage_rules, "{handover}; detach 17 32") == []
  expect printed(stage_rules, "{handover}; detach 16 32") == [
    """
      only_owner_detaches was broken by controller 0x10#1 and winch 0x20#1
        event 1: attach(0x10#1, 0x20#1)
        event 2: detach(0x10#1, 0x20#1)
        event 4: detach(0x10#1, 0x20#1)
      """,
  ]
}

test "the README shows what its first example prints" {
  run = "attach 16 32; release 16; free 16; move 32; free 32; move 32; finish"
  expect readme.contains("```text\n{printed(readme_rules(), run).join("\n")}\n```")
}

test "the README shows what its example of a free and the end prints" {
  output = printed(readme_rules("trap_rules"), "open 48; free 48; open 49; finish").join("\n")
  expect readme.contains("```text\n{output}\n```")
}

test "each of the README's examples lists the events that its rules need" {
  name = each("rules", "trap_rules")
  rest = readme.cut_text("Checker({name}, [").1 else panic("the README's example has a list")
  events = rest.cut(']').0.replace("\"", "").replace(",", "")
  expect Checker(readme_rules(name), events.words().list()) succeeds
}

type Controller = u64 where 1 <= it <= 2
type Winch = u64 where 8 <= it <= 9

type Cue =
  | attach(Controller, Winch)
  | detach(Controller, Winch)
  | release(Controller)
  | free(Controller)
  | move(Winch)

test "a move is reported just if the winch has ever had a released owner" (cues: List<Cue>) {
  // The README's rule is the short one, for a stage where nothing is detached, and no controller
  // is freed without a release.
  (rules, is_demo) = each((readme_rules(), false), (Text(stage_rules), true))
  var checker = Checker(rules)
  var owned = List<(u64, u64)>(), released = List<u64>(), stranded = Set<(u64, u64)>()

  // A freed controller's successor gets a new address.
  var addresses: [u64; 3] = [0, 1, 2]
  for cue in cues {
    var expected = List<List<u64>>()
    match cue {
      :attach(desk, winch) => {
        controller = addresses[desk]
        feed(edit checker, "attach {controller} {winch}")
        owned.push((controller, winch))
      }
      :detach(desk, winch) => if is_demo {
        controller = addresses[desk]
        feed(edit checker, "detach {controller} {winch}")
        owned.retain(pair => pair != (controller, winch))
      }
      :release(desk) => {
        feed(edit checker, "release {addresses[desk]}")
        released.push(addresses[desk])
      }
      :free(desk) => if is_demo {
        feed(edit checker, "free {addresses[desk]}")
        released.push(addresses[desk])
        addresses[desk] += 10
      }
      :move(winch) => {
        feed(edit checker, "move {winch}")
        expected = stranded.filter_map(pair => if pair.1 == winch { [pair.0, winch] } else { none })
      }
    }

    stranded.extend(owned.filter(pair => released.has(pair.0)))
    found = checker.take_violations().filter(violation => violation.rule == "no_move_after_release")
    expect found.map(violation => violation.objects.map(binding => binding.object.address)).sorted()
      == expected.sorted()
  }
}

// This doesn't say which rule has to notice.
test "in the demo, no winch gets a second owner with nothing reported" (
  changes: List<(Bool, Controller, Winch)>,
) {
  // One violation excuses the rest of its run, so a run is played from each starting point.
  for first in 0..changes.size {
    var checker = Checker(stage_rules), owned = Set<(u64, u64)>()
    for (is_attach, controller, winch) in changes[first..] {
      feed(edit checker, "{if is_attach { "attach" } else { "detach" }} {controller} {winch}")
      if not checker.take_violations().is_empty() { break }

      if is_attach {
        owned.add((controller, winch))
      } else {
        _ = owned.swap_remove((controller, winch))
      }

      expect owned.count(pair => pair.1 == winch) <= 1
    }
  }
}

test "in the demo, a detach is reported just if its controller doesn't have the winch" (
  cues: List<Cue>,
) {
  var checker = Checker(stage_rules), owned = List<(u64, u64)>()
  for cue in cues {
    var expected = List<List<u64>>()
    match cue {
      :attach(controller, winch) => {
        feed(edit checker, "attach {controller} {winch}")
        owned.push((controller, winch))
      }
      :detach(controller, winch) => {
        feed(edit checker, "detach {controller} {winch}")
        if not owned.has((controller, winch)) { expected.push([controller, winch]) }
        owned.retain(pair => pair != (controller, winch))
      }
      :free(controller) => {
        feed(edit checker, "free {controller}")
        owned.retain(pair => pair.0 != controller)
      }
      :release(controller) => feed(edit checker, "release {controller}")
      :move(winch) => feed(edit checker, "move {winch}")
    }

    found = checker.take_violations().filter(violation => violation.rule == "only_owner_detaches")
    expect found.map(violation => violation.objects.map(binding => binding.object.address))
      == expected
  }
}
