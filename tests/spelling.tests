// A misspelled name would turn its line off, so it's refused.

import ordermon { Checker }
import random
import ./generated/trials { trials_with_ends }
import ./samples { open_traps, stage_rules }
import ./script { printed }

// Returns the message that a text is refused with.
fn refusal(text: Str, events: [Str]? = none) -> Text {
  _ = Checker(text, events) catch e { return "{e}" }
  "accepted"
}

fn dead_end(line: Int, state: Str) -> Text {
  "line {line}: `{state}` has no line of its own, and isn't called `done`"
}

fn unlisted(line: Int, event: Str) -> Text { "line {line}: `{event}` isn't in the list of events" }

test "a misspelled state is refused, even if other lines lead to the real one" {
  slip =
    stage_rules.replace("release(controller)       -> released", "release(controller) -> relased")
  expect refusal(slip) == dead_end(6, "relased")
  expect refusal(open_traps.replace("-> shut", "-> shutt")) == dead_end(3, "shutt")
  expect refusal(open_traps.replace("-> fail", "-> fail then opn")) == dead_end(4, "opn")
}

test "a state's own line may be an `at end`, but can't be in another rule" {
  slip = open_traps.replace("-> shut", "-> shutt")
  expect refusal("{slip}\nshutt: at end -> fail") == "accepted"
  expect refusal("{slip}\nrule other(trap)\nshutt: open(trap) -> fail") == dead_end(3, "shutt")
}

test "`done` needs no line, and is otherwise an ordinary name" {
  once = open_traps.replace("-> shut", "-> done")
  run = "open 48; move 32; close 48; open 48; move 32"
  expect printed(once, run) == [
    """
      no_move_over_an_open_trap was broken by trap 0x30#1 and winch 0x20#2
        event 1: open(0x30#1)
        event 2: move(0x20#2)
      """,
  ]

  expect printed("{once}\ndone: open(trap) -> open", run).size == 2
  expect printed(open_traps.replace("shut", "done"), run) == printed(open_traps, run)
}

test "a misspelled event is refused, even if other lines have the real one" {
  events = ["attach", "detach", "release", "move", "open", "close"]
  expect refusal(stage_rules, events) == "accepted"
  expect refusal(stage_rules.replace("released: move", "released: mvoe"), events)
    == unlisted(10, "mvoe")
}

test "an empty list allows no event, and without a list any is accepted" {
  slip = "{open_traps}\nopen: free(trap) -> shut"
  expect refusal(slip, ["open", "close", "move"]) == unlisted(5, "free")
  expect refusal(slip, []) == unlisted(2, "open")
  expect refusal(slip) == "accepted"
  expect refusal("", []) == "accepted"
}

test "`freed` and `at end` need no listing, but an event called `end` does" {
  events = ["open", "close", "move"]
  expect refusal("{open_traps}\nopen: freed(trap) -> shut\nopen: at end -> fail", events)
    == "accepted"
  expect refusal("{open_traps}\nopen: end(trap) -> fail", events) == unlisted(5, "end")
}

test "listing a name twice, or one that no rule has as an event, changes nothing" {
  extra = each("tick", "freed", "", "not a name")
  checker =
    Checker("{open_traps}\nopen: freed(trap) -> shut", ["open", "close", "move", "move", extra])
  expect checker.event(extra) fails :unknown(_)
}

test "the earliest misspelling is refused, and a line's event before its state" {
  slip = open_traps.replace("-> shut", "-> shutt")
  expect refusal(slip, ["open", "close"]) == dead_end(3, "shutt")
  expect refusal(slip, ["open", "move"]) == unlisted(3, "close")
}

test "any other fault is named before a misspelling, even on a later line" {
  events: [Str]? = if each(false, true) { ["close"] } else { none }
  expect refusal(open_traps.replace("-> open", "-> opn"), events)
    == "line 3: nothing leads from `shut` to `open`"
  expect refusal(open_traps.replace("-> shut", "-> shutt") + "\nrule other(trap)", events)
    == "line 5: `other` has no transition to `fail`"
}

test "among any rules, the earliest misspelling is the one that's refused" (seed: u64) {
  var rng = random.new(seed)
  for case in trials_with_ends(seed) {
    var lines = List<Text>(), events: List<Text> = ["a", "b", "c", "p", "q", "end"]
    var refusals = List<Text>(), without_list = List<Text>()
    for line in case.rules_text().lines() {
      lines.push(line)
      (from, rest) = line.cut(':')
      if rest is none or rng.below(4) > 0 { continue }

      // A new line with an event of its own can't be refused for any other reason.
      number = lines.size + 1
      event = "e{number}"
      to = [from, "done", "don", "Done", "fial"][rng.below(5)]
      lines.push("{from}: {event}(x) -> {["", "fail then "][rng.below(2)]}{to}")
      if rng.below(3) == 0 { refusals.push(unlisted(number, event)) } else { events.push(event) }
      if to != from and to != "done" {
        refusals.push(dead_end(number, to))
        without_list.push(dead_end(number, to))
      }
    }

    expect refusal(lines.join("\n"), events) == (refusals.first() else "accepted")
    expect refusal(lines.join("\n")) == (without_list.first() else "accepted")
  }
}
