// A misspelled name would turn its line off, so it's refused.

import ordermon { Checker }
import random
import ./generate { trials_with_ends }
import ./script { printed }

const stage_rules: Str = embed "../demo/stage.rules"

const guarded = """
  rule guarded(trap, winch)
    shut: open(trap)  -> open
    open: close(trap) -> shut
    open: move(winch) -> fail
  """

// Returns the message that a text is refused with.
fn refusal(text: Str) -> Text {
  _ = Checker(text) catch e { return "{e}" }
  "accepted"
}

fn dead_end(line: Int, state: Str) -> Text {
  "line {line}: `{state}` has no line of its own, and isn't called `done`"
}

test "a misspelled state is refused, even if other lines lead to the real one" {
  slip =
    stage_rules.replace("release(controller)       -> released", "release(controller) -> relased")
  expect refusal(slip) == dead_end(6, "relased")
  expect refusal(guarded.replace("-> shut", "-> shutt")) == dead_end(3, "shutt")
  expect refusal(guarded.replace("-> fail", "-> fail then opn")) == dead_end(4, "opn")
}

test "a state's own line may be an `at end`, but can't be in another rule" {
  slip = guarded.replace("-> shut", "-> shutt")
  expect refusal("{slip}\nshutt: at end -> fail") == "accepted"
  expect refusal("{slip}\nrule other(trap)\nshutt: open(trap) -> fail") == dead_end(3, "shutt")
}

test "`done` needs no line, and is otherwise an ordinary name" {
  once = guarded.replace("-> shut", "-> done")
  run = "open 48; move 32; close 48; open 48; move 32"
  expect printed(once, run) == [
    """
      guarded was broken by trap 0x30#1 and winch 0x20#2
        event 1: open(0x30#1)
        event 2: move(0x20#2)
      """,
  ]

  expect printed("{once}\ndone: open(trap) -> open", run).size == 2
  expect printed(guarded.replace("shut", "done"), run) == printed(guarded, run)
}

test "any other fault is named before a misspelling, even on a later line" {
  expect refusal(guarded.replace("-> open", "-> opn"))
    == "line 3: nothing leads from `shut` to `open`"
  expect refusal(guarded.replace("-> shut", "-> shutt") + "\nrule other(trap)")
    == "line 5: `other` has no transition to `fail`"
}

test "among any rules, the earliest misspelling is the one that's refused" (seed: u64) {
  var rng = random.new(seed)
  for case in trials_with_ends(seed) {
    var lines = List<Text>(), refusals = List<Text>()
    for line in case.rules_text().lines() {
      lines.push(line)
      (from, rest) = line.cut(':')
      if rest is none or rng.below(4) > 0 { continue }

      // A new line with an event of its own can't be refused for any other reason.
      number = lines.size + 1
      event = "e{number}"
      to = [from, "done", "don", "Done", "fial"][rng.below(5)]
      lines.push("{from}: {event}(x) -> {["", "fail then "][rng.below(2)]}{to}")
      if to != from and to != "done" { refusals.push(dead_end(number, to)) }
    }

    expect refusal(lines.join("\n")) == (refusals.first() else "accepted")
  }
}
