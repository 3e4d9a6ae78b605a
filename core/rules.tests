// Returns the message that a text is refused with.
fn refusal(text: Str) -> Text {
  _ = parse(text) catch e { return "{e}" }
  "accepted"
}

test "a rule is read with its states in the order of their first mention" {
  rules = parse("""
    # Comments and blank lines are skipped.

    rule no_move_after_release(controller, winch)
      apart:    attach(controller, winch) -> owned  # So is this.
      owned:    release(controller)       -> released
      released: move(winch)               -> fail
      released: attach(winch,controller)->fail then apart
    """)

  expect rules.size == 1
  rule = rules[0]
  expect rule.name == "no_move_after_release" and rule.parameters == ["controller", "winch"]
  expect rule.states == ["apart", "owned", "released"]
  expect rule.transitions.map(t => (t.line, t.from, t.to, t.is_violation))
    == [(4, 0, 1, false), (5, 1, 2, false), (6, 2, 2, true), (7, 2, 0, true)]
  expect rule.transitions.map(t => t.pattern) == [
    Pattern { event: "attach", arguments: [:first, :second] },
    Pattern { event: "release", arguments: [:first] },
    Pattern { event: "move", arguments: [:second] },
    Pattern { event: "attach", arguments: [:second, :first] },
  ]
}

test "a rule about one object can ignore an event's other object" {
  rules = parse("rule r(winch)\r\n\ts: attach(_, winch) -> fail\r\n")
  expect rules[0].transitions[0].pattern.arguments == [:anything, :first]
}

test "a text may hold no rules, or several" {
  expect parse("").is_empty()
  expect parse("rule a(x)\ns: e(x) -> fail\nrule b(y)\ns: e(y) -> fail").size == 2
}

test "a bad heading is refused" {
  expect refusal("rules r(a)")
    == "line 1: expected `rule NAME(PARAMETERS)` or `STATE: EVENT(PARAMETERS) -> STATE`"
  expect refusal("rule r") == "line 1: expected `NAME(…)`, not `r`"
  expect refusal("rule r()") == "line 1: expected one or two objects in `r()`"
  expect refusal("rule r(a, b, c)") == "line 1: expected one or two objects in `r(a, b, c)`"
  expect refusal("rule r(a, a)") == "line 1: `a` appears twice"
  expect refusal("rule r(a, _)") == "line 1: a parameter can't be called `_`"
  expect refusal("rule (a)") == "line 1: a name is missing"
  expect refusal("rule my rule(a)")
    == "line 1: `my rule` isn't a name, which has only letters, digits and `_`"
}

test "a bad transition is refused" {
  expect refusal("s: e(a) -> fail") == "line 1: a transition needs a `rule` line above it"
  expect refusal("rule r(a)\ns: e(a) fail") == "line 2: expected `->` after the event"
  expect refusal("rule r(a)\ns: e(a) -> fail t")
    == "line 2: expected `STATE`, `fail` or `fail then STATE` after `->`"
  expect refusal("rule r(a)\nfail: e(a) -> s") == "line 2: a state can't be called `fail`"
  expect refusal("rule r(a)\ns: e(b) -> fail") == "line 2: `b` isn't a parameter of `r`"
  expect refusal("rule r(a)\ns: e(_) -> fail") == "line 2: `e(_)` names no parameter"
  expect refusal("rule r(a)\ns: e(a, a) -> fail") == "line 2: `a` appears twice"
  expect refusal("rule r(a, b)\ns: e(a, _) -> fail")
    == "line 2: only a rule with one parameter can use `_`"
}

test "rules that contradict themselves or each other are refused" {
  expect refusal("rule r(a)\ns: e(a) -> fail\ns: e(a) -> t")
    == "line 3: line 2 already says what this event does in `s`"
  expect refusal("rule r(a)\ns: e(a) -> fail\nrule r(a)\ns: e(a) -> fail")
    == "line 3: there's already a rule `r`"
  expect refusal("rule r(a)\ns: e(a) -> fail\nrule q(a, b)\ns: e(a, b) -> fail")
    == "line 4: `e` has 1 object on line 2"
}

test "a rule that a slip has made toothless is refused" {
  expect refusal("rule r(a)") == "line 1: `r` has no transition to `fail`"
  expect refusal("rule r(a)\ns: e(a) -> fial") == "line 1: `r` has no transition to `fail`"
  expect refusal("rule r(a)\nnew: stop(a) -> stoped\nstopped: move(a) -> fail")
    == "line 3: nothing leads from `new` to `stopped`"
}

test "`freed` takes one parameter" {
  expect refusal("rule r(a, b)\ns: e(a, b) -> t\nt: freed(a, b) -> fail")
    == "line 3: `freed` takes just one parameter"
  call = each("freed", "freed()", "freed(_)", "freed(b)", "freed(_, a)", "freed(a, _)")
  expect refusal("rule r(a)\ns: e(a) -> t\nt: {call} -> fail").starts_with("line 3: ")
}

test "a `freed` line is refused wherever its parameter may not have been named" {
  expect refusal("rule r(a)\ns: freed(a) -> fail")
    == "line 2: `freed(a)` can't be in `s`, where `a` may be any object"

  rule = "rule r(a, b)\ns: e(a, b) -> t\nt: freed(b) -> fail\ns: f(a) -> u"
  expect refusal("{rule}\nu: {each("f(b)", "e(b, a)")} -> t") == "accepted"
  expect refusal("{rule}\nu: {each("f(a)", "freed(a)")} -> {each("t", "fail then t")}")
    == "line 3: `freed(b)` can't be in `t`, where `b` may be any object"
}

test "only an event can't be called `freed`" {
  expect refusal("rule freed(freed)\ns: e(freed) -> freed\nfreed: e(freed) -> fail") == "accepted"
}

test "`at end` can only fail, once, in a later state that can be reached" {
  rule = "rule r(a)\ns: e(a) -> t"
  expect parse("{rule}\nt:at \t end->fail # why")[0].end_lines == [EndLine { line: 3, state: 1 }]
  expect refusal("{rule}\ns: at end -> fail") == "line 3: `at end` can't be in the first state"
  expect refusal("rule r(a)\ns: at end -> fail") == "line 2: `at end` can't be in the first state"
  expect refusal("{rule}\nt: at end -> {each("", "s", "t", "fail then t")}")
    == "line 3: `at end` can only lead to `fail`"
  expect refusal("{rule}\nt: at end -> fail\nt: at end -> fail")
    == "line 4: line 3 already says what the end does in `t`"
  expect refusal("{rule}\nu: at end -> fail\nu: e(a) -> s")
    == "line 3: nothing leads from `s` to `u`"
}

test "any damage to a rule is accepted or refused, with no panic" (at: u8, cut: u8, extra: Text) {
  text = "rule r(a, b)\ns: e(a, b) -> t\nt: f(b) -> fail then s"
  start = Int(at) % text.size
  end = min(start + Int(cut) % 8, text.size)
  outcome = refusal("{text[..start]}{extra}{text[end..]}")
  expect outcome == "accepted" or outcome.starts_with("line ")
}
