// Users copy `no_move_after_release` from the README or the demo, so both have to be right.

import ordermon { Checker }
import ./script { feed }

const readme: Str = embed "../README.md"
const stage_rules: Str = embed "../demo/stage.rules"

fn readme_rules() -> Text {
  rest = readme.cut_text("const rules = \"\"\"").1 else panic("the README's example has rules")
  rest.cut_text("\"\"\"").0
}

fn printed(rules: Str, script: Str) -> List<Text> {
  var checker = Checker(rules)
  feed(edit checker, script)
  checker.take_violations().map(violation => "{violation}")
}

test "a winch mustn't move under a controller that was released before it was attached" {
  expect printed(each(readme_rules(), stage_rules), "release 16; attach 16 32; move 32; move 33")
    == [
      """
        no_move_after_release was broken by controller 0x10#1 and winch 0x20#2
          event 1: release(0x10#1)
          event 2: attach(0x10#1, 0x20#2)
          event 3: move(0x20#2)
        """,
    ]
}

test "a winch may move if it was detached before its controller was released" {
  early = "attach 16 32; detach 16 32; release 16; move 32"
  late = "attach 17 32; detach 17 32; attach 17 32; release 17; move 32"
  expect printed(stage_rules, "{early}; {late}") == [
    """
      no_move_after_release was broken by controller 0x11#5 and winch 0x20#1
        event 7: attach(0x11#5, 0x20#1)
        event 8: release(0x11#5)
        event 9: move(0x20#1)
      """,
  ]
}
