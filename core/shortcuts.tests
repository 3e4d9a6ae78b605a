import ./memory { Ram }
import ./monitors { Step }
import ./rules

test "a shortcut is only taken by an event whose number fits in a word" {
  shortcut = Shortcut(Machine(rules.parse("rule r(x)\na: go(x) -> b\nb: go(x) -> fail")[0]), 0)
  last = (1 << 48) - 1
  expect shortcut.applies(fresh, last) and not shortcut.applies(fresh, last + 1)
  expect Trails<Ram>.new(3).steps(shortcut.result(last)) == [Step { number: last, input: 0 }]
}
