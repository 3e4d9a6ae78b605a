# Reviews

## 2027-01-08, of 212408a
I found one bug, which is about speed. I found no wrong answer and no panic.

### What I tried
All of it went through a separate project that added the package.
- 45,000 generated suites, against a new model written from README.md and NOTES.md. They had rules of
  up to 7 states with `freed` and `at end` lines, up to 38 rules in a text, up to three runs, reused
  and extreme addresses, calls that wait, and violations taken at random times. All 4.6 million
  violations had the model's text and run, in the order of their calls and rules.
- Odd rule text: CR LF, tabs, no rules, a state called `FAIL`, an event called `end`, and broken lines.
- 3,800 generated rules, each with a scene played for 150 newcomers, and for 3,000 if that had few
  violations and monitors. I looked for leaks and for time that grows too fast.
- 450,000 objects at eight spacings of addresses, 10,000 rules, and a chain of 300 states.

### Bug: a rule that doesn't mention an event makes it take minutes
```text
rule homed(controller, winch)
  apart:  attach(controller, winch) -> adrift
  adrift: home(controller)          -> apart
  adrift: move(winch)               -> fail

rule no_move_after_release(controller, winch)
  apart:    attach(controller, winch) -> owned
  owned:    detach(controller, winch) -> apart
  owned:    release(controller)       -> released
  released: move(winch)               -> fail
```
**Input.** For each n from 1 to 150,000: attach(0, n), and then home(0). No rule is broken.

**The right answer** is a fraction of a second, about what the two rules take apart. Each `home`
concerns one monitor, the newest winch's under `homed`, which keeps none for the earlier winches.
SPEC.md has "an event touches only those concerned", as does rule 6 in NOTES.md, and README.md has
"An event reaches only the rules that mention it". It does let an event look at its object's "pairs
that can still fail", but these can only fail under a rule that doesn't mention `home`.

**What it did.** It took five minutes, and twice the winches take four times as long.

| Rules | Winches | Time | `usage().visits` |
|-|-|-|-|
| `homed` alone | 150,000 | 0.2 s | 300,000 |
| `no_move_after_release` alone, with just the attaches | 150,000 | 0.1 s | 150,000 |
| Both | 20,000 | 4.7 s | 200,050,000 |
| Both | 150,000 | 297 s | 11,250,375,000 |
| Both, with README.md's two lines for an early release | 150,000 | 0.1 s | 450,000 |

`visits` doesn't always show it. With `adrift: home(controller) -> done`, which drops the monitor,
20,000 winches take 3.9 s and only 60,000 visits.

### For the owner to decide
These aren't bugs, since the program does what its rules and pages say. Each could hurt a user.
1. **A misspelled state after `->` can turn a line off without warning.** In demo/stage.rules, write
   `owned: release(controller) -> relased`. The text is accepted, since other lines lead to `released`,
   and attach(0x10, 0x20), release(0x10), move(0x20) reports nothing. Should a state that has no lines
   have to be declared?
2. **The demo's `one_owner` lets any controller detach a winch.** attach(0x10, 0x20),
   detach(0x11, 0x20), attach(0x12, 0x20) reports nothing, though 0x10 and 0x12 both have the winch.
   Users will copy that rule, and README.md suggests `_` for the like without this warning.
3. **One rule can also take time by the square of an object's partners,** as README.md allows. Have
   `home` lead to a state that can still fail, and the run above takes 5 s for 20,000 winches, though
   each `home` moves one monitor.
4. **Memory can grow by the product of two kinds of object.** README.md warns of this for objects that
   are active on both sides, where 4,000 of each took 1.4 GB. Dropped pairs' "small markers" do it
   too. Under `confirm_before_go` in test/large_runs.stet, 4,000 announced cues and then 4,000
   operators who each confirm once take 770 MB and 8 s, while `usage()` shows 4,000 monitors.

I also saw the effects of three things that the owner has already decided: a use after a free isn't
reported, a trap that's freed open stops later winches unless a `freed` line says otherwise, and an
object can break a rule about pairs alone. That last one goes for `at end` too: under
`idle: arm(c) -> armed`, `armed: attach(c, w) -> done` and `armed: at end -> fail`, a controller that
was armed and then attached is still reported.
