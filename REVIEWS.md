# Reviews

## 2027-01-08, of 212408a
I found one bug, which is about speed. I found no wrong answer and no panic.

### What I tried
All of it went through a separate project that added the package.
- 45,000 generated suites, against a new model written from README.md and NOTES.md. They had rules of
  up to 7 states with `freed` and `at end` lines, up to 38 rules in a text, up to three runs, reused
  and extreme addresses, calls that wait, and violations taken at random times. All 4.6 million
  violations had the model's text and run, in the order of their calls and rules.
- Odd rule text: CR LF, tabs, no rules, a state called `FAIL`, an event called `end`, and broken lines.
- 3,800 generated rules, each with a scene played for 150 newcomers, and for 3,000 if that had few
  violations and monitors. I looked for leaks and for time that grows too fast.
- 450,000 objects at eight spacings of addresses, 10,000 rules, and a chain of 300 states.

### Bug: a rule that doesn't mention an event makes it take minutes
```text
rule homed(controller, winch)
  apart:  attach(controller, winch) -> adrift
  adrift: home(controller)          -> apart
  adrift: move(winch)               -> fail

rule no_move_after_release(controller, winch)
  apart:    attach(controller, winch) -> owned
  owned:    detach(controller, winch) -> apart
  owned:    release(controller)       -> released
  released: move(winch)               -> fail
```
**Input.** For each n from 1 to 150,000: attach(0, n), and then home(0). No rule is broken.

**The right answer** is a fraction of a second, about what the two rules take apart. Each `home`
concerns one monitor, the newest winch's under `homed`, which keeps none for the earlier winches.
SPEC.md has "an event touches only those concerned", as does rule 6 in NOTES.md, and README.md has
"An event reaches only the rules that mention it". It does let an event look at its object's "pairs
that can still fail", but these can only fail under a rule that doesn't mention `home`.

**What it did.** It took five minutes, and twice the winches take four times as long.

| Rules | Winches | Time | `usage().visits` |
|-|-|-|-|
| `homed` alone | 150,000 | 0.2 s | 300,000 |
| `no_move_after_release` alone, with just the attaches | 150,000 | 0.1 s | 150,000 |
| Both | 20,000 | 4.7 s | 200,050,000 |
| Both | 150,000 | 297 s | 11,250,375,000 |
| Both, with README.md's two lines for an early release | 150,000 | 0.1 s | 450,000 |

`visits` doesn't always show it. With `adrift: home(controller) -> done`, which drops the monitor,
20,000 winches take 3.9 s and only 60,000 visits.

### For the owner to decide
These aren't bugs, since the program does what its rules and pages say. Each could hurt a user.
1. **A misspelled state after `->` can turn a line off without warning.** In demo/stage.rules, write
   `owned: release(controller) -> relased`. The text is accepted, since other lines lead to `released`,
   and attach(0x10, 0x20), release(0x10), move(0x20) reports nothing. Should a state that has no lines
   have to be declared?
2. **The demo's `one_owner` lets any controller detach a winch.** attach(0x10, 0x20),
   detach(0x11, 0x20), attach(0x12, 0x20) reports nothing, though 0x10 and 0x12 both have the winch.
   Users will copy that rule, and README.md suggests `_` for the like without this warning.
3. **One rule can also take time by the square of an object's partners,** as README.md allows. Have
   `home` lead to a state that can still fail, and the run above takes 5 s for 20,000 winches, though
   each `home` moves one monitor.
4. **Memory can grow by the product of two kinds of object.** README.md warns of this for objects that
   are active on both sides, where 4,000 of each took 1.4 GB. Dropped pairs' "small markers" do it
   too. Under `confirm_before_go` in test/large_runs.stet, 4,000 announced cues and then 4,000
   operators who each confirm once take 770 MB and 8 s, while `usage()` shows 4,000 monitors.

I also saw the effects of three things that the owner has already decided: a use after a free isn't
reported, a trap that's freed open stops later winches unless a `freed` line says otherwise, and an
object can break a rule about pairs alone. That last one goes for `at end` too: under
`idle: arm(c) -> armed`, `armed: attach(c, w) -> done` and `armed: at end -> fail`, a controller that
was armed and then attached is still reported.

## 2027-01-08, of afe18e0
This is a second review of the same code, which looks where the first didn't. I found one more bug,
again about speed. I found no wrong answer and no panic. The bug above is still open.

### What I tried
All of it went through a separate project that added the package. I tried only native builds.
- 10,000 generated suites against another new model, with rules of up to 14 states, up to 40 living
  objects and 1,200 calls a run. A third of the rules had about 250 more states and events. Checkers
  were copied and put back in mid-run, and runs grew past 8,000 objects and shrank again. All 6.8
  million violations and every `object_at` matched, and `usage()` was the same once waiting calls ran.
- Rules 5, 7 and 8 of NOTES.md, on 27,000 generated rules with `freed` or `at end` lines, which
  README.md says those tests leave out. Each of 183,000 violations' events, played alone, broke the
  rule again. Idle rules changed no count, and events that nothing reacts to stayed cheap.
- One run of 4.3 billion events, and one with 70 million living objects in 6 GB.
- 160,000 partners of dropped pairs, leaving in six orders, with and without coming back.
- The hash function on 220,000 spacings of addresses. The two worst under 200,000 bytes made the
  package at most three times slower.
- 1,000 rules that share their pairs, `usage()` after every event, and a caller's `stet release`.

### Bug: a rule that counts takes minutes, as each event is slower than the last
"A winch is serviced at least once in 250 moves" has to be written as a chain of states:
```text
rule service(winch)
  s0:   move(winch)    -> s1
  s1:   service(winch) -> s0
  s1:   move(winch)    -> s2
  s2:   service(winch) -> s0
  # and so on, up to
  s250: service(winch) -> s0
  s250: move(winch)    -> fail
```
**Input.** Move winches 1 to 10,000 in turn, 250 times over, and then service each. Do that four
times, which makes 10 million moves. No rule is broken.

**The right answer** is a few seconds, since each event takes one monitor one step. A plain Python
loop that keeps each winch's moves since its service takes 6 s. README.md does say that rules are
meant to be small. But the only cost that it gives for a long one is reading it, and its example of
a cheap one is a chain of 250 states.

**What it did.** It took two and a half minutes, or 15 µs an event. These are a release's times, each
for 10 million moves. `usage().visits` shows one visit an event in all of them.

| Rule | Moves between services | Time |
|-|-|-|
| Two states, with no count | 250 | 0.3 s |
| Counts to 10 | 10 | 2.5 s |
| Counts to 100 | 100 | 58 s |
| Counts to 250 | 250 | 150 s |
| Counts to 250 | 10 | 2.8 s |

### For the owner to decide
These aren't bugs, since the program does what its rules and pages say. Each could hurt a user.
1. **A misspelled event in a rule turns its line off without warning.** In demo/stage.rules, write
   `owned: free(controller) -> released`, which is an easy slip, as the call is named `free`. The text
   is accepted, and attach(0x10, 0x20), free 0x10, move(0x20) reports nothing. The same goes for
   `released: mvoe(winch) -> fail`, where `event("move")` still succeeds because another rule has
   `move`. Should a caller be able to list a text's events, or to give the names that it may use?
2. **Objects of different kinds that share a number hide violations.** Under the demo's rules,
   open(1), move(1), move(2) reports only winch 2, as trap 1 and winch 1 are taken for one object. That
   catches a simulation that numbers each kind from 1, or has one object at the start of another.
   README.md says that an address is "any u64", and doesn't warn of this.
3. **A run can take minutes with only two objects ever living at once.** Under `confirm_before_go` in
   test/large_runs.stet, 40,000 rounds of announce(1), confirm(2), go(2), free 1, free 2 break no rule
   and take 169 s. Twice the rounds take four times as long. Each freed cue stays pending for every
   later operator, as the owner decided, but NOTES.md gives only memory as the price of that. With
   `pending: freed(cue) -> quiet` it takes 0.05 s.
