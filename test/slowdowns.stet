// Plays large runs, and fails if one takes far longer than others that ask for as much work.

import ordermon { Checker }

// Looking up an event fails unless a rule mentions it. This one mentions them all, and keeps
// nothing.
const idle_rule = """
  rule idle(x)
    s: attach(x, _) -> s
    s: home(x)      -> s
    s: release(x)   -> s
    s: move(x)      -> s
    s: unused(x)    -> fail
  """

data Outcome { time: Duration, report: Text }

fn timed<E>(rules: Str, play: fn(edit Checker) fails E) -> Outcome {
  var checker = Checker("{rules}\n{idle_rule}")
  start = Clock.monotonic()
  play(edit checker)
  violations = checker.take_violations()
  time = Clock.monotonic() - start
  Outcome { time, report: violations.map(violation => "{violation}").join("\n") }
}

data WrongReport { run: Text, report: Text }
data TooSlow { run: Text }

fn check(run: Str, outcome: Outcome, report: Str, fair_time: Duration) {
  Console.print("{run}: {outcome.time.ms()} ms, against {fair_time.ms()} ms")
  if outcome.report != report { fail WrongReport { run, report: outcome.report } }

  // This leaves room for a noisy machine.
  if outcome.time > fair_time * 4 + 2s { fail TooSlow { run } }
}

const homed = """
  rule homed(controller, winch)
    apart:  attach(controller, winch) -> adrift
    adrift: home(controller)          -> apart
    adrift: move(winch)               -> fail
  """

const held = """
  rule held(controller, winch)
    apart:    attach(controller, winch) -> owned
    owned:    detach(controller, winch) -> apart
    owned:    release(controller)       -> released
    released: move(winch)               -> fail
  """

const held_report = """
  held was broken by controller 0x0#1 and winch 0x1#1
    event 1: attach(0x0#1, 0x1#1)
    event 300001: release(0x0#1)
    event 300002: move(0x1#1)
  """

fn home_each(edit checker: Checker) {
  attach = checker.event("attach")
  home = checker.event("home")
  for winch in u64(1)..=150_000 {
    checker.observe(attach, 0, winch)
    checker.observe(home, 0)
  }

  checker.observe(checker.event("release"), 0)
  checker.observe(checker.event("move"), 1)
}

fn check_together(run: Str, rules: [Str]) {
  var apart = 0s
  for rule in rules { apart += timed(rule, home_each).time }
  check(run, timed(rules.join("\n"), home_each), held_report, apart)
  check("{run}, reversed", timed(rules.reversed().join("\n"), home_each), held_report, apart)
}

fn main() {
  check_together("homed and held", [homed, held])
  check_together("homed for good, and held", [homed.replace("-> apart", "-> done"), held])
  check_together("both mention home", [homed, "{held}\nreleased: home(controller) -> fail"])
}
