// Plays large runs, and fails if one takes far longer than others that ask for as much work.

import ordermon { Checker }
import random
import ../tests/samples { held, homed }

// Looking up an event fails unless a rule mentions it. This one mentions them all, and keeps
// nothing.
const idle_rule = """
  rule idle(x)
    s: attach(x, _) -> s
    s: home(x)      -> s
    s: release(x)   -> s
    s: move(x)      -> s
    s: unused(x)    -> fail
  """

data Outcome { time: Duration, report: Text }

fn timed<E>(rules: Str, play: fn(edit Checker) fails E) -> Outcome {
  var checker = Checker("{rules}\n{idle_rule}")
  start = Clock.monotonic()
  play(edit checker)
  violations = checker.take_violations()
  time = Clock.monotonic() - start
  Outcome { time, report: violations.map(violation => "{violation}").join("\n") }
}

data WrongReport { run: Text, report: Text }
data TooSlow { run: Text }

fn check(run: Str, outcome: Outcome, report: Str, fair_time: Duration) {
  Console.print("{run}: {outcome.time.ms()} ms, against {fair_time.ms()} ms")
  if outcome.report != report { fail WrongReport { run, report: outcome.report } }

  // This leaves room for a noisy machine, and for long trails that don't fit in its caches.
  if outcome.time > fair_time * 10 + 2s { fail TooSlow { run } }
}

const held_report = """
  held was broken by controller 0x0#1 and winch 0x1#1
    event 1: attach(0x0#1, 0x1#1)
    event 300001: release(0x0#1)
    event 300002: move(0x1#1)
  """

fn home_each(edit checker: Checker) {
  attach = checker.event("attach")
  home = checker.event("home")
  for winch in u64(1)..=150_000 {
    checker.observe(attach, 0, winch)
    checker.observe(home, 0)
  }

  checker.observe(checker.event("release"), 0)
  checker.observe(checker.event("move"), 1)
}

fn check_together(run: Str, rules: [Str]) {
  var apart = 0s
  for rule in rules { apart += timed(rule, home_each).time }
  check(run, timed(rules.join("\n"), home_each), held_report, apart)
  check("{run}, reversed", timed(rules.reversed().join("\n"), home_each), held_report, apart)
}

// The lines of a rule under which a winch may move `limit` times between services.
fn counting_lines(limit: Int) -> List<Text> {
  var lines = List<Text>()
  for n in 1..=limit {
    lines.push("s{n - 1}: move(winch) -> s{n}")
    lines.push("s{n}: service(winch) -> s0")
  }

  lines + ["s{limit}: move(winch) -> fail"]
}

// Moves the winches in turn, 1,000 times over, and services them after every `stretch` of those.
fn work(edit checker: Checker, winches: u64, stretch: Int) {
  move = checker.event("move")
  service = checker.event("service")
  for round in 1..=1_000 {
    for winch in 1..=winches { checker.observe(move, winch) }
    if round % stretch == 0 {
      for winch in 1..=winches { checker.observe(service, winch) }
    }
  }
}

fn check_serviced() {
  rule = "rule serviced(winch)\n{counting_lines(250).join("\n")}"
  short = timed(rule, (edit checker) => work(edit checker, 10_000, 10))
  long = timed(rule, (edit checker) => {
    work(edit checker, 10_000, 250)
    for _ in 0..251 { checker.observe(checker.event("move"), 1) }
  })

  var report = "serviced was broken by winch 0x1#1"
  for number in 10_040_001..=10_040_251 { report.add("\n  event {number}: move(0x1#1)") }
  check("serviced", long, report, short.time)
}

// A rule that counts to 1,000 takes no longer than when it only gets to 10. Its lines come in any
// order after its opening, and it can count down too, so that no order of its states is special.
fn check_counting(run: Str, opening: Str) {
  var lines = counting_lines(1_001), rng = random.new(1)
  for n in 0..=1_001 { lines.push("s{(n + 1) % 1_002}: unwind(winch) -> s{n}") }
  rng.shuffle(edit lines)

  rule = "{opening}\n{lines.join("\n")}"
  short = timed(rule, (edit checker) => work_with_crew(edit checker, 10))
  check(run, timed(rule, (edit checker) => work_with_crew(edit checker, 1_000)), "", short.time)
}

fn work_with_crew(edit checker: Checker, stretch: Int) {
  winches: u64 = 2_000
  for winch in 1..=winches {
    checker.observe(checker.event("attach"), 0, winch)
    checker.observe(checker.event("move"), winch)
  }

  checker.observe(checker.event("home"), 0)
  work(edit checker, winches, stretch)
}

const counting_openings = [
  ("a winch counts", "rule r(winch)\nnew: attach(_, winch) -> s0"),
  ("a pair counts", "rule r(crew, winch)\nnew: attach(crew, winch) -> s0"),
  (
    "a pair and its winch count, from different first steps",
    "rule r(crew, winch)\nnew: attach(crew, winch) -> s0\nnew: move(winch) -> s1",
  ),
  (
    "a pair and its winch count, by the same steps",
    "rule r(crew, winch)\ns0: home(crew) -> away\naway: home(crew) -> fail",
  ),
]

fn main() {
  check_together("homed and held", [homed, held])
  check_together("homed for good, and held", [homed.replace("-> apart", "-> done"), held])
  check_together("both mention home", [homed, "{held}\nreleased: home(controller) -> fail"])
  check_serviced()
  for (run, opening) in counting_openings { check_counting(run, opening) }
}
