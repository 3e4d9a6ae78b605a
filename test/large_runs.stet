// Plays runs with millions of events and objects, checks what they report, and prints their times.
// An argument makes each run that many times as large.

import ordermon { Checker, Event }
import random
import ../tests/samples { filler_rules, returned, stage_rules, ticking }

const cue_rule = """
  rule confirm_before_go(cue, operator)
    quiet:   announce(cue)     -> pending
    pending: withdraw(cue)     -> quiet
    pending: confirm(operator) -> done
    pending: go(operator)      -> fail
  """

type Stage {
  checker: Checker,
  attach: Event,
  detach: Event,
  release: Event,
  move: Event,
  open: Event,
  close: Event,
  violations: Int = 0,
  // How many events the finished runs had.
  earlier_events: Int = 0,
}

fn Stage.new(more_rules: Str = "") -> Stage {
  checker = Checker("{stage_rules}\n{more_rules}")
  Stage {
    attach: checker.event("attach"),
    detach: checker.event("detach"),
    release: checker.event("release"),
    move: checker.event("move"),
    open: checker.event("open"),
    close: checker.event("close"),
    checker,
  }
}

fn controller(n: Int) -> u64 { u64(0x1000_0000_0000 + n * 64) }

fn winch(n: Int) -> u64 { u64(0x2000_0000_0000 + n * 64) }

fn trap(n: Int) -> u64 { u64(0x3000_0000_0000 + n * 64) }

fn cue(n: Int) -> u64 { u64(0x4000_0000_0000 + n * 64) }

const operator = 0x5000_0000_0000

fn Stage.collect(edit self) { @violations += @checker.take_violations().size }

fn Stage.finish(edit self) {
  @earlier_events += @checker.event_count
  @checker.finish()
}

// Winches move at random, and are sometimes handed to another controller. No rule is broken.
fn steady(edit stage: Stage, winches: Int, rounds: Int) {
  var rng = random.new(1), owners = List.filled_by(winches, n => n / 8)
  for n, owner in owners {
    stage.checker.observe(stage.attach, controller(owner), winch(n))
  }

  for round in 0..rounds {
    n = rng.below(winches)
    if round % 8 == 0 {
      stage.checker.observe(stage.detach, controller(owners[n]), winch(n))
      owners[n] = rng.below(winches / 8)
      stage.checker.observe(stage.attach, controller(owners[n]), winch(n))
    } else {
      stage.checker.observe(stage.move, winch(n))
    }
  }
}

// That run leaves two monitors for each winch, and `only_owner_detaches` has one more for each
// controller that the winch has ever had.
fn monitors_after_steady(winches: Int, rounds: Int) -> Int {
  var rng = random.new(1), pairs = Set.of(List.filled_by(winches, n => (n / 8, n)))
  for round in 0..rounds {
    n = rng.below(winches)
    if round % 8 == 0 { pairs.add((rng.below(winches / 8), n)) }
  }

  2 * winches + pairs.size
}

// Each scene makes a controller and four winches at used addresses. One in 100 moves too late.
fn churn(edit stage: Stage, scenes: Int) {
  for scene in 0..scenes {
    desk = controller(scene % 16)
    first = scene % 16 * 4
    for n in first..first + 4 { stage.checker.observe(stage.attach, desk, winch(n)) }
    for n in first..first + 4 { stage.checker.observe(stage.move, winch(n)) }
    stage.checker.observe(stage.release, desk)
    stage.checker.free(desk)
    if scene % 100 == 0 { stage.checker.observe(stage.move, winch(first)) }
    for n in first..first + 4 { stage.checker.free(winch(n)) }
    stage.collect()
  }
}

// One controller owns every winch, and each of them moves after its release.
fn wide(edit stage: Stage, winches: Int) {
  for n in 0..winches { stage.checker.observe(stage.attach, controller(0), winch(n)) }
  stage.checker.observe(stage.release, controller(0))
  stage.checker.free(controller(0))
  for n in 0..winches {
    stage.checker.observe(stage.move, winch(n))
    stage.checker.free(winch(n))
    stage.collect()
  }
}

// There are too many pairs of a trap and a winch to store. One trap is open as the winches move.
fn traps(edit stage: Stage, count: Int) {
  for n in 0..count { stage.checker.observe(stage.open, trap(n)) }
  for n in 1..count { stage.checker.observe(stage.close, trap(n)) }
  for n in 0..count {
    stage.checker.observe(stage.move, winch(n))
    stage.collect()
  }
}

// Each trap is freed while it's open, which is its only violation.
fn lost_traps(edit stage: Stage, count: Int) {
  for n in 0..count {
    stage.checker.observe(stage.open, trap(n))
    stage.checker.free(trap(n))
    stage.checker.observe(stage.move, winch(0))
    stage.collect()
  }
}

// One controller owns every winch, and half of them are freed. None is detached before the end.
fn left_undone(edit stage: Stage, winches: Int) {
  stage = Stage(returned)
  for n in 0..winches {
    stage.checker.observe(stage.attach, controller(0), winch(n))
    if n % 2 == 0 { stage.checker.free(winch(n)) }
  }

  stage.checker.free(controller(0))
  stage.finish()
}

// A large show is followed by many short ones, each of which leaves a trap open.
fn encores(edit stage: Stage, count: Int) {
  for n in 0..count { stage.checker.observe(stage.attach, controller(0), winch(n)) }
  for _ in 0..count {
    stage.checker.observe(stage.open, trap(0))
    stage.finish()
    stage.collect()
  }
}

// An operator confirms each cue, and goes too soon for one in 100. A third of them are withdrawn,
// oldest first. Only this run has the rule about cues.
fn cues(edit stage: Stage, count: Int) {
  stage.checker = Checker(cue_rule)
  edit checker = stage.checker
  announce = checker.event("announce")
  withdraw = checker.event("withdraw")
  confirm = checker.event("confirm")
  go = checker.event("go")
  for n in 1..=count {
    checker.observe(announce, cue(n))
    if n % 100 == 0 { checker.observe(go, operator) }
    checker.observe(confirm, operator)
    checker.observe(go, operator)
    if n % 3 == 0 { checker.observe(withdraw, cue(n / 3)) }
  }
}

data ExtraVisits { visits: Int }

// A controller ticks once for each of its winches, and no monitor reacts. Only this run has the
// rule about ticks, among others that see no event.
fn ticks(edit stage: Stage, winches: Int, above: Size, below: Size) {
  (first, last) = (filler_rules(:about_pairs, above), filler_rules(:about_pairs, below))
  stage.checker = Checker("{first}{ticking}\n{last}")
  edit checker = stage.checker
  attach = checker.event("attach")
  tick = checker.event("tick")
  for n in 0..winches { checker.observe(attach, controller(0), winch(n)) }
  for _ in 0..winches { checker.observe(tick, controller(0)) }

  visits = checker.usage().visits
  if visits != winches { fail ExtraVisits { visits } }
}

data Mismatch { run: Text, violations: Int, monitors: Int }

fn measure<E>(run: Str, violations: Int, monitors: Int, play: fn(edit Stage) fails E) {
  var stage = Stage()
  start = Clock.monotonic()
  play(edit stage)
  elapsed = Clock.monotonic() - start

  stage.collect()
  usage = stage.checker.usage()
  if stage.violations != violations or usage.monitors != monitors {
    fail Mismatch { run, violations: stage.violations, monitors: usage.monitors }
  }

  events = stage.earlier_events + stage.checker.event_count
  each_event = elapsed.float_seconds() * 1e9 / F64(events)
  Console.print("{run}: {events.with_commas()} events, {each_event.to_fixed(0)} ns each")
}

data BadScale {}

fn main() {
  scale = if Env.args() is [word] { word.to_int() else fail BadScale {} } else { 1 }
  if scale < 1 { fail BadScale {} }

  n = 1_000_000 * scale
  for (winches, rounds) in [(1_000, 10 * n), (n, 5 * n)] {
    run = "{winches.with_commas()} winches"
    monitors = monitors_after_steady(winches, rounds)
    measure(run, 0, monitors, (edit stage) => steady(edit stage, winches, rounds))
  }

  measure("short lives", n / 100, 0, (edit stage) => churn(edit stage, n))
  measure("one controller", n, 0, (edit stage) => wide(edit stage, n))
  measure("traps and winches", n, 2, (edit stage) => traps(edit stage, n))
  measure("traps freed open", n, 0, (edit stage) => lost_traps(edit stage, n))
  measure("left undone", n, 0, (edit stage) => left_undone(edit stage, n))
  measure("many shows", n, 0, (edit stage) => encores(edit stage, n))
  measure("confirmed cues", n / 100, n - n / 3, (edit stage) => cues(edit stage, n))
  for (above, below) in [(0, 0), (15, 0), (1_000, 0), (0, 15), (0, 1_000)] {
    run = "ticks, with {above} rules above and {below} below"
    measure(run, 0, n / 50, (edit stage) => ticks(edit stage, n / 50, above, below))
  }
}
