// Simulates a long show under seven rules, checks how many violations it has, and prints the time
// that the checker took. The arguments are the number of winches and the millions of events.

import ordermon { Checker }
import random { Rng }
import ../tests/samples { stage_rules }

// The rule about ticks only starts at an attach, so that rules of that kind are timed too.
const more_rules = """
  rule no_move_while_braked(winch)
    rolling: set_brake(winch)  -> braked
    braked:  lift_brake(winch) -> rolling
    braked:  move(winch)       -> fail

  rule no_tick_after_release(controller, winch)
    apart:    attach(controller, winch) -> owned
    owned:    detach(controller, winch) -> apart
    owned:    release(controller)       -> released
    released: detach(controller, winch) -> apart
    released: tick(controller)          -> fail
  """

type Kind = move | set_brake | lift_brake | tick | attach | detach | release | open | close
type Cue = call(Kind, u64, u64?) | free(u64)

// A controller owns the winches in a range of seats.
type Controller { address: u64, first_seat: Int, end_seat: Int }
type Seat { winch: u64, owner: u32, is_braked: Bool = false }

type Show {
  rng: Rng,
  controllers: List<Controller> = [],
  seats: List<Seat> = [],
  // A winch that's handed over goes to the one empty seat, so that controllers keep their sizes.
  empty_seat: Int = 0,
  traps: List<u64> = [],
  heap_top: u64 = 0x5581_f2a0_0010,
  // What has happened, and hasn't been given to the checker yet.
  cues: List<Cue> = [],
  mistakes: Int = 0,
}

fn Show.new(winches: Int) -> Show {
  var show = Show { rng: random.new(1) }
  for _ in 0..200 { show.traps.push(show.allocate(48)) }
  while show.seats.size <= winches {
    is_large = show.controllers.size < max(2, winches / 5_000)
    size = if is_large { 200 + show.rng.below(min(400, 1 + winches / 10)) } else { 8 }
    first_seat = show.seats.size
    end_seat = min(first_seat + size, winches + 1)
    owner = u32(show.controllers.size)
    show.controllers.push(Controller { address: show.allocate(208), first_seat, end_seat })
    for _ in first_seat..end_seat { show.seats.push(Seat { winch: show.allocate(96), owner }) }
  }

  for controller in copy show.controllers { show.rig(controller) }
  show
}

// One time in four, something else was allocated in between.
fn Show.allocate(edit self, size: u64) -> u64 {
  if @rng.below(4) == 0 { @heap_top += u64(16 * @rng.below(32)) }
  @heap_top += size
  @heap_top - size
}

fn Show.call(edit self, kind: Kind, address: u64, other: u64? = none) {
  @cues.push(:call(kind, address, other))
}

// The shares allow for a handover being two events, and the end of a scene about ten.
fn Show.step(edit self) {
  match @rng.below(9_100) {
    0..6_000 => @call(:move, @seats[@pick_seat(false)].winch)
    6_000..7_500 => @switch_brake(@pick_seat(true))
    7_500..8_500 => @call(:tick, @pick_controller().address)
    8_500..9_000 => @hand_over(@pick_seat(true))
    9_000..9_040 => @end_scene(none)
    9_040..9_090 => @use_trap(false)
    else => @make_mistake()
  }
}

fn Show.pick_seat(edit self, may_be_braked: Bool) -> Int {
  loop {
    seat = @rng.below(@seats.size)
    if seat != @empty_seat and (may_be_braked or not @seats[seat].is_braked) { return seat }
  }
}

fn Show.pick_controller(edit self) -> Controller { @controllers[@rng.below(@controllers.size)] }

fn Show.owner(self, seat: Int) -> u64 { @controllers[@seats[seat].owner].address }

fn Show.switch_brake(edit self, seat: Int) {
  @call(if @seats[seat].is_braked { :lift_brake } else { :set_brake }, @seats[seat].winch)
  @seats[seat].is_braked = not @seats[seat].is_braked
}

fn Show.hand_over(edit self, seat: Int) {
  @call(:detach, @owner(seat), @seats[seat].winch)
  @call(:attach, @owner(@empty_seat), @seats[seat].winch)
  @seats[@empty_seat] = Seat { ..@seats[seat], owner: @seats[@empty_seat].owner }
  @empty_seat = seat
}

// `too_late` is a move or a tick that comes after the release.
fn Show.end_scene(edit self, too_late: Kind?) {
  controller = @pick_controller()
  @call(:release, controller.address)
  if too_late == :tick { @call(:tick, controller.address) }
  @cues.push(:free(controller.address))
  for seat in controller.first_seat..controller.end_seat {
    if seat == @empty_seat { continue }
    if too_late == :tick { @mistakes += 1 }
    if too_late == :move and seat == controller.first_seat {
      @call(:move, @seats[seat].winch)
      @mistakes += 1 + Int(@seats[seat].is_braked)
    }

    @cues.push(:free(@seats[seat].winch))
  }

  @rig(controller)
}

fn Show.rig(edit self, controller: Controller) {
  for seat in controller.first_seat..controller.end_seat {
    @seats[seat].is_braked = false
    if seat != @empty_seat { @call(:attach, controller.address, @seats[seat].winch) }
  }
}

fn Show.use_trap(edit self, has_move: Bool) {
  trap = @traps[@rng.below(@traps.size)]
  @call(:open, trap)
  if has_move { @call(:move, @seats[@pick_seat(false)].winch) }
  @mistakes += Int(has_move)
  @call(:close, trap)
}

// Breaks one of the rules, other than `closed` and `only_owner_detaches`.
fn Show.make_mistake(edit self) {
  seat = @pick_seat(false)
  match @rng.below(5) {
    0 => @end_scene(:move)
    1 => @end_scene(:tick)
    2 => @use_trap(true)
    3 => {
      @call(:attach, @owner(seat), @seats[seat].winch)
      @mistakes += 1
    }
    else => {
      @switch_brake(seat)
      @call(:move, @seats[seat].winch)
      @mistakes += 1
    }
  }
}

data Mismatch { mistakes: Int, violations: Int }

fn play(winches: Int, event_count: Int) {
  var show = Show(winches), checker = Checker("{stage_rules}\n{more_rules}")
  events = Kind.all.map(kind => checker.event(kind.name))
  var violations = 0, elapsed = 0s, next_review = 1_000
  while checker.event_count < event_count {
    // The show is simulated a stretch at a time, so that its own work can be left out of the time.
    while show.cues.size < 1_000 { show.step() }

    start = Clock.monotonic()
    for cue in show.cues {
      match cue {
        :call(kind, address, other) => checker.observe(events[Int(kind)], address, other)
        :free(address) => checker.free(address)
      }

      if checker.event_count == next_review {
        violations += checker.take_violations().size
        next_review += 1_000
      }
    }

    elapsed += Clock.monotonic() - start
    show.cues.clear()
  }

  violations += checker.take_violations().size
  if violations != show.mistakes { fail Mismatch { mistakes: show.mistakes, violations } }

  each_event = elapsed.float_seconds() * 1e9 / F64(checker.event_count)
  Console.print("{winches} winches: {violations} violations, {checker.usage().monitors} monitors")
  Log.line("{checker.event_count} events, {each_event.to_fixed(1)} ns each")
}

data BadArguments {}

fn main() {
  match Env.args().map(word => word.to_int() else 0) {
    [] => for winches in [1_000, 500_000] { play(winches, 20_000_000) }
    [winches, millions] if winches >= 100 and millions > 0 => play(winches, millions * 1_000_000)
    else => fail BadArguments {}
  }
}
