// A monitor is a state and a trail: the events that led there from the start, without round trips.
// No state is on a trail twice, so a trail is shorter than its rule's list of states, however long
// the run is.
//
// A violation lists the event that last changed the state, even if that closed a round trip. So a
// monitor that has just come back to a state with a `fail` line keeps all the steps that it had,
// and that one too. It lets go of the round trip when it next moves.
//
// Most monitors have taken one step at most, and fit in a word with their trail. A later step is
// kept in a link, which holds the monitor that took it. Copies of a monitor share their links, and
// go on sharing them while they take the same steps, so that their words can be compared.
//
// Each step has to know whether its state is on the trail already, and a rule that counts has long
// trails. So a trail is also a search tree. A link has a fork for each bit of its state, which
// leads to the latest earlier step whose state differs in that bit, and in none above it.

import ./machine { Machine, Move, State, both_living, start }
import ./memory { Draft, Memory }
import ./objects { Label }
import ./rows { Field, Id, Rows, no_row }

// Events are numbered from 1, so a monitor that has taken a step never looks like one that hasn't.
pub type EventNumber = Size where it > 0

// An event as one rule saw it. `ignored` is the object that the input's `_` stood for.
pub data Step { number: EventNumber, input: u32, ignored: Label? = none }

// From the high bits down, this is a first step's number, a byte for its input and a byte for the
// state, or else a link's id and two bytes for its kind.
pub type Monitor = u64

pub const fresh: Monitor = 0

// Takes the place of a monitor that can no longer fail, so that it doesn't start again.
pub const dropped: Monitor = 0xfe

// The kinds of linked monitor. Each has all the bits of the one before. The last step of a
// `returned` one closed a round trip, and that of a `resting` one did so in the first state.
const linked: u64 = 0xff
const returned: u64 = 0x1ff
const resting: u64 = 0x3ff

// Later events don't fit in a word.
pub const number_limit = 1 << 48

const number_field: Field = 0
const previous_field: Field = 8
const input_field: Field = 16
const state_field: Field = 20

// Counts the monitors and the links that point here.
const users_field: Field = 24

// The ignored object's first event is 0 if there isn't one.
const ignored_event_field: Field = 28
const ignored_address_field: Field = 36

// The forks come last. Each is the link after the step that it leads to, since that step may not
// have one, or else it's `no_row`.
const forks_field: Field = 44

type Bit = Int where 0 <= it < 32
type BitCount = Int where 0 <= it <= 32

pub type Trails<M: Memory> { links: Rows<M>, state_bits: BitCount }
  claim @links.width == forks_field + 4 * @state_bits

pub spec fn Trails.state_of(self, monitor: Monitor) -> State {
  opaque

  claim is_linked(monitor) or result == monitor & 0xff
  claim not is_idle(monitor) or result == start

  if not is_linked(monitor) { return u32(monitor & 0xff) }
  if is_resting(monitor) { start } else { @links.word(link_of(monitor), state_field) }
}

pub spec fn Trails.has_same_states(self, other: Trails<M>) -> Bool {
  every monitor: Monitor { @state_of(monitor) == other.state_of(monitor) }
}

// Whether a monitor hasn't been dropped, and is in this state.
pub spec fn Trails.is_in(self, monitor: Monitor, state: State) -> Bool {
  @state_of(monitor) == state and (monitor == fresh or has_steps(monitor))
}

// Whether a monitor has started, hasn't been dropped, and is in a state with an `at end` line.
pub spec fn Trails.fails_at_end(self, monitor: Monitor, machine: Machine) -> Bool {
  has_steps(monitor) and machine.fails_at_end(@state_of(monitor))
}

// The number of the last step that a monitor has kept.
pub spec fn Trails.last_of(self, monitor: Monitor) -> Int {
  opaque

  claim is_linked(monitor) or result == monitor >> 16

  if is_linked(monitor) { @links.long_word(link_of(monitor), number_field) } else { monitor >> 16 }
}

// Whether a monitor that this event has just moved keeps what it should. If it could report a
// violation, that's the event. If not, and it's in the first state, it's nothing.
pub spec fn Trails.recalls(
  self,
  monitor: Monitor,
  machine: Machine,
  to: State,
  number: Int,
) -> Bool {
  if machine.fails_in(to) { @last_of(monitor) == number } else { to != start or monitor == fresh }
}

// Whether a word reads back as a monitor that has taken just this step.
spec fn is_packed(monitor: Monitor, number: Int, input: Int, to: State) -> Bool {
  has_steps(monitor)
    and not is_linked(monitor)
    and monitor >> 16 == number
    and (monitor >> 8) & 0xff == input
    and monitor & 0xff == to
}

// No monitor may be given a higher state than this one.
pub fn Trails.new(last_state: State) -> Trails<M> {
  state_bits = last_state.bit_width()
  Trails { links: Rows(forks_field + 4 * state_bits), state_bits }
}

pub fn Trails.draft(self) -> Trails<Draft> {
  Trails { links: @links.draft(), state_bits: @state_bits }
}

pub fn Trails.restart(edit self) { @links = Rows(@links.width) }

pub fn Trails.link_count(self) -> Int { @links.count }

// Whether a monitor is in the first state. A monitor is always idle, active or dropped.
pub inline fn is_idle(monitor: Monitor) -> Bool { monitor == fresh or is_resting(monitor) }

// Whether a monitor is in a later state, and hasn't been dropped.
pub inline fn is_active(monitor: Monitor) -> Bool { has_steps(monitor) and not is_resting(monitor) }

// Whether a monitor is back in the first state, and has kept its round trip.
pub inline fn is_resting(monitor: Monitor) -> Bool { monitor & resting == resting }

// Whether a monitor is active or resting, and so is neither fresh nor dropped.
pub inline fn has_steps(monitor: Monitor) -> Bool { monitor > linked }

pub inline fn Trails.state(self, monitor: Monitor) -> State {
  claim result == @state_of(monitor)

  if not is_linked(monitor) { return u32(monitor & 0xff) }
  if is_resting(monitor) { start } else { @links.get32(link_of(monitor), state_field) }
}

// Whether the run's end would be a violation for this monitor.
pub inline fn Trails.is_unfinished(self, monitor: Monitor, machine: Machine) -> Bool {
  claim result == @fails_at_end(monitor, machine)

  has_steps(monitor) and machine.has_end_line(@state(monitor))
}

// Uses up a monitor, and returns what it becomes. `has_fail_line` is about the state `to`.
// `leader` is one that has just had the same event, and that this one may later be compared with.
pub inline fn Trails.advance(
  edit self,
  monitor: Monitor,
  to: State,
  step: Step,
  has_fail_line: Bool,
  leader: Monitor = fresh,
) -> Monitor {
  claim @is_in(result, to)
  claim if has_fail_line and to != (old self).state_of(monitor) { @last_of(result) == step.number }
  claim if not has_fail_line and to == start { result == fresh }
  claim if monitor == fresh and to != start and not is_linked(result) {
    is_packed(result, step.number, step.input, to) and step.ignored is none
  }

  if to == start and not has_fail_line {
    @release(monitor)
    return fresh
  }

  if monitor == fresh and first_step(to, step) is some(word) { return word }

  @advance_far(monitor, to, step, has_fail_line, leader)
}

// Returns a copy that can be advanced and released apart from the original.
pub inline fn Trails.share(edit self, monitor: Monitor) -> Monitor {
  claim result == monitor and @has_same_states(old self)

  @add_users(monitor, 1)
  monitor
}

pub inline fn Trails.release(edit self, monitor: Monitor) {
  claim @has_same_states(old self)

  var rest = monitor
  while is_linked(rest) {
    invariant every id: Id {
      @links.word(id, state_field) == (old @links).word(id, state_field)
    }

    link = link_of(rest)
    users = @links.get32(link, users_field) - 1
    @links.set32(link, users_field, users)
    if users > 0 { return }
    rest = @links.get64(link, previous_field)
    @links.remove(link)
  }
}

// Whether the same events led two monitors to the same state, leaving out every round trip. One has
// to have been the other's leader for each event that both have had.
pub inline fn Trails.agree(self, one: Monitor, other: Monitor) -> Bool {
  claim not result or @state_of(one) == @state_of(other) and (one == dropped) == (other == dropped)

  if not has_returned(one) and not has_returned(other) { return one == other }
  one != dropped
    and other != dropped
    and @state(one) == @state(other)
    and @trail(one) == @trail(other)
}

// Lists the steps that a monitor has kept, earliest first.
pub fn Trails.steps(self, monitor: Monitor) -> List<Step> {
  claim monitor == fresh or result.last()?.number == @last_of(monitor)

  var steps = List<Step>(), rest = monitor
  while rest != fresh {
    invariant if steps.is_empty() { rest == monitor } else { steps[0].number == @last_of(monitor) }

    steps.push(@last_step(rest))
    rest = @previous(rest)
  }

  steps.reverse()
  steps
}

// The number of a monitor's last step, or 0 if it's fresh.
pub fn Trails.last_number(self, monitor: Monitor) -> Int {
  if monitor == fresh { 0 } else { @last_step(monitor).number }
}

fn Trails.advance_far(
  edit self,
  monitor: Monitor,
  to: State,
  step: Step,
  has_fail_line: Bool,
  leader: Monitor,
) -> Monitor {
  claim @is_in(result, to)
  claim if has_fail_line and to != (old self).state_of(monitor) { @last_of(result) == step.number }
  claim monitor != fresh or to == start or is_linked(result) or first_step(to, step) == result

  if @state(monitor) == to and (monitor == fresh or has_steps(monitor)) { return monitor }

  trail = if has_returned(monitor) { @cut(monitor, @trail(monitor)) } else { monitor }
  if trail == fresh and first_step(to, step) is some(word) { return word }

  if @extends(leader, trail, to, step) {
    // The leader's link still uses the trail, so none of it goes.
    @add_users(trail, -1)
    @add_users(leader, 1)
    return leader
  }

  earlier = @back_to(trail, to)
  if earlier == fresh and to != start { return @add_link(trail, to, step, linked) }
  if not has_fail_line { return @cut(trail, earlier) }
  @add_link(trail, to, step, if to == start { resting } else { returned })
}

// Whether a monitor's last link is for this step from this trail.
inline fn Trails.extends(self, monitor: Monitor, trail: Monitor, to: State, step: Step) -> Bool {
  claim if result {
    is_linked(monitor) and @is_in(monitor, to) and @last_of(monitor) == step.number
  }

  has_steps(monitor)
    and is_linked(monitor)
    and @previous(monitor) == trail
    and @last_step(monitor) == step
    and @state(monitor) == to
}

inline fn Trails.add_users(edit self, monitor: Monitor, change: Int) {
  claim @has_same_states(old self)
  claim every other: Monitor { @last_of(other) == (old self).last_of(other) }

  if not is_linked(monitor) { return }
  link = link_of(monitor)
  @links.set32(link, users_field, u32(@links.get32(link, users_field) + change))
}

// Uses up a monitor, and returns this earlier part of it.
inline fn Trails.cut(edit self, monitor: Monitor, earlier: Monitor) -> Monitor {
  shortened = @share(earlier)
  @release(monitor)
  shortened
}

// A monitor without the round trip that it may have kept.
inline fn Trails.trail(self, monitor: Monitor) -> Monitor {
  if has_returned(monitor) { @back_to(@previous(monitor), @state(monitor)) } else { monitor }
}

// Returns the part of a trail that led to this state, or `fresh` if it doesn't pass through it.
inline fn Trails.back_to(self, trail: Monitor, state: State) -> Monitor {
  claim result == fresh or @is_in(result, state)

  // Each fork puts at least one more bit right, however long the trail is.
  var earlier = trail
  for _ in 0..=@state_bits {
    if not has_steps(earlier) { break }
    differences = @state(earlier) ^ state
    if differences == 0 { return earlier }
    earlier = @before(@fork(earlier, differences.bit_width() - 1))
  }

  fresh
}

// Uses up `previous`.
inline fn Trails.add_link(
  edit self,
  previous: Monitor,
  to: State,
  step: Step,
  kind: u64,
) -> Monitor {
  proved require kind == linked or kind == returned or kind == resting and to == start
  claim is_linked(result) and @is_in(result, to) and @last_of(result) == step.number

  link = @links.add()
  @links.set64(link, number_field, u64(step.number))
  @links.set64(link, previous_field, previous)
  @links.set32(link, input_field, step.input)
  @links.set32(link, state_field, to)
  @links.set32(link, users_field, 1)
  @links.set64(link, ignored_event_field, u64(step.ignored?.first_event else 0))
  @links.set64(link, ignored_address_field, step.ignored?.address else 0)
  @set_forks(link, to)
  (u64(link) << 16) | kind
}

inline fn Trails.set_forks(edit self, link: Id, state: State) {
  claim @links.differs_only_at(old @links, link, forks_field, 4 * @state_bits)

  // `nearest` is the latest step whose state is the same in the bits that are done.
  var after = link, nearest = @before(link)
  var differences = @state(nearest) ^ state
  for bit in reverse 0..@state_bits {
    var fork = @fork(nearest, bit)
    if (differences >> bit) & 1 == 1 {
      swap(edit fork, edit after)
      nearest = @before(after)
      differences = @state(nearest) ^ state
    }

    @links.set32(link, forks_field + 4 * bit, fork)
  }
}

inline fn Trails.fork(self, monitor: Monitor, bit: Bit) -> Id {
  if is_linked(monitor) { @links.get32(link_of(monitor), forks_field + 4 * bit) } else { no_row }
}

// The monitor that took a link's step. For `no_row` that's `fresh`.
inline fn Trails.before(self, link: Id) -> Monitor { @links.get64(link, previous_field) }

inline fn Trails.previous(self, monitor: Monitor) -> Monitor {
  if is_linked(monitor) { @before(link_of(monitor)) } else { fresh }
}

fn Trails.last_step(self, monitor: Monitor) -> Step {
  claim result.number == @last_of(monitor)
  claim if has_steps(monitor) and not is_linked(monitor) {
    is_packed(monitor, result.number, result.input, @state_of(monitor))
  }

  if not is_linked(monitor) {
    return Step { number: event_number(monitor >> 16), input: u32((monitor >> 8) & 0xff) }
  }

  link = link_of(monitor)
  first_event = @links.get64(link, ignored_event_field)
  address = @links.get64(link, ignored_address_field)
  Step {
    number: event_number(@links.get64(link, number_field)),
    input: @links.get32(link, input_field),
    ignored: if first_event == 0 {
      none
    } else {
      Label { address, first_event: event_number(first_event) }
    },
  }
}

// An input's commonest move, worked out in advance. That's a first step outward, or else the way
// back from one. `far_end` is the state that isn't the first, and `code` is 0 for the way back.
pub type Shortcut { pub readonly far_end: State, from: u16, code: u16 }

// No monitor's lowest byte is this one's `from`.
const no_shortcut = Shortcut { far_end: start, from: 0x100, code: 0 }

// Wherever it applies, a shortcut makes the move that the tables give, and that's no violation.
pub spec fn Shortcut.follows(self, machine: Machine, input: Int) -> Bool {
  if @from > 0xff { return @code == 0 and @far_end == start }
  if @far_end == start or @far_end >= dropped { return false }
  if @code == 0 {
    @from == @far_end
      and not machine.fails_in(start)
      and machine.move_of(@far_end, input) == Move { to: start, is_violation: false }
  } else {
    @from == start
      and machine.move_of(start, input) == Move { to: @far_end, is_violation: false }
      and not machine.is_safe(@far_end, both_living)
      and @code == input * 256 + @far_end
  }
}

// The monitor that a shortcut leaves.
pub spec fn Shortcut.word(self, number: EventNumber) -> Monitor {
  opaque
  if @code == 0 or number >= number_limit { fresh } else { u64(number * 0x1_0000 + @code) }
}

// A shortcut skips no violation, wakes no dropped monitor, and leaves the word that it should.
pub proof fn shortcuts_are_safe<M: Memory>(
  shortcut: Shortcut,
  machine: Machine,
  input: Int,
  trails: Trails<M>,
  monitor: Monitor,
  number: EventNumber,
) {
  require shortcut.follows(machine, input), shortcut.applies(monitor, number)

  state = trails.state_of(monitor)
  move = machine.move_of(state, input)
  claim monitor != dropped and not is_linked(monitor) and not move.is_violation
  claim trails.is_in(shortcut.word(number), move.to)
  claim trails.recalls(shortcut.word(number), machine, move.to, number)
  claim if shortcut.is_outward() {
    state == start
      and move.to == shortcut.far_end
      and is_packed(shortcut.word(number), number, input, move.to)
  } else {
    state == shortcut.far_end and move.to == start
  }
}

pub fn Shortcut.new(machine: Machine, input: Size) -> Shortcut {
  claim result.follows(machine, input)

  move = machine.move(start, input)
  if move.to != start and not move.is_violation and machine.can_fail(move.to, both_living) {
    return Shortcut {
      far_end: move.to,
      from: 0,
      code: code_of(input, move.to) else return no_shortcut,
    }
  }

  // The way back would lose a round trip that a violation may have to list.
  if machine.has_fail_line(start) { return no_shortcut }

  home = Move { to: start, is_violation: false }
  for state in 1..min(machine.state_count, Int(dropped)) {
    if machine.move(u32(state), input) == home {
      return Shortcut { far_end: u32(state), from: u16(state), code: 0 }
    }
  }

  no_shortcut
}

pub inline fn Shortcut.applies(self, monitor: Monitor, number: EventNumber) -> Bool {
  monitor & 0xff == @from and number < number_limit
}

pub inline fn Shortcut.is_outward(self) -> Bool { @code != 0 }

pub inline fn Shortcut.result(self, number: EventNumber) -> Monitor {
  require number < number_limit
  claim result == @word(number)

  packed(number, @code) * u64(@is_outward())
}

// The monitor that has taken just this step, if it fits in a word.
inline fn first_step(to: State, step: Step) -> Monitor? {
  if to == start or step.number >= number_limit or step.ignored is not none { return none }
  packed(step.number, try code_of(step.input, to))
}

inline fn packed(number: EventNumber, code: u16) -> Monitor {
  require number < number_limit
  claim result >> 16 == number and result & 0xffff == code

  (u64(number) << 16) | code
}

// The low two bytes of a monitor that has taken one step, if they have room for it.
inline fn code_of(input: Size, to: State) -> u16? {
  if input <= 0xff and to < dropped { u16((input << 8) | to) } else { none }
}

inline fn event_number(word: u64) -> EventNumber {
  EventNumber.of(word) else panic("a trail holds the numbers of real events")
}

inline fn is_linked(monitor: Monitor) -> Bool { monitor & 0xff == linked }

inline fn has_returned(monitor: Monitor) -> Bool { monitor & returned == returned }

inline fn link_of(monitor: Monitor) -> Id { u32.wrap(monitor >> 16) }
