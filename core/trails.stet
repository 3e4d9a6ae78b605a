// A monitor is a state and a trail: the events that led there from the start, without round trips.
// No state is on a trail twice, so a trail is shorter than its rule's list of states, however long
// the run is.
//
// A violation lists the event that last changed the state, even if that closed a round trip. So a
// monitor that has just come back to a state with a `fail` line keeps all the steps that it had,
// and that one too. It lets go of the round trip when it next moves.
//
// A step that doesn't fit in a monitor's word (monitors.stet) is kept in a link, which holds the
// monitor that took it. Copies of a monitor share their links, and go on sharing them while they
// take the same steps, so that their words can be compared.
//
// The claims are about one step: it leads to the state that was asked for, and in a new state with
// a `fail` line it's the last one kept. They leave out the rest of the trail, and that a monitor's
// word and links are left alone between its steps.

part forks

import ./machine { Machine, State, start }
import ./memory { Draft, Memory }
import ./monitors {
  EventNumber, Monitor, Step, dropped, event_number, first_step, fresh, has_returned, has_steps,
  is_idle, is_linked, is_packed, is_resting, link_of, linked, linked_to, packed_state, packed_step,
  resting, returned,
}
import ./objects { Label }
import ./rows { Field, Id, Rows, no_row }

const number_field: Field = 0
const origin_field: Field = 8
const input_field: Field = 16
const state_field: Field = 20

// Counts the monitors and the links that point here.
const users_field: Field = 24

// The ignored object's first event is 0 if there isn't one.
const ignored_event_field: Field = 28
const ignored_address_field: Field = 36

// The forks come last, with four bytes for each bit of a state.
const forks_field: Field = 44

type BitCount = Int where 0 <= it <= 32

pub type Trails<M: Memory> { links: Rows<M>, state_bits: BitCount }
  claim @links.width == forks_field + 4 * @state_bits

pub spec fn Trails.state_of(self, monitor: Monitor) -> State {
  opaque

  claim is_linked(monitor) or result == monitor & 0xff
  claim not is_idle(monitor) or result == start

  if not is_linked(monitor) { return u32(monitor & 0xff) }
  if is_resting(monitor) { start } else { @links.word(link_of(monitor), state_field) }
}

pub spec fn Trails.has_same_states(self, other: Trails<M>) -> Bool {
  every monitor: Monitor { @state_of(monitor) == other.state_of(monitor) }
}

// Whether a monitor hasn't been dropped, and is in this state.
pub spec fn Trails.is_in(self, monitor: Monitor, state: State) -> Bool {
  @state_of(monitor) == state and (monitor == fresh or has_steps(monitor))
}

// Whether a monitor has started, hasn't been dropped, and is in a state with an `at end` line.
pub spec fn Trails.fails_at_end(self, monitor: Monitor, machine: Machine) -> Bool {
  has_steps(monitor) and machine.fails_at_end(@state_of(monitor))
}

// The number of the last step that a monitor has kept.
pub spec fn Trails.last_of(self, monitor: Monitor) -> Int {
  opaque

  claim is_linked(monitor) or result == monitor >> 16

  if is_linked(monitor) { @links.long_word(link_of(monitor), number_field) } else { monitor >> 16 }
}

// Whether a monitor that this event has just moved keeps what it should. If it could report a
// violation, that's the event. If not, and it's in the first state, it's nothing.
pub spec fn Trails.recalls(
  self,
  monitor: Monitor,
  machine: Machine,
  to: State,
  number: Int,
) -> Bool {
  if machine.fails_in(to) { @last_of(monitor) == number } else { to != start or monitor == fresh }
}

// No monitor may be given a higher state than this one.
pub fn Trails.new(last_state: State) -> Trails<M> {
  state_bits = last_state.bit_width()
  Trails { links: Rows(forks_field + 4 * state_bits), state_bits }
}

pub fn Trails.draft(self) -> Trails<Draft> {
  Trails { links: @links.draft(), state_bits: @state_bits }
}

pub fn Trails.restart(edit self) { @links = Rows(@links.width) }

pub fn Trails.link_count(self) -> Int { @links.count }

pub inline fn Trails.state(self, monitor: Monitor) -> State {
  claim result == @state_of(monitor)

  if not is_linked(monitor) { return packed_state(monitor) }
  if is_resting(monitor) { start } else { @links.get32(link_of(monitor), state_field) }
}

// Whether the run's end would be a violation for this monitor.
pub inline fn Trails.is_unfinished(self, monitor: Monitor, machine: Machine) -> Bool {
  claim result == @fails_at_end(monitor, machine)

  has_steps(monitor) and machine.has_end_line(@state(monitor))
}

// Uses up a monitor, and returns what it becomes. `has_fail_line` is about the state `to`.
// `leader` is one that has just had the same event, and that this one may later be compared with.
pub inline fn Trails.advance(
  edit self,
  monitor: Monitor,
  to: State,
  step: Step,
  has_fail_line: Bool,
  leader: Monitor = fresh,
) -> Monitor {
  claim @is_in(result, to)
  claim if has_fail_line and to != (old self).state_of(monitor) { @last_of(result) == step.number }
  claim if not has_fail_line and to == start { result == fresh }
  claim if monitor == fresh and to != start and not is_linked(result) {
    is_packed(result, step.number, step.input, to) and step.ignored is none
  }

  if to == start and not has_fail_line {
    @release(monitor)
    return fresh
  }

  if monitor == fresh and first_step(to, step) is some(word) { return word }

  @advance_by_links(monitor, to, step, has_fail_line, leader)
}

// Returns a copy that can be advanced and released apart from the original.
pub inline fn Trails.share(edit self, monitor: Monitor) -> Monitor {
  claim result == monitor and @has_same_states(old self)

  @add_users(monitor, 1)
  monitor
}

pub inline fn Trails.release(edit self, monitor: Monitor) {
  claim @has_same_states(old self)

  var rest = monitor
  while is_linked(rest) {
    invariant every id: Id {
      @links.word(id, state_field) == (old @links).word(id, state_field)
    }

    link = link_of(rest)
    users = @links.get32(link, users_field) - 1
    @links.set32(link, users_field, users)
    if users > 0 { return }
    rest = @links.get64(link, origin_field)
    @links.remove(link)
  }
}

// Whether the same events led two monitors to the same state, leaving out every round trip. One has
// to have been the other's leader for each event that both have had.
pub inline fn Trails.agree(self, one: Monitor, other: Monitor) -> Bool {
  claim not result or @state_of(one) == @state_of(other) and (one == dropped) == (other == dropped)

  if not has_returned(one) and not has_returned(other) { return one == other }
  one != dropped
    and other != dropped
    and @state(one) == @state(other)
    and @trail(one) == @trail(other)
}

// Lists the steps that a monitor has kept, earliest first.
pub fn Trails.steps(self, monitor: Monitor) -> List<Step> {
  claim monitor == fresh or result.last()?.number == @last_of(monitor)

  var steps = List<Step>(), rest = monitor
  while rest != fresh {
    invariant if steps.is_empty() { rest == monitor } else { steps[0].number == @last_of(monitor) }

    steps.push(@last_step(rest))
    rest = @without_last_step(rest)
  }

  steps.reverse()
  steps
}

// The number of a monitor's last step, or 0 if it's fresh.
pub fn Trails.last_number(self, monitor: Monitor) -> Int {
  if monitor == fresh { 0 } else { @last_step(monitor).number }
}

// The rest of `advance`, for a step that can't be taken within the monitor's own word.
fn Trails.advance_by_links(
  edit self,
  monitor: Monitor,
  to: State,
  step: Step,
  has_fail_line: Bool,
  leader: Monitor,
) -> Monitor {
  claim @is_in(result, to)
  claim if has_fail_line and to != (old self).state_of(monitor) { @last_of(result) == step.number }
  claim monitor != fresh or to == start or is_linked(result) or first_step(to, step) == result

  if @state(monitor) == to and (monitor == fresh or has_steps(monitor)) { return monitor }

  trail = if has_returned(monitor) { @cut(monitor, @trail(monitor)) } else { monitor }
  if trail == fresh and first_step(to, step) is some(word) { return word }

  if @extends(leader, trail, to, step) {
    // The leader's link still uses the trail, so none of it goes.
    @add_users(trail, -1)
    @add_users(leader, 1)
    return leader
  }

  earlier = @back_to(trail, to)
  if earlier == fresh and to != start { return @add_link(trail, to, step, linked) }
  if not has_fail_line { return @cut(trail, earlier) }
  @add_link(trail, to, step, if to == start { resting } else { returned })
}

// Whether a monitor's last link is for this step from this trail.
inline fn Trails.extends(self, monitor: Monitor, trail: Monitor, to: State, step: Step) -> Bool {
  claim if result {
    is_linked(monitor) and @is_in(monitor, to) and @last_of(monitor) == step.number
  }

  has_steps(monitor)
    and is_linked(monitor)
    and @without_last_step(monitor) == trail
    and @last_step(monitor) == step
    and @state(monitor) == to
}

inline fn Trails.add_users(edit self, monitor: Monitor, change: Int) {
  claim @has_same_states(old self)
  claim every other: Monitor { @last_of(other) == (old self).last_of(other) }

  if not is_linked(monitor) { return }
  link = link_of(monitor)
  @links.set32(link, users_field, u32(@links.get32(link, users_field) + change))
}

// Uses up a monitor, and returns this earlier part of it.
inline fn Trails.cut(edit self, monitor: Monitor, earlier: Monitor) -> Monitor {
  shortened = @share(earlier)
  @release(monitor)
  shortened
}

// A monitor without the round trip that it may have kept.
inline fn Trails.trail(self, monitor: Monitor) -> Monitor {
  if has_returned(monitor) {
    @back_to(@without_last_step(monitor), @state(monitor))
  } else {
    monitor
  }
}

// Uses up `origin`.
inline fn Trails.add_link(edit self, origin: Monitor, to: State, step: Step, kind: u64) -> Monitor {
  proved require kind == linked or kind == returned or kind == resting and to == start
  claim is_linked(result) and @is_in(result, to) and @last_of(result) == step.number

  link = @links.add()
  @links.set64(link, number_field, u64(step.number))
  @links.set64(link, origin_field, origin)
  @links.set32(link, input_field, step.input)
  @links.set32(link, state_field, to)
  @links.set32(link, users_field, 1)
  @links.set64(link, ignored_event_field, u64(step.ignored?.first_event else 0))
  @links.set64(link, ignored_address_field, step.ignored?.address else 0)
  @set_forks(link, to)
  linked_to(link, kind)
}

// The monitor that took a link's step. For `no_row` that's `fresh`.
inline fn Trails.origin(self, link: Id) -> Monitor { @links.get64(link, origin_field) }

inline fn Trails.without_last_step(self, monitor: Monitor) -> Monitor {
  if is_linked(monitor) { @origin(link_of(monitor)) } else { fresh }
}

fn Trails.last_step(self, monitor: Monitor) -> Step {
  claim result.number == @last_of(monitor)
  claim if has_steps(monitor) and not is_linked(monitor) {
    is_packed(monitor, result.number, result.input, @state_of(monitor))
  }

  if not is_linked(monitor) { return packed_step(monitor) }

  link = link_of(monitor)
  first_event = @links.get64(link, ignored_event_field)
  address = @links.get64(link, ignored_address_field)
  Step {
    number: event_number(@links.get64(link, number_field)),
    input: @links.get32(link, input_field),
    ignored: if first_event == 0 {
      none
    } else {
      Label { address, first_event: event_number(first_event) }
    },
  }
}
