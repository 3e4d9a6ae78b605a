// A monitor is a state and the steps that led there, as one word. Most monitors have taken one step
// at most, and the word holds all of that. Otherwise it leads to a link, which trails.stet keeps.
//
// A monitor is idle in the first state, active in any other, or else dropped. An idle one is fresh,
// or else resting if it has kept a round trip.

import ./machine { State, start }
import ./objects { Label }
import ./rows { Id }

// Events are numbered from 1, so a monitor that has taken a step never looks like one that hasn't.
pub type EventNumber = Size where it > 0

// An event as one rule saw it. `ignored` is the object that the input's `_` stood for.
pub data Step { number: EventNumber, input: u32, ignored: Label? = none }

// From the high bits down, this is a first step's number, a byte for its input and a byte for the
// state, or else a link's id and two bytes for its kind.
pub type Monitor = u64

pub const fresh: Monitor = 0

// Takes the place of a monitor that can no longer fail, so that it doesn't start again.
pub const dropped: Monitor = 0xfe

// The kinds of linked monitor. Each has all the bits of the one before. The last step of a
// `returned` one closed a round trip, and that of a `resting` one did so in the first state.
pub const linked: u64 = 0xff
pub const returned: u64 = 0x1ff
pub const resting: u64 = 0x3ff

// Later events don't fit in a word.
pub const number_limit = 1 << 48

// Whether a word reads back as a monitor that has taken just this step.
pub spec fn is_packed(monitor: Monitor, number: Int, input: Int, to: State) -> Bool {
  has_steps(monitor)
    and not is_linked(monitor)
    and monitor >> 16 == number
    and (monitor >> 8) & 0xff == input
    and monitor & 0xff == to
}

// Whether a monitor is in the first state.
pub inline fn is_idle(monitor: Monitor) -> Bool { monitor == fresh or is_resting(monitor) }

// Whether a monitor is in a later state, and hasn't been dropped.
pub inline fn is_active(monitor: Monitor) -> Bool { has_steps(monitor) and not is_resting(monitor) }

// Whether a monitor is back in the first state, and has kept its round trip.
pub inline fn is_resting(monitor: Monitor) -> Bool { monitor & resting == resting }

// Whether a monitor is active or resting, and so is neither fresh nor dropped.
pub inline fn has_steps(monitor: Monitor) -> Bool { monitor > linked }

// The monitor that has taken just this step, if it fits in a word.
pub inline fn first_step(to: State, step: Step) -> Monitor? {
  if to == start or step.number >= number_limit or step.ignored is not none { return none }
  packed(step.number, try code_of(step.input, to))
}

pub inline fn packed(number: EventNumber, code: u16) -> Monitor {
  require number < number_limit
  claim result >> 16 == number and result & 0xffff == code

  (u64(number) << 16) | code
}

// The low two bytes of a monitor that has taken one step, if they have room for it.
pub inline fn code_of(input: Size, to: State) -> u16? {
  if input <= 0xff and to < dropped { u16((input << 8) | to) } else { none }
}

// These two are for a monitor that isn't linked.
pub inline fn packed_state(monitor: Monitor) -> State { u32(monitor & 0xff) }

pub inline fn packed_step(monitor: Monitor) -> Step {
  Step { number: event_number(monitor >> 16), input: u32((monitor >> 8) & 0xff) }
}

pub inline fn event_number(word: u64) -> EventNumber {
  EventNumber.of(word) else panic("a trail holds the numbers of real events")
}

pub inline fn linked_to(link: Id, kind: u64) -> Monitor { (u64(link) << 16) | kind }

pub inline fn is_linked(monitor: Monitor) -> Bool { monitor & 0xff == linked }

pub inline fn has_returned(monitor: Monitor) -> Bool { monitor & returned == returned }

pub inline fn link_of(monitor: Monitor) -> Id { u32.wrap(monitor >> 16) }
