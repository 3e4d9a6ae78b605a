// Which of an object's flags a monitor needs, so that no event that it reacts to passes it by.
//
// The claims show that a move sets the flags for its new state, and that while those stay set, they
// let through every event that would do something there.

import ./layout { Flags, Layout, has_all, living, trigger }
import ./machine { Machine, State, start }
import ./rules { Side }

pub type Wakeups {
  // Each input's flag. An input that has none, which is 0, passes every test of flags.
  flags: List<Flags>,
  by_state: List<[Flags; 2]>,
}

pub spec fn Wakeups.flag_of(self, input: Int) -> Flags { @flags.get(input) else 0 }

pub spec fn Wakeups.needed_in(self, state: State, side: Side) -> Flags {
  if state < @by_state.size { @by_state[state][side] } else { 0 }
}

// Each state asks for the flag of every input about one object that it reacts to.
pub spec fn Wakeups.cover(self, machine: Machine) -> Bool {
  opaque
  every state: State {
    every side: Side {
      is_enough(@needed_in(state, side), machine, @flags, state, side)
    }
  }
}

// So a fresh monitor needs no flags.
pub spec fn Wakeups.never_skip_openers(self, machine: Machine) -> Bool {
  every input in 0..machine.inputs.size {
    @flag_of(input) == 0 or not machine.reacts_to(start, input)
  }
}

spec fn is_enough(
  needed: Flags,
  machine: Machine,
  flags: [Flags],
  state: State,
  side: Side,
) -> Bool {
  every input in 0..min(flags.size, machine.inputs.size) {
    if machine.inputs[input].pattern.is_only_about(side) and machine.reacts_to(state, input) {
      has_all(needed, flags[input])
    }
  }
}

pub fn Wakeups.new(machine: Machine, take flags: List<Flags>) -> Wakeups {
  claim result.cover(machine)
  claim every input, flag in flags { result.flag_of(input) == flag }

  var by_state = List<[Flags; 2]>()
  for state in start..u32(machine.state_count) {
    invariant by_state.size == state
    invariant every done: State {
      every side: Side {
        done >= state or is_enough(by_state[done][side], machine, flags, done, side)
      }
    }

    by_state.push([needed_by(machine, flags, state, 0), needed_by(machine, flags, state, 1)])
  }

  Wakeups { flags, by_state }
}

// An event about two objects is never skipped. Nor is one that the first state reacts to, since a
// new object has no flags.
pub fn can_skip(machine: Machine, input: Size) -> Bool {
  not machine.pattern(input).has_two_objects() and not machine.reacts(start, input)
}

// Takes a flag for each input that can be skipped.
pub fn take_flags(machine: Machine, edit layout: Layout) -> List<Flags> {
  claim result.size == machine.inputs.size
  claim every input, flag in result { flag == 0 or not machine.reacts_to(start, input) }

  var flags = List<Flags>()
  for input in 0..machine.inputs.size {
    flags.push(if can_skip(machine, input) { layout.flag() } else { 0 })
  }

  flags
}

pub inline fn Wakeups.flag(self, input: Size) -> Flags {
  claim result == @flag_of(input)

  @flags[input]
}

pub inline fn Wakeups.needed(self, state: State, side: Side) -> Flags {
  claim result == @needed_in(state, side)

  @by_state[state][side]
}

fn needed_by(machine: Machine, flags: [Flags], state: State, side: Side) -> Flags {
  claim is_enough(result, machine, flags, state, side)

  var needed: Flags = 0
  for input, flag in flags {
    if machine.pattern(input).is_only_about(side) and machine.reacts(state, input) {
      needed |= flag
    }
  }

  needed
}

// The reason that an event may be skipped: if a living object has the flags that a state needs, an
// event that finds none of its triggers there would have done nothing in that state.
pub proof fn skipping_is_safe(
  machine: Machine,
  wakeups: Wakeups,
  state: State,
  side: Side,
  input: Size,
  flags: Flags,
) {
  require wakeups.cover(machine), input < machine.inputs.size
  require machine.inputs[input].pattern.is_only_about(side)
  require flags & living != 0, has_all(flags, wakeups.needed_in(state, side))
  claim if flags & trigger(wakeups.flag_of(input)) == 0 { not machine.reacts_to(state, input) }
}
