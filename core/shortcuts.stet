// Lets an event make its commonest move without reading the rule's tables, or any link.

import ./machine { Machine, Move, State, both_living, start }
import ./memory { Memory }
import ./monitors {
  EventNumber, Monitor, code_of, dropped, fresh, is_linked, is_packed, number_limit, packed,
}
import ./trails { Trails }

// An input's commonest move, worked out in advance. That's a first step outward, or else the way
// back from one. `far_end` is the state that isn't the first, and `code` is 0 for the way back.
pub type Shortcut { pub readonly far_end: State, from: u16, code: u16 }

// No monitor's lowest byte is this one's `from`.
const no_shortcut = Shortcut { far_end: start, from: 0x100, code: 0 }

// Wherever it applies, a shortcut makes the move that the tables give, and that's no violation.
pub spec fn Shortcut.follows(self, machine: Machine, input: Int) -> Bool {
  if @from > 0xff { return @code == 0 and @far_end == start }
  if @far_end == start or @far_end >= dropped { return false }
  if @code == 0 {
    @from == @far_end
      and not machine.fails_in(start)
      and machine.move_of(@far_end, input) == Move { to: start, is_violation: false }
  } else {
    @from == start
      and machine.move_of(start, input) == Move { to: @far_end, is_violation: false }
      and not machine.is_safe(@far_end, both_living)
      and @code == input * 256 + @far_end
  }
}

// The monitor that a shortcut leaves.
pub spec fn Shortcut.word(self, number: EventNumber) -> Monitor {
  opaque
  if @code == 0 or number >= number_limit { fresh } else { u64(number * 0x1_0000 + @code) }
}

// A shortcut skips no violation, wakes no dropped monitor, and leaves the word that it should.
pub proof fn shortcuts_are_safe<M: Memory>(
  shortcut: Shortcut,
  machine: Machine,
  input: Int,
  trails: Trails<M>,
  monitor: Monitor,
  number: EventNumber,
) {
  require shortcut.follows(machine, input), shortcut.applies(monitor, number)

  state = trails.state_of(monitor)
  move = machine.move_of(state, input)
  claim monitor != dropped and not is_linked(monitor) and not move.is_violation
  claim trails.is_in(shortcut.word(number), move.to)
  claim trails.recalls(shortcut.word(number), machine, move.to, number)
  claim if shortcut.is_outward() {
    state == start
      and move.to == shortcut.far_end
      and is_packed(shortcut.word(number), number, input, move.to)
  } else {
    state == shortcut.far_end and move.to == start
  }
}

pub fn Shortcut.new(machine: Machine, input: Size) -> Shortcut {
  claim result.follows(machine, input)

  move = machine.move(start, input)
  if move.to != start and not move.is_violation and machine.can_fail(move.to, both_living) {
    return Shortcut {
      far_end: move.to,
      from: 0,
      code: code_of(input, move.to) else return no_shortcut,
    }
  }

  // The way back would lose a round trip that a violation may have to list.
  if machine.has_fail_line(start) { return no_shortcut }

  home = Move { to: start, is_violation: false }
  for state in 1..min(machine.state_count, Int(dropped)) {
    if machine.move(u32(state), input) == home {
      return Shortcut { far_end: u32(state), from: u16(state), code: 0 }
    }
  }

  no_shortcut
}

pub inline fn Shortcut.applies(self, monitor: Monitor, number: EventNumber) -> Bool {
  monitor & 0xff == @from and number < number_limit
}

pub inline fn Shortcut.is_outward(self) -> Bool { @code != 0 }

pub inline fn Shortcut.result(self, number: EventNumber) -> Monitor {
  require number < number_limit
  claim result == @word(number)

  packed(number, @code) * u64(@is_outward())
}
