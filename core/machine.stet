// A rule as lookup tables: what each event does in each state, and which states can still lead to
// a violation.
//
// The claims about monitors, here and elsewhere, take these tables for the rule, and none says that
// the moves match its text. `dropping_is_safe` shows that a state which the tables let go can't
// fail. Tables that never let one go would pass it too.

import ./rules { Pattern, Rule, Side }

pub type State = u32

pub const start: State = 0

pub data Move { to: State, is_violation: Bool }

// One of the rule's patterns, with its move for each state.
pub data Input { pattern: Pattern, moves: List<Move> }

// Which of a monitor's objects haven't been freed, and so can still appear in events.
pub data Living { first: Bool, second: Bool }

pub const both_living = Living { first: true, second: true }

pub type Machine {
  pub readonly name: Text,
  pub readonly parameters: List<Text>,
  pub readonly state_count: Size,
  pub readonly inputs: List<Input>,
  // For each `Living.index`, whether each state can lead to a violation.
  at_risk: [List<Bool>; 4],
  // Whether each state has a `fail` line of any kind, and whether it has an `at end` line.
  fail_lines: List<Bool>,
  end_lines: List<Bool>,
  pub readonly sees_end: Bool,
} where parameters.size <= 2 and state_count < 1 << 32 and inputs.size < 1 << 32
  claim is_complete(@inputs, @state_count)
  claim every living: Living { @at_risk[living.index()].size == @state_count }
  claim every living: Living {
    has_no_escape(
      @inputs,
      living,
      @at_risk[living.index()],
      @at_risk[living.without(0).index()],
      @at_risk[living.without(1).index()],
    )
  }
  claim @fail_lines.size == @state_count and @end_lines.size == @state_count
  claim every state, has_line in @fail_lines {
    has_line == (@end_lines[state] or has_violation(@inputs, state))
  }
  claim every living: Living { includes(@at_risk[living.index()], @end_lines) }
  claim @sees_end or not @end_lines.has(true)

pub fn Machine.new(rule: Rule) -> Machine {
  state_count = rule.states.size
  inputs = inputs_of(rule)
  end_lines = List.filled_by(state_count, state => rule.end_lines.any(end => end.state == state))

  // A free leads from one table to an earlier one. No object is freed twice, so `unused` isn't
  // read.
  unused = List.filled(state_count, false)
  neither =
    states_at_risk(inputs, end_lines, Living { first: false, second: false }, unused, unused)
  only_first = states_at_risk(inputs, end_lines, both_living.without(1), neither, unused)
  only_second = states_at_risk(inputs, end_lines, both_living.without(0), unused, neither)
  both = states_at_risk(inputs, end_lines, both_living, only_second, only_first)
  at_risk = [neither, only_first, only_second, both]

  fail_lines = List.filled_by(state_count, state => {
    end_lines[state] or inputs.any(input => input.moves[state].is_violation)
  })

  Machine {
    name: rule.name,
    parameters: rule.parameters,
    state_count,
    inputs,
    at_risk,
    fail_lines,
    end_lines,
    sees_end: end_lines.has(true),
  }
}

// These three are `move`, `reacts` and `can_fail` for claims, so they answer for any arguments.
pub spec fn Machine.move_of(self, state: State, input: Int) -> Move {
  opaque
  if 0 <= input < @inputs.size and state < @state_count {
    @inputs[input].moves[state]
  } else {
    Move { to: state, is_violation: false }
  }
}

pub spec fn Machine.reacts_to(self, state: State, input: Int) -> Bool {
  @move_of(state, input).to != state or @move_of(state, input).is_violation
}

pub spec fn Machine.is_safe(self, state: State, living: Living) -> Bool {
  opaque
  state < @state_count and not @at_risk[living.index()][state]
}

// Whether some event, or the run's end, is a violation in this state.
pub spec fn Machine.fails_in(self, state: State) -> Bool {
  opaque
  @fails_at_end(state) or has_violation(@inputs, state)
}

pub spec fn Machine.fails_at_end(self, state: State) -> Bool {
  state < @state_count and @end_lines[state]
}

spec fn has_violation(inputs: [Input], state: Int) -> Bool {
  any input in inputs { input.moves.get(state)?.is_violation == true }
}

pub fn Machine.move(self, state: State, input: Int) -> Move {
  claim result == @move_of(state, input) and result.to < @state_count

  @input(input).moves[state]
}

inline fn Machine.input(self, position: Int) -> read Input { @inputs[position] }

pub fn Machine.pattern(self, input: Int) -> read Pattern { @input(input).pattern }

// Whether the input would change or violate anything in this state.
pub fn Machine.reacts(self, state: State, input: Int) -> Bool {
  claim result == @reacts_to(state, input)

  @move(state, input) != Move { to: state, is_violation: false }
}

// The patterns that change or violate anything in the first state.
pub fn Machine.openers(self) -> Set<Pattern> {
  var patterns = Set<Pattern>()
  for at, input in @inputs {
    if @reacts(start, at) { patterns.add(input.pattern) }
  }

  patterns
}

// Whether some events about the living objects, and then the run's end, would take a monitor from
// here to a violation. An object's free is the last event about it.
pub fn Machine.can_fail(self, state: State, living: Living) -> Bool {
  claim result != @is_safe(state, living)

  @at_risk[living.index()][state]
}

pub fn Machine.has_fail_line(self, state: State) -> Bool {
  claim result == @fails_in(state)

  @fail_lines[state]
}

pub fn Machine.has_end_line(self, state: State) -> Bool {
  claim result == @fails_at_end(state)

  @end_lines[state]
}

inline fn Living.without(self, side: Side) -> Living {
  Living { first: @first and side != 0, second: @second and side != 1 }
}

fn Living.index(self) -> Int { Int(@first) + 2 * Int(@second) }

fn Living.allows(self, pattern: Pattern) -> Bool {
  (@first or not pattern.arguments.has(:first)) and (@second or not pattern.arguments.has(:second))
}

// An event leaves a monitor where it is, unless the rule has a transition for it.
fn inputs_of(rule: Rule) -> List<Input> {
  claim is_complete(result, rule.states.size)

  var inputs = List<Input>()
  for transition in rule.transitions {
    invariant every input in inputs { input.moves.size == rule.states.size }

    input = inputs.find_where(known => known.pattern == transition.pattern) else inputs.size
    if input == inputs.size {
      stay = List.filled_by(rule.states.size, state => Move { to: u32(state), is_violation: false })
      inputs.push(Input { pattern: transition.pattern, moves: stay })
    }

    move = Move { to: u32(transition.to), is_violation: transition.is_violation }
    inputs[input].moves[transition.from] = move
  }

  inputs
}

// Marks the states that can fail at once, then those that lead to a marked one, and so on. The last
// two arguments mark the states that are at risk once that object has been freed too.
fn states_at_risk(
  inputs: [Input],
  end_lines: [Bool],
  living: Living,
  without_first: [Bool],
  without_second: [Bool],
) -> List<Bool> {
  require is_complete(inputs, end_lines.size)
  require without_first.size == end_lines.size, without_second.size == end_lines.size
  claim includes(result, end_lines)
  claim has_no_escape(inputs, living, result, without_first, without_second)

  var at_risk = copy end_lines
  for _marked in 0..end_lines.size {
    invariant at_risk.count(is_marked => is_marked) >= _marked and includes(at_risk, end_lines)

    state = next_at_risk(inputs, living, at_risk, without_first, without_second) else return at_risk
    at_risk[state] = true
  }

  at_risk
}

// Finds an unmarked state that's one event away from a violation or from a marked state.
fn next_at_risk(
  inputs: [Input],
  living: Living,
  at_risk: [Bool],
  without_first: [Bool],
  without_second: [Bool],
) -> Size? {
  require is_complete(inputs, at_risk.size)
  require without_first.size == at_risk.size, without_second.size == at_risk.size
  claim if result is some(state) { state < at_risk.size and not at_risk[state] }
  claim if result is none {
    has_no_escape(inputs, living, at_risk, without_first, without_second)
  }

  for input in inputs {
    if not living.allows(input.pattern) { continue }
    afterward = if not input.pattern.is_free() {
      at_risk
    } else if input.pattern.is_reversed() {
      without_second
    } else {
      without_first
    }

    for state, move in input.moves {
      if not at_risk[state] and (move.is_violation or afterward[move.to]) { return state }
    }
  }

  none
}

fn is_complete(inputs: [Input], state_count: Int) -> Bool {
  inputs.all(input => {
    input.moves.size == state_count and input.moves.all(move => move.to < state_count)
  })
}

spec fn includes(marks: [Bool], others: [Bool]) -> Bool {
  marks.size == others.size and every state, is_marked in others { not is_marked or marks[state] }
}

// No event about the living objects takes an unmarked state to a violation or to a marked state.
spec fn has_no_escape(
  inputs: [Input],
  living: Living,
  at_risk: [Bool],
  without_first: [Bool],
  without_second: [Bool],
) -> Bool {
  every input in inputs {
    every state, move in input.moves {
      if living.allows(input.pattern) and not at_risk[state] {
        not move.is_violation
          and if not input.pattern.is_free() {
            not at_risk[move.to]
          } else if input.pattern.is_reversed() {
            without_second.get(move.to) == false
          } else {
            without_first.get(move.to) == false
          }
      }
    }
  }
}

// Whether a monitor that's given these inputs in turn, and then the run's end, reports a violation.
spec fn is_violated(machine: Machine, state: State, run: [Size]) -> Bool {
  input = run.first() else return machine.fails_at_end(state)
  if input >= machine.inputs.size or state >= machine.state_count { return false }
  move = machine.move(state, input)
  move.is_violation or is_violated(machine, move.to, run[1..])
}

// Whether no input names an object that was freed, either before the run or earlier in it.
spec fn can_happen(machine: Machine, living: Living, run: [Size]) -> Bool {
  input = run.first() else return true
  if input >= machine.inputs.size { return false }
  pattern = machine.inputs[input].pattern
  (has_first, has_second) = (pattern.arguments.has(:first), pattern.arguments.has(:second))
  left = Living {
    first: living.first and not (pattern.is_free() and has_first),
    second: living.second and not (pattern.is_free() and has_second),
  }

  (living.first or not has_first)
    and (living.second or not has_second)
    and can_happen(machine, left, run[1..])
}

// The reason that a monitor may be dropped: once `can_fail` says no, no run of events is a
// violation, however long it is, as long as it doesn't name an object that was freed.
pub proof fn dropping_is_safe(machine: Machine, state: State, living: Living, run: [Size]) {
  require machine.is_safe(state, living), can_happen(machine, living, run)
  claim not is_violated(machine, state, run)

  if run.first() is some(input) {
    pattern = machine.inputs[input].pattern
    left = if pattern.is_free() { living.without(pattern.side()) } else { living }
    dropping_is_safe(machine, machine.move(state, input).to, left, run[1..])
  }
}
