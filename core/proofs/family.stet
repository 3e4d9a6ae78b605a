// What it means for a family's listeners and monitors to agree with its rules' tables.

part of family

// Whether what a listener has worked out in advance is right for these rules.
spec fn Listener.serves(self, siblings: [Enrolled]) -> Bool {
  opaque
  are_right = every reaction in @reactions {
    reaction.serves(siblings) and siblings[reaction.column].wakeups.flag_of(reaction.input) == @flag
  }

  are_right
    and (not @has_shortcuts
      or @reactions.size == siblings.size and every column, reaction in @reactions {
        reaction.column == column
          and reaction.shortcut.is_outward() == @is_opener
          and covers(@waking, siblings[column], reaction.shortcut.far_end)
      })
}

spec fn Reaction.serves(self, siblings: [Enrolled]) -> Bool {
  opaque

  claim not result or @column < siblings.size

  sibling = siblings.get(@column) else return false
  @shortcut.follows(sibling.machine, @input) and every state: State {
    state >= @effects.size
      or @effects[state].follows(sibling, sibling.machine.move_of(state, @input))
  }
}

spec fn Effect.follows(self, sibling: Enrolled, move: Move) -> Bool {
  @to == move.to
    and @is_violation == move.is_violation
    and @can_fail != sibling.machine.is_safe(@to, both_living)
    and @has_fail_line == sibling.machine.fails_in(@to)
    and covers(@waking, sibling, @to)
}

spec fn Enrolled.has_flags(self, flags: Map<Pattern, Flags>) -> Bool {
  every at, input in @machine.inputs { @wakeups.flag_of(at) == (flags.get(input.pattern) else 0) }
}

// Whether two objects' flags include all that their pair's monitor needs in this state.
spec fn covers(flags: [Flags; 2], sibling: Enrolled, state: State) -> Bool {
  has_all(flags[0], sibling.wakeups.needed_in(state, 0))
    and has_all(flags[1], sibling.wakeups.needed_in(state, 1))
}

spec fn flags_among<M: Memory>(store: Store<M>, members: [Id; 2]) -> [Flags; 2] {
  [store.objects.flags_of(members[0]), store.objects.flags_of(members[1])]
}

// One of a pair's monitors if the tables say that it can still fail, and otherwise a fresh one.
spec fn Family.if_at_risk(
  self,
  store: Store<M>,
  pair: Id,
  column: Int,
  members: [Id; 2],
) -> Monitor {
  monitor = @pairs.monitor_of(pair, column)
  sibling = @siblings.get(column) else return fresh
  is_safe =
    sibling.machine.is_safe(store.trails.state_of(monitor), living_in(store.objects, members))
  if is_active(monitor) and not is_safe { monitor } else { fresh }
}

spec fn Family.can_take_shortcuts(self, number: EventNumber, at: Size, pair: Id) -> Bool {
  at < @listeners.size
    and @listeners[at].has_shortcuts
    and every reaction in @listeners[at].reactions {
      reaction.shortcut.applies(@pairs.monitor_of(pair, reaction.column), number)
    }
}

// What the tables say that one of a listener's reactions does to a pair's monitor.
spec fn Family.move_of(self, trails: Trails<M>, pair: Id, at: Size, position: Int) -> Move {
  listener = @listeners.get(at) else return Move { to: start, is_violation: true }
  reaction = listener.reactions.get(position) else return Move { to: start, is_violation: true }
  @siblings[reaction.column].machine.move_of(
    trails.state_of(@pairs.monitor_of(pair, reaction.column)),
    reaction.input,
  )
}

// Counts the pairs up to this one whose monitors for one rule are in a state with an `at end` line.
spec fn Family.unfinished_up_to(self, trails: Trails<M>, column: Int, last: Int) -> Int {
  claim result >= 0 and (@siblings.get(column)?.machine.sees_end == true or result == 0)

  if last <= 0 { return 0 }
  pair = u32.of(last) else return 0
  sibling = @siblings.get(column) else return 0
  @unfinished_up_to(trails, column, last - 1)
    + Int(trails.fails_at_end(@pairs.monitor_of(pair, column), sibling.machine))
}

// The same, for all the pairs and for each rule before this column.
spec fn Family.unfinished_before(self, trails: Trails<M>, column: Int) -> Int {
  if column <= 0 { return 0 }
  @unfinished_before(trails, column - 1)
    + @unfinished_up_to(trails, column - 1, @pairs.extent() - 1)
}
