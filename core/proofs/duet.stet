// What it means for a duet's responses and monitors to agree with its rule's tables.

part of duet

// Whether what a response has worked out in advance is right for this rule.
spec fn Response.serves(self, machine: Machine, wakeups: Wakeups, input: Int) -> Bool {
  opaque
  @flag == wakeups.flag_of(input)
    and @shortcut.follows(machine, input)
    and covers(@waking, wakeups, @shortcut.far_end)
    and every state: State {
      state >= @effects.size
        or @effects[state].follows(machine, wakeups, machine.move_of(state, input))
    }
}

spec fn Effect.follows(self, machine: Machine, wakeups: Wakeups, move: Move) -> Bool {
  @to == move.to
    and @is_violation == move.is_violation
    and @can_fail != machine.is_safe(@to, both_living)
    and @has_fail_line == machine.fails_in(@to)
    and covers(@waking, wakeups, @to)
}

// Whether two objects' flags include all that their pair's monitor needs in this state.
spec fn covers(flags: [Flags; 2], wakeups: Wakeups, state: State) -> Bool {
  has_all(flags[0], wakeups.needed_in(state, 0)) and has_all(flags[1], wakeups.needed_in(state, 1))
}

spec fn flags_among<M: Memory>(store: Store<M>, members: [Id; 2]) -> [Flags; 2] {
  [store.objects.flags_of(members[0]), store.objects.flags_of(members[1])]
}

// A pair's monitor if the tables say that it can still fail, and otherwise a fresh one.
spec fn Duet.if_at_risk(self, store: Store<M>, pair: Id, members: [Id; 2]) -> Monitor {
  monitor = @pairs.monitor_of(pair)
  is_safe = @machine.is_safe(store.trails.state_of(monitor), living_in(store.objects, members))
  if has_steps(monitor) and not is_safe { monitor } else { fresh }
}

// Counts the pairs up to this one whose monitors are in a state with an `at end` line.
spec fn Duet.unfinished_up_to(self, trails: Trails<M>, last: Int) -> Int {
  claim result >= 0 and (@machine.sees_end or result == 0)

  if last <= 0 { return 0 }
  pair = u32.of(last) else return 0
  @unfinished_up_to(trails, last - 1) + Int(trails.fails_at_end(@pairs.monitor_of(pair), @machine))
}
