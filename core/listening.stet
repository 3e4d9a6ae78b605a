// Works out in advance what each pattern does to a family's monitors.

part of family

// The siblings all have these openers.
pub fn Family.new(given: [Sibling], openers: Set<Pattern>, edit layout: Layout) -> Family<M> {
  var flags = Map<Pattern, Flags>(), tallies = Map<Pattern, Tally>()
  for sibling in given {
    for input in sibling.machine.inputs {
      if flags.has(input.pattern) { continue }
      flags[input.pattern] = if input.pattern.has_two_objects() { 0 } else { layout.flag() }
      if not input.pattern.has_two_objects() { tallies[input.pattern] = layout.tally() }
    }
  }

  siblings = given.map(sibling => enroll(sibling, flags, tallies))
  var listeners = List<Listener>()
  for pattern in flags.keys() {
    tally = tallies.get(pattern)
    listeners.push(listener_for(pattern, siblings, flags, tally, is_opener: openers.has(pattern)))
  }

  Family { pairs: Pairs(siblings.size, edit layout), siblings, listeners }
}

fn enroll(sibling: Sibling, flags: Map<Pattern, Flags>, tallies: Map<Pattern, Tally>) -> Enrolled {
  claim result.has_flags(flags)

  machine = sibling.machine
  wakeups = Wakeups(machine, machine.inputs.map(input => flags.get(input.pattern) else 0))
  census = Census(machine, machine.inputs.map(input => tallies.get(input.pattern)))
  Enrolled { machine, rule: sibling.rule, wakeups, census }
}

fn listener_for(
  pattern: Pattern,
  siblings: [Enrolled],
  flags: Map<Pattern, Flags>,
  tally: Tally?,
  is_opener: Bool,
) -> Listener {
  proved require every sibling in siblings { sibling.has_flags(flags) }
  claim result.serves(siblings)

  flag = flags.get(pattern) else 0
  var reactions = List<Reaction>(), waking: [Flags; 2] = [0, 0], has_shortcuts = true
  for column, sibling in siblings {
    invariant not has_shortcuts
      or reactions.size == column and every at, reaction in reactions {
        reaction.column == at
          and reaction.shortcut.is_outward() == is_opener
          and covers(waking, siblings[at], reaction.shortcut.far_end)
      }

    input = sibling.machine.inputs.find_where(known => known.pattern == pattern) else {
      has_shortcuts = false
      continue
    }

    shortcut = Shortcut(sibling.machine, input)
    effects = sibling.machine.inputs[input].moves.map(move => effect_of(sibling, move))
    reaction = Reaction { column, input: u32(input), shortcut, effects }
    prove reaction.serves(siblings)
    reactions.push(reaction)
    if shortcut.is_outward() != is_opener { has_shortcuts = false }
    waking = union(waking, sibling.waking(shortcut.far_end))
  }

  shares = reactions.flat_map(
    reaction => reaction.sibling(siblings).census.shares(reaction.shortcut.far_end)
  )
  Listener {
    pattern,
    side: Int(pattern.is_reversed()),
    is_opener,
    flag,
    tally,
    reactions,
    has_shortcuts,
    waking,
    shares: combined(shares),
  }
}

fn effect_of(sibling: Enrolled, move: Move) -> Effect {
  claim result.follows(sibling, move)

  Effect {
    to: move.to,
    is_violation: move.is_violation,
    can_fail: sibling.machine.can_fail(move.to, both_living),
    has_fail_line: sibling.machine.has_fail_line(move.to),
    waking: sibling.waking(move.to),
  }
}

fn Enrolled.waking(self, state: State) -> [Flags; 2] {
  claim covers(result, self, state)

  [@wakeups.needed(state, 0), @wakeups.needed(state, 1)]
}
