// Runs rules about pairs in which nothing happens until an event names both objects, as in a rule
// about ownership. Their roles are always idle, so a pair that isn't stored is in the first state.
//
// Rules that start with the same events are a family. They store a pair once, with a monitor for
// each rule, and it's a marker when none of those is active.

import ./layout { Flags, Layout, trigger }
import ./machine { Machine, Side, State, both_living }
import ./memory { Draft, Memory }
import ./pairs { Column, Pairs, living_among, names_of }
import ./rows { Id, no_row }
import ./rules { Pattern }
import ./store { Store }
import ./trails { EventNumber, Monitor, Shortcut, Step, dropped, fresh, is_active }
import ./wakeups { Wakeups }

// `rule` is the rule's position in the text.
pub data Sibling { machine: Machine, rule: Size }

pub type Family<M: Memory> {
  siblings: List<Sibling>,
  pub readonly listeners: List<Listener>,
  pub readonly pairs: Pairs<M>,
}

// How the family takes one pattern. Its flag is set on an object if a pair of its may react.
pub type Listener {
  pub readonly pattern: Pattern,
  // The side of the event's first object.
  side: Side,
  is_opener: Bool,
  flag: Flags,
  reactions: List<Reaction> = [],
  // The flags that each side needs after the shortcuts, if those lead outward.
  waking: [Flags; 2] = [0, 0],
}

// What a pattern does to one sibling's monitor, in each state.
type Reaction { column: Column, input: u32, shortcut: Shortcut, effects: List<Effect> }

// `can_fail` is for while both objects live, and `waking` has the flags that they need afterward.
type Effect { to: State, is_violation: Bool, can_fail: Bool, waking: [Flags; 2] }

pub fn can_join_family(machine: Machine) -> Bool {
  machine.parameters.size == 2 and machine.openers().all(pattern => pattern.has_two_objects())
}

// The siblings all have the same openers.
pub fn Family.new(take siblings: List<Sibling>, edit layout: Layout) -> Family<M> {
  openers = siblings[0].machine.openers()
  var listeners = Map<Pattern, Listener>()
  for column, sibling in siblings {
    machine = sibling.machine
    flags = machine.inputs.map(input => {
      pattern = input.pattern
      listeners.get_or_insert_by(pattern, () => listener_for(pattern, openers, edit layout)).flag
    })

    wakeups = Wakeups(machine, flags)
    for at, input in machine.inputs {
      effects = input.moves.map(move => Effect {
        to: move.to,
        is_violation: move.is_violation,
        can_fail: machine.can_fail(move.to, both_living),
        waking: [wakeups.needed(move.to, 0), wakeups.needed(move.to, 1)],
      })

      shortcut = Shortcut(machine, at)
      edit listener = listeners[input.pattern]
      listener.reactions.push(Reaction { column, input: u32(at), shortcut, effects })
      for side in 0..2 {
        listener.waking[side] |= wakeups.needed(shortcut.far_end, side)
      }
    }
  }

  Family { pairs: Pairs(siblings.size, edit layout), siblings, listeners: listeners.values() }
}

pub fn Family.draft(self) -> Family<Draft> {
  Family { siblings: @siblings, listeners: @listeners, pairs: @pairs.draft() }
}

fn listener_for(pattern: Pattern, openers: Set<Pattern>, edit layout: Layout) -> Listener {
  flag = if pattern.has_two_objects() { 0 } else { layout.flag() }
  Listener { pattern, side: Int(pattern.is_reversed()), is_opener: openers.has(pattern), flag }
}

// An event can skip the family if its first object has none of these flags.
pub fn Listener.triggers(self) -> Flags { trigger(@flag) }

// The object has just been freed, so none of its pairs can start again, and none needs a marker.
pub inline fn Family.free(edit self, edit store: Store<M>, id: Id) {
  for side in 0..2 {
    var walk = @pairs.walk(store.objects, side, id)
    while @pairs.next(edit walk) is some(pair) {
      living = living_among(store.objects, @pairs.members(pair))
      var is_needed = false
      for column, sibling in @siblings {
        monitor = @pairs.monitor(pair, column)
        store.visits += Int(is_active(monitor))
        if is_active(monitor) and sibling.machine.can_fail(store.trails.state(monitor), living) {
          is_needed = true
        } else {
          store.trails.release(monitor)
          store.monitor_count -= Int(is_active(monitor))
          @pairs.set_monitor(pair, column, fresh)
        }
      }

      if not is_needed { @pairs.remove(edit store.objects, pair) }
    }
  }
}

pub inline fn Family.observe_two(
  edit self,
  edit store: Store<M>,
  number: EventNumber,
  at: u32,
  one: Id,
  other: Id,
) {
  members = if @listeners[at].side == 0 { [one, other] } else { [other, one] }
  pair = @pairs.find(store.objects, members)
  if not @has_shortcuts(number, at, pair) {
    @advance_named(edit store, number, at, pair, members)
  } else if pair == no_row {
    added = @pairs.add(edit store.objects, members)
    for column, reaction in @listeners[at].reactions {
      @pairs.set_monitor(added, column, reaction.shortcut.result(number))
    }

    for side in 0..2 {
      store.objects.raise(members[side], @listeners[at].waking[side])
    }

    store.visits += @siblings.size
    store.monitor_count += @siblings.size
  } else {
    for column in 0..@siblings.size { @pairs.set_monitor(pair, column, fresh) }
    @pairs.remove(edit store.objects, pair)
    store.visits += @siblings.size
    store.monitor_count -= @siblings.size
  }
}

// Whether every rule has a shortcut out for a pair that isn't stored, or back for one that is.
inline fn Family.has_shortcuts(self, number: EventNumber, at: u32, pair: Id) -> Bool {
  listener = @listeners[at]
  listener.is_opener == (pair == no_row)
    and listener.reactions.size == @siblings.size
    and listener.reactions.all(
      reaction => reaction.shortcut.applies(@pairs.monitor(pair, reaction.column), number)
    )
}

// Advances the pair that an event names. `known` is `no_row` if it isn't stored.
fn Family.advance_named(
  edit self,
  edit store: Store<M>,
  number: EventNumber,
  at: u32,
  known: Id,
  members: [Id; 2],
) {
  var pair = known
  if @listeners[at].is_opener {
    if pair == no_row {
      pair = @pairs.add(edit store.objects, members)
    } else if @summary(pair) == dropped {
      // A marker for one rule can start again for another.
      @pairs.move(edit store.objects, pair, is_first: true)
    }
  } else if pair == no_row {
    return
  }

  _ = @advance(edit store, number, at, pair, members, are_both_named: true)
}

pub fn Family.observe_one(edit self, edit store: Store<M>, number: EventNumber, at: u32, id: Id) {
  side = @listeners[at].side
  var walk = @pairs.walk(store.objects, side, id), wanted: Flags = 0
  while @pairs.next(edit walk) is some(pair) and @summary(pair) != dropped {
    wanted |= @advance(
      edit store,
      number,
      at,
      pair,
      @pairs.members(pair),
      are_both_named: false,
    )[side]
  }

  store.objects.lower(id, @listeners[at].flag & ~wanted)
}

// Advances a pair's monitors, and returns the flags that those need on each of its objects.
inline fn Family.advance(
  edit self,
  edit store: Store<M>,
  number: EventNumber,
  at: u32,
  pair: Id,
  members: [Id; 2],
  are_both_named: Bool,
) -> [Flags; 2] {
  var waking: [Flags; 2] = [0, 0], has_moved = false
  for reaction in @listeners[at].reactions {
    monitor = @pairs.monitor(pair, reaction.column)
    if monitor == dropped { continue }

    store.visits += 1
    state = store.trails.state(monitor)
    effect = reaction.effects[state]
    waking = [waking[0] | effect.waking[0], waking[1] | effect.waking[1]]
    if effect.is_violation { @report(edit store, number, reaction, pair) }
    if effect.to == state { continue }

    living = if are_both_named { both_living } else { living_among(store.objects, members) }
    are_both_living = living.first and living.second
    can_fail = if are_both_living {
      effect.can_fail
    } else {
      @siblings[reaction.column].machine.can_fail(effect.to, living)
    }

    next = if can_fail {
      store.trails.advance(monitor, effect.to, Step { number, input: reaction.input })
    } else {
      store.trails.release(monitor)
      if are_both_living { dropped } else { fresh }
    }

    @pairs.set_monitor(pair, reaction.column, next)
    store.monitor_count += Int(is_active(next)) - Int(is_active(monitor))
    has_moved = true
  }

  // Otherwise nothing has changed, and the partner needn't be fetched.
  if are_both_named or has_moved {
    for side in 0..2 { store.objects.raise(members[side], waking[side]) }
    summary = @summary(pair)
    if summary == fresh {
      @pairs.remove(edit store.objects, pair)
    } else if summary == dropped {
      @pairs.move(edit store.objects, pair, is_first: false)
    }
  }

  waking
}

// This is active if one of the pair's monitors is, or else dropped if one is, or else fresh.
inline fn Family.summary(self, pair: Id) -> Monitor {
  var combined = fresh
  for column in 0..@siblings.size { combined |= @pairs.monitor(pair, column) }
  combined
}

fn Family.report(self, edit store: Store<M>, number: EventNumber, reaction: Reaction, pair: Id) {
  sibling = @siblings[reaction.column]
  steps = store.trails.steps(@pairs.monitor(pair, reaction.column))
  last = Step { number, input: reaction.input }

  // The pair that started last comes first, whatever other rules are in the family.
  names = names_of(store.objects, @pairs.members(pair))
  store.reports.add(
    sibling.machine,
    sibling.rule,
    names,
    steps,
    last,
    rank: -(steps.first() else last).number,
  )
}
