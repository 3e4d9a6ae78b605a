// Runs rules about pairs in which nothing happens until an event names both objects, as in a rule
// about ownership. Their roles are always idle, so a pair that isn't stored is in the first state.
//
// Rules that start with the same events are a family. They store a pair once, with a monitor for
// each rule. Once each of those is dropped or in the first state, no event about one object
// concerns the pair, so it's a marker.

part listening, proofs/family

import ./layout { Flags, Layout, Tally, has_all, trigger }
import ./machine { Living, Machine, Move, Side, State, both_living, start }
import ./memory { Draft, Memory }
import ./objects { Objects }
import ./pairs { Column, Pairs, living_among, living_in, names_of }
import ./rows { Id, no_row }
import ./rules { Pattern }
import ./store { Store }
import ./tallies { Census, Share, combined }
import ./trails {
  EventNumber, Monitor, Shortcut, Step, Trails, dropped, fresh, is_active, is_resting, is_under_way,
  number_limit, shortcuts_are_safe,
}
import ./wakeups { Wakeups }

// `rule` is the rule's position in the text.
pub data Sibling { machine: Machine, rule: Size }

// A sibling, once its events have been given the family's flags and tallies.
type Enrolled { machine: Machine, rule: Size, wakeups: Wakeups, census: Census }
  claim @wakeups.cover(@machine)

pub type Family<M: Memory> {
  siblings: List<Enrolled>,
  pub readonly listeners: List<Listener>,
  pub readonly pairs: Pairs<M>,
}
  claim @pairs.columns == @siblings.size
  claim every listener in @listeners { listener.serves(@siblings) }

// How the family takes one pattern. Its flag is set on an object if a pair of its may react.
pub type Listener {
  pub readonly pattern: Pattern,
  // The side of the event's first object.
  side: Side,
  is_opener: Bool,
  flag: Flags,
  // A pattern about one object has this, which counts the monitors that would react.
  tally: Tally?,
  reactions: List<Reaction>,
  // Whether every sibling has a shortcut, which leads outward for an opener and back for the rest.
  has_shortcuts: Bool,
  // The flags that each side needs after the shortcuts, if those lead outward.
  waking: [Flags; 2],
  // What the monitors add to the tallies at the shortcuts' far ends.
  shares: List<Share>,
}

// What a pattern does to one sibling's monitor, in each state.
type Reaction { column: Column, input: u32, shortcut: Shortcut, effects: List<Effect> }

// `can_fail` is for while both objects live, and `waking` has the flags that they need afterward.
type Effect {
  to: State,
  is_violation: Bool,
  can_fail: Bool,
  has_fail_line: Bool,
  waking: [Flags; 2],
}

pub fn can_join_family(machine: Machine) -> Bool {
  machine.parameters.size == 2 and machine.openers().all(pattern => pattern.has_two_objects())
}

pub fn Family.draft(self) -> Family<Draft> {
  Family { siblings: @siblings, listeners: @listeners, pairs: @pairs.draft() }
}

pub fn Family.restart(edit self) { @pairs.restart() }

pub spec fn Family.triggers_of(self, at: Int) -> Flags { trigger(@listeners.get(at)?.flag else 0) }

// An event can skip the family if its first object has none of these flags.
pub fn Listener.triggers(self) -> Flags { trigger(@flag) }

// The object has just been freed, so none of its pairs can start again, and none needs a marker.
pub inline fn Family.free(edit self, edit store: Store<M>, id: Id) {
  for side in 0..2 {
    var walk = @pairs.walk(store.objects, side, id)
    while @pairs.next(edit walk) is some(pair) {
      decreases walk.steps_left

      @drop_safe_monitors(edit store, pair, @pairs.members(pair))
    }
  }
}

inline fn Family.drop_safe_monitors(edit self, edit store: Store<M>, pair: Id, members: [Id; 2]) {
  claim every column in 0..@siblings.size {
    @pairs.monitor_of(pair, column) == (old self).if_at_risk(old store, pair, column, members)
  }

  living = living_among(store.objects, members)
  var is_needed = false
  for column, sibling in @siblings {
    invariant store.trails.has_same_states(old store.trails)
    invariant every at in 0..@siblings.size {
      @pairs.monitor_of(pair, at)
        == if at < column {
          (old self).if_at_risk(old store, pair, at, members)
        } else {
          (old @pairs).monitor_of(pair, at)
        }
    }

    invariant is_needed or every at in 0..column { @pairs.monitor_of(pair, at) == fresh }

    monitor = @pairs.monitor(pair, column)
    store.count_visits(Int(is_active(monitor)))
    state = store.trails.state(monitor)
    if is_active(monitor) and sibling.machine.can_fail(state, living) {
      is_needed = true
    } else {
      if is_active(monitor) {
        store.tallies.subtract(sibling.census.shares(state), members)
      }

      store.trails.release(monitor)
      store.count_monitors(-Int(is_active(monitor)))
      @pairs.set_monitor(pair, column, fresh)
    }
  }

  if not is_needed { @pairs.remove(edit store.objects, pair) }
}

// Reports each monitor that the run has left unfinished.
pub fn Family.report_end(self, edit store: Store<M>, number: Size) {
  claim store.reports.has_grown(
    old store.reports,
    @unfinished_before(old store.trails, @siblings.size),
  )

  for column in 0..@siblings.size { @report_column(edit store, column, number) }
}

fn Family.report_column(self, edit store: Store<M>, column: Column, number: Size) {
  proved require column < @siblings.size
  claim store.reports.has_grown(
    old store.reports,
    @unfinished_up_to(old store.trails, column, @pairs.extent() - 1),
  )

  sibling = @siblings[column]
  if not sibling.machine.sees_end { return }
  for done in 0..@pairs.last_id() {
    invariant store.reports.has_grown(
      old store.reports,
      @unfinished_up_to(old store.trails, column, done),
    )

    pair = done + 1
    monitor = @pairs.monitor(pair, column)
    if store.trails.is_unfinished(monitor, sibling.machine) {
      bound = names_of(store.objects, @pairs.members(pair))
      steps = store.trails.steps(monitor)
      store.reports.add_end(sibling.machine, sibling.rule, bound, steps, number)
    }
  }
}

pub inline fn Family.observe_two(
  edit self,
  edit store: Store<M>,
  number: EventNumber,
  at: Size,
  one: Id,
  other: Id,
) {
  claim before Pairs<M>.set_monitor(pairs, row, _, _) { pairs.concerns(row, one, other) }
  claim before Pairs<M>.remove(pairs, _, row) { pairs.concerns(row, one, other) }

  is_opener = @listener(at).is_opener
  members = if @listener(at).side == 0 { [one, other] } else { [other, one] }
  known = @pairs.find(store.objects, members)
  if known == no_row and not is_opener { return }

  pair = if known == no_row { @pairs.add(edit store.objects, members) } else { known }
  if is_opener == (known == no_row) and @has_shortcuts(number, at, pair) {
    return @take_shortcuts(edit store, number, at, pair, members)
  }

  // A marker for one rule can start again for another.
  if is_opener and @summary(pair) == dropped {
    @pairs.move(edit store.objects, pair, is_first: true)
  }

  _ = @advance(edit store, number, at, pair, members, are_both_named: true)
}

// Asks for the pair and the tallies that `observe_two` will probably change.
pub inline fn Family.prefetch(self, store: Store<M>, at: Size, ids: [Id; 2]) {
  members = if @listener(at).side == 0 { ids } else { [ids[1], ids[0]] }
  @pairs.prefetch(store.objects, members)
  store.tallies.prefetch(@listener(at).shares, members)
}

inline fn Family.listener(self, at: Size) -> read Listener { @listeners[at] }

inline fn Family.has_shortcuts(self, number: EventNumber, at: Size, pair: Id) -> Bool {
  claim not result or @can_take_shortcuts(number, at, pair)

  listener = @listener(at)
  listener.has_shortcuts
    and number < number_limit
    and listener.reactions.all(
      reaction => reaction.shortcut.applies(@pairs.monitor(pair, reaction.column), number)
    )
}

// Starts all of a pair's monitors, or else takes them all back to the first state.
inline fn Family.take_shortcuts(
  edit self,
  edit store: Store<M>,
  number: EventNumber,
  at: Size,
  pair: Id,
  members: [Id; 2],
) {
  require number < number_limit
  proved require @can_take_shortcuts(number, at, pair)
  claim every column, sibling in @siblings {
    move = (old self).move_of(store.trails, pair, at, column)
    not move.is_violation
      and store.trails.is_in(@pairs.monitor_of(pair, column), move.to)
      and store.trails.recalls(@pairs.monitor_of(pair, column), sibling.machine, move.to, number)
      and (move.to == start or covers(flags_among(store, members), sibling, move.to))
  }

  spec listener = @listeners[at]
  prove listener.serves(@siblings)
  prove listener.reactions.size == @siblings.size
  prove every column, reaction in listener.reactions {
    move = @move_of(store.trails, pair, at, column)
    not move.is_violation
      and store.trails.is_in(reaction.shortcut.word(number), move.to)
      and store.trails.recalls(
        reaction.shortcut.word(number),
        @siblings[column].machine,
        move.to,
        number,
      )
      and if listener.is_opener {
        covers(listener.waking, @siblings[column], move.to)
      } else {
        move.to == start
      }
  } by {
    prove reaction.column == column and reaction.serves(@siblings)
    shortcuts_are_safe(
      reaction.shortcut,
      @siblings[column].machine,
      reaction.input,
      store.trails,
      @pairs.monitor_of(pair, column),
      number,
    )
  }

  for column, reaction in @listeners[at].reactions {
    invariant every done in 0..column {
      @pairs.monitor_of(pair, done) == listener.reactions[done].shortcut.word(number)
    }

    @pairs.set_monitor(pair, column, reaction.shortcut.result(number))
  }

  store.count_visits(@siblings.size)
  if @listeners[at].is_opener {
    store.raise_both(members, @listeners[at].waking)
    store.tallies.add(@listeners[at].shares, members)
    store.count_monitors(@siblings.size)
  } else {
    @pairs.remove(edit store.objects, pair)
    store.tallies.subtract(@listeners[at].shares, members)
    store.count_monitors(-@siblings.size)
  }
}

pub fn Family.observe_one(edit self, edit store: Store<M>, number: EventNumber, at: Size, id: Id) {
  claim before Pairs<M>.set_monitor(pairs, row, _, _) { pairs.concerns(row, id, no_row) }
  claim before Pairs<M>.remove(pairs, _, row) { pairs.concerns(row, id, no_row) }

  // A flag is only cleared if none of the monitors that were advanced needs it.
  claim before Objects<M>.lower(_, _, flags) {
    every Family<M>.advance returned needed {
      at < (old @listeners).size and flags & needed[(old @listeners)[at].side] == 0
    }
  }

  if @listener(at).tally is some(tally) and store.tallies.get(tally, id) == 0 {
    return store.objects.lower(id, @listener(at).flag)
  }

  side = @listener(at).side
  var walk = @pairs.walk(store.objects, side, id), wanted: Flags = 0
  while @pairs.next(edit walk) is some(pair) and @summary(pair) != dropped {
    decreases walk.steps_left

    wanted |= @advance(
      edit store,
      number,
      at,
      pair,
      @pairs.members(pair),
      are_both_named: false,
    )[side]
  }

  store.objects.lower(id, @listener(at).flag & ~wanted)
}

// Advances a pair's monitors, and returns the flags that those need on each of its objects.
inline fn Family.advance(
  edit self,
  edit store: Store<M>,
  number: EventNumber,
  at: Size,
  pair: Id,
  members: [Id; 2],
  are_both_named: Bool,
) -> [Flags; 2] {
  spec both = (old @pairs).members_of(pair)
  claim before Pairs<M>.set_monitor(pairs, row, _, _) { pairs.members_of(row) == both }
  claim before Pairs<M>.remove(pairs, _, row) { pairs.members_of(row) == both }
  claim every react<M> returned reacted {
    has_all(result[0], reacted.waking[0]) and has_all(result[1], reacted.waking[1])
  }

  var waking: [Flags; 2] = [0, 0], has_moved = false
  for reaction in @listeners[at].reactions {
    outcome = react(edit @pairs, edit store, @siblings, reaction, number, pair, members)
    waking = union(waking, outcome.waking)
    has_moved = has_moved or outcome.has_moved
  }

  if are_both_named or has_moved {
    summary = @summary(pair)
    if summary == fresh {
      @pairs.remove(edit store.objects, pair)
    } else if summary == dropped {
      @pairs.move(edit store.objects, pair, is_first: false)
    }
  }

  waking
}

// `waking` has the flags that a monitor needs after an event.
type Outcome { has_moved: Bool, waking: [Flags; 2] }

// Advances one of a pair's monitors.
inline fn react<M: Memory>(
  edit pairs: Pairs<M>,
  edit store: Store<M>,
  siblings: [Enrolled],
  reaction: Reaction,
  number: EventNumber,
  pair: Id,
  members: [Id; 2],
) -> Outcome {
  proved require pairs.columns == siblings.size and reaction.serves(siblings)
  spec sibling = siblings[reaction.column]
  spec was = (old pairs).monitor_of(pair, reaction.column)
  spec move = sibling.machine.move_of((old store).trails.state_of(was), reaction.input)

  claim store.reports.reflects(
    old store.reports,
    was != dropped and move.is_violation,
    sibling.rule,
    number,
  )
  claim pairs.has_same_members(old pairs)
  claim result.has_moved == (was != dropped and move.to != (old store).trails.state_of(was))
  claim was == dropped or covers(result.waking, sibling, move.to)
  claim if not result.has_moved {
    pairs.monitor_of(pair, reaction.column) == was
  } else if sibling.machine.is_safe(move.to, living_in(store.objects, members)) {
    // While both objects live, a dropped monitor could start again unless it leaves a marker.
    pairs.monitor_of(pair, reaction.column)
      == if living_in(store.objects, members) == both_living { dropped } else { fresh }
  } else {
    store.trails.is_in(pairs.monitor_of(pair, reaction.column), move.to)
      and store.trails.recalls(
        pairs.monitor_of(pair, reaction.column),
        sibling.machine,
        move.to,
        number,
      )
      and covers(flags_among(store, members), sibling, move.to)
  }

  monitor = pairs.monitor(pair, reaction.column)
  if monitor == dropped { return Outcome { has_moved: false, waking: [0, 0] } }

  store.count_visits(1)
  state = store.trails.state(monitor)
  effect = reaction.effects[state]
  prove effect.follows(sibling, move)
  step = Step { number, input: reaction.input }
  if effect.is_violation {
    reaction.sibling(siblings).report(edit store, members, monitor, step)
  }

  if effect.to == state { return Outcome { has_moved: false, waking: effect.waking } }

  // The partner isn't fetched unless the monitor moves.
  living = living_among(store.objects, members)
  are_both_living = living.first and living.second
  can_fail = if are_both_living {
    effect.can_fail
  } else {
    reaction.sibling(siblings).machine.can_fail(effect.to, living)
  }

  census = reaction.sibling(siblings).census
  store.tallies.subtract(census.shares(state), members)
  next = if can_fail {
    store.tallies.add(census.shares(effect.to), members)
    store.trails.advance(monitor, effect.to, step, effect.has_fail_line)
  } else {
    store.trails.release(monitor)
    if are_both_living { dropped } else { fresh }
  }

  pairs.set_monitor(pair, reaction.column, next)
  store.count_monitors(Int(is_active(next)) - Int(is_active(monitor)))
  store.raise_both(members, effect.waking)
  Outcome { has_moved: true, waking: effect.waking }
}

inline fn Reaction.sibling(self, siblings: [Enrolled]) -> read Enrolled { siblings[@column] }

// This is fresh if all of the pair's monitors are, or else dropped if it's a marker, or else
// active.
inline fn Family.summary(self, pair: Id) -> Monitor {
  claim if result == fresh {
    every column in 0..@siblings.size { @pairs.monitor_of(pair, column) == fresh }
  }

  claim if result == dropped {
    every column in 0..@siblings.size { not is_under_way(@pairs.monitor_of(pair, column)) }
  }

  var all = fresh
  for column in 0..@siblings.size {
    invariant every done in 0..column {
      monitor = @pairs.monitor_of(pair, done)
      (if is_resting(monitor) { dropped } else { monitor }) <= all
    }

    monitor = @pairs.monitor(pair, column)
    all |= if is_resting(monitor) { dropped } else { monitor }
  }

  all
}

fn Enrolled.report<M: Memory>(
  self,
  edit store: Store<M>,
  members: [Id; 2],
  monitor: Monitor,
  last: Step,
) {
  claim store.reports.has_added(old store.reports, @rule, last.number)

  steps = store.trails.steps(monitor)

  // The pair that started last comes first, whatever other rules are in the family.
  rank = -(steps.first() else last).number
  store.reports.add(@machine, @rule, names_of(store.objects, members), steps, last, rank)
}

inline fn union(one: [Flags; 2], other: [Flags; 2]) -> [Flags; 2] {
  claim every wanted: Flags {
    if has_all(one[0], wanted) or has_all(other[0], wanted) { has_all(result[0], wanted) }
  }

  claim every wanted: Flags {
    if has_all(one[1], wanted) or has_all(other[1], wanted) { has_all(result[1], wanted) }
  }

  [one[0] | other[0], one[1] | other[1]]
}
