// Runs a rule about pairs in which nothing happens until an event names both objects, as in a rule
// about ownership. Its roles are always idle, so a pair that isn't stored is in the first state.
//
// Once a pair's monitor is dropped or back in the first state, no event about one object concerns
// the pair, so it's a marker.

part proofs/duet

import ./layout { Flags, Layout, Tally, has_all, trigger }
import ./machine { Machine, Move, State, both_living, start }
import ./memory { Draft, Memory }
import ./objects { Objects }
import ./pairs { Pairs, living_among, living_in, names_of }
import ./rows { Id, no_row }
import ./rules { Side }
import ./store { Store }
import ./tallies { Census, Share, census_for }
import ./trails {
  EventNumber, Monitor, Shortcut, Step, Trails, dropped, fresh, is_active, is_resting, is_under_way,
  number_limit, shortcuts_are_safe,
}
import ./wakeups { Wakeups, take_flags }

// There's a listener for each of the machine's inputs.
pub type Duet<M: Memory> { plan: Plan, listeners: List<Listener>, pub readonly pairs: Pairs<M> }
  claim every input, listener in @listeners { listener.input == input and listener.serves(@plan) }

// A rule, once its events have been given flags and tallies. `rule` is its position in the text.
type Plan { machine: Machine, rule: Size, wakeups: Wakeups, census: Census }
  claim @wakeups.cover(@machine)

// How the rule takes one input. Its flag is set on an object if a pair of its may react.
type Listener {
  input: u32,
  // The side of the event's first object.
  side: Side,
  is_opener: Bool,
  flag: Flags,
  // An input about one object has this, which counts the monitors that would react.
  tally: Tally?,
  // What the input does in each state.
  effects: List<Effect>,
  shortcut: Shortcut,
  // The flags that each side needs at the shortcut's far end, and what it adds to the tallies.
  waking: [Flags; 2],
  shares: List<Share>,
}

// `can_fail` is for while both objects live, and `waking` has the flags that they need afterward.
type Effect {
  to: State,
  is_violation: Bool,
  can_fail: Bool,
  has_fail_line: Bool,
  waking: [Flags; 2],
}

pub fn is_duet(machine: Machine) -> Bool {
  machine.parameters.size == 2 and machine.openers().all(pattern => pattern.has_two_objects())
}

pub fn Duet.new(take machine: Machine, rule: Size, edit layout: Layout) -> Duet<M> {
  wakeups = Wakeups(machine, take_flags(machine, edit layout))
  census = census_for(machine, edit layout, _ => true)
  plan = Plan { machine, rule, wakeups, census }
  listeners = List.filled_by(plan.machine.inputs.size, input => plan.listener(input))
  Duet { plan, listeners, pairs: Pairs(edit layout) }
}

fn Plan.listener(self, input: Size) -> Listener {
  claim result.input == input and result.serves(self)

  shortcut = Shortcut(@machine, input)
  Listener {
    input: u32(input),
    side: @machine.pattern(input).side(),
    is_opener: @machine.reacts(start, input),
    flag: @wakeups.flag(input),
    tally: @census.tally(input),
    effects: @machine.inputs[input].moves.map(move => @effect_of(move)),
    shortcut,
    waking: @waking(shortcut.far_end),
    shares: @census.shares(shortcut.far_end),
  }
}

fn Plan.effect_of(self, move: Move) -> Effect {
  claim result.follows(self, move)

  Effect {
    to: move.to,
    is_violation: move.is_violation,
    can_fail: @machine.can_fail(move.to, both_living),
    has_fail_line: @machine.has_fail_line(move.to),
    waking: @waking(move.to),
  }
}

fn Plan.waking(self, state: State) -> [Flags; 2] {
  claim covers(result, self, state)

  [@wakeups.needed(state, 0), @wakeups.needed(state, 1)]
}

pub fn Duet.draft(self) -> Duet<Draft> {
  Duet { plan: @plan, listeners: @listeners, pairs: @pairs.draft() }
}

pub fn Duet.restart(edit self) { @pairs.restart() }

pub spec fn Duet.triggers_of(self, input: Int) -> Flags {
  trigger(@listeners.get(input)?.flag else 0)
}

// An event can skip this rule if its first object has none of these flags.
pub fn Duet.triggers(self, input: u32) -> Flags { trigger(@listener(input).flag) }

inline fn Duet.listener(self, input: u32) -> read Listener { @listeners[input] }

// The object has just been freed, so none of its pairs can start again, and none needs a marker.
pub inline fn Duet.free(edit self, edit store: Store<M>, id: Id) {
  for side in 0..2 {
    var walk = @pairs.walk(store.objects, side, id)
    while @pairs.next(edit walk) is some(pair) {
      decreases walk.steps_left

      @drop_if_safe(edit store, pair, @pairs.members(pair))
    }
  }
}

inline fn Duet.drop_if_safe(edit self, edit store: Store<M>, pair: Id, members: [Id; 2]) {
  claim @pairs.monitor_of(pair) == (old self).if_at_risk(old store, pair, members)

  monitor = @pairs.monitor(pair)
  if is_active(monitor) {
    store.count_visit()
    state = store.trails.state(monitor)
    if @plan.machine.can_fail(state, living_among(store.objects, members)) { return }

    store.tallies.subtract(@plan.census.shares(state), members)
    store.trails.release(monitor)
    store.count_monitors(-1)
  }

  @pairs.set_monitor(pair, fresh)
  @pairs.remove(edit store.objects, pair)
}

// Reports each monitor that the run has left unfinished.
pub fn Duet.report_end(self, edit store: Store<M>, number: Size) {
  claim store.reports.has_grown(
    old store.reports,
    @unfinished_up_to(old store.trails, @pairs.extent() - 1),
  )

  if not @plan.machine.sees_end { return }
  for done in 0..@pairs.last_id() {
    invariant store.reports.has_grown(old store.reports, @unfinished_up_to(old store.trails, done))

    pair = done + 1
    monitor = @pairs.monitor(pair)
    if store.trails.is_unfinished(monitor, @plan.machine) {
      bound = names_of(store.objects, @pairs.members(pair))
      store.reports.add_end(@plan.machine, @plan.rule, bound, store.trails.steps(monitor), number)
    }
  }
}

pub inline fn Duet.observe_two(
  edit self,
  edit store: Store<M>,
  number: EventNumber,
  input: u32,
  one: Id,
  other: Id,
) {
  claim before Pairs<M>.set_monitor(pairs, row, _) { pairs.concerns(row, one, other) }
  claim before Pairs<M>.remove(pairs, _, row) { pairs.concerns(row, one, other) }

  is_opener = @listener(input).is_opener
  members = if @listener(input).side == 0 { [one, other] } else { [other, one] }
  known = @pairs.find(store.objects, members)
  if known == no_row and not is_opener { return }

  pair = if known == no_row { @pairs.add(edit store.objects, members) } else { known }
  monitor = @pairs.monitor(pair)
  if @listener(input).shortcut.applies(monitor, number) {
    return @take_shortcut(edit store, number, input, pair, members)
  }

  // A pair that's back in the first state can start again, and then it's no longer a marker.
  if is_opener and is_resting(monitor) { @pairs.move(edit store.objects, pair, is_first: true) }
  _ = @advance(edit store, number, input, pair, members, are_both_named: true)
}

// Asks for the pair and the tallies that `observe_two` will probably change.
pub inline fn Duet.prefetch(self, store: Store<M>, input: u32, ids: [Id; 2]) {
  members = if @listener(input).side == 0 { ids } else { [ids[1], ids[0]] }
  @pairs.prefetch(store.objects, members)
  store.tallies.prefetch(@listener(input).shares, members)
}

// Starts a pair's monitor, or else takes it back to the first state.
inline fn Duet.take_shortcut(
  edit self,
  edit store: Store<M>,
  number: EventNumber,
  input: u32,
  pair: Id,
  members: [Id; 2],
) {
  require number < number_limit
  proved require input < @listeners.size
    and @listeners[input].shortcut.applies(@pairs.monitor_of(pair), number)
  spec was = (old @pairs).monitor_of(pair)
  spec move = (old @plan).machine.move_of((old store).trails.state_of(was), input)
  claim not move.is_violation and store.trails.is_in(@pairs.monitor_of(pair), move.to)
  claim store.trails.recalls(@pairs.monitor_of(pair), @plan.machine, move.to, number)
  claim move.to == start or covers(flags_among(store, members), @plan, move.to)

  listener = @listeners[input]
  prove listener.serves(@plan)
  proof shortcuts_are_safe(listener.shortcut, @plan.machine, input, store.trails, was, number)
  @pairs.set_monitor(pair, listener.shortcut.result(number))
  store.count_visit()
  if listener.shortcut.is_outward() {
    prove covers(listener.waking, @plan, move.to)
    store.raise_both(members, listener.waking)
    store.tallies.add(listener.shares, members)
    store.count_monitors(1)
  } else {
    @pairs.remove(edit store.objects, pair)
    store.tallies.subtract(listener.shares, members)
    store.count_monitors(-1)
  }
}

pub fn Duet.observe_one(edit self, edit store: Store<M>, number: EventNumber, input: u32, id: Id) {
  claim before Pairs<M>.set_monitor(pairs, row, _) { pairs.concerns(row, id, no_row) }
  claim before Pairs<M>.remove(pairs, _, row) { pairs.concerns(row, id, no_row) }

  // A flag is only cleared if none of the monitors that were advanced needs it.
  claim before Objects<M>.lower(_, _, flags) {
    every Duet<M>.advance returned needed {
      input < (old @listeners).size and flags & needed[(old @listeners)[input].side] == 0
    }
  }

  if @listener(input).tally is some(tally) and store.tallies.get(tally, id) == 0 {
    return store.objects.lower(id, @listener(input).flag)
  }

  side = @listener(input).side
  var walk = @pairs.walk(store.objects, side, id), wanted: Flags = 0
  while @pairs.next(edit walk) is some(pair) and is_under_way(@pairs.monitor(pair)) {
    decreases walk.steps_left

    members = @pairs.members(pair)
    wanted |= @advance(edit store, number, input, pair, members, are_both_named: false)[side]
  }

  store.objects.lower(id, @listener(input).flag & ~wanted)
}

// Advances a pair's monitor, and returns the flags that it needs on each of its objects.
inline fn Duet.advance(
  edit self,
  edit store: Store<M>,
  number: EventNumber,
  input: u32,
  pair: Id,
  members: [Id; 2],
  are_both_named: Bool,
) -> [Flags; 2] {
  spec both = (old @pairs).members_of(pair)
  claim before Pairs<M>.set_monitor(pairs, row, _) { pairs.members_of(row) == both }
  claim before Pairs<M>.remove(pairs, _, row) { pairs.members_of(row) == both }
  claim every react<M> returned reacted { result == reacted.waking }

  outcome = react(edit @pairs, edit store, @plan, @listeners[input], number, pair, members)
  if are_both_named or outcome.has_moved {
    monitor = @pairs.monitor(pair)
    if monitor == fresh {
      @pairs.remove(edit store.objects, pair)
    } else if not is_under_way(monitor) {
      @pairs.move(edit store.objects, pair, is_first: false)
    }
  }

  outcome.waking
}

// `waking` has the flags that a monitor needs after an event.
type Outcome { has_moved: Bool, waking: [Flags; 2] }

// Takes a pair's monitor one step.
inline fn react<M: Memory>(
  edit pairs: Pairs<M>,
  edit store: Store<M>,
  plan: Plan,
  listener: Listener,
  number: EventNumber,
  pair: Id,
  members: [Id; 2],
) -> Outcome {
  proved require listener.serves(plan)
  spec was = (old pairs).monitor_of(pair)
  spec move = plan.machine.move_of((old store).trails.state_of(was), listener.input)

  claim store.reports.reflects(
    old store.reports,
    was != dropped and move.is_violation,
    plan.rule,
    number,
  )
  claim pairs.has_same_members(old pairs)
  claim result.has_moved == (was != dropped and move.to != (old store).trails.state_of(was))
  claim was == dropped or covers(result.waking, plan, move.to)
  claim if not result.has_moved {
    pairs.monitor_of(pair) == was
  } else if plan.machine.is_safe(move.to, living_in(store.objects, members)) {
    // While both objects live, a dropped monitor could start again unless it leaves a marker.
    pairs.monitor_of(pair)
      == if living_in(store.objects, members) == both_living { dropped } else { fresh }
  } else {
    store.trails.is_in(pairs.monitor_of(pair), move.to)
      and store.trails.recalls(pairs.monitor_of(pair), plan.machine, move.to, number)
      and covers(flags_among(store, members), plan, move.to)
  }

  monitor = pairs.monitor(pair)
  if monitor == dropped { return Outcome { has_moved: false, waking: [0, 0] } }

  store.count_visit()
  state = store.trails.state(monitor)
  effect = listener.effects[state]
  prove effect.follows(plan, move)
  step = Step { number, input: listener.input }
  if effect.is_violation { plan.report(edit store, members, monitor, step) }
  if effect.to == state { return Outcome { has_moved: false, waking: effect.waking } }

  // The partner isn't fetched unless the monitor moves.
  living = living_among(store.objects, members)
  are_both_living = living.first and living.second
  can_fail = if are_both_living {
    effect.can_fail
  } else {
    plan.machine.can_fail(effect.to, living)
  }

  store.tallies.subtract(plan.census.shares(state), members)
  next = if can_fail {
    store.tallies.add(plan.census.shares(effect.to), members)
    store.trails.advance(monitor, effect.to, step, effect.has_fail_line)
  } else {
    store.trails.release(monitor)
    if are_both_living { dropped } else { fresh }
  }

  pairs.set_monitor(pair, next)
  store.count_monitors(Int(is_active(next)) - Int(is_active(monitor)))
  store.raise_both(members, effect.waking)
  Outcome { has_moved: true, waking: effect.waking }
}

fn Plan.report<M: Memory>(
  self,
  edit store: Store<M>,
  members: [Id; 2],
  monitor: Monitor,
  last: Step,
) {
  claim store.reports.has_added(old store.reports, @rule, last.number)

  steps = store.trails.steps(monitor)
  store.reports.add(@machine, @rule, names_of(store.objects, members), steps, last)
}
