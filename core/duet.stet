// Runs a rule about pairs in which nothing happens until an event names both objects, as in a rule
// about ownership. Its roles are always idle, so a pair that isn't stored is in the first state.
//
// Once a pair's monitor is dropped or back in the first state, no event about one object concerns
// the pair, so it's a marker.

part proofs/duet

import ./layout { Flags, Layout, Tally, has_all, trigger }
import ./machine { Machine, Move, State, both_living, start }
import ./memory { Draft, Memory }
import ./monitors {
  EventNumber, Monitor, Step, dropped, fresh, has_steps, is_active, is_resting, number_limit,
}
import ./objects { Objects }
import ./pairs { Pairs, living_among, living_in, names_of }
import ./rows { Id, no_row }
import ./rules { Side }
import ./shortcuts { Shortcut, shortcuts_are_safe }
import ./store { Store }
import ./tallies { Census, Share, census_for }
import ./trails { Trails }
import ./wakeups { Wakeups, take_flags }

pub type Duet<M: Memory> {
  machine: Machine,
  // The rule's position in the text.
  rule: Size,
  wakeups: Wakeups,
  census: Census,
  // There's one for each of the machine's inputs.
  responses: List<Response>,
  pub readonly pairs: Pairs<M>,
}
  claim @wakeups.cover(@machine)
  claim every input, response in @responses { response.serves(@machine, @wakeups, input) }

// How the rule responds to one input, worked out in advance.
type Response {
  // The side of the event's first object.
  side: Side,
  is_opener: Bool,
  // This is set on an object if a pair of its may react.
  flag: Flags,
  // An input about one object has this, which counts the monitors that would react.
  tally: Tally?,
  // What the input does in each state.
  effects: List<Effect>,
  shortcut: Shortcut,
  // The flags that each side needs at the shortcut's far end, and what it adds to the tallies.
  waking: [Flags; 2],
  shares: List<Share>,
}

// `can_fail` is for while both objects live, and `waking` has the flags that they need afterward.
type Effect {
  to: State,
  is_violation: Bool,
  can_fail: Bool,
  has_fail_line: Bool,
  waking: [Flags; 2],
}

pub fn is_duet(machine: Machine) -> Bool {
  machine.parameters.size == 2 and machine.openers().all(pattern => pattern.has_two_objects())
}

pub fn Duet.new(take machine: Machine, rule: Size, edit layout: Layout) -> Duet<M> {
  wakeups = Wakeups(machine, take_flags(machine, edit layout))
  census = census_for(machine, edit layout, _ => true)
  responses =
    List.filled_by(machine.inputs.size, input => Response(machine, wakeups, census, input))
  Duet { machine, rule, wakeups, census, responses, pairs: Pairs(edit layout) }
}

fn Response.new(machine: Machine, wakeups: Wakeups, census: Census, input: Size) -> Response {
  claim result.serves(machine, wakeups, input)

  shortcut = Shortcut(machine, input)
  Response {
    side: machine.pattern(input).side(),
    is_opener: machine.reacts(start, input),
    flag: wakeups.flag(input),
    tally: census.tally(input),
    effects: machine.inputs[input].moves.map(move => Effect(machine, wakeups, move)),
    shortcut,
    waking: waking_in(wakeups, shortcut.far_end),
    shares: census.shares(shortcut.far_end),
  }
}

fn Effect.new(machine: Machine, wakeups: Wakeups, move: Move) -> Effect {
  claim result.follows(machine, wakeups, move)

  Effect {
    to: move.to,
    is_violation: move.is_violation,
    can_fail: machine.can_fail(move.to, both_living),
    has_fail_line: machine.has_fail_line(move.to),
    waking: waking_in(wakeups, move.to),
  }
}

fn waking_in(wakeups: Wakeups, state: State) -> [Flags; 2] {
  claim covers(result, wakeups, state)

  [wakeups.needed(state, 0), wakeups.needed(state, 1)]
}

pub fn Duet.draft(self) -> Duet<Draft> {
  Duet {
    machine: @machine,
    rule: @rule,
    wakeups: @wakeups,
    census: @census,
    responses: @responses,
    pairs: @pairs.draft(),
  }
}

pub fn Duet.restart(edit self) { @pairs.restart() }

pub spec fn Duet.triggers_of(self, input: Int) -> Flags {
  trigger(@responses.get(input)?.flag else 0)
}

// An event can skip this rule if its first object has none of these flags.
pub fn Duet.triggers(self, input: u32) -> Flags { trigger(@response(input).flag) }

inline fn Duet.response(self, input: u32) -> read Response { @responses[input] }

// The object has just been freed, so none of its pairs can start again, and none needs a marker.
pub inline fn Duet.free(edit self, edit store: Store<M>, id: Id) {
  for side in 0..2 {
    var walk = @pairs.walk(store.objects, side, id)
    while @pairs.next(edit walk) is some(pair) {
      decreases walk.steps_left

      @drop_if_safe(edit store, pair, @pairs.members(pair))
    }
  }
}

inline fn Duet.drop_if_safe(edit self, edit store: Store<M>, pair: Id, members: [Id; 2]) {
  claim @pairs.monitor_of(pair) == (old self).if_at_risk(old store, pair, members)

  monitor = @pairs.monitor(pair)
  if has_steps(monitor) {
    store.count_visit()
    state = store.trails.state(monitor)
    if @machine.can_fail(state, living_among(store.objects, members)) { return }

    store.tallies.subtract(@census.shares(state), members)
    store.trails.release(monitor)
    store.count_monitors(-1)
  }

  @pairs.set_monitor(pair, fresh)
  @pairs.remove(edit store.objects, pair)
}

// Reports each monitor that the run has left unfinished. The claim covers only how many.
pub fn Duet.report_end(self, edit store: Store<M>, number: Size) {
  claim store.reports.has_grown(
    old store.reports,
    @unfinished_up_to(old store.trails, @pairs.extent() - 1),
  )

  if not @machine.sees_end { return }
  for done in 0..@pairs.last_id() {
    invariant store.reports.has_grown(old store.reports, @unfinished_up_to(old store.trails, done))

    pair = done + 1
    monitor = @pairs.monitor(pair)
    if store.trails.is_unfinished(monitor, @machine) {
      bound = names_of(store.objects, @pairs.members(pair))
      store.reports.add_end(@machine, @rule, bound, store.trails.steps(monitor), number)
    }
  }
}

pub inline fn Duet.observe_two(
  edit self,
  edit store: Store<M>,
  number: EventNumber,
  input: u32,
  one: Id,
  other: Id,
) {
  claim before Pairs<M>.set_monitor(pairs, row, _) { pairs.concerns(row, one, other) }
  claim before Pairs<M>.remove(pairs, _, row) { pairs.concerns(row, one, other) }

  is_opener = @response(input).is_opener
  members = if @response(input).side == 0 { [one, other] } else { [other, one] }
  known = @pairs.find(store.objects, members)
  if known == no_row and not is_opener { return }

  pair = if known == no_row { @pairs.add(edit store.objects, members) } else { known }
  monitor = @pairs.monitor(pair)
  if @response(input).shortcut.applies(monitor, number) {
    return @take_shortcut(edit store, number, input, pair, members)
  }

  // A pair that's back in the first state can start again, and then it's no longer a marker.
  if is_opener and is_resting(monitor) { @pairs.move(edit store.objects, pair, is_first: true) }
  _ = @advance(edit store, Step { number, input }, pair, members)

  // Even if the pair didn't move, it may just have been added or put in front.
  @settle(edit store, pair)
}

// Asks for the pair and the tallies that `observe_two` will probably change.
pub inline fn Duet.prefetch(self, store: Store<M>, input: u32, ids: [Id; 2]) {
  members = if @response(input).side == 0 { ids } else { [ids[1], ids[0]] }
  @pairs.prefetch(store.objects, members)
  store.tallies.prefetch(@response(input).shares, members)
}

// Starts a pair's monitor, or else takes it back to the first state.
inline fn Duet.take_shortcut(
  edit self,
  edit store: Store<M>,
  number: EventNumber,
  input: u32,
  pair: Id,
  members: [Id; 2],
) {
  require number < number_limit
  proved require input < @responses.size
    and @responses[input].shortcut.applies(@pairs.monitor_of(pair), number)
  spec was = (old @pairs).monitor_of(pair)
  spec move = (old @machine).move_of((old store).trails.state_of(was), input)
  claim not move.is_violation and store.trails.is_in(@pairs.monitor_of(pair), move.to)
  claim store.trails.recalls(@pairs.monitor_of(pair), @machine, move.to, number)
  claim move.to == start or covers(flags_among(store, members), @wakeups, move.to)

  response = @responses[input]
  prove response.serves(@machine, @wakeups, input)
  proof shortcuts_are_safe(response.shortcut, @machine, input, store.trails, was, number)
  @pairs.set_monitor(pair, response.shortcut.result(number))
  store.count_visit()
  if response.shortcut.is_outward() {
    prove covers(response.waking, @wakeups, move.to)
    store.raise_both(members, response.waking)
    store.tallies.add(response.shares, members)
    store.count_monitors(1)
  } else {
    @pairs.remove(edit store.objects, pair)
    store.tallies.subtract(response.shares, members)
    store.count_monitors(-1)
  }
}

pub fn Duet.observe_one(edit self, edit store: Store<M>, number: EventNumber, input: u32, id: Id) {
  claim before Pairs<M>.set_monitor(pairs, row, _) { pairs.concerns(row, id, no_row) }
  claim before Pairs<M>.remove(pairs, _, row) { pairs.concerns(row, id, no_row) }

  // A flag is only cleared if none of the monitors that were advanced needs it.
  claim before Objects<M>.lower(_, _, flags) {
    every Duet<M>.advance returned advanced {
      input < (old @responses).size and flags & advanced.1[(old @responses)[input].side] == 0
    }
  }

  if @response(input).tally is some(tally) and store.tallies.get(tally, id) == 0 {
    return store.objects.lower(id, @response(input).flag)
  }

  side = @response(input).side
  var walk = @pairs.walk(store.objects, side, id), wanted: Flags = 0
  while @pairs.next(edit walk) is some(pair) and is_active(@pairs.monitor(pair)) {
    decreases walk.steps_left

    (has_moved, needed) = @advance(edit store, Step { number, input }, pair, @pairs.members(pair))
    wanted |= needed[side]
    if has_moved { @settle(edit store, pair) }
  }

  store.objects.lower(id, @response(input).flag & ~wanted)
}

// Takes a pair's monitor one step. Returns whether it moved, and the flags that it then needs on
// each of its objects.
inline fn Duet.advance(
  edit self,
  edit store: Store<M>,
  step: Step,
  pair: Id,
  members: [Id; 2],
) -> (Bool, [Flags; 2]) {
  spec was = (old @pairs).monitor_of(pair)
  spec from = (old store).trails.state_of(was)
  spec move = (old @machine).move_of(from, step.input)
  spec has_moved = was != dropped and move.to != from

  claim store.reports.reflects(
    old store.reports,
    was != dropped and move.is_violation,
    @rule,
    step.number,
  )
  claim @pairs.has_same_members(old @pairs)
  claim before Pairs<M>.set_monitor(pairs, row, _) {
    pairs.members_of(row) == (old @pairs).members_of(pair)
  }

  claim result.0 == has_moved
  claim was == dropped or covers(result.1, @wakeups, move.to)
  claim if not has_moved {
    @pairs.monitor_of(pair) == was
  } else if @machine.is_safe(move.to, living_in(store.objects, members)) {
    // While both objects live, a dropped monitor could start again unless it leaves a marker.
    @pairs.monitor_of(pair)
      == if living_in(store.objects, members) == both_living { dropped } else { fresh }
  } else {
    store.trails.is_in(@pairs.monitor_of(pair), move.to)
      and store.trails.recalls(@pairs.monitor_of(pair), @machine, move.to, step.number)
      and covers(flags_among(store, members), @wakeups, move.to)
  }

  monitor = @pairs.monitor(pair)
  if monitor == dropped { return (false, [0, 0]) }

  store.count_visit()
  state = store.trails.state(monitor)
  effect = @response(step.input).effects[state]
  prove effect.follows(@machine, @wakeups, move)
  if effect.is_violation { @report(edit store, members, monitor, step) }
  if effect.to == state { return (false, effect.waking) }

  // The partner isn't fetched unless the monitor moves.
  living = living_among(store.objects, members)
  are_both_living = living.first and living.second
  can_fail = if are_both_living { effect.can_fail } else { @machine.can_fail(effect.to, living) }

  store.tallies.subtract(@census.shares(state), members)
  next = if can_fail {
    store.tallies.add(@census.shares(effect.to), members)
    store.trails.advance(monitor, effect.to, step, effect.has_fail_line)
  } else {
    store.trails.release(monitor)
    if are_both_living { dropped } else { fresh }
  }

  @pairs.set_monitor(pair, next)
  store.count_monitors(Int(has_steps(next)) - Int(has_steps(monitor)))
  store.raise_both(members, effect.waking)
  (true, effect.waking)
}

// Removes a pair that has nothing to keep, or puts a marker at the back of its lists.
inline fn Duet.settle(edit self, edit store: Store<M>, pair: Id) {
  spec both = (old @pairs).members_of(pair)
  claim before Pairs<M>.remove(pairs, _, row) { pairs.members_of(row) == both }

  monitor = @pairs.monitor(pair)
  if is_active(monitor) { return }
  if monitor == fresh {
    @pairs.remove(edit store.objects, pair)
  } else {
    @pairs.move(edit store.objects, pair, is_first: false)
  }
}

fn Duet.report(self, edit store: Store<M>, members: [Id; 2], monitor: Monitor, last: Step) {
  claim store.reports.has_added(old store.reports, @rule, last.number)

  steps = store.trails.steps(monitor)
  store.reports.add(@machine, @rule, names_of(store.objects, members), steps, last)
}
