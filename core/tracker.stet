// Runs the monitors of one rule about pairs, in which an event about one object can come first.
//
// Such a rule holds for every two objects, but most pairs never need a monitor of their own. Until
// an event names both, and while one of the two roles is idle, the pair's monitor would be a copy
// of the other role's, so that one stands in for it. A pair is stored when that stops being true:
// when an event names both objects, or when the idle one has an event that moves either its own
// monitor or the pair's. So every pair of two active roles is stored, until it's dropped. If both
// are idle, the one that moved last stands in.
//
// The claims about a role's step stop where the right object and state are handed to `Roles.put`.
// Those about a pair's step take `is_covered` as given, and `report_end` has none.

part counting, dropping

import ./layout { Flags, Layout, has_all, trigger }
import ./leaps { Leaps }
import ./machine { Living, Machine, State, both_living, start }
import ./memory { Draft, Memory }
import ./monitors { Monitor, Step, dropped, fresh, has_steps, is_active, is_idle }
import ./pairs { Pairs, living_among, living_in, names_of }
import ./roles { Roles, nowhere }
import ./rows { Id, no_row }
import ./rules { Side }
import ./store { Store }
import ./tallies { Census, census_for }
import ./trails { Trails }
import ./wakeups { Wakeups, can_skip, take_flags }

pub type Tracker<M: Memory> {
  machine: Machine,
  // The rule's position in the text.
  rule: Size,
  // An input's flag is set on an object if its role or a pair of its may react.
  wakeups: Wakeups,
  // The alerts that each side's active roles have set, since they stand in for pairs with anyone.
  alerts: [Flags; 2] = [0, 0],
  // Counts the active roles and the live pairs, each by its own state.
  census: Census,
  // Counts each live pair by the state of its active role on one side, for its other object.
  by_role: [Census; 2],
  roles: [Roles<M>; 2],
  pairs: Pairs<M>,
  leaps: Leaps<M>,
  // Whether an event about both objects can fail in the first state.
  can_fail_on_meeting: Bool,
}
  claim @wakeups.cover(@machine) and @wakeups.never_skip_openers(@machine)

pub fn Tracker.new<M: Memory + Owned>(
  take machine: Machine,
  rule: Size,
  edit layout: Layout,
) -> Tracker<M> {
  wakeups = Wakeups(machine, take_flags(machine, edit layout))
  roles = [Roles<M>.new(machine, 0, edit layout), Roles<M>.new(machine, 1, edit layout)]
  pairs = Pairs<M>.new(edit layout)
  can_fail_on_meeting =
    machine.inputs.any(input => input.pattern.has_two_objects() and input.moves[start].is_violation)
  census = census_for(machine, edit layout, _ => true)
  by_role = [census_by_role(machine, 0, edit layout), census_by_role(machine, 1, edit layout)]
  Tracker {
    machine,
    rule,
    wakeups,
    census,
    by_role,
    roles,
    pairs,
    leaps: Leaps(),
    can_fail_on_meeting,
  }
}

pub fn Tracker.draft(self) -> Tracker<Draft> {
  Tracker {
    machine: @machine,
    rule: @rule,
    wakeups: @wakeups,
    alerts: @alerts,
    census: @census,
    by_role: @by_role,
    roles: [@roles[0].draft(), @roles[1].draft()],
    pairs: @pairs.draft(),
    leaps: @leaps.draft(),
    can_fail_on_meeting: @can_fail_on_meeting,
  }
}

pub fn Tracker.restart(edit self) {
  claim @record_count() == 0

  @alerts = [0, 0]
  @roles[0].restart()
  @roles[1].restart()
  @pairs.restart()
  @leaps = Leaps()
}

pub spec fn Tracker.triggers_of(self, input: Int) -> Flags { trigger(@wakeups.flag_of(input)) }

// An event can skip this rule if its first object has none of these flags, and none is an alert.
pub fn Tracker.triggers(self, input: Size) -> Flags { trigger(@wakeups.flag(input)) }

pub fn Tracker.record_count(self) -> Int {
  @roles[0].record_count() + @roles[1].record_count() + @pairs.count()
}

// `other` is `no_row` if the event names one object.
pub fn Tracker.observe(edit self, edit store: Store<M>, step: Step, one: Id, other: Id) {
  claim before Pairs<M>.set_monitor(pairs, row, _) { pairs.concerns(row, one, other) }
  claim before Pairs<M>.remove(pairs, _, row) { pairs.concerns(row, one, other) }
  claim before Roles<M>.put(_, _, row, _, _) { row == one and other == no_row }
  claim before Roles<M>.clear(_, _, row, _) { row == one and other == no_row }

  side = @machine.pattern(step.input).side()
  if other == no_row {
    @observe_one(edit store, side, one, step)
  } else {
    @observe_both(edit store, in_order(side, one, other), step)
  }
}

// Advances an object's own monitor, and those of all its pairs.
inline fn Tracker.observe_one(edit self, edit store: Store<M>, side: Side, id: Id, step: Step) {
  // Each monitor that would still react to this input sets the flag again.
  store.objects.lower(id, @wakeups.flag(step.input))
  if not @may_react(store, side, id, step.input) { return }

  own = store.trails.share(@roles[side].monitor(store.objects, id))
  if is_idle(own) and @roles[1 - side].active_count > 0 {
    @store_pairs_of(edit store, side, id, step.input)
  }

  (is_offended, has_moved) = if own == dropped {
    (false, false)
  } else {
    @advance_role(edit store, side, id, own, step)
  }

  if not has_moved and tally_of(store, @census, step.input, id) == 0 {
    return store.trails.release(own)
  }

  leader = @roles[side].monitor(store.objects, id)
  var walk = @pairs.walk(store.objects, side, id)
  while @pairs.next(edit walk) is some(pair) {
    decreases walk.steps_left

    monitor = @pairs.monitor(pair)
    if monitor == dropped { break }
    store.count_visit()

    // If neither monitor reacts, this pair's fate is unchanged, and its partner needn't be fetched.
    if not has_moved and not @machine.reacts(store.trails.state(monitor), step.input) { continue }

    // The object's own violation covers each pair that got there by the same events.
    @advance_pair(
      edit store,
      pair,
      step,
      leader,
      is_covered: is_offended and store.trails.agree(monitor, own),
    )
  }

  store.trails.release(own)
}

// Returns whether the step is a violation, and whether it moved the monitor.
inline fn Tracker.advance_role(
  edit self,
  edit store: Store<M>,
  side: Side,
  id: Id,
  own: Monitor,
  step: Step,
) -> (Bool, Bool) {
  spec from = (old store).trails.state_of(own)
  spec due = (old @machine).move_of(from, step.input)
  claim result == (due.is_violation, due.to != from)
  claim store.reports.reflects(old store.reports, due.is_violation, @rule, step.number)
  claim has_all(store.objects.flags_of(id), @wakeups.needed_in(due.to, side))
  claim due.to == from or Tracker<M>.move_role(side: side, id: id, to: due.to) called

  store.count_visit()
  state = store.trails.state(own)
  move = @machine.move(state, step.input)
  if move.is_violation { @report(edit store, in_order(side, id, no_row), own, step) }
  if move.to != state { @move_role(edit store, side, id, own, move.to, step) }
  store.objects.raise(id, @wakeups.needed(move.to, side))
  (move.is_violation, move.to != state)
}

inline fn Tracker.move_role(
  edit self,
  edit store: Store<M>,
  side: Side,
  id: Id,
  own: Monitor,
  to: State,
  step: Step,
) {
  spec is_safe = (old @machine).is_safe(to, both_living)
  spec has_fail_line = (old @machine).fails_in(to)
  claim Roles<M>.put(id: id, state: to) called
  claim before Roles<M>.put(_, _, _, monitor, _) {
    if is_safe {
      monitor == dropped
    } else {
      last Trails<M>.advance(
        monitor: own,
        to: to,
        step: step,
        has_fail_line: has_fail_line,
      ) returned monitor
    }
  }

  // An active role stands in for its pairs with any object, so those events can't be skipped.
  claim is_safe or to == start or has_all(store.alerts, @wakeups.needed_in(to, 1 - side))

  @clear_role(edit store, side, id, own)
  if not @machine.can_fail(to, both_living) {
    store.trails.release(own)
    @roles[side].put(edit store.objects, id, dropped, to)
    @sweep_markers(edit store, side, id)
    return
  }

  advanced = store.trails.advance(own, to, step, @machine.has_fail_line(to))
  @roles[side].put(edit store.objects, id, advanced, to)
  store.count_monitors(Int(has_steps(advanced)))
  if to != start {
    @count_role(edit store, side, id, to, is_entering: true)
    @alerts[side] |= @wakeups.needed(to, 1 - side)
    store.alerts |= @alerts[side]
  }
}

// Makes a role fresh. The caller releases its monitor.
inline fn Tracker.clear_role(edit self, edit store: Store<M>, side: Side, id: Id, own: Monitor) {
  claim store.alerts
    == (old store).alerts & ~(if @roles[side].active_count == 0 { old @alerts[side] } else { 0 })

  state = store.trails.state(own)
  if is_active(own) { @count_role(edit store, side, id, state, is_entering: false) }
  @roles[side].clear(edit store.objects, id, state)
  store.count_monitors(-Int(has_steps(own)))
  if @roles[side].active_count == 0 { store.alerts &= ~replace(edit @alerts[side], 0) }
}

// Advances the one pair that an event about two objects concerns.
fn Tracker.observe_both(edit self, edit store: Store<M>, members: [Id; 2], step: Step) {
  var pair = @pairs.find(store.objects, members)
  if pair == no_row {
    // A pair that isn't stored has no monitor if it was dropped along with one of its roles.
    [first, second] = @own_monitors(store, members)
    if first == dropped or second == dropped { return }
    stand_in = stand_in_of(store.trails, first, second)
    if not @machine.reacts(store.trails.state(stand_in), step.input) { return }
    pair = @store_pair(edit store, members, stand_in)
  }

  if @pairs.monitor(pair) == dropped { return }
  store.count_visit()
  @advance_pair(edit store, pair, step, leader: fresh, is_covered: false)
}

inline fn Tracker.own_monitors(self, store: Store<M>, members: [Id; 2]) -> [Monitor; 2] {
  [@roles[0].monitor(store.objects, members[0]), @roles[1].monitor(store.objects, members[1])]
}

// Chooses between two roles' monitors, of which at least one is idle.
inline fn stand_in_of<M: Memory>(trails: Trails<M>, first: Monitor, second: Monitor) -> Monitor {
  if first == fresh or not is_idle(second) { return second }
  if second == fresh or not is_idle(first) { return first }
  if trails.last_number(first) > trails.last_number(second) { first } else { second }
}

// Stores each pair of an idle role that its partner's monitor can't stand in for after this input.
fn Tracker.store_pairs_of(edit self, edit store: Store<M>, side: Side, id: Id, input: u32) {
  if not @machine.reacts(start, input) and not @lacks_pairs(store, side, id, input) { return }

  becomes_active = @machine.move(start, input).to != start
  for state in start + 1..u32(@machine.state_count) {
    if becomes_active or @machine.reacts(state, input) {
      @store_pairs_in(edit store, side, id, state)
    }
  }
}

// Stores an idle role's pair with each partner in this state, unless it's stored or marked already.
inline fn Tracker.store_pairs_in(
  edit self,
  edit store: Store<M>,
  side: Side,
  id: Id,
  state: State,
) {
  var role = @roles[1 - side].first_in(state), last_passed = no_row
  while role != no_row {
    partner = @roles[1 - side].object_of(role)
    members = in_order(side, id, partner)
    pair = @pairs.find(store.objects, members)
    if pair != no_row {
      store.count_visit()
      role = @roles[1 - side].leap(role, @leaps.get(pair, side))
      place = @roles[1 - side].place_of(role)
      @leaps.set(pair, side, place)

      // Two leaps in a row become one, so each event takes half as many as the one before.
      if last_passed != no_row { @leaps.set(last_passed, side, place) }
    } else if partner != id {
      _ = @store_pair(edit store, members, @roles[1 - side].monitor(store.objects, partner))
    }

    last_passed = pair
    role = @roles[1 - side].after(role)
  }
}

inline fn Tracker.store_pair(
  edit self,
  edit store: Store<M>,
  members: [Id; 2],
  monitor: Monitor,
) -> Id {
  pair = @pairs.add(edit store.objects, members)
  @leaps.reset(pair)
  @pairs.set_monitor(pair, store.trails.share(monitor))
  @count_pair(edit store, members, monitor, is_entering: true)
  store.count_monitors(1)
  pair
}

// If the event names one object, `leader` is that one's own monitor, which has had it already.
fn Tracker.advance_pair(
  edit self,
  edit store: Store<M>,
  pair: Id,
  step: Step,
  leader: Monitor,
  is_covered: Bool,
) {
  spec was = (old @pairs).monitor_of(pair)
  spec due = (old @machine).move_of((old store).trails.state_of(was), step.input)
  claim store.reports.reflects(
    old store.reports,
    due.is_violation and not is_covered,
    @rule,
    step.number,
  )
  claim has_all(store.objects.flags_of((old @pairs).member(pair, 0)), @wakeups.needed_in(due.to, 0))
  claim has_all(store.objects.flags_of((old @pairs).member(pair, 1)), @wakeups.needed_in(due.to, 1))
  claim Tracker<M>.settle_pair(pair: pair) called
  claim before Tracker<M>.settle_pair(tracker, now, _) {
    moved = tracker.pairs.monitor_of(pair)
    now.trails.is_in(moved, due.to)
      and (due.to == (old store).trails.state_of(was)
        or now.trails.recalls(moved, tracker.machine, due.to, step.number))
  }

  members = @pairs.members(pair)
  monitor = @pairs.monitor(pair)
  state = store.trails.state(monitor)
  move = @machine.move(state, step.input)
  if move.is_violation and not is_covered { @report(edit store, members, monitor, step) }

  if move.to != state {
    store.tallies.subtract(@census.shares(state), members)
    store.tallies.add(@census.shares(move.to), members)
  }

  advanced = store.trails.advance(monitor, move.to, step, @machine.has_fail_line(move.to), leader)
  @pairs.set_monitor(pair, advanced)
  store.raise_both(members, [@wakeups.needed(move.to, 0), @wakeups.needed(move.to, 1)])
  @settle_pair(edit store, pair)
}

// Puts `own` on its side, and `other` on the other one.
inline fn in_order<T: Plain>(side: Side, own: T, other: T) -> [T; 2] {
  if side == 0 { [own, other] } else { [other, own] }
}

// Reports a monitor that's about to take an offending step.
fn Tracker.report(self, edit store: Store<M>, members: [Id; 2], monitor: Monitor, last: Step) {
  steps = store.trails.steps(monitor)
  store.reports.add(@machine, @rule, names_of(store.objects, members), steps, last)
}

// Reports each monitor that the run has left unfinished. An object's own violation covers each pair
// that got there by the same events, and so all of those that aren't stored.
pub fn Tracker.report_end(self, edit store: Store<M>, number: Size) {
  if not @machine.sees_end { return }
  for side in 0..2 {
    for id in 1..=store.objects.rows.last_id() {
      own = @roles[side].monitor(store.objects, id)
      if store.trails.is_unfinished(own, @machine) {
        @report_unfinished(edit store, in_order(side, id, no_row), own, number)
      }
    }
  }

  for pair in 1..=@pairs.last_id() {
    monitor = @pairs.monitor(pair)
    if not store.trails.is_unfinished(monitor, @machine) { continue }
    members = @pairs.members(pair)
    if not @own_monitors(store, members).any(own => store.trails.agree(monitor, own)) {
      @report_unfinished(edit store, members, monitor, number)
    }
  }
}

fn Tracker.report_unfinished(
  self,
  edit store: Store<M>,
  members: [Id; 2],
  monitor: Monitor,
  number: Size,
) {
  steps = store.trails.steps(monitor)
  store.reports.add_end(@machine, @rule, names_of(store.objects, members), steps, number)
}
