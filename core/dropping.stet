// Drops the monitors that can no longer fail, and those that another one can stand in for.
//
// A pair that isn't stored is normally taken to match one of its roles. So a dropped pair leaves a
// marker, or a later event would bring it back from the wrong state. It needs none if one of its
// roles is spent, since a spent role gets no new pairs, or if neither object can have more events.
//
// The claims cover each decision to drop. They don't say that a role then stands in for the pair,
// or that a dropped pair doesn't start again.

part of tracker

// The object has just been freed.
pub inline fn Tracker.free(edit self, edit store: Store<M>, id: Id) {
  for side in 0..2 {
    if @roles[side].has_started(store.objects, id) { @free_role(edit store, side, id) }

    var walk = @pairs.walk(store.objects, side, id)
    while @pairs.next(edit walk) is some(pair) {
      decreases walk.steps_left

      if @pairs.monitor(pair) == dropped {
        @settle_marker(edit store, pair)
      } else {
        store.count_visit()
        @settle_pair(edit store, pair)
      }
    }
  }
}

// A role's monitor stands in for its pairs with objects that may not even exist yet. If one of
// those could fail, the role stays to the end, unless it's idle and so adds nothing to theirs.
fn Tracker.free_role(edit self, edit store: Store<M>, side: Side, id: Id) {
  spec was = (old @roles)[side].monitor_of(old store.objects, id)
  spec only_partner = Living { first: side != 0, second: side != 1 }
  claim before Tracker<M>.clear_role {
    not is_active(was) or (old @machine).is_safe((old store).trails.state_of(was), only_partner)
  }

  own = @roles[side].monitor(store.objects, id)
  [first, second] = in_order(side, false, true)
  if is_active(own) and @machine.can_fail(store.trails.state(own), Living { first, second }) {
    store.objects.hold(id)
  } else {
    @clear_role(edit store, side, id, own)
    store.trails.release(own)
  }
}

// What to do with a pair. One that's `redundant` can be stored again if it's needed.
type Fate = needed | redundant | finished

// Whether the tables allow this for a pair in this state. It may go if it can't fail, or if one of
// its roles is in the same state and the other has nothing to add.
spec fn Tracker.allows(self, fate: Fate, store: Store<M>, state: State, members: [Id; 2]) -> Bool {
  first = @roles[0].monitor_of(store.objects, members[0])
  second = @roles[1].monitor_of(store.objects, members[1])
  like_first = first != dropped and store.trails.state_of(first) == state
  like_second = second != dropped and store.trails.state_of(second) == state
  living = living_in(store.objects, members)
  match fate {
    :needed => not @machine.is_safe(state, living)
    :redundant => like_first and is_idle(second) or like_second and is_idle(first)
    :finished => @machine.is_safe(state, living)
      or like_first and not living.second
      or like_second and not living.first
  }
}

fn Tracker.settle_pair(edit self, edit store: Store<M>, pair: Id) {
  spec was = (old @pairs).monitor_of(pair)
  spec state = (old store).trails.state_of(was)
  spec both = (old @pairs).members_of(pair)
  spec is_finished = (old self).allows(:finished, old store, state, both)
  spec is_redundant = (old self).allows(:redundant, old store, state, both)
  proved require was != dropped
  claim store.objects.has_same_flags(old store.objects)
  claim before Pairs<M>.set_monitor(pairs, row, _) { pairs.members_of(row) == both }
  claim before Pairs<M>.remove(pairs, _, row) { pairs.members_of(row) == both }
  claim before Pairs<M>.remove { is_finished or is_redundant }
  claim before Pairs<M>.set_monitor(_, _, next) { is_finished or is_redundant and next == fresh }
  claim (old self).allows(:needed, old store, state, both) or not has_steps(@pairs.monitor_of(pair))

  members = @pairs.members(pair)
  monitor = @pairs.monitor(pair)
  fate = @fate(store, monitor, members)
  if fate is :needed { return }

  @count_pair(edit store, members, monitor, is_entering: false)
  if fate is :finished and @needs_marker(store, members) {
    @pairs.set_monitor(pair, dropped)
    @pairs.move(edit store.objects, pair, is_first: false)
  } else {
    if fate is :redundant { @expose_roles(edit store, pair, members) }
    @remove_pair(edit store, pair)
  }

  store.trails.release(monitor)
  store.count_monitors(-1)
}

inline fn Tracker.fate(self, store: Store<M>, monitor: Monitor, members: [Id; 2]) -> Fate {
  claim monitor == dropped or @allows(result, store, store.trails.state_of(monitor), members)

  living = living_among(store.objects, members)
  if not @machine.can_fail(store.trails.state(monitor), living) { return :finished }

  // With one object gone, a pair that matches the other's own monitor always will, so it will never
  // have a violation of its own.
  [first, second] = @own_monitors(store, members)
  matches_first = store.trails.agree(monitor, first)
  matches_second = store.trails.agree(monitor, second)
  if matches_first and not living.second or matches_second and not living.first { return :finished }
  if not (matches_first and is_idle(second) or matches_second and is_idle(first)) { return :needed }

  // With both roles idle, an event about one object is reported for that object alone.
  if is_idle(monitor) and not @can_fail_on_meeting { return :redundant }

  // The pair may have made a round trip that its stand-in hasn't.
  stand_in = stand_in_of(store.trails, first, second)
  if monitor == stand_in { :redundant } else { :needed }
}

// A role is about to stand in for this pair again, so no leap may go over it.
inline fn Tracker.expose_roles(edit self, edit store: Store<M>, pair: Id, members: [Id; 2]) {
  for side in 0..2 {
    if @leaps.get(pair, 1 - side) == nowhere { continue }
    own = @roles[side].monitor(store.objects, members[side])
    if is_active(own) {
      @roles[side].move_to_end(store.objects, members[side], store.trails.state(own))
    }
  }
}

// Removes the markers that became needless when this role was spent.
fn Tracker.sweep_markers(edit self, edit store: Store<M>, side: Side, id: Id) {
  var walk = @pairs.walk(store.objects, side, id)
  while @pairs.next(edit walk) is some(pair) {
    decreases walk.steps_left

    if @pairs.monitor(pair) == dropped { @settle_marker(edit store, pair) }
  }
}

fn Tracker.settle_marker(edit self, edit store: Store<M>, marker: Id) {
  proved require @pairs.monitor_of(marker) == dropped

  if not @needs_marker(store, @pairs.members(marker)) { @remove_pair(edit store, marker) }
}

inline fn Tracker.needs_marker(self, store: Store<M>, members: [Id; 2]) -> Bool {
  not @own_monitors(store, members).has(dropped) and members.any(id => store.objects.is_living(id))
}

inline fn Tracker.remove_pair(edit self, edit store: Store<M>, pair: Id) {
  @pairs.set_monitor(pair, fresh)
  @pairs.remove(edit store.objects, pair)
}
