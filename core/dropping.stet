// Drops the monitors that can no longer fail, and those that another one can stand in for.
//
// A pair that isn't stored is normally taken to match one of its roles. So a dropped pair leaves a
// marker, or a later event would bring it back from the wrong state. It needs none if one of its
// roles is spent, since a spent role gets no new pairs, or if neither object can have more events.

part of tracker

// The object has just been freed.
pub inline fn Tracker.free(edit self, edit store: Store<M>, id: Id) {
  for side in 0..2 {
    if @roles[side].has_started(store.objects, id) { @free_role(edit store, side, id) }

    var walk = @pairs.walk(store.objects, side, id)
    while @pairs.next(edit walk) is some(pair) {
      if @pairs.monitor(pair, 0) == dropped {
        @settle_marker(edit store, pair)
      } else {
        store.visits += 1
        @settle_pair(edit store, pair)
      }
    }
  }
}

// A role's monitor stands in for its pairs with objects that may not even exist yet. If one of
// those could fail, the role stays for good.
fn Tracker.free_role(edit self, edit store: Store<M>, side: Side, id: Id) {
  own = @roles[side].monitor(store.objects, id)
  [first, second] = in_order(side, false, true)
  if is_active(own) and @machine.can_fail(store.trails.state(own), Living { first, second }) {
    store.objects.hold(id)
  } else {
    @clear_role(edit store, side, id, own)
    store.trails.release(own)
  }
}

// What to do with a pair. One that's `redundant` can be stored again if it's needed.
type Fate = needed | redundant | finished

fn Tracker.settle_pair(edit self, edit store: Store<M>, pair: Id) {
  members = @pairs.members(pair)
  monitor = @pairs.monitor(pair, 0)
  match @fate(store, monitor, members) {
    :needed => return
    :finished if @needs_marker(store, members) => {
      @pairs.set_monitor(pair, 0, dropped)
      @pairs.move(edit store.objects, pair, is_first: false)
    }
    :finished | :redundant => @remove_pair(edit store, pair)
  }

  store.trails.release(monitor)
  store.monitor_count -= 1
}

inline fn Tracker.fate(self, store: Store<M>, monitor: Monitor, members: [Id; 2]) -> Fate {
  living = living_among(store.objects, members)
  if not @machine.can_fail(store.trails.state(monitor), living) { return :finished }

  // With one object gone, a pair that matches the other's own monitor always will.
  [first, second] = @own_monitors(store, members)
  matches_first = store.trails.agree(monitor, first)
  matches_second = store.trails.agree(monitor, second)
  if matches_first and not living.second or matches_second and not living.first { return :finished }
  if matches_first and second == fresh or matches_second and first == fresh { return :redundant }
  :needed
}

// Removes the markers that became needless when this role was spent.
fn Tracker.sweep_markers(edit self, edit store: Store<M>, side: Side, id: Id) {
  var walk = @pairs.walk(store.objects, side, id)
  while @pairs.next(edit walk) is some(pair) {
    if @pairs.monitor(pair, 0) == dropped { @settle_marker(edit store, pair) }
  }
}

fn Tracker.settle_marker(edit self, edit store: Store<M>, marker: Id) {
  if not @needs_marker(store, @pairs.members(marker)) { @remove_pair(edit store, marker) }
}

inline fn Tracker.needs_marker(self, store: Store<M>, members: [Id; 2]) -> Bool {
  not @own_monitors(store, members).has(dropped) and members.any(id => store.objects.is_living(id))
}

inline fn Tracker.remove_pair(edit self, edit store: Store<M>, pair: Id) {
  @pairs.set_monitor(pair, 0, fresh)
  @pairs.remove(edit store.objects, pair)
}
