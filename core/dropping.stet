// Drops the monitors that can no longer fail, and those that another one can stand in for.
//
// A pair that isn't stored is normally taken to match one of its roles. So a dropped pair leaves a
// marker, or a later event would bring it back from the wrong state. It needs none if one of its
// roles is spent, since a spent role gets no new pairs, or if neither object can have more events.

part of tracker

fn Tracker.free_role(edit self, side: Side, id: Id<Role>) {
  // An idle role has no more to say once it's freed, since it matches whatever its partner does.
  role = @roles.at(id)
  if role.status is :idle or role.status is :active and not @can_fail_alone(side, role) {
    @trails.release(@roles.spend(side, id))
  }

  @sweep_markers(side, id)
  var next = @roles.at(id).first_pair
  while next is some(pair) {
    next = @pairs.at(pair).next[side]
    @visits += 1
    @settle_pair_of(side, pair)
  }

  @roles.remove_if_unused(id)
}

// Drops a living object's own monitor, if its latest move has put it out of danger.
inline fn Tracker.settle_role(edit self, side: Side, id: Id<Role>) {
  if @can_fail_alone(side, @roles.at(id)) { return }
  @trails.release(@roles.spend(side, id))
  @sweep_markers(side, id)
}

// A role's monitor stands in for its pairs with objects that may not even exist yet.
inline fn Tracker.can_fail_alone(self, side: Side, role: Role) -> Bool {
  [first, second] = in_order(side, not role.is_freed, true)
  @machine.can_fail(role.state, Living { first, second })
}

// Settles a pair that was reached from this side. That may have been its partner's last use.
inline fn Tracker.settle_pair_of(edit self, side: Side, id: Id<Pair>) {
  partner = @pairs.at(id).roles[1 - side]
  @settle_pair(id)
  @roles.remove_if_unused(partner)
}

// What to do with a pair. One that's `redundant` can be stored again if it's needed.
type Fate = needed | redundant | finished

inline fn Tracker.settle_pair(edit self, id: Id<Pair>) {
  monitor = @pairs.at(id).monitor
  first = @roles.at(@pairs.at(id).roles[0])
  second = @roles.at(@pairs.at(id).roles[1])
  match @fate(monitor, first, second) {
    :needed => return
    :finished if needs_marker(first, second) => @pairs.make_marker(edit @roles, id)
    :finished | :redundant => @pairs.remove(edit @roles, id)
  }

  @trails.release(monitor)
}

inline fn Tracker.fate(self, monitor: Monitor, first: Role, second: Role) -> Fate {
  living = Living { first: not first.is_freed, second: not second.is_freed }
  if not @machine.can_fail(@trails.state(monitor), living) { return :finished }

  // With one object gone, a pair that matches the other's own monitor always will.
  matches_first = @matches(monitor, first)
  matches_second = @matches(monitor, second)
  if matches_first and second.is_freed or matches_second and first.is_freed { return :finished }

  if matches_first and second.status is :idle or matches_second and first.status is :idle {
    return :redundant
  }

  :needed
}

inline fn Tracker.matches(self, monitor: Monitor, role: Role) -> Bool {
  role.status is not :spent and @trails.agree(monitor, role.monitor)
}

// Removes the markers that became needless when this role was spent or its object was freed.
inline fn Tracker.sweep_markers(edit self, side: Side, id: Id<Role>) {
  var next = @roles.at(id).first_marker
  while next is some(marker) {
    next = @pairs.at(marker).next[side]
    [first, second] = @pairs.at(marker).roles
    if not needs_marker(@roles.at(first), @roles.at(second)) { @pairs.remove(edit @roles, marker) }
  }
}

inline fn needs_marker(one: Role, other: Role) -> Bool {
  one.status is not :spent and other.status is not :spent and not (one.is_freed and other.is_freed)
}
