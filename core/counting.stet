// Keeps the tallies that let an event pass by monitors which wouldn't react.
//
// An active role is counted as a pair with `no_row`, since it stands in for its pairs with anyone.
// So an input's tally for `no_row` is how many roles on the other side would react. An idle
// object's tally in `by_role` says how many of those don't stand in for it, as their pair is
// stored.

part of tracker

// An idle object's event that the first state reacts to isn't skipped, whatever pairs are stored.
fn census_by_role(machine: Machine, side: Side, edit layout: Layout) -> Census {
  census_for(machine, edit layout, input => {
    machine.pattern(input).is_only_about(1 - side) and can_skip(machine, input)
  })
}

inline fn tally_of<M: Memory>(store: Store<M>, census: Census, input: u32, id: Id) -> Int {
  store.tallies.get(census.tally(input) else panic("the input is one that's counted"), id)
}

// Whether an event about one object may concern its own monitor, a pair's or a stand-in.
inline fn Tracker.may_react(self, store: Store<M>, side: Side, id: Id, input: u32) -> Bool {
  @machine.reacts(start, input)
    or tally_of(store, @census, input, id) > 0
    or @lacks_pairs(store, side, id, input)
}

// Whether some role that would react to this object's event has no live pair with it. The input
// has to be one that the first state doesn't react to.
inline fn Tracker.lacks_pairs(self, store: Store<M>, side: Side, id: Id, input: u32) -> Bool {
  reacting = tally_of(store, @census, input, no_row)
  stored = tally_of(store, @by_role[1 - side], input, id)
  if reacting != stored + 1 { return reacting > stored }

  // The one that's left may be the object's own other role, which is no partner.
  other = @roles[1 - side].monitor(store.objects, id)
  not is_active(other) or not @machine.reacts(store.trails.state(other), input)
}

// Counts a role that has just entered this state, or else one that's leaving it.
inline fn Tracker.count_role(
  self,
  edit store: Store<M>,
  side: Side,
  id: Id,
  state: State,
  is_entering: Bool,
) {
  store.tallies.count(@census.shares(state), in_order(side, id, no_row), is_entering)
  shares = @by_role[side].shares(state)
  if shares.is_empty() { return }

  var walk = @pairs.walk(store.objects, side, id)
  while @pairs.next(edit walk) is some(pair) and @pairs.monitor(pair) != dropped {
    decreases walk.steps_left

    store.tallies.count(shares, @pairs.members(pair), is_entering)
  }
}

// Counts a pair that has just been stored, or else one that's being removed or made a marker.
inline fn Tracker.count_pair(
  self,
  edit store: Store<M>,
  members: [Id; 2],
  monitor: Monitor,
  is_entering: Bool,
) {
  store.tallies.count(@census.shares(store.trails.state(monitor)), members, is_entering)
  for side in 0..2 {
    own = @roles[side].monitor(store.objects, members[side])
    if is_active(own) {
      store.tallies.count(@by_role[side].shares(store.trails.state(own)), members, is_entering)
    }
  }
}
