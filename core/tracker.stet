// Runs the monitors of one rule.
//
// A rule about pairs holds for every two objects, but most pairs never need a monitor of their own.
// Until an event names both, and while one of the two roles is idle, the pair's monitor would be a
// copy of the other role's, so that one stands in for it. A pair is stored when that stops being
// true: when an event names both objects, or when the idle one has an event that moves either its
// own monitor or the pair's. So every pair of two active roles is stored, until
// it's dropped.

part dropping

import ./machine { Living, Machine, State, start }
import ./objects { Object, Resident }
import ./pairs { Pair, Pairs }
import ./pool { Id }
import ./roles { Role, Roles, Side }
import ./trails { Monitor, Step, Trails }
import ./violations { Reports }

pub type Tracker {
  machine: Machine,
  rule: Size,
  // How many times an event or a free has looked at a monitor.
  pub readonly visits: Int = 0,
  roles: Roles,
  pairs: Pairs,
  trails: Trails,
}

pub fn Tracker.new(take machine: Machine, rule: Size) -> Tracker {
  Tracker { roles: Roles(machine.state_count), machine, rule, pairs: Pairs(), trails: Trails() }
}

// An idle role's monitor isn't counted, since it has nothing to remember.
pub fn Tracker.monitor_count(self) -> Int { @roles.active_count.sum() + @pairs.monitor_count() }

pub fn Tracker.record_count(self) -> Int { @roles.count() + @pairs.count() + @trails.link_count() }

// Handles an event that matches one of the machine's inputs.
pub fn Tracker.observe(
  edit self,
  number: Int,
  input: u32,
  objects: [Resident],
  edit found: Reports,
) {
  step = Step { number, input }
  match @machine.inputs[input].pattern.arguments {
    [:first] => @observe_one(0, objects[0], step, edit found)
    [:second] => @observe_one(1, objects[0], step, edit found)
    [:first, :second] => @observe_both([objects[0], objects[1]], step, edit found)
    [:second, :first] => @observe_both([objects[1], objects[0]], step, edit found)
    else => panic("the parser accepts no other pattern")
  }
}

pub fn Tracker.free(edit self, resident: Resident) {
  for side in 0..2 {
    if @roles.evict(side, resident) is some(id) { @free_role(side, id) }
  }
}

// Advances an object's own monitor, and those of all its pairs.
fn Tracker.observe_one(edit self, side: Side, resident: Resident, step: Step, edit found: Reports) {
  known = @roles.find(side, resident)
  has_partners = @roles.active_count[1 - side] > 0
  if known is none and not has_partners and not @machine.reacts(start, step.input) { return }

  id = known else @roles.add(side, resident)
  if has_partners and @roles.at(id).status is :idle { @store_pairs_of(side, id, step.input) }

  // This is the object's own monitor as it was before the event, if the event offends it.
  var offended: Monitor? = none, has_moved = false
  if @roles.at(id).status is not :spent {
    @visits += 1
    own = @roles.at(id).monitor
    move = @machine.move(@trails.state(own), step.input)
    if move.is_violation {
      @report(edit found, in_order(side, resident.object, none), own, step)
      offended = @trails.share(own)
    }

    has_moved = move.to != @trails.state(own)
    if has_moved { @move_role(side, id, move.to, step) }
  }

  var next = @roles.at(id).first_pair
  while next is some(pair) {
    next = @pairs.at(pair).next[side]
    @visits += 1

    // If neither monitor reacts, this pair's fate is unchanged, and its partner needn't be fetched.
    if not has_moved and not @machine.reacts(@trails.state(@pairs.at(pair).monitor), step.input) {
      continue
    }

    // The object's own violation covers each pair that got there by the same events.
    is_covered = offended is some(own) and @trails.agree(@pairs.at(pair).monitor, own)
    @advance_pair(pair, step, is_covered, edit found)
    @settle_pair_of(side, pair)
  }

  if offended is some(own) { @trails.release(own) }
}

inline fn Tracker.move_role(edit self, side: Side, id: Id<Role>, to: State, step: Step) {
  @roles.set_monitor(side, id, @trails.advance(@roles.at(id).monitor, to, step), to)
  @settle_role(side, id)
}

// Advances the one pair that an event about two objects concerns.
fn Tracker.observe_both(edit self, residents: [Resident; 2], step: Step, edit found: Reports) {
  members = [@role_of(0, residents[0]), @role_of(1, residents[1])]
  pair = @pairs.find(members) else {
    monitor = @stand_in(members) else return
    if not @machine.reacts(@trails.state(monitor), step.input) { return }
    @store_pair(members, monitor)
  }

  if @pairs.at(pair).is_marker { return }
  @visits += 1
  @advance_pair(pair, step, false, edit found)
  @settle_pair(pair)
}

// The monitor of a pair that isn't stored. It has none if it was dropped along with one of its
// roles.
inline fn Tracker.stand_in(self, members: [Id<Role>; 2]) -> Monitor? {
  first = @roles.at(members[0])
  second = @roles.at(members[1])
  if first.status is :spent or second.status is :spent { return none }
  if first.status is :idle { second.monitor } else { first.monitor }
}

inline fn Tracker.role_of(edit self, side: Side, resident: Resident) -> Id<Role> {
  @roles.find(side, resident) else @roles.add(side, resident)
}

// Stores each pair of an idle role that its partner's monitor can't stand in for after this input.
fn Tracker.store_pairs_of(edit self, side: Side, id: Id<Role>, input: u32) {
  becomes_active = @machine.move(start, input).to != start
  for state in 0..@machine.state_count {
    if not becomes_active and not @machine.reacts(u32(state), input) { continue }

    for rank in 0..@roles.by_state[1 - side][state].size {
      partner = @roles.by_state[1 - side][state][rank]
      members = in_order(side, id, partner)
      if @roles.at(partner).object != @roles.at(id).object and @pairs.find(members) is none {
        _ = @store_pair(members, @roles.at(partner).monitor)
      }
    }
  }
}

inline fn Tracker.store_pair(edit self, members: [Id<Role>; 2], monitor: Monitor) -> Id<Pair> {
  @pairs.add(edit @roles, members, @trails.share(monitor))
}

inline fn Tracker.advance_pair(
  edit self,
  id: Id<Pair>,
  step: Step,
  is_covered: Bool,
  edit found: Reports,
) {
  move = @machine.move(@trails.state(@pairs.at(id).monitor), step.input)
  if move.is_violation and not is_covered {
    [first, second] = @pairs.at(id).roles
    bound: [Object?; 2] = [@roles.at(first).object, @roles.at(second).object]
    @report(edit found, bound, @pairs.at(id).monitor, step)
  }

  @pairs.at(id).monitor = @trails.advance(@pairs.at(id).monitor, move.to, step)
}

// Puts `own` on its side, and `other` on the other one.
inline fn in_order<T: Plain>(side: Side, own: T, other: T) -> [T; 2] {
  if side == 0 { [own, other] } else { [other, own] }
}

// Reports a monitor that's about to take an offending step.
fn Tracker.report(self, edit found: Reports, bound: [Object?; 2], monitor: Monitor, last: Step) {
  found.add(@machine, @rule, bound, @trails.steps(monitor) + [last])
}
