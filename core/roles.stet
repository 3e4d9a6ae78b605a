// What one rule knows about each object, in each of the rule's parameters.

import ./machine { State, start }
import ./objects { Object, Resident }
import ./pairs { Pair }
import ./pool { Id, Pool }
import ./trails { Monitor, fresh }

// A parameter's position in its rule.
pub type Side = Int where 0 <= it <= 1

// A role is idle while its monitor is in the rule's first state, active while it's in another one,
// and spent once it has been dropped. A spent role stays spent.
pub type Status = idle | active | spent

// An object in one parameter of one rule. Its monitor gets the events about that object alone.
pub type Role {
  pub readonly object: Object,
  pub readonly monitor: Monitor = fresh,
  pub readonly state: State = start,
  pub readonly status: Status = :idle,
  pub readonly is_freed: Bool = false,
  pub first_pair: Id<Pair>? = none,
  pub first_marker: Id<Pair>? = none,
  // Where an active role is in the list for its state.
  rank: u32 = 0,
}

pub type Roles {
  pool: Pool<Role>,
  by_slot: [List<Id<Role>?>; 2],
  // For each side, the active roles in each state.
  pub readonly by_state: [List<List<Id<Role>>>; 2],
  pub readonly active_count: [Int; 2] = [0, 0],
}

pub fn Roles.new(state_count: Size) -> Roles {
  by_state = List.filled(state_count, List<Id<Role>>())
  Roles { pool: Pool.new(), by_slot: [[], []], by_state: [by_state, by_state] }
}

pub fn Roles.count(self) -> Int { @pool.count() }

pub inline fn Roles.at(self, id: Id<Role>) -> edit Role { @pool.at(id) }

pub inline fn Roles.find(self, side: Side, resident: Resident) -> Id<Role>? {
  try @by_slot[side].get(resident.slot)
}

pub fn Roles.add(edit self, side: Side, resident: Resident) -> Id<Role> {
  id = @pool.add(Role { object: resident.object })
  @by_slot[side].grow_to(Int(resident.slot) + 1, none)
  @by_slot[side][resident.slot] = id
  id
}

// Takes a freed object's role out of reach of events, since its slot will go to a new object.
pub inline fn Roles.evict(edit self, side: Side, resident: Resident) -> Id<Role>? {
  id = try @find(side, resident)
  @by_slot[side][resident.slot] = none
  @at(id).is_freed = true
  id
}

pub inline fn Roles.set_monitor(
  edit self,
  side: Side,
  id: Id<Role>,
  monitor: Monitor,
  state: State,
) {
  if @at(id).status is :active { @unlist(side, id) }
  @at(id).monitor = monitor
  @at(id).state = state
  @at(id).status = if state == start { :idle } else { :active }
  if @at(id).status is :active { @list(side, id) }
}

// Returns the role's monitor, for the caller to release.
pub inline fn Roles.spend(edit self, side: Side, id: Id<Role>) -> Monitor {
  if @at(id).status is :active { @unlist(side, id) }
  @at(id).status = :spent
  replace(edit @at(id).monitor, fresh)
}

// A freed object's role has to stay while it or one of its pairs can still fail.
pub inline fn Roles.remove_if_unused(edit self, id: Id<Role>) {
  role = @at(id)
  if role.is_freed and role.status is :spent and role.first_pair is none { @pool.remove(id) }
}

inline fn Roles.list(edit self, side: Side, id: Id<Role>) {
  edit role = @pool.at(id)
  edit peers = @by_state[side][role.state]
  role.rank = u32(peers.size)
  peers.push(id)
  @active_count[side] += 1
}

inline fn Roles.unlist(edit self, side: Side, id: Id<Role>) {
  rank = @at(id).rank
  edit peers = @by_state[side][@pool.at(id).state]
  _ = peers.swap_remove(rank)
  if peers.get(rank) is some(moved) { @pool.at(moved).rank = rank }
  @active_count[side] -= 1
}
