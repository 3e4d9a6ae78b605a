// What one rule knows about each object, in each of the rule's parameters.

import ./objects { Object, Resident }
import ./pool { Id, Pool }
import ./trails { Monitor, fresh }

// A parameter's position in its rule.
pub type Side = Int where 0 <= it <= 1

// An object in one parameter of one rule. Its monitor gets the events about that object alone.
pub data Role { object: Object, monitor: Monitor = fresh }

pub type Roles { pool: Pool<Role>, by_slot: [List<Id<Role>?>; 2] }

pub fn Roles.new() -> Roles { Roles { pool: Pool.new(), by_slot: [[], []] } }

pub inline fn Roles.at(self, id: Id<Role>) -> edit Role { @pool.at(id) }

pub inline fn Roles.find(self, side: Side, resident: Resident) -> Id<Role>? {
  try @by_slot[side].get(resident.slot)
}

pub fn Roles.add(edit self, side: Side, resident: Resident) -> Id<Role> {
  id = @pool.add(Role { object: resident.object })
  @by_slot[side].grow_to(Int(resident.slot) + 1, none)
  @by_slot[side][resident.slot] = id
  id
}

// Takes a freed object's role out of reach of events, since its slot will go to a new object.
pub inline fn Roles.evict(edit self, side: Side, resident: Resident) -> Id<Role>? {
  id = try @find(side, resident)
  @by_slot[side][resident.slot] = none
  id
}
