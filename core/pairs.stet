// The monitors that one rule keeps for pairs of objects. A pair is found from both of its roles by
// a hash table, and from either one by a linked list that starts in that role.

import ./pool { Id, Pool }
import ./roles { Role, Roles, Side }
import ./trails { Monitor }

// Each array has an item for each side.
pub type Pair {
  pub readonly roles: [Id<Role>; 2],
  pub monitor: Monitor,
  pub readonly next: [Id<Pair>?; 2] = [none, none],
}

pub type Pairs { pool: Pool<Pair>, by_roles: Map<u64, Id<Pair>> }

pub fn Pairs.new() -> Pairs { Pairs { pool: Pool.new(), by_roles: Map() } }

pub inline fn Pairs.at(self, id: Id<Pair>) -> edit Pair { @pool.at(id) }

pub inline fn Pairs.find(self, members: [Id<Role>; 2]) -> Id<Pair>? { @by_roles.get(key(members)) }

pub fn Pairs.add(
  edit self,
  edit roles: Roles,
  members: [Id<Role>; 2],
  monitor: Monitor,
) -> Id<Pair> {
  id = @pool.add(Pair { roles: members, monitor })
  @by_roles[key(members)] = id
  for side in 0..2 { @link(edit roles, side, id) }
  id
}

inline fn Pairs.link(edit self, edit roles: Roles, side: Side, id: Id<Pair>) {
  @at(id).next[side] = replace(edit roles.at(@at(id).roles[side]).first_pair, id)
}

inline fn key(members: [Id<Role>; 2]) -> u64 {
  (u64(members[0].number()) << 32) | u64(members[1].number())
}
