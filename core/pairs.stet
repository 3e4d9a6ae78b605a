// The monitors that one rule keeps for pairs of objects. A pair is found from both of its roles by
// a hash table, and from either one by a linked list that starts in that role.
//
// A marker is a pair whose monitor was dropped. It's on separate lists, which no event walks.

import ./pool { Id, Pool }
import ./roles { Role, Roles, Side }
import ./trails { Monitor, fresh }

// Each array has an item for each side.
pub type Pair {
  pub readonly roles: [Id<Role>; 2],
  pub monitor: Monitor,
  pub readonly is_marker: Bool = false,
  pub readonly next: [Id<Pair>?; 2] = [none, none],
  previous: [Id<Pair>?; 2] = [none, none],
}

pub type Pairs { pool: Pool<Pair>, by_roles: Map<u64, Id<Pair>>, marker_count: Int = 0 }

pub fn Pairs.new() -> Pairs { Pairs { pool: Pool.new(), by_roles: Map() } }

pub fn Pairs.count(self) -> Int { @pool.count() }

pub fn Pairs.monitor_count(self) -> Int { @pool.count() - @marker_count }

pub inline fn Pairs.at(self, id: Id<Pair>) -> edit Pair { @pool.at(id) }

pub inline fn Pairs.find(self, members: [Id<Role>; 2]) -> Id<Pair>? { @by_roles.get(key(members)) }

pub fn Pairs.add(
  edit self,
  edit roles: Roles,
  members: [Id<Role>; 2],
  monitor: Monitor,
) -> Id<Pair> {
  id = @pool.add(Pair { roles: members, monitor })
  @by_roles[key(members)] = id
  for side in 0..2 { @link(edit roles, side, id) }
  id
}

// The caller releases the pair's monitor.
pub fn Pairs.make_marker(edit self, edit roles: Roles, id: Id<Pair>) {
  for side in 0..2 { @unlink(edit roles, side, id) }
  @at(id).monitor = fresh
  @at(id).is_marker = true
  @marker_count += 1
  for side in 0..2 { @link(edit roles, side, id) }
}

// The caller releases the pair's monitor.
pub fn Pairs.remove(edit self, edit roles: Roles, id: Id<Pair>) {
  for side in 0..2 { @unlink(edit roles, side, id) }
  @marker_count -= Int(@at(id).is_marker)
  _ = @by_roles.swap_remove(key(@at(id).roles))
  @pool.remove(id)
}

inline fn Pairs.link(edit self, edit roles: Roles, side: Side, id: Id<Pair>) {
  next = replace_first(edit roles, side, @at(id), id)
  @at(id).next[side] = next
  @at(id).previous[side] = none
  if next is some(after) { @at(after).previous[side] = id }
}

inline fn Pairs.unlink(edit self, edit roles: Roles, side: Side, id: Id<Pair>) {
  next = @at(id).next[side]
  previous = @at(id).previous[side]
  if next is some(after) { @at(after).previous[side] = previous }
  match previous {
    some(before) => @at(before).next[side] = next
    none => _ = replace_first(edit roles, side, @at(id), next)
  }
}

// Changes the start of the list that this pair belongs on, and returns what was there.
inline fn replace_first(edit roles: Roles, side: Side, pair: Pair, first: Id<Pair>?) -> Id<Pair>? {
  edit role = roles.at(pair.roles[side])
  if pair.is_marker {
    replace(edit role.first_marker, first)
  } else {
    replace(edit role.first_pair, first)
  }
}

inline fn key(members: [Id<Role>; 2]) -> u64 {
  (u64(members[0].number()) << 32) | u64(members[1].number())
}
