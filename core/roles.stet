// A role is an object in one parameter of a rule about pairs. Its monitor gets the events about
// that object alone.
//
// A role is idle while its monitor is fresh, and spent once that has been dropped, which is for
// good. In between it's active, and only then does it take a row.

import ./layout { Layout, RuleField }
import ./machine { Machine, Side, State, start }
import ./memory { Draft, Memory }
import ./objects { Objects }
import ./rows { Field, Id, Rows, no_row }
import ./trails { Monitor, dropped, fresh, is_active }

const object_field: Field = 0

// Where the role is in the list for its state.
const rank_field: Field = 4
const monitor_field: Field = 8
const role_width: Field = 16

// All the spent roles of living objects share this row.
const spent_row: Id = 1

pub type Roles<M: Memory> {
  rows: Rows<M>,
  // Where an object's row names its role. There's no need for that if the role is always idle.
  role_field: RuleField?,
  // The active roles in each state. Only the last row of a list is removed, so it has no gaps.
  by_state: List<Rows<M>>,
}
  claim @rows.width == role_width

pub spec fn Roles.monitor_of(self, objects: Objects<M>, id: Id) -> Monitor {
  opaque
  role = if @role_field is some(field) { objects.word(id, field) } else { no_row }
  if role != no_row { return @rows.long_word(role, monitor_field) }
  if objects.lives(id) { fresh } else { dropped }
}

pub fn Roles.new(machine: Machine, side: Side, edit layout: Layout) -> Roles<M> {
  var rows = Rows<M>.new(role_width)
  rows.set64(rows.add(), monitor_field, dropped)
  can_start = machine.openers().any(pattern => pattern.is_only_about(side))
  role_field: RuleField? = if can_start { layout.field(4) } else { none }
  Roles { rows, role_field, by_state: List.filled_by(machine.state_count, _ => Rows<M>.new(4)) }
}

pub fn Roles.draft(self) -> Roles<Draft> {
  Roles {
    rows: @rows.draft(),
    role_field: @role_field,
    by_state: @by_state.map(list => list.draft()),
  }
}

// An idle role has no more to say once it's freed, since it matches whatever its partner does.
pub inline fn Roles.monitor(self, objects: Objects<M>, id: Id) -> Monitor {
  claim result == @monitor_of(objects, id)

  role = @role_of(objects, id)
  if role != no_row { return @rows.get64(role, monitor_field) }
  if objects.is_living(id) { fresh } else { dropped }
}

// Whether a role is active or was spent while its object lived.
pub inline fn Roles.has_started(self, objects: Objects<M>, id: Id) -> Bool {
  @role_of(objects, id) != no_row
}

// Every row but `spent_row` is an active role.
pub inline fn Roles.active_count(self) -> Int { Int(@rows.count) - 1 }

pub inline fn Roles.count_in(self, state: State) -> Int { @by_state[state].count }

// Returns the object of one of a state's active roles. Ranks count from 1.
pub inline fn Roles.object_in(self, state: State, rank: Id) -> Id {
  @rows.get32(@by_state[state].get32(rank, 0), object_field)
}

// Gives an idle role a monitor, which is in this state unless it was dropped.
pub inline fn Roles.put(
  edit self,
  edit objects: Objects<M>,
  id: Id,
  monitor: Monitor,
  state: State,
) {
  if monitor == fresh { return }

  var role = spent_row
  if is_active(monitor) {
    role = @rows.add()
    @rows.set32(role, object_field, id)
    @rows.set64(role, monitor_field, monitor)
    @rank(state, @by_state[state].add(), role)
  }

  objects.set32(id, @role_field else panic("a role that moves has a field"), role)
}

// Makes a role idle. If it's active, it has to be in this state.
pub inline fn Roles.clear(edit self, edit objects: Objects<M>, id: Id, state: State) {
  role = @role_of(objects, id)
  objects.set32(id, @role_field else return, no_row)
  if role == no_row or role == spent_row { return }

  last = u32(@count_in(state))
  @rank(state, @rows.get32(role, rank_field), @by_state[state].get32(last, 0))
  @by_state[state].remove(last)
  @rows.remove(role)
}

inline fn Roles.role_of(self, objects: Objects<M>, id: Id) -> Id {
  objects.get32(id, @role_field else return no_row)
}

inline fn Roles.rank(edit self, state: State, rank: Id, role: Id) {
  @by_state[state].set32(rank, 0, role)
  @rows.set32(role, rank_field, rank)
}
