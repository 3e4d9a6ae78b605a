// A role is an object in one parameter of a rule about pairs. Its monitor gets the events about
// that object alone.
//
// A role is idle while its monitor is in the first state, and spent once that has been dropped,
// which is for good. In between it's active. It only takes a row if its monitor has steps, which
// an idle one has if it's resting.

import ./layout { Layout, RuleField }
import ./machine { Machine, State, start }
import ./memory { Draft, Memory }
import ./monitors { Monitor, dropped, fresh, has_steps }
import ./objects { Objects }
import ./rows { Field, Id, Rows, no_row }
import ./rules { Side }

const object_field: Field = 0

// The role's neighbors in the list for its state.
const previous_field: Field = 4
const next_field: Field = 8

// Each role that joins a list gets a higher ticket than any before it. A removed row's is 0.
const ticket_field: Field = 12
const monitor_field: Field = 20
const role_width: Field = 28

// All the spent roles of living objects share this row.
const spent_row: Id = 1

// An active role's place in its list, which is lost when the role moves or goes.
pub data Place { role: Id, ticket: u64 }

pub const nowhere = Place { role: no_row, ticket: 0 }

type Ends { first: Id = no_row, last: Id = no_row }

pub type Roles<M: Memory> {
  rows: Rows<M>,
  // Where an object's row names its role. There's no need for that if the role is always idle.
  role_field: RuleField?,
  // The list of the rows in each state, in the order that they got there.
  by_state: List<Ends>,
  pub readonly active_count: Int = 0,
  last_ticket: u64 = 0,
}
  claim @rows.width == role_width

pub spec fn Roles.monitor_of(self, objects: Objects<M>, id: Id) -> Monitor {
  opaque
  role = if @role_field is some(field) { objects.word(id, field) } else { no_row }
  if role != no_row { return @rows.long_word(role, monitor_field) }
  if objects.lives(id) { fresh } else { dropped }
}

pub fn Roles.new(machine: Machine, side: Side, edit layout: Layout) -> Roles<M> {
  can_start = machine.openers().any(pattern => pattern.is_only_about(side))
  role_field: RuleField? = if can_start { layout.field(4) } else { none }
  all_idle(role_field, machine.state_count)
}

// Forgets every role. The objects have to be forgotten too, since their rows lead to the roles.
pub fn Roles.restart(edit self) { self = all_idle(@role_field, @by_state.size) }

fn all_idle<M: Memory>(role_field: RuleField?, state_count: Size) -> Roles<M> {
  var rows = Rows<M>.new(role_width)
  rows.set64(rows.add(), monitor_field, dropped)
  Roles { rows, role_field, by_state: List.filled(state_count, Ends {}) }
}

pub fn Roles.draft(self) -> Roles<Draft> {
  Roles {
    rows: @rows.draft(),
    role_field: @role_field,
    by_state: @by_state,
    active_count: @active_count,
    last_ticket: @last_ticket,
  }
}

// An idle role has no more to say once it's freed, since it matches whatever its partner does.
pub inline fn Roles.monitor(self, objects: Objects<M>, id: Id) -> Monitor {
  claim result == @monitor_of(objects, id)

  role = @role_of(objects, id)
  if role != no_row { return @rows.get64(role, monitor_field) }
  if objects.is_living(id) { fresh } else { dropped }
}

// Whether a role has a row, or was spent while its object lived.
pub inline fn Roles.has_started(self, objects: Objects<M>, id: Id) -> Bool {
  @role_of(objects, id) != no_row
}

// This leaves out `spent_row`.
pub fn Roles.record_count(self) -> Int { Int(@rows.count) - 1 }

// These two go through a state's active roles, and return `no_row` after the last.
pub inline fn Roles.first_in(self, state: State) -> Id { @by_state[state].first }

pub inline fn Roles.after(self, role: Id) -> Id { @rows.get32(role, next_field) }

pub inline fn Roles.object_of(self, role: Id) -> Id { @rows.get32(role, object_field) }

pub inline fn Roles.place_of(self, role: Id) -> Place {
  Place { role, ticket: @rows.get64(role, ticket_field) }
}

// Goes from a role to a place that was once later in its list, or stays if either has since moved.
pub inline fn Roles.leap(self, from: Id, to: Place) -> Id {
  if @place_of(from).ticket < to.ticket and @place_of(to.role) == to { to.role } else { from }
}

// Gives a fresh role a monitor, which is in this state unless it was dropped.
pub inline fn Roles.put(
  edit self,
  edit objects: Objects<M>,
  id: Id,
  monitor: Monitor,
  state: State,
) {
  if monitor == fresh { return }

  var role = spent_row
  if has_steps(monitor) {
    role = @rows.add()
    @rows.set32(role, object_field, id)
    @rows.set64(role, monitor_field, monitor)
    @append(state, role)
    @active_count += Int(state != start)
  }

  objects.set32(id, @role_field else panic("a role that moves has a field"), role)
}

// Makes a role fresh. If it has a row, it has to be in this state.
pub inline fn Roles.clear(edit self, edit objects: Objects<M>, id: Id, state: State) {
  role = @role_of(objects, id)
  objects.set32(id, @role_field else return, no_row)
  if role == no_row or role == spent_row { return }

  @unlink(state, role)
  @rows.set64(role, ticket_field, 0)
  @rows.remove(role)
  @active_count -= Int(state != start)
}

// Gives an active role in this state a new place, as if it had just got there.
pub fn Roles.move_to_end(edit self, objects: Objects<M>, id: Id, state: State) {
  role = @role_of(objects, id)
  @unlink(state, role)
  @append(state, role)
}

inline fn Roles.append(edit self, state: State, role: Id) {
  @last_ticket += 1
  @rows.set64(role, ticket_field, @last_ticket)
  @join(state, @by_state[state].last, role)
  @join(state, role, no_row)
}

inline fn Roles.unlink(edit self, state: State, role: Id) {
  @join(state, @rows.get32(role, previous_field), @after(role))
}

inline fn Roles.role_of(self, objects: Objects<M>, id: Id) -> Id {
  objects.get32(id, @role_field else return no_row)
}

// Makes two roles neighbors. `no_row` stands for an end of the list.
inline fn Roles.join(edit self, state: State, before: Id, after: Id) {
  edit ends = @by_state[state]
  if before == no_row { ends.first = after } else { @rows.set32(before, next_field, after) }
  if after == no_row { ends.last = before } else { @rows.set32(after, previous_field, before) }
}
