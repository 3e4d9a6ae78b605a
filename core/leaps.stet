// Lets an idle object's event get past the partners that it already has a pair with.
//
// The event goes through a list of the other side's active roles, and may have a stored pair or a
// marker with most of them. A pair's leap is a place in that list, no earlier than its own role's,
// such that the object has a pair with every role up to there. That stays true, since roles only
// join a list at its end, and a marker is kept while one of its roles is active and the other is
// idle or active. If a live pair is removed after an event has passed it, its role joins again.

import ./memory { Draft, Memory }
import ./roles { Place, nowhere }
import ./rows { Field, Id, Rows }
import ./rules { Side }

const role_field: Field = 0
const ticket_field: Field = 4
const leap_width: Field = 12

// A row has the same id as its pair's, and a leap for each side, since either may be the idle one.
// Rows are only added when a leap is set.
pub type Leaps<M: Memory> { rows: Rows<M> }

pub fn Leaps.new() -> Leaps<M> { Leaps { rows: Rows(2 * leap_width) } }

pub fn Leaps.draft(self) -> Leaps<Draft> { Leaps { rows: @rows.draft() } }

// Gives a new pair leaps that go nowhere.
pub inline fn Leaps.reset(edit self, pair: Id) {
  if pair > @rows.count { return }
  for side in 0..2 { @set(pair, side, nowhere) }
}

pub inline fn Leaps.get(self, pair: Id, side: Side) -> Place {
  if pair > @rows.count { return nowhere }
  Place {
    role: @rows.get32(pair, side * leap_width + role_field),
    ticket: @rows.get64(pair, side * leap_width + ticket_field),
  }
}

pub inline fn Leaps.set(edit self, pair: Id, side: Side, place: Place) {
  for _ in @rows.count..pair { _ = @rows.add() }
  @rows.set32(pair, side * leap_width + role_field, place.role)
  @rows.set64(pair, side * leap_width + ticket_field, place.ticket)
}
