// Lets an idle object's event get past the partners that it has finished with.
//
// The event goes through a list of the other side's active roles, and may have a marker with most
// of them. A marker's leap is a later place in that list, such that the object has a marker with
// every role up to there. That stays true, since roles only join a list at its end, and a marker
// is kept while one of its roles is active and the other is idle or active.

import ./machine { Side }
import ./memory { Draft, Memory }
import ./roles { Place, nowhere }
import ./rows { Field, Id, Rows }

const role_field: Field = 0
const ticket_field: Field = 4
const leap_width: Field = 12

// A row has the same id as its marker's, and a leap for each side, since either may be the idle
// one.
pub type Leaps<M: Memory> { rows: Rows<M> }

pub fn Leaps.new() -> Leaps<M> { Leaps { rows: Rows(2 * leap_width) } }

pub fn Leaps.draft(self) -> Leaps<Draft> { Leaps { rows: @rows.draft() } }

// Gives a new marker leaps that go nowhere.
pub fn Leaps.reset(edit self, marker: Id) {
  for _ in @rows.count..marker { _ = @rows.add() }
  for side in 0..2 { @set(marker, side, nowhere) }
}

pub inline fn Leaps.get(self, marker: Id, side: Side) -> Place {
  Place {
    role: @rows.get32(marker, side * leap_width + role_field),
    ticket: @rows.get64(marker, side * leap_width + ticket_field),
  }
}

pub inline fn Leaps.set(edit self, marker: Id, side: Side, place: Place) {
  @rows.set32(marker, side * leap_width + role_field, place.role)
  @rows.set64(marker, side * leap_width + ticket_field, place.ticket)
}
