// Tells apart the objects that live at one address at different times. Each has a row.

import ./index { Index }
import ./rows { Field, Id, Rows, no_row }

// `first_event` is the number of the first event that named the object. An earlier or later object
// at the same address has a different one.
pub data Object { address: u64, first_event: Int }

Object is Shown {
  fn text(self) -> Text { "0x{@address.hex(1)}#{@first_event}" }
}

// A living object's slot is a small number that no other living object has, so that whatever is
// kept about it can be found in a list.
pub data Resident { object: Object, slot: u32 }

const address_field: Field = 0
const first_event_field: Field = 8

pub type Objects { rows: Rows, by_address: Index }

pub fn Objects.new() -> Objects { Objects { rows: Rows(16), by_address: Index() } }

pub fn Objects.count(self) -> Int { @by_address.count }

pub inline fn Objects.object(self, id: Id) -> Object {
  Object { address: @address(id), first_event: Int(@rows.get64(id, first_event_field)) }
}

pub fn Objects.living_at(self, address: u64) -> Object? {
  id = @find(address)
  if id == no_row { none } else { @object(id) }
}

// Returns `no_row` if nothing lives there.
pub fn Objects.find(self, address: u64) -> Id { @by_address.find(address, id => @address(id)) }

// Returns the object that event `now` means by this address, which is new if none lives there.
pub fn Objects.meet(edit self, address: u64, now: Size) -> Id {
  known = @find(address)
  if known != no_row { return known }

  id = @rows.add()
  @rows.set64(id, address_field, address)
  @rows.set64(id, first_event_field, u64(now))
  @by_address.add(address, id, other => @rows.get64(other, address_field))
  id
}

// Ends an object's life.
pub fn Objects.forget(edit self, id: Id) {
  @by_address.remove(@address(id), id)
  @rows.remove(id)
}

inline fn Objects.address(self, id: Id) -> u64 { @rows.get64(id, address_field) }
