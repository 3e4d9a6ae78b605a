// Tells apart the objects that live at one address at different times. Each has a row.

import ./index { Index }
import ./layout { Flags, address_field, first_event_field, flags_field, holds_field, living }
import ./memory { Draft, Memory }
import ./rows { Field, Id, Rows, no_row }

// `first_event` is the number of the first event that named the object. An earlier or later object
// at the same address has a different one.
pub data Object { address: u64, first_event: Int }

Object is Shown {
  fn text(self) -> Text { "0x{@address.hex(1)}#{@first_event}" }
}

// The rules use the rest of each row, and leave it fit for a new object before they release it.
pub type Objects<M: Memory> { pub rows: Rows<M>, by_address: Index<M> }

pub fn Objects.new(width: Field) -> Objects<M> {
  Objects { rows: Rows(width), by_address: Index() }
}

pub fn Objects.draft(self) -> Objects<Draft> {
  Objects { rows: @rows.draft(), by_address: @by_address.draft() }
}

// Counts the living objects.
pub fn Objects.count(self) -> Int { @by_address.count }

pub inline fn Objects.object(self, id: Id) -> Object {
  Object { address: @address(id), first_event: Int(@rows.get64(id, first_event_field)) }
}

pub inline fn Objects.get(self, id: Id) -> Object? {
  if id == no_row { none } else { @object(id) }
}

// Returns `no_row` if nothing lives there.
pub fn Objects.find(self, address: u64) -> Id { @by_address.find(address, id => @address(id)) }

pub inline fn Objects.prefetch_bucket(self, address: u64) { @by_address.prefetch(address) }

pub inline fn Objects.lives_at(self, id: Id, address: u64) -> Bool {
  @address(id) == address and @is_living(id)
}

pub inline fn Objects.guess(self, address: u64) -> Id { @by_address.guess(address) }

// Returns the object that event `now` means by this address, which is new if none lives there.
// `guess` can be any row, and saves a search if it's the right one.
pub inline fn Objects.meet(edit self, address: u64, now: Size, guess: Id = no_row) -> Id {
  if @lives_at(guess, address) { guess } else { @find_or_add(address, now) }
}

// Ends an object's life. The caller then releases the hold that it had for being alive.
pub inline fn Objects.forget(edit self, id: Id) {
  @by_address.remove(@address(id), id)
  @rows.set32(id, flags_field, 0)
}

// Keeps an object's row, even after it's freed, so that a violation can still name it.
pub inline fn Objects.hold(edit self, id: Id) {
  @rows.set32(id, holds_field, @rows.get32(id, holds_field) + 1)
}

pub inline fn Objects.release(edit self, id: Id) {
  holds = @rows.get32(id, holds_field) - 1
  @rows.set32(id, holds_field, holds)
  if holds == 0 { @rows.remove(id) }
}

pub inline fn Objects.is_living(self, id: Id) -> Bool { @flags(id) & living != 0 }

pub inline fn Objects.flags(self, id: Id) -> Flags { @rows.get32(id, flags_field) }

pub inline fn Objects.flip(edit self, id: Id, flags: Flags) {
  @rows.set32(id, flags_field, @flags(id) ^ flags)
}

pub inline fn Objects.raise(edit self, id: Id, flags: Flags) {
  @rows.set32(id, flags_field, @flags(id) | flags)
}

pub inline fn Objects.lower(edit self, id: Id, flags: Flags) {
  @rows.set32(id, flags_field, @flags(id) & ~flags)
}

fn Objects.find_or_add(edit self, address: u64, now: Size) -> Id {
  known = @find(address)
  if known != no_row { return known }

  id = @rows.add()
  @rows.set64(id, address_field, address)
  @rows.set32(id, flags_field, living)
  @rows.set32(id, holds_field, 1)
  @rows.set64(id, first_event_field, u64(now))
  @by_address.add(address, id, other => @rows.get64(other, address_field))
  id
}

inline fn Objects.address(self, id: Id) -> u64 { @rows.get64(id, address_field) }
