// Tells apart the objects that live at one address at different times. Each has a row.
//
// The claims show that no two living objects share a row. The rules aren't proved to count their
// holds rightly, so that rests on three panics, which stop a rule from reaching past the end of a
// row, holding one that's not in use, or giving a living object's away. No claim says that a new
// object's monitors start afresh, or that a freed object's row lasts as long as a monitor needs it.

part proofs/objects

import ./index { Index }
import ./layout {
  Flags, RuleField, address_field, first_event_field, flags_field, has_all, holds_field, living,
}
import ./memory { Draft, Memory, joined }
import ./rows { Field, Id, Rows, are_distinct, next_spare, no_row }

// `first_event` is the number of the first event that named the object. An earlier or later object
// at the same address has a different one, or else a different `run`, which its text doesn't show.
pub data Object { address: u64, first_event: Int, run: Int = 1 }

Object is Shown {
  fn text(self) -> Text { "0x{@address.hex(1)}#{@first_event}" }
}

// What tells an object from the others of its run. That's enough for the rules, which keep nothing
// from one run to the next.
pub data Label { address: u64, first_event: Int }

pub inline fn Label.in_run(self, run: Size) -> Object {
  Object { address: @address, first_event: @first_event, run }
}

pub data Resident { row: Id, object: Label }

// The rules use the rest of each row, and leave it fit for a new object before they release it.
pub type Objects<M: Memory> {
  pub readonly rows: Rows<M>,
  by_address: Index<M>,
  // What lives at each address. Only `meet` and `forget` change this.
  pub readonly residents: ProofOnly<SpecMap<u64, Resident>>,
  // The rows that are waiting to be used again, in order.
  spares: ProofOnly<List<Id>>,
}
  claim @rows.width >= first_event_field + 8
  claim agree(@rows, @by_address, @residents, @spares)
  claim are_apart(@residents)

// No two living objects share a row.
spec fn are_apart(residents: SpecMap<u64, Resident>) -> Bool {
  opaque
  every a, one in residents {
    every b, other in residents { a == b or one.row != other.row }
  }
}

pub spec fn Objects.row_at(self, address: u64) -> Id { @residents.get(address)?.row else no_row }

pub spec fn Objects.object_at(self, address: u64) -> Label? { @residents.get(address)?.object }

// Whether a row is that of an object which hasn't been freed.
pub spec fn Objects.lives(self, id: Id) -> Bool { is_resident(@residents, id) }

spec fn is_resident(residents: SpecMap<u64, Resident>, id: Id) -> Bool {
  opaque
  any _, resident in residents { resident.row == id }
}

// What event `now` means by an address, given what was living there.
pub spec fn met(known: Label?, address: u64, now: Size) -> Label {
  known else Label { address, first_event: now }
}

pub spec fn Objects.flags_of(self, id: Id) -> Flags {
  opaque
  @rows.word(id, flags_field)
}

// Four bytes of the part of a row that belongs to the rules.
pub spec fn Objects.word(self, id: Id, field: Int) -> u32 {
  opaque
  if field >= first_event_field + 8 { @rows.word(id, field) } else { 0 }
}

pub spec fn Objects.long_word(self, id: Id, field: Int) -> u64 {
  joined(@word(id, field), @word(id, field + 4))
}

pub spec fn Objects.has_same_flags(self, other: Objects<M>) -> Bool {
  every id: Id { @flags_of(id) == other.flags_of(id) }
}

pub spec fn Objects.has_same_words(self, other: Objects<M>) -> Bool {
  every id: Id {
    every field: Int { @word(id, field) == other.word(id, field) }
  }
}

// Whether the rules' words are the same, apart from those that overlap these bytes of one row.
pub spec fn Objects.differs_only_at(
  self,
  other: Objects<M>,
  id: Id,
  field: Int,
  size: Int,
) -> Bool {
  every row: Id {
    every at: Int {
      row == id and -4 < at - field < size or @word(row, at) == other.word(row, at)
    }
  }
}

// Whether every other object's flags and words are the same.
pub spec fn Objects.differs_only_in(self, other: Objects<M>, id: Id) -> Bool {
  every row: Id {
    row == id
      or @flags_of(row) == other.flags_of(row)
        and every at: Int { @word(row, at) == other.word(row, at) }
  }
}

// Whether one object now has these flags, and no other flag or word has changed.
pub spec fn Objects.has_set_flags(self, before: Objects<M>, id: Id, flags: Flags) -> Bool {
  @has_same_words(before) and every row: Id {
    @flags_of(row) == if row == id { flags } else { before.flags_of(row) }
  }
}

pub fn Objects.new(width: RuleField) -> Objects<M> {
  claim every address: u64 { result.object_at(address) is none }

  Objects {
    rows: Rows(width),
    by_address: Index(),
    residents: proof_only(SpecMap<u64, Resident>()),
    spares: proof_only([]),
  }
}

pub fn Objects.draft(self) -> Objects<Draft> {
  rows = @rows.draft()
  by_address = @by_address.draft()
  prove every id: Id { has_same_object(rows, @rows, id) }
  prove houses(rows, @residents)
  prove indexes(by_address, rows)
  prove has_spares(rows, @spares)
  Objects { rows, by_address, residents: @residents, spares: @spares }
}

// Counts the living objects.
pub fn Objects.count(self) -> Int { @by_address.count }

pub inline fn Objects.object(self, id: Id) -> Label {
  claim result.address == address_in(@rows, id) and result.first_event == first_event_in(@rows, id)

  Label { address: @address(id), first_event: Int(@rows.get64(id, first_event_field)) }
}

pub inline fn Objects.get(self, id: Id) -> Label? {
  if id == no_row { none } else { @object(id) }
}

// Returns `no_row` if nothing lives there.
pub fn Objects.find(self, address: u64) -> Id {
  claim result == @row_at(address)
  claim (result != no_row) == @residents.has(address)

  found = @by_address.find(address, id => @rows.get64(id, address_field))
  prove @by_address.is_sound()
  prove if found != no_row {
    lives_in(@rows, found) and address_in(@rows, found) == address
  }

  prove if @residents.get(address) is some(resident) {
    @by_address.key(resident.row) == address
      and resident.row < @rows.extent()
      and address_in(@rows, resident.row) == address
  }

  found
}

pub inline fn Objects.prefetch_bucket(self, address: u64) { @by_address.prefetch(address) }

pub inline fn Objects.lives_at(self, id: Id, address: u64) -> Bool {
  claim result == (@residents.get(address)?.row == id)
  claim not result or id != no_row

  @address(id) == address and @is_living(id)
}

pub inline fn Objects.guess(self, address: u64) -> Id { @by_address.guess(address) }

// Returns the object that event `now` means by this address, which is new if none lives there.
// `guess` can be any row, and saves a search if it's the right one.
pub inline fn Objects.meet(edit self, address: u64, now: Size, guess: Id = no_row) -> Id {
  claim result != no_row and @row_at(address) == result
  claim @object_at(address)
    == ((old self).object_at(address) else Label { address, first_event: now })
  claim (old self).row_at(address) == no_row or (old self).row_at(address) == result
  claim every other: u64 {
    other == address or @residents.get(other) == (old @residents).get(other)
  }

  if @lives_at(guess, address) { guess } else { @find_or_add(address, now) }
}

// Ends the life of the object at this address, and returns its row, or `no_row` if there's none.
// The caller then releases the hold that it had for being alive.
pub inline fn Objects.forget(edit self, address: u64, guess: Id = no_row) -> Id {
  claim result == (old self).row_at(address) and @object_at(address) is none
  claim every other: u64 {
    other == address or @residents.get(other) == (old @residents).get(other)
  }

  id = if @lives_at(guess, address) { guess } else { @find(address) }
  if id == no_row { return no_row }

  @by_address.remove(address, id)
  @rows.set32(id, flags_field, 0)
  @residents = proof_only(@residents.without(address))
  prove every other: Id { other == id or has_same_object(@rows, old @rows, other) }
  prove not lives_in(@rows, id) and lives_in(old @rows, id) and address_in(old @rows, id) == address
  prove houses(@rows, @residents)
  prove indexes(@by_address, @rows)
  prove has_spares(@rows, @spares)
  id
}

// Keeps an object's row, even after it's freed, so that a violation can still name it. The rules
// aren't proved to balance their holds, so these two panic before a row could go to two objects.
pub inline fn Objects.hold(edit self, id: Id) {
  claim @has_same_flags(old self) and @has_same_words(old self)

  holds = @rows.get32(id, holds_field)
  if holds == 0 { panic("only a row that's in use is held") }
  @rows.set32(id, holds_field, holds + 1)
}

pub inline fn Objects.release(edit self, id: Id) {
  claim @has_same_flags(old self) and @has_same_words(old self)

  holds = @rows.get32(id, holds_field) - 1
  if holds == 0 and @is_living(id) { panic("a living object keeps its row") }
  @rows.set32(id, holds_field, holds)
  if holds == 0 {
    @rows.remove(id)
    @spares = proof_only([id] + @spares)
  }
}

pub inline fn Objects.get32(self, id: Id, field: RuleField) -> u32 {
  claim result == @word(id, field)

  @check_inside(field + 4)
  @rows.get32(id, field)
}

pub inline fn Objects.get64(self, id: Id, field: RuleField) -> u64 {
  claim result == @long_word(id, field)

  @check_inside(field + 8)
  @rows.get64(id, field)
}

pub inline fn Objects.set32(edit self, id: Id, field: RuleField, value: u32) {
  claim @word(id, field) == value
  claim @has_same_flags(old self) and @differs_only_at(old self, id, field, 4)

  @check_inside(field + 4)
  @rows.set32(id, field, value)
}

pub inline fn Objects.set64(edit self, id: Id, field: RuleField, value: u64) {
  claim @long_word(id, field) == value
  claim @has_same_flags(old self) and @differs_only_at(old self, id, field, 8)

  @check_inside(field + 8)
  @rows.set64(id, field, value)
}

// A write past the end of a row would change the next object's address.
inline fn Objects.check_inside(self, end: Int) {
  if end > @rows.width { panic("a rule's fields are inside the row") }
}

pub inline fn Objects.is_living(self, id: Id) -> Bool {
  claim result == @lives(id) and result == lives_in(@rows, id)

  prove houses(@rows, @residents)
  @flags(id) & living != 0
}

pub inline fn Objects.flags(self, id: Id) -> Flags {
  claim result == @flags_of(id)

  @rows.get32(id, flags_field)
}

// These two are for the rules, so they leave `living` as it is.
pub inline fn Objects.raise(edit self, id: Id, flags: Flags) {
  claim has_all(@flags_of(id), flags)
  claim @has_set_flags(old self, id, (old self).flags_of(id) | (flags & ~living))

  @rows.set32(id, flags_field, @flags(id) | (flags & ~living))
}

pub inline fn Objects.lower(edit self, id: Id, flags: Flags) {
  claim @has_set_flags(old self, id, (old self).flags_of(id) & (~flags | living))

  @rows.set32(id, flags_field, @flags(id) & (~flags | living))
}

fn Objects.find_or_add(edit self, address: u64, now: Size) -> Id {
  claim result != no_row and @row_at(address) == result
  claim @object_at(address)
    == ((old self).object_at(address) else Label { address, first_event: now })
  claim (old self).row_at(address) == no_row or (old self).row_at(address) == result
  claim every other: u64 {
    other == address or @residents.get(other) == (old @residents).get(other)
  }

  known = @find(address)
  if known != no_row { return known }

  id = add_row(edit @rows, edit @spares, address, now)
  prove @by_address.is_sound() and @by_address.key(id) is none
  prove every row: Id {
    @by_address.key(row) is none
      or row < @rows.extent() and @by_address.key(row) == address_in(@rows, row)
  }

  @by_address.add(address, id, other => @rows.get64(other, address_field))
  spec resident = Resident { row: id, object: Label { address, first_event: now } }
  @residents = proof_only(@residents.with_entry(address, resident))
  prove houses(@rows, @residents)
  prove indexes(@by_address, @rows)
  id
}

inline fn add_row<M: Memory>(
  edit rows: Rows<M>,
  edit spares: ProofOnly<List<Id>>,
  address: u64,
  now: Size,
) -> Id {
  proved require rows.width >= first_event_field + 8 and has_spares(rows, spares)
  claim result != no_row and not lives_in(old rows, result)
  claim lives_in(rows, result)
    and address_in(rows, result) == address
    and first_event_in(rows, result) == now
  claim every other: Id { other == result or has_same_object(rows, old rows, other) }
  claim rows.width == old rows.width and has_spares(rows, spares)

  id = rows.add()
  prove id != no_row and holds_in(old rows, id) == 0
  spares = proof_only(spares[min(1, spares.size)..])
  prove every spare in spares { spare != id }
  rows.set64(id, address_field, address)
  rows.set32(id, flags_field, living)
  rows.set32(id, holds_field, 1)
  rows.set64(id, first_event_field, u64(now))
  prove rows.differs_only_at(old rows, id, 0, first_event_field + 8)
  id
}

inline fn Objects.address(self, id: Id) -> u64 { @rows.get64(id, address_field) }
