// A table of records whose size is only known once the rules have been read. The places of removed
// rows are used again, so that a run in a steady state never allocates.

import ./memory { Draft, Memory, Offset, Ram }

// Rows are numbered from 1.
pub type Id = u32

// This row can be read, and is all zeros.
pub const no_row: Id = 0

// Where a number starts in a row, in bytes.
pub type Field = Offset

// A removed row holds the id of the next removed one.
const next_spare: Field = 0

pub type Rows<M: Memory> {
  pub readonly count: Int = 0,
  memory: M,
  width: Field,
  first_spare: Id = no_row,
}

pub fn Rows.new(width: Field) -> Rows<M> { Rows { memory: M.zeros(width), width } }

pub fn Rows.draft(self) -> Rows<Draft> {
  Rows { count: @count, memory: @memory.draft(), width: @width, first_spare: @first_spare }
}

pub inline fn Rows.get32(self, id: Id, field: Field) -> u32 { @memory.load32(@start_of(id), field) }

pub inline fn Rows.get64(self, id: Id, field: Field) -> u64 { @memory.load64(@start_of(id), field) }

pub inline fn Rows.set32(edit self, id: Id, field: Field, value: u32) {
  @memory.store32(@start_of(id), field, value)
}

pub inline fn Rows.set64(edit self, id: Id, field: Field, value: u64) {
  @memory.store64(@start_of(id), field, value)
}

// Asks for both ends of a row, which is all of one that's no longer than a cache line.
pub inline fn Rows.prefetch(self, id: Id) {
  @memory.prefetch(@start_of(id))
  @memory.prefetch(@start_of(id) + @width - 1)
}

// Returns the row that was removed last, or else a new one of zeros. A row that's used again holds
// what it did before, apart from its first four bytes.
pub inline fn Rows.add(edit self) -> Id {
  @count += 1
  id = @first_spare
  if id == no_row { return @grow() }
  @first_spare = @get32(id, next_spare)
  id
}

pub inline fn Rows.remove(edit self, id: Id) {
  @set32(id, next_spare, @first_spare)
  @first_spare = id
  @count -= 1
}

fn Rows.grow(edit self) -> Id {
  @memory.grow_by(@width)
  u32(@count)
}

inline fn Rows.start_of(self, id: Id) -> Int { Int(id) * @width }

test "removed rows are used again, latest first" {
  var rows = Rows<Ram>.new(12)
  for n in 1..=3 { rows.set64(rows.add(), 4, u64(10 * n)) }
  rows.remove(1)
  rows.remove(3)
  expect rows.count == 1
  expect [rows.add(), rows.add(), rows.add()] == [3, 1, 4]
  expect List.filled_by(5, id => rows.get64(u32(id), 4)) == [0, 10, 20, 30, 0]
}
