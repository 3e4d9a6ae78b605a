// A table of records whose size is only known once the rules have been read. The places of removed
// rows are used again, so that a run in a steady state never allocates.

// Rows are numbered from 1.
pub type Id = u32

// This row can be read, and is all zeros.
pub const no_row: Id = 0

// Where a number starts in a row, in bytes.
pub type Field = Int where 0 <= it < 1 << 30

// A removed row holds the id of the next removed one.
const next_spare: Field = 0

pub type Rows {
  pub readonly count: Int = 0,
  bytes: List<u8>,
  width: Field,
  first_spare: Id = no_row,
}

pub fn Rows.new(width: Field) -> Rows { Rows { bytes: List.filled(width, u8(0)), width } }

pub inline fn Rows.get32(self, id: Id, field: Field) -> u32 { @bytes.load_le32(@at(id, field)) }

pub inline fn Rows.get64(self, id: Id, field: Field) -> u64 { @bytes.load_le64(@at(id, field)) }

pub inline fn Rows.set32(edit self, id: Id, field: Field, value: u32) {
  @bytes.store_le32(@at(id, field), value)
}

pub inline fn Rows.set64(edit self, id: Id, field: Field, value: u64) {
  @bytes.store_le64(@at(id, field), value)
}

// Asks for both ends of a row, which is all of one that's no longer than a cache line.
pub inline fn Rows.prefetch(self, id: Id) {
  @bytes.prefetch(@at(id, 0))
  @bytes.prefetch(@at(id, @width) - 1)
}

// Returns the row that was removed last, or else a new one of zeros. A row that's used again holds
// what it did before, apart from its first four bytes.
pub inline fn Rows.add(edit self) -> Id {
  @count += 1
  id = @first_spare
  if id == no_row { return @grow() }
  @first_spare = @get32(id, next_spare)
  id
}

pub inline fn Rows.remove(edit self, id: Id) {
  @set32(id, next_spare, @first_spare)
  @first_spare = id
  @count -= 1
}

fn Rows.grow(edit self) -> Id {
  @bytes.grow_by(@width, 0)
  u32(@count)
}

inline fn Rows.at(self, id: Id, field: Field) -> Int { Int(id) * @width + field }

test "removed rows are used again, latest first" {
  var rows = Rows(12)
  for n in 1..=3 { rows.set64(rows.add(), 4, u64(10 * n)) }
  rows.remove(1)
  rows.remove(3)
  expect rows.count == 1
  expect [rows.add(), rows.add(), rows.add()] == [3, 1, 4]
  expect List.filled_by(5, id => rows.get64(u32(id), 4)) == [0, 10, 20, 30, 0]
}
