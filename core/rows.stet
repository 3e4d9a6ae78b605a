// A table of records whose size is only known once the rules have been read. The places of removed
// rows are used again, so that a run in a steady state never allocates.

import ./memory { Draft, Memory, Offset, Ram, Start, joined }

// Rows are numbered from 1.
pub type Id = u32

// This row can be read, and is all zeros.
pub const no_row: Id = 0

pub spec fn are_distinct(ids: [Id]) -> Bool {
  every later in 0..ids.size {
    every earlier in 0..later { ids[earlier] != ids[later] }
  }
}

// Where a number starts in a row, in bytes.
pub type Field = Offset

pub type Width = Offset where it >= 4 and it % 4 == 0

// A removed row holds the id of the next removed one.
pub const next_spare: Field = 0

pub type Rows<M: Memory> {
  pub readonly count: u32 = 0,
  memory: M,
  pub readonly width: Width,
  pub readonly first_spare: Id = no_row,
}
  claim @memory.size() % @width == 0 and @memory.size() >= @width

// How many rows there's room for, with `no_row` and those that were removed.
pub spec fn Rows.extent(self) -> Int {
  opaque

  claim result >= 1

  @memory.size() / @width
}

// The number in four bytes of a row. It's 0 in a row that hasn't been added yet.
pub spec fn Rows.word(self, id: Id, field: Int) -> u32 {
  opaque

  claim id < @extent() or result == 0

  if id < @extent() and 0 <= field <= @width - 4 {
    @memory.word(Int(id) * @width + field)
  } else {
    0
  }
}

pub spec fn Rows.long_word(self, id: Id, field: Int) -> u64 {
  joined(@word(id, field), @word(id, field + 4))
}

// Whether the rows hold the same numbers, apart from those that overlap these bytes of one row.
pub spec fn Rows.differs_only_at(self, other: Rows<M>, id: Id, field: Int, size: Int) -> Bool {
  @width == other.width and every row: Id {
    every at: Field {
      row == id and -4 < at - field < size or @word(row, at) == other.word(row, at)
    }
  }
}

pub spec fn Rows.has_same_shape(self, other: Rows<M>) -> Bool {
  @count == other.count and @first_spare == other.first_spare and @extent() == other.extent()
}

pub fn Rows.new(width: Width) -> Rows<M> {
  claim result.width == width and result.count == 0 and result.first_spare == no_row
  claim result.extent() == 1
  claim every id: Id {
    every at: Field { result.word(id, at) == 0 }
  }

  Rows { memory: M.zeros(width), width }
}

pub fn Rows.draft(self) -> Rows<Draft> {
  claim result.width == @width and result.count == @count and result.first_spare == @first_spare
  claim result.extent() == @extent()
  claim every id: Id {
    every at: Field { result.word(id, at) == @word(id, at) }
  }

  Rows { count: @count, memory: @memory.draft(), width: @width, first_spare: @first_spare }
}

// The highest id that a row has had.
pub fn Rows.last_id(self) -> Id {
  claim result == @extent() - 1

  u32(@memory.byte_count() / @width - 1)
}

pub inline fn Rows.get32(self, id: Id, field: Field) -> u32 {
  claim if field + 4 <= @width { result == @word(id, field) }

  @memory.load32(@start_of(id), field)
}

pub inline fn Rows.get64(self, id: Id, field: Field) -> u64 {
  claim if field + 8 <= @width { result == @long_word(id, field) }

  @memory.load64(@start_of(id), field)
}

pub inline fn Rows.set32(edit self, id: Id, field: Field, value: u32) {
  claim @has_same_shape(old self) and @width == old @width
  claim if field + 4 <= @width {
    @word(id, field) == value and @differs_only_at(old self, id, field, 4)
  }

  @memory.store32(@start_of(id), field, value)
}

pub inline fn Rows.set64(edit self, id: Id, field: Field, value: u64) {
  claim @has_same_shape(old self) and @width == old @width
  claim if field + 8 <= @width {
    @long_word(id, field) == value and @differs_only_at(old self, id, field, 8)
  }

  @memory.store64(@start_of(id), field, value)
}

// Asks for both ends of a row, which is all of one that's no longer than a cache line.
pub inline fn Rows.prefetch(self, id: Id) {
  @memory.prefetch(@start_of(id))
  @memory.prefetch(@start_of(id) + @width - 1)
}

// Returns the row that was removed last, or else a new one of zeros. A row that's used again holds
// what it did before, apart from its first four bytes.
pub inline fn Rows.add(edit self) -> Id {
  claim @count == old @count + 1 and @width == old @width
  claim every id: Id {
    every at: Field { @word(id, at) == (old self).word(id, at) }
  }

  claim if old @first_spare == no_row {
    result == @count and @first_spare == no_row and @extent() == (old self).extent() + 1
  } else {
    result == old @first_spare
      and @first_spare == @word(result, next_spare)
      and @extent() == (old self).extent()
  }

  @count += 1
  id = @first_spare
  if id == no_row { return @grow() }
  @first_spare = @get32(id, next_spare)
  id
}

pub inline fn Rows.remove(edit self, id: Id) {
  claim @count == old @count - 1 and @extent() == (old self).extent()
  claim @first_spare == id and @word(id, next_spare) == old @first_spare
  claim @differs_only_at(old self, id, next_spare, 4)

  @set32(id, next_spare, @first_spare)
  @first_spare = id
  @count -= 1
}

fn Rows.grow(edit self) -> Id {
  @memory.grow_by(@width)
  @count
}

inline fn Rows.start_of(self, id: Id) -> Start {
  claim result % 4 == 0

  Int(id) * @width
}

test "removed rows are used again, latest first" {
  var rows = Rows<Ram>.new(12)
  for n in 1..=3 { rows.set64(rows.add(), 4, u64(10 * n)) }
  rows.remove(1)
  rows.remove(3)
  expect rows.count == 1
  expect [rows.add(), rows.add(), rows.add()] == [3, 1, 4]
  expect List.filled_by(5, id => rows.get64(u32(id), 4)) == [0, 10, 20, 30, 0]
}
