// Where a checker's tables are kept. Normally that's a list of bytes. A draft stands in for one,
// so that waiting calls can be tried out on a checker that mustn't be changed, without copying it.

pub type Offset = Int where 0 <= it < 1 << 30

// A number is found by where its record starts and by its offset from there. Both are multiples
// of 4.
pub trait Memory {
  load32(self, record: Int, offset: Offset) -> u32
  load64(self, record: Int, offset: Offset) -> u64
  store32(edit self, record: Int, offset: Offset, value: u32)
  store64(edit self, record: Int, offset: Offset, value: u64)
  prefetch(self, at: Int)

  // Adds zeros at the end.
  grow_by(edit self, size: Size)
  zeros(size: Size) -> Self
  draft(self) -> Draft
}

pub type Ram { bytes: List<u8> }

pub Ram is Memory {
  inline fn load32(self, record: Int, offset: Offset) -> u32 { @bytes.load_le32(record + offset) }

  inline fn load64(self, record: Int, offset: Offset) -> u64 { @bytes.load_le64(record + offset) }

  inline fn store32(edit self, record: Int, offset: Offset, value: u32) {
    @bytes.store_le32(record + offset, value)
  }

  inline fn store64(edit self, record: Int, offset: Offset, value: u64) {
    @bytes.store_le64(record + offset, value)
  }

  inline fn prefetch(self, at: Int) { @bytes.prefetch(at) }

  fn grow_by(edit self, size: Size) { @bytes.grow_by(size, 0) }

  fn zeros(size: Size) -> Ram { Ram { bytes: List.filled(size, u8(0)) } }

  fn draft(self) -> Draft { Draft { original: @bytes, changes: Map(), added: [] } }
}

// The original is followed by what has been added. `changes` replaces four of its bytes at a time.
pub type Draft { original: [u8], changes: Map<Int, u32>, added: List<u8> }

pub Draft is Memory {
  fn load32(self, record: Int, offset: Offset) -> u32 {
    at = record + offset
    if at >= @original.size { return @added.load_le32(at - @original.size) }
    @changes.get(at) else @original.load_le32(at)
  }

  fn load64(self, record: Int, offset: Offset) -> u64 {
    (u64(@load32(record + 4, offset)) << 32) | @load32(record, offset)
  }

  fn store32(edit self, record: Int, offset: Offset, value: u32) {
    at = record + offset
    if at >= @original.size { return @added.store_le32(at - @original.size, value) }
    @changes[at] = value
  }

  fn store64(edit self, record: Int, offset: Offset, value: u64) {
    @store32(record, offset, u32.wrap(value))
    @store32(record + 4, offset, u32(value >> 32))
  }

  fn prefetch(self, _at: Int) {}

  fn grow_by(edit self, size: Size) { @added.grow_by(size, 0) }

  fn zeros(size: Size) -> Draft {
    Draft { original: "".bytes, changes: Map(), added: List.filled(size, u8(0)) }
  }

  fn draft(self) -> Draft { self }
}

test "a draft reads as a copy would" (writes: List<(u8, u64)>) {
  var original = Ram.zeros(256)
  for at in 0..64 { original.store32(0, 4 * at, u32(at)) }
  var draft = original.draft(), twin = copy original
  draft.grow_by(1024)
  twin.grow_by(1024)
  for (at, value) in writes {
    draft.store64(8, 4 * Int(at), value)
    twin.store64(8, 4 * Int(at), value)
  }

  for at in 0..300 { expect draft.load64(0, 4 * at) == twin.load64(0, 4 * at) }
}
