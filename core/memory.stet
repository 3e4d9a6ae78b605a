// Where a checker's tables are kept. Normally that's a list of bytes. A draft stands in for one,
// so that waiting calls can be tried out on a checker that mustn't be changed, without copying it.

pub type Offset = Int where 0 <= it < 1 << 30

// Memory comes four bytes at a time, so no number lies across its end.
pub type Length = Size where it % 4 == 0

// Where a record starts.
pub type Start = Int where 0 <= it < 1 << 62

// A number is found by where its record starts and by its offset from there. Both are multiples
// of 4.
pub trait Memory {
  spec size(self) -> Int

  // The number in the four bytes that start here.
  spec word(self, at: Int) -> u32

  load32(self, record: Start, offset: Offset) -> u32
    claim record + offset < @size() and result == @word(record + offset)

  load64(self, record: Start, offset: Offset) -> u64
    claim record + offset + 4 < @size()
    claim result == joined(@word(record + offset), @word(record + offset + 4))

  store32(edit self, record: Start, offset: Offset, value: u32)
    claim record + offset < @size() and @size() == (old self).size()
    claim @word(record + offset) == value
    claim every at in 0..@size() {
      -4 < at - (record + offset) < 4 or @word(at) == (old self).word(at)
    }

  store64(edit self, record: Start, offset: Offset, value: u64)
    claim record + offset + 4 < @size() and @size() == (old self).size()
    claim joined(@word(record + offset), @word(record + offset + 4)) == value
    claim every at in 0..@size() {
      -4 < at - (record + offset) < 8 or @word(at) == (old self).word(at)
    }

  prefetch(self, at: Int)

  byte_count(self) -> Size
    claim result == @size()

  // Adds zeros at the end.
  grow_by(edit self, size: Length)
    claim @size() == (old self).size() + size
    claim every at in 0..(old self).size() - 3 { @word(at) == (old self).word(at) }
    claim every at in (old self).size()..@size() { @word(at) == 0 }

  zeros(size: Length) -> Self
    claim result.size() == size and every at in 0..size { result.word(at) == 0 }

  draft(self) -> Draft
    claim result.size() == @size() and every at in 0..@size() { result.word(at) == @word(at) }
}

pub spec fn joined(low: u32, high: u32) -> u64 { u64(Int(low) + Int(high) * (1 << 32)) }

spec fn word_in(bytes: [u8], at: Int) -> u32 {
  if at < 0 or at + 4 > bytes.size { return 0 }
  u32(
    Int(bytes[at])
      + Int(bytes[at + 1]) * 256
      + Int(bytes[at + 2]) * 65536
      + Int(bytes[at + 3]) * 16777216
  )
}

pub type Ram { bytes: List<u8> }
  claim @bytes.size % 4 == 0

pub Ram is Memory {
  spec fn size(self) -> Int { @bytes.size }

  spec fn word(self, at: Int) -> u32 {
    opaque
    word_in(@bytes, at)
  }

  inline fn load32(self, record: Start, offset: Offset) -> u32 { @bytes.load_le32(record + offset) }

  inline fn load64(self, record: Start, offset: Offset) -> u64 { @bytes.load_le64(record + offset) }

  inline fn store32(edit self, record: Start, offset: Offset, value: u32) {
    @bytes.store_le32(record + offset, value)
  }

  inline fn store64(edit self, record: Start, offset: Offset, value: u64) {
    @bytes.store_le64(record + offset, value)
  }

  inline fn prefetch(self, at: Int) { @bytes.prefetch(at) }

  fn byte_count(self) -> Size { @bytes.size }

  fn grow_by(edit self, size: Length) { @bytes.grow_by(size, 0) }

  fn zeros(size: Length) -> Ram { Ram { bytes: List.filled(size, u8(0)) } }

  fn draft(self) -> Draft { Draft { original: @bytes, changes: Map(), added: [] } }
}

// The original is followed by what has been added. `changes` replaces four of its bytes at a time.
pub type Draft { original: [u8], changes: Map<Int, u32>, added: List<u8> }
  claim @original.size % 4 == 0

pub Draft is Memory {
  spec fn size(self) -> Int { @original.size + @added.size }

  spec fn word(self, at: Int) -> u32 {
    opaque
    if at >= @original.size { return word_in(@added, at - @original.size) }
    @changes.get(at) else word_in(@original, at)
  }

  fn load32(self, record: Start, offset: Offset) -> u32 { @load(record + offset) }

  fn load64(self, record: Start, offset: Offset) -> u64 {
    (u64(@load(record + offset + 4)) << 32) | @load(record + offset)
  }

  fn store32(edit self, record: Start, offset: Offset, value: u32) {
    @store(record + offset, value)
  }

  fn store64(edit self, record: Start, offset: Offset, value: u64) {
    @store(record + offset, u32.wrap(value))
    @store(record + offset + 4, u32(value >> 32))
  }

  fn prefetch(self, _at: Int) {}

  fn byte_count(self) -> Size { @original.size + @added.size }

  fn grow_by(edit self, size: Length) { @added.grow_by(size, 0) }

  fn zeros(size: Length) -> Draft {
    Draft { original: "".bytes, changes: Map(), added: List.filled(size, u8(0)) }
  }

  fn draft(self) -> Draft { self }
}

fn Draft.load(self, at: Int) -> u32 {
  require at >= 0

  if at >= @original.size { return @added.load_le32(at - @original.size) }
  @changes.get(at) else @original.load_le32(at)
}

fn Draft.store(edit self, at: Int, value: u32) {
  if at >= @original.size { return @added.store_le32(at - @original.size, value) }
  @changes[at] = value
}

test "a draft reads as a copy would" (writes: List<(u8, u64)>) {
  var original = Ram.zeros(256)
  for at in 0..64 { original.store32(0, 4 * at, u32(at)) }
  var draft = original.draft(), twin = copy original
  draft.grow_by(1024)
  twin.grow_by(1024)
  for (at, value) in writes {
    draft.store64(8, 4 * Int(at), value)
    twin.store64(8, 4 * Int(at), value)
  }

  for at in 0..300 { expect draft.load64(0, 4 * at) == twin.load64(0, 4 * at) }
}
