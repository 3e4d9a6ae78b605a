// A hash table that finds a row by a 64-bit key. It holds only ids, and the keys stay in the rows.
//
// A bucket is a header and then six ids. The header has a byte of each entry's hash, its tag, so
// that a lookup nearly always picks the right id at once, with no branch. Its last two bytes count
// the entries that found the bucket full and went on to a later one.

import ./memory { Draft, Memory }
import ./rows { Id, no_row }

const bucket_size = 32
const header_size = 8
const slots = 6

// The table doubles when its buckets have this many entries on average.
const max_load = 3

const low_bits: u64 = 0x0101_0101_0101
const high_bits: u64 = 0x8080_8080_8080
const last_slot: u64 = 0x8000_0000_0000
const one_overflow: u64 = 1 << 48

// A count that gets this high is no longer exact, so it stays there.
const many_overflows: u64 = 0xffff << 48

type Bucket = Int where 0 <= it < 1 << 40

pub type Index<M: Memory> { pub readonly count: Int = 0, memory: M, bucket_count: u32 }

pub fn Index.new(bucket_count: u32 = 1) -> Index<M> {
  Index { memory: M.zeros(Int(bucket_count) * bucket_size), bucket_count }
}

pub fn Index.draft(self) -> Index<Draft> {
  Index { count: @count, memory: @memory.draft(), bucket_count: @bucket_count }
}

pub inline fn Index.prefetch(self, key: u64) { @memory.prefetch(@home(hash_of(key))) }

// Returns the key's row about 98 times in 100 if it has one, and otherwise another row or `no_row`.
pub inline fn Index.guess(self, key: u64) -> Id {
  hash = hash_of(key)
  bucket = @home(hash)
  @id(bucket, first_slot(slots_with(tag_of(hash), @header(bucket)) | last_slot))
}

// Returns `no_row` if the key isn't there.
pub inline fn Index.find(self, key: u64, key_of: fn(Id) -> u64) -> Id {
  (bucket, slot) = @search(hash_of(key), id => key_of(id) == key) else return no_row
  @id(bucket, slot)
}

// The key mustn't be there already.
pub inline fn Index.add(edit self, key: u64, id: Id, key_of: fn(Id) -> u64) {
  if @count == Int(@bucket_count) * max_load { @grow(key_of) }
  @place(hash_of(key), id)
}

pub inline fn Index.remove(edit self, key: u64, id: Id) {
  hash = hash_of(key)
  (bucket, slot) = @search(hash, other => other == id) else panic("only an indexed row is removed")
  @set_header(bucket, @header(bucket) & ~(u64(0xff) << (8 * slot)))
  @set_id(bucket, slot, no_row)
  @count -= 1

  var passed = @home(hash)
  while passed != bucket {
    if @header(passed) < many_overflows { @set_header(passed, @header(passed) - one_overflow) }
    passed = @after(passed)
  }
}

inline fn Index.search(self, hash: u64, is_wanted: fn(Id) -> Bool) -> (Bucket, Int)? {
  var bucket = @home(hash)
  for _ in 0..@bucket_count {
    header = @header(bucket)
    var candidates = slots_with(tag_of(hash), header)
    while candidates != 0 {
      slot = first_slot(candidates)
      if is_wanted(@id(bucket, slot)) { return (bucket, slot) }
      candidates &= candidates - 1
    }

    if header < one_overflow { break }
    bucket = @after(bucket)
  }

  none
}

inline fn Index.place(edit self, hash: u64, id: Id) {
  var bucket = @home(hash)
  while slots_with(0, @header(bucket)) == 0 {
    if @header(bucket) < many_overflows { @set_header(bucket, @header(bucket) + one_overflow) }
    bucket = @after(bucket)
  }

  slot = first_slot(slots_with(0, @header(bucket)))
  @set_header(bucket, @header(bucket) | (u64(tag_of(hash)) << (8 * slot)))
  @set_id(bucket, slot, id)
  @count += 1
}

fn Index.grow(edit self, key_of: fn(Id) -> u64) {
  var larger = Index<M>.new(2 * @bucket_count), ids = List<Id>()
  for position in 0..@bucket_count {
    for slot in 0..slots {
      id = @id(Int(position) * bucket_size, slot)
      if id != no_row { ids.push(id) }
    }

    // Keys are read many at a time, so that their waits for memory overlap.
    if ids.size >= 512 or position == @bucket_count - 1 {
      for at, key in ids.map(id => key_of(id)) { larger.place(hash_of(key), ids[at]) }
      ids.clear()
    }
  }

  self = larger
}

inline fn Index.home(self, hash: u64) -> Bucket {
  Int(((hash >> 32) * u64(@bucket_count)) >> 32) * bucket_size
}

inline fn Index.after(self, bucket: Bucket) -> Bucket {
  if bucket + bucket_size == Int(@bucket_count) * bucket_size { 0 } else { bucket + bucket_size }
}

inline fn Index.header(self, bucket: Bucket) -> u64 { @memory.load64(bucket, 0) }

inline fn Index.set_header(edit self, bucket: Bucket, header: u64) {
  @memory.store64(bucket, 0, header)
}

inline fn Index.id(self, bucket: Bucket, slot: Int) -> Id {
  @memory.load32(bucket, header_size + 4 * slot)
}

inline fn Index.set_id(edit self, bucket: Bucket, slot: Int, id: Id) {
  @memory.store32(bucket, header_size + 4 * slot, id)
}

// One multiplication alone would crowd addresses of some spacings into a few buckets.
inline fn hash_of(key: u64) -> u64 {
  mixed = key *% 0x9e37_79b9_7f4a_7c15
  mixed.swap_bytes() *% 0xd6e8_feb8_6659_fd93
}

// An empty slot's tag is 0. No tag is 1, since `slots_with` could take an empty slot for it.
inline fn tag_of(hash: u64) -> u8 { max(u8.wrap(hash >> 24), 2) }

// Sets the high bit of each byte that has this tag. After the first, it may also set that of a byte
// that differs from the tag only in its lowest bit.
inline fn slots_with(tag: u8, header: u64) -> u64 {
  differences = header ^ (u64(tag) * low_bits)
  (differences -% low_bits) & ~differences & high_bits
}

inline fn first_slot(found: u64) -> Int { found.trailing_zeros() >> 3 }
