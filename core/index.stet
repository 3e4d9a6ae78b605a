// A hash table that finds a row by a 64-bit key. It holds only ids, and the keys stay in the rows.
//
// A bucket is a header and then six ids. The header has a byte of each entry's hash, its tag, so
// that a lookup nearly always picks the right id at once, with no branch. Its last two bytes count
// the entries that found the bucket full and went on to a later one.

part proofs/index

import ./headers {
  Slot, Slots, Tag, are_slots, first_slot, has_overflows, has_slot, likely_slot, overflows_in,
  recounted, slots, slots_with, tag_in, with_overflow, with_tag, without_first, without_overflow,
}
import ./memory { Draft, Memory, joined }
import ./rows { Id, are_distinct, no_row }

const bucket_size = 32
const header_size = 8

// The table doubles when its buckets have this many entries on average.
const max_load = 3

type Bucket = u32
type BucketCount = u32 where it > 0

// What a row was added with, and where it went. `home` is the first bucket that was tried.
type Entry { key: u64, home: Bucket, bucket: Bucket, slot: Slot }

pub type Index<M: Memory> {
  pub readonly count: Int = 0,
  memory: M,
  bucket_count: BucketCount,
  entries: ProofOnly<SpecMap<Id, Entry>>,
}
  claim @memory.size() == Int(@bucket_count) * bucket_size

// The key that a row was added with, or none if it isn't there.
pub spec fn Index.key(self, id: Id) -> u64? { @entries.get(id)?.key }

// The buckets hold just the entries, and a search for one doesn't stop before it gets there. This
// stays true as long as the caller keeps to the conditions in the claims of `add` and `remove`.
pub spec fn Index.is_sound(self) -> Bool {
  opaque
  not @entries.has(no_row)
    and @holds_every_entry()
    and @holds_only_entries()
    and @counts_overflows()
}

pub fn Index.new(bucket_count: BucketCount = 1) -> Index<M> {
  claim result.is_sound() and every id: Id { result.key(id) is none }

  memory = M.zeros(Int(bucket_count) * bucket_size)
  Index { memory, bucket_count, entries: proof_only(SpecMap<Id, Entry>()) }
}

pub fn Index.draft(self) -> Index<Draft> {
  claim if @is_sound() { result.is_sound() }
  claim every id: Id { result.key(id) == @key(id) }

  draft = Index {
    count: @count,
    memory: @memory.draft(),
    bucket_count: @bucket_count,
    entries: @entries,
  }

  prove every bucket: Bucket {
    bucket >= @bucket_count or draft.header_at(bucket) == @header_at(bucket)
  }

  prove every bucket: Bucket {
    every slot: Slot {
      bucket >= @bucket_count or draft.id_at(bucket, slot) == @id_at(bucket, slot)
    }
  }

  draft
}

pub inline fn Index.prefetch(self, key: u64) { @memory.prefetch(start_of(@home(hash_of(key)))) }

// Returns the key's row about 98 times in 100 if it has one, and otherwise another row or `no_row`.
pub inline fn Index.guess(self, key: u64) -> Id {
  hash = hash_of(key)
  bucket = @home(hash)
  @id(bucket, likely_slot(tag_of(hash), @header(bucket)))
}

// Returns `no_row` if the key isn't there.
pub inline fn Index.find(self, key: u64, key_of: fn(Id) -> u64) -> Id {
  claim if result != no_row { key_of(result) == key }
  claim if @is_sound() and result != no_row { @key(result) is not none }
  claim if @is_sound() and result == no_row {
    every id: Id { @key(id) != key or key_of(id) != key }
  }

  (bucket, slot) = @search(hash_of(key), id => key_of(id) == key) else return no_row
  @id(bucket, slot)
}

// The key mustn't be there already.
pub inline fn Index.add(edit self, key: u64, id: Id, key_of: fn(Id) -> u64) {
  spec has_right_keys = every row: Id {
    (old self).key(row) is none or (old self).key(row) == key_of(row)
  }

  claim if (old self).is_sound()
      and has_right_keys
      and id != no_row
      and (old self).key(id) is none {
    @is_sound() and every row: Id {
      @key(row) == if row == id { key } else { (old self).key(row) }
    }
  }

  if @count == Int(@bucket_count) * max_load { @grow(key_of) }
  @place(key, id)
}

pub inline fn Index.remove(edit self, key: u64, id: Id) {
  claim if (old self).is_sound() and (old self).key(id) == key { @is_sound() }
  claim every row: Id {
    @key(row) == if row == id { none } else { (old self).key(row) }
  }

  spec was = self
  hash = hash_of(key)
  (bucket, slot) = @search(hash, other => other == id) else panic("only an indexed row is removed")
  @set_slot(bucket, slot, 0, no_row)
  @count -= 1
  @uncount_overflows(@home(hash), bucket)
  @entries = proof_only(@entries.without(id))
  proof if was.is_sound() and was.key(id) == key { removing_is_sound(was, self, id) }
}

inline fn Index.uncount_overflows(edit self, home: Bucket, end: Bucket) {
  require end < @bucket_count
  proved require home < @bucket_count
  claim @has_same_slots(old self)
  claim @has_recounted(old self, home, end, -1)

  var passed = home
  while passed != end {
    invariant passed < @bucket_count
      and (passed == home or is_between(home, passed, end) or passed == end)
    invariant @has_recounted(old self, home, passed, -1)
    decreases (Int(passed > end), (1 << 32) - Int(passed))

    @set_header(passed, without_overflow(@header(passed)))
    passed = @after(passed)
  }
}

inline fn Index.search(self, hash: u64, is_wanted: fn(Id) -> Bool) -> (Bucket, Slot)? {
  claim if result is some((bucket, slot)) {
    bucket < @bucket_count
      and tag_in(@header_at(bucket), slot) != 0
      and is_wanted(@id_at(bucket, slot))
  }

  claim if result is none and @is_sound() {
    every id, entry in @entries { hash_of(entry.key) != hash or not is_wanted(id) }
  }

  var bucket = @home(hash)
  spec home = bucket
  for _searched in 0..@bucket_count {
    invariant bucket < @bucket_count
    invariant bucket == home + _searched or bucket + @bucket_count == home + _searched
    invariant if @is_sound() {
      every id, entry in @entries {
        if hash_of(entry.key) == hash
            and (_searched == @bucket_count or is_between(home, entry.bucket, bucket)) {
          not is_wanted(id)
        }
      }
    }

    header = @header(bucket)
    if @search_bucket(bucket, tag_of(hash), is_wanted) is some(slot) { return (bucket, slot) }
    prove if @is_sound() {
      every id, entry in @entries {
        if hash_of(entry.key) == hash and entry.bucket == bucket { not is_wanted(id) }
      }
    }

    if not has_overflows(header) {
      proof if @is_sound() {
        prove every id, entry in @entries { not is_between(entry.home, bucket, entry.bucket) } by {
          passers_without(@entries, id, bucket)
        }
      }

      return none
    }

    bucket = @after(bucket)
  }

  none
}

inline fn Index.search_bucket(self, bucket: Bucket, tag: Tag, is_wanted: fn(Id) -> Bool) -> Slot? {
  claim if result is some(slot) {
    tag_in(@header_at(bucket), slot) != 0 and is_wanted(@id_at(bucket, slot))
  }

  claim if result is none {
    every slot: Slot {
      tag_in(@header_at(bucket), slot) != tag or not is_wanted(@id_at(bucket, slot))
    }
  }

  var candidates: Slots = slots_with(tag, @header(bucket))
  while candidates != 0 {
    invariant every slot: Slot {
      if has_slot(candidates, slot) {
        tag_in(@header_at(bucket), slot) != 0
      } else {
        tag_in(@header_at(bucket), slot) != tag or not is_wanted(@id_at(bucket, slot))
      }
    }

    slot = first_slot(candidates)
    if is_wanted(@id(bucket, slot)) { return slot }
    candidates = without_first(candidates)
  }

  none
}

inline fn Index.place(edit self, key: u64, id: Id) {
  claim if (old self).is_sound() and id != no_row and (old self).key(id) is none { @is_sound() }
  claim every row: Id {
    @key(row) == if row == id { key } else { (old self).key(row) }
  }

  spec was = self
  hash = hash_of(key)
  home = @home(hash)
  (bucket, slot) = @find_room(home)
  @set_slot(bucket, slot, tag_of(hash), id)
  @count += 1
  spec entry = Entry { key, home, bucket, slot }
  @entries = proof_only(@entries.with_entry(id, entry))
  proof if was.is_sound() and id != no_row and was.key(id) is none {
    placing_is_sound(was, self, id, entry)
  }
}

// Returns an empty slot, and counts an overflow in each full bucket that comes before it.
inline fn Index.find_room(edit self, home: Bucket) -> (Bucket, Slot) {
  proved require home < @bucket_count
  claim @has_same_slots(old self)
  claim result.0 < @bucket_count and tag_in(@header_at(result.0), result.1) == 0
  claim @has_recounted(old self, home, result.0, 1)

  var bucket = home
  loop {
    // Each full bucket so far has counted this entry, which is why a search will go on past it.
    invariant @has_recounted(old self, home, bucket, 1)

    header = @header(bucket)
    empty = slots_with(0, header)
    if empty != 0 { return (bucket, first_slot(empty)) }
    @set_header(bucket, with_overflow(header))
    bucket = @after(bucket)
  }
}

fn Index.grow(edit self, key_of: fn(Id) -> u64) {
  spec is_fit = (old self).is_sound() and every row: Id {
    (old self).key(row) is none or (old self).key(row) == key_of(row)
  }

  claim if is_fit {
    @is_sound() and every row: Id { @key(row) == (old self).key(row) }
  }

  var larger = Index<M>.new(2 * @bucket_count), ids = List<Id>()
  for bucket in 0..@bucket_count {
    invariant bucket < @bucket_count or ids.is_empty()
    invariant if is_fit { larger.is_sound() and are_distinct(ids) }
    invariant if is_fit {
      every id in ids { @is_before(id, bucket, 0) }
    }

    invariant if is_fit {
      every id: Id {
        larger.key(id)
          == if @is_before(id, bucket, 0) and not ids.has(id) { @key(id) } else { none }
      }
    }

    @list_ids(bucket, edit ids)
    if ids.size >= 512 or bucket == @bucket_count - 1 {
      larger.place_all(ids, key_of)
      ids.clear()
    }
  }

  self = larger
}

inline fn Index.list_ids(self, bucket: Bucket, edit ids: List<Id>) {
  spec is_fit = @is_sound()
    and bucket < @bucket_count
    and are_distinct(old ids)
    and every id in old ids { @is_before(id, bucket, 0) }
  claim if is_fit {
    are_distinct(ids) and every id: Id {
      ids.has(id) == ((old ids).has(id) or @entries.get(id)?.bucket == bucket)
    }
  }

  for slot in 0..slots {
    invariant if is_fit {
      every id: Id {
        ids.has(id)
          == ((old ids).has(id)
            or @entries.get(id)?.bucket == bucket and @is_before(id, bucket, slot))
      }
    }

    id = @id(bucket, slot)

    if id != no_row { ids.push(id) }
  }
}

inline fn Index.place_all(edit self, ids: [Id], key_of: fn(Id) -> u64) {
  spec is_fit = (old self).is_sound()
    and are_distinct(ids)
    and every id in ids { id != no_row and (old self).key(id) is none }
  claim if is_fit { @is_sound() }
  claim every id: Id {
    @key(id) == if ids.has(id) { key_of(id) } else { (old self).key(id) }
  }

  // Keys are read many at a time, so that their waits for memory overlap.
  for at, key in ids.map(id => key_of(id)) {
    invariant every id: Id {
      @key(id) == if ids[..at].has(id) { key_of(id) } else { (old self).key(id) }
    }

    @place(key, ids[at])
  }
}

inline fn Index.home(self, hash: u64) -> Bucket { home_of(hash, @bucket_count) }

inline fn home_of(hash: u64, bucket_count: BucketCount) -> Bucket {
  claim result < bucket_count

  u32(((hash >> 32) * u64(bucket_count)) >> 32)
}

inline fn Index.after(self, bucket: Bucket) -> Bucket {
  if bucket < @bucket_count - 1 { bucket + 1 } else { 0 }
}

inline fn start_of(bucket: Bucket) -> Int { Int(bucket) * bucket_size }

inline fn Index.header(self, bucket: Bucket) -> u64 {
  claim result == @header_at(bucket)

  @memory.load64(start_of(bucket), 0)
}

inline fn Index.set_header(edit self, bucket: Bucket, header: u64) {
  claim @has_same_entries(old self)
  claim every other: Bucket {
    other >= @bucket_count
      or @header_at(other) == if other == bucket { header } else { (old self).header_at(other) }
  }

  claim every other: Bucket {
    every slot: Slot {
      other >= @bucket_count or @id_at(other, slot) == (old self).id_at(other, slot)
    }
  }

  @memory.store64(start_of(bucket), 0, header)
}

inline fn Index.id(self, bucket: Bucket, slot: Slot) -> Id {
  claim result == @id_at(bucket, slot)

  @memory.load32(start_of(bucket), header_size + 4 * slot)
}

inline fn Index.set_slot(edit self, bucket: Bucket, slot: Slot, tag: u8, id: Id) {
  proved require bucket < @bucket_count
  claim @has_same_entries(old self)
  claim @id_at(bucket, slot) == id and tag_in(@header_at(bucket), slot) == tag
  claim every other: Bucket {
    other >= @bucket_count
      or overflows_in(@header_at(other)) == overflows_in((old self).header_at(other))
  }

  claim every other: Bucket {
    every at: Slot {
      other >= @bucket_count
        or other == bucket and at == slot
        or @has_same_slot(old self, other, at)
    }
  }

  @set_header(bucket, with_tag(@header(bucket), slot, tag))
  spec tagged = self
  @memory.store32(start_of(bucket), header_size + 4 * slot, id)
  prove every other: Bucket {
    other >= @bucket_count or @header_at(other) == tagged.header_at(other)
  }

  prove every other: Bucket {
    every at: Slot {
      other >= @bucket_count
        or other == bucket and at == slot
        or @id_at(other, at) == tagged.id_at(other, at)
    }
  }
}

// One multiplication alone would crowd addresses of some spacings into a few buckets.
inline fn hash_of(key: u64) -> u64 {
  mixed = key *% 0x9e37_79b9_7f4a_7c15
  mixed.swap_bytes() *% 0xd6e8_feb8_6659_fd93
}

inline fn tag_of(hash: u64) -> Tag { max(u8.wrap(hash >> 24), 2) }
