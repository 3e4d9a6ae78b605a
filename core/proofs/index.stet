// Why the hash table finds all that was added to it, and nothing else.

part of index

spec fn Index.holds_every_entry(self) -> Bool {
  every id, entry in @entries {
    entry.bucket < @bucket_count
      and entry.home == home_of(hash_of(entry.key), @bucket_count)
      and @id_at(entry.bucket, entry.slot) == id
      and tag_in(@header_at(entry.bucket), entry.slot) == tag_of(hash_of(entry.key))
  }
}

spec fn Index.holds_only_entries(self) -> Bool {
  every bucket: Bucket {
    every slot: Slot {
      if bucket >= @bucket_count {
        true
      } else if tag_in(@header_at(bucket), slot) == 0 {
        @id_at(bucket, slot) == no_row
      } else {
        @entries.get(@id_at(bucket, slot)) is some(entry)
          and entry.bucket == bucket
          and entry.slot == slot
      }
    }
  }
}

spec fn Index.counts_overflows(self) -> Bool {
  every bucket: Bucket {
    bucket >= @bucket_count
      or overflows_in(@header_at(bucket)) >= min(0xffff, passers(@entries, bucket))
  }
}

// Counts the entries that found this bucket full.
spec fn passers(entries: SpecMap<Id, Entry>, bucket: Bucket) -> Int {
  opaque
  entries.entry_list().count(each => is_between(each.value.home, bucket, each.value.bucket))
}

// Whether a search passes this bucket on its way, which may go round the table's end.
spec fn is_between(from: Bucket, bucket: Bucket, to: Bucket) -> Bool {
  if from <= to { from <= bucket < to } else { bucket >= from or bucket < to }
}

spec fn Index.header_at(self, bucket: Bucket) -> u64 {
  opaque
  joined(@memory.word(Int(bucket) * bucket_size), @memory.word(Int(bucket) * bucket_size + 4))
}

spec fn Index.id_at(self, bucket: Bucket, slot: Slot) -> Id {
  opaque
  @memory.word(Int(bucket) * bucket_size + header_size + 4 * slot)
}

spec fn Index.is_before(self, id: Id, bucket: Int, slot: Int) -> Bool {
  @entries.get(id) is some(entry)
    and (entry.bucket < bucket or entry.bucket == bucket and entry.slot < slot)
}

spec fn Index.has_same_entries(self, other: Index<M>) -> Bool {
  @bucket_count == other.bucket_count and identical(@entries, other.entries)
}

spec fn Index.has_same_slot(self, other: Index<M>, bucket: Bucket, slot: Slot) -> Bool {
  @id_at(bucket, slot) == other.id_at(bucket, slot)
    and tag_in(@header_at(bucket), slot) == tag_in(other.header_at(bucket), slot)
}

spec fn Index.has_same_slots(self, other: Index<M>) -> Bool {
  @has_same_entries(other) and every bucket: Bucket {
    every slot: Slot {
      bucket >= @bucket_count or @has_same_slot(other, bucket, slot)
    }
  }
}

spec fn Index.differs_only_in_slot(self, other: Index<M>, entry: Entry) -> Bool {
  @bucket_count == other.bucket_count and every bucket: Bucket {
    every slot: Slot {
      bucket >= @bucket_count
        or bucket == entry.bucket and slot == entry.slot
        or @has_same_slot(other, bucket, slot)
    }
  }
}

spec fn Index.has_recounted(self, other: Index<M>, home: Bucket, end: Bucket, change: Int) -> Bool {
  every bucket: Bucket {
    bucket >= @bucket_count
      or overflows_in(@header_at(bucket)) >= recounted(
        other.header_at(bucket),
        if is_between(home, bucket, end) { change } else { 0 },
      )
  }
}

proof fn passers_with(entries: SpecMap<Id, Entry>, id: Id, entry: Entry, bucket: Bucket) {
  require not entries.has(id)
  claim passers(entries.with_entry(id, entry), bucket)
    == passers(entries, bucket) + Int(is_between(entry.home, bucket, entry.bucket))
}

proof fn passers_without(entries: SpecMap<Id, Entry>, id: Id, bucket: Bucket) {
  require entries.has(id)
  claim passers(entries, bucket)
    == passers(entries.without(id), bucket)
      + Int(is_between(entries[id].home, bucket, entries[id].bucket))
  claim passers(entries.without(id), bucket) >= 0
}

proof fn placing_is_sound<M: Memory>(was: Index<M>, now: Index<M>, id: Id, entry: Entry) {
  require was.is_sound(), id != no_row, not was.entries.has(id)
  require identical(now.entries, was.entries.with_entry(id, entry))
  require entry.bucket < was.bucket_count,
    entry.home == home_of(hash_of(entry.key), was.bucket_count)
  require tag_in(was.header_at(entry.bucket), entry.slot) == 0
  require now.id_at(entry.bucket, entry.slot) == id
  require tag_in(now.header_at(entry.bucket), entry.slot) == tag_of(hash_of(entry.key))
  require now.differs_only_in_slot(was, entry), now.has_recounted(was, entry.home, entry.bucket, 1)
  claim now.is_sound()

  prove was.holds_every_entry() and was.holds_only_entries() and was.counts_overflows()
  prove every _, other in was.entries { now.has_same_slot(was, other.bucket, other.slot) }
  prove now.holds_every_entry()
  prove now.holds_only_entries()
  prove every other: Bucket {
    passers(now.entries, other)
      == passers(was.entries, other) + Int(is_between(entry.home, other, entry.bucket))
  } by {
    passers_with(was.entries, id, entry, other)
  }

  prove now.counts_overflows()
}

proof fn removing_is_sound<M: Memory>(was: Index<M>, now: Index<M>, id: Id) {
  require was.is_sound(), was.entries.has(id)

  entry = was.entries[id]

  require identical(now.entries, was.entries.without(id))
  require now.id_at(entry.bucket, entry.slot) == no_row
  require tag_in(now.header_at(entry.bucket), entry.slot) == 0
  require now.differs_only_in_slot(was, entry), now.has_recounted(was, entry.home, entry.bucket, -1)

  claim now.is_sound()

  prove was.holds_every_entry() and was.holds_only_entries() and was.counts_overflows()
  prove every row, other in was.entries {
    row == id or now.has_same_slot(was, other.bucket, other.slot)
  }

  prove now.holds_every_entry()
  prove now.holds_only_entries()
  prove every other: Bucket {
    passers(was.entries, other)
      == passers(now.entries, other) + Int(is_between(entry.home, other, entry.bucket))
  } by {
    passers_without(was.entries, id, other)
  }

  prove now.counts_overflows()
}
