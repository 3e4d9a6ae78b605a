// The word at the start of a hash table's bucket. It has a byte for each slot's tag, and then two
// that count overflows. All the tags are compared at once.

pub const slots = 6

pub type Slot = Int where 0 <= it < slots

// An empty slot's tag is 0. No tag is 1, since `slots_with` could take an empty slot for it.
pub type Tag = u8 where it >= 2

// Some of a bucket's slots, each as the high bit of its byte.
pub type Slots = u64 where it < one_overflow

const low_bits: u64 = 0x0101_0101_0101
const high_bits: u64 = 0x8080_8080_8080
const last_slot: u64 = 0x8000_0000_0000
const one_overflow: u64 = 1 << 48

// A count that gets this high is no longer exact, so it stays there.
const many_overflows: u64 = 0xffff << 48

pub spec fn tag_in(header: u64, slot: Slot) -> u64 {
  opaque
  (header >> (8 * slot)) & 0xff
}

pub spec fn overflows_in(header: u64) -> u64 { header >> 48 }

// A header's count of overflows, after a change.
pub spec fn recounted(header: u64, change: Int) -> Int {
  if overflows_in(header) == 0xffff { 0xffff } else { Int(overflows_in(header)) + change }
}

pub spec fn are_slots(found: u64) -> Bool { found & ~high_bits == 0 }

pub spec fn has_slot(found: u64, slot: Slot) -> Bool {
  opaque
  (found >> (8 * slot)) & 0x80 != 0
}

// Finds the slots that have this tag. After the first, it may also find one whose tag differs only
// in its lowest bit.
pub inline fn slots_with(tag: u8, header: u64) -> Slots {
  claim every slot: Slot { tag_in(header, slot) != tag or has_slot(result, slot) } by bits
  claim every slot: Slot {
    tag < 2 or not has_slot(result, slot) or tag_in(header, slot) != 0
  } by bits

  claim are_slots(result)
  claim result == 0 or tag_in(header, first_slot(result)) == tag by bits

  differences = header ^ (u64(tag) * low_bits)
  (differences -% low_bits) & ~differences & high_bits
}

pub inline fn first_slot(found: Slots) -> Slot {
  require found != 0
  proved require are_slots(found)
  claim has_slot(found, result)

  found.trailing_zeros() >> 3
}

pub inline fn without_first(found: Slots) -> Slots {
  require found != 0
  proved require are_slots(found)
  claim every slot: Slot {
    has_slot(result, slot) == (has_slot(found, slot) and slot != first_slot(found))
  } by bits

  found & (found - 1)
}

// Returns the first slot that has this tag, or else the last of all.
pub inline fn likely_slot(tag: Tag, header: u64) -> Slot {
  first_slot(slots_with(tag, header) | last_slot)
}

pub inline fn with_tag(header: u64, slot: Slot, tag: u8) -> u64 {
  claim every other: Slot {
    tag_in(result, other) == if other == slot { tag } else { tag_in(header, other) }
  }

  claim overflows_in(result) == overflows_in(header)

  (header & ~(u64(0xff) << (8 * slot))) | (u64(tag) << (8 * slot))
}

pub inline fn has_overflows(header: u64) -> Bool { header >= one_overflow }

pub inline fn with_overflow(header: u64) -> u64 {
  claim every slot: Slot { tag_in(result, slot) == tag_in(header, slot) }
  claim overflows_in(result) == recounted(header, 1)

  if header < many_overflows { header + one_overflow } else { header }
}

pub inline fn without_overflow(header: u64) -> u64 {
  claim every slot: Slot { tag_in(result, slot) == tag_in(header, slot) }
  claim overflows_in(result) == recounted(header, -1)

  if header < many_overflows { header - one_overflow } else { header }
}
