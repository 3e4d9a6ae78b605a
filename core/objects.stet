// Tells apart the objects that live at one address at different times.

// `first_event` is the number of the first event that named the object. An earlier or later object
// at the same address has a different one.
pub data Object { address: u64, first_event: Int }

Object is Shown {
  fn text(self) -> Text { "0x{@address.hex(1)}#{@first_event}" }
}

// A living object's slot is a small number that no other living object has, so that whatever is
// kept about it can be found in a list.
pub data Resident { object: Object, slot: u32 }

type Entry { first_event: Int, slot: u32 }

pub type Objects { living: Map<u64, Entry>, spare_slots: List<u32>, slot_count: u32 }
  claim every _, entry in @living {
    entry.slot < @slot_count and not @spare_slots.has(entry.slot)
  }
  claim every at, slot in @spare_slots { slot < @slot_count and not @spare_slots[..at].has(slot) }
  claim every a, one in @living {
    every b, other in @living { a == b or one.slot != other.slot }
  }

pub fn Objects.new() -> Objects { Objects { living: Map(), spare_slots: [], slot_count: 0 } }

pub fn Objects.count(self) -> Size { @living.size }

pub fn Objects.find(self, address: u64) -> Resident? { resident(address, try @living.get(address)) }

// Returns the object that event `now` means by this address, which is new if none lives there.
pub fn Objects.meet(edit self, address: u64, now: Int) -> Resident {
  claim @find(address) == result
  claim match (old self).find(address) {
    some(known) => result == known
    none => result.object == Object { address, first_event: now }
  }

  claim every other: u64 { other == address or @find(other) == (old self).find(other) }

  if @find(address) is some(known) { return known }
  entry = Entry { first_event: now, slot: @spare_slots.pop() else @slot_count }
  if entry.slot == @slot_count { @slot_count += 1 }
  @living[address] = entry
  resident(address, entry)
}

// Ends the life of the object at this address, and returns it.
pub fn Objects.forget(edit self, address: u64) -> Resident? {
  claim result == (old self).find(address) and @find(address) is none
  claim every other: u64 { other == address or @find(other) == (old self).find(other) }

  entry = try @living.swap_remove(address)
  @spare_slots.push(entry.slot)
  resident(address, entry)
}

fn resident(address: u64, entry: Entry) -> Resident {
  Resident { object: Object { address, first_event: entry.first_event }, slot: entry.slot }
}
