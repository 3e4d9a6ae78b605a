// Shares out an object's row, the flags in it and its tallies among the rules.

import ./memory { Length }
import ./rows { Field }

// Each of an object's flags says that one kind of event about it alone may concern some of its
// monitors. An event that finds none of its flags set is finished, and most events are like that.
pub type Flags = u32

// This is set until the object is freed.
pub const living: Flags = 1

// Whether an object has all of these flags. `living` isn't the rules' to set, so it doesn't count.
pub spec fn has_all(flags: Flags, wanted: Flags) -> Bool { wanted & ~(flags | living) == 0 }

// Every row starts with these.
pub const address_field: Field = 0
pub const flags_field: Field = 8
pub const holds_field: Field = 12
pub const first_event_field: Field = 16

// A rule can write only these, which come after the ones above.
pub type RuleField = Field where it >= first_event_field + 8 and it % 4 == 0

// A tally's position among those that tallies.stet keeps for each object.
pub type Tally = Size

pub type Layout {
  pub readonly width: RuleField,
  last_flag: Flags,
  pub readonly tally_count: Size = 0,
}
  claim @last_flag & (@last_flag -% 1) == 0

pub fn Layout.new() -> Layout { Layout { width: first_event_field + 8, last_flag: living } }

pub fn Layout.field(edit self, bytes: Length) -> RuleField {
  claim result == old @width and @width == result + bytes

  @width += bytes
  @width - bytes
}

pub fn Layout.tally(edit self) -> Tally {
  claim result == old @tally_count and @tally_count == result + 1

  @tally_count += 1
  @tally_count - 1
}

// Returns 0 once the flags have run out.
pub fn Layout.flag(edit self) -> Flags {
  // A flag is one bit, above all those before it.
  claim result == @last_flag and (result == 0 or result > old @last_flag > 0)

  @last_flag = @last_flag <<% 1
  @last_flag
}

// What an event tests for a listener that was given this flag. One that got none always passes.
pub fn trigger(flag: Flags) -> Flags {
  if flag == 0 { living } else { flag }
}
