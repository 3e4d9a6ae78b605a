// The kinds of event that a checker's rules mention.
//
// The claims about `observe` begin once `position_of` has answered, so none covers finding an event
// by its name.

// A kind of event, such as `move`, which `Checker.event` looks up once so that `observe` is fast.
pub type Event { pub readonly name: Text, position: u32, ending: [u64; 2] }

// A name's last bytes are kept as numbers, which are quicker to compare than text.
const ending_size = 16

pub type Events { all: List<Event> }

pub fn Events.new(names: [Text]) -> Events {
  Events { all: List.filled_by(names.size, position => event_at(u32(position), names[position])) }
}

pub fn Events.find(self, name: Str) -> read Event? { @all.first_where(event => event.name == name) }

// An event that came from a checker with other rules is looked up again by its name.
pub inline fn Events.position_of(self, event: Event) -> u32? {
  if @all.get(event.position) is some(ours) and has_same_name(ours, event) { return event.position }
  @find(event.name)?.position
}

fn event_at(position: u32, name: Str) -> Event {
  // No name has a zero byte, so the padding can't make two names look alike.
  var padded = [u8(0); ending_size]
  for at, byte in name.bytes.last_items(ending_size) { padded[at] = byte }
  Event { name, position, ending: [padded.load_le64(0), padded.load_le64(8)] }
}

inline fn has_same_name(one: Event, other: Event) -> Bool {
  one.ending[0] == other.ending[0]
    and one.ending[1] == other.ending[1]
    and (one.name.size < ending_size or one.name == other.name)
}

test "an event is taken for another only if their whole names are the same" {
  names = List.filled_by(40, n => ["a", "b"][n % 2] + "a".repeat(n / 2))
  for ours in names {
    for theirs in names {
      position = Events([ours]).position_of(event_at(0, theirs))
      expect (position is not none) == (ours == theirs)
    }
  }
}
