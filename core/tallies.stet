// Counts how many of an object's monitors would react to an event about it.
//
// A flag only says that some monitor may react, and a rule may get none. A tally is exact, and they
// don't run out, so an event that gets past the flags looks at no monitor if its tally is 0.
// Tallies are kept apart from the objects' rows, and take no memory until they first count
// something.
//
// No claim says that the counts are right.

import ./layout { Layout, Tally }
import ./machine { Machine, State }
import ./memory { Draft, Memory }
import ./rows { Id }
import ./rules { Side }

pub type Tallies<M: Memory> { columns: List<Column<M>> }

// Four bytes for each of the first `size` rows of objects. The others' counts are 0.
type Column<M: Memory> { counts: M, size: Size }

// A monitor adds one to this tally of its object on this side.
pub data Share { tally: Tally, side: Side }

pub fn Tallies.new<M: Memory + Owned>(count: Size) -> Tallies<M> {
  Tallies { columns: List.filled_by(count, _ => Column { counts: M.zeros(0), size: 0 }) }
}

pub fn Tallies.draft(self) -> Tallies<Draft> {
  Tallies {
    columns: @columns.map(column => Column { counts: column.counts.draft(), size: column.size }),
  }
}

pub fn Tallies.restart<M: Memory + Owned>(edit self) { self = Tallies(@columns.size) }

pub inline fn Tallies.get(self, tally: Tally, id: Id) -> u32 {
  column = @columns[tally]
  if id < column.size { column.counts.load32(4 * Int(id), 0) } else { 0 }
}

pub inline fn Tallies.add(edit self, shares: [Share], members: [Id; 2]) {
  for share in shares {
    edit column = @columns[share.tally]
    id = Int(members[share.side])
    if id >= column.size { column.grow_to(id + 1) }
    column.counts.store32(4 * id, 0, column.counts.load32(4 * id, 0) + 1)
  }
}

// Undoes an `add`.
pub inline fn Tallies.subtract(edit self, shares: [Share], members: [Id; 2]) {
  for share in shares {
    edit counts = @columns[share.tally].counts
    at = 4 * Int(members[share.side])
    counts.store32(at, 0, counts.load32(at, 0) - 1)
  }
}

pub inline fn Tallies.count(edit self, shares: [Share], members: [Id; 2], is_entering: Bool) {
  if is_entering { @add(shares, members) } else { @subtract(shares, members) }
}

pub inline fn Tallies.prefetch(self, shares: [Share], members: [Id; 2]) {
  for share in shares {
    @columns[share.tally].counts.prefetch(4 * Int(members[share.side]))
  }
}

fn Column.grow_to(edit self, size: Size) {
  @counts.grow_by(4 * (size - @size))
  @size = size
}

// Which tallies count one rule's monitors.
pub type Census { by_input: List<Tally?>, by_state: List<List<Share>> }

// Takes each input's tally. Only an input about one object can have one.
fn Census.new(machine: Machine, tallies: [Tally?]) -> Census {
  Census {
    by_input: tallies,
    by_state: List.filled_by(machine.state_count, state => shares_in(machine, tallies, u32(state))),
  }
}

// Takes a tally for each input about one object that passes this test.
pub fn census_for(machine: Machine, edit layout: Layout, is_counted: fn(Size) -> Bool) -> Census {
  var tallies = List<Tally?>()
  for at, input in machine.inputs {
    has_tally = not input.pattern.has_two_objects() and is_counted(at)
    tallies.push(if has_tally { layout.tally() } else { none })
  }

  Census(machine, tallies)
}

pub fn Census.is_empty(self) -> Bool { @by_input.all(tally => tally is none) }

pub inline fn Census.tally(self, input: Size) -> Tally? { @by_input[input] }

// What a monitor in this state adds to its objects' tallies.
pub inline fn Census.shares(self, state: State) -> read List<Share> { @by_state[state] }

fn shares_in(machine: Machine, tallies: [Tally?], state: State) -> List<Share> {
  var shares = List<Share>()
  for input, given in tallies {
    if given is some(tally) and machine.reacts(state, input) {
      shares.push(Share { tally, side: machine.pattern(input).side() })
    }
  }

  shares
}
