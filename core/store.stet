// What the monitors of all the rules share.

import ./layout { Flags, Layout, has_all }
import ./machine { Machine }
import ./memory { Draft, Memory }
import ./objects { Objects }
import ./rows { Id }
import ./tallies { Tallies }
import ./trails { Trails }
import ./violations { Reports }

pub data Store<M: Memory> {
  objects: Objects<M>,
  tallies: Tallies<M>,
  trails: Trails<M>,
  reports: Reports,
  // Flags that count as set on every object.
  alerts: Flags = 0,
  // A monitor that's the same as having none isn't counted.
  monitor_count: Int = 0,
  // How many times an event or a free has looked at a monitor.
  visits: Int = 0,
}

pub fn Store.new<M: Memory + Owned>(layout: Layout, machines: [Machine]) -> Store<M> {
  last_state = machines.map(machine => machine.state_count - 1).max() else 0
  Store {
    objects: Objects(layout.width),
    tallies: Tallies(layout.tally_count),
    trails: Trails(u32(last_state)),
    reports: Reports(),
  }
}

// The draft starts with no reports.
pub fn Store.draft(self) -> Store<Draft> {
  Store {
    objects: @objects.draft(),
    tallies: @tallies.draft(),
    trails: @trails.draft(),
    reports: Reports(),
    alerts: @alerts,
    monitor_count: @monitor_count,
    visits: @visits,
  }
}

// Forgets all of a run but its reports and its visits.
pub fn Store.restart<M: Memory + Owned>(edit self) {
  @objects = Objects(@objects.rows.width)
  @tallies.restart()
  @trails.restart()
  @alerts = 0
  @monitor_count = 0
}

pub inline fn Store.raise_both(edit self, members: [Id; 2], flags: [Flags; 2]) {
  claim has_all(@objects.flags_of(members[0]), flags[0])
    and has_all(@objects.flags_of(members[1]), flags[1])

  @objects.raise(members[0], flags[0])
  @objects.raise(members[1], flags[1])
}

pub inline fn Store.count_visit(edit self) { @visits += 1 }

pub inline fn Store.count_monitors(edit self, change: Int) { @monitor_count += change }
