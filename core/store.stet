// What the monitors of all the rules share.

import ./layout { Flags, RuleField, has_all }
import ./memory { Draft, Memory }
import ./objects { Objects }
import ./rows { Id }
import ./trails { Trails }
import ./violations { Reports }

pub data Store<M: Memory> {
  objects: Objects<M>,
  trails: Trails<M>,
  reports: Reports,
  // Flags that count as set on every object.
  alerts: Flags = 0,
  // A monitor that's the same as having none isn't counted.
  monitor_count: Int = 0,
  // How many times an event or a free has looked at a monitor.
  visits: Int = 0,
}

pub fn Store.new(object_width: RuleField) -> Store<M> {
  Store { objects: Objects(object_width), trails: Trails(), reports: Reports() }
}

// The draft starts with no reports.
pub fn Store.draft(self) -> Store<Draft> {
  Store {
    objects: @objects.draft(),
    trails: @trails.draft(),
    reports: Reports(),
    alerts: @alerts,
    monitor_count: @monitor_count,
    visits: @visits,
  }
}

pub inline fn Store.raise_both(edit self, members: [Id; 2], flags: [Flags; 2]) {
  claim has_all(@objects.flags_of(members[0]), flags[0])
    and has_all(@objects.flags_of(members[1]), flags[1])

  @objects.raise(members[0], flags[0])
  @objects.raise(members[1], flags[1])
}

pub inline fn Store.count_visits(edit self, count: Size) { @visits += count }

pub inline fn Store.count_monitors(edit self, change: Int) { @monitor_count += change }
