// What the monitors of all the rules share.

import ./layout { Flags }
import ./objects { Objects }
import ./rows { Field }
import ./trails { Trails }
import ./violations { Reports }

pub data Store {
  objects: Objects,
  trails: Trails,
  reports: Reports,
  // Flags that count as set on every object.
  alerts: Flags = 0,
  // A monitor that's the same as having none isn't counted.
  monitor_count: Int = 0,
  // How many times an event or a free has looked at a monitor.
  visits: Int = 0,
}

pub fn Store.new(object_width: Field) -> Store {
  Store { objects: Objects(object_width), trails: Trails(), reports: Reports() }
}
