// Checks call-order rules separately for every object and pair of objects in a simulated run.

pub module

import ./core/events { Events }
import ./core/machine { Machine }
import ./core/objects { Objects, Resident }
import ./core/rows { Id, no_row }
import ./core/rules
import ./core/tracker { Tracker }
import ./core/violations

pub type InvalidRule = rules.InvalidRule
pub type Object = objects.Object
pub type Violation = violations.Violation
pub type Binding = violations.Binding
pub type Call = violations.Call
pub type Event = events.Event

// Each holds the event's name.
pub type InvalidEvent =
  | unknown(Text)
  | needs_one_object(Text)
  | needs_two_objects(Text)
  | same_object_twice(Text)

InvalidEvent is Shown {
  fn text(self) -> Text {
    match self {
      :unknown(name) => "no rule mentions `{name}`"
      :needs_one_object(name) => "`{name}` is about one object, and was given two"
      :needs_two_objects(name) => "`{name}` is about two objects, and was given one"
      :same_object_twice(name) => "`{name}` was given the same object twice"
    }
  }
}

// What a checker holds now, and how much work it has done.
pub data Usage {
  // The objects that an event has named, and that haven't been freed.
  objects: Int,
  // The monitors for objects and pairs, apart from those that are the same as having none.
  monitors: Int,
  // All that the rules keep, in records of a fixed size: monitors, their events and their index.
  records: Int,
  // How many times an event or a free has looked at a monitor.
  visits: Int,
}

// The rules that mention a kind of event, which are the only ones that it reaches.
type Route { event: Text, has_two_objects: Bool, listeners: List<Listener> = [] }
type Listener { tracker: Size, input: u32 }

pub type Checker {
  // The number of the latest event, which is how many have been observed.
  pub readonly event_count: Size = 0,
  events: Events,
  routes: List<Route>,
  trackers: List<Tracker>,
  objects: Objects,
  found: List<Violation> = [],
}

// README.md describes how rules are written.
pub fn Checker.new(rules_text: Str) -> Checker fails InvalidRule {
  trackers = rules.parse(rules_text).map(rule => Tracker(Machine(rule)))
  routes = routes_to(trackers)
  Checker { events: Events(routes.map(route => route.event)), routes, trackers, objects: Objects() }
}

// Fails if no rule mentions the name, since a misspelled event would otherwise go unchecked.
pub fn Checker.event(self, name: Str) -> Event fails InvalidEvent {
  @events.find(name) else fail :unknown(name)
}

// Feeds in the next event of the run, with the addresses of its one or two objects.
pub fn Checker.observe(edit self, event: Event, address: u64, other: u64? = none)
    fails InvalidEvent {
  tested claim if fails { identical(self, old self) } else { @event_count == old @event_count + 1 }

  // An address means the object that's living there, or else one that begins with this event.
  tested claim every named: u64 {
    if succeeds and (named == address or named == other) {
      @object_at(named)
        == ((old self).object_at(named) else Object { address: named, first_event: @event_count })
    } else {
      @object_at(named) == (old self).object_at(named)
    }
  }

  route = @events.position_of(event) else fail :unknown(event.name)
  if @routes[route].has_two_objects {
    second = other else fail :needs_two_objects(event.name)
    if second == address { fail :same_object_twice(event.name) }
    @event_count += 1
    @deliver(route, [@meet(address), @meet(second)])
  } else {
    if other is not none { fail :needs_one_object(event.name) }
    @event_count += 1
    @deliver(route, [@meet(address)])
  }
}

// Says that the object at this address is gone. The next event to name the address is about a new
// object. It's fine to free an address that no event has named.
pub fn Checker.free(edit self, address: u64) {
  tested claim every named: u64 {
    @object_at(named) == if named == address { none } else { (old self).object_at(named) }
  }

  id = @objects.find(address)
  if id == no_row { return }
  resident = @resident(id)
  for edit tracker in @trackers { tracker.free(resident) }
  @objects.forget(id)
}

// Returns the violations since the last call, in the order of their offending events.
pub fn Checker.take_violations(edit self) -> List<Violation> { replace(edit @found, []) }

// Returns the object that's living at this address, as a violation would name it.
pub fn Checker.object_at(self, address: u64) -> Object? { @objects.living_at(address) }

pub fn Checker.usage(self) -> Usage {
  Usage {
    objects: @objects.count(),
    monitors: @trackers.sum(tracker => tracker.monitor_count()),
    records: @trackers.sum(tracker => tracker.record_count()),
    visits: @trackers.sum(tracker => tracker.visits),
  }
}

inline fn Checker.meet(edit self, address: u64) -> Resident {
  id = @objects.meet(address, @event_count)
  @resident(id)
}

inline fn Checker.resident(self, id: Id) -> Resident {
  Resident { object: @objects.object(id), slot: id }
}

inline fn Checker.deliver(edit self, route: Size, residents: [Resident]) {
  for listener in @routes[route].listeners {
    @trackers[listener.tracker].observe(@event_count, listener.input, residents, edit @found)
  }
}

fn routes_to(trackers: [Tracker]) -> List<Route> {
  var routes = Map<Text, Route>()
  for position, tracker in trackers {
    for index, input in tracker.machine.inputs {
      event = input.pattern.event
      has_two_objects = input.pattern.arguments.size == 2
      edit route = routes.get_or_insert(event, Route { event, has_two_objects })
      route.listeners.push(Listener { tracker: position, input: u32(index) })
    }
  }

  routes.values()
}
