// Checks call-order rules separately for every object and pair of objects in a simulated run.

pub module

import ./core/engine { Engine, route_at }
import ./core/events { Events }
import ./core/memory { Memory, Ram }
import ./core/monitors { EventNumber }
import ./core/objects
import ./core/queue { Queue, Request }
import ./core/rules
import ./core/violations

pub type InvalidRule = rules.InvalidRule
pub type Object = objects.Object
pub type Violation = violations.Violation
pub type Binding = violations.Binding
pub type Call = violations.Call
pub type Event = events.Event

// Each holds the event's name.
pub type InvalidEvent =
  | unknown(Text)
  | needs_one_object(Text)
  | needs_two_objects(Text)
  | same_object_twice(Text)

InvalidEvent is Shown {
  fn text(self) -> Text {
    match self {
      :unknown(name) => "no rule mentions `{name}`"
      :needs_one_object(name) => "`{name}` is about one object, and was given two"
      :needs_two_objects(name) => "`{name}` is about two objects, and was given one"
      :same_object_twice(name) => "`{name}` was given the same object twice"
    }
  }
}

// What a checker holds now, and how much work it has done.
pub data Usage {
  // The objects that an event of this run has named, and that haven't been freed.
  objects: Int,
  // The monitors for objects and pairs, apart from those that are the same as having none.
  monitors: Int,
  // All that the rules keep, in records of a fixed size: objects, monitors and their events.
  records: Int,
  // How many times an event or a free has looked at a monitor.
  visits: Int,
}

pub type Checker {
  // The current run's number. Each `finish` begins the next.
  pub readonly run: Size = 1,
  // The number of this run's latest event, which is how many it has had.
  pub readonly event_count: Size = 0,
  events: Events,
  engine: Engine<Ram>,
  queue: Queue = Queue(),
}
  claim @queue.has_room()
  claim @engine.store.reports.run == @run
  // No object is from the future, so one that begins with the next event is like none before it.
  claim every address: u64 {
    @queue.leaves(@engine.store.objects, address) is not some(object)
      or 1 <= object.first_event <= @event_count
  }

// What `object_at` returns. It allows for the calls that are waiting.
pub spec fn Checker.living_at(self, address: u64) -> Object? {
  @queue.leaves(@engine.store.objects, address)?.in_run(@run)
}

// README.md describes how rules are written. `events` are the names of the simulation's events, and
// a line with any other is refused, apart from `freed` and `at end`. Without a list, any is
// accepted.
pub fn Checker.new(rules_text: Str, events: [Str]? = none) -> Checker fails InvalidRule {
  claim if succeeds { result.run == 1 }
  claim if succeeds {
    result.event_count == 0 and every address: u64 { result.living_at(address) is none }
  }

  engine = Engine<Ram>.new(rules.parse(rules_text, events))
  Checker { events: Events(engine.event_names()), engine }
}

// Fails if no rule mentions the name, since a misspelled event would otherwise go unchecked.
// `freed` isn't an event's name.
pub fn Checker.event(self, name: Str) -> Event fails InvalidEvent {
  @events.find(name) else fail :unknown(name)
}

// Feeds in the next event of the run, with the addresses of its one or two objects.
pub fn Checker.observe(edit self, event: Event, address: u64, other: u64? = none)
    fails InvalidEvent {
  claim if fails { identical(self, old self) } else { @event_count == old @event_count + 1 }
  claim @run == old @run

  // A known event is accepted if it has the right number of objects, and they're different.
  claim succeeds
    == (@events.position_of(event) is some(known)
      and @engine.routes.get(known)?.has_two_objects == (other is not none)
      and other != address)

  // An address means the object that's living there, or else one that begins with this event.
  claim every named: u64 {
    if succeeds and (named == address or named == other) {
      @living_at(named) == ((old self).living_at(named)
        else Object { address: named, first_event: @event_count, run: @run })
    } else {
      @living_at(named) == (old self).living_at(named)
    }
  }

  route = @events.position_of(event) else fail :unknown(event.name)
  if route_at(@engine.routes, route).has_two_objects {
    if other is none { fail :needs_two_objects(event.name) }
    if other == address { fail :same_object_twice(event.name) }
  } else if other is not none {
    fail :needs_one_object(event.name)
  }

  @event_count += 1
  number = @event_count
  if other is some(second) {
    @queue.submit(edit @engine, Request {
      action: :two_objects,
      route,
      number,
      address,
      other: second,
    })
  } else {
    @queue.submit(edit @engine, Request { action: :one_object, route, number, address })
  }
}

// Says that the object at this address is gone, which sets off the rules' `freed` lines. The next
// event to name the address is about a new object. It's fine to free an address where nothing
// lives.
pub fn Checker.free(edit self, address: u64) {
  claim @event_count == old @event_count and @run == old @run
  claim every named: u64 {
    @living_at(named) == if named == address { none } else { (old self).living_at(named) }
  }

  // Nothing lives anywhere before a run's first event.
  number = EventNumber.of(@event_count) else return
  @queue.submit(edit @engine, Request { action: :free, number, address })
}

// Ends the run, with a violation for each object or pair that's in a state with an `at end` line.
// It then forgets every object without freeing it, and begins the next run under the same rules.
// That numbers its events from 1. Violations that haven't been taken are kept as they are.
pub fn Checker.finish(edit self) {
  claim @event_count == 0 and @run == old @run + 1
  claim every address: u64 { @living_at(address) is none }

  @queue.drain(edit @engine)
  @engine.report_end(@event_count)
  @engine.restart()
  @engine.store.reports.next_run()
  @run += 1
  @event_count = 0
}

// Returns the violations since the last call, in the order of the calls that caused them.
pub fn Checker.take_violations(edit self) -> List<Violation> {
  claim @event_count == old @event_count and @run == old @run
  claim every address: u64 { @living_at(address) == (old self).living_at(address) }

  @queue.drain(edit @engine)
  @engine.store.reports.take_all()
}

// Returns the object that's living at this address, as a violation would name it.
pub fn Checker.object_at(self, address: u64) -> Object? {
  claim result == @living_at(address)

  @queue.object_at(@engine.store.objects, address)?.in_run(@run)
}

pub fn Checker.usage(self) -> Usage {
  if @queue.is_empty() { return usage_of(@engine) }
  var queue = copy @queue, engine = @engine.draft()
  queue.drain(edit engine)
  usage_of(engine)
}

fn usage_of<M: Memory>(engine: Engine<M>) -> Usage {
  Usage {
    objects: engine.store.objects.count(),
    monitors: engine.store.monitor_count,
    records: engine.record_count(),
    visits: engine.store.visits,
  }
}
