// Takes each event to the rules that it concerns.

import ./layout { Flags, Layout, living }
import ./machine { Machine }
import ./rows { Id, no_row }
import ./rules { Pattern, Rule }
import ./solo { Solo }
import ./store { Store }
import ./tracker { Tracker }
import ./trails { Step }

// The rules that mention a kind of event, which are the only ones that it reaches.
pub type Route {
  pub readonly event: Text,
  pub readonly has_two_objects: Bool,
  // The event concerns no monitor unless its first object has one of these flags.
  triggers: Flags = 0,
  solos: List<Listener> = [],
  trackers: List<Listener> = [],
}

// `position` is in the engine's list of that kind.
type Listener { position: Size, input: u32, triggers: Flags }

pub type Engine {
  pub store: Store,
  pub readonly routes: List<Route>,
  solos: List<Solo>,
  trackers: List<Tracker>,
}

pub fn Engine.new(rules: [Rule]) -> Engine {
  var layout = Layout(), solos = List<Solo>(), trackers = List<Tracker>()
  var routes = Map<Text, Route>()
  for position, rule in rules {
    machine = Machine(rule)
    if rule.parameters.size == 1 {
      solo = Solo(machine, position, edit layout)
      for at, input in machine.inputs {
        listener = Listener { position: solos.size, input: u32(at), triggers: solo.triggers(at) }
        route_for(edit routes, input.pattern, listener).solos.push(listener)
      }

      solos.push(solo)
    } else {
      tracker = Tracker(machine, position, edit layout)
      for at, input in machine.inputs {
        listener = Listener {
          position: trackers.size,
          input: u32(at),
          triggers: tracker.triggers(at),
        }

        route_for(edit routes, input.pattern, listener).trackers.push(listener)
      }

      trackers.push(tracker)
    }
  }

  Engine { store: Store(layout.width), routes: routes.values(), solos, trackers }
}

pub fn Engine.record_count(self) -> Int {
  @store.objects.rows.count
    + @store.trails.link_count()
    + @trackers.sum(tracker => tracker.record_count())
}

// `other` is `no_row` if the event names one object.
pub inline fn Engine.observe(edit self, route: Size, number: Size, one: Id, other: Id) {
  flags = @store.objects.flags(one) | @store.alerts
  if flags & @routes[route].triggers == 0 { return }

  for listener in @routes[route].solos {
    if flags & listener.triggers == 0 { continue }
    @solos[listener.position].observe(edit @store, number, listener.input, one, other)
  }

  for listener in @routes[route].trackers {
    if flags & listener.triggers == 0 { continue }
    step = Step { number, input: listener.input }
    @trackers[listener.position].observe(edit @store, step, one, other)
  }
}

pub fn Engine.free(edit self, id: Id) {
  @store.objects.forget(id)
  for solo in @solos { solo.clear(edit @store, id) }
  for edit tracker in @trackers { tracker.free(edit @store, id) }
  @store.objects.release(id)
}

// Returns the route that a listener belongs on, which from now on has its triggers too.
fn route_for(edit routes: Map<Text, Route>, pattern: Pattern, listener: Listener) -> edit Route {
  event = pattern.event
  edit route =
    routes.get_or_insert(event, Route { event, has_two_objects: pattern.has_two_objects() })
  route.triggers |= listener.triggers
  route
}
