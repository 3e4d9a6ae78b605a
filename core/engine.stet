// Takes each event to the rules that it concerns.

import ./family { Family, Sibling, can_join_family }
import ./layout { Flags, Layout }
import ./machine { Machine }
import ./rows { Id, no_row }
import ./rules { Pattern, Rule }
import ./solo { Solo }
import ./store { Store }
import ./tracker { Tracker }
import ./trails { Step }

// The rules that mention a kind of event, which are the only ones that it reaches.
pub type Route {
  pub readonly event: Text,
  pub readonly has_two_objects: Bool,
  // The event concerns no monitor unless its first object has one of these flags.
  triggers: Flags = 0,
  solos: List<Stop> = [],
  families: List<Stop> = [],
  trackers: List<Stop> = [],
}

// `position` is in the engine's list of that kind.
type Stop { position: Size, input: u32, triggers: Flags }

pub type Engine {
  pub store: Store,
  pub readonly routes: List<Route>,
  solos: List<Solo>,
  families: List<Family>,
  trackers: List<Tracker>,
}

pub fn Engine.new(rules: [Rule]) -> Engine {
  var layout = Layout(), routes = Map<Text, Route>()
  var solos = List<Solo>()
  var trackers = List<Tracker>()
  var groups = List<(Set<Pattern>, List<Sibling>)>()
  for rule, machine in rules.map(parsed => Machine(parsed)) {
    if can_join_family(machine) {
      openers = machine.openers()
      group = groups.find_where(((patterns, _)) => patterns == openers) else groups.size
      if group == groups.size { groups.push((openers, [])) }
      groups[group].1.push(Sibling { machine, rule })
    } else if machine.parameters.size == 1 {
      solo = Solo(machine, rule, edit layout)
      for at, input in machine.inputs {
        stop = Stop { position: solos.size, input: u32(at), triggers: solo.triggers(at) }
        route_for(edit routes, input.pattern, stop).solos.push(stop)
      }

      solos.push(solo)
    } else {
      tracker = Tracker(machine, rule, edit layout)
      for at, input in machine.inputs {
        stop = Stop { position: trackers.size, input: u32(at), triggers: tracker.triggers(at) }
        route_for(edit routes, input.pattern, stop).trackers.push(stop)
      }

      trackers.push(tracker)
    }
  }

  families = groups.map(((_, siblings)) => Family(siblings, edit layout))
  for position, family in families {
    for at, listener in family.listeners {
      stop = Stop { position, input: u32(at), triggers: listener.triggers() }
      route_for(edit routes, listener.pattern, stop).families.push(stop)
    }
  }

  Engine { store: Store(layout.width), routes: routes.values(), solos, families, trackers }
}

pub fn Engine.record_count(self) -> Int {
  @store.objects.rows.count
    + @store.trails.link_count()
    + @families.sum(family => family.pairs.count())
    + @trackers.sum(tracker => tracker.record_count())
}

// `other` is `no_row` if the event names one object.
pub inline fn Engine.observe(edit self, route: Size, number: Size, one: Id, other: Id) {
  flags = @store.objects.flags(one) | @store.alerts
  if flags & @routes[route].triggers == 0 { return }

  for stop in @routes[route].solos {
    if flags & stop.triggers == 0 { continue }
    @solos[stop.position].observe(edit @store, number, stop.input, one, other)
  }

  for stop in @routes[route].families {
    if flags & stop.triggers == 0 { continue }
    @families[stop.position].observe(edit @store, number, stop.input, one, other)
  }

  for stop in @routes[route].trackers {
    if flags & stop.triggers == 0 { continue }
    step = Step { number, input: stop.input }
    @trackers[stop.position].observe(edit @store, step, one, other)
  }
}

pub fn Engine.free(edit self, id: Id) {
  @store.objects.forget(id)
  for solo in @solos { solo.clear(edit @store, id) }
  for edit family in @families { family.free(edit @store, id) }
  for edit tracker in @trackers { tracker.free(edit @store, id) }
  @store.objects.release(id)
}

// Returns the route that a stop belongs on, which from now on has its triggers too.
fn route_for(edit routes: Map<Text, Route>, pattern: Pattern, stop: Stop) -> edit Route {
  event = pattern.event
  edit route =
    routes.get_or_insert(event, Route { event, has_two_objects: pattern.has_two_objects() })
  route.triggers |= stop.triggers
  route
}
