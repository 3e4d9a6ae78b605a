// Takes each event to the rules that it concerns.
//
// A rule about one object is run as a Solo. A rule about pairs is run as a Duet if only an event
// about both objects can start it, and otherwise by a Tracker, which is the general way.

part proofs/engine

import ./cells { Cell }
import ./duet { Duet, is_duet }
import ./layout { Flags, Layout }
import ./machine { Machine }
import ./memory { Draft, Memory }
import ./monitors { EventNumber, Step }
import ./objects { Objects, met }
import ./pairs { Pairs }
import ./roles { Roles }
import ./rows { Id, no_row }
import ./rules { Pattern, Rule, free_name }
import ./solo { Listener, Solo }
import ./store { Store }
import ./tracker { Tracker }

// The rules that mention a kind of event, which are the only ones that it reaches.
pub type Route {
  pub readonly event: Text,
  pub readonly has_two_objects: Bool,
  // The event concerns no monitor unless its first object has one of these flags.
  triggers: Flags = 0,
  solos: List<Listener> = [],
  duets: List<Stop> = [],
  trackers: List<Stop> = [],
}
  // So an event that's finished at once would have passed each of them by.
  claim every listener in @solos { listener.triggers & ~@triggers == 0 }
  claim every stop in @duets { stop.triggers & ~@triggers == 0 }
  claim every stop in @trackers { stop.triggers & ~@triggers == 0 }

// `position` is in the engine's list of that kind.
type Stop { position: Size, input: u32, triggers: Flags }

type Destination = solo(Listener) | duet(Stop) | tracker(Stop)

pub type Engine<M: Memory> {
  pub store: Store<M>,
  pub readonly routes: List<Route>,
  // If any rule has a `freed` line, frees have a route too, which comes after the events'.
  free_route: u32?,
  solos: List<Solo>,
  duets: List<Duet<M>>,
  trackers: List<Tracker<M>>,
}
  claim every route in @routes { route.leads_to(@solos, @duets, @trackers) }

pub fn Engine.new<M: Memory + Owned>(rules: [Rule]) -> Engine<M> {
  claim every address: u64 { result.store.objects.object_at(address) is none }

  var layout = Layout(), routes = Map<Text, Route>()
  var solos = List<Solo>()
  var duets = List<Duet<M>>()
  var trackers = List<Tracker<M>>()
  machines = rules.map(parsed => Machine(parsed))
  for rule, machine in machines {
    invariant every _, route in routes { route.leads_to(solos, duets, trackers) }

    if machine.parameters.size == 1 {
      solo = Solo(machine, rule, edit layout)
      solos.push(solo)
      for at, input in solo.machine.inputs {
        invariant every _, route in routes { route.leads_to(solos, duets, trackers) }

        route_for(edit routes, input.pattern).add(:solo(solo.listener(solos.size - 1, at)))
      }
    } else if not is_duet(machine) {
      position = trackers.size
      trackers.push(Tracker<M>.new(machine, rule, edit layout))
      for at, input in machine.inputs {
        invariant every _, route in routes { route.leads_to(solos, duets, trackers) }

        stop = Stop { position, input: u32(at), triggers: trackers[position].triggers(at) }
        route_for(edit routes, input.pattern).add(:tracker(stop))
      }
    }
  }

  // Duets get the flags that the other rules have left.
  for rule, machine in machines {
    invariant every _, route in routes { route.leads_to(solos, duets, trackers) }

    if not is_duet(machine) { continue }
    position = duets.size
    duets.push(Duet<M>.new(machine, rule, edit layout))
    for at, input in machine.inputs {
      invariant every _, route in routes { route.leads_to(solos, duets, trackers) }

      stop = Stop { position, input: u32(at), triggers: duets[position].triggers(u32(at)) }
      route_for(edit routes, input.pattern).add(:duet(stop))
    }
  }

  all = routes.values().sorted_by(route => route.event == free_name)
  free_route = all.find_where(route => route.event == free_name).map(at => u32(at))
  last_state = machines.map(machine => machine.state_count - 1).max() else 0
  store = Store<M>.new(layout, u32(last_state))
  Engine { store, routes: all, free_route, solos, duets, trackers }
}

// The events that can be observed, each at its route's position.
pub fn Engine.event_names(self) -> List<Text> {
  @routes.map(route => route.event).filter(name => name != free_name)
}

pub fn Engine.draft(self) -> Engine<Draft> {
  Engine {
    store: @store.draft(),
    routes: @routes,
    free_route: @free_route,
    solos: @solos,
    duets: @duets.map(duet => duet.draft()),
    trackers: @trackers.map(tracker => tracker.draft()),
  }
}

pub inline fn route_at(routes: [Route], position: u32) -> read Route {
  routes.get(position) else panic("each of a checker's events has a route")
}

pub fn Engine.record_count(self) -> Int {
  @store.objects.rows.count
    + @store.trails.link_count()
    + @duets.sum(duet => duet.pairs.count())
    + @trackers.sum(tracker => tracker.record_count())
}

// In these, a guess is a row that the address probably means.
pub inline fn Engine.observe_one(
  edit self,
  route: u32,
  number: EventNumber,
  address: u64,
  guess: Id,
) {
  claim every named: u64 {
    known = (old @store).objects.object_at(named)
    @store.objects.object_at(named)
      == if named == address { met(known, named, number) } else { known }
  }

  // The only monitors that change are the named object's own, and those of its pairs.
  claim before Cell.set_monitor<M>(_, _, row, _) { Objects<M>.meet(address: address) returned row }
  claim before Roles<M>.put(_, _, row, _, _) { Objects<M>.meet(address: address) returned row }
  claim before Roles<M>.clear(_, _, row, _) { Objects<M>.meet(address: address) returned row }
  claim before Pairs<M>.set_monitor(pairs, row, _) { has_met(pairs, row, address) }
  claim before Pairs<M>.remove(pairs, _, row) { has_met(pairs, row, address) }

  id = @store.objects.meet(address, number, guess)
  flags = @store.objects.flags(id) | @store.alerts
  if flags & route_at(@routes, route).triggers != 0 { @deliver(route, number, id, flags) }
}

pub fn Engine.observe_two(
  edit self,
  route: u32,
  number: EventNumber,
  addresses: [u64; 2],
  guesses: [Id; 2],
) {
  claim every named: u64 {
    known = (old @store).objects.object_at(named)
    @store.objects.object_at(named)
      == if named == addresses[0] or named == addresses[1] {
        met(known, named, number)
      } else {
        known
      }
  }

  // The only monitors that change are the named objects' own, and those of their pair.
  claim before Cell.set_monitor<M>(_, _, row, _) { Objects<M>.meet returned row }
  claim before Roles<M>.put { false }
  claim before Roles<M>.clear { false }
  claim before Pairs<M>.set_monitor(pairs, row, _) {
    has_met(pairs, row, addresses[0]) and has_met(pairs, row, addresses[1])
  }

  claim before Pairs<M>.remove(pairs, _, row) {
    has_met(pairs, row, addresses[0]) and has_met(pairs, row, addresses[1])
  }

  one = @store.objects.meet(addresses[0], number, guesses[0])
  other = @store.objects.meet(addresses[1], number, guesses[1])
  stops = route_at(@routes, route)
  for listener in stops.solos {
    listener.observe_two(@solos, edit @store, number, one, other)
  }

  for stop in stops.duets {
    @duets[stop.position].observe_two(edit @store, number, stop.input, one, other)
  }

  for stop in stops.trackers {
    @trackers[stop.position].observe(edit @store, Step { number, input: stop.input }, one, other)
  }
}

fn Engine.deliver(edit self, route: u32, number: EventNumber, id: Id, flags: Flags) {
  claim identical(@store.objects.residents, old @store.objects.residents)

  stops = route_at(@routes, route)
  for listener in stops.solos {
    if flags & listener.triggers == 0 or not listener.may_react(@store, id) { continue }
    listener.observe(@solos, edit @store, number, id, no_row)
  }

  for stop in stops.duets {
    if flags & stop.triggers == 0 { continue }
    @duets[stop.position].observe_one(edit @store, number, stop.input, id)
  }

  for stop in stops.trackers {
    if flags & stop.triggers == 0 { continue }
    @trackers[stop.position].observe(edit @store, Step { number, input: stop.input }, id, no_row)
  }
}

// Asks for the pairs that a free will probably read.
pub inline fn Engine.prefetch_pairs_of(self, id: Id) {
  for duet in @duets { duet.pairs.prefetch_heads(@store.objects, id) }
}

// Asks for what an event about two objects will probably read, in the duets that it reaches.
pub inline fn Engine.prefetch_pair(self, route: u32, ids: [Id; 2]) {
  for stop in route_at(@routes, route).duets {
    @duets[stop.position].prefetch(@store, stop.input, ids)
  }
}

// `number` is the latest event's.
pub fn Engine.free(edit self, number: EventNumber, address: u64, guess: Id) {
  claim every named: u64 {
    @store.objects.object_at(named)
      == if named == address { none } else { (old @store).objects.object_at(named) }
  }

  // The only monitors that change are the freed object's own, and those of its pairs.
  spec freed = (old @store).objects.row_at(address)
  claim before Cell.set_monitor<M>(_, _, row, _) { row == freed }
  claim before Roles<M>.put(_, _, row, _, _) { row == freed }
  claim before Roles<M>.clear(_, _, row, _) { row == freed }
  claim before Pairs<M>.set_monitor(pairs, row, _) { pairs.concerns(row, freed, no_row) }
  claim before Pairs<M>.remove(pairs, _, row) { pairs.concerns(row, freed, no_row) }

  if @free_route is some(route) { @announce_free(route, number, address, guess) }
  id = @store.objects.forget(address, guess)
  if id == no_row { return }

  for solo in @solos { solo.free(edit @store, id) }
  for edit duet in @duets { duet.free(edit @store, id) }
  for edit tracker in @trackers { tracker.free(edit @store, id) }
  @store.objects.release(id)
}

// Gives the rules an object's last event. It's still living, so they take that like any other.
fn Engine.announce_free(edit self, route: u32, number: EventNumber, address: u64, guess: Id) {
  claim identical(@store.objects.residents, old @store.objects.residents)

  id = if @store.objects.lives_at(guess, address) { guess } else { @store.objects.find(address) }
  if id == no_row { return }

  flags = @store.objects.flags(id) | @store.alerts
  if flags & route_at(@routes, route).triggers == 0 { return }
  @store.reports.next_turn()
  @deliver(route, number, id, flags)
}

// Reports whatever is in a state with an `at end` line. `number` is the latest event's.
pub fn Engine.report_end(edit self, number: Size) {
  @store.reports.next_turn()
  for solo in @solos { solo.report_end(edit @store, number) }
  for duet in @duets { duet.report_end(edit @store, number) }
  for tracker in @trackers { tracker.report_end(edit @store, number) }
}

// Leaves nothing of the run but its reports, so that the next one starts as a new engine's would.
pub fn Engine.restart<M: Memory + Owned>(edit self) {
  claim every address: u64 { @store.objects.object_at(address) is none }
  claim @store.objects.count() == 0 and @store.monitor_count == 0
  claim @record_count() == 0
  claim identical(@store.reports, old @store.reports)

  @store.restart()
  for edit duet in @duets { duet.restart() }
  prove every duet in @duets { duet.pairs.count() == 0 }
  for edit tracker in @trackers { tracker.restart() }
  prove every tracker in @trackers { tracker.record_count() == 0 }
}

fn route_for(edit routes: Map<Text, Route>, pattern: Pattern) -> edit Route {
  event = pattern.event
  routes.get_or_insert(event, Route { event, has_two_objects: pattern.has_two_objects() })
}

fn Route.add(edit self, destination: Destination) {
  match destination {
    :solo(listener) => {
      @triggers |= listener.triggers
      @solos.push(listener)
    }
    :duet(stop) => {
      @triggers |= stop.triggers
      @duets.push(stop)
    }
    :tracker(stop) => {
      @triggers |= stop.triggers
      @trackers.push(stop)
    }
  }
}
