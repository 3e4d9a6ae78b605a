// Takes each event to the rules that it concerns.
//
// The claims say which object an address means, and that the monitors which a call sets or removes
// are those of the objects that it names, or of pairs that have all of those. They don't say that a
// call reaches every monitor that it concerns, with its objects in their order. Nor do they say
// that `finish` reports every rule before `restart`, or that the next run then goes as a new
// engine's would.

part routes, proofs/engine

import ./cells { Cell }
import ./duet { Duet, is_duet }
import ./layout { Flags, Layout }
import ./machine { Machine }
import ./memory { Draft, Memory }
import ./monitors { EventNumber, Step }
import ./objects { Objects, met }
import ./pairs { Pairs }
import ./roles { Roles }
import ./rows { Id, no_row }
import ./rules { Pattern, Rule, free_name }
import ./solo { Listener, Solo }
import ./store { Store }
import ./tracker { Tracker }

pub type Engine<M: Memory> {
  pub store: Store<M>,
  runners: Runners<M>,
  // There's one for each event that can be observed.
  pub readonly routes: List<Route>,
  // Frees have one too, if any rule has a `freed` line.
  free_route: Route?,
}
  claim every route in @routes { route.leads_to(@runners) }
  claim @free_route is not some(route) or route.leads_to(@runners)

pub fn Engine.new<M: Memory + Owned>(rules: [Rule]) -> Engine<M> {
  claim every address: u64 { result.store.objects.object_at(address) is none }

  machines = rules.map(parsed => Machine(parsed))
  var layout = Layout(), runners = Runners<M> {}, routes = Map<Text, Route>()
  for (rule, kind) in in_flag_order(machines) {
    invariant every _, route in routes { route.leads_to(runners) }

    position = runners.add(kind, machines[rule], rule, edit layout)
    for at, input in machines[rule].inputs {
      invariant every _, route in routes { route.leads_to(runners) }

      route_for(edit routes, input.pattern).add(runners, kind, position, u32(at))
    }
  }

  free_route = routes.swap_remove(free_name)
  Engine { store: Store<M>.new(layout, machines), runners, routes: routes.values(), free_route }
}

// The events that can be observed, each at its route's position.
pub fn Engine.event_names(self) -> List<Text> { @routes.map(route => route.event) }

pub fn Engine.draft(self) -> Engine<Draft> {
  Engine {
    store: @store.draft(),
    runners: @runners.draft(),
    routes: @routes,
    free_route: @free_route,
  }
}

pub fn Engine.record_count(self) -> Int {
  @store.objects.rows.count
    + @store.trails.link_count()
    + @runners.duets.sum(duet => duet.pairs.count())
    + @runners.trackers.sum(tracker => tracker.record_count())
}

// In these, a guess is a row that the address probably means.
pub inline fn Engine.observe_one(
  edit self,
  route: u32,
  number: EventNumber,
  address: u64,
  guess: Id,
) {
  claim every named: u64 {
    known = (old @store).objects.object_at(named)
    @store.objects.object_at(named)
      == if named == address { met(known, named, number) } else { known }
  }

  // The only monitors that change are the named object's own, and those of its pairs.
  claim before Cell.set_monitor<M>(_, _, row, _) { Objects<M>.meet(address: address) returned row }
  claim before Roles<M>.put(_, _, row, _, _) { Objects<M>.meet(address: address) returned row }
  claim before Roles<M>.clear(_, _, row, _) { Objects<M>.meet(address: address) returned row }
  claim before Pairs<M>.set_monitor(pairs, row, _) { has_met(pairs, row, address) }
  claim before Pairs<M>.remove(pairs, _, row) { has_met(pairs, row, address) }

  id = @store.objects.meet(address, number, guess)
  flags = @store.objects.flags(id) | @store.alerts
  stops = route_at(@routes, route)
  if flags & stops.triggers != 0 { stops.deliver(edit @runners, edit @store, number, id, flags) }
}

pub fn Engine.observe_two(
  edit self,
  route: u32,
  number: EventNumber,
  addresses: [u64; 2],
  guesses: [Id; 2],
) {
  claim every named: u64 {
    known = (old @store).objects.object_at(named)
    @store.objects.object_at(named)
      == if named == addresses[0] or named == addresses[1] {
        met(known, named, number)
      } else {
        known
      }
  }

  // The only monitors that change are the named objects' own, and those of their pair.
  claim before Cell.set_monitor<M>(_, _, row, _) { Objects<M>.meet returned row }
  claim before Roles<M>.put { false }
  claim before Roles<M>.clear { false }
  claim before Pairs<M>.set_monitor(pairs, row, _) {
    has_met(pairs, row, addresses[0]) and has_met(pairs, row, addresses[1])
  }

  claim before Pairs<M>.remove(pairs, _, row) {
    has_met(pairs, row, addresses[0]) and has_met(pairs, row, addresses[1])
  }

  one = @store.objects.meet(addresses[0], number, guesses[0])
  other = @store.objects.meet(addresses[1], number, guesses[1])
  stops = route_at(@routes, route)
  for listener in stops.solos {
    listener.observe_two(@runners.solos, edit @store, number, one, other)
  }

  for stop in stops.duets {
    @runners.duets[stop.position].observe_two(edit @store, number, stop.input, one, other)
  }

  for stop in stops.trackers {
    @runners.trackers[stop.position].observe(
      edit @store,
      Step { number, input: stop.input },
      one,
      other,
    )
  }
}

// Asks for the pairs that a free will probably read.
pub inline fn Engine.prefetch_pairs_of(self, id: Id) {
  for duet in @runners.duets { duet.pairs.prefetch_heads(@store.objects, id) }
}

// Asks for what an event about two objects will probably read, in the duets that it reaches.
pub inline fn Engine.prefetch_pair(self, route: u32, ids: [Id; 2]) {
  for stop in route_at(@routes, route).duets {
    @runners.duets[stop.position].prefetch(@store, stop.input, ids)
  }
}

// `number` is the latest event's.
pub fn Engine.free(edit self, number: EventNumber, address: u64, guess: Id) {
  claim every named: u64 {
    @store.objects.object_at(named)
      == if named == address { none } else { (old @store).objects.object_at(named) }
  }

  // The only monitors that change are the freed object's own, and those of its pairs.
  spec freed = (old @store).objects.row_at(address)
  claim before Cell.set_monitor<M>(_, _, row, _) { row == freed }
  claim before Roles<M>.put(_, _, row, _, _) { row == freed }
  claim before Roles<M>.clear(_, _, row, _) { row == freed }
  claim before Pairs<M>.set_monitor(pairs, row, _) { pairs.concerns(row, freed, no_row) }
  claim before Pairs<M>.remove(pairs, _, row) { pairs.concerns(row, freed, no_row) }

  if @free_route is not none { @announce_free(number, address, guess) }
  id = @store.objects.forget(address, guess)
  if id == no_row { return }

  for solo in @runners.solos { solo.free(edit @store, id) }
  for edit duet in @runners.duets { duet.free(edit @store, id) }
  for edit tracker in @runners.trackers { tracker.free(edit @store, id) }
  @store.objects.release(id)
}

// Gives the rules an object's last event. It's still living, so they take that like any other.
fn Engine.announce_free(edit self, number: EventNumber, address: u64, guess: Id) {
  claim identical(@store.objects.residents, old @store.objects.residents)

  route = @free_route else return
  id = if @store.objects.lives_at(guess, address) { guess } else { @store.objects.find(address) }
  if id == no_row { return }

  flags = @store.objects.flags(id) | @store.alerts
  if flags & route.triggers == 0 { return }
  @store.reports.next_turn()
  route.deliver(edit @runners, edit @store, number, id, flags)
}

// Reports whatever is in a state with an `at end` line. `number` is the latest event's.
pub fn Engine.report_end(edit self, number: Size) {
  @store.reports.next_turn()
  for solo in @runners.solos { solo.report_end(edit @store, number) }
  for duet in @runners.duets { duet.report_end(edit @store, number) }
  for tracker in @runners.trackers { tracker.report_end(edit @store, number) }
}

// Leaves nothing of the run but its reports, so that the next one starts as a new engine's would.
pub fn Engine.restart<M: Memory + Owned>(edit self) {
  claim every address: u64 { @store.objects.object_at(address) is none }
  claim @store.objects.count() == 0 and @store.monitor_count == 0
  claim @record_count() == 0
  claim identical(@store.reports, old @store.reports)

  @store.restart()
  for edit duet in @runners.duets { duet.restart() }
  prove every duet in @runners.duets { duet.pairs.count() == 0 }
  for edit tracker in @runners.trackers { tracker.restart() }
  prove every tracker in @runners.trackers { tracker.record_count() == 0 }
}
