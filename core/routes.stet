// Chooses how each rule is run, and which rules each kind of event reaches.

part of engine

// A rule about one object is run by a Solo. A rule about pairs is run by a Duet if only an event
// about both objects can start it, and otherwise by a Tracker, which is the general way.
type Kind = solo | duet | tracker

type Runners<M: Memory> {
  solos: List<Solo> = [],
  duets: List<Duet<M>> = [],
  trackers: List<Tracker<M>> = [],
}

// The rules that mention a kind of event, which are the only ones that it reaches.
pub type Route {
  pub readonly event: Text,
  pub readonly has_two_objects: Bool,
  // The event concerns no monitor unless its first object has one of these flags.
  triggers: Flags = 0,
  solos: List<Listener> = [],
  duets: List<Stop> = [],
  trackers: List<Stop> = [],
}
  // So an event that's finished at once would have passed each of them by.
  claim every listener in @solos { listener.triggers & ~@triggers == 0 }
  claim every stop in @duets { stop.triggers & ~@triggers == 0 }
  claim every stop in @trackers { stop.triggers & ~@triggers == 0 }

// `position` is among the runners of that kind.
type Stop { position: Size, input: u32, triggers: Flags }

fn kind_of(machine: Machine) -> Kind {
  if machine.parameters.size == 1 { :solo } else if is_duet(machine) { :duet } else { :tracker }
}

// Lists each rule's position and kind, in the order that they get their flags, which can run out.
// Duets come last since they lose least by that: they just read a tally that they keep anyway. A
// Solo without a flag has to start keeping one, and a Tracker has more to read.
fn in_flag_order(machines: [Machine]) -> List<(Size, Kind)> {
  claim every entry in result { entry.0 < machines.size }

  kinds: List<(Size, Kind)> = List.filled_by(machines.size, rule => (rule, kind_of(machines[rule])))
  kinds.sorted_by(((_, kind)) => kind is :duet)
}

// Returns the new runner's position among those of its kind.
fn Runners.add<M: Memory + Owned>(
  edit self,
  kind: Kind,
  machine: Machine,
  rule: Size,
  edit layout: Layout,
) -> Size {
  claim result < @count(kind)

  match kind {
    :solo => pushed(edit @solos, Solo(machine, rule, edit layout))
    :duet => pushed(edit @duets, Duet<M>.new(machine, rule, edit layout))
    :tracker => pushed(edit @trackers, Tracker<M>.new(machine, rule, edit layout))
  }
}

fn pushed<T: Owned>(edit items: List<T>, take item: T) -> Size {
  items.push(item)
  items.size - 1
}

fn Runners.draft(self) -> Runners<Draft> {
  Runners {
    solos: @solos,
    duets: @duets.map(duet => duet.draft()),
    trackers: @trackers.map(tracker => tracker.draft()),
  }
}

fn route_for(edit routes: Map<Text, Route>, pattern: Pattern) -> edit Route {
  event = pattern.event
  routes.get_or_insert(event, Route { event, has_two_objects: pattern.has_two_objects() })
}

// Makes the route reach one input of one runner.
fn Route.add<M: Memory>(edit self, runners: Runners<M>, kind: Kind, position: Size, input: u32) {
  proved require position < runners.count(kind)

  match kind {
    :solo => {
      listener = runners.solos[position].listener(position, input)
      @triggers |= listener.triggers
      @solos.push(listener)
    }
    :duet => {
      triggers = runners.duets[position].triggers(input)
      @triggers |= triggers
      @duets.push(Stop { position, input, triggers })
    }
    :tracker => {
      triggers = runners.trackers[position].triggers(input)
      @triggers |= triggers
      @trackers.push(Stop { position, input, triggers })
    }
  }
}

pub inline fn route_at(routes: [Route], position: u32) -> read Route {
  routes.get(position) else panic("each of a checker's events has a route")
}

// Takes an event about one object to each rule whose triggers are among these flags.
fn Route.deliver<M: Memory>(
  self,
  edit runners: Runners<M>,
  edit store: Store<M>,
  number: EventNumber,
  id: Id,
  flags: Flags,
) {
  proved require @leads_to(runners)
  claim identical(store.objects.residents, old store.objects.residents)

  for listener in @solos {
    if flags & listener.triggers == 0 or not listener.may_react(store, id) { continue }
    listener.observe(runners.solos, edit store, number, id, no_row)
  }

  for stop in @duets {
    if flags & stop.triggers == 0 { continue }
    runners.duets[stop.position].observe_one(edit store, number, stop.input, id)
  }

  for stop in @trackers {
    if flags & stop.triggers == 0 { continue }
    runners.trackers[stop.position].observe(
      edit store,
      Step { number, input: stop.input },
      id,
      no_row,
    )
  }
}
