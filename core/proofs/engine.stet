// What the engine's claims mean by a route that fits its rules, and by a pair that an event names.

part of engine

spec fn Runners.count(self, kind: Kind) -> Int {
  match kind {
    :solo => @solos.size
    :duet => @duets.size
    :tracker => @trackers.size
  }
}

spec fn Route.leads_to<M: Memory>(self, runners: Runners<M>) -> Bool {
  @is_served_by(runners.solos)
    and @stops_at_duets(runners.duets)
    and @stops_at_trackers(runners.trackers)
}

spec fn Route.is_served_by(self, solos: [Solo]) -> Bool {
  every listener in @solos { listener.is_among(solos) }
}

// A stop tests the flag that its rule sets.
spec fn Route.stops_at_duets<M: Memory>(self, duets: [Duet<M>]) -> Bool {
  every stop in @duets {
    stop.position < duets.size and stop.triggers == duets[stop.position].triggers_of(stop.input)
  }
}

spec fn Route.stops_at_trackers<M: Memory>(self, trackers: [Tracker<M>]) -> Bool {
  every stop in @trackers {
    stop.position < trackers.size
      and stop.triggers == trackers[stop.position].triggers_of(stop.input)
  }
}

// Whether a pair has the object that this event meant by an address.
spec fn has_met<M: Memory>(pairs: Pairs<M>, pair: Id, address: u64) -> Bool {
  any Objects<M>.meet(_, named, _, _) returned id {
    named == address and pairs.concerns(pair, id, no_row)
  }
}
