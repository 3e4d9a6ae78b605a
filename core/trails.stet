// A monitor is a state and a trail: the events that led there from the start, without round trips.
// No state is on a trail twice, so a trail is shorter than its rule's list of states, however long
// the run is. Copies of a monitor share their trail, which is linked from its last step backward.

import ./machine { State, start }
import ./objects { Object }
import ./pool { Id, Pool }

// An event as one rule saw it. `ignored` is the object that the input's `_` stood for.
pub data Step { number: Int, input: u32, ignored: Object? = none }

// `users` counts the monitors and the links that point here.
pub type Link { step: Step, from: State, previous: Id<Link>?, users: u32 }

pub type Monitor { pub readonly state: State, last: Id<Link>? }

pub const fresh = Monitor { state: start, last: none }

pub type Trails { links: Pool<Link> }

pub fn Trails.new() -> Trails { Trails { links: Pool.new() } }

pub fn Trails.link_count(self) -> Int { @links.count() }

pub inline fn Trails.advance(edit self, edit monitor: Monitor, to: State, step: Step) {
  if to == monitor.state { return }

  if @link_from(to, monitor) is some(departure) {
    shortened = @share(Monitor { state: to, last: @links.at(departure).previous })
    @release(monitor)
    monitor = shortened
  } else {
    link = Link { step, from: monitor.state, previous: monitor.last, users: 1 }
    monitor = Monitor { state: to, last: @links.add(link) }
  }
}

// Returns a copy that can be advanced and released apart from the original.
pub inline fn Trails.share(edit self, monitor: Monitor) -> Monitor {
  if monitor.last is some(id) { @links.at(id).users += 1 }
  monitor
}

pub fn Trails.release(edit self, monitor: Monitor) {
  var next = monitor.last
  while next is some(id) {
    edit link = @links.at(id)
    link.users -= 1
    if link.users > 0 { return }
    next = link.previous
    @links.remove(id)
  }
}

// Whether the same events led two monitors to the same state.
pub fn Trails.agree(self, one: Monitor, other: Monitor) -> Bool {
  if one.state != other.state { return false }

  var ours = one.last, theirs = other.last
  while ours != theirs {
    our_link = @links.at(ours else return false)
    their_link = @links.at(theirs else return false)
    if our_link.step != their_link.step { return false }
    (ours, theirs) = (our_link.previous, their_link.previous)
  }

  true
}

// Lists a monitor's trail, earliest step first.
pub fn Trails.steps(self, monitor: Monitor) -> List<Step> {
  var steps = List<Step>(), next = monitor.last
  while next is some(id) {
    steps.push(@links.at(id).step)
    next = @links.at(id).previous
  }

  steps.reverse()
  steps
}

// Finds the link by which a monitor left a state, if that state is on its trail.
inline fn Trails.link_from(self, state: State, monitor: Monitor) -> Id<Link>? {
  var id = try monitor.last
  while @links.at(id).from != state { id = try @links.at(id).previous }
  id
}
