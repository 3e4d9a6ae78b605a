// Keeps an object's monitor for a rule about one object, in the object's own row.
//
// A step can name a second object, which the rule's `_` stood for. A monitor's word has no room for
// that, so the first step's is kept beside the word, and most monitors still need no link. The cell
// holds that object's row until the step goes, so that a violation can name it even after its free.

import ./layout { Layout, RuleField }
import ./machine { Machine }
import ./memory { Memory }
import ./monitors { EventNumber, Monitor, Step, fresh, has_steps, is_idle, number_limit }
import ./rows { Id, no_row }
import ./shortcuts { Shortcut }
import ./store { Store }

pub type Cell {
  monitor_field: RuleField,
  // The first step's ignored object. A rule only has this if an event with `_` can start it.
  ignored_field: RuleField?,
}
  claim @ignored_field is not some(field) or field >= @monitor_field + 8

pub spec fn Cell.monitor_of<M: Memory>(self, store: Store<M>, id: Id) -> Monitor {
  store.objects.long_word(id, @monitor_field)
}

pub fn Cell.new(machine: Machine, edit layout: Layout) -> Cell {
  starts_with_two = machine.openers().any(pattern => pattern.has_two_objects())
  monitor_field = layout.field(8)
  Cell { monitor_field, ignored_field: if starts_with_two { layout.field(4) } else { none } }
}

pub inline fn Cell.monitor<M: Memory>(self, store: Store<M>, id: Id) -> Monitor {
  store.objects.get64(id, @monitor_field)
}

pub inline fn Cell.set_monitor<M: Memory>(self, edit store: Store<M>, id: Id, monitor: Monitor) {
  store.objects.set64(id, @monitor_field, monitor)
}

// Lists the steps that an object's monitor has kept, earliest first, each with its ignored object.
pub fn Cell.steps<M: Memory>(self, store: Store<M>, id: Id) -> List<Step> {
  var steps = store.trails.steps(@monitor(store, id))
  if not steps.is_empty() and @ignored_field is some(field) {
    steps[0].ignored = store.objects.get(store.objects.rows.get32(id, field))
  }

  steps
}

// Returns a step as the trail should keep it, when this monitor is about to take it to another
// state. `ignored` may be `no_row`. A first step's goes in the cell, and a later one's stays with
// the step.
pub inline fn Cell.begin_step<M: Memory>(
  self,
  edit store: Store<M>,
  id: Id,
  monitor: Monitor,
  step: Step,
  ignored: Id,
) -> Step {
  if not is_idle(monitor) { return Step { ..step, ignored: store.objects.get(ignored) } }

  // A new first step takes the place of any round trip's.
  if monitor != fresh { @release_first_step(edit store, id) }
  @hold_first_step(edit store, id, ignored)
  step
}

// The shortcut has to apply to the object's monitor.
pub inline fn Cell.take_shortcut<M: Memory>(
  self,
  edit store: Store<M>,
  id: Id,
  shortcut: Shortcut,
  number: EventNumber,
  ignored: Id,
) {
  require number < number_limit

  @set_monitor(edit store, id, shortcut.result(number))
  if shortcut.is_outward() {
    @hold_first_step(edit store, id, ignored)
  } else {
    @release_first_step(edit store, id)
  }
}

// Leaves an object with a fresh monitor.
pub inline fn Cell.clear<M: Memory>(self, edit store: Store<M>, id: Id) {
  claim @monitor_of(store, id) == fresh
  claim store.objects.differs_only_in(old store.objects, id)

  monitor = @monitor(store, id)
  @set_monitor(edit store, id, fresh)
  store.trails.release(monitor)
  if has_steps(monitor) { @release_first_step(edit store, id) }
}

// Counts a monitor that's taking its first step, and holds that step's ignored object.
inline fn Cell.hold_first_step<M: Memory>(self, edit store: Store<M>, id: Id, ignored: Id) {
  claim @monitor_of(store, id) == @monitor_of(old store, id)
  claim store.objects.has_same_flags(old store.objects)
  claim store.objects.differs_only_in(old store.objects, id)

  store.count_monitors(1)
  store.objects.set32(id, @ignored_field else return, ignored)
  if ignored != no_row { store.objects.hold(ignored) }
}

// Undoes `hold_first_step`.
inline fn Cell.release_first_step<M: Memory>(self, edit store: Store<M>, id: Id) {
  claim @monitor_of(store, id) == @monitor_of(old store, id)
  claim store.objects.has_same_flags(old store.objects)
  claim store.objects.differs_only_in(old store.objects, id)

  store.count_monitors(-1)
  held = store.objects.rows.get32(id, @ignored_field else return)
  if held != no_row { store.objects.release(held) }
}
