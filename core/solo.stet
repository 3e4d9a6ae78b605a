// Runs a rule about one object, whose monitors are in the objects' own rows.

import ./layout { Flags, Layout, RuleField, trigger }
import ./machine { Machine, both_living, start }
import ./memory { Memory }
import ./rows { Id, no_row }
import ./store { Store }
import ./trails { EventNumber, Monitor, Shortcut, Step, dropped, fresh, is_active }
import ./wakeups { Wakeups, take_flags }

pub type Solo {
  pub readonly cell: Cell,
  machine: Machine,
  // The rule's position in the text.
  rule: Size,
  wakeups: Wakeups,
}

// Where an object's row has its monitor for one rule.
pub type Cell {
  monitor_field: RuleField,
  // Names the object that `_` stood for in the trail's first step, which then needs no link.
  ignored_field: RuleField?,
}

// How the rule takes one of its machine's inputs.
pub type Listener {
  // An event can skip this rule if its first object has none of these flags.
  pub readonly triggers: Flags,
  cell: Cell,
  input: u32,
  is_about_second: Bool,
  shortcut: Shortcut,
  // The object's flags that the shortcut changes.
  flips: Flags,
  // Where the engine keeps the Solo, which is only needed if the shortcut doesn't apply.
  position: Size,
}

pub fn Solo.new(take machine: Machine, rule: Size, edit layout: Layout) -> Solo {
  starts_with_two = machine.openers().any(pattern => pattern.has_two_objects())
  monitor_field = layout.field(8)
  cell = Cell { monitor_field, ignored_field: if starts_with_two { layout.field(4) } else { none } }
  Solo { cell, wakeups: Wakeups(machine, take_flags(machine, edit layout)), machine, rule }
}

pub fn Solo.listener(self, position: Size, input: Size) -> Listener {
  shortcut = Shortcut(@machine, input)
  Listener {
    triggers: trigger(@wakeups.flag(input)),
    cell: @cell,
    input: u32(input),
    is_about_second: @machine.pattern(input).is_reversed(),
    shortcut,
    flips: @wakeups.needed(shortcut.far_end, 0),
    position,
  }
}

pub inline fn Listener.observe_two<M: Memory>(
  self,
  solos: [Solo],
  edit store: Store<M>,
  number: EventNumber,
  one: Id,
  other: Id,
) {
  (id, ignored) = if @is_about_second { (other, one) } else { (one, other) }
  @observe(solos, edit store, number, id, ignored)
}

// `ignored` is `no_row` if the event names one object.
pub inline fn Listener.observe<M: Memory>(
  self,
  solos: [Solo],
  edit store: Store<M>,
  number: EventNumber,
  id: Id,
  ignored: Id,
) {
  if not @shortcut.applies(@cell.monitor(store, id), number) {
    return solos[@position].advance(edit store, number, @input, id, ignored)
  }

  store.visits += 1
  store.objects.flip(id, @flips)
  @cell.set_monitor(edit store, id, @shortcut.result(number))
  @cell.count(edit store, id, @shortcut.is_outward(), ignored)
}

// Leaves an object with a fresh monitor.
pub inline fn Cell.clear<M: Memory>(self, edit store: Store<M>, id: Id) {
  monitor = @monitor(store, id)
  @set_monitor(edit store, id, fresh)
  store.trails.release(monitor)
  if is_active(monitor) { @count(edit store, id, false, no_row) }
}

fn Solo.advance<M: Memory>(
  self,
  edit store: Store<M>,
  number: EventNumber,
  input: u32,
  id: Id,
  ignored: Id,
) {
  monitor = @cell.monitor(store, id)
  if monitor == dropped { return }

  store.visits += 1
  state = store.trails.state(monitor)
  move = @machine.move(state, input)
  var step = Step { number, input, ignored: store.objects.get(ignored) }
  if move.is_violation { @report(edit store, id, step) }
  if move.to == state { return }

  store.objects.lower(id, @wakeups.needed(state, 0))
  if move.to == start or not @machine.can_fail(move.to, both_living) {
    @cell.clear(edit store, id)
    if move.to != start { @cell.set_monitor(edit store, id, dropped) }
    return
  }

  if monitor == fresh {
    @cell.count(edit store, id, true, ignored)
    step.ignored = none
  }

  store.objects.raise(id, @wakeups.needed(move.to, 0))
  advanced = store.trails.advance(monitor, move.to, step)
  @cell.set_monitor(edit store, id, advanced)
}

fn Solo.report<M: Memory>(self, edit store: Store<M>, id: Id, last: Step) {
  var steps = store.trails.steps(@cell.monitor(store, id))
  if not steps.is_empty() and @cell.ignored_field is some(field) {
    steps[0].ignored = store.objects.get(store.objects.rows.get32(id, field))
  }

  steps.push(last)
  store.reports.add(@machine, @rule, [store.objects.object(id), none], steps)
}

// Accounts for a monitor that has just become active, or has just stopped being so.
inline fn Cell.count<M: Memory>(
  self,
  edit store: Store<M>,
  id: Id,
  is_starting: Bool,
  ignored: Id,
) {
  store.monitor_count += 2 * Int(is_starting) - 1
  field = @ignored_field else return
  if is_starting {
    store.objects.set32(id, field, ignored)
    if ignored != no_row { store.objects.hold(ignored) }
  } else {
    held = store.objects.rows.get32(id, field)
    if held != no_row { store.objects.release(held) }
  }
}

inline fn Cell.monitor<M: Memory>(self, store: Store<M>, id: Id) -> Monitor {
  store.objects.rows.get64(id, @monitor_field)
}

inline fn Cell.set_monitor<M: Memory>(self, edit store: Store<M>, id: Id, monitor: Monitor) {
  store.objects.set64(id, @monitor_field, monitor)
}
