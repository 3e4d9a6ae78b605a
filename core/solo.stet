// Runs a rule about one object, whose monitors are in the objects' own rows.

import ./layout { Flags, Layout, trigger }
import ./machine { Machine, both_living, start }
import ./memory { Memory }
import ./rows { Field, Id, no_row }
import ./store { Store }
import ./trails { Monitor, Shortcut, Step, dropped, fresh, is_active }

// Where an object's row has its monitor for one rule.
pub type Solo {
  monitor_field: Field,
  // Names the object that `_` stood for in the trail's first step, which then needs no link.
  ignored_field: Field?,
}

// How the rule takes one of its machine's inputs.
pub type Listener {
  // An event can skip this rule if its first object has none of these flags.
  pub readonly triggers: Flags,
  solo: Solo,
  input: u32,
  is_about_second: Bool,
  shortcut: Shortcut,
  // The object's flags that the shortcut changes.
  flips: Flags,
  tables: Frozen<Tables>,
}

// `rule` is the rule's position in the text, and `waking` has an object's flags in each state.
type Tables { machine: Machine, rule: Size, waking: List<Flags> }

pub fn Solo.new(machine: Machine, edit layout: Layout) -> Solo {
  starts_with_two = machine.openers().any(pattern => pattern.has_two_objects())
  monitor_field = layout.field(8)
  Solo { monitor_field, ignored_field: if starts_with_two { layout.field(4) } else { none } }
}

// Returns a listener for each input.
pub fn Solo.listeners(self, machine: Machine, rule: Size, edit layout: Layout) -> List<Listener> {
  flags = machine.take_flags(edit layout)
  tables = Frozen.of(Tables { machine, rule, waking: machine.waking(0, flags) })
  List.filled_by(machine.inputs.size, input => {
    shortcut = Shortcut(machine, input)
    Listener {
      triggers: trigger(flags[input]),
      solo: self,
      input: u32(input),
      is_about_second: machine.inputs[input].pattern.is_reversed(),
      shortcut,
      flips: tables.waking[shortcut.far_end],
      tables,
    }
  })
}

pub inline fn Listener.observe_two<M: Memory>(
  self,
  edit store: Store<M>,
  number: Size,
  one: Id,
  other: Id,
) {
  (id, ignored) = if @is_about_second { (other, one) } else { (one, other) }
  @observe(edit store, number, id, ignored)
}

// `ignored` is `no_row` if the event names one object.
pub inline fn Listener.observe<M: Memory>(
  self,
  edit store: Store<M>,
  number: Size,
  id: Id,
  ignored: Id,
) {
  if not @shortcut.applies(@solo.monitor(store, id), number) {
    return @advance(edit store, number, id, ignored)
  }

  store.visits += 1
  store.objects.flip(id, @flips)
  @solo.set_monitor(edit store, id, @shortcut.result(number))
  @solo.count(edit store, id, @shortcut.is_outward(), ignored)
}

// Leaves an object with a fresh monitor.
pub inline fn Solo.clear<M: Memory>(self, edit store: Store<M>, id: Id) {
  monitor = @monitor(store, id)
  @set_monitor(edit store, id, fresh)
  store.trails.release(monitor)
  if is_active(monitor) { @count(edit store, id, false, no_row) }
}

fn Listener.advance<M: Memory>(self, edit store: Store<M>, number: Size, id: Id, ignored: Id) {
  monitor = @solo.monitor(store, id)
  if monitor == dropped { return }

  store.visits += 1
  state = store.trails.state(monitor)
  move = @tables.machine.move(state, @input)
  var step = Step { number, input: @input, ignored: store.objects.get(ignored) }
  if move.is_violation { @report(edit store, id, step) }
  if move.to == state { return }

  store.objects.lower(id, @tables.waking[state])
  if move.to == start or not @tables.machine.can_fail(move.to, both_living) {
    @solo.clear(edit store, id)
    if move.to != start { @solo.set_monitor(edit store, id, dropped) }
    return
  }

  if monitor == fresh {
    @solo.count(edit store, id, true, ignored)
    step.ignored = none
  }

  store.objects.raise(id, @tables.waking[move.to])
  advanced = store.trails.advance(monitor, move.to, step)
  @solo.set_monitor(edit store, id, advanced)
}

fn Listener.report<M: Memory>(self, edit store: Store<M>, id: Id, last: Step) {
  var steps = store.trails.steps(@solo.monitor(store, id))
  if not steps.is_empty() and @solo.ignored_field is some(field) {
    steps[0].ignored = store.objects.get(store.objects.rows.get32(id, field))
  }

  steps.push(last)
  store.reports.add(@tables.machine, @tables.rule, [store.objects.object(id), none], steps)
}

// Accounts for a monitor that has just become active, or has just stopped being so.
inline fn Solo.count<M: Memory>(
  self,
  edit store: Store<M>,
  id: Id,
  is_starting: Bool,
  ignored: Id,
) {
  store.monitor_count += 2 * Int(is_starting) - 1
  field = @ignored_field else return
  if is_starting {
    store.objects.rows.set32(id, field, ignored)
    if ignored != no_row { store.objects.hold(ignored) }
  } else {
    held = store.objects.rows.get32(id, field)
    if held != no_row { store.objects.release(held) }
  }
}

inline fn Solo.monitor<M: Memory>(self, store: Store<M>, id: Id) -> Monitor {
  store.objects.rows.get64(id, @monitor_field)
}

inline fn Solo.set_monitor<M: Memory>(self, edit store: Store<M>, id: Id, monitor: Monitor) {
  store.objects.rows.set64(id, @monitor_field, monitor)
}
