// Runs a rule about one object, whose monitors are in the objects' own rows.

import ./layout { Flags, Layout, living, trigger }
import ./machine { Machine, State, both_living, start }
import ./memory { Memory }
import ./rows { Field, Id, no_row }
import ./store { Store }
import ./trails { Monitor, Step, dropped, fresh, is_active }

pub type Solo {
  machine: Machine,
  // The rule's position in the text.
  rule: Size,
  monitor_field: Field,
  // Names the object that `_` stood for in the trail's first step, which then needs no link.
  ignored_field: Field?,
  listeners: List<Listener>,
}

// How the rule takes one of its machine's inputs.
type Listener { triggers: Flags, is_about_second: Bool, effects: List<Effect> }

// What an input does in one state. `flips` are the object's flags that it changes.
type Effect { to: State, is_violation: Bool, can_fail: Bool, flips: Flags }

pub fn Solo.new(take machine: Machine, rule: Size, edit layout: Layout) -> Solo {
  flags = machine.take_flags(edit layout)
  waking = machine.waking(0, flags)
  listeners = List.filled_by(machine.inputs.size, input => {
    effects = List.filled_by(machine.state_count, state => {
      move = machine.move(u32(state), input)
      can_fail = machine.can_fail(move.to, both_living)
      flips = waking[state] ^ if can_fail { waking[move.to] } else { 0 }
      Effect { to: move.to, is_violation: move.is_violation, can_fail, flips }
    })

    is_about_second = machine.inputs[input].pattern.is_reversed()
    Listener { triggers: trigger(flags[input]), is_about_second, effects }
  })

  starts_with_two = machine.openers().any(pattern => pattern.has_two_objects())
  monitor_field = layout.field(8)
  ignored_field: Field? = if starts_with_two { layout.field(4) } else { none }
  Solo { machine, rule, monitor_field, ignored_field, listeners }
}

// An event can skip this rule if its first object has none of these flags.
pub fn Solo.triggers(self, input: Int) -> Flags { @listeners[input].triggers }

// `other` is `no_row` if the event names one object.
pub inline fn Solo.observe<M: Memory>(
  self,
  edit store: Store<M>,
  number: Size,
  input: u32,
  one: Id,
  other: Id,
) {
  listener = @listeners[input]
  (id, ignored) = if listener.is_about_second { (other, one) } else { (one, other) }
  monitor = store.objects.rows.get64(id, @monitor_field)
  if monitor == dropped { return }

  store.visits += 1
  state = store.trails.state(monitor)
  effect = listener.effects[state]
  if effect.is_violation { @report(edit store, id, number, input, ignored) }
  if effect.to == state { return }

  store.objects.flip(id, effect.flips)
  if effect.to == start or not effect.can_fail {
    @clear(edit store, id)
    if not effect.can_fail { store.objects.rows.set64(id, @monitor_field, dropped) }
  } else if monitor == fresh {
    @advance(edit store, id, fresh, effect.to, Step { number, input })
    store.monitor_count += 1
    if @ignored_field is some(field) {
      store.objects.rows.set32(id, field, ignored)
      if ignored != no_row { store.objects.hold(ignored) }
    }
  } else {
    step = Step { number, input, ignored: store.objects.get(ignored) }
    @advance(edit store, id, monitor, effect.to, step)
  }
}

// Leaves an object with a fresh monitor.
pub inline fn Solo.clear<M: Memory>(self, edit store: Store<M>, id: Id) {
  monitor = store.objects.rows.get64(id, @monitor_field)
  store.objects.rows.set64(id, @monitor_field, fresh)
  if not is_active(monitor) { return }

  store.trails.release(monitor)
  store.monitor_count -= 1
  ignored = @first_ignored(store, id)
  if ignored != no_row { store.objects.release(ignored) }
}

inline fn Solo.advance<M: Memory>(
  self,
  edit store: Store<M>,
  id: Id,
  monitor: Monitor,
  to: State,
  step: Step,
) {
  store.objects.rows.set64(id, @monitor_field, store.trails.advance(monitor, to, step))
}

inline fn Solo.first_ignored<M: Memory>(self, store: Store<M>, id: Id) -> Id {
  store.objects.rows.get32(id, @ignored_field else return no_row)
}

fn Solo.report<M: Memory>(
  self,
  edit store: Store<M>,
  id: Id,
  number: Size,
  input: u32,
  ignored: Id,
) {
  var steps = store.trails.steps(store.objects.rows.get64(id, @monitor_field))
  if not steps.is_empty() {
    steps[0].ignored = store.objects.get(@first_ignored(store, id))
  }

  steps.push(Step { number, input, ignored: store.objects.get(ignored) })
  store.reports.add(@machine, @rule, [store.objects.object(id), none], steps)
}
