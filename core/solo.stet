// Runs a rule about one object, whose monitors are in the objects' own rows (cells.stet).

import ./cells { Cell }
import ./layout { Flags, Layout, Tally, has_all, trigger }
import ./machine { Machine, State, both_living, start }
import ./memory { Memory }
import ./monitors { EventNumber, Monitor, Step, dropped, fresh, has_steps }
import ./rows { Id, no_row }
import ./shortcuts { Shortcut, shortcuts_are_safe }
import ./store { Store }
import ./tallies { Census, Tallies, census_for }
import ./wakeups { Wakeups, can_skip, take_flags }

pub type Solo {
  cell: Cell,
  pub readonly machine: Machine,
  // The rule's position in the text.
  rule: Size,
  wakeups: Wakeups,
  // With one monitor for each object, a flag is exact. So this is only for inputs that got none.
  census: Census?,
}
  claim @wakeups.cover(@machine) and @wakeups.never_skip_openers(@machine)

// How the rule takes one of its machine's inputs.
pub type Listener {
  // An event can skip this rule if its first object has none of these flags.
  pub readonly triggers: Flags,
  tally: Tally?,
  cell: Cell,
  input: u32,
  is_about_second: Bool,
  shortcut: Shortcut,
  // The object's flags that the shortcut clears, and those that it sets.
  lowers: Flags,
  raises: Flags,
  has_census: Bool,
  // Where the engine keeps the Solo, which is only needed if the shortcut doesn't apply.
  pub readonly position: Size,
}

// Whether an object's monitor has done what the tables say for this input: it has reported any
// violation, and has made its move, or else was dropped because it can't fail from there. If it
// moved, a violation in its new state would list this event.
spec fn Solo.has_stepped<M: Memory>(
  self,
  before: Store<M>,
  after: Store<M>,
  id: Id,
  input: u32,
  number: EventNumber,
) -> Bool {
  was = @cell.monitor_of(before, id)
  now = @cell.monitor_of(after, id)
  if was == dropped {
    return now == dropped and identical(after.reports, before.reports)
  }

  move = @machine.move_of(before.trails.state_of(was), input)
  after.reports.reflects(before.reports, move.is_violation, @rule, number)
    and if now == dropped {
      @machine.is_safe(move.to, both_living)
    } else {
      after.trails.state_of(now) == move.to
        and (move.to == before.trails.state_of(was)
          or after.trails.recalls(now, @machine, move.to, number))
    }
}

// Whether an object has the flags that its monitor needs.
spec fn Solo.is_awake<M: Memory>(self, store: Store<M>, id: Id) -> Bool {
  monitor = @cell.monitor_of(store, id)
  not has_steps(monitor)
    or has_all(store.objects.flags_of(id), @wakeups.needed_in(store.trails.state_of(monitor), 0))
}

// Counts the objects' rows up to this one whose monitors are in a state with an `at end` line.
spec fn Solo.unfinished_up_to<M: Memory>(self, store: Store<M>, last: Int) -> Int {
  claim result >= 0 and (@machine.sees_end or result == 0)

  if last <= 0 { return 0 }
  id = u32.of(last) else return 0
  @unfinished_up_to(store, last - 1)
    + Int(store.trails.fails_at_end(@cell.monitor_of(store, id), @machine))
}

// Whether what a listener has worked out in advance is right for its rule.
pub spec fn Listener.serves(self, solo: Solo) -> Bool {
  opaque
  @cell == solo.cell
    and @triggers == trigger(solo.wakeups.flag_of(@input))
    and @shortcut.follows(solo.machine, @input)
    and (not @shortcut.is_outward() or @raises == solo.wakeups.needed_in(@shortcut.far_end, 0))
}

pub spec fn Listener.is_among(self, solos: [Solo]) -> Bool {
  @position < solos.size and @serves(solos[@position])
}

pub fn Solo.new(take machine: Machine, rule: Size, edit layout: Layout) -> Solo {
  cell = Cell(machine, edit layout)
  wakeups = Wakeups(machine, take_flags(machine, edit layout))
  census =
    census_for(machine, edit layout, input => wakeups.flag(input) == 0 and can_skip(machine, input))
  Solo { cell, wakeups, census: if census.is_empty() { none } else { census }, machine, rule }
}

pub fn Solo.listener(self, position: Size, input: Size) -> Listener {
  require input < @machine.inputs.size
  claim result.position == position and result.serves(self)

  shortcut = Shortcut(@machine, input)
  needed = @wakeups.needed(shortcut.far_end, 0)
  Listener {
    triggers: trigger(@wakeups.flag(input)),
    tally: @census?.tally(input),
    cell: @cell,
    input: u32(input),
    is_about_second: @machine.pattern(input).is_reversed(),
    shortcut,
    lowers: if shortcut.is_outward() { 0 } else { needed },
    raises: if shortcut.is_outward() { needed } else { 0 },
    has_census: @census is not none,
    position,
  }
}

// Whether an event that has got past the flags may concern this object's monitor.
pub inline fn Listener.may_react<M: Memory>(self, store: Store<M>, id: Id) -> Bool {
  @tally is not some(tally) or store.tallies.get(tally, id) > 0
}

pub inline fn Listener.observe_two<M: Memory>(
  self,
  solos: [Solo],
  edit store: Store<M>,
  number: EventNumber,
  one: Id,
  other: Id,
) {
  proved require @is_among(solos)
  claim store.objects.differs_only_in(old store.objects, if @is_about_second { other } else { one })

  (id, ignored) = if @is_about_second { (other, one) } else { (one, other) }
  @observe(solos, edit store, number, id, ignored)
}

// `ignored` is `no_row` if the event names one object.
pub inline fn Listener.observe<M: Memory>(
  self,
  solos: [Solo],
  edit store: Store<M>,
  number: EventNumber,
  id: Id,
  ignored: Id,
) {
  proved require @is_among(solos)
  claim solos[@position].has_stepped(old store, store, id, @input, number)
  claim if solos[@position].is_awake(old store, id) { solos[@position].is_awake(store, id) }
  claim store.objects.differs_only_in(old store.objects, id)

  if not @shortcut.applies(@cell.monitor(store, id), number) {
    return solos[@position].advance(edit store, number, @input, id, ignored)
  }

  proof shortcuts_are_safe(
    @shortcut,
    solos[@position].machine,
    @input,
    store.trails,
    @cell.monitor_of(store, id),
    number,
  )
  store.count_visit()
  if @has_census {
    far_end = @shortcut.far_end
    (from, to) = if @shortcut.is_outward() { (start, far_end) } else { (far_end, start) }
    solos[@position].recount(edit store.tallies, id, from, to)
  }

  store.objects.lower(id, @lowers)
  store.objects.raise(id, @raises)
  @cell.take_shortcut(edit store, id, @shortcut, number, ignored)
}

// The object has just been freed. If the run's end will report it, it keeps its row until then.
pub inline fn Solo.free<M: Memory>(self, edit store: Store<M>, id: Id) {
  spec was = @cell.monitor_of(old store, id)
  claim @cell.monitor_of(store, id)
    == if (old store).trails.fails_at_end(was, @machine) { was } else { fresh }

  if @census is not none and has_steps(@cell.monitor(store, id)) {
    @recount(edit store.tallies, id, store.trails.state(@cell.monitor(store, id)), start)
  }

  if @machine.sees_end and store.trails.is_unfinished(@cell.monitor(store, id), @machine) {
    store.objects.hold(id)
  } else {
    @cell.clear(edit store, id)
  }
}

// Reports each monitor that the run has left unfinished. A row that's not in use has a fresh one.
// The claim covers only how many are reported.
pub fn Solo.report_end<M: Memory>(self, edit store: Store<M>, number: Size) {
  claim store.reports.has_grown(
    old store.reports,
    @unfinished_up_to(old store, old store.objects.rows.extent() - 1),
  )

  if not @machine.sees_end { return }
  for done in 0..store.objects.rows.last_id() {
    invariant store.reports.has_grown(old store.reports, @unfinished_up_to(old store, done))

    id = done + 1
    if store.trails.is_unfinished(@cell.monitor(store, id), @machine) {
      steps = @cell.steps(store, id)
      store.reports.add_end(@machine, @rule, [store.objects.object(id), none], steps, number)
    }
  }
}

// The first state is in no tally, so it also stands for a monitor that's dropped.
inline fn Solo.recount<M: Memory>(self, edit tallies: Tallies<M>, id: Id, from: State, to: State) {
  census = @census else return
  tallies.subtract(census.shares(from), [id, no_row])
  tallies.add(census.shares(to), [id, no_row])
}

fn Solo.advance<M: Memory>(
  self,
  edit store: Store<M>,
  number: EventNumber,
  input: u32,
  id: Id,
  ignored: Id,
) {
  claim @has_stepped(old store, store, id, input, number)
  claim if @is_awake(old store, id) { @is_awake(store, id) }
  claim store.objects.differs_only_in(old store.objects, id)

  monitor = @cell.monitor(store, id)
  if monitor == dropped { return }

  store.count_visit()
  state = store.trails.state(monitor)
  move = @machine.move(state, input)
  if move.is_violation {
    @report(edit store, id, Step { number, input, ignored: store.objects.get(ignored) })
  }

  if move.to == state { return }

  store.objects.lower(id, @wakeups.needed(state, 0))
  has_fail_line = @machine.has_fail_line(move.to)
  if move.to == start and not has_fail_line or not @machine.can_fail(move.to, both_living) {
    @recount(edit store.tallies, id, state, start)
    @cell.clear(edit store, id)
    if move.to != start { @cell.set_monitor(edit store, id, dropped) }
    return
  }

  step = @cell.begin_step(edit store, id, monitor, Step { number, input }, ignored)
  @recount(edit store.tallies, id, state, move.to)
  store.objects.raise(id, @wakeups.needed(move.to, 0))
  advanced = store.trails.advance(monitor, move.to, step, has_fail_line)
  @cell.set_monitor(edit store, id, advanced)
}

fn Solo.report<M: Memory>(self, edit store: Store<M>, id: Id, last: Step) {
  claim store.reports.has_added(old store.reports, @rule, last.number)

  steps = @cell.steps(store, id)
  store.reports.add(@machine, @rule, [store.objects.object(id), none], steps, last)
}
