# Notes

## Open questions
There are none. The owner has decided these, which SPEC.md leaves open.

- **Is `0x30#1` of one run equal to `0x30#1` of another?** No, because of rule 3: an `Object` has a
  `run`, which `==` compares and its text doesn't show. So reports of different runs are compared by
  their text.
- **Which pairs are relevant?** Every ordered pair of two different objects, whether or not an event
  ever names both. So "no winch moves while any trap is open" can be written, and what happened to a
  controller before it was given a winch counts.
- **Must a pair's objects live at the same time?** No. Unless a `freed` line says otherwise, a trap
  that's freed while it's open stays open for every later winch. So its monitor is kept until
  `finish()`, and memory grows with such traps.
- **Does a violation of a rule about pairs need a real partner?** No. An object whose own events lead
  to `fail` is reported alone, even if every partner that an event has named excused it. So "a winch
  moves only after the crew allows it" can't be written with `allow(crew)` and `move(winch)`.
- **Does a monitor go on after a violation?** Yes. It stays where it was, so each offending event is
  reported, unless the rule says `fail then STATE`.
- **Which events are "involved"?** Those that took the monitor from its first state to where it was
  before its last change of state, without round trips, then that change, and then the offending
  event.
- **How is reuse of an address known?** The caller says when an address is freed. Whatever is named
  there afterward is a new object, so a use after free looks like a new object's first event.
- **May an event name no object, three objects, or one object twice?** No. SPEC.md speaks of objects
  and pairs, so these are refused, and never skipped in silence.

## Rules that must always hold
1. Every call that breaks a rule is reported, for each object or pair that it breaks it for, and no
   other call is.
2. An event about one object never advances a monitor bound to a different one.
3. A reused address counts as a new object, after a free or in a later run.
4. Dropping monitors never changes which violations are reported, or the events that they list.
5. A violation names the objects involved. It lists the event that last changed its monitor's state,
   and its events are real and enough to bring it about.
6. An event touches only the monitors that it concerns, and no monitor that can no longer fail is
   kept. Memory doesn't grow with the number of round trips that a monitor makes.
7. A call looks at just the monitors that it would under each rule alone. So an event takes no longer
   for pairs that are kept only by rules which don't mention it, and rules together take no longer
   than about the sum of their times apart.
8. An event to which none of its object's monitors would react takes no longer for the object's
   having many partners. Among dropped pairs that holds over several events and not for each, since
   counting those would make every move of their objects go through them, against rule 6.
9. Whatever is left in a state with an `at end` line is reported once by `finish()`, whether or not
   its objects have been freed.
10. A run's violations read word for word as a new checker's would, whatever was played before it.
11. A violation has the same run and numbers whenever it's taken.
12. No accepted rule leads to a state without lines, other than `done`, or has an event that a given
    list leaves out.

## Other rules that a user would notice
- A text of rules is refused if a rule has no `fail`, a state can't be reached, a state has two lines
  for the same event and arguments, two rules share a name, or an event's number of objects varies.
  A second `at end` line in one state is refused too.
- Any other fault in a text is named before a misspelling. Of misspellings, the earliest is named,
  and a line's event comes before its state.
- Names are ASCII letters, digits and `_`. No state is called `fail`. `freed` is reserved only
  among events, so a state, a parameter or a rule may have that name.
- A rule that can never fail, because it needs an event about a freed object, is accepted.
- Each run's events are numbered from 1. A free, the end or a refused event takes no number.
- Runs are numbered from 1, and each `finish()` begins the next, even if there was no event. What it
  reports belongs to the run that it ends.
- Freeing a living object is one last event about it. The rules here about which events are listed,
  and about an object that breaks a rule by itself, treat a free and the end as events.
- Violations come in the order of their calls, and one call's in the order that the rules were
  written. Within a rule, their order is the same on every run but has no meaning.
- Under the demo's `no_move_after_release`, a winch that has had a released owner may never move
  again, whether the attach or the release came first. Detaching it afterward doesn't help. Freeing
  a controller releases it, for the winches that it owns then. A freed trap stops no winch.
- The demo's `only_owner_detaches` is broken by each detach of a winch that the controller hasn't
  attached, or has detached since.
- Freeing an address where nothing lives does nothing.
- A pair's violation names both objects, even if one only took part in an earlier round trip and so
  isn't in the listed events.
- A pair's violation is left out if one of its objects has the same one by itself, which is judged
  with every round trip left out. That object's violation lists the events of its own monitor.
- A monitor that has just come back to a state with a `fail` line is kept, and counts in `usage()`,
  even if that's the first state. It goes when it moves on or can no longer fail. In the first state,
  an object's own goes with the object. A rule that has no such round trip keeps nothing for them.
- A dropped pair may leave a small marker, so that it doesn't start again. That goes at the latest
  when both objects are freed.
- An `Event` from another checker is known by its name.
- A checker reuses the memory of what it drops, and gives it back only at `finish()`, or when it's
  dropped itself. It panics past 2^32 records of one kind, such as objects or the events on trails.
- In `usage()`, `objects` and `monitors` follow from the rules and the run. `records` and `visits`
  measure the package's own memory and work, so tuning changes them. `finish()` leaves `visits` as
  it was.
