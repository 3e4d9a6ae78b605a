# Notes

## Rules that must always hold
1. Every call that breaks a rule is reported once for each object or pair that it breaks it for, and
   no other call is. That includes `finish()`, for whatever is left in a state with an `at end`
   line, whether or not its objects have been freed.
2. An event about one object never advances a monitor bound to a different one.
3. A reused address counts as a new object, after a free or in a later run.
4. No monitor that can no longer fail is kept, and dropping monitors never changes which violations
   are reported, or the events that they list.
5. A violation names the objects involved. It lists the event that last changed its monitor's state,
   and its events are real and enough to bring it about.
6. A run's violations read word for word as a new checker's would, whatever was played before it,
   and each has the same run and numbers whenever it's taken.
7. No accepted rule leads to a state without lines, other than `done`, or has an event that a given
   list leaves out.
8. A call touches only the monitors that it concerns, and looks at just those that it would under
   each rule alone. So an event takes no longer for pairs that are kept only by rules which don't
   mention it, and rules together take no longer than about the sum of their times apart.
9. An event to which none of its object's monitors would react takes no longer for the object's
   having many partners. Among dropped pairs that holds over several events and not for each, since
   counting those would make every move of their objects go through them, against rule 8.
10. Memory doesn't grow with the number of round trips that a monitor makes.

## Other rules that a user would notice
### Texts of rules
- A text is refused if a rule has no `fail`, a state can't be reached, a state has two lines for the
  same event and arguments or two `at end` lines, two rules share a name, or an event's number of
  objects varies. So is a line whose event names no parameter, three objects or one object twice.
- An `at end` line can only lead to `fail`, and counts as a line of its state. Apart from needing no
  line, `done` is an ordinary name.
- An empty list of events allows none. Listing one twice, or one that no rule mentions, changes
  nothing.
- Any other fault in a text is named before a misspelling. Of misspellings, the earliest is named,
  and a line's event comes before its state.
- Names are ASCII letters, digits and `_`. No state is called `fail`. `freed` is reserved only
  among events, so a state, a parameter or a rule may have that name.
- A rule that can never fail, because it needs an event about a freed object, is accepted.
- Under the demo's `no_move_after_release`, a winch that has had a released owner may never move
  again, and detaching it afterward doesn't help. Under its other rules, a freed trap stops no
  winch, and a detach is reported if the controller hasn't attached that winch, or has detached it
  since.

### Calls
- A free, the end or a refused event takes no number. Freeing an address where nothing lives does
  nothing, and `freed` can't be looked up as an event.
- Each `finish()` begins the next run, even if there was no event. What it reports belongs to the
  run that it ends, and violations are kept across runs until they're taken.
- An `Object` has an `address`, a `first_event` and a `run`, which is 1 if you build one without it.
- Whatever is named at a freed address is a new object, so a use after free looks like that one's
  first event.
- An `Event` from another checker is known by its name.

### Pairs and violations
- Pairs are ordered, and what happened to an object before it met its partner counts. A free reaches
  even the pairs whose partner has been freed, or hasn't been named yet.
- A pair's violation is left out if one of its objects has the same one by itself, which is judged
  with every round trip left out. That object's violation lists the events of its own monitor.
- A pair's violation names both objects, even if one only took part in an earlier round trip and so
  isn't in the listed events.
- A line that stays in its state, such as a plain `fail`, isn't a change of state, so later
  violations don't list its event.
- In a violation, a free and the end count as events, and have the latest event's number. A free is
  called `freed`. The end is called `end`, and unlike an event of that name it has no objects.
- The order of one call's violations of one rule is the same on every run, but has no meaning.

### Memory
- A monitor that keeps a round trip counts in `usage()`, even in the first state. It goes when it
  moves on or can no longer fail. In the first state, an object's own goes with the object.
- A dropped pair's record goes at the latest when both objects are freed.
- A checker reuses the memory of what it drops, and gives it back only at `finish()`, or when it's
  dropped itself. It panics past 2^32 records of one kind, such as objects or kept events.
- In `usage()`, `objects` and `monitors` follow from the rules and the run. `records` and `visits`
  measure the package's own memory and work, so tuning changes them. `visits` counts across runs.
