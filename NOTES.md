# Notes

## Open questions
SPEC.md leaves these open. Each has the answer that the package gives today.

- **Which pairs are relevant?** Every ordered pair of two different objects, whether or not an event
  ever names both. So "no winch moves while any trap is open" can be written, and what happened to a
  controller before it was given a winch counts.
- **Must a pair's objects live at the same time?** No. A trap that's freed while it's open stays
  open for every later winch, so its monitor is kept for good, and memory grows with such traps.
  The alternative is to pair only objects whose lives overlap, but then a free could hide a
  violation, since the package first hears of a winch at its first event.
- **Does a violation of a rule about pairs need a real partner?** No. An object whose own events lead
  to `fail` is reported alone, even if every partner that an event has named excused it. So "a winch
  moves only after the crew allows it" can't be written with `allow(crew)` and `move(winch)`. The
  alternative is to report only pairs of named objects, which would pass a run that has no crew.
- **Does a monitor go on after a violation?** Yes. It stays where it was, so each offending event is
  reported, unless the rule says `fail then STATE`.
- **Which events are "involved"?** Those that took the monitor from its first state to the
  violation, without round trips. A monitor's whole history would need unlimited memory. But the
  cause may be in a round trip: if a winch moves after its check was undone, only the move is listed.
  The alternative is to keep the latest round trip too.
- **How is reuse of an address known?** The caller says when an address is freed. Whatever is named
  there afterward is a new object, so a use after free looks like a new object's first event. The
  alternative is a call that says when an object is made, so that a use after free can be refused.
- **May an event name no object, three objects, or one object twice?** No. SPEC.md speaks of objects
  and pairs, so these are refused, and never skipped in silence.

## Rules that must always hold
1. Every call that breaks a rule is reported, for each object or pair that it breaks it for, and no
   other call is.
2. An event about one object never advances a monitor bound to a different one.
3. A reused address counts as a new object.
4. Dropping monitors never changes which violations are reported.
5. A violation names the objects involved, and real events that are enough to bring it about.
6. An event touches only the monitors that it concerns, and no monitor that can no longer fail is
   kept.

## Other rules that a user would notice
- A text of rules is refused if a rule has no `fail`, a state can't be reached, a state has two lines
  for the same event and arguments, two rules share a name, or an event's number of objects varies.
- Names are ASCII letters, digits and `_`. No state is called `fail`.
- Events are numbered from 1. A free or a refused event takes no number.
- One event's violations come in the order that the rules were written. Within a rule, their order
  is the same on every run but has no meaning.
- Freeing an address that no event has named does nothing.
- A pair's violation names both objects, even if one only took part in a round trip and so isn't in
  the listed events.
- A dropped pair may leave a small marker, so that it doesn't start again. That goes at the latest
  when both objects are freed.
- An `Event` from another checker is known by its name.
- A checker reuses the memory of what it drops, and gives it back only when it's dropped itself.
  It panics past 2^32 records of one kind, such as objects or the events on trails.
- In `usage()`, `objects` and `monitors` follow from the rules and the run. `records` and `visits`
  measure the package's own memory and work, so tuning changes them.
