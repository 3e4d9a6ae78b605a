# Notes

## Open questions
SPEC.md leaves these open. Each has the answer that the package gives today.

- **Which pairs are relevant?** Every ordered pair of two different objects, whether or not an event
  ever names both. So "no winch moves while any trap is open" can be written, and what happened to a
  controller before it was given a winch counts.
- **Does a monitor go on after a violation?** Yes. It stays where it was, so each offending event is
  reported, unless the rule says `fail then STATE`.
- **Which events are "involved"?** Those that took the monitor from its first state to the
  violation, without round trips. A monitor's whole history would need unlimited memory.
- **How is reuse of an address known?** The caller says when an address is freed. Whatever is named
  there afterward is a new object, so a use after free looks like a new object's first event.
- **May an event name no object, three objects, or one object twice?** No. SPEC.md speaks of objects
  and pairs, so these are refused, and never skipped in silence.

## Rules that must always hold
1. Every call that breaks a rule is reported, for each object or pair that it breaks it for, and no
   other call is.
2. An event about one object never advances a monitor bound to a different one.
3. A reused address counts as a new object.
4. Dropping monitors never changes which violations are reported.
5. A violation names the objects involved, and real events that are enough to bring it about.
6. An event touches only the monitors that it concerns, and no monitor that can no longer fail is
   kept.
