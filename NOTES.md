# Notes

## Open questions
SPEC.md is a short brief, so these were decided without the owner.
- **May a magnet draw on the reserve before it's urgent?** It may. The other reading keeps the
  reserve for emergencies, and would make magnets wait until they have one.
- **Who wins when a magnet is about to run dry and the bag has no room?** The bag. The worker raises
  an alarm, and never orders a fill whose gas would be vented.
- **How is a run's cooling loss shared?** Among its groups, by the litres that each received. Equal
  shares for each fill would be as easy to defend.

## Rules that must always hold
1. A routine fill never draws on the reserve that's kept for magnets.
2. No fill starts unless its expected gas fits in the recovery bag, or while the bag is nearly full.
3. A run's cooling loss is shared in whole litres that add up exactly.
4. My vessel never runs low in silence: once it's urgent, the pump is working or there's an alarm.
5. Every litre that the pump confirms is booked once, to the group that owns the vessel.
6. The pump has one order at a time, and is never given the same order twice.
7. What the worker has accepted is never lost, even if the power fails.
