# Notes

## Rules that must always hold
1. A routine fill never draws on the reserve that's kept for magnets.
2. No fill starts unless its expected gas fits in the recovery bag, or while the bag is nearly full.
3. A run's cooling loss is shared in whole litres that add up exactly.
4. My vessel never runs low in silence: once it's urgent, the pump is working or there's an alarm.
   It doesn't leave the queue while it's urgent, unless it's canceled or parked.
5. Every litre that the pump confirms is booked once, to the group that owns the vessel.
6. The pump has one order at a time, and is never given the same order twice.
7. What the worker has accepted is never lost, even if the power fails.
8. My vessel never leaves the queue with under nine tenths of its order, unless it's canceled or parked.
9. No routine fill is ordered on a stale tank reading.
10. My watched vessel never runs low in silence: once it's urgent, it's in the queue or being filled,
    unless I parked it.
11. A parked vessel gets no order.
12. The worker never withdraws a request that a person made.
13. If my `fill` is answered `ok`, my vessel's order has been given.
14. A refused `fill` changes nothing, and isn't remembered for later.
15. A running worker takes a caller's whole lines, in order, whether or not the answers are read.
16. A vessel never loses its turn by reporting that it's still at or below its minimum.
17. No worker overwrites what another has accepted.

## Other rules
- Any magnet may draw on the reserve, urgent or not.
- The bag wins over a magnet that's about to run dry: there's an alarm, and no gas is vented.
- A fill is for all the room in the vessel at its last report. Only an urgent magnet gets a part
  fill, of whatever the tank and the bag allow, and it then waits for the rest. So a vessel whose
  report is old gets less than it could hold, and leaves the queue unless it's still urgent.
- There's no smallest fill, so a run and its whole cooling loss can be for a single litre.
- A vessel that can't be filled is passed over, unless it's due and only lacks room in the bag. Then
  those behind it wait too.
- A `fill` goes ahead of any other vessel, even a due one that's waiting for room in the bag. The
  exception is an urgent magnet that the worker would fill at that moment. One that can't be filled
  doesn't make the pump busy.
- A `fill` can't override the tank or the bag. It's for all the room or it's refused, even for an urgent
  magnet, whose part fill the worker still orders by itself.
- A `fill` is judged by the messages taken before it. A reading that comes just after doesn't take its
  order back. A run that it begins `was started by hand`, even if the vessel was due.
- A `fill` makes the request a person's and ends its hold. It doesn't end a meter's silence, begin a
  new wait or unpark a vessel.
- A vessel that's at or below its minimum goes ahead of one of its kind that's only urgent, even if the
  clock is set back. The time at which it got there is forgotten with its level, as when it's parked,
  or is canceled and isn't watched. After a fill that leaves its last level above the minimum, that
  time is the forecast's. A request that was saved without it goes by its last report.
- A lower level makes a larger fill. If that would draw on the reserve, a routine vessel keeps its turn,
  but is passed over until the tank allows it.
- In a tie for a turn, the first to ask goes first, but one that stays after its fill goes ahead.
- Levels of vessels that are neither watched nor in the queue are accepted and not kept.
- A fill or a rise in the level begins a new average, but only once the current one has lasted an
  hour, or if the level is above where that began. Neither ends a stretch, and a fill is added to it.
- A stretch counts even the litres that went in beyond the vessel's room, so that no fill hides a
  fall. A pump that overflows a vessel makes it seem to fall faster, for one stretch.
- The average and a stretch each allow a litre for rounding. A report from before either one began,
  as after the clock is set back, begins it again. A request that was saved with no stretch has
  one from its last report.
- A level that comes during a vessel's own fill counts only if it's over a litre below the forecast.
  The whole fill is then added to it, unless a later level stands, and the vessel waits for the rest.
  A level that stands, after `done` or `failed`, measures no rate, and is dated by the one that counted.
- Asking again keeps a request's place. A waiting vessel that's reported full is passed over, and
  isn't dropped, in case its meter is wrong, unless the worker withdraws its own request.
- An alarm is printed when it arises or changes, and again after a restart.
- A pause doesn't stop the fill that's under way. If the bag reaches its capacity, an alarm says to.
- Each confirmation is taken off the tank and added to the bag until their next readings, even if a
  reading came during the fill. The tank's own boil-off only shows in its readings.
- A reading of the tank or the bag from later than now, as after the clock is set back, is stale. So
  is a tank figure that was saved with no time. Only a `tank` message renews the tank's.
- The note `the tank has no recent reading` comes ahead of those on the reserve and the bag. While a
  reading is stale, the status's tank line ends in `, reading too old`.
- What the pump confirms is booked even if it's more than was ordered, up to the vessel's capacity.
  Flash is booked as expected, rounded up, since nothing measures it.
- A `done` for under nine tenths of the order counts as `failed` if the vessel is still urgent, and
  then it isn't held. Otherwise the fill is booked and the run goes on.
- A held vessel's note comes ahead of any other. Its alarm names its stage, even if that's `waiting`.
  While it's urgent, its note and alarm say what really keeps it from its fill, such as the bag. If a
  level then shows that it isn't urgent, it's held again.
- A vessel that's still urgent after its fill stays in the queue. If its last report and the fill
  leave no room, an alarm asks for its level. One that falls so fast that it's urgent even when full
  is topped up at each lower report, until it slows, or is canceled or parked.
- A watched vessel's level and rates are kept in and out of the queue. It joins as soon as its last
  level, with any fills since, is `refill_at` or less, or it's urgent, and its wait begins then.
  Several at once join in order of name. One that a fill leaves at `refill_at` joins again. An
  urgent one with no room joins `for 0 L`, gets no order, and has an alarm that asks for its level.
- The worker withdraws its own request when a `level` shows the waiting vessel over a litre above
  `refill_at`, and not urgent. It doesn't if that request's last fill, `done` or `failed`, was under
  nine tenths of its order. A person's `request` makes it theirs, and keeps its place.
- A `cancel` is refused if the vessel would rejoin at once. Otherwise the vessel stays watched.
  Just while it would be refused, a note or an alarm ends in `or park it`, in place of `or cancel`.
- A watched vessel has an alarm if its last accepted `level` or `request` is older than its
  `reading_lasts`, is from later than now, or there's none. Any level during its fill counts, and a
  fill doesn't. Silence stops no order. These alarms follow the others, in order of name.
- `park` cancels any request, ends the vessel's hold and alarms, forgets its levels and rates, and
  prints only that it's parked. It's refused during the vessel's fill. Levels aren't kept until an
  `unpark` or an accepted `request`, so after an `unpark` there's an alarm until the next one.
- `park` and `unpark` do nothing if the vessel is already so, and are refused if it isn't watched.
- Removing `watch` forgets all but a place in the queue, so a request that the worker made is then
  never withdrawn, even if `watch` is put back. Adding it counts a waiting vessel's last report.
- Only a running worker puts a vessel in the queue. Without one, the status may say `low in now` of a
  vessel that it's still `watching`.
- A confirmation after `longest_fill` ends the run, since the hose may have warmed up.
- A run's cooling loss is charged even after `failed FILL 0`, since the hose may have been cooled.
- Litres left over from sharing a cooling loss go to the largest remainders, and in a tie to the
  group that was filled first. If a run delivered nothing, its groups share the loss evenly.
- A fill is booked in the month (UTC) of its confirmation, and cooling in the month its run ends.
- After a restart, an open order is mentioned and not given again. If the pump never got it, send
  `failed FILL 0` and `ready`.
- site.json is read when the worker starts. It's refused if it lacks a vessel that's in the queue or
  parked, or has one whose whole fill wouldn't fit in an empty bag.
- The worker stops if it can't save or print, and waits, with no alarms, while nobody reads its output
  or its errors. A message counts from when it's taken, even if it was sent during such a wait.
- A message that's under way as the folder is replaced gets no answer, and may be saved in the old
  folder. state.json may be a link, but only to a file that exists inside the folder.
- Anyone who may write to FOLDER/socket may send any message, so limit who can reach the folder.
- A number of litres is at most a billion. A line is at most 64 KB and has to end with a newline.
  Any other is refused on standard input, and closes the connection on the socket.
