# Notes

## Rules that must always hold
1. A routine fill never draws on the reserve that's kept for magnets, and is never ordered on a
   stale tank reading.
2. No fill starts unless its expected gas fits in the recovery bag, or while the bag is nearly full.
3. A run's cooling loss is shared in whole litres that add up exactly.
4. Every litre that the pump confirms is booked once, to the group that owns the vessel.
5. My vessel never runs low in silence: once it's urgent, the pump is working or there's an alarm.
   If it's watched, it's then in the queue or being filled, unless I parked it.
6. Unless it's canceled or parked, my vessel never leaves the queue while it's urgent, or with under
   nine tenths of its order. The worker never withdraws a request that a person made.
7. My vessel never loses its turn by reporting that it's still at or below its minimum.
8. The pump has one order at a time, and is never given the same order twice.
9. A parked vessel gets no order.
10. If my `fill` is answered `ok`, my vessel's order has been given. A refused one changes nothing.
11. What a worker has accepted is never lost, even if the power fails or another worker starts.
12. A running worker takes a caller's whole lines, in order, whether or not the answers are read.

## Other rules
### Turns
- A vessel that's held or can't be filled is passed over, and counts toward no batch. But if it's due
  and only lacks room in the bag, those behind it wait too.
- A lower level makes a larger fill. If that would draw on the reserve, a routine vessel keeps its
  turn, but is passed over until the tank allows it.
- A vessel that's at or below its minimum goes ahead of one of its kind that's only urgent, even if
  the clock is set back. Of two such, the one that got there first, by report or by forecast, goes
  first. It keeps that time until a report or a fill puts its level above its minimum, or its level
  is forgotten. A request that was saved without that time goes by its last report.
- In a tie, the first to ask goes first, but one that stays after its fill goes ahead. Asking again
  keeps a request's place.
- A waiting vessel that's reported full is passed over and not dropped, in case its meter is wrong.
- The bag wins over a magnet that's about to run dry: there's an alarm, and no gas is vented.
- There's no smallest fill, so a run and its whole cooling loss can be for a single litre.

### The forecast
- A vessel is expected to fall at the fastest of its usual rate, its average over an hour or more,
  and its fall in the last finished *stretch*. The last two each allow a litre for rounding.
- A stretch ends at the first report an hour or more after it began, and the next begins there. So a
  sudden fall shows in under two hours plus twice the longest gap between reports. A request that
  was saved with no stretch has one from its last report.
- A fill or a rise in the level begins a new average, but only once the current one has lasted an
  hour, or if the level is above where that began. Neither ends a stretch. A stretch counts all of a
  fill, even the litres beyond the vessel's room.
- A report from before the average or the stretch began, as after the clock is set back, begins it
  again.
- A level during a vessel's own fill counts only if it's over a litre below the forecast, and the
  whole fill is then added to it. When the fill ends, the last level sent during it *stands* if that's
  higher, but only up to the level before the fill plus the litres delivered. So if nmr-600 has 60 L
  and gets 60, levels of 0, 90 and 120 leave it full, 0 and 90 leave it at 90, and 10 and 30 leave
  it at 70. A level that stands measures no rate, and is dated by the one that counted, whose fall
  stays in the rates.
- Levels of vessels that are neither watched nor in the queue are accepted and not kept.

### When a fill ends
- A vessel that still has room waits for the rest if its fill failed, was a part fill, or was
  overtaken by a lower level. An old report only gets it less than it could hold.
- One that's still urgent stays. If its last report and the fill leave no room, an alarm asks for its
  level. One that's urgent even when full is topped up at each lower report.
- A `done` for under nine tenths of the order counts as `failed` if the vessel is still urgent, and
  then it isn't held. Otherwise the fill is booked and the run goes on.
- A held vessel's note comes ahead of any other, and its alarm names its stage, even `waiting`. A
  `level` doesn't end a hold: while the vessel is urgent it's treated like any other, and if it
  stops being urgent it's held again.
- A confirmation after `longest_fill` ends the run, since the hose may have warmed up.
- What the pump confirms is booked even if it's more than was ordered, up to the vessel's capacity.
  Flash is booked as expected, rounded up, since nothing measures it.
- A run's cooling loss is charged even after `failed FILL 0`. Litres left over from sharing it go to
  the largest remainders, and in a tie to the group that was filled first. If a run delivered nothing,
  its groups share the loss evenly.
- A fill is booked in the month (UTC) of its confirmation, and cooling in the month its run ends.

### The tank and the bag
- Each confirmation is taken off the tank and added to the bag until their next readings, even if a
  reading came during the fill. It makes neither reading any newer.
- A reading from later than now, as after the clock is set back, is stale. So is a tank figure that
  was saved with no time.
- The note `the tank has no recent reading` comes ahead of those on the reserve and the bag. While
  that reading is stale, the status's tank line ends in `, reading too old`.
- A pause doesn't stop the fill that's under way. If the bag reaches its capacity, an alarm says to.

### Fills by hand
- A `fill` goes ahead of any other vessel, even a due one that's waiting for room in the bag, except
  an urgent magnet that the worker would fill at that moment.
- It's refused for the first of these that applies: the vessel is unknown, is being filled, isn't
  waiting or is full; the pump is stopped or busy, as it is for that magnet; the tank or the bag
  doesn't allow the whole fill. A reading that comes just after doesn't take its order back.
- It makes the request a person's, and reports no level. It joins the open run if the hose is cold,
  and otherwise begins one that `was started by hand`, even if the vessel was due.

### Watched vessels
- A vessel's wait begins when it joins, and several at once join in order of name. One that a fill
  leaves at `refill_at` joins again. An urgent one with no room joins `for 0 L`, and gets no order.
- The worker withdraws its own request when a `level` shows the waiting vessel over a litre above
  `refill_at`, and not urgent. It doesn't if that request's last fill, `done` or `failed`, was under
  nine tenths of its order. A person's `request` makes it theirs.
- A canceled vessel stays watched. Just while a `cancel` would be refused, a note or an alarm ends in
  `or park it`, in place of `or cancel`.
- Any accepted level ends a meter's silence, even one that's ignored during a fill, and a level from
  later than now counts as silence. Silence stops no order. These alarms follow the others, in order
  of name.
- `park` prints only that the vessel is parked, and is refused during its fill. `park` and `unpark`
  do nothing if the vessel is already so, and are refused if it isn't watched.
- Removing `watch` ends any parking, and forgets all but a place in the queue. A request that the
  worker made is then never withdrawn, even if `watch` is put back. Adding it counts a waiting
  vessel's last report.
- The status has a `watching` line for each that isn't in the queue. Only a running worker puts one
  in the queue, so without a worker that line may say `low in now`.

### The worker and its folder
- An alarm is printed when it arises or changes, and again after a restart.
- After a restart, an open order is mentioned and not given again. If the pump never got it, send
  `failed FILL 0` and `ready`.
- site.json is refused if it lacks a vessel that's in the queue or parked, or has one whose whole
  fill wouldn't fit in an empty bag.
- If the folder is moved or replaced, its worker stops within a second, with exit code 2, before it
  saves, orders or accepts anything more. A message that's under way just then gets no answer, and
  may be saved in the old folder.
- state.json may be a link, but only to a file that exists inside the folder.
- The worker stops if it can't save or print, and waits, with no alarms, while nobody reads its output
  or its errors. A message counts from when it's taken, even if it was sent during such a wait.
- A caller whose socket has been full of unread answers for 30 s gets no more on that connection.
  Those that it does get are for its first lines, in order. If it gets a million lines ahead of its
  answers, the rest wait until it reads, or until those 30 s are up.
- Anyone who may write to FOLDER/socket may send any message, so limit who can reach the folder.
- A number of litres is at most a billion. A line is at most 64 KB and has to end with a newline.
  Any other is refused on standard input, and closes the connection on the socket.
