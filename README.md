# helium
A worker that groups laboratories' liquid helium refills into runs, so that the transfer hose is
cooled as seldom as possible. It follows each waiting vessel's level and the gas recovery bag, tells
the pump what to fill, and keeps account of each group's use. For a *watched* vessel, it also asks
for the fills.

## Running it
`stet build` makes tmp/main. A worker needs a folder with a site.json, and keeps its state there.

    mkdir tmp/lab && cp example/site.json tmp/lab/
    tmp/main run tmp/lab < /dev/null &
    sleep 1
    tmp/main send tmp/lab tank 900
    tmp/main send tmp/lab bag 5000
    tmp/main send tmp/lab request dewar-2 40    # This one can wait.
    tmp/main send tmp/lab level nmr-600 100     # The magnets are watched, and this one is fine.
    tmp/main send tmp/lab level squid 21        # This one joins: ORDER 1: pump 39 L into squid
    tmp/main status tmp/lab                     # watching nmr-600: 100 L, low in 239h59m
    tmp/main send tmp/lab done 1 39             # The hose is cold: ORDER 2: pump 60 L into dewar-2
    tmp/main send tmp/lab done 2 60
    tmp/main send tmp/lab park squid            # It's being warmed up: squid is parked
    tmp/main report tmp/lab                     # Add --month 2027-01 for one month.
    kill $!

The worker prints orders, alarms and other news, each on a line that begins with the time. It takes
messages from `send`, from its standard input and from callers on FOLDER/socket, all at once, and runs
until it gets a signal. A caller on the socket gets `ok` or `refused: WHY` for each line.

| Message | Meaning, in whole litres |
|-|-|
| `request VESSEL LEVEL` | Fill this vessel, which now holds LEVEL |
| `level VESSEL LEVEL` | A new reading of a vessel |
| `fill VESSEL` | Order this waiting vessel's fill at once |
| `cancel VESSEL` | Take it out of the queue |
| `park VESSEL`, `unpark VESSEL` | Stop watching it while it's warm or away, and start again |
| `tank LITRES`, `bag LITRES` | A reading of the storage tank, or of the gas in the bag |
| `done FILL LITRES` | The pump has finished that order, or the vessel is full |
| `failed FILL LITRES` | The pump stopped early. The vessel keeps waiting, and the run ends |
| `ready` | The pump works again |

The exit code is 1 if `send` was refused, 3 if it got no answer, and 2 for any other trouble.

A folder has one worker at a time. If it's moved or replaced, as when a backup is restored, its worker
stops within a second, with exit code 2, before it saves, orders or accepts anything more.

## How it decides
A run begins when `batch_size` vessels can be filled back to back in their turns, or when one that
can be filled is *due*. That means that it has waited for `longest_wait`, or is *urgent*: expected to
fall to its `minimum` within `urgent_within`. Urgent magnets go first, then other urgent vessels,
then the rest as they fall due. Any vessel may join until the hose has been idle for `stays_cold`.
The run then ends, and its `cooling_loss` is shared among its groups by the litres that they
received. Only then does that loss show in the report.

Among magnets at or below their minimum, the one that got there first, by report or by forecast, goes
first, and so it is among routine vessels. A vessel keeps that time, through restarts, until a `level`,
a `request` or a fill puts its level above its minimum. The status's table is in the order of turns.

A vessel is expected to fall at the fastest of its usual rate, its average over an hour or more,
and its fall in the last finished *stretch*. A stretch ends at the first report an hour or
more after it began, and the next begins there. A lower level counts at once, but **a sudden fall can
take two stretches to show in the rate**, since the one that it begins in may dilute it. That's
under two hours plus twice the longest gap between reports. So allow a little over two hours for a
meter that reports every minute, and four for an hourly one, since a report that's a moment early
doesn't end its stretch.

A level that comes during a vessel's own fill counts at once if it's over a litre below the forecast, and
the whole fill is added to it. When the fill ends, the last level sent during it stands if that's higher,
but only up to the level before the fill plus the litres delivered. So if nmr-600 has 60 L and gets 60,
levels of 0, 90 and 120 leave it full, 0 and 90 leave it at 90, and 10 and 30 leave it at 70.

After a `done` for under nine tenths of its order, a vessel stays in the queue. It may really be
full, so unless it's urgent it's *held*: it has an alarm, gets no order, counts toward no batch and
holds up nobody. A `request`, a `fill`, a `cancel`, a `park` or its next fill ends the hold, and a
`level` doesn't.

[example/site.json](example/site.json) has every setting that's required, and
`tmp/main check FOLDER` checks yours.

| Setting | Meaning |
|-|-|
| `reserve` | The litres in the tank that only a vessel of kind `magnet` may draw on |
| `pause_at`, `resume_at` | No fill starts from a bag reading of `pause_at` until one of `resume_at` |
| The bag's `reading_lasts` | No fill starts on a bag reading that's older than this |
| The tank's `reading_lasts` | On an older tank reading, routine vessels are passed over, even urgent ones, and magnets are filled by the old figure. It's `24h` if it's left out |
| `flash_percent` | What a fill boils off, on top of what it delivers. Each litre makes 750 L of gas |
| `longest_fill` | How long an order may go unconfirmed before there's an alarm |
| A vessel's `watch` | See below. A vessel without one is only followed while it's in the queue |

## Starting a fill by hand
`fill VESSEL` orders a waiting vessel's fill at once, for all its room, without waiting for a batch or
for its turn. At the example site, after `tank 900`, `bag 5000` and `request dewar-2 40`,
`tmp/main send tmp/lab fill dewar-2` has the worker print:

    run 1 begins: dewar-2 was started by hand
    ORDER 1: pump 60 L into dewar-2

If the hose is still cold, the fill joins the open run, and only the order is printed. Like `request`,
it ends a hold and makes the request a person's, but it reports no level. From then on it's an ordinary
fill: others may follow in its run, and they share the cooling.

`ok` means that the order has been given. A refused `fill` changes nothing and isn't remembered, so
send it again when the cause is gone. It gives the first of these reasons that applies:
1. `site.json has no such vessel`
2. `that vessel is being filled`
3. `that vessel isn't waiting`
4. `that vessel is full`
5. `the pump is stopped`
6. `the pump is busy`, also if another vessel is an urgent magnet that's about to get its order
7. What keeps the tank or the bag from allowing the whole fill, in the words of the status's notes,
   such as `its fill would draw on the reserve` or `the bag has no recent reading`

## Watched vessels
The example watches both its magnets. This is nmr-600's setting. Both parts are required, and
`refill_at` has to be above the vessel's `minimum` and below its `capacity`.

    "watch": { "refill_at": 60, "reading_lasts": "6h" }

A watched vessel's level and rates are kept in and out of the queue, through fills, cancels and
restarts.
- **It joins** as soon as its last level, with any fills since, is `refill_at` or less, or it's
  urgent: `nmr-600 joins the queue for 60 L`. From then on it waits like any other.
- **The worker withdraws its own request** when a `level` is over a litre above `refill_at` and the
  vessel isn't urgent, unless its last fill was under nine tenths of the order. So levels of 61, 60,
  61 and 62 do nothing, join, stay and withdraw. A person's `request` is never withdrawn, and takes
  over the worker's in the same place.
- **A silent meter** raises `ALARM: nmr-600 has no recent level`, once the last `level` or `request`
  is older than `reading_lasts`, or if there's none. That stops no order.
- **`park`** cancels any request, ends the alarms and forgets the levels and rates, and the vessel's
  levels aren't kept until an `unpark` or a `request`. Use it in place of `cancel`, which is refused
  if the vessel would rejoin at once. Such a vessel's notes and alarms advise `park it`. A parked
  vessel has to stay in site.json until it's unparked, or `run`, `check`, `status` and `report` refuse
  the file. Removing only its `watch` ends the parking.

The status has a line for each that's neither waiting nor being filled.

    watching dewar-1: parked
    watching dewar-3: 50 L, not falling
    watching nmr-600: 100 L, low in 240h00m
    watching squid: no level

## Limits
- About half of `ulimit -n` callers can be connected at a time, and any more wait until one leaves.
  An idle caller is never disconnected, so one that leaks connections can use up every place, and
  keep the pump's confirmations out. Standard input still works then.
- A caller's lines count whether or not it reads the answers. But once its socket has been full of them
  for 30 s, which takes about 280 on Linux, it gets no more on that connection. Those that it does get
  are for its first lines, in order. If it gets a million lines ahead of its answers, the rest wait
  until it reads, or until those 30 s are up.
- The worker can't know which level is false. One that a later level overrules during a fill can still
  count in the rates, and so make its vessel urgent. One outside a fill is believed.
- If the clock is set far back, forecasts, waits and the alarm for a late fill are put off by as
  much, and no alarm says so, except that watched vessels have no recent level. A new level mends
  only its vessel's forecast. The tank's and the bag's readings are stale until they're sent again,
  or the clock catches up.
- Each level of a watched vessel is saved, and a save writes the whole of state.json.

## What's proved
These hold for any site.json and any messages, at any times. They cover what the worker decides,
given a message or a look at the queue. That each message gets that far, and that the right lines and
answers come out, is only tested. The proofs take it that the readings and the clock are true, and that
nothing else writes state.json. [REVIEWS.md](REVIEWS.md) has the known bugs.

**The tank and the bag**
- A routine fill's order, with its flash and any cooling, leaves the reserve in the tank. That goes
  by the tank's last reading, less the fills since. None is ordered if that reading is stale.
- No fill is ordered unless its gas fits in the bag, by a recent reading, with no pause in force.
- A reading replaces the figure for the tank or the bag. A confirmation takes its litres, flash and
  cooling from the tank, and adds the gas of the last two to the bag. Nothing else changes them, and
  only a reading renews one.
- Cooling is only left out of an order within `stays_cold` of a fill that was done on time.
- Each waiting or watched vessel is as site.json described it when the worker started.

**The queue**
- A valid message is accepted, and a refused one changes nothing. A request or a level report only
  changes its own vessel, and never puts it in the queue twice.
- When a vessel that's waiting, being filled, or watched and not parked reports its level, its
  forecast for that moment is left at most a litre above what it said.
- A vessel is urgent, to within a millisecond, from when its last level and the fastest of its three
  rates say so. Stretches begin and end as above, and every litre of a fill is added to the open one.
- Reporting a level at or below the minimum never moves a vessel back in the order of turns. If it was
  already there, by report or by forecast, it stays just where it was. That fills and the status's table
  follow that order exactly is only tested.
- A waiting vessel that's urgent has an alarm, unless a fill is under way and on time. A waiting vessel
  that's held, or expected to be at its minimum, always has one. The vessel at the pump has one if its
  fill is late.
- A vessel only leaves the queue when it's canceled, parked or withdrawn, or when its fill has ended
  and it's no longer in danger by that forecast. It's then full, by the litres delivered or by a level
  that stands, or the pump has said `done` to an order for all its room. Either way it got at least nine
  tenths of its order. After that, its level is only followed if it's watched.
- A fill leaves its vessel at the last level that counted plus the litres delivered, or at the level
  that stands by the rule above if that's higher, and never above its capacity.
- A `done` for under nine tenths holds the vessel if it isn't urgent. Only a request, a `fill`, a cancel,
  parking or its next fill ends that, and until then it gets no order unless it's urgent.

**Watched vessels**
- From its first report until it's parked, a watched vessel keeps its level and rates, wherever it is.
- Each turn of the worker ends with every such vessel that's urgent by that forecast waiting or
  being filled. Just those that are urgent or at `refill_at` join, and their waits begin then. A
  vessel with no level can't be urgent, and has the alarm below.
- The worker withdraws a request just when the rule above says to. A person's request lasts until
  it's canceled, the vessel is parked or its fill ends.
- A parked vessel gets no order, and stays parked until an `unpark` or a `request`, or until
  site.json has it with no watch. That takes it that nobody has edited state.json to put a vessel in two
  places.
- A watched vessel that isn't parked has `no recent level` just when its last level or request is too
  old, is from later than now, or there's none.
- The note that's chosen for a vessel only advises a cancel if the vessel wouldn't rejoin at once, and
  parking only if it would.

**Orders**
- Only a free pump gets an order, and each has the next number. It's for all the room that the vessel
  had at its last report, less any fills since. Only an urgent magnet's can be for less, and then
  it's for all that the tank and the bag allow.
- If the pump is free and an urgent magnet can safely have a litre, an urgent magnet is filled.
- If the pump is free and a vessel can have its whole fill, an order is given once it's due, or at
  once if the hose is cold. The exception is when a due vessel ahead of it lacks only room in the bag.
  The order may be for another vessel, but the worker never puts one that can wait ahead of a due one,
  or one that isn't urgent ahead of an urgent one, if that one can have its whole fill.
- The worker passes over a held vessel, or a routine one on a stale tank reading, which holds up nobody.
- A run begins if `batch_size` vessels are waiting, and the whole queue could be filled without
  reaching the reserve or `pause_at`. None begins for fewer, not counting those that are held,
  unless its first vessel is due or is started by hand.

**Fills by hand**
- A `fill` is accepted just when its vessel is waiting and has room, the pump is free, the tank and the
  bag allow the whole fill, and no other vessel is an urgent magnet that's about to get its order.
  A refused one changes nothing.
- An accepted one gives its vessel the order at once, ends any hold, makes the request a person's and
  leaves the level as it was.
- The worker prints before it answers. That the order is among those lines, and that `ok` goes just to
  the caller whose `fill` was accepted, is only tested.

**The books**
- Only a confirmation of the open order adds to the litres delivered, and it ends the fill. Just
  what it says is booked, with its flash, to the vessel's own group in that month.
- A run's cooling loss is booked once, in whole litres that add up exactly. Each group is charged the
  share that's announced for it, which is within a litre of its part of the litres delivered.

**Saving**
- A change is saved before it's announced or answered. Each turn also checks, before it prints or
  answers, that the worker's folder is still in its place. That the check notices is only tested.
- What's saved reads back the same, and a restart changes only what site.json says of the vessels,
  and forgets what went with a watch that's gone. A worker begins from what it read, and saves that
  before it takes a message. With no state.json, it begins with empty books, and at order 1.

## What's only tested
- An auditor (src/world.tests) plays the laboratories, the meters and the pump, at the example site
  and at generated ones, with a forecast, a planner and books of its own. It's what checks the rest
  of the order of fills, and so who is ahead of whom, a batch that's only part of the queue, who gets
  the litres left over from sharing, a run that delivered nothing, alarms for overdue vessels, and
  the order in which vessels join at once, and in which silent ones are named. It also checks which
  reason a refused `fill` gives.
- That the average comes close to a steady true rate, and that the forecast follows a change of rate
  in the time given above, through fills and a flickering meter.
- That a vessel does leave the queue once it has had its whole fill and isn't urgent.
- Reading messages, the status and the reports, and the words of each line.
- That the running worker acts on each message and gives its caller the right answer, looks every second
  for a fill to order, and prints each order, share, alarm and change to the queue.
- That a caller's lines are all taken, in order, whether it reads its answers, leaves them or hangs up.
- That a save lasts: under simulated kills, power cuts and disk faults, no accepted message is lost
  and no order is repeated.
- That a worker whose folder is replaced stops, and writes nothing in the new one. That's tried before
  each of its file operations, from its start until after its first order.

site.json and the form of state.json are checked when they're read.
