# helium
This program runs the liquid helium fill queue of a physics institute. Cooling the transfer hose
wastes helium, so its worker groups the laboratories' refills into *runs*, which share one cooling.
It follows each vessel's falling level and the gas recovery bag, tells the pump what to fill, and
keeps account of each group's use.

## Running it
A worker needs a folder with a site.json, and keeps its state there. This fills two vessels in one
run, at the example site.

    stet build
    mkdir tmp/lab && cp example/site.json tmp/lab/
    tmp/main run tmp/lab < /dev/null &
    sleep 1
    tmp/main send tmp/lab tank 900
    tmp/main send tmp/lab bag 5000
    tmp/main send tmp/lab request dewar-2 40    # This one can wait.
    tmp/main send tmp/lab level nmr-600 100     # This magnet is fine.
    tmp/main send tmp/lab level squid 21        # This one is nearly at its minimum.
    tmp/main send tmp/lab done 1 39
    tmp/main send tmp/lab done 2 60
    kill $!

The worker prints these lines, each after the time. The alarms last until the magnets report.

    ALARM: nmr-600 has no recent level
    ALARM: squid has no recent level
    dewar-2 is waiting for 60 L
    squid joins the queue for 39 L
    run 1 begins: squid is urgent
    ORDER 1: pump 39 L into squid
    fill 1 is done: 39 of 39 L went into squid
    ORDER 2: pump 60 L into dewar-2
    fill 2 is done: 60 of 60 L went into dewar-2

`tmp/main status tmp/lab` shows the supplies, the alarms and the queue, in the order of turns.
`tmp/main report tmp/lab` shows each group's use, and `--month 2027-01` limits it to one month. The
exit code is 1 if `send` was refused, 3 if it got no answer, and 2 for any other trouble.

The worker runs until it gets a signal, and a folder has one worker at a time. It takes these
messages from `send`, from its standard input and from callers on FOLDER/socket, who get `ok` or
`refused: WHY` for each line.

| Message | Meaning, in whole litres |
|-|-|
| `request VESSEL LEVEL` | Fill this vessel, which now holds LEVEL. |
| `level VESSEL LEVEL` | This is a new reading of a vessel. |
| `fill VESSEL` | Order this waiting vessel's whole fill now. If that's refused, it isn't remembered. |
| `cancel VESSEL` | Take it out of the queue. |
| `park VESSEL`, `unpark VESSEL` | Stop watching it while it's warm or away, and start again. |
| `tank LITRES`, `bag LITRES` | This is a reading of the storage tank, or of the gas in the bag. |
| `done FILL LITRES` | The pump has finished that order, or the vessel is full. |
| `failed FILL LITRES` | The pump stopped early. The vessel keeps waiting, and the run ends. |
| `ready` | The pump works again. |

## What goes in site.json
Start from [example/site.json](example/site.json), and check your own with `tmp/main check FOLDER`.
The worker reads the file when it starts. Amounts are whole litres, and times are like `30m` or `6h`.

| Part | Setting | Meaning |
|-|-|-|
| `tank` | `capacity`, `reserve` | Any magnet may draw on the reserve, and no other vessel. |
| | `reading_lasts` | On an older reading, only magnets are filled, by the old figure. It's `24h` if it's left out. |
| `bag` | `capacity` | This is in litres of gas. Each litre that boils makes 750. |
| | `pause_at`, `resume_at` | No fill starts from a reading of `pause_at` until one of `resume_at`. |
| | `reading_lasts` | No fill starts on an older reading. |
| `transfer` | `cooling_loss` | This much boils away while a warm hose cools. |
| | `flash_percent` | A fill boils off this much, on top of what it delivers. |
| | `stays_cold` | The hose stays cold for this long after a fill. |
| | `longest_fill` | An order that goes unconfirmed for longer has an alarm. |
| `runs` | `batch_size` | This many vessels are worth a run. |
| | `longest_wait` | A vessel is *due* once it has waited for this long, or is urgent. |
| | `urgent_within` | A vessel is *urgent* if it's expected to be at its minimum within this time. |
| `vessels` | `group`, `kind` | The group is charged for the helium. The kind is `magnet` or `routine`. |
| | `capacity`, `minimum` | The vessel should be refilled before it falls to its minimum. |
| | `boil_off_ml_per_hour` | This is its usual rate of fall. |
| | `watch` | This is optional. It has a `refill_at`, between the minimum and the capacity, and a `reading_lasts`. |

## How it decides
A run begins when `batch_size` vessels can be filled back to back, or when one that can be filled is
due. Urgent magnets go first, then other urgent vessels, then the rest as they fall due. Any vessel
may join while the hose is cold. The run then ends, and its cooling loss is shared among its groups
by the litres that they received. Only then does that loss show in the report.

A vessel is expected to fall at its usual rate, or faster if its levels show that. A lower level
counts at once, but **a sudden fall can take a while to show in the rate**. Allow a little over two
hours for a meter that reports every minute, and four for an hourly one.

After a `done` for under nine tenths of its order, a vessel stays in the queue. It may really be
full, so unless it's urgent it's *held*: it has an alarm and gets no order. A `request`, a `fill`, a
`cancel`, a `park` or its next fill ends the hold.

A vessel with a `watch` is followed between fills too. It joins the queue by itself when its last
level, with any fills since, is `refill_at` or less, or when it's urgent. It has an alarm if its
last `level` or `request` is older than its `reading_lasts`, or if there's none. A `cancel` is refused
if it would rejoin at once, so use `park`. That cancels any request, ends its alarms, and forgets its
levels and rates. It then keeps no level until an `unpark` or a `request`.

[NOTES.md](NOTES.md) has the finer rules.

## Limits
- The worker can't know which level is false. An old one that comes just after `done` can order a
  second fill.
- An empty tank has no alarm until a vessel is due, and nor has one that falls into the reserve
  during a fill.
- A magnet whose fills keep failing keeps the pump from the next one.
- With no worker running, the status can call a warm hose cold.
- A state.json that's missing, or is `{}`, is a new site with empty books, and nothing says so.
- `check` passes some folders in which `run` can't listen, and a worker doesn't notice that its
  socket was deleted.
- If the clock is set far back, forecasts, waits and the alarm for a late fill are put off by as
  much. No alarm says so, except that watched vessels have no recent level. A new level mends only
  its own vessel's forecast.
- About half of `ulimit -n` callers can be connected at a time, and any more wait. An idle caller is
  never disconnected, so idle ones can keep the pump's confirmations out. Standard input still works.
- Each level of a watched vessel is saved, and a save writes the whole of state.json.

## What's proved
The proofs hold for any site.json and any messages, at any times. They cover what the worker decides,
and take it that the readings and the clock are true, and that nothing else writes state.json.

- **Every order is safe,** whether it's planned or started by hand. Its gas fits in the bag, by a
  recent reading, with no pause in force. A routine fill leaves the reserve in the tank, by a recent
  reading less the fills since. Only a free pump gets an order, each has the next number, and a
  parked vessel gets none.
- **An order is for all the room** that the vessel had at its last report, less any fills since.
  Only an urgent magnet's can be for less, and then it's for all that the tank and the bag allow.
- **A free pump is put to work.** If an urgent magnet can safely have a litre, an urgent magnet is
  filled. If a vessel can have its whole fill, and it's due or the hose is cold, an order is given,
  unless a due vessel ahead of it lacks only room in the bag. A held vessel gets no planned order.
  No run begins with fewer than `batch_size` vessels waiting, not counting those that are held,
  unless its first vessel is due or is started by hand.
- **A vessel is urgent on time,** to within a millisecond, by its last level and the fastest of its
  usual and measured rates.
- **No vessel runs low in silence.** A waiting vessel that's urgent has an alarm, unless a fill is
  under way and on time. One that's held, or expected to be at its minimum, always has one, and so
  has a late fill. A watched vessel that isn't parked is waiting or being filled by the end of the
  worker's turn if it's urgent, and has an alarm if it has no recent level.
- **No vessel is dropped.** One only leaves the queue when it's canceled or parked, when the worker
  withdraws its own request, or when it has had nine tenths of its order and is out of danger.
  Reporting a level at or below the minimum never moves it back in the order of turns.
- **A valid message is accepted,** and a refused one changes nothing. An accepted `fill` gives its
  vessel the order at once.
- **The books add up.** Each confirmed litre is booked once, with its flash, to the vessel's own
  group. A run's cooling loss is booked once, in whole litres that add up exactly, and each group's
  share is within a litre of its part of the litres delivered.
- **A change is saved before it's announced or answered,** and what's saved reads back the same.

## What's only tested
- An auditor (src/auditors.tests) plays the laboratories, the meters and the pump, with a forecast,
  a planner and books of its own. It checks the exact order of fills, a batch that's only part of
  the queue, and that a vessel leaves the queue after its fill. It also checks who gets the litres
  left over from sharing, the alarms for overdue vessels, and which reason a refused `fill` gives.
- Other tests check that the forecast finds a vessel's true rate, and follows a change in the time
  given above.
- Reading messages, and the words of the news, the status and the report, are only tested. So is the
  running worker: that it takes each caller's lines in order, gives each the right answer, looks
  every second for a fill to order, and prints each order and alarm.
- Simulated kills, power cuts and disk faults test that no accepted message is lost and no order is
  repeated. It's also only tested that a worker stops if its folder is replaced.
