# helium
A worker that groups laboratories' liquid helium refills into runs, so that the transfer hose is
cooled as seldom as possible. It watches each waiting vessel's level and the gas recovery bag, tells
the pump what to fill, and keeps account of each group's use.

## Running it
`stet build` makes tmp/main. A worker needs a folder with a site.json, and keeps its state there.

    mkdir tmp/lab && cp example/site.json tmp/lab/
    tmp/main run tmp/lab < /dev/null &
    sleep 1
    tmp/main send tmp/lab tank 900
    tmp/main send tmp/lab bag 5000
    tmp/main send tmp/lab request dewar-2 40    # This one can wait.
    tmp/main send tmp/lab request squid 21      # This one can't: ORDER 1: pump 39 L into squid
    tmp/main status tmp/lab
    tmp/main send tmp/lab done 1 39             # The hose is cold: ORDER 2: pump 60 L into dewar-2
    tmp/main send tmp/lab done 2 60
    tmp/main report tmp/lab                     # Add --month 2027-01 for one month.
    kill $!

The worker prints orders, alarms and other news, each on a line that begins with the time. It takes
messages from `send`, from its standard input and from any number of callers on FOLDER/socket, all at
once, and runs until it gets a signal. A caller on the socket gets `ok` or `refused: WHY` for each line.

| Message | Meaning, in whole litres |
|-|-|
| `request VESSEL LEVEL` | Fill this vessel, which now holds LEVEL |
| `level VESSEL LEVEL` | A new reading of a vessel |
| `cancel VESSEL` | Take it out of the queue |
| `tank LITRES`, `bag LITRES` | A reading of the storage tank, or of the gas in the bag |
| `done FILL LITRES` | The pump has finished that order, or the vessel is full |
| `failed FILL LITRES` | The pump stopped early. The vessel keeps waiting, and the run ends |
| `ready` | The pump works again |

The exit code is 1 if `send` was refused, 3 if it got no answer, and 2 for any other trouble.

## How it decides
A run begins when `batch_size` vessels can be filled back to back, or when one that can be filled is
*due*. That means that it has waited for `longest_wait`, or is *urgent*: expected to fall to its
`minimum` within `urgent_within`. Urgent magnets go first, then other urgent vessels, then the rest as
they fall due. Any vessel may join until the hose has been idle for `stays_cold`. The run then ends,
and its `cooling_loss` is shared among its groups by the litres that they received. Only then does
that loss show in the report.

[example/site.json](example/site.json) has every setting, and `tmp/main check FOLDER` checks yours.

| Setting | Meaning |
|-|-|
| `reserve` | The litres in the tank that only a vessel of kind `magnet` may draw on |
| `pause_at`, `resume_at` | No fill starts from a bag reading of `pause_at` until one of `resume_at` |
| `reading_lasts` | No fill starts on a bag reading that's older than this |
| `flash_percent` | What a fill boils off, on top of what it delivers. Each litre makes 750 L of gas |
| `longest_fill` | How long an order may go unconfirmed before there's an alarm |

## What's proved
These go by the worker's own figures for the tank, the bag and each vessel.
- A routine fill's order, with its flash and any cooling, leaves the reserve in the tank.
- No fill is ordered unless its gas fits in the bag, by a recent reading, with no pause in force.
- No order is for more than the vessel has room for.
- A run's cooling loss is booked once, in whole litres that add up exactly.
- Only a free pump gets an order, and each has the next number. Only a confirmation of that order
  adds to the litres delivered, by exactly what it says, and it ends the fill.
- If the pump is free and an urgent magnet can safely have a litre, an urgent magnet is filled.
- An urgent vessel in the queue has an alarm, unless a fill is under way and on time.

These are only tested: keeping the figures up to date, the forecast that makes a vessel urgent, the
rest of the order of fills, when a batch is ready, which group is charged, reading messages, the
reports, and printing orders and alarms. So is saving: under simulated kills, power cuts and disk
faults, no accepted message is lost and no order is repeated. site.json is checked when it's read.
