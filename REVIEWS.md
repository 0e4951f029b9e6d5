# Reviews
Bug 4 is still open. Bugs 1 to 3 have been fixed, and so have three of the gaps: a bad level during a fill,
a meter that never reads, and a typo that unparks a magnet.

## 2027-01-07, of ef8c8fc
Two bugs, both in the unproved code around the queue. I found none in `fill` or in the queue's rules.
All of this was seen in the built program, at the example site unless it says otherwise.

### Bug 1: a caller that hangs up without reading loses every line but its first, in silence
After `tank 900`, `bag 5000` and `level squid 50`, have a meter write three whole lines and leave:

    python3 -c 'import socket; s = socket.socket(socket.AF_UNIX); s.connect("lab/socket")
    s.sendall(b"tank 890\nbag 39000\nlevel squid 21\n"); s.close()'

**Right:** all three count, so the worker pauses, and squid joins the queue with an alarm. README.md
says that it takes messages from callers on the socket, and NOTES.md only rules out a line that's too
long or has no newline. A single line that's sent this way does count, and so do several if the caller
waits for its answers, so whoever sets up a meter has no reason to doubt it.

**Seen,** in 20 tries of 20: only `tank 890` counts, and nothing is printed on either output. The
status shows `bag: 5000 of 40000 L` and `watching squid: 50 L, low in 59h59m`. `request dewar-2 40` and
`fill dewar-2` then give `ORDER 1: pump 60 L into dewar-2`, which is 9,750 L of gas for a bag that was
reported to have room for 1,000. The lost lines were never answered `ok`, so rule 7 isn't broken.

### Bug 2: if the folder is replaced under a worker, it erases the next worker's saved fills
Set `stays_cold` to `3s`, only to shorten the wait, and do all but the last two steps within that time.
1. Start a worker on lab. Send `tank 900`, `bag 0`, `request dewar-2 40`, `fill dewar-2` and `done 1 60`.
2. `mv lab lab.old; cp -a lab.old lab`, as in restoring a backup. `send` now says that `no worker could
   be reached`, though the first is still running.
3. Start a worker on lab. Send `request dewar-1 50`, which gets `ORDER 2`, and `done 2 50`. Both are
   answered `ok`, and the report shows 2 fills and 110 L.
4. Wait for the first worker to print `run 1 ends`, and stop the second before it saves again.
5. Stop the first, start a worker, and send `request dewar-3 10` and `fill dewar-3`.

**Right:** the report keeps 2 fills and 110 L, and the next order is number 3 (rules 5, 6 and 7). The
second worker should be refused, as it is in a folder that wasn't replaced, or the first should stop.

**Seen:** both run, with no warning. After step 4 the report shows 1 fill and 60 L, and step 5 prints a
second `ORDER 2`. If the first worker still has a caller connected, both give an `ORDER 2` while they run.

### For the owner to decide
README.md or NOTES.md names each of these gaps. I tried them, and they could hurt.
- **One bad level during a fill orders a second fill into a full magnet.** With nmr-600 at 60 and its
  60 L ordered, send levels of 0, 90 and 120, and `done 1 60`. The 0 counts and the later ones don't,
  so `ORDER 2: pump 60 L into nmr-600` follows at once.
- **A `fill` that got no answer can start later, on an old bag reading.** While nobody read the
  worker's output, I sent `bag 0` and `fill dewar-2`, which gave up after 30 s. Once the output was read,
  the fill was ordered, though that reading was by then 30 s old and `reading_lasts` was `2s`.
- **A `fill` takes the bag's room from a dewar that's at its minimum.** After `tank 900`, `bag 30000`,
  `request dewar-1 10` and `request dewar-3 45`, `fill dewar-3` is accepted, and dewar-1 goes on waiting.
- **Anyone with a magnet in the queue can draw on the reserve at once.** After `tank 310`, `bag 0` and
  `request nmr-600 100`, `fill nmr-600` leaves 281 L, for a magnet that was ten days from its minimum.
  A magnet's `fill` was also accepted on a tank reading that was 83 days old.
- **Idle callers can keep everyone else out.** With `ulimit -n 64` and 60 of them, `send` got no answer.
  There's no alarm, only a note on standard error, and the message counted once they had left.
- **Setting the clock back two days puts off the warnings.** A dewar that was 10 hours from its minimum
  showed `low in 57h59m`, with no alarm for it.
- **An order can be saved and never printed.** That happened once in 74 kills. The line after the
  restart doesn't give its litres, though the status does.

These aren't named anywhere.
- A meter that stays connected and never reads its answers is no longer heard after 279 lines.
- A state.json that's missing, or is just `{}`, is taken for a new site with empty books, in silence.

### What else I tried
- `fill`: each refusal, the last litre of the tank and the bag, holds, a failed fill, a late `done`, and
  the advice to park or cancel on each side of `refill_at`.
- Eight laboratories and two pumps at once, through 74 kills and 2,191 orders. Each `ok` to a `fill` had
  its order printed, no number was repeated, and the books agreed with the confirmations.
- A sudden fall, a billion litres, the longest periods, odd names, CRLF, bad UTF-8, long and cut-off
  lines, and mistakes in site.json. 2,000 watched vessels reported, one at a time, in 2 s.
- A state.json that's cut short or is a link out of the folder (both refused), a link to the folder,
  site.json edited under a worker, closed and full outputs, `nohup`, and one worker piped into another.

## 2027-01-07, of 1955a82
Two more bugs: one in the order of turns, and a small one in the status. The code hasn't changed since
the review above, so its two are still open, and these are numbered on from them. All of this was seen
in the built program, at the example site. Waits of over a few seconds were made by shifting the times
in state.json.

### Bug 3: a vessel at or below its minimum loses its turn by reporting its level, or by asking again
In a new folder, send these. The bag's reading comes last only so that both magnets have to wait.

    tank 90
    level squid 10
    level nmr-600 40
    level squid 2
    bag 0

**Right:** squid goes first. It asked first, it was low first, and it's now nearly dry, at 18 L under its
minimum, while nmr-600 has only just reached its own. Without `level squid 2` it does go first, and
both magnets get helium: 50 L and 25 L. Worse news of a magnet shouldn't send it back in the queue.

**Seen:** `ORDER 1: pump 75 L into nmr-600`. After `done 1 75` the tank is empty, nmr-600 has 300 hours
in hand, and squid is left at 2 L with `ALARM: squid is at or below its minimum, but the tank has too
little`. The two also change places if they're waiting for a busy pump or a paused bag. Of two such
vessels, the one that was heard from last goes last, so a working meter counts against its magnet.

A `request` does the same, though NOTES.md says that "asking again keeps a request's place". After
`tank 900`, `request dewar-1 5`, `request dewar-2 10`, `request dewar-1 5` and `bag 0`, dewar-2 gets
`ORDER 1`. Without the repeat, dewar-1 does.

### Bug 4 (small): with no worker running, the status says that a warm hose is cold
Send `tank 900`, `bag 0`, `request dewar-2 40`, `fill dewar-2` and `done 1 60`. Stop the worker, wait for
longer than `stays_cold`, and run `status`.

**Right:** it doesn't call the hose cold. The ages of the readings and the forecasts go by the clock even
with no worker, and someone who reads this line expects a fill with no cooling loss.

**Seen,** ten days later: `pump: run 1 is open, and the hose is cold`, with nothing to say that the worker
has stopped. No order goes wrong, since the next worker ends the run.

### For the owner to decide
README.md or NOTES.md gives the rule behind each of these. I tried them, and they could hurt.
- **A typo in site.json unparks a warm magnet.** Park squid, start the worker once with its name spelled
  `sqiud`, mend that and restart. Neither `check` nor the worker says that anything was forgotten, and
  `level squid 0` then gives `ORDER 1: pump 60 L into squid`.
- **A magnet whose fills fail keeps the pump from the next one.** With squid at 10 and nmr-600 at 30, each
  `failed FILL 0` and `ready` ordered squid again, four times running, at 7 L of cooling each. `cancel` is
  refused, and `park` would end squid's alarms.
- **A pause holds back a magnet whose gas would fit.** After `tank 900`, `bag 36000`, `bag 24001` and
  `level squid 1`, there's an alarm and no order. Its 9,750 L of gas would leave the bag under `pause_at`.
- **A `done` that's delayed, but by less than `longest_fill`, makes a warm hose count as cold.** Send
  `tank 401`, `bag 0`, `request dewar-3 45`, `fill dewar-3` and `request dewar-1 20`. With the worker down
  for 54 minutes, `bag 6000` and `done 1 5` then order dewar-1's 80 L with no cooling. If the first fill
  took a few minutes, that draws 7 L of the reserve.
- **A fall during a vessel's own fill is ignored, if it stays above where the fill began.** With nmr-600 at
  60 and its 60 L ordered, levels of 118 and 61 and `done 1 60` leave `120 L, low in 319h59m`, and no alarm.
- **After a sudden fall, a 1 L top-up can stop the pump for everyone.** nmr-600 falls from 100 to 30 in an
  hour and is filled. `level nmr-600 119` orders 1 L, and `done 2 0`, for a full vessel, counts as failed.
- **A magnet with a dead meter gets one fill, and no second.** From a last level of 61 it gets 59 L. Ten days
  on it's at its minimum, with alarms, and `fill nmr-600` is refused with `that vessel is full`.
- **A magnet that nobody unparked runs dry in silence.** `level squid 55` and `level squid 5` are both
  answered `ok`, with no alarm.

These aren't named anywhere.
- **An empty tank has no alarm** until a vessel is due. Nor does `tank 100` during a routine fill, though
  that's 200 L into the reserve, and a full bag does have an alarm that says to stop.
- **An old level just after `done` orders a second fill into a full vessel, at once.** So does a repeated
  `request`. `done 1 60` and `level nmr-600 60`, as from a meter that lags, give `ORDER 2` for another 60 L.
- `check` passes three folders in which `run` then can't listen, and says so: one named `@lab`, one with a
  path of 121 bytes, and one with a plain file called socket. If the socket is deleted under a worker,
  nobody can call it, and it doesn't notice.

### What else I tried
- Upgrades from four earlier versions, each in the middle of a run. The queue, the order and the books
  carried over. So they did when capacities, a group and the flash were edited during a fill.
- Standard input that's closed, a folder, idle, non-blocking or endless, floods of good and bad lines on
  it and on the socket, and a caller that half-closes. Other callers were still answered at once.
- 60,000 connections, half of which left without their answers. Memory and open files didn't grow.
- 10,000 watched magnets reported through 200 callers in 2 s, and then all turned urgent at once. Each
  `done` took about 10 ms.
- Odd numbers, months and folder names, and a vessel that's in site.json twice (refused).
