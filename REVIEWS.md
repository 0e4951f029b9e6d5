# Reviews

## 2027-01-07, of ef8c8fc
Two bugs, both in the unproved code around the queue. I found none in `fill` or in the queue's rules.
All of this was seen in the built program, at the example site unless it says otherwise.

### Bug 1: a caller that hangs up without reading loses every line but its first, in silence
After `tank 900`, `bag 5000` and `level squid 50`, have a meter write three whole lines and leave:

    python3 -c 'import socket; s = socket.socket(socket.AF_UNIX); s.connect("lab/socket")
    s.sendall(b"tank 890\nbag 39000\nlevel squid 21\n"); s.close()'

**Right:** all three count, so the worker pauses, and squid joins the queue with an alarm. README.md
says that it takes messages from callers on the socket, and NOTES.md only rules out a line that's too
long or has no newline. A single line that's sent this way does count, and so do several if the caller
waits for its answers, so whoever sets up a meter has no reason to doubt it.

**Seen,** in 20 tries of 20: only `tank 890` counts, and nothing is printed on either output. The
status shows `bag: 5000 of 40000 L` and `watching squid: 50 L, low in 59h59m`. `request dewar-2 40` and
`fill dewar-2` then give `ORDER 1: pump 60 L into dewar-2`, which is 9,750 L of gas for a bag that was
reported to have room for 1,000. The lost lines were never answered `ok`, so rule 7 isn't broken.

### Bug 2: if the folder is replaced under a worker, it erases the next worker's saved fills
Set `stays_cold` to `3s`, only to shorten the wait, and do all but the last two steps within that time.
1. Start a worker on lab. Send `tank 900`, `bag 0`, `request dewar-2 40`, `fill dewar-2` and `done 1 60`.
2. `mv lab lab.old; cp -a lab.old lab`, as in restoring a backup. `send` now says that `no worker could
   be reached`, though the first is still running.
3. Start a worker on lab. Send `request dewar-1 50`, which gets `ORDER 2`, and `done 2 50`. Both are
   answered `ok`, and the report shows 2 fills and 110 L.
4. Wait for the first worker to print `run 1 ends`, and stop the second before it saves again.
5. Stop the first, start a worker, and send `request dewar-3 10` and `fill dewar-3`.

**Right:** the report keeps 2 fills and 110 L, and the next order is number 3 (rules 5, 6 and 7). The
second worker should be refused, as it is in a folder that wasn't replaced, or the first should stop.

**Seen:** both run, with no warning. After step 4 the report shows 1 fill and 60 L, and step 5 prints a
second `ORDER 2`. If the first worker still has a caller connected, both give an `ORDER 2` while they run.

### For the owner to decide
README.md or NOTES.md names each of these gaps. I tried them, and they could hurt.
- **One bad level during a fill orders a second fill into a full magnet.** With nmr-600 at 60 and its
  60 L ordered, send levels of 0, 90 and 120, and `done 1 60`. The 0 counts and the later ones don't,
  so `ORDER 2: pump 60 L into nmr-600` follows at once.
- **A `fill` that got no answer can start later, on an old bag reading.** While nobody read the
  worker's output, I sent `bag 0` and `fill dewar-2`, which gave up after 30 s. Once the output was read,
  the fill was ordered, though that reading was by then 30 s old and `reading_lasts` was `2s`.
- **A `fill` takes the bag's room from a dewar that's at its minimum.** After `tank 900`, `bag 30000`,
  `request dewar-1 10` and `request dewar-3 45`, `fill dewar-3` is accepted, and dewar-1 goes on waiting.
- **Anyone with a magnet in the queue can draw on the reserve at once.** After `tank 310`, `bag 0` and
  `request nmr-600 100`, `fill nmr-600` leaves 281 L, for a magnet that was ten days from its minimum.
  A magnet's `fill` was also accepted on a tank reading that was 83 days old.
- **Idle callers can keep everyone else out.** With `ulimit -n 64` and 60 of them, `send` got no answer.
  There's no alarm, only a note on standard error, and the message counted once they had left.
- **Setting the clock back two days puts off the warnings.** A dewar that was 10 hours from its minimum
  showed `low in 57h59m`, with no alarm for it.
- **An order can be saved and never printed.** That happened once in 74 kills. The line after the
  restart doesn't give its litres, though the status does.

These aren't named anywhere.
- A meter that stays connected and never reads its answers is no longer heard after 279 lines.
- A state.json that's missing, or is just `{}`, is taken for a new site with empty books, in silence.

### What else I tried
- `fill`: each refusal, the last litre of the tank and the bag, holds, a failed fill, a late `done`, and
  the advice to park or cancel on each side of `refill_at`.
- Eight laboratories and two pumps at once, through 74 kills and 2,191 orders. Each `ok` to a `fill` had
  its order printed, no number was repeated, and the books agreed with the confirmations.
- A sudden fall, a billion litres, the longest periods, odd names, CRLF, bad UTF-8, long and cut-off
  lines, and mistakes in site.json. 2,000 watched vessels reported, one at a time, in 2 s.
- A state.json that's cut short or is a link out of the folder (both refused), a link to the folder,
  site.json edited under a worker, closed and full outputs, `nohup`, and one worker piped into another.
