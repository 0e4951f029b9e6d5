// A vessel that's waiting for a fill: how fast it's falling, and how soon it needs its turn. A
// watched vessel keeps its last request between fills, for the sake of the forecast.
import json { Json }
import ./site { Litres, Name, Runs, Vessel }

// Levels are whole litres, so two that are closer together than this say little about the rate.
const shortest_trend = 1h

// A stretch is no longer than it has to be to give a rate, so that a sudden fall shows soon.
const shortest_stretch = 1h

const ms_per_hour = 3_600_000

pub data Reading { litres: Litres, at: Moment }

// An average over a long wait would hide a sudden fall, so the fall is also measured in stretches,
// one after another. `litres` is the level where this one began, plus all that was delivered since.
pub data Stretch { litres: Size, began_at: Moment }

pub data Request {
  name: Name,
  vessel: Vessel,
  asked_at: Moment,
  latest: Reading,
  trend_from: Reading,  // Where the average begins, plus any fills since.
  measured_ml_per_hour: Size = 0,
  stretch: Stretch? = none,       // The open one. If it's none, that begins at `latest`.
  stretch_ml_per_hour: Size = 0,  // The fall in the last one that finished.
  // Its last fill was `done` far short, and nobody has asked since.
  is_held_unless_urgent: Bool = false,
  is_automatic: Bool = false,  // The worker made it, and no person has asked since.
  is_withdrawal_barred: Bool = false,  // Its last fill ended far short, by `done` or `failed`.
  ignored_level_at: Moment? = none,  // A watched vessel's last level, if the forecast ignored it.
  low_since: Moment? = none,  // When it got to its minimum, if `latest` found it still there.
}

pub Request is Json {
  is_held_unless_urgent as "got_short_fill"
  is_withdrawal_barred as "is_underfilled"
}

// A request is due from `overdue` on, and is then worth a run of its own.
pub table Stage | words: Str {
  waiting       | "waiting"
  overdue       | "overdue"
  urgent        | "urgent"
  low           | "at or below its minimum"
}

// These are in the order of their turns.
type Rank = low_magnet | urgent_magnet | low_routine | urgent_routine | not_urgent

// The forecast, stated apart from the code: whether a vessel that held `litres` at its last report
// is down to its minimum `micros` after `now`, by its usual rate or either measured one.
pub spec fn Request.runs_low(self, litres: Int, now: Moment, micros: Int) -> Bool {
  elapsed = now.micros() + micros - @latest.at.micros()
  spare = (litres - @vessel.minimum) * 1000 * 1h.micros()
  spare <= 0
    or @vessel.boil_off_ml_per_hour * elapsed >= spare
    or @measured_ml_per_hour * elapsed >= spare
    or @stretch_ml_per_hour * elapsed >= spare
}

pub spec fn Request.is_in_danger(self, litres: Int, runs: Runs, now: Moment) -> Bool {
  @runs_low(litres, now, runs.urgent_within.duration().micros())
}

// Whether the forecast, by any of its rates, has the vessel at `litres` or less by now.
pub spec fn Request.is_down_to(self, litres: Int, now: Moment) -> Bool {
  elapsed = now.micros() - @latest.at.micros()
  above = (@latest.litres - litres) * 1000 * 1h.micros()
  above <= 0
    or @vessel.boil_off_ml_per_hour * elapsed >= above
    or @measured_ml_per_hour * elapsed >= above
    or @stretch_ml_per_hour * elapsed >= above
}

pub spec fn Request.is_after_report(self, was: Request, litres: Int, now: Moment) -> Bool {
  is_young = was.latest.at - was.trend_from.at < 1h
  is_new_trend = now < was.trend_from.at
    or litres > (if is_young { was.trend_from.litres } else { was.latest.litres })
  elapsed = now - @trend_from.at
  fall = max(@trend_from.litres - litres - 1, 0)
  (@name, @vessel, @asked_at) == (was.name, was.vessel, was.asked_at)
    and @is_held_unless_urgent == was.is_held_unless_urgent
    and @is_automatic == was.is_automatic
    and @is_withdrawal_barred == was.is_withdrawal_barred
    and @ignored_level_at is none
    and @low_since == (if litres <= @vessel.minimum { was.got_low_at(now) } else { none })
    and @latest.litres == litres
    and @latest.at == now
    and @trend_from == (if is_new_trend { @latest } else { was.trend_from })
    and @measured_ml_per_hour
      == if elapsed >= 1h { fall * 1000 * 1h.ms() / elapsed.ms() } else { was.measured_ml_per_hour }
    and @is_after_stretch_report(was, litres, now)
}

// A level that the forecast ignores still shows that a watched vessel's meter works.
pub spec fn Request.is_after_ignored_level(self, was: Request, now: Moment) -> Bool {
  self == if was.vessel.watch is none { was } else { Request { ..was, ignored_level_at: now } }
}

spec fn Request.stretch_start(self) -> (Int, Moment) {
  if @stretch is some(open) { (open.litres, open.began_at) } else { (@latest.litres, @latest.at) }
}

// A stretch ends at the first report an hour or more after it began, and the next begins there.
spec fn Request.is_after_stretch_report(self, was: Request, litres: Int, now: Moment) -> Bool {
  (from, began_at) = was.stretch_start()
  elapsed = now - began_at
  if elapsed >= 1h {
    @stretch_start() == (litres, now)
      and @stretch_ml_per_hour == max(from - litres - 1, 0) * 1000 * 1h.ms() / elapsed.ms()
  } else {
    @stretch_start() == (if now < began_at { (litres, now) } else { (from, began_at) })
      and @stretch_ml_per_hour == was.stretch_ml_per_hour
  }
}

pub spec fn Request.is_after_fill(self, was: Request, litres: Int, at_least: Int) -> Bool {
  fall = was.trend_from.litres - was.latest.litres
  peak = min(was.latest.litres + litres, was.vessel.capacity) + fall
  goes_on = was.latest.at - was.trend_from.at < 1h and @latest.litres <= peak <= 1_000_000_000
  keeps_fall = @trend_from.at == was.trend_from.at and @trend_from.litres == peak
  (from, began_at) = was.stretch_start()
  low_since = if @latest.litres <= @vessel.minimum { was.low_since } else { none }
  self == Request { ..was, latest: @latest, trend_from: @trend_from, stretch: @stretch, low_since }
    and @stretch_start() == (from + litres, began_at)
    and (if goes_on { keeps_fall } else { @trend_from == @latest })
    and @latest.litres == min(max(was.latest.litres + litres, at_least), was.vessel.capacity)
    and @latest.at == was.latest.at
}

// The same level and rates, at the start of a new wait.
pub spec fn Request.asked_again(self, now: Moment, is_automatic: Bool) -> Request {
  Request {
    ..self,
    asked_at: now,
    is_automatic,
    is_held_unless_urgent: false,
    is_withdrawal_barred: false,
  }
}

// Only what site.json says of the vessel differs, and what's forgotten with a watch.
pub spec fn Request.resumes(self, was: Request) -> Bool {
  same = Request { ..was, vessel: @vessel }
  if self == was or @vessel.watch is not none { return self == same }
  self == Request { ..same, is_automatic: false, ignored_level_at: none }
}

pub spec fn Request.belongs_in_queue(self, runs: Runs, now: Moment) -> Bool {
  @vessel.watch is some(watch) and (@latest.litres <= watch.refill_at or @is_urgent(runs, now))
}

pub spec fn Request.is_needless(self, runs: Runs, now: Moment) -> Bool {
  @vessel.watch is some(watch)
    and @latest.litres - watch.refill_at >= 2
    and not (@is_urgent(runs, now) or @is_withdrawal_barred)
    and @is_automatic
}

pub spec fn Request.is_heard(self, now: Moment) -> Bool {
  heard_at = @ignored_level_at else @latest.at
  @vessel.watch is some(watch)
    and heard_at <= now
    and now - heard_at <= watch.reading_lasts.duration()
}

pub fn Request.new(name: Name, vessel: Vessel, reading: Reading) -> Request {
  Request { name, vessel, asked_at: reading.at, latest: reading, trend_from: reading }
}

// Begins another wait for a watched vessel, with the level and rates that it has.
pub fn Request.renewed(take self, now: Moment, is_automatic: Bool) -> Request {
  Request {
    ..self,
    asked_at: now,
    is_automatic,
    is_held_unless_urgent: false,
    is_withdrawal_barred: false,
  }
}

// A person has asked for the fill, which ends any hold and makes the request theirs.
pub fn Request.take_over(edit self) { (@is_held_unless_urgent, @is_automatic) = (false, false) }

// Describes the vessel as site.json now does. Without a watch, a request is like any person's.
pub fn Request.adopt(edit self, vessel: Vessel) {
  @vessel = vessel
  if vessel.watch is none { (@is_automatic, @ignored_level_at) = (false, none) }
}

// A fill or a flicker mustn't end a trend before it has given a rate, or frequent ones would keep
// the rate from ever being measured.
fn Request.has_measured_trend(self) -> Bool { @latest.at - @trend_from.at >= shortest_trend }

pub fn Request.report(edit self, reading: Reading) {
  claim @is_after_report(old self, reading.litres, reading.at)

  @low_since = if reading.litres <= @vessel.minimum { @got_low_at(reading.at) } else { none }
  @measure_stretch(reading)
  highest = if @has_measured_trend() { @latest.litres } else { @trend_from.litres }
  if reading.litres > highest or reading.at < @trend_from.at { @trend_from = reading }
  @latest = reading
  @ignored_level_at = none

  elapsed = reading.at - @trend_from.at
  if elapsed >= shortest_trend {
    @measured_ml_per_hour = rate_of_fall(@trend_from.litres, reading.litres, elapsed)
  }
}

// Returns millilitres an hour. One litre of the fall may be only rounding.
fn rate_of_fall(from: Size, to: Litres, elapsed: Duration) -> Size {
  require elapsed >= min(shortest_trend, shortest_stretch)

  Int(i128(max(from - to - 1, 0)) * 1000 * ms_per_hour / elapsed.ms())
}

fn Request.open_stretch(self) -> Stretch {
  @stretch else Stretch { litres: @latest.litres, began_at: @latest.at }
}

// If the clock was set back to before the open stretch began, that one is dropped.
fn Request.measure_stretch(edit self, reading: Reading) {
  open = @open_stretch()
  elapsed = reading.at - open.began_at
  if elapsed >= shortest_stretch {
    @stretch_ml_per_hour = rate_of_fall(open.litres, reading.litres, elapsed)
  }

  goes_on = 0s <= elapsed < shortest_stretch
  @stretch = if goes_on { open } else { Stretch { litres: reading.litres, began_at: reading.at } }
}

// A level that's read during a fill may already hold some of it, and the whole fill is added later.
// So it only counts if it's bad news: below the forecast by more than rounding could explain.
pub fn Request.report_during_fill(edit self, reading: Reading) {
  claim if (old self).is_down_to(reading.litres + 1, reading.at) {
    @is_after_ignored_level(old self, reading.at)
  } else {
    @is_after_report(old self, reading.litres, reading.at)
  }

  // Both sides are in millilitres times microseconds.
  fall = i128(@latest.litres - reading.litres - 1) * 1000 * 1h.micros()
  expected_fall = i128(@ml_per_hour()) * (reading.at.micros() - @latest.at.micros())
  if fall > max(expected_fall, 0) {
    @report(reading)
  } else if @vessel.watch is not none {
    @ignored_level_at = reading.at
  }
}

// Whether the vessel is watched, and its meter or its owner has been heard from lately.
pub fn Request.has_recent_level(self, now: Moment) -> Bool {
  claim result == @is_heard(now)

  watch = @vessel.watch else return false
  not site.is_stale(@ignored_level_at else @latest.at, watch.reading_lasts, now)
}

// Adds a fill, and raises the level to `at_least` if that leaves it lower. The reading keeps its
// time, so that what has boiled off since then still counts.
pub fn Request.top_up(edit self, litres: Litres, at_least: Litres = 0) {
  // Litres beyond the vessel's room count too, since they show that it had fallen further.
  open = @open_stretch()
  @stretch = Stretch { ..open, litres: open.litres + litres }

  fall = @trend_from.litres - @latest.litres
  filled = min(@latest.litres + litres, @vessel.capacity)
  @latest.litres = min(max(filled, at_least), @vessel.capacity)
  if @latest.litres > @vessel.minimum { @low_since = none }

  // A trend that hasn't given a rate yet goes on, from a `peak` that keeps its fall so far. But a
  // level that stands can be above that, and is then a rise, which begins a new trend as it does in
  // `report`. So does a peak that's too large to keep as a reading.
  if not @has_measured_trend()
      and Litres.of(filled + fall) is some(peak)
      and peak >= @latest.litres {
    @trend_from.litres = peak
  } else {
    @trend_from = @latest
  }
}

// Goes by the last report and not by a forecast, so that a fill of this size can't overflow.
pub fn Request.room(self) -> Litres { max(@vessel.capacity - @latest.litres, 0) }

fn Request.ml_per_hour(self) -> Size {
  max(@vessel.boil_off_ml_per_hour, max(@measured_ml_per_hour, @stretch_ml_per_hour))
}

// Returns when the vessel is expected to reach its minimum, or none if it isn't falling.
pub fn Request.low_at(self) -> Moment? {
  spare = @latest.litres - @vessel.minimum
  if spare <= 0 { return @latest.at }
  rate = @ml_per_hour()
  if rate == 0 { return none }
  @latest.at + Duration.from_ms(spare * 1000 * ms_per_hour / rate)
}

// Returns when the vessel got to its minimum, by report or by forecast, or none if it isn't there.
fn Request.got_low_at(self, now: Moment) -> Moment? {
  if @latest.litres <= @vessel.minimum { return @low_since else @latest.at }
  if @low_at() is some(low_at) and low_at <= now { low_at } else { none }
}

pub fn Request.is_urgent(self, runs: Runs, now: Moment) -> Bool {
  // Whatever the clock says, a vessel that was reported at its minimum is urgent.
  claim if @latest.litres <= @vessel.minimum { result }

  // It's never later than the forecast, and until the clock's last moment, at most 1 ms earlier.
  claim if @is_in_danger(@latest.litres, runs, now) { result }
  spec notice = runs.urgent_within.duration().micros()
  claim if result and now.micros() + notice < 1 << 59 {
    @runs_low(@latest.litres, now, notice + 1000)
  }

  // The time at which it's low is rounded down, by less than 1 ms.
  prove if @low_at() is some(low_at) and low_at.micros() < 1 << 59 {
    @runs_low(@latest.litres, low_at, 1000)
  }

  @is_low(now + runs.urgent_within.duration())
}

fn Request.is_low(self, by: Moment) -> Bool {
  claim if @runs_low(@latest.litres, by, 0) { result }

  @latest.litres <= @vessel.minimum or (@low_at() is some(low_at) and low_at <= by)
}

pub fn Request.is_urgent_magnet(self, runs: Runs, now: Moment) -> Bool {
  claim if @vessel.kind is :magnet and @is_in_danger(@latest.litres, runs, now) { result }
  claim if result { @vessel.kind is :magnet and @is_urgent(runs, now) }

  @vessel.kind is :magnet and @is_urgent(runs, now)
}

// Whether the vessel is watched, and so low or so urgent that it belongs in the queue.
pub fn Request.needs_refill(self, runs: Runs, now: Moment) -> Bool {
  claim result == @belongs_in_queue(runs, now)
  claim if @vessel.watch is not none and @is_in_danger(@latest.litres, runs, now) { result }

  watch = @vessel.watch else return false
  @latest.litres <= watch.refill_at or @is_urgent(runs, now)
}

// The extra litre keeps a meter that flickers at `refill_at` from moving its vessel in and out.
pub fn Request.may_be_withdrawn(self, runs: Runs, now: Moment) -> Bool {
  claim result == @is_needless(runs, now)
  claim if result { not @is_in_danger(@latest.litres, runs, now) }

  watch = @vessel.watch else return false
  @is_automatic
    and not @is_withdrawal_barred
    and @latest.litres > watch.refill_at + 1
    and not @is_urgent(runs, now)
}

// A vessel that got a short fill may really be full, so only urgency is worth another try.
pub fn Request.is_on_hold(self, runs: Runs, now: Moment) -> Bool {
  claim if result {
    @is_held_unless_urgent and not @is_in_danger(@latest.litres, runs, now)
  }

  claim if @is_held_unless_urgent { result != @is_urgent(runs, now) }

  @is_held_unless_urgent and not @is_urgent(runs, now)
}

// Returns when the vessel turns urgent or has waited for as long as it should, whichever is first.
pub fn Request.due_at(self, runs: Runs) -> Moment {
  overdue_at = @asked_at + runs.longest_wait.duration()
  low_at = @low_at() else return overdue_at
  min(overdue_at, low_at - runs.urgent_within.duration())
}

pub fn Request.is_due(self, runs: Runs, now: Moment) -> Bool {
  claim result == (@is_urgent(runs, now) or @asked_at + runs.longest_wait.duration() <= now)

  @is_urgent(runs, now) or @due_at(runs) <= now
}

pub fn Request.stage(self, runs: Runs, now: Moment) -> Stage {
  claim if @runs_low(@latest.litres, now, 0) { result is :low }
  claim (result is :waiting) == not @is_due(runs, now)

  if @is_low(now) { return :low }
  if @is_urgent(runs, now) { return :urgent }
  if @is_due(runs, now) { :overdue } else { :waiting }
}

// The lowest goes first.
pub fn Request.priority(self, runs: Runs, now: Moment) -> (Int, Moment) {
  (rank, time) = @ranking(runs, now)
  (Int(rank), time)
}

// Within a rank, a vessel goes by when it got low, by when it will if it's only urgent, or else by
// when it's due.
fn Request.ranking(self, runs: Runs, now: Moment) -> (Rank, Moment) {
  if not @is_urgent(runs, now) { return (:not_urgent, @due_at(runs)) }
  is_magnet = @vessel.kind is :magnet
  if @got_low_at(now) is some(since) {
    return (if is_magnet { :low_magnet } else { :low_routine }, since)
  }

  low_at = @low_at() else panic("a vessel that isn't falling is urgent only if it's low")
  (if is_magnet { :urgent_magnet } else { :urgent_routine }, low_at)
}

// Reporting a level at or below the minimum never sets a vessel back, and if it was already there,
// by report or by forecast, its turn is just what it was.
pub proof fn a_low_report_costs_no_turn(was: Request, after: Request, runs: Runs, now: Moment) {
  require after.is_after_report(was, after.latest.litres, now)
  require after.latest.litres <= after.vessel.minimum
  claim after.priority(runs, now) <= was.priority(runs, now)
  claim if was.runs_low(was.latest.litres, now, 0) {
    after.priority(runs, now) == was.priority(runs, now)
  }

  prove if was.runs_low(was.latest.litres, now, 0) { was.is_low(now) }
}

// Returns the requests in the order of their turns. In a tie, the earlier in the list goes first.
pub fn in_order(waiting: [Request], runs: Runs, now: Moment) -> List<Request> {
  waiting.sorted_by(request => request.priority(runs, now))
}
