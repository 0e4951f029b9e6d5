// What's known of a vessel's level: how fast it's falling, and when it will be low.
import ./saved_requests { SavedRequest }
import ./site { Litres, Name, Runs, Vessel }

// Levels are whole litres, so two that are closer together than this say little about the rate.
const shortest_trend = 1h

// A stretch is no longer than it has to be to give a rate, so that a sudden fall shows soon.
const shortest_stretch = 1h

const ms_per_hour = 3_600_000

pub data Reading { litres: Litres, at: Moment }

// An average over a long wait would hide a sudden fall, so the fall is also measured in stretches,
// one after another. `litres` is the level where this one began, plus all that was delivered since.
pub data Stretch { litres: Size, began_at: Moment }

pub data Forecast {
  name: Name,
  vessel: Vessel,
  latest: Reading,
  trend_from: Reading,  // Where the average begins, plus any fills since.
  measured_ml_per_hour: Size = 0,
  stretch: Stretch? = none,  // The open one. If it's none, that begins at `latest`.
  stretch_ml_per_hour: Size = 0,  // The fall in the last one that finished.
  ignored_level_at: Moment? = none,  // A watched vessel's last level, if the forecast ignored it.
  low_since: Moment? = none,  // When it got to its minimum, if `latest` found it still there.
}

pub Forecast is StandIn {
  is_lossless = true
  fn stand_in(self) -> SavedRequest { saved_requests.of_forecast(self) }
  fn from_stand_in(take saved: SavedRequest) -> Forecast? { saved.forecast() }
}

// The forecast, stated apart from the code: whether a vessel that held `litres` at its last report
// is down to its minimum `micros` after `now`, by its usual rate or either measured one.
pub spec fn Forecast.runs_low(self, litres: Int, now: Moment, micros: Int) -> Bool {
  elapsed = now.micros() + micros - @latest.at.micros()
  spare = (litres - @vessel.minimum) * 1000 * 1h.micros()
  spare <= 0
    or @vessel.boil_off_ml_per_hour * elapsed >= spare
    or @measured_ml_per_hour * elapsed >= spare
    or @stretch_ml_per_hour * elapsed >= spare
}

pub spec fn Forecast.is_in_danger(self, litres: Int, runs: Runs, now: Moment) -> Bool {
  @runs_low(litres, now, runs.urgent_within.duration().micros())
}

// Whether the forecast, by any of its rates, has the vessel at `litres` or less by now.
pub spec fn Forecast.is_down_to(self, litres: Int, now: Moment) -> Bool {
  elapsed = now.micros() - @latest.at.micros()
  above = (@latest.litres - litres) * 1000 * 1h.micros()
  above <= 0
    or @vessel.boil_off_ml_per_hour * elapsed >= above
    or @measured_ml_per_hour * elapsed >= above
    or @stretch_ml_per_hour * elapsed >= above
}

pub spec fn Forecast.is_after_report(self, was: Forecast, litres: Int, now: Moment) -> Bool {
  is_young = was.latest.at - was.trend_from.at < 1h
  is_new_trend = now < was.trend_from.at
    or litres > (if is_young { was.trend_from.litres } else { was.latest.litres })
  elapsed = now - @trend_from.at
  fall = max(@trend_from.litres - litres - 1, 0)
  (@name, @vessel) == (was.name, was.vessel)
    and @ignored_level_at is none
    and @low_since == (if litres <= @vessel.minimum { was.got_low_at(now) } else { none })
    and @latest.litres == litres
    and @latest.at == now
    and @trend_from == (if is_new_trend { @latest } else { was.trend_from })
    and @measured_ml_per_hour
      == if elapsed >= 1h { fall * 1000 * 1h.ms() / elapsed.ms() } else { was.measured_ml_per_hour }
    and @is_after_stretch_report(was, litres, now)
}

// A level that the forecast ignores still shows that a watched vessel's meter works.
pub spec fn Forecast.is_after_ignored_level(self, was: Forecast, now: Moment) -> Bool {
  self == if was.vessel.watch is none { was } else { Forecast { ..was, ignored_level_at: now } }
}

spec fn Forecast.stretch_start(self) -> (Int, Moment) {
  if @stretch is some(open) { (open.litres, open.began_at) } else { (@latest.litres, @latest.at) }
}

// A stretch ends at the first report an hour or more after it began, and the next begins there.
spec fn Forecast.is_after_stretch_report(self, was: Forecast, litres: Int, now: Moment) -> Bool {
  (from, began_at) = was.stretch_start()
  elapsed = now - began_at
  if elapsed >= 1h {
    @stretch_start() == (litres, now)
      and @stretch_ml_per_hour == max(from - litres - 1, 0) * 1000 * 1h.ms() / elapsed.ms()
  } else {
    @stretch_start() == (if now < began_at { (litres, now) } else { (from, began_at) })
      and @stretch_ml_per_hour == was.stretch_ml_per_hour
  }
}

pub spec fn Forecast.is_after_fill(self, was: Forecast, litres: Int, at_least: Int) -> Bool {
  fall = was.trend_from.litres - was.latest.litres
  peak = min(was.latest.litres + litres, was.vessel.capacity) + fall
  goes_on = was.latest.at - was.trend_from.at < 1h and @latest.litres <= peak <= 1_000_000_000
  keeps_fall = @trend_from.at == was.trend_from.at and @trend_from.litres == peak
  (from, began_at) = was.stretch_start()
  low_since = if @latest.litres <= @vessel.minimum { was.low_since } else { none }
  self == Forecast { ..was, latest: @latest, trend_from: @trend_from, stretch: @stretch, low_since }
    and @stretch_start() == (from + litres, began_at)
    and (if goes_on { keeps_fall } else { @trend_from == @latest })
    and @latest.litres == min(max(was.latest.litres + litres, at_least), was.vessel.capacity)
    and @latest.at == was.latest.at
}

// Only what site.json says of the vessel differs.
pub spec fn Forecast.resumes(self, was: Forecast) -> Bool {
  self == Forecast { ..was, vessel: @vessel }
}

pub spec fn Forecast.belongs_in_queue(self, runs: Runs, now: Moment) -> Bool {
  @vessel.watch is some(watch) and (@latest.litres <= watch.refill_at or @is_urgent(runs, now))
}

pub spec fn Forecast.is_heard(self, now: Moment) -> Bool {
  heard_at = @ignored_level_at else @latest.at
  @vessel.watch is some(watch)
    and heard_at <= now
    and now - heard_at <= watch.reading_lasts.duration()
}

pub fn Forecast.new(name: Name, vessel: Vessel, reading: Reading) -> Forecast {
  Forecast { name, vessel, latest: reading, trend_from: reading }
}

// Describes the vessel as site.json now does.
pub fn Forecast.adopt(edit self, vessel: Vessel) {
  @vessel = vessel
  if vessel.watch is none { @ignored_level_at = none }
}

// A fill or a flicker mustn't end a trend before it has given a rate, or frequent ones would keep
// the rate from ever being measured.
fn Forecast.has_measured_trend(self) -> Bool { @latest.at - @trend_from.at >= shortest_trend }

pub fn Forecast.report(edit self, reading: Reading) {
  claim @is_after_report(old self, reading.litres, reading.at)

  @low_since = if reading.litres <= @vessel.minimum { @got_low_at(reading.at) } else { none }
  @measure_stretch(reading)
  highest = if @has_measured_trend() { @latest.litres } else { @trend_from.litres }
  if reading.litres > highest or reading.at < @trend_from.at { @trend_from = reading }
  @latest = reading
  @ignored_level_at = none

  elapsed = reading.at - @trend_from.at
  if elapsed >= shortest_trend {
    @measured_ml_per_hour = rate_of_fall(@trend_from.litres, reading.litres, elapsed)
  }
}

// Returns millilitres an hour. One litre of the fall may be only rounding.
fn rate_of_fall(from: Size, to: Litres, elapsed: Duration) -> Size {
  require elapsed >= min(shortest_trend, shortest_stretch)

  Int(i128(max(from - to - 1, 0)) * 1000 * ms_per_hour / elapsed.ms())
}

fn Forecast.open_stretch(self) -> Stretch {
  @stretch else Stretch { litres: @latest.litres, began_at: @latest.at }
}

// If the clock was set back to before the open stretch began, that one is dropped.
fn Forecast.measure_stretch(edit self, reading: Reading) {
  open = @open_stretch()
  elapsed = reading.at - open.began_at
  if elapsed >= shortest_stretch {
    @stretch_ml_per_hour = rate_of_fall(open.litres, reading.litres, elapsed)
  }

  goes_on = 0s <= elapsed < shortest_stretch
  @stretch = if goes_on { open } else { Stretch { litres: reading.litres, began_at: reading.at } }
}

// A level that's read during a fill may already hold some of it, and the whole fill is added later.
// So it only counts if it's bad news: below the forecast by more than rounding could explain.
pub fn Forecast.report_during_fill(edit self, reading: Reading) {
  claim if (old self).is_down_to(reading.litres + 1, reading.at) {
    @is_after_ignored_level(old self, reading.at)
  } else {
    @is_after_report(old self, reading.litres, reading.at)
  }

  // Both sides are in millilitres times microseconds.
  fall = i128(@latest.litres - reading.litres - 1) * 1000 * 1h.micros()
  expected_fall = i128(@ml_per_hour()) * (reading.at.micros() - @latest.at.micros())
  if fall > max(expected_fall, 0) {
    @report(reading)
  } else if @vessel.watch is not none {
    @ignored_level_at = reading.at
  }
}

// Whether the vessel is watched, and its meter or its owner has been heard from lately.
pub fn Forecast.has_recent_level(self, now: Moment) -> Bool {
  claim result == @is_heard(now)

  watch = @vessel.watch else return false
  not site.is_stale(@ignored_level_at else @latest.at, watch.reading_lasts, now)
}

// Adds a fill, and raises the level to `at_least` if that leaves it lower. The reading keeps its
// time, so that what has boiled off since then still counts.
pub fn Forecast.top_up(edit self, litres: Litres, at_least: Litres = 0) {
  // Litres beyond the vessel's room count too, since they show that it had fallen further.
  open = @open_stretch()
  @stretch = Stretch { ..open, litres: open.litres + litres }

  fall = @trend_from.litres - @latest.litres
  filled = min(@latest.litres + litres, @vessel.capacity)
  @latest.litres = min(max(filled, at_least), @vessel.capacity)
  if @latest.litres > @vessel.minimum { @low_since = none }

  // A trend that hasn't given a rate yet goes on, from a `peak` that keeps its fall so far. But a
  // level that stands can be above that, and is then a rise, which begins a new trend as it does in
  // `report`. So does a peak that's too large to keep as a reading.
  if not @has_measured_trend()
      and Litres.of(filled + fall) is some(peak)
      and peak >= @latest.litres {
    @trend_from.litres = peak
  } else {
    @trend_from = @latest
  }
}

// Goes by the last report and not by a forecast, so that a fill of this size can't overflow.
pub fn Forecast.room(self) -> Litres { max(@vessel.capacity - @latest.litres, 0) }

fn Forecast.ml_per_hour(self) -> Size {
  max(@vessel.boil_off_ml_per_hour, max(@measured_ml_per_hour, @stretch_ml_per_hour))
}

// Returns when the vessel is expected to reach its minimum, or none if it isn't falling.
pub fn Forecast.low_at(self) -> Moment? {
  spare = @latest.litres - @vessel.minimum
  if spare <= 0 { return @latest.at }
  rate = @ml_per_hour()
  if rate == 0 { return none }
  @latest.at + Duration.from_ms(spare * 1000 * ms_per_hour / rate)
}

// Returns when the vessel got to its minimum, by report or by forecast, or none if it isn't there.
pub fn Forecast.got_low_at(self, now: Moment) -> Moment? {
  if @latest.litres <= @vessel.minimum { return @low_since else @latest.at }
  if @low_at() is some(low_at) and low_at <= now { low_at } else { none }
}

pub fn Forecast.is_urgent(self, runs: Runs, now: Moment) -> Bool {
  // Whatever the clock says, a vessel that was reported at its minimum is urgent.
  claim if @latest.litres <= @vessel.minimum { result }

  // It's never later than the forecast, and until the clock's last moment, at most 1 ms earlier.
  claim if @is_in_danger(@latest.litres, runs, now) { result }
  spec notice = runs.urgent_within.duration().micros()
  claim if result and now.micros() + notice < 1 << 59 {
    @runs_low(@latest.litres, now, notice + 1000)
  }

  // The time at which it's low is rounded down, by less than 1 ms.
  prove if @low_at() is some(low_at) and low_at.micros() < 1 << 59 {
    @runs_low(@latest.litres, low_at, 1000)
  }

  @is_low(now + runs.urgent_within.duration())
}

pub fn Forecast.is_low(self, by: Moment) -> Bool {
  claim if @runs_low(@latest.litres, by, 0) { result }

  @latest.litres <= @vessel.minimum or (@low_at() is some(low_at) and low_at <= by)
}

pub fn Forecast.is_urgent_magnet(self, runs: Runs, now: Moment) -> Bool {
  claim if @vessel.kind is :magnet and @is_in_danger(@latest.litres, runs, now) { result }
  claim if result { @vessel.kind is :magnet and @is_urgent(runs, now) }

  @vessel.kind is :magnet and @is_urgent(runs, now)
}

// Whether the vessel is watched, and so low or so urgent that it belongs in the queue.
pub fn Forecast.needs_refill(self, runs: Runs, now: Moment) -> Bool {
  claim result == @belongs_in_queue(runs, now)
  claim if @vessel.watch is not none and @is_in_danger(@latest.litres, runs, now) { result }

  watch = @vessel.watch else return false
  @latest.litres <= watch.refill_at or @is_urgent(runs, now)
}
