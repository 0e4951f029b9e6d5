// A vessel's wait for a fill: who asked for it, and how soon it needs its turn.
import ./forecasts { Forecast }
import ./saved_requests { SavedRequest }
import ./site { Name, Runs, Vessel }

pub data Request {
  forecast: Forecast,
  asked_at: Moment,
  is_automatic: Bool = false,           // The worker made it, and no person has asked since.
  is_held_unless_urgent: Bool = false,  // Its last fill was `done` far short, and nobody has asked.
  is_withdrawal_barred: Bool = false,   // Its last fill ended far short, by `done` or `failed`.
}

pub Request is StandIn {
  is_lossless = true
  fn stand_in(self) -> SavedRequest { saved_requests.of_request(self) }
  fn from_stand_in(take saved: SavedRequest) -> Request? { saved.request() }
}

// A request is due from `overdue` on, and is then worth a run of its own.
pub table Stage | words: Str {
  waiting       | "waiting"
  overdue       | "overdue"
  urgent        | "urgent"
  low           | "at or below its minimum"
}

// These are in the order of their turns.
type Rank = low_magnet | urgent_magnet | low_routine | urgent_routine | not_urgent

pub spec fn Request.is_same_wait(self, was: Request) -> Bool {
  self == Request { ..was, forecast: @forecast }
}

pub spec fn Request.is_after_report(self, was: Request, litres: Int, now: Moment) -> Bool {
  @is_same_wait(was) and @forecast.is_after_report(was.forecast, litres, now)
}

// Only what site.json says of the vessel differs, and what's forgotten with a watch.
pub spec fn Request.resumes(self, was: Request) -> Bool {
  if self == was or @forecast.vessel.watch is not none {
    return @is_same_wait(was) and @forecast.resumes(was.forecast)
  }

  @is_same_wait(Request { ..was, is_automatic: false })
    and @forecast.resumes(Forecast { ..was.forecast, ignored_level_at: none })
}

pub spec fn Request.is_needless(self, runs: Runs, now: Moment) -> Bool {
  @forecast.vessel.watch is some(watch)
    and @forecast.latest.litres - watch.refill_at >= 2
    and not (@forecast.is_urgent(runs, now) or @is_withdrawal_barred)
    and @is_automatic
}

pub fn Request.name(self) -> read Name { @forecast.name }

pub fn Request.vessel(self) -> read Vessel { @forecast.vessel }

// A person has asked for the fill, which ends any hold and makes the request theirs.
pub fn Request.take_over(edit self) { (@is_held_unless_urgent, @is_automatic) = (false, false) }

// Describes the vessel as site.json now does. Without a watch, a request is like any person's.
pub fn Request.adopt(edit self, vessel: Vessel) {
  @forecast.adopt(vessel)
  if vessel.watch is none { @is_automatic = false }
}

// The extra litre keeps a meter that flickers at `refill_at` from moving its vessel in and out.
pub fn Request.may_be_withdrawn(self, runs: Runs, now: Moment) -> Bool {
  claim result == @is_needless(runs, now)
  claim if result {
    not @forecast.is_in_danger(@forecast.latest.litres, runs, now)
  }

  watch = @forecast.vessel.watch else return false
  @is_automatic
    and not @is_withdrawal_barred
    and @forecast.latest.litres > watch.refill_at + 1
    and not @forecast.is_urgent(runs, now)
}

// A vessel that got a short fill may really be full, so only urgency is worth another try.
pub fn Request.is_on_hold(self, runs: Runs, now: Moment) -> Bool {
  claim if result {
    @is_held_unless_urgent and not @forecast.is_in_danger(@forecast.latest.litres, runs, now)
  }

  claim if @is_held_unless_urgent { result != @forecast.is_urgent(runs, now) }

  @is_held_unless_urgent and not @forecast.is_urgent(runs, now)
}

// Returns when the vessel turns urgent or has waited for as long as it should, whichever is first.
pub fn Request.due_at(self, runs: Runs) -> Moment {
  overdue_at = @asked_at + runs.longest_wait.duration()
  low_at = @forecast.low_at() else return overdue_at
  min(overdue_at, low_at - runs.urgent_within.duration())
}

pub fn Request.is_due(self, runs: Runs, now: Moment) -> Bool {
  claim result
    == (@forecast.is_urgent(runs, now) or @asked_at + runs.longest_wait.duration() <= now)

  @forecast.is_urgent(runs, now) or @due_at(runs) <= now
}

pub fn Request.stage(self, runs: Runs, now: Moment) -> Stage {
  claim if @forecast.runs_low(@forecast.latest.litres, now, 0) { result is :low }
  claim (result is :waiting) == not @is_due(runs, now)

  if @forecast.is_low(now) { return :low }
  if @forecast.is_urgent(runs, now) { return :urgent }
  if @is_due(runs, now) { :overdue } else { :waiting }
}

// The lowest goes first.
pub fn Request.priority(self, runs: Runs, now: Moment) -> (Int, Moment) {
  (rank, time) = @ranking(runs, now)
  (Int(rank), time)
}

// Within a rank, a vessel goes by when it got low, by when it will if it's only urgent, or else by
// when it's due.
fn Request.ranking(self, runs: Runs, now: Moment) -> (Rank, Moment) {
  if not @forecast.is_urgent(runs, now) { return (:not_urgent, @due_at(runs)) }
  is_magnet = @forecast.vessel.kind is :magnet
  if @forecast.got_low_at(now) is some(since) {
    return (if is_magnet { :low_magnet } else { :low_routine }, since)
  }

  low_at = @forecast.low_at() else panic("a vessel that isn't falling is urgent only if it's low")
  (if is_magnet { :urgent_magnet } else { :urgent_routine }, low_at)
}

// Reporting a level at or below the minimum never sets a vessel back, and if it was already there,
// by report or by forecast, its turn is just what it was.
pub proof fn a_low_report_costs_no_turn(was: Request, after: Request, runs: Runs, now: Moment) {
  require after.is_after_report(was, after.forecast.latest.litres, now)
  require after.forecast.latest.litres <= after.forecast.vessel.minimum
  claim after.priority(runs, now) <= was.priority(runs, now)
  claim if was.forecast.runs_low(was.forecast.latest.litres, now, 0) {
    after.priority(runs, now) == was.priority(runs, now)
  }

  prove if was.forecast.runs_low(was.forecast.latest.litres, now, 0) { was.forecast.is_low(now) }
}

// Returns the requests in the order of their turns. In a tie, the earlier in the list goes first.
pub fn in_order(waiting: [Request], runs: Runs, now: Moment) -> List<Request> {
  waiting.sorted_by(request => request.priority(runs, now))
}
