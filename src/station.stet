// The whole state of the filling station. Messages change it by `apply`, `request_watched` makes
// the worker's own requests, and `advance` orders each fill that isn't started by hand. None uses a
// port, so the worker passes in the time.
part station_rules

import json { Json }
import time
import ./forecasts { Forecast, Reading }
import ./messages { Message, Refusal }
import ./notices { Cause, Notice, Order }
import ./planner { Hose }
import ./requests { Request }
import ./site { Litres, Name, Site }
import ./supply { Supply }
import ./usage { Account, Ledger, Received, Use }
import ./watchlist { Watchlist }

// A level that lowered a vessel's figure during its fill may be false. So the figure from before
// the fill is kept, with the last level that was sent.
pub data Dip { level_before: Litres, last_level: Litres }

pub data Fill {
  number: Size,
  request: Request,
  litres: Litres,
  cooling: Litres,
  ordered_at: Moment,
  dip: Dip? = none,
}

// Fills that follow each other closely enough to share one cooling of the hose.
pub data Run { number: Size, cooling_loss: Litres, groups: List<Received> = [] }

// How a fill ended. It's short if it delivered under nine tenths of its order.
table Outcome  | is_short: Bool | stops_pump: Bool {
  done         | false          | false
  done_short   | true           | false
  failed       | false          | true
  failed_short | true           | true
}

pub type Pump =
  | idle
  | filling(Run, Fill)
  | resting(Run, since: Moment)  // The hose is still cold, so another fill may join the run.
  | stopped                      // A fill failed, and nobody has said `ready` yet.

pub type Station {
  pub readonly supply: Supply = Supply {},
  pub readonly waiting: List<Request> = [],  // In order of arrival, without the one being filled.
  pub readonly watchlist: Watchlist = Watchlist.new(),
  pub readonly pump: Pump = :idle,
  pub readonly ledger: Ledger = Ledger.new(),
  pub readonly fill_count: Size = 0,
  run_count: Size = 0,
}
  // Only a message changes the figures for the tank and the bag.
  claim every pub method except [apply] { @supply == old @supply }

  // Only a message takes a vessel out of the queue, only that or its watch puts one in, and none is
  // ever in two places.
  claim every pub method except [apply, request_watched] {
    every name: Name { @owes(name) == (old self).owes(name) }
  }

  claim every pub method {
    if (old self).has_each_once() { @has_each_once() }
  }

  // A person's request never becomes the worker's.
  claim every pub method except [apply] {
    every name: Name {
      if (old self).owes_person(name) { @owes_person(name) }
    }
  }

pub Station is Json { is_saved = true }

pub fn Station.new() -> Station {
  claim result.has_each_once()

  Station {}
}

pub type VesselRemoved = queued(Name) | parked(Name)

pub VesselRemoved is Shown {
  fn text(self) -> Text {
    match self {
      :queued(name) => "{name} is in the queue, so it has to stay in site.json until it's out"
      :parked(name) => "{name} is parked, so it has to stay in site.json until it's unparked"
    }
  }
}

// Brings a saved station into line with site.json, which may have been edited since.
pub fn Station.adopt(edit self, site: Site) {
  claim identical(@ledger, old @ledger) and @cooling_lost() == (old self).cooling_lost()
  claim @fill_count == old @fill_count
  claim if succeeds { @follows(site) and @resumes(old self, site) }

  // Only a site.json that has a parked vessel, and gives it no watch, can end its parking.
  claim every name: Name {
    if (old self).has_parked(name) and not @has_parked(name) {
      site.vessels.get(name) is some(vessel) and vessel.watch is none
    }
  }

  for name, entry in @watchlist.entries {
    if entry is :parked and not site.vessels.has(name) { fail VesselRemoved.parked(name) }
  }

  @watchlist.adopt(site)
  for edit request in @waiting { request.adopt(described(site, request.name())) }
  if edit @pump is :filling(_, fill) { fill.request.adopt(described(site, fill.request.name())) }
}

fn described(site: Site, name: Name) -> site.Vessel {
  site.vessels.get(name) else fail VesselRemoved.queued(name)
}

pub fn Fill.order(self) -> Order {
  Order { number: @number, vessel: @request.name(), litres: @litres }
}

pub fn Fill.is_late(self, site: Site, now: Moment) -> Bool {
  now - @ordered_at > site.transfer.longest_fill.duration()
}

fn Fill.report(edit self, reading: Reading) {
  level_before = @dip?.level_before else @request.forecast.latest.litres
  @request.forecast.report_during_fill(reading)
  if @dip is not none or @request.forecast.latest.litres < level_before {
    @dip = Dip { level_before, last_level: reading.litres }
  }
}

// The last level sent during the fill stands, as far as the litres delivered can explain it. With
// no dip, adding those litres already gives as much.
fn Fill.forecast_after(self, delivered: Litres) -> Forecast {
  at_least = if @dip is some(dip) { min(dip.last_level, dip.level_before + delivered) } else { 0 }
  var forecast = copy @request.forecast
  forecast.top_up(delivered, at_least)
  forecast
}

// A short fill that leaves its vessel urgent has failed, whatever the pump calls it.
fn Fill.outcome(self, delivered: Litres, is_done: Bool, is_still_urgent: Bool) -> Outcome {
  if delivered * 10 >= @litres * 9 {
    return if is_done { :done } else { :failed }
  }

  if is_done and not is_still_urgent { :done_short } else { :failed_short }
}

// An order is only part of a fill if it was cut down, or a lower level has come since it was given.
fn Fill.is_unfinished(self, outcome: Outcome, after: Forecast) -> Bool {
  match outcome {
    :done => @litres < @request.forecast.room() and after.room() > 0
    :failed => after.room() > 0
    :done_short | :failed_short => true
  }
}

fn Fill.rest_of_request(self, take forecast: Forecast, outcome: Outcome) -> Request {
  Request {
    ..@request,
    forecast,
    is_held_unless_urgent: outcome is :done_short,
    is_withdrawal_barred: outcome.is_short,
  }
}

// The cooling loss of every run so far: what the groups have been charged, and the open run's.
spec fn Station.cooling_lost(self) -> Int {
  @ledger.total_cooling() + match @pump {
    :filling(run, _) | :resting(run, _) => run.cooling_loss
    :idle | :stopped => 0
  }
}

pub fn Station.apply(edit self, site: Site, message: Message, now: Moment) -> List<Notice> {
  claim succeeds == (old self).accepts(site, message, now)
  claim if fails { identical(self, old self) }
  claim if (old self).follows(site) { @follows(site) }
  claim if succeeds { keeps_figures(old self, @supply, site, message, now) }
  claim if succeeds { keeps_pump(old @pump, @pump, site, message, now) }
  claim if succeeds { keeps_queue(old self, self, site, message, now) }
  claim if succeeds {
    every name: Name { keeps_entry(old self, self, name, site, message, now) }
  }

  claim every name: Name {
    if (old self).owes(name) and not @owes(name) {
      (old self).lets_go(self, name, site, message, now)
    }
  }

  // A person's request lasts until a person ends it, or its fill does.
  claim if succeeds and message is :request(name, _) | :fill(name) { @owes_person(name) }
  claim every name: Name {
    if (old self).owes_person(name) and not @owes_person(name) {
      match message {
        :cancel(vessel) | :park(vessel) => vessel == name
        :done(_, _) | :failed(_, _) => (old self).is_at_pump(name) and @waiting == old @waiting
        else => false
      }
    }
  }

  // A watched vessel has a level from its first report until it's parked.
  claim if succeeds and message is :level(name, _) and has_watch(site, name) {
    @has_level(name) or (old self).has_parked(name)
  }

  claim every name: Name {
    if (old self).follows(site) and has_watch(site, name) and (old self).has_level(name) {
      @has_level(name) or message == :park(name)
    }
  }

  // However its fill ends, a vessel that got under nine tenths of its order is still waiting.
  claim if succeeds
      and message is :done(_, litres) | :failed(_, litres)
      and old @pump is :filling(_, fill) {
    litres * 10 >= fill.litres * 9 or @is_waiting(fill.request.name())
  }

  // Wherever a vessel is, it isn't thought to hold over a litre more than it reports.
  claim if succeeds
      and message is :request(name, litres) | :level(name, litres)
      and @has_level(name) {
    @expects_at_most(name, litres + 1, now)
  }

  spec starts_fill = succeeds and message is :fill(_)
  spec cooling = (old self).cooling_needed(site, now)
  claim @cooling_lost() == (old self).cooling_lost() + if starts_fill { cooling } else { 0 }
  claim @fill_count == old @fill_count + if starts_fill { 1 } else { 0 }

  // Only `fill` starts a fill, and no message changes the order that's under way.
  claim if succeeds and not starts_fill { result.all(notice => notice is not :order(_)) }
  claim if @pump is :filling(run, fill) and not starts_fill {
    old @pump is :filling(same_run, was) and run == same_run and is_same_order(fill, was)
  }

  // An accepted `fill` orders all its vessel's room, by the same rules as a planned order.
  claim if succeeds and message is :fill(name) {
    keeps_order_rules(old self, self, result, site, now)
      and @pump is :filling(_, fill)
      and fill.request.name() == name
      and fill.litres == supply.room_in(fill.request)
  }

  // Only a confirmation of the fill that's under way is booked, and that ends the fill.
  claim if succeeds {
    match message {
      :done(number, litres) | :failed(number, litres) => old @pump is :filling(_, fill)
        and fill.number == number
        and @pump is not :filling(_, _)
        and @ledger.total_delivered() == (old @ledger).total_delivered() + litres
      :fill(_) => @ledger.total_delivered() == (old @ledger).total_delivered()
      else => identical(@ledger, old @ledger)
        and (old @pump is not :filling(_, _) or @pump is :filling(_, _))
    }
  }

  // It goes to the vessel's own group, and so does its weight in the sharing of the run's loss.
  claim if succeeds
      and message is :done(_, litres) | :failed(_, litres)
      and old @pump is :filling(begun, fill) {
    group = fill.request.vessel().group
    run = begun.after_fill(group, litres)
    (if @pump is :resting(open, _) {
      open == run and ended_runs(result) == 0
    } else {
      run.is_ended_by(result)
    })
      and every account: Account {
        is_booked(
          (old @ledger).use_of(account),
          @ledger.use_of(account),
          account == usage.account_of(group, now),
          litres,
          site,
        ) and is_charged(old @ledger, @ledger, account, result, now)
      }
  }

  match message {
    :request(name, litres) => @request(site, name, Reading { litres, at: now })
    :level(name, litres) => @report_level(site, name, Reading { litres, at: now })
    :fill(name) => @fill_by_hand(site, name, now)
    :cancel(name) => @cancel(site, name, now)
    :park(name) => @park(site, name)
    :unpark(name) => @unpark(site, name)
    :tank(litres) => @read_tank(site, litres, now)
    :bag(litres) => @read_bag(site, litres, now)
    :done(number, delivered) => @confirm(site, number, delivered, is_done: true, now)
    :failed(number, delivered) => @confirm(site, number, delivered, is_done: false, now)
    :ready => @restart_pump()
  }
}

// Returns the request of each vessel that's waiting or being filled.
pub fn Station.queued(self) -> List<read Request> {
  var queued = List<read Request>()
  for request in @waiting { queued.push(request) }
  if @pump is :filling(_, fill) { queued.push(fill.request) }
  queued
}

fn Station.position_of(self, name: Name) -> Size? {
  @waiting.find_where(request => request.name() == name)
}

fn Station.is_filling(self, name: Name) -> Bool {
  @pump is :filling(_, fill) and fill.request.name() == name
}

fn measured_vessel(site: Site, name: Name, reading: Reading) -> site.Vessel {
  vessel = site.vessels.get(name) else fail Refusal.unknown_vessel
  if reading.litres > vessel.capacity { fail Refusal.above_capacity }
  vessel
}

// Asking again only reports the level, ends any hold and makes the request a person's, so it's safe
// to repeat a request that got no answer.
fn Station.request(edit self, site: Site, name: Name, reading: Reading) -> List<Notice> {
  vessel = measured_vessel(site, name, reading)
  if @is_filling(name) { fail Refusal.being_filled }
  if reading.litres == vessel.capacity { fail Refusal.already_full }

  news: List<Notice> = if @watchlist.unpark(name) { [:unparked(name)] } else { [] }
  match @position_of(name) {
    some(at) => {
      @waiting[at].take_over()
      @waiting[at].forecast.report(reading)
    }
    none => {
      forecast = @watchlist.release_with(name, vessel, reading)
      @waiting.push(Request { forecast, asked_at: reading.at })
    }
  }

  news + [:queued(name, vessel.capacity - reading.litres)]
}

// A meter can't know whether its vessel is waiting, so the others' reports aren't refused.
fn Station.report_level(edit self, site: Site, name: Name, reading: Reading) -> List<Notice> {
  vessel = measured_vessel(site, name, reading)
  if edit @pump is :filling(_, fill) and fill.request.name() == name { fill.report(reading) }

  if @position_of(name) is some(at) {
    @waiting[at].forecast.report(reading)
    if @waiting[at].may_be_withdrawn(site.runs, reading.at) { return [@leave_queue(at)] }
  } else if not @is_filling(name) {
    @watchlist.report(name, vessel, reading)
  }

  []
}

// The order is given here, and not left to `advance`, so that no later message can prevent it.
fn Station.fill_by_hand(edit self, site: Site, name: Name, now: Moment) -> List<Notice> {
  if not site.vessels.has(name) { fail Refusal.unknown_vessel }
  if @is_filling(name) { fail Refusal.being_filled }
  at = @position_of(name) else fail Refusal.not_waiting
  room = @waiting[at].forecast.room()
  if room == 0 { fail Refusal.already_full }
  if @pump is :stopped { fail Refusal.pump_stopped }
  if @pump is :filling(_, _) { fail Refusal.pump_busy }

  hose = @hose(site, now)
  if planner.choose(site, @supply, @waiting, hose, now) is some(next)
      and next.position != at
      and @waiting[next.position].forecast.is_urgent_magnet(site.runs, now) {
    fail Refusal.pump_busy
  }

  cooling = hose.cooling(site)
  kind = @waiting[at].vessel().kind
  _ = @supply.largest_fill(site, kind, least: room, most: room, cooling, now) catch shortage {
    fail Refusal.supply(shortage)
  }

  notices = @end_run_if_warm(hose, now)
  var request = @waiting.remove(at)
  request.take_over()
  notices + @start_fill(request, room, cooling, :by_hand, now)
}

fn Station.cancel(edit self, site: Site, name: Name, now: Moment) -> List<Notice> {
  if @is_filling(name) { fail Refusal.being_filled }
  at = @position_of(name) else fail Refusal.not_waiting
  if @waiting[at].forecast.needs_refill(site.runs, now) { fail Refusal.would_rejoin }
  [@leave_queue(at)]
}

fn Station.leave_queue(edit self, at: Size) -> Notice {
  request = @waiting.remove(at)
  @watchlist.keep(request.forecast)
  :canceled(request.name())
}

fn require_watch(site: Site, name: Name) {
  vessel = site.vessels.get(name) else fail Refusal.unknown_vessel
  if vessel.watch is none { fail Refusal.not_watched }
}

fn Station.park(edit self, site: Site, name: Name) -> List<Notice> {
  require_watch(site, name)
  if @is_filling(name) { fail Refusal.being_filled }
  if @watchlist.is_parked(name) { return [] }

  if @position_of(name) is some(at) { _ = @waiting.remove(at) }
  @watchlist.park(name)
  [:parked(name)]
}

fn Station.unpark(edit self, site: Site, name: Name) -> List<Notice> {
  require_watch(site, name)
  if @watchlist.unpark(name) { [:unparked(name)] } else { [] }
}

fn Station.read_tank(edit self, site: Site, litres: Litres, now: Moment) -> List<Notice> {
  if litres > site.tank.capacity { fail Refusal.above_capacity }
  @supply.tank = litres
  @supply.tank_read_at = now
  []
}

// Even a reading above the bag's capacity is taken, since the older one would be less safe.
fn Station.read_bag(edit self, site: Site, litres: Litres, now: Moment) -> List<Notice> {
  was_paused = @supply.is_paused()
  @supply.read_bag(site, litres, now)
  if @supply.is_paused() == was_paused { [] } else if was_paused { [:resumed] } else { [:paused] }
}

fn Station.restart_pump(edit self) -> List<Notice> {
  if @pump is not :stopped { fail Refusal.not_stopped }
  @pump = :idle
  [:pump_ready]
}

// What the pump says that it delivered is booked, even if that's more than was ordered.
fn Station.confirm(
  edit self,
  site: Site,
  number: Size,
  delivered: Litres,
  is_done: Bool,
  now: Moment,
) -> List<Notice> {
  // This part of `apply`'s claims is only quick to prove here.
  claim if succeeds and old @pump is :filling(_, fill) {
    every account: Account {
      is_owner = account == usage.account_of(fill.request.vessel().group, now)
      is_booked((old @ledger).use_of(account), @ledger.use_of(account), is_owner, delivered, site)
        and is_charged(old @ledger, @ledger, account, result, now)
    }
  }

  :filling(begun, fill) = copy @pump else fail Refusal.not_under_way
  if fill.number != number { fail Refusal.not_under_way }
  if delivered > max(fill.request.vessel().capacity, fill.litres) { fail Refusal.above_capacity }

  run = @book(site, begun, fill, delivered, now)
  outcome = @return_vessel(site, fill, delivered, is_done, now)
  @move_pump_on(site, run, fill, delivered, outcome, now)
}

// Takes a fill off the supply, charges its group, and returns the run with the fill in its tally.
fn Station.book(edit self, site: Site, run: Run, fill: Fill, litres: Litres, now: Moment) -> Run {
  group = fill.request.vessel().group
  @supply.draw(site, litres, fill.cooling)
  @ledger.book_fill(usage.account_of(group, now), litres, site.transfer.flash(litres))
  run.after_fill(group, litres)
}

// Puts the vessel back at the head of the line, or lets it go. One that's still urgent always
// stays, since even a whole order can be too little if the level that it went by was old.
fn Station.return_vessel(
  edit self,
  site: Site,
  fill: Fill,
  delivered: Litres,
  is_done: Bool,
  now: Moment,
) -> Outcome {
  forecast = fill.forecast_after(delivered)
  is_urgent = forecast.is_urgent(site.runs, now)
  outcome = fill.outcome(delivered, is_done, is_urgent)
  if is_urgent or fill.is_unfinished(outcome, forecast) {
    @waiting.insert(0, fill.rest_of_request(forecast, outcome))
  } else {
    @watchlist.keep(forecast)
  }

  outcome
}

// Stops the pump, or rests it for the next fill, and announces how this one ended.
fn Station.move_pump_on(
  edit self,
  site: Site,
  take run: Run,
  fill: Fill,
  delivered: Litres,
  outcome: Outcome,
  now: Moment,
) -> List<Notice> {
  if outcome.stops_pump {
    @pump = :stopped
    return [:failed(fill.order(), delivered), run.end(edit @ledger, now)]
  }

  // A late confirmation doesn't say when the fill ended, so the hose may be warm by now.
  if fill.is_late(site, now) {
    @pump = :idle
    return [:done(fill.order(), delivered), run.end(edit @ledger, now)]
  }

  @pump = :resting(run, now)
  [:done(fill.order(), delivered)]
}

fn Run.after_fill(take self, group: Name, litres: Litres) -> Run {
  claim result.is_after_fill(old self, group, litres)

  match @groups.find_where(each => each.group == group) {
    some(at) => @groups[at].litres += litres
    none => @groups.push(Received { group, litres })
  }

  self
}

fn Run.end(self, edit ledger: Ledger, now: Moment) -> Notice {
  :run_ended(@number, @cooling_loss, ledger.book_cooling(@cooling_loss, @groups, now))
}

// Puts each watched vessel that needs a refill in the queue.
pub fn Station.request_watched(edit self, site: Site, now: Moment) -> List<Notice> {
  claim identical(self, Station { ..old self, waiting: @waiting, watchlist: @watchlist })
  claim (old @waiting).is_prefix_of(@waiting)
  claim if (old self).follows(site) { @follows(site) and @leaves_out_none_in_danger(site, now) }

  // Each that belongs in the queue joins it, and no other does.
  claim every name: Name {
    if (old self).entry(name) is some(:known(known)) and known.belongs_in_queue(site.runs, now) {
      @entry(name) is none and @waiting.has(automatic_request(known, now))
    } else {
      @entry(name) == (old self).entry(name) and @is_waiting(name) == (old self).is_waiting(name)
    }
  }

  var notices = List<Notice>()
  names = @watchlist.needing_refill(site.runs, now)
  for at, name in names {
    invariant every other: Name {
      if names[..at].has(other) {
        (old self).entry(other) is some(:known(known))
          and @entry(other) is none
          and @waiting.has(automatic_request(known, now))
      } else {
        @entry(other) == (old self).entry(other)
          and @is_waiting(other) == (old self).is_waiting(other)
      }
    }

    forecast = @watchlist.release(name)
    notices.push(:joined(name, forecast.room()))
    @waiting.push(Request { forecast, asked_at: now, is_automatic: true })
  }

  notices
}

// Does what's due by `now`: ends a run whose hose has warmed up, and orders the next fill.
pub fn Station.advance(edit self, site: Site, now: Moment) -> List<Notice> {
  spec was_free = old @pump is :idle | :resting(_, _)

  claim if was_free and @pump is :filling(_, _) {
    keeps_order_rules(old self, self, result, site, now)
      and takes_one_from_line(old self, self)
      and chooses_rightly(old self, self, site, now)
  }

  claim if was_free and @pump is not :filling(_, _) {
    (old self).may_stay_free(site, now) and only_lets_hose_warm(old self, self, result, site, now)
  }

  claim if not was_free { identical(self, old self) and result.is_empty() }
  claim identical(@watchlist, old @watchlist)
  claim if (old self).follows(site) { @follows(site) }

  // No cooling loss is dropped or charged twice.
  spec cooling = (old self).cooling_needed(site, now)
  claim @cooling_lost()
    == (old self).cooling_lost() + if was_free and @pump is :filling(_, _) { cooling } else { 0 }
  claim @ledger.total_delivered() == (old @ledger).total_delivered()

  if @pump is :filling(_, _) | :stopped { return [] }
  hose = @hose(site, now)
  notices = @end_run_if_warm(hose, now)
  choice = planner.choose(site, @supply, @waiting, hose, now) else return notices

  request = @waiting.remove(choice.position)
  cause = Cause.planned(request.stage(site.runs, now))
  notices + @start_fill(request, choice.litres, hose.cooling(site), cause, now)
}

fn Station.hose(self, site: Site, now: Moment) -> Hose {
  :resting(_, since) = @pump else return :warm
  if 0s <= now - since < site.transfer.stays_cold.duration() { :cold } else { :warm }
}

fn Station.end_run_if_warm(edit self, hose: Hose, now: Moment) -> List<Notice> {
  if hose is :cold { return [] }
  :resting(run, _) = @pump else return []
  ending = run.end(edit @ledger, now)
  @pump = :idle
  [ending]
}

// Gives the order, in the open run if there is one.
fn Station.start_fill(
  edit self,
  take request: Request,
  litres: Litres,
  cooling: Litres,
  cause: Cause,
  now: Moment,
) -> List<Notice> {
  @fill_count += 1
  fill = Fill { number: @fill_count, request, litres, cooling, ordered_at: now }

  var notices = List<Notice>()
  run = if @pump is :resting(open, _) {
    open
  } else {
    @run_count += 1
    notices.push(:run_began(@run_count, fill.request.name(), cause))
    Run { number: @run_count, cooling_loss: fill.cooling }
  }

  notices.push(:order(fill.order()))
  @pump = :filling(run, fill)
  notices
}
