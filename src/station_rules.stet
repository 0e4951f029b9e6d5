// The terms that the station's claims use. They restate NOTES.md apart from the code, so keep them
// free of the helpers that they judge.
part of station

spec fn Station.is_waiting(self, name: Name) -> Bool {
  any request in @waiting { request.name() == name }
}

spec fn Station.is_at_pump(self, name: Name) -> Bool {
  @pump is :filling(_, fill) and fill.request.name() == name
}

spec fn Station.owes(self, name: Name) -> Bool { @is_waiting(name) or @is_at_pump(name) }

spec fn Station.entry(self, name: Name) -> watchlist.Entry? { @watchlist.entries.get(name) }

pub spec fn Station.has_parked(self, name: Name) -> Bool { @entry(name) is some(:parked) }

spec fn Station.has_level(self, name: Name) -> Bool {
  @owes(name) or @entry(name) is some(:known(_))
}

spec fn Station.expects_at_most(self, name: Name, litres: Int, now: Moment) -> Bool {
  (any request in @waiting {
    request.name() == name and request.forecast.is_down_to(litres, now)
  })
    or (@pump is :filling(_, fill)
      and fill.request.name() == name
      and fill.request.forecast.is_down_to(litres, now))
    or (@entry(name) is some(:known(forecast)) and forecast.is_down_to(litres, now))
}

pub spec fn Station.has_heard_in_queue(self, name: Name, now: Moment) -> Bool {
  (any request in @waiting { request.name() == name and request.forecast.is_heard(now) })
    or (@pump is :filling(_, fill)
      and fill.request.name() == name
      and fill.request.forecast.is_heard(now))
}

pub spec fn Station.has_heard(self, name: Name, now: Moment) -> Bool {
  @has_heard_in_queue(name, now)
    or (@entry(name) is some(:known(forecast)) and forecast.is_heard(now))
}

spec fn Station.owes_person(self, name: Name) -> Bool {
  (any request in @waiting { request.name() == name and not request.is_automatic })
    or (@pump is :filling(_, fill)
      and fill.request.name() == name
      and not fill.request.is_automatic)
}

// No vessel that's watched from outside the queue is in danger.
pub spec fn Station.leaves_out_none_in_danger(self, site: Site, now: Moment) -> Bool {
  every name: Name {
    if @entry(name) is some(:known(forecast)) {
      not forecast.is_in_danger(forecast.latest.litres, site.runs, now)
    }
  }
}

// A vessel is in one place at most: the line, the pump or the watchlist.
spec fn Station.has_each_once(self) -> Bool {
  (@pump is not :filling(_, fill) or @entry(fill.request.name()) is none)
    and every at, request in @waiting {
      not @is_at_pump(request.name())
        and @entry(request.name()) is none
        and every earlier in 0..at { @waiting[earlier].name() != request.name() }
    }
}

pub spec fn has_watch(site: Site, name: Name) -> Bool {
  site.vessels.get(name) is some(vessel) and vessel.watch is not none
}

spec fn Station.accepts(self, site: Site, message: Message, now: Moment) -> Bool {
  match message {
    :request(name, litres) =>
      site.vessels.get(name) is some(vessel) and litres < vessel.capacity and not @is_at_pump(name)
    :level(name, litres) => site.vessels.get(name) is some(vessel) and litres <= vessel.capacity
    :fill(name) => @may_fill_by_hand(site, name, now)
    :cancel(name) => @waiting.find_where(request => request.name() == name) is some(at)
      and not @waiting[at].forecast.belongs_in_queue(site.runs, now)
      and not @is_at_pump(name)
    :park(name) => has_watch(site, name) and not @is_at_pump(name)
    :unpark(name) => has_watch(site, name)
    :tank(litres) => litres <= site.tank.capacity
    :bag(_) => true
    :done(number, litres) | :failed(number, litres) => @pump is :filling(_, fill)
      and fill.number == number
      and (litres <= fill.litres or litres <= fill.request.vessel().capacity)
    :ready => @pump is :stopped
  }
}

spec fn Station.is_hose_cold(self, site: Site, now: Moment) -> Bool {
  @pump is :resting(_, ended) and ended <= now and now - ended < site.transfer.stays_cold.duration()
}

spec fn Station.cooling_needed(self, site: Site, now: Moment) -> Int {
  if @is_hose_cold(site, now) { 0 } else { site.transfer.cooling_loss }
}

// Neither a hold nor its turn stands in a vessel's way, but an urgent magnet's order does.
spec fn Station.may_fill_by_hand(self, site: Site, name: Name, now: Moment) -> Bool {
  at = @waiting.find_where(request => request.name() == name) else return false
  unheld = Request { ..@waiting[at], is_held_unless_urgent: false }
  hose: Hose = if @is_hose_cold(site, now) { :cold } else { :warm }
  site.vessels.has(name)
    and @pump is :idle | :resting(_, _)
    and @supply.allows_whole_fill(site, unheld, @cooling_needed(site, now), now)
    and (planner.choose(site, @supply, @waiting, hose, now) is not some(next)
      or next.position == at
      or not @waiting[next.position].forecast.is_urgent_magnet(site.runs, now))
}

// What holds of every order, whether it's planned or started by hand.
spec fn keeps_order_rules(
  was: Station,
  next: Station,
  news: [Notice],
  site: Site,
  now: Moment,
) -> Bool {
  gives_order(was, next, news, now)
    and orders_safely(was, next, site, now)
    and joins_or_begins_run(was, next, news, site, now)
    and puts_urgent_magnet_first(was, next, site, now)
}

// A free pump gets one order, with the next number, for no more than the vessel has room for.
spec fn gives_order(was: Station, next: Station, news: [Notice], now: Moment) -> Bool {
  :filling(_, fill) = next.pump else return false
  order = Order { number: fill.number, vessel: fill.request.name(), litres: fill.litres }
  was.pump is :idle | :resting(_, _)
    and fill.number == next.fill_count == was.fill_count + 1
    and 0 < fill.litres <= supply.room_in(fill.request)
    and fill.ordered_at == now
    and fill.dip is none
    and news.last() == :order(order)
    and news.count(notice => notice is :order(_)) == 1
}

// The new fill keeps the rules on the reserve, the bag, a stale tank reading and parking.
spec fn orders_safely(was: Station, next: Station, site: Site, now: Moment) -> Bool {
  :filling(_, fill) = next.pump else return false
  kind = fill.request.vessel().kind
  fill.cooling == was.cooling_needed(site, now)
    and was.supply.can_spare(site, kind, fill.litres, fill.cooling)
    and was.supply.can_recover(site, fill.litres, fill.cooling, now)
    and (kind is :magnet or was.supply.knows_tank(site, now))
    and not (was.has_each_once() and was.has_parked(fill.request.name()))
}

// The new fill joins the open run if the hose is cold, and otherwise begins one.
spec fn joins_or_begins_run(
  was: Station,
  next: Station,
  news: [Notice],
  site: Site,
  now: Moment,
) -> Bool {
  :filling(run, _) = next.pump else return false
  is_right_run = match was.pump {
    :resting(open, _) if was.is_hose_cold(site, now) => run == open
    else => run.groups.is_empty()
  }

  is_right_run and ends_run_if_warm(was, next, news, site, now)
}

// A run ends just if its hose has warmed up. Each group is then charged the share that's announced,
// and nothing else is booked.
spec fn ends_run_if_warm(
  was: Station,
  next: Station,
  news: [Notice],
  site: Site,
  now: Moment,
) -> Bool {
  is_announced = match was.pump {
    :resting(run, _) if not was.is_hose_cold(site, now) => run.is_ended_by(news)
    else => ended_runs(news) == 0
  }

  is_announced and every account: Account {
    is_booked(was.ledger.use_of(account), next.ledger.use_of(account), false, 0, site)
      and is_charged(was.ledger, next.ledger, account, news, now)
  }
}

// Whether an urgent magnet is waiting that has room, and could safely have a single litre.
spec fn Station.can_help_urgent_magnet(self, site: Site, now: Moment) -> Bool {
  any request in @waiting {
    request.forecast.is_urgent_magnet(site.runs, now)
      and @supply.allows_a_litre(site, request, @cooling_needed(site, now), now)
  }
}

spec fn puts_urgent_magnet_first(was: Station, next: Station, site: Site, now: Moment) -> Bool {
  :filling(_, fill) = next.pump else return false
  fill.request.forecast.is_urgent_magnet(site.runs, now)
    or not was.can_help_urgent_magnet(site, now)
}

// The vessel that goes to the pump is all that leaves the line.
spec fn takes_one_from_line(was: Station, next: Station) -> Bool {
  :filling(_, fill) = next.pump else return false
  any at, request in was.waiting {
    request == fill.request and next.waiting == was.waiting.without(at)
  }
}

// What a planned order keeps to, beyond the rules of every order.
spec fn chooses_rightly(was: Station, next: Station, site: Site, now: Moment) -> Bool {
  :filling(_, fill) = next.pump else return false
  chosen = fill.request
  cooling = was.cooling_needed(site, now)
  is_due = chosen.is_due(site.runs, now)
  is_urgent = chosen.forecast.is_urgent(site.runs, now)

  // A vessel that got a short fill gets no other unless it's urgent.
  respects_hold = is_urgent or not chosen.is_held_unless_urgent

  // Only an urgent magnet gets a part fill, and that's all that can safely be given.
  is_whole = fill.litres == supply.room_in(chosen)
  is_enough = (is_whole or chosen.forecast.is_urgent_magnet(site.runs, now))
    and was.supply.allows_no_more(site, chosen, fill.litres, cooling, now)

  // A warm hose is cooled for nothing less than a batch or a vessel that's due.
  is_worth_it = was.is_hose_cold(site, now)
    or planner.count_not_on_hold(site, was.waiting, now) >= site.runs.batch_size
    or is_due

  // A vessel that can have its whole fill isn't kept waiting for one that's less pressed.
  respects_hold and is_enough and is_worth_it and every request in was.waiting {
    if was.supply.allows_whole_fill(site, request, cooling, now) {
      (is_due or not request.is_due(site.runs, now))
        and (is_urgent or not request.forecast.is_urgent(site.runs, now))
    }
  }
}

// An urgent magnet gets a free pump going, and so does a batch. So does a vessel that can have its
// whole fill, if it's due or the hose is cold, unless one ahead of it is waiting for the bag.
spec fn Station.may_stay_free(self, site: Site, now: Moment) -> Bool {
  cooling = @cooling_needed(site, now)
  has_batch =
    @waiting.size >= site.runs.batch_size and @supply.allows_all(site, @waiting, cooling, now)
  not @can_help_urgent_magnet(site, now) and not has_batch and every request in @waiting {
    if (@is_hose_cold(site, now) or request.is_due(site.runs, now))
        and @supply.allows_whole_fill(site, request, cooling, now) {
      planner.is_behind_bag_wait(site, @supply, @waiting, request, cooling, now)
    }
  }
}

// No order is given, and a run stays open for as long as its hose is cold, and no longer.
spec fn only_lets_hose_warm(
  was: Station,
  next: Station,
  news: [Notice],
  site: Site,
  now: Moment,
) -> Bool {
  news.all(notice => notice is not :order(_))
    and (next.waiting, next.fill_count) == (was.waiting, was.fill_count)
    and next.pump == (if was.is_hose_cold(site, now) { was.pump } else { :idle })
    and ends_run_if_warm(was, next, news, site, now)
}

// A reading replaces its figure, a confirmation is taken off both, and nothing else touches them.
spec fn keeps_figures(
  was: Station,
  after: Supply,
  site: Site,
  message: Message,
  now: Moment,
) -> Bool {
  match message {
    :tank(litres) =>
      after.tank == litres and after.tank_read_at == now and after.bag == was.supply.bag
    :bag(litres) => after.is_after_bag_reading(was.supply, site, litres, now)
    :done(_, litres) | :failed(_, litres) =>
      was.pump is :filling(_, fill) and after.is_after_fill(was.supply, site, litres, fill.cooling)
    :request(_, _) | :level(_, _) | :fill(_) | :cancel(_) | :park(_) | :unpark(_) | :ready =>
      after == was.supply
  }
}

// The hose only counts as cold, and so costs nothing, after a fill that's done on time.
spec fn keeps_pump(was: Pump, after: Pump, site: Site, message: Message, now: Moment) -> Bool {
  match message {
    :done(_, litres) => {
      :filling(_, fill) = was else return false
      is_on_time = now - fill.ordered_at <= site.transfer.longest_fill.duration()
      match after {
        :resting(_, since) => is_on_time and since == now
        :idle => not is_on_time
        :stopped => litres * 10 < fill.litres * 9
        :filling(_, _) => false
      }
    }
    :failed(_, _) => after is :stopped
    :fill(name) => after is :filling(_, fill) and fill.request.name() == name
    :ready => after is :idle
    :level(name, litres) if was is :filling(_, fill) and fill.request.name() == name => {
      :filling(_, same) = after else return false
      dip = Dip { level_before: fill.level_before(), last_level: litres }
      if fill.request.forecast.is_down_to(litres + 1, now) {
        same.request.is_same_wait(fill.request)
          and same.request.forecast.is_after_ignored_level(fill.request.forecast, now)
          and (if fill.dip is none { same.dip is none } else { same.dip == dip })
      } else {
        same.request.is_after_report(fill.request, litres, now) and same.dip == dip
      }
    }
    :request(_, _) | :level(_, _) | :cancel(_) | :park(_) | :unpark(_) | :tank(_) | :bag(_) =>
      after == was
  }
}

spec fn is_same_order(fill: Fill, was: Fill) -> Bool {
  fill == Fill { ..was, request: fill.request, dip: fill.dip }
    and fill.request.name() == was.request.name()
}

spec fn Fill.level_before(self) -> Litres {
  if @dip is some(dip) { dip.level_before } else { @request.forecast.latest.litres }
}

// How much of the last level sent during a fill stands, once `litres` were delivered.
spec fn Fill.standing_level(self, litres: Int) -> Int {
  if @dip is some(dip) { min(dip.last_level, dip.level_before + litres) } else { 0 }
}

// Every vessel that's in the queue or the watchlist is as site.json describes it.
pub spec fn Station.follows(self, site: Site) -> Bool {
  (every request in @waiting { site.vessels.get(request.name()) == request.vessel() })
    and (@pump is not :filling(_, fill)
      or site.vessels.get(fill.request.name()) == fill.request.vessel())
    and @watchlist.follows(site)
}

// Only what site.json says of the vessels differs from the station that was saved.
pub spec fn Station.resumes(self, saved: Station, site: Site) -> Bool {
  is_same_pump = match saved.pump {
    :filling(run, was) => @pump is :filling(same_run, fill)
      and same_run == run
      and fill.request.resumes(was.request)
      and fill == Fill { ..was, request: fill.request }
    else => @pump == saved.pump
  }

  is_same_pump
    and identical(self, Station { ..saved, waiting: @waiting, watchlist: @watchlist, pump: @pump })
    and @watchlist.resumes(saved.watchlist, site)
    and @waiting.size == saved.waiting.size
    and every at, request in @waiting { request.resumes(saved.waiting[at]) }
}

// A vessel leaves the queue only if it's canceled or parked, or if it's out of danger and has had
// its fill or is withdrawn.
spec fn Station.lets_go(
  self,
  after: Station,
  name: Name,
  site: Site,
  message: Message,
  now: Moment,
) -> Bool {
  match message {
    :cancel(canceled) | :park(canceled) => canceled == name
    :level(reported, litres) => reported == name
      and (any request in @waiting {
        request.name() == name and request.is_automatic and not request.is_withdrawal_barred
      })
      and after.entry(name) is some(:known(left))
      and not left.is_in_danger(litres, site.runs, now)
    :done(_, litres) | :failed(_, litres) => {
      :filling(_, fill) = @pump else return false
      forecast = fill.request.forecast
      room = forecast.vessel.capacity - forecast.latest.litres
      level = min(
        max(forecast.latest.litres + litres, fill.standing_level(litres)),
        forecast.vessel.capacity,
      )
      forecast.name == name
        and (level == forecast.vessel.capacity or (message is :done(_, _) and fill.litres >= room))
        and not forecast.is_in_danger(level, site.runs, now)
    }
    else => false
  }
}

spec fn first_forecast(site: Site, name: Name, litres: Litres, now: Moment) -> Forecast? {
  vessel = try site.vessels.get(name)
  latest = Reading { litres, at: now }
  Forecast { name, vessel, latest, trend_from: latest }
}

spec fn automatic_request(forecast: Forecast, now: Moment) -> Request {
  Request { forecast, asked_at: now, is_automatic: true }
}

// A vessel's forecast when its fill ends, whether or not it stays in the queue.
spec fn is_topped_up(forecast: Forecast, fill: Fill, litres: Int) -> Bool {
  forecast.is_after_fill(fill.request.forecast, litres, fill.standing_level(litres))
}

// What's kept of a vessel's request if it stays in the queue when its fill ends.
spec fn is_rest_of(rest: Request, fill: Fill, site: Site, message: Message, now: Moment) -> Bool {
  :done(_, litres) | :failed(_, litres) = message else return false
  is_far_short = litres * 10 < fill.litres * 9
  is_held_unless_urgent =
    message is :done(_, _) and is_far_short and not rest.forecast.is_urgent(site.runs, now)
  marked = Request { ..fill.request, is_held_unless_urgent, is_withdrawal_barred: is_far_short }
  rest.is_same_wait(marked) and is_topped_up(rest.forecast, fill, litres)
}

// What each message does to the line of waiting vessels. The others keep their levels and places.
spec fn keeps_queue(
  was: Station,
  next: Station,
  site: Site,
  message: Message,
  now: Moment,
) -> Bool {
  line = was.waiting
  after = next.waiting
  match message {
    :request(name, litres) if was.is_waiting(name) => any at, request in line {
      asked = Request { ..request, is_held_unless_urgent: false, is_automatic: false }
      request.name() == name
        and after.size == line.size
        and after[at].is_after_report(asked, litres, now)
        and after == line.with_item_at(at, after[at])
    }
    :level(name, litres) if was.is_waiting(name) => any at, request in line {
      request.name() == name
        and if after.size == line.size {
          after[at].is_after_report(request, litres, now)
            and not after[at].is_needless(site.runs, now)
            and after == line.with_item_at(at, after[at])
        } else {
          next.entry(name) is some(:known(left))
            and left.is_after_report(request.forecast, litres, now)
            and Request { ..request, forecast: left }.is_needless(site.runs, now)
            and after == line.without(at)
        }
    }
    :request(name, litres) => {
      added = after.last() else return false
      after == line + [added]
        and added == Request { forecast: added.forecast, asked_at: now }
        and if was.entry(name) is some(:known(known)) {
          added.forecast.is_after_report(known, litres, now)
        } else {
          added.forecast == first_forecast(site, name, litres, now)
        }
    }
    :fill(name) => next.pump is :filling(_, fill) and any at, request in line {
      request.name() == name
        and fill.request == Request { ..request, is_held_unless_urgent: false, is_automatic: false }
        and after == line.without(at)
    }
    :park(name) if was.has_parked(name) or not was.is_waiting(name) => after == line
    :cancel(name) | :park(name) => any at, request in line {
      request.name() == name and after == line.without(at)
    }
    :done(_, _) | :failed(_, _) => {
      if after == line { return true }
      :filling(_, fill) = was.pump else return false
      rest = after.first() else return false
      is_rest_of(rest, fill, site, message, now) and after[1..] == line
    }
    :level(_, _) | :unpark(_) | :tank(_) | :bag(_) | :ready => after == line
  }
}

// What each message does to one vessel's entry in the watchlist.
spec fn keeps_entry(
  was: Station,
  next: Station,
  name: Name,
  site: Site,
  message: Message,
  now: Moment,
) -> Bool {
  before = was.entry(name)
  after = next.entry(name)
  has_left = next.waiting.size < was.waiting.size
  match message {
    :request(vessel, _) if vessel == name and not was.is_waiting(name) => after is none
    :park(vessel) if vessel == name => after is some(:parked)
    :unpark(vessel) | :request(vessel, _) if vessel == name and before is some(:parked) =>
      after is none
    :level(vessel, _) if vessel == name and has_left => after is some(:known(_))
    :level(vessel, litres) if vessel == name and not was.owes(name) => match before {
      some(:parked) => after == before
      some(:known(known)) =>
        after is some(:known(forecast)) and forecast.is_after_report(known, litres, now)
      none if has_watch(site, name) =>
        after is some(:known(forecast)) and forecast == first_forecast(site, name, litres, now)
      none => after is none
    }
    :cancel(vessel) if vessel == name => any request in was.waiting {
      request.name() == name
        and if request.vessel().watch is none {
          after == before
        } else {
          after == :known(request.forecast)
        }
    }
    :done(_, litres) | :failed(_, litres)
        if was.is_at_pump(name) and next.waiting.size == was.waiting.size => {
      :filling(_, fill) = was.pump else return false
      if fill.request.vessel().watch is none { return after == before }
      after is some(:known(forecast)) and is_topped_up(forecast, fill, litres)
    }
    else => after == before
  }
}

// A group has one entry in a run's tally, from its first fill on.
spec fn Run.is_after_fill(self, was: Run, group: Name, litres: Int) -> Bool {
  is_counted = if was.groups.any(each => each.group == group) {
    any at, each in was.groups {
      each.group == group
        and @groups.size == was.groups.size
        and @groups[at].group == group
        and @groups[at].litres == each.litres + litres
        and @groups == was.groups.with_item_at(at, @groups[at])
    }
  } else {
    @groups.last() is some(last)
      and last.group == group
      and last.litres == litres
      and @groups == was.groups + [last]
  }

  is_counted and @number == was.number and @cooling_loss == was.cooling_loss
}

spec fn ended_runs(news: [Notice]) -> Int { news.count(notice => notice is :run_ended(_, _, _)) }

spec fn Run.is_ended_by(self, news: [Notice]) -> Bool {
  ended_runs(news) == 1 and every notice in news {
    if notice is :run_ended(number, loss, shares) {
      number == @number and loss == @cooling_loss and usage.is_fair_split(shares, loss, @groups)
    }
  }
}

// A fill is added to its owner's account, and to no other.
spec fn is_booked(before: Use, after: Use, is_owner: Bool, litres: Int, site: Site) -> Bool {
  (after.fills - before.fills, after.delivered - before.delivered, after.flash - before.flash)
    == if is_owner { (1, litres, supply.flash_of(site, litres)) } else { (0, 0, 0) }
}

// An account is charged for cooling just what the news says of its group, in this month.
spec fn is_charged(
  was: Ledger,
  after: Ledger,
  account: Account,
  news: [Notice],
  now: Moment,
) -> Bool {
  announced = news.sum(notice => if notice is :run_ended(_, _, shares) {
    usage.owed_by(account.group, shares)
  } else {
    0
  })

  after.use_of(account).cooling - was.use_of(account).cooling
    == if account.month == time.date(now).year_month() { announced } else { 0 }
}
