// What needs a person's attention. Alarms are worked out from the state, and never stored.
import ./notices { Order }
import ./obstacles { Obstacle }
import ./planner { Hose }
import ./requests { Request, Stage }
import ./site { Name, Site }
import ./station { Station }

pub type Alarm =
  | vessel(Name, Stage, Obstacle)
  | unconfirmed(Order)
  | bag_full(Order)
  | pump_stopped
  | no_recent_level(Name)

pub Alarm is Shown {
  fn text(self) -> Text {
    problem = match self {
      :vessel(name, stage, obstacle) => "{name} is {stage.words}, but {obstacle}"
      :unconfirmed(order) => "fill {order.number} of {order.vessel} still isn't confirmed"
      :bag_full(order) => "the bag is full, so stop fill {order.number} of {order.vessel}"
      :pump_stopped => "the pump is stopped until someone says ready"
      :no_recent_level(name) => "{name} has no recent level"
    }

    "ALARM: {problem}"
  }
}

// The hose as the next fill will find it. `Station.hose` judges it for a fill that starts now, and
// this differs in two ways. A fill that's under way leaves the hose cold for the next. And a
// resting pump isn't timed, since the worker ends a run that has warmed up before it looks for
// alarms. With no worker, nothing ends that run, so the status can take a warm hose for cold.
fn hose_for_next_fill(state: Station) -> Hose {
  if state.pump is :idle | :stopped { :warm } else { :cold }
}

// Returns what keeps a waiting vessel from its fill.
pub fn obstacle(site: Site, state: Station, request: Request, now: Moment) -> Obstacle {
  cooling = hose_for_next_fill(state).cooling(site)
  if state.supply.offer(site, request, cooling, now) is :blocked(cause) { return cause }

  match state.pump {
    :filling(_, _) => :pump_busy
    :stopped => :pump_stopped
    :idle | :resting(_, _) => :turn
  }
}

fn vessel_alarm(site: Site, state: Station, request: Request, now: Moment) -> Alarm? {
  stage = request.stage(site.runs, now)
  if stage is :waiting and not request.is_on_hold(site.runs, now) { return none }
  cause = obstacle(site, state, request, now)

  // Waiting for the fills ahead is normal, unless the vessel is already low.
  is_on_time = state.pump is :filling(_, fill) and not fill.is_late(site, now)
  if is_on_time and cause is :pump_busy and stage is not :low { return none }
  :vessel(request.name(), stage, cause)
}

fn pump_alarms(site: Site, state: Station, now: Moment) -> List<Alarm> {
  var alarms = List<Alarm>()
  if state.pump is :stopped { alarms.push(:pump_stopped) }
  if state.pump is :filling(_, fill) {
    if fill.is_late(site, now) { alarms.push(:unconfirmed(fill.order())) }
    if state.supply.bag is some(bag) and bag.litres >= site.bag.capacity {
      alarms.push(:bag_full(fill.order()))
    }
  }

  alarms
}

fn heard_in_queue(state: Station, now: Moment) -> Set<Name> {
  claim every name: Name { result.has(name) == state.has_heard_in_queue(name, now) }

  Set.of(state.queued().filter_map(request => {
    if request.forecast.has_recent_level(now) { copy request.name() } else { none }
  }))
}

// Returns the watched vessels that aren't parked and haven't been heard from, in order of name.
fn silent_vessels(site: Site, state: Station, now: Moment) -> List<Name> {
  claim every name: Name {
    result.has(name)
      == (site.is_watched(name) and not state.has_parked(name) and not state.has_heard(name, now))
  }

  heard = heard_in_queue(state, now)
  site.watched()
    .filter(
      name => not heard.has(name)
        and not state.watchlist.is_parked(name)
        and not state.watchlist.has_recent_level(name, now)
    )
    .sorted()
}

pub fn current(site: Site, state: Station, now: Moment) -> List<Alarm> {
  // An urgent vessel has an alarm of its own, unless a fill is under way and on time.
  claim every request in state.waiting {
    if request.forecast.is_urgent(site.runs, now)
        or request.forecast.is_in_danger(request.forecast.latest.litres, site.runs, now) {
      (state.pump is :filling(_, fill)
          and now - fill.ordered_at <= site.transfer.longest_fill.duration())
        or any alarm in result { alarm is :vessel(name, _, _) and name == request.name() }
    }
  }

  // No fill excuses silence about a vessel that's already low.
  claim every request in state.waiting {
    if request.forecast.runs_low(request.forecast.latest.litres, now, 0) {
      any alarm in result { alarm is :vessel(name, :low, _) and name == request.name() }
    }
  }

  // Nor about one that's on hold, which only a person can help before it's urgent.
  claim every request in state.waiting {
    if request.is_on_hold(site.runs, now) {
      any alarm in result {
        alarm is :vessel(name, _, :on_hold(_)) and name == request.name()
      }
    }
  }

  // The vessel at the pump isn't forgotten either.
  claim if state.pump is :filling(_, fill)
      and now - fill.ordered_at > site.transfer.longest_fill.duration() {
    any alarm in result {
      alarm is :unconfirmed(order) and order.vessel == fill.request.name()
    }
  }

  // A meter is missed just when its vessel is watched, isn't parked and hasn't been heard from.
  claim every name: Name {
    result.has(:no_recent_level(name))
      == (station.has_watch(site, name)
        and not state.has_parked(name)
        and not state.has_heard(name, now))
  }

  pump_alarms(site, state, now)
    + state.waiting.filter_map(request => vessel_alarm(site, state, request, now))
    + silent_vessels(site, state, now).map(name => Alarm.no_recent_level(name))
}
