// The auditor sends a station its messages, keeps a model of its own in step, and checks the rules
// in README.md and NOTES.md from outside. world.tests chooses what it does.
import json
import ./alarms
import ./messages
import ./model_forecasts { ModelForecast }
import ./model_sites { ModelSite, ModelVessel }
import ./model_stations { ModelFill, ModelStation }
import ./notices { Notice, Order, Share }
import ./site { Site }
import ./station { Station }
import ./status
import ./usage { Use }

// What has been announced since the last step began, and what has to be.
type Turn {
  news: List<Notice> = [],
  watch_lines: List<Text> = [],  // What it has to say of joining, leaving and parking.
  order_by_hand: Order? = none,
}

// How often the rarer things have happened, so that a test can tell that it tried them.
pub data Tried {
  joins: Int = 0,
  withdrawals: Int = 0,
  fills_by_hand: Int = 0,
  levels_that_stood: Int = 0,
}

pub type Auditor {
  pub readonly model: ModelStation,
  pub readonly tried: Tried = Tried {},
  site: Site,  // This is only for the station. The model has its own copy of the numbers.
  station: Station = Station.new(),
  turn: Turn = Turn {},
}

pub fn Auditor.new(site: ModelSite) -> Auditor {
  Auditor { model: ModelStation { site }, site: site.to_site() }
}

// Returns whether the message was accepted.
fn Auditor.send(edit self, line: Str) -> Bool {
  @turn.news.append(@station.apply(@site, messages.parse(line), @model.now) catch _ {
    return false
  })

  true
}

pub fn Auditor.request(edit self, vessel: ModelVessel, tenths: Int) {
  name = vessel.name
  level = vessel.capacity * tenths / 10
  is_fair = tenths < 10 and not @model.is_filling(name)
  expect @send("request {name} {level}") == is_fair
  if not is_fair { return }

  @end_parking(name)
  if not @model.owed.has(name) {
    forecast = @model.watched.get(name) else ModelForecast(vessel, level, @model.now)
    @model.join(forecast, is_wanted_by_person: true)
  }

  @model.heard_at[name] = @model.now
  edit owed = @model.owed[name]
  owed.forecast.read(level, @model.now)
  (owed.was_short, owed.is_wanted_by_person) = (false, true)
}

pub fn Auditor.report_level(edit self, vessel: ModelVessel, tenths: Int) {
  level = vessel.capacity * tenths / 10
  expect @send("level {vessel.name} {level}") == (level <= vessel.capacity)
  if level <= vessel.capacity { @hear_level(vessel, level) }
}

fn Auditor.hear_level(edit self, vessel: ModelVessel, level: Int) {
  name = vessel.name
  if @model.parked.has(name) { return }
  @model.heard_at[name] = @model.now
  if edit @model.pump.fill is some(fill) and fill.order.vessel == name { fill.last_level = level }
  if @model.owed.has(name)
      and (@model.is_waiting(vessel) or @model.owed[name].forecast.is_bad_news(level, @model.now)) {
    @model.owed[name].forecast.read(level, @model.now)
  }

  watch = @model.site.watches.get(name) else return
  owed = @model.owed.get(name) else {
    @model.watched.get_or_insert(name, ModelForecast(vessel, level, @model.now))
      .read(level, @model.now)
    return
  }

  is_needed = owed.is_wanted_by_person or not owed.got_enough or @model.is_urgent(owed.forecast)
  if @model.is_waiting(vessel) and not is_needed and level - watch.refill_at >= 2 {
    @model.leave(name)
    @turn.watch_lines.push("{name} is no longer waiting")
    @tried.withdrawals += 1
  }
}

pub fn Auditor.fill(edit self, vessel: ModelVessel) {
  answer = @model.answer_to_fill(vessel)
  before = copy @station
  notices = @station.apply(@site, messages.parse("fill {vessel.name}"), @model.now) catch refusal {
    expect "{refusal}" == answer and @station == before
    return
  }

  expect answer == "ok"
  expect notices.any(notice => "{notice}".ends_with("begins: {vessel.name} was started by hand"))
    == (@model.pump.cold_since is none)
  @turn.news.append(notices)
  @tried.fills_by_hand += 1
  edit owed = @model.owed[vessel.name]
  (owed.was_short, owed.is_wanted_by_person) = (false, true)
  @turn.order_by_hand = Order {
    number: @model.pump.order_count + 1,
    vessel: vessel.name,
    litres: owed.forecast.room(),
  }
}

pub fn Auditor.cancel(edit self, vessel: ModelVessel) {
  is_fair =
    @model.is_waiting(vessel) and not @model.belongs_in_queue(@model.owed[vessel.name].forecast)
  expect @send("cancel {vessel.name}") == is_fair
  if not is_fair { return }

  @model.leave(vessel.name)
  @turn.watch_lines.push("{vessel.name} is no longer waiting")
}

pub fn Auditor.park(edit self, vessel: ModelVessel) {
  name = vessel.name
  is_fair = @model.site.watches.has(name) and not @model.is_filling(name)
  expect @send("park {name}") == is_fair
  if is_fair and @model.parked.add(name) {
    _ = (
      @model.owed.swap_remove(name),
      @model.watched.swap_remove(name),
      @model.heard_at.swap_remove(name),
    )
    @turn.watch_lines.push("{name} is parked")
  }
}

pub fn Auditor.unpark(edit self, vessel: ModelVessel) {
  expect @send("unpark {vessel.name}") == @model.site.watches.has(vessel.name)
  @end_parking(vessel.name)
}

fn Auditor.end_parking(edit self, name: Str) {
  if @model.parked.has(name) { @turn.watch_lines.push("{name} is watched again") }
  _ = @model.parked.swap_remove(name)
}

pub fn Auditor.read_tank(edit self, litres: Int) {
  expect @send("tank {litres}")
  (@model.supply.tank, @model.supply.tank_read_at) = (litres, @model.now)
}

pub fn Auditor.read_bag(edit self, fortieths: Int) {
  litres = @model.site.bag_capacity * fortieths / 40
  expect @send("bag {litres}")
  (@model.supply.bag, @model.supply.bag_read_at) = (litres, @model.now)
  if litres >= @model.site.pause_at { @model.supply.is_paused = true }
  if litres <= @model.site.resume_at { @model.supply.is_paused = false }
}

pub fn Auditor.confirm(edit self, says_done: Bool, tenths: Int) {
  is_on_time = @model.is_pump_on_time()
  fill = @model.pump.fill.take() else return
  order = fill.order
  vessel = copy @model.owed[order.vessel].forecast.vessel
  litres = min(order.litres * tenths / 10, vessel.capacity)
  expect @send("{if says_done { "done" } else { "failed" }} {order.number} {litres}")

  was_for_all_room = order.litres == @model.owed[vessel.name].forecast.room()
  @pour(fill, litres)
  @model.book(vessel.group, litres, fill.cooling)

  is_urgent = @model.is_urgent(@model.owed[vessel.name].forecast)
  is_short = litres * 10 < order.litres * 9
  is_done = says_done and not (is_urgent and is_short)
  expect (@turn.news[0] is :done(_, _)) == is_done
  @model.pump.is_stopped = not is_done
  @model.pump.cold_since = if is_done and is_on_time { @model.now } else { none }

  @model.last_place += 1
  edit owed = @model.owed[vessel.name]
  (owed.place, owed.was_short, owed.got_enough) =
    (-@model.last_place, is_done and is_short, not is_short)
  is_served = owed.forecast.room() == 0 or (is_done and was_for_all_room)
  if is_served and not is_urgent and not is_short { @model.leave(vessel.name) }
}

fn Auditor.pour(edit self, fill: ModelFill, litres: Int) {
  edit forecast = @model.owed[fill.order.vessel].forecast
  forecast.pour(litres)
  standing = min(fill.last_level else 0, fill.level_before + litres)
  if standing > forecast.level {
    forecast.rise_to(standing)
    @tried.levels_that_stood += 1
  }
}

pub fn Auditor.confirm_again(edit self) {
  confirmed = if @model.pump.fill is none {
    @model.pump.order_count
  } else {
    @model.pump.order_count - 1
  }

  expect not @send("done {confirmed} 1")
}

pub fn Auditor.say_ready(edit self) {
  expect @send("ready") == @model.pump.is_stopped
  @model.pump.is_stopped = false
}

pub fn Auditor.restart(edit self) {
  @station = json.decode_saved<Station>(json.encode(@station))
  @station.adopt(@site)
}

// Restarts with every watch removed from site.json, and again with them put back.
pub fn Auditor.lose_watches(edit self) {
  @station.adopt(ModelSite { ..@model.site, watches: Map() }.to_site())
  @station.adopt(@site)
  (@model.watched, @model.parked, @model.heard_at) = (Map(), Set(), Map())
  for name, edit owed in @model.owed {
    owed.is_wanted_by_person = true
    @model.heard_at[name] = owed.forecast.read_at
  }
}

pub fn Auditor.wait(edit self, time: Duration) { @model.now = @model.now + time }

// Lets the hose warm up, and watched vessels join, as they do before a message is heard.
pub fn Auditor.catch_up(edit self) {
  if @model.pump.cold_since is some(since)
      and (@model.now < since or @model.now >= since + @model.site.stays_cold) {
    @model.pump.cold_since = none
  }

  @expect_joins()
  @turn.news.append(@station.request_watched(@site, @model.now))
}

fn Auditor.expect_joins(edit self) {
  for name in @model.watched.keys().sorted() {
    forecast = @model.watched[name]
    if not @model.belongs_in_queue(forecast) { continue }
    @turn.watch_lines.push("{name} joins the queue for {forecast.room()} L")
    @model.join(forecast, is_wanted_by_person: false)
    @tried.joins += 1
  }
}

// Lets the station do what's due, and checks all that it has announced and all that it shows.
pub fn Auditor.end_turn(edit self) {
  @catch_up()
  Turn { news: heard, watch_lines, order_by_hand } = replace(edit @turn, Turn {})
  expect watch_lines
    == heard
      .filter(notice => notice is :joined(_, _) | :canceled(_) | :parked(_) | :unparked(_))
      .map(notice => "{notice}")

  owed_order = order_by_hand else @model.owed_order()
  news = heard + @station.advance(@site, @model.now)
  expect news.filter_map(notice => if notice is :order(order) { order } else { none }).first()
    == owed_order
  for notice in news {
    if notice is :order(order) { @hear_order(order) }
    if notice is :run_ended(_, _, shares) { @hear_end_of_run("{notice}", shares) }
  }

  @check_books()
  @check_queue()
  @check_watches()
  @check_turns()
}

// Whatever the plan was, no order may break a rule that must always hold.
fn Auditor.hear_order(edit self, order: Order) {
  expect "{Notice.order(order)}"
    == "ORDER {order.number}: pump {order.litres} L into {order.vessel}"
  expect @model.pump.fill is none and order.number == @model.pump.order_count + 1
  expect not @model.parked.has(order.vessel)

  forecast = @model.owed[order.vessel].forecast
  is_magnet = forecast.vessel.is_magnet
  cooling = @model.cooling()
  boiled = @model.site.flash(order.litres) + cooling
  expect @model.supply.tank - order.litres - boiled
    >= if is_magnet { 0 } else { @model.site.reserve }
  expect is_magnet or @model.is_tank_known()
  expect @model.supply.bag + boiled * 750 <= @model.site.bag_capacity
  expect @model.supply.bag < @model.site.pause_at
    and not @model.supply.is_paused
    and @model.is_bag_known()
  expect order.litres == forecast.room()
    or (is_magnet and @model.is_urgent(forecast) and order.litres < forecast.room())

  @model.pump.fill = ModelFill {
    order,
    ordered_at: @model.now,
    cooling,
    level_before: forecast.level,
  }

  (@model.pump.order_count, @model.pump.cold_since) = (order.number, none)
}

fn Auditor.hear_end_of_run(edit self, line: Str, shares: [Share]) {
  loss = @model.site.cooling_loss
  received = copy @model.pump.in_run
  expect shares.sum(share => share.litres) == loss and shares.size == received.size
  total = received.values().sum()
  for share in shares {
    if total > 0 {
      expect (share.litres * total - loss * received[share.group]).abs() < total
    }
  }

  var parts = List<Text>()
  for group, litres in @model.cooling_shares() {
    parts.push("{group} {litres}")
    @model.used.get_or_insert(@model.account(group), Use {}).cooling += litres
  }

  expect line.ends_with("loss of {loss} L goes to {parts.join(", ")}")
  @model.pump.in_run.clear()
}

fn Auditor.check_books(self) {
  expect @station.ledger.accounts == @model.used
  expect @model.pump.in_run.is_empty()
    or @model.pump.fill is not none
    or @model.pump.cold_since is not none
}

// Nobody drops out of the queue or is in it twice, and a due vessel is never left in silence.
fn Auditor.check_queue(self) {
  waiting = @model.site.vessels.filter(vessel => @model.is_waiting(vessel))
  expect @station.waiting.map(request => request.forecast.name).sorted()
    == waiting.map(vessel => "{vessel.name}").sorted()
  raised = alarms.current(@site, @station, @model.now).map(alarm => "{alarm}")
  is_pump_working = @model.is_pump_on_time()
  for vessel in waiting {
    owed = @model.owed[vessel.name]
    alarm = raised.first_where(line => line.starts_with("ALARM: {vessel.name} is "))
    stage = if owed.forecast.is_low(@model.now) {
      "at or below"
    } else if @model.is_urgent(owed.forecast) {
      "urgent"
    } else if @model.is_due(owed) {
      "overdue"
    } else {
      "waiting"
    }

    if owed.forecast.is_low(@model.now) or (@model.is_due(owed) and not is_pump_working) {
      expect alarm is not none
    }

    if alarm is some(line) {
      expect (@model.is_due(owed) or @model.is_held(owed))
        and line.contains("{vessel.name} is {stage}")
      expect not line.contains(
        if @model.belongs_in_queue(owed.forecast) { "cancel" } else { "park" }
      )
    }

    expect @model.is_held(owed) == (alarm is some(line) and line.contains("it got a short fill"))
  }

  expect raised.any(line => line.contains("still isn't confirmed"))
    == (@model.pump.fill is not none and not is_pump_working)
}

fn Auditor.check_watches(self) {
  var lines = List<Text>(), silences = List<Text>()
  for name in @model.site.watches.keys().sorted() {
    is_heard = @model.heard_at.get(name) is some(at)
      and at <= @model.now <= at + @model.site.watches[name].reading_lasts
    if @model.parked.has(name) {
      lines.push("watching {name}: parked")
      continue
    }

    if not is_heard { silences.push("ALARM: {name} has no recent level") }
    if @model.watched.get(name) is some(forecast) {
      lines.push("watching {name}: {forecast.level} L, {forecast.outlook(@model.now)}")
    } else if not @model.owed.has(name) {
      lines.push("watching {name}: no level")
    }
  }

  shown = status.describe(@site, @station, @model.now)
  expect shown.lines().filter(line => line.starts_with("watching ")).join("\n") == lines.join("\n")
  expect shown.count("has no recent level") == silences.size
  expect silences.is_empty() or shown.ends_with("{silences.join("\n")}\n")
}

// The status's table has every waiting vessel, in the order of their turns.
fn Auditor.check_turns(self) {
  line = @model.owed.values()
    .filter(owed => @model.is_waiting(owed.forecast.vessel))
    .sorted_by(owed => @model.rank(owed))
  shown = status.describe(@site, @station, @model.now).lines().map(row => "{row.cut(' ').0}")
  expect shown.filter(word => @model.owed.has(word))
    == line.map(owed => "{owed.forecast.vessel.name}")
}
