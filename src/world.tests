// Plays laboratories, meters and a pump against the station in any order, and checks the rules in
// NOTES.md from outside. The auditor keeps books of its own, from what was sent and announced, and
// has its own copy of the site's numbers.
import json
import random
import time
import ./alarms
import ./fixtures { start }
import ./messages
import ./notices { Notice, Order }
import ./model_forecasts { ModelForecast }
import ./model_sites { ModelVessel, ModelSite, vessel_count }
import ./site { Site }
import ./station { Station }
import ./status
import ./usage { Account, Use }

// A vessel that's owed a fill, whether it's waiting or at the pump.
type Owed {
  forecast: ModelForecast,
  asked_at: Moment,
  place: Int,  // The lowest wins a tie.
  is_wanted_by_person: Bool,
  was_short: Bool = false,
  got_enough: Bool = true,  // From its last fill, if it has had one in this wait.
}

type Slot = Int where 0 <= it < vessel_count
type Tenths = Int where 0 <= it <= 11
type TankLevel = Int where 0 <= it <= 600
type BagLevel = Int where 0 <= it <= 41

table Gap | length: Duration {
  short   | 5m
  hose    | 15m
  long    | 90m
  day     | 24h
  days    | 100h
  back    | -10m
}

type Step =
  | request(Slot, Tenths)
  | level(Slot, Tenths)
  | fill(Slot)
  | fill_after(Gap, Slot)  // It's heard before the worker has planned anything at the new time.
  | cancel(Slot)
  | park(Slot)
  | unpark(Slot)
  | tank(TankLevel)
  | bag(fortieths: BagLevel)
  | done(Tenths)
  | failed(Tenths)
  | done_again
  | ready
  | restart
  | lose_watches
  | wait(Gap)

// What has been announced since the last step began, and what has to be.
type Turn {
  news: List<Notice> = [],
  watch_lines: List<Text> = [],  // What it has to say of joining, leaving and parking.
  order_by_hand: Order? = none,
}

type Auditor {
  site: ModelSite,
  real_site: Site,  // What the station is given. The auditor never reads it.
  state: Station = Station.new(),
  now: Moment = start,
  last_place: Int = 0,
  tank: Int = 0,
  tank_read_at: Moment = start,
  bag: Int = 0,
  bag_read_at: Moment = start,
  is_paused: Bool = false,
  owed: Map<Text, Owed> = Map(),
  watched: Map<Text, ModelForecast> = Map(),  // Those out of the queue, whose forecasts go on.
  parked: Set<Text> = Set(),
  heard_at: Map<Text, Moment> = Map(),
  turn: Turn = Turn {},
  join_count: Int = 0,
  withdrawal_count: Int = 0,
  by_hand_count: Int = 0,
  is_stopped: Bool = false,
  order: Order? = none,
  ordered_at: Moment = start,
  level_before_fill: Int = 0,
  level_during_fill: Int? = none,  // The last that was sent.
  rise_count: Int = 0,
  order_count: Int = 0,
  cold_since: Moment? = none,
  cooling: Int = 0,  // What the open order loses to the hose.
  in_run: Map<Text, Int> = Map(),
  used: Map<Account, Use> = Map(),
}

fn Auditor.is_urgent(self, forecast: ModelForecast) -> Bool {
  forecast.is_low(@now + @site.urgent_within)
}

fn Auditor.is_tank_known(self) -> Bool {
  @tank_read_at <= @now <= @tank_read_at + @site.tank_reading_lasts
}

fn Auditor.is_bag_known(self) -> Bool {
  @bag_read_at <= @now <= @bag_read_at + @site.bag_reading_lasts
}

fn Auditor.is_held(self, owed: Owed) -> Bool { owed.was_short and not @is_urgent(owed.forecast) }

// Returns whether the message was accepted.
fn Auditor.send(edit self, line: Str) -> Bool {
  @turn.news.append(@state.apply(@real_site, messages.parse(line), @now) catch _ { return false })
  true
}

fn Auditor.belongs_in_queue(self, forecast: ModelForecast) -> Bool {
  @site.watches.get(forecast.vessel.name) is some(watch)
    and (forecast.level <= watch.refill_at or @is_urgent(forecast))
}

fn Auditor.join(edit self, take forecast: ModelForecast, is_wanted_by_person: Bool) {
  name = copy forecast.vessel.name
  _ = @watched.swap_remove(name)
  @last_place += 1
  @owed[name] = Owed { forecast, asked_at: @now, place: @last_place, is_wanted_by_person }
}

fn Auditor.leave(edit self, name: Str) {
  owed = @owed.swap_remove(name) else panic("it's in the queue")
  if @site.watches.has(name) { @watched[name] = owed.forecast }
}

fn Auditor.end_parking(edit self, name: Str) {
  if @parked.has(name) { @turn.watch_lines.push("{name} is watched again") }
  _ = @parked.swap_remove(name)
}

fn Auditor.hear_level(edit self, vessel: ModelVessel, level: Int) {
  name = vessel.name
  if @parked.has(name) { return }
  @heard_at[name] = @now
  if @order?.vessel == name { @level_during_fill = level }
  if @owed.has(name) and (@is_waiting(vessel) or @owed[name].forecast.is_bad_news(level, @now)) {
    @owed[name].forecast.read(level, @now)
  }

  watch = @site.watches.get(name) else return
  owed = @owed.get(name) else {
    @watched.get_or_insert(name, ModelForecast(vessel, level, @now)).read(level, @now)
    return
  }

  is_needed = owed.is_wanted_by_person or not owed.got_enough or @is_urgent(owed.forecast)
  if @is_waiting(vessel) and not is_needed and level - watch.refill_at >= 2 {
    @leave(name)
    @turn.watch_lines.push("{name} is no longer waiting")
    @withdrawal_count += 1
  }
}

fn Auditor.expect_joins(edit self) {
  for name in @watched.keys().sorted() {
    forecast = @watched[name]
    if not @belongs_in_queue(forecast) { continue }
    @turn.watch_lines.push("{name} joins the queue for {forecast.room()} L")
    @join(forecast, is_wanted_by_person: false)
    @join_count += 1
  }
}

fn Auditor.catch_up(edit self) {
  if @cold_since is some(since) and (@now < since or @now >= since + @site.stays_cold) {
    @cold_since = none
  }

  @expect_joins()
  @turn.news.append(@state.request_watched(@real_site, @now))
}

fn Auditor.answer_to_fill(self, vessel: ModelVessel) -> Text {
  if @order?.vessel == vessel.name { return "that vessel is being filled" }
  owed = @owed.get(vessel.name) else return "that vessel isn't waiting"
  room = owed.forecast.room()
  if room == 0 { return "that vessel is full" }
  if @is_stopped { return "the pump is stopped" }
  if @order is not none { return "the pump is busy" }
  if @owed_order() is some(order) and order.vessel != vessel.name {
    other = @owed[order.vessel]
    if other.forecast.vessel.is_magnet and @is_urgent(other.forecast) { return "the pump is busy" }
  }

  boiled = @site.flash(room) + if @cold_since is none { @site.cooling_loss } else { 0 }
  kept = if vessel.is_magnet { 0 } else { @site.reserve }
  if not (vessel.is_magnet or @is_tank_known()) { return "the tank has no recent reading" }
  if @tank - room - boiled < kept {
    return if kept > 0 { "its fill would draw on the reserve" } else { "the tank has too little" }
  }

  if not @is_bag_known() { return "the bag has no recent reading" }
  if @is_paused or @bag >= @site.pause_at { return "the bag is nearly full" }
  if @bag + boiled * 750 > @site.bag_capacity { return "its gas wouldn't fit in the bag" }
  "ok"
}

fn Auditor.fill(edit self, vessel: ModelVessel) {
  answer = @answer_to_fill(vessel)
  before = copy @state
  notices = @state.apply(@real_site, messages.parse("fill {vessel.name}"), @now) catch refusal {
    expect "{refusal}" == answer and @state == before
    return
  }

  expect answer == "ok"
  expect notices.any(notice => "{notice}".ends_with("begins: {vessel.name} was started by hand"))
    == (@cold_since is none)
  @turn.news.append(notices)
  @by_hand_count += 1
  edit owed = @owed[vessel.name]
  (owed.was_short, owed.is_wanted_by_person) = (false, true)
  @turn.order_by_hand = Order {
    number: @order_count + 1,
    vessel: vessel.name,
    litres: owed.forecast.room(),
  }
}

fn Auditor.request(edit self, vessel: ModelVessel, tenths: Int) {
  name = vessel.name
  level = vessel.capacity * tenths / 10
  is_fair = tenths < 10 and @order?.vessel != name
  expect @send("request {name} {level}") == is_fair
  if not is_fair { return }

  @end_parking(name)
  if not @owed.has(name) {
    forecast = @watched.get(name) else ModelForecast(vessel, level, @now)
    @join(forecast, is_wanted_by_person: true)
  }

  @heard_at[name] = @now
  edit owed = @owed[name]
  owed.forecast.read(level, @now)
  (owed.was_short, owed.is_wanted_by_person) = (false, true)
}

fn Auditor.report_level(edit self, vessel: ModelVessel, tenths: Int) {
  level = vessel.capacity * tenths / 10
  expect @send("level {vessel.name} {level}") == (level <= vessel.capacity)
  if level <= vessel.capacity { @hear_level(vessel, level) }
}

fn Auditor.cancel(edit self, vessel: ModelVessel) {
  is_fair = @is_waiting(vessel) and not @belongs_in_queue(@owed[vessel.name].forecast)
  expect @send("cancel {vessel.name}") == is_fair
  if not is_fair { return }

  @leave(vessel.name)
  @turn.watch_lines.push("{vessel.name} is no longer waiting")
}

fn Auditor.park(edit self, vessel: ModelVessel) {
  name = vessel.name
  is_fair = @site.watches.has(name) and @order?.vessel != name
  expect @send("park {name}") == is_fair
  if is_fair and @parked.add(name) {
    _ = (@owed.swap_remove(name), @watched.swap_remove(name), @heard_at.swap_remove(name))
    @turn.watch_lines.push("{name} is parked")
  }
}

fn Auditor.unpark(edit self, vessel: ModelVessel) {
  expect @send("unpark {vessel.name}") == @site.watches.has(vessel.name)
  @end_parking(vessel.name)
}

fn Auditor.read_tank(edit self, litres: Int) {
  expect @send("tank {litres}")
  (@tank, @tank_read_at) = (litres, @now)
}

fn Auditor.read_bag(edit self, fortieths: Int) {
  litres = @site.bag_capacity * fortieths / 40
  expect @send("bag {litres}")
  (@bag, @bag_read_at) = (litres, @now)
  if litres >= @site.pause_at { @is_paused = true }
  if litres <= @site.resume_at { @is_paused = false }
}

fn Auditor.confirm_again(edit self) {
  confirmed = if @order is none { @order_count } else { @order_count - 1 }
  expect not @send("done {confirmed} 1")
}

fn Auditor.say_ready(edit self) {
  expect @send("ready") == @is_stopped
  @is_stopped = false
}

fn Auditor.restart(edit self) {
  @state = json.decode_saved<Station>(json.encode(@state))
  @state.adopt(@real_site)
}

// Restarts with every watch removed from site.json, and again with them put back.
fn Auditor.lose_watches(edit self) {
  @state.adopt(ModelSite { ..@site, watches: Map() }.to_site())
  @state.adopt(@real_site)
  (@watched, @parked, @heard_at) = (Map(), Set(), Map())
  for name, edit owed in @owed {
    owed.is_wanted_by_person = true
    @heard_at[name] = owed.forecast.read_at
  }
}

fn Auditor.wait(edit self, time: Duration) { @now = @now + time }

fn Auditor.take_step(edit self, step: Step) {
  vessels = copy @site.vessels
  match step {
    :request(slot, tenths) => @request(vessels[slot], tenths)
    :level(slot, tenths) => @report_level(vessels[slot], tenths)
    :fill(slot) => @fill(vessels[slot])
    :fill_after(gap, slot) => {
      @wait(gap.length)
      @catch_up()
      @fill(vessels[slot])
    }
    :cancel(slot) => @cancel(vessels[slot])
    :park(slot) => @park(vessels[slot])
    :unpark(slot) => @unpark(vessels[slot])
    :tank(litres) => @read_tank(litres)
    :bag(fortieths) => @read_bag(fortieths)
    :done(tenths) => @confirm(says_done: true, tenths)
    :failed(tenths) => @confirm(says_done: false, tenths)
    :done_again => @confirm_again()
    :ready => @say_ready()
    :restart => @restart()
    :lose_watches => @lose_watches()
    :wait(gap) => @wait(gap.length)
  }

  @end_turn()
}

// Lets the station do what's due, and checks all that it has announced and all that it shows.
fn Auditor.end_turn(edit self) {
  @catch_up()
  Turn { news: heard, watch_lines, order_by_hand } = replace(edit @turn, Turn {})
  expect watch_lines
    == heard
      .filter(notice => notice is :joined(_, _) | :canceled(_) | :parked(_) | :unparked(_))
      .map(notice => "{notice}")

  owed_order = order_by_hand else @owed_order()
  news = heard + @state.advance(@real_site, @now)
  expect news.filter_map(notice => if notice is :order(order) { order } else { none }).first()
    == owed_order
  for notice in news { @hear(notice) }
  @check_books()
  @check_watches()
  @check_turns()
}

fn Auditor.is_due(self, owed: Owed) -> Bool {
  @is_urgent(owed.forecast) or @now - owed.asked_at >= @site.longest_wait
}

fn Auditor.rank(self, owed: Owed) -> (Int, Moment, Int) {
  overdue_at = owed.asked_at + @site.longest_wait
  low_at = owed.forecast.low_at() else return (4, overdue_at, owed.place)
  if not @is_urgent(owed.forecast) {
    return (4, min(overdue_at, low_at - @site.urgent_within), owed.place)
  }

  tier = match (owed.forecast.vessel.is_magnet, owed.forecast.is_low(@now)) {
    (true, true) => 0
    (true, false) => 1
    (false, true) => 2
    (false, false) => 3
  }

  (tier, owed.forecast.got_low_at else low_at, owed.place)
}

// Returns the orders that could be given back to back. Each size is found by trying them all.
fn Auditor.possible_orders(self) -> List<Order> {
  var orders = List<Order>(), tank = @tank, bag = @bag
  var cooling = if @cold_since is none { @site.cooling_loss } else { 0 }
  for owed in @owed.values().sorted_by(each => @rank(each)) {
    if bag >= @site.pause_at { break }
    if @is_held(owed) or not (owed.forecast.vessel.is_magnet or @is_tank_known()) { continue }
    room = owed.forecast.room()
    kept = if owed.forecast.vessel.is_magnet { 0 } else { @site.reserve }
    var is_in_tank = false, largest = 0
    for litres in 1..=room {
      if litres < room and not (owed.forecast.vessel.is_magnet and @is_urgent(owed.forecast)) {
        continue
      }

      boiled = cooling + @site.flash(litres)
      if tank - litres - boiled < kept { continue }
      is_in_tank = true
      if bag + boiled * 750 <= @site.bag_capacity { largest = litres }
    }

    if largest > 0 {
      orders.push(Order {
        number: @order_count + 1,
        vessel: owed.forecast.vessel.name,
        litres: largest,
      })

      boiled = cooling + @site.flash(largest)
      (tank, bag, cooling) = (tank - largest - boiled, bag + boiled * 750, 0)
    } else if is_in_tank and @is_due(owed) {
      break
    }
  }

  orders
}

// Returns the order that the worker has to give now, or none if it has to wait.
fn Auditor.owed_order(self) -> Order? {
  if @order is not none or @is_stopped or @is_paused or not @is_bag_known() { return none }
  orders = @possible_orders()
  first = try orders.first()
  is_worth_it =
    @cold_since is not none or @is_due(@owed[first.vessel]) or orders.size >= @site.batch_size
  if is_worth_it { first } else { none }
}

fn Auditor.is_waiting(self, vessel: ModelVessel) -> Bool {
  @owed.has(vessel.name) and @order?.vessel != vessel.name
}

fn Auditor.confirm(edit self, says_done: Bool, tenths: Int) {
  order = @order.take() else return
  vessel = @owed[order.vessel].forecast.vessel
  litres = min(order.litres * tenths / 10, vessel.capacity)
  expect @send("{if says_done { "done" } else { "failed" }} {order.number} {litres}")

  level = @owed[vessel.name].forecast.level
  @owed[vessel.name].forecast.pour(litres)
  standing = min(@level_during_fill else 0, @level_before_fill + litres)
  if standing > @owed[vessel.name].forecast.level {
    @owed[vessel.name].forecast.rise_to(standing)
    @rise_count += 1
  }

  is_urgent = @is_urgent(@owed[vessel.name].forecast)
  is_done = says_done and not (is_urgent and litres * 10 < order.litres * 9)
  expect (@turn.news[0] is :done(_, _)) == is_done
  @is_stopped = not is_done
  @last_place += 1
  @owed[vessel.name].place = -@last_place
  is_short = litres * 10 < order.litres * 9
  @owed[vessel.name].was_short = is_done and is_short
  @owed[vessel.name].got_enough = not is_short

  boiled = @site.flash(litres) + @cooling
  @tank = max(@tank - litres - boiled, 0)
  @bag += boiled * 750
  edit use = @used.get_or_insert(@account(vessel.group), Use {})
  use.fills += 1
  use.delivered += litres
  use.flash += @site.flash(litres)
  @in_run.get_or_insert(vessel.group, 0) += litres
  @cold_since = if is_done and @now - @ordered_at <= @site.longest_fill { @now } else { none }

  is_full = @owed[vessel.name].forecast.level == vessel.capacity
  is_served = is_full or (is_done and level + order.litres == vessel.capacity)
  if is_served and not is_urgent and not is_short { @leave(vessel.name) }
}

fn Auditor.hear(edit self, notice: Notice) {
  if notice is :order(order) {
    expect "{notice}" == "ORDER {order.number}: pump {order.litres} L into {order.vessel}"
    expect @order is none and order.number == @order_count + 1
    expect not @parked.has(order.vessel)
    vessel = @owed[order.vessel].forecast.vessel
    @cooling = if @cold_since is none { @site.cooling_loss } else { 0 }
    gas = @site.flash(order.litres) + @cooling
    expect @tank - order.litres - gas >= if vessel.is_magnet { 0 } else { @site.reserve }
    expect vessel.is_magnet or @is_tank_known()
    expect @bag + gas * 750 <= @site.bag_capacity and @bag < @site.pause_at and not @is_paused
    expect @bag_read_at <= @now <= @bag_read_at + @site.bag_reading_lasts
    owed = @owed[vessel.name]
    room = owed.forecast.room()
    expect order.litres == room
      or (vessel.is_magnet and @is_urgent(owed.forecast) and order.litres < room)
    (@order, @ordered_at, @order_count, @cold_since) = (order, @now, order.number, none)
    (@level_before_fill, @level_during_fill) = (owed.forecast.level, none)
  }

  if notice is :run_ended(_, _, shares) {
    expect shares.sum(share => share.litres) == @site.cooling_loss and shares.size == @in_run.size
    total = @in_run.values().sum()
    for share in shares {
      if total > 0 {
        expect (share.litres * total - @site.cooling_loss * @in_run[share.group]).abs() < total
      }
    }

    var parts = List<Text>()
    for group, litres in @cooling_shares() {
      parts.push("{group} {litres}")
      @used.get_or_insert(@account(group), Use {}).cooling += litres
    }

    expect "{notice}".ends_with("loss of {@site.cooling_loss} L goes to {parts.join(", ")}")
    @in_run.clear()
  }
}

fn Auditor.account(self, group: Str) -> Account {
  Account { month: time.date(@now).year_month(), group }
}

// Hands out the loss a litre at a time, each to the group that's furthest below its exact part.
fn Auditor.cooling_shares(self) -> Map<Text, Int> {
  groups = @in_run.keys()
  is_even = @in_run.values().sum() == 0
  weights: List<Int> = @in_run.values().map(litres => if is_even { 1 } else { litres })
  var shares = Map.of(groups, group => (group, 0))
  for _ in 0..@site.cooling_loss {
    surplus = List.filled_by(
      groups.size,
      at => shares[groups[at]] * weights.sum() - @site.cooling_loss * weights[at],
    )
    at = surplus.find_min_by(each => each) else panic("a run has a group")
    shares[groups[at]] += 1
  }

  shares
}

fn Auditor.check_books(self) {
  expect @state.ledger.accounts == @used
  expect @in_run.is_empty() or @order is not none or @cold_since is not none

  // Nobody drops out of the queue or is in it twice, and a due vessel is never left in silence.
  waiting = @site.vessels.filter(vessel => @is_waiting(vessel))
  expect @state.waiting.map(request => request.name).sorted()
    == waiting.map(vessel => "{vessel.name}").sorted()
  raised = alarms.current(@real_site, @state, @now).map(alarm => "{alarm}")
  is_pump_working = @order is not none and @now - @ordered_at <= @site.longest_fill
  for vessel in waiting {
    owed = @owed[vessel.name]
    alarm = raised.first_where(line => line.starts_with("ALARM: {vessel.name} is "))
    stage = if owed.forecast.is_low(@now) {
      "at or below"
    } else if @is_urgent(owed.forecast) {
      "urgent"
    } else if @is_due(owed) {
      "overdue"
    } else {
      "waiting"
    }

    if owed.forecast.is_low(@now) or (@is_due(owed) and not is_pump_working) {
      expect alarm is not none
    }

    if alarm is some(line) {
      expect (@is_due(owed) or @is_held(owed)) and line.contains("{vessel.name} is {stage}")
      expect not line.contains(if @belongs_in_queue(owed.forecast) { "cancel" } else { "park" })
    }

    expect @is_held(owed) == (alarm is some(line) and line.contains("it got a short fill"))
  }

  expect raised.any(line => line.contains("still isn't confirmed"))
    == (@order is not none and not is_pump_working)
}

fn Auditor.check_watches(self) {
  var lines = List<Text>(), silences = List<Text>()
  for name in @site.watches.keys().sorted() {
    is_heard =
      @heard_at.get(name) is some(at) and at <= @now <= at + @site.watches[name].reading_lasts
    if @parked.has(name) {
      lines.push("watching {name}: parked")
      continue
    }

    if not is_heard { silences.push("ALARM: {name} has no recent level") }
    if @watched.get(name) is some(forecast) {
      lines.push("watching {name}: {forecast.level} L, {forecast.outlook(@now)}")
    } else if not @owed.has(name) {
      lines.push("watching {name}: no level")
    }
  }

  shown = status.describe(@real_site, @state, @now)
  expect shown.lines().filter(line => line.starts_with("watching ")).join("\n") == lines.join("\n")
  expect shown.count("has no recent level") == silences.size
  expect silences.is_empty() or shown.ends_with("{silences.join("\n")}\n")
}

// The status's table has every waiting vessel, in the order of their turns.
fn Auditor.check_turns(self) {
  line =
    @owed.values().filter(owed => @is_waiting(owed.forecast.vessel)).sorted_by(owed => @rank(owed))
  shown = status.describe(@real_site, @state, @now).lines().map(row => "{row.cut(' ').0}")
  expect shown.filter(word => @owed.has(word)) == line.map(owed => "{owed.forecast.vessel.name}")
}

fn supplied(model: ModelSite) -> Auditor {
  var auditor = Auditor { site: model, real_site: model.to_site() }
  for step in [Step.tank(600), :bag(0)] { auditor.take_step(step) }
  auditor
}

fn Auditor.play(edit self, count: Int, edit rng: random.Rng) {
  for _ in 0..count {
    slot = rng.below(vessel_count)
    if not @site.watches.is_empty() and rng.below(3) == 0 {
      @take_step(match rng.below(30) {
        0 => :lose_watches
        1 | 2 => :park(slot)
        3..=6 => :unpark(slot)
        else => :level(slot, rng.below(12))
      })
    }

    if @site.vessels.find_where(vessel => @order?.vessel == vessel.name) is some(filling) {
      if rng.below(4) == 0 { @take_step(:level(filling, rng.below(12))) }
    }

    if rng.below(6) == 0 {
      gap = Gap.all[rng.below(Gap.all.size)]
      @take_step(if rng.below(4) == 0 { :fill_after(gap, slot) } else { :fill(slot) })
    }

    @take_step(match rng.below(17) {
      0..=2 => :request(slot, rng.below(12))
      3 => :level(slot, rng.below(12))
      4 => :cancel(slot)
      5 => :tank(rng.below(601))
      6..=8 => :bag(rng.below(42))
      9 | 10 => :done(10)
      11 => :done(rng.below(12))
      12 => :failed(rng.below(12))
      13 => :ready
      14 => :done_again
      15 => :restart
      else => :wait(Gap.all[rng.below(Gap.all.size)])
    })
  }
}

expect model_sites.example().to_site() == fixtures.example()
expect model_sites.unwatched().to_site() == fixtures.unwatched()

test "the rules hold whatever happens" (steps: List<Step>) {
  for model in [model_sites.unwatched(), model_sites.example()] {
    var auditor = supplied(model)
    for step in steps { auditor.take_step(step) }
  }
}

test "the rules hold over a long and busy stretch" {
  var auditor = supplied(model_sites.unwatched()), rng = random.new(1)
  auditor.play(3000, edit rng)
  expect auditor.order_count > 100
}

test "the rules hold over a long and busy stretch with watched magnets" {
  var auditor = supplied(model_sites.example()), rng = random.new(1)
  auditor.play(20_000, edit rng)
  expect auditor.order_count > 100 and auditor.join_count > 100 and auditor.withdrawal_count > 10
  expect auditor.by_hand_count > 10 and auditor.rise_count > 10
}

test "the rules hold at any site" (seed: u32) {
  var rng = random.new(seed)
  var auditor = supplied(model_sites.generated(edit rng))
  auditor.play(300, edit rng)
}

test "the rules hold at any site that watches vessels" (seed: u32) {
  var rng = random.new(seed), model = model_sites.generated(edit rng)
  model.add_watches(edit rng)
  var auditor = supplied(model)
  auditor.play(300, edit rng)
}
