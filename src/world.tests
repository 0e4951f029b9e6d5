// Plays laboratories, meters and a pump against the station in any order, and checks the rules in
// NOTES.md from outside. The auditor keeps books of its own, from what was sent and announced, and
// has its own copy of the site's numbers.
import json
import random
import time
import ./alarms
import ./fixtures { start }
import ./messages
import ./notices { Notice, Order }
import ./plants { Flask, Plant, flask_count }
import ./site { Site }
import ./station { Station }
import ./status
import ./usage { Account, Use }

// A vessel that's owed a fill, with the auditor's own forecast of it.
type Owed {
  flask: Flask,
  asked_at: Moment,
  place: Int,  // The lowest wins a tie.
  level: Int,
  read_at: Moment,
  got_low_at: Moment?,  // It has one for as long as `level` is at or below the minimum.
  peak: Int,
  peak_at: Moment,
  seen_ml_per_hour: Int = 0,
  stretch_at: Moment,
  lost_in_stretch: Int = 0,
  recent_ml_per_hour: Int = 0,
  was_short: Bool = false,
  is_wanted_by_person: Bool = true,
  got_enough: Bool = true,  // From its last fill, if it has had one in this wait.
}

fn Owed.new(flask: Flask, place: Int, level: Int, now: Moment) -> Owed {
  Owed {
    flask,
    asked_at: now,
    place,
    level,
    read_at: now,
    got_low_at: if level <= flask.minimum { now } else { none },
    peak: level,
    peak_at: now,
    stretch_at: now,
  }
}

fn Owed.read(edit self, level: Int, now: Moment) {
  if level > @flask.minimum {
    @got_low_at = none
  } else if @got_low_at is none {
    @got_low_at = min(@low_at() else now, now)
  }

  @lost_in_stretch += @level - level
  length = (now - @stretch_at) / 1m
  if length >= 60 {
    @recent_ml_per_hour = max(@lost_in_stretch - 1, 0) * 60_000 / length
  }

  if length >= 60 or now < @stretch_at { (@stretch_at, @lost_in_stretch) = (now, 0) }

  is_rise = level > @peak or (level > @level and @read_at >= @peak_at + 1h)
  if is_rise or now < @peak_at { (@peak, @peak_at) = (level, now) }
  (@level, @read_at) = (level, now)
  minutes = (now - @peak_at) / 1m
  if minutes >= 60 {
    @seen_ml_per_hour = max(@peak - level - 1, 0) * 60_000 / minutes
  }
}

fn Owed.rate(self) -> Int {
  max(max(@flask.ml_per_hour, @seen_ml_per_hour), @recent_ml_per_hour)
}

// Whether a reading is more than a litre below both the last one and the forecast.
fn Owed.is_bad_news(self, level: Int, now: Moment) -> Bool {
  minutes = max((now - @read_at) / 1m, 0)
  (level + 1) * 60_000 < @level * 60_000 - @rate() * minutes
}

fn Owed.pour(edit self, litres: Int) {
  added = min(litres, @flask.capacity - @level)
  @level += added
  if @level > @flask.minimum { @got_low_at = none }
  @peak += added
  @lost_in_stretch += litres - added
  if @read_at >= @peak_at + 1h { (@peak, @peak_at) = (@level, @read_at) }
}

// A higher level stands. It's a rise like any other, except that it measures no rate.
fn Owed.rise_to(edit self, level: Int) {
  @lost_in_stretch -= level - @level
  @level = level
  if level > @flask.minimum { @got_low_at = none }
  if level > @peak { (@peak, @peak_at) = (level, @read_at) }
}

fn Owed.low_at(self) -> Moment? {
  spare_ml = (@level - @flask.minimum) * 1000
  rate = @rate()
  if spare_ml <= 0 { return @read_at }
  if rate == 0 { none } else { @read_at + 1ms * (spare_ml * (1h / 1ms) / rate) }
}

fn Owed.is_low(self, by: Moment) -> Bool {
  @level <= @flask.minimum or (@low_at() is some(at) and at <= by)
}

type Slot = Int where 0 <= it < flask_count
type Tenths = Int where 0 <= it <= 11
type TankLevel = Int where 0 <= it <= 600
type BagLevel = Int where 0 <= it <= 41

table Gap | length: Duration {
  short   | 5m
  hose    | 15m
  long    | 90m
  day     | 24h
  days    | 100h
  back    | -10m
}

type Step =
  | request(Slot, Tenths)
  | level(Slot, Tenths)
  | fill(Slot)
  | fill_after(Gap, Slot)  // It's heard before the worker has planned anything at the new time.
  | cancel(Slot)
  | park(Slot)
  | unpark(Slot)
  | tank(TankLevel)
  | bag(fortieths: BagLevel)
  | done(Tenths)
  | failed(Tenths)
  | done_again
  | ready
  | restart
  | lose_watches
  | wait(Gap)

type Auditor {
  plant: Plant,
  site: Site,
  state: Station = Station.new(),
  now: Moment = start,
  step_count: Int = 0,
  tank: Int = 0,
  tank_read_at: Moment = start,
  bag: Int = 0,
  bag_read_at: Moment = start,
  is_paused: Bool = false,
  owed: Map<Text, Owed> = Map(),
  watched: Map<Text, Owed> = Map(),  // Those out of the queue, whose forecasts go on.
  parked: Set<Text> = Set(),
  heard_at: Map<Text, Moment> = Map(),
  watch_news: List<Text> = [],  // What this step has to say of joining, leaving and parking.
  join_count: Int = 0,
  withdrawal_count: Int = 0,
  by_hand_count: Int = 0,
  is_stopped: Bool = false,
  order: Order? = none,
  ordered_at: Moment = start,
  level_before_fill: Int = 0,
  level_during_fill: Int? = none,  // The last that was sent.
  rise_count: Int = 0,
  order_count: Int = 0,
  cold_since: Moment? = none,
  cooling: Int = 0,  // What the open order loses to the hose.
  in_run: Map<Text, Int> = Map(),
  used: Map<Account, Use> = Map(),
}

fn Auditor.is_urgent(self, owed: Owed) -> Bool { owed.is_low(@now + @plant.urgent_within) }

fn Auditor.is_tank_known(self) -> Bool {
  @tank_read_at <= @now <= @tank_read_at + @plant.tank_reading_lasts
}

fn Auditor.is_bag_known(self) -> Bool {
  @bag_read_at <= @now <= @bag_read_at + @plant.reading_lasts
}

fn Auditor.is_held(self, owed: Owed) -> Bool { owed.was_short and not @is_urgent(owed) }

// Returns whether the message was accepted.
fn Auditor.send(edit self, line: Str, edit news: List<Notice>) -> Bool {
  news.append(@state.apply(@site, messages.parse(line), @now) catch _ { return false })
  true
}

fn Auditor.belongs_in_queue(self, owed: Owed) -> Bool {
  @plant.watches.get(owed.flask.title) is some(watch)
    and (owed.level <= watch.refill_at or @is_urgent(owed))
}

fn Auditor.join(edit self, title: Str, is_wanted_by_person: Bool) {
  owed = @watched.swap_remove(title) else return
  @step_count += 1
  @owed[title] = Owed {
    ..owed,
    asked_at: @now,
    place: @step_count,
    was_short: false,
    got_enough: true,
    is_wanted_by_person,
  }
}

fn Auditor.leave(edit self, title: Str) {
  owed = @owed.swap_remove(title) else panic("it's in the queue")
  if @plant.watches.has(title) { @watched[title] = owed }
}

fn Auditor.unpark(edit self, title: Str) {
  if @parked.has(title) { @watch_news.push("{title} is watched again") }
  _ = @parked.swap_remove(title)
}

fn Auditor.hear_level(edit self, flask: Flask, level: Int) {
  title = flask.title
  if @parked.has(title) { return }
  @heard_at[title] = @now
  if @order?.vessel == title { @level_during_fill = level }
  if @owed.has(title) and (@is_waiting(flask) or @owed[title].is_bad_news(level, @now)) {
    @owed[title].read(level, @now)
  }

  watch = @plant.watches.get(title) else return
  owed = @owed.get(title) else {
    @watched.get_or_insert(title, Owed(flask, 0, level, @now)).read(level, @now)
    return
  }

  is_needed = owed.is_wanted_by_person or not owed.got_enough or @is_urgent(owed)
  if @is_waiting(flask) and not is_needed and level - watch.refill_at >= 2 {
    @leave(title)
    @watch_news.push("{title} is no longer waiting")
    @withdrawal_count += 1
  }
}

fn Auditor.expect_joins(edit self) {
  for title in @watched.keys().sorted() {
    owed = @watched[title]
    if not @belongs_in_queue(owed) { continue }
    @watch_news.push("{title} joins the queue for {owed.flask.capacity - owed.level} L")
    @join(title, is_wanted_by_person: false)
    @join_count += 1
  }
}

fn Auditor.catch_up(edit self, edit news: List<Notice>) {
  if @cold_since is some(since) and (@now < since or @now >= since + @plant.stays_cold) {
    @cold_since = none
  }

  @expect_joins()
  news.append(@state.request_watched(@site, @now))
}

fn Auditor.answer_to_fill(self, flask: Flask) -> Text {
  if @order?.vessel == flask.title { return "that vessel is being filled" }
  owed = @owed.get(flask.title) else return "that vessel isn't waiting"
  room = flask.capacity - owed.level
  if room == 0 { return "that vessel is full" }
  if @is_stopped { return "the pump is stopped" }
  if @order is not none { return "the pump is busy" }
  if @owed_order() is some(order) and order.vessel != flask.title {
    other = @owed[order.vessel]
    if other.flask.is_magnet and @is_urgent(other) { return "the pump is busy" }
  }

  boiled = @plant.flash(room) + if @cold_since is none { @plant.cooling_loss } else { 0 }
  kept = if flask.is_magnet { 0 } else { @plant.reserve }
  if not (flask.is_magnet or @is_tank_known()) { return "the tank has no recent reading" }
  if @tank - room - boiled < kept {
    return if kept > 0 { "its fill would draw on the reserve" } else { "the tank has too little" }
  }

  if not @is_bag_known() { return "the bag has no recent reading" }
  if @is_paused or @bag >= @plant.pause_at { return "the bag is nearly full" }
  if @bag + boiled * 750 > @plant.bag_capacity { return "its gas wouldn't fit in the bag" }
  "ok"
}

// Sends `fill`, and returns the order that it has to give, or none if it has to be refused.
fn Auditor.fill(edit self, flask: Flask, edit news: List<Notice>) -> Order? {
  answer = @answer_to_fill(flask)
  before = copy @state
  notices = @state.apply(@site, messages.parse("fill {flask.title}"), @now) catch refusal {
    expect "{refusal}" == answer and @state == before
    return none
  }

  expect answer == "ok"
  expect notices.any(notice => "{notice}".ends_with("begins: {flask.title} was started by hand"))
    == (@cold_since is none)
  news.append(notices)
  @by_hand_count += 1
  edit owed = @owed[flask.title]
  (owed.was_short, owed.is_wanted_by_person) = (false, true)
  Order { number: @order_count + 1, vessel: flask.title, litres: flask.capacity - owed.level }
}

fn Auditor.take_step(edit self, step: Step) {
  @step_count += 1
  @watch_news.clear()
  var news = List<Notice>(), by_hand: Order? = none
  match step {
    :request(slot, tenths) => {
      flask = @plant.flasks[slot]
      level = flask.capacity * tenths / 10
      is_fair = tenths < 10 and @order?.vessel != flask.title
      expect @send("request {flask.title} {level}", edit news) == is_fair
      if is_fair {
        @unpark(flask.title)
        @join(flask.title, is_wanted_by_person: true)
        @owed.get_or_insert(flask.title, Owed(flask, @step_count, level, @now)).read(level, @now)
        @owed[flask.title].was_short = false
        @owed[flask.title].is_wanted_by_person = true
        @heard_at[flask.title] = @now
      }
    }
    :level(slot, tenths) => {
      flask = @plant.flasks[slot]
      level = flask.capacity * tenths / 10
      expect @send("level {flask.title} {level}", edit news) == (level <= flask.capacity)
      if level <= flask.capacity { @hear_level(flask, level) }
    }
    :fill(slot) => by_hand = @fill(@plant.flasks[slot], edit news)
    :fill_after(gap, slot) => {
      @now = @now + gap.length
      @catch_up(edit news)
      by_hand = @fill(@plant.flasks[slot], edit news)
    }
    :cancel(slot) => {
      flask = @plant.flasks[slot]
      is_fair = @is_waiting(flask) and not @belongs_in_queue(@owed[flask.title])
      expect @send("cancel {flask.title}", edit news) == is_fair
      if is_fair {
        @leave(flask.title)
        @watch_news.push("{flask.title} is no longer waiting")
      }
    }
    :park(slot) => {
      title = @plant.flasks[slot].title
      is_fair = @plant.watches.has(title) and @order?.vessel != title
      expect @send("park {title}", edit news) == is_fair
      if is_fair and @parked.add(title) {
        _ = (@owed.swap_remove(title), @watched.swap_remove(title), @heard_at.swap_remove(title))
        @watch_news.push("{title} is parked")
      }
    }
    :unpark(slot) => {
      title = @plant.flasks[slot].title
      expect @send("unpark {title}", edit news) == @plant.watches.has(title)
      @unpark(title)
    }
    :tank(litres) => {
      expect @send("tank {litres}", edit news)
      (@tank, @tank_read_at) = (litres, @now)
    }
    :bag(fortieths) => {
      (@bag, @bag_read_at) = (@plant.bag_capacity * fortieths / 40, @now)
      expect @send("bag {@bag}", edit news)
      if @bag >= @plant.pause_at { @is_paused = true }
      if @bag <= @plant.resume_at { @is_paused = false }
    }
    :done(tenths) => @confirm(true, tenths, edit news)
    :failed(tenths) => @confirm(false, tenths, edit news)
    :done_again => {
      confirmed = if @order is none { @order_count } else { @order_count - 1 }
      expect not @send("done {confirmed} 1", edit news)
    }
    :ready => {
      expect @send("ready", edit news) == @is_stopped
      @is_stopped = false
    }
    :restart => {
      @state = json.decode_saved<Station>(json.encode(@state))
      @state.adopt(@site)
    }
    :lose_watches => {
      @state.adopt(Plant { ..@plant, watches: Map() }.site())
      @state.adopt(@site)
      (@watched, @parked, @heard_at) = (Map(), Set(), Map())
      for title, edit owed in @owed {
        owed.is_wanted_by_person = true
        @heard_at[title] = owed.read_at
      }
    }
    :wait(gap) => @now = @now + gap.length
  }

  @catch_up(edit news)
  expect @watch_news
    == news
      .filter(notice => notice is :joined(_, _) | :canceled(_) | :parked(_) | :unparked(_))
      .map(notice => "{notice}")

  owed_order = by_hand else @owed_order()
  news.append(@state.advance(@site, @now))
  expect news.filter_map(notice => if notice is :order(order) { order } else { none }).first()
    == owed_order
  for notice in news { @hear(notice) }
  @check_books()
  @check_watches()
  @check_turns()
}

fn Auditor.is_due(self, owed: Owed) -> Bool {
  @is_urgent(owed) or @now - owed.asked_at >= @plant.longest_wait
}

fn Auditor.turn(self, owed: Owed) -> (Int, Moment, Int) {
  overdue_at = owed.asked_at + @plant.longest_wait
  low_at = owed.low_at() else return (4, overdue_at, owed.place)
  if not @is_urgent(owed) {
    return (4, min(overdue_at, low_at - @plant.urgent_within), owed.place)
  }

  rank = match (owed.flask.is_magnet, owed.is_low(@now)) {
    (true, true) => 0
    (true, false) => 1
    (false, true) => 2
    (false, false) => 3
  }

  (rank, owed.got_low_at else low_at, owed.place)
}

// Returns the orders that could be given back to back. Each size is found by trying them all.
fn Auditor.possible_orders(self) -> List<Order> {
  var orders = List<Order>(), tank = @tank, bag = @bag
  var cooling = if @cold_since is none { @plant.cooling_loss } else { 0 }
  for owed in @owed.values().sorted_by(each => @turn(each)) {
    if bag >= @plant.pause_at { break }
    if @is_held(owed) or not (owed.flask.is_magnet or @is_tank_known()) { continue }
    room = owed.flask.capacity - owed.level
    kept = if owed.flask.is_magnet { 0 } else { @plant.reserve }
    var is_in_tank = false, largest = 0
    for litres in 1..=room {
      if litres < room and not (owed.flask.is_magnet and @is_urgent(owed)) { continue }
      boiled = cooling + @plant.flash(litres)
      if tank - litres - boiled < kept { continue }
      is_in_tank = true
      if bag + boiled * 750 <= @plant.bag_capacity { largest = litres }
    }

    if largest > 0 {
      orders.push(Order { number: @order_count + 1, vessel: owed.flask.title, litres: largest })
      boiled = cooling + @plant.flash(largest)
      (tank, bag, cooling) = (tank - largest - boiled, bag + boiled * 750, 0)
    } else if is_in_tank and @is_due(owed) {
      break
    }
  }

  orders
}

// Returns the order that the worker has to give now, or none if it has to wait.
fn Auditor.owed_order(self) -> Order? {
  if @order is not none or @is_stopped or @is_paused or not @is_bag_known() { return none }
  orders = @possible_orders()
  first = try orders.first()
  is_worth_it =
    @cold_since is not none or @is_due(@owed[first.vessel]) or orders.size >= @plant.batch_size
  if is_worth_it { first } else { none }
}

fn Auditor.is_waiting(self, flask: Flask) -> Bool {
  @owed.has(flask.title) and @order?.vessel != flask.title
}

fn Auditor.confirm(edit self, says_done: Bool, tenths: Int, edit news: List<Notice>) {
  order = @order.take() else return
  flask = @owed[order.vessel].flask
  litres = min(order.litres * tenths / 10, flask.capacity)
  expect @send("{if says_done { "done" } else { "failed" }} {order.number} {litres}", edit news)

  level = @owed[flask.title].level
  @owed[flask.title].pour(litres)
  standing = min(@level_during_fill else 0, @level_before_fill + litres)
  if standing > @owed[flask.title].level {
    @owed[flask.title].rise_to(standing)
    @rise_count += 1
  }

  is_urgent = @is_urgent(@owed[flask.title])
  is_done = says_done and not (is_urgent and litres * 10 < order.litres * 9)
  expect (news[0] is :done(_, _)) == is_done
  @is_stopped = not is_done
  @owed[flask.title].place = -@step_count
  is_short = litres * 10 < order.litres * 9
  @owed[flask.title].was_short = is_done and is_short
  @owed[flask.title].got_enough = not is_short

  boiled = @plant.flash(litres) + @cooling
  @tank = max(@tank - litres - boiled, 0)
  @bag += boiled * 750
  edit use = @used.get_or_insert(@account(flask.group), Use {})
  use.fills += 1
  use.delivered += litres
  use.flash += @plant.flash(litres)
  @in_run.get_or_insert(flask.group, 0) += litres
  @cold_since = if is_done and @now - @ordered_at <= @plant.longest_fill { @now } else { none }

  is_full = @owed[flask.title].level == flask.capacity
  is_served = is_full or (is_done and level + order.litres == flask.capacity)
  if is_served and not is_urgent and not is_short { @leave(flask.title) }
}

fn Auditor.hear(edit self, notice: Notice) {
  if notice is :order(order) {
    expect "{notice}" == "ORDER {order.number}: pump {order.litres} L into {order.vessel}"
    expect @order is none and order.number == @order_count + 1
    expect not @parked.has(order.vessel)
    flask = @owed[order.vessel].flask
    @cooling = if @cold_since is none { @plant.cooling_loss } else { 0 }
    gas = @plant.flash(order.litres) + @cooling
    expect @tank - order.litres - gas >= if flask.is_magnet { 0 } else { @plant.reserve }
    expect flask.is_magnet or @is_tank_known()
    expect @bag + gas * 750 <= @plant.bag_capacity and @bag < @plant.pause_at and not @is_paused
    expect @bag_read_at <= @now <= @bag_read_at + @plant.reading_lasts
    owed = @owed[flask.title]
    room = flask.capacity - owed.level
    expect order.litres == room or (flask.is_magnet and @is_urgent(owed) and order.litres < room)
    (@order, @ordered_at, @order_count, @cold_since) = (order, @now, order.number, none)
    (@level_before_fill, @level_during_fill) = (owed.level, none)
  }

  if notice is :run_ended(_, _, shares) {
    expect shares.sum(share => share.litres) == @plant.cooling_loss and shares.size == @in_run.size
    total = @in_run.values().sum()
    for share in shares {
      if total > 0 {
        expect (share.litres * total - @plant.cooling_loss * @in_run[share.group]).abs() < total
      }
    }

    var parts = List<Text>()
    for group, litres in @cooling_shares() {
      parts.push("{group} {litres}")
      @used.get_or_insert(@account(group), Use {}).cooling += litres
    }

    expect "{notice}".ends_with("loss of {@plant.cooling_loss} L goes to {parts.join(", ")}")
    @in_run.clear()
  }
}

fn Auditor.account(self, group: Str) -> Account {
  Account { month: time.date(@now).year_month(), group }
}

// Hands out the loss a litre at a time, each to the group that's furthest below its exact part.
fn Auditor.cooling_shares(self) -> Map<Text, Int> {
  groups = @in_run.keys()
  is_even = @in_run.values().sum() == 0
  weights: List<Int> = @in_run.values().map(litres => if is_even { 1 } else { litres })
  var shares = Map.of(groups, group => (group, 0))
  for _ in 0..@plant.cooling_loss {
    surplus = List.filled_by(
      groups.size,
      at => shares[groups[at]] * weights.sum() - @plant.cooling_loss * weights[at],
    )
    at = surplus.find_min_by(each => each) else panic("a run has a group")
    shares[groups[at]] += 1
  }

  shares
}

fn Auditor.check_books(self) {
  expect @state.ledger.accounts == @used
  expect @in_run.is_empty() or @order is not none or @cold_since is not none

  // Nobody drops out of the queue or is in it twice, and a due vessel is never left in silence.
  waiting = @plant.flasks.filter(flask => @is_waiting(flask))
  expect @state.waiting.map(request => request.name).sorted()
    == waiting.map(flask => "{flask.title}").sorted()
  raised = alarms.current(@site, @state, @now).map(alarm => "{alarm}")
  is_pump_working = @order is not none and @now - @ordered_at <= @plant.longest_fill
  for flask in waiting {
    owed = @owed[flask.title]
    alarm = raised.first_where(line => line.starts_with("ALARM: {flask.title} is "))
    stage = if owed.is_low(@now) {
      "at or below"
    } else if @is_urgent(owed) {
      "urgent"
    } else if @is_due(owed) {
      "overdue"
    } else {
      "waiting"
    }

    if owed.is_low(@now) or (@is_due(owed) and not is_pump_working) { expect alarm is not none }
    if alarm is some(line) {
      expect (@is_due(owed) or @is_held(owed)) and line.contains("{flask.title} is {stage}")
      expect not line.contains(if @belongs_in_queue(owed) { "cancel" } else { "park" })
    }

    expect @is_held(owed) == (alarm is some(line) and line.contains("it got a short fill"))
  }

  expect raised.any(line => line.contains("still isn't confirmed"))
    == (@order is not none and not is_pump_working)
}

fn Auditor.check_watches(self) {
  var lines = List<Text>(), silences = List<Text>()
  for title in @plant.watches.keys().sorted() {
    is_heard =
      @heard_at.get(title) is some(at) and at <= @now <= at + @plant.watches[title].reading_lasts
    if @parked.has(title) {
      lines.push("watching {title}: parked")
      continue
    }

    if not is_heard { silences.push("ALARM: {title} has no recent level") }
    if @watched.get(title) is some(owed) {
      lines.push("watching {title}: {owed.level} L, {owed.outlook(@now)}")
    } else if not @owed.has(title) {
      lines.push("watching {title}: no level")
    }
  }

  shown = status.describe(@site, @state, @now)
  expect shown.lines().filter(line => line.starts_with("watching ")).join("\n") == lines.join("\n")
  expect shown.count("has no recent level") == silences.size
  expect silences.is_empty() or shown.ends_with("{silences.join("\n")}\n")
}

// The status's table has every waiting vessel, in the order of their turns.
fn Auditor.check_turns(self) {
  line = @owed.values().filter(owed => @is_waiting(owed.flask)).sorted_by(owed => @turn(owed))
  shown = status.describe(@site, @state, @now).lines().map(row => "{row.cut(' ').0}")
  expect shown.filter(word => @owed.has(word)) == line.map(owed => "{owed.flask.title}")
}

fn Owed.outlook(self, now: Moment) -> Text {
  low_at = @low_at() else return "not falling"
  minutes = (low_at - now) / 1m
  if minutes < 60 {
    "low in {minutes}m"
  } else {
    "low in {minutes / 60}h{(minutes % 60).zero_pad(2)}m"
  }
}

fn supplied(plant: Plant) -> Auditor {
  var auditor = Auditor { plant, site: plant.site() }
  for step in [Step.tank(600), :bag(0)] { auditor.take_step(step) }
  auditor
}

fn Auditor.play(edit self, count: Int, edit rng: random.Rng) {
  for _ in 0..count {
    slot = rng.below(flask_count)
    if not @plant.watches.is_empty() and rng.below(3) == 0 {
      @take_step(match rng.below(30) {
        0 => :lose_watches
        1 | 2 => :park(slot)
        3..=6 => :unpark(slot)
        else => :level(slot, rng.below(12))
      })
    }

    if @plant.flasks.find_where(flask => @order?.vessel == flask.title) is some(filling) {
      if rng.below(4) == 0 { @take_step(:level(filling, rng.below(12))) }
    }

    if rng.below(6) == 0 {
      gap = Gap.all[rng.below(Gap.all.size)]
      @take_step(if rng.below(4) == 0 { :fill_after(gap, slot) } else { :fill(slot) })
    }

    @take_step(match rng.below(17) {
      0..=2 => :request(slot, rng.below(12))
      3 => :level(slot, rng.below(12))
      4 => :cancel(slot)
      5 => :tank(rng.below(601))
      6..=8 => :bag(rng.below(42))
      9 | 10 => :done(10)
      11 => :done(rng.below(12))
      12 => :failed(rng.below(12))
      13 => :ready
      14 => :done_again
      15 => :restart
      else => :wait(Gap.all[rng.below(Gap.all.size)])
    })
  }
}

expect plants.example().site() == fixtures.example()
expect plants.unwatched().site() == fixtures.unwatched()

test "the rules hold whatever happens" (steps: List<Step>) {
  for plant in [plants.unwatched(), plants.example()] {
    var auditor = supplied(plant)
    for step in steps { auditor.take_step(step) }
  }
}

test "the rules hold over a long and busy stretch" {
  var auditor = supplied(plants.unwatched()), rng = random.new(1)
  auditor.play(3000, edit rng)
  expect auditor.order_count > 100
}

test "the rules hold over a long and busy stretch with watched magnets" {
  var auditor = supplied(plants.example()), rng = random.new(1)
  auditor.play(20_000, edit rng)
  expect auditor.order_count > 100 and auditor.join_count > 100 and auditor.withdrawal_count > 10
  expect auditor.by_hand_count > 10 and auditor.rise_count > 10
}

test "the rules hold at any site" (seed: u32) {
  var rng = random.new(seed)
  var auditor = supplied(plants.generated(edit rng))
  auditor.play(300, edit rng)
}

test "the rules hold at any site that watches vessels" (seed: u32) {
  var rng = random.new(seed), plant = plants.generated(edit rng)
  plant.add_watches(edit rng)
  var auditor = supplied(plant)
  auditor.play(300, edit rng)
}
