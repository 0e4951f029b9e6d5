// What the auditor knows of a station, from what was sent and announced, and what the rules then
// call for. It shares no code with the station that it checks.
import time
import ./fixtures { start }
import ./model_forecasts { ModelForecast }
import ./model_sites { ModelSite, ModelVessel }
import ./notices { Order }
import ./usage { Account, Use }

// A vessel that's owed a fill, whether it's waiting or at the pump.
pub data Owed {
  forecast: ModelForecast,
  asked_at: Moment,
  place: Int,  // The lowest wins a tie.
  is_wanted_by_person: Bool,
  was_short: Bool = false,
  got_enough: Bool = true,  // From its last fill, if it has had one in this wait.
}

pub data ModelSupply {
  tank: Int = 0,
  tank_read_at: Moment = start,
  bag: Int = 0,
  bag_read_at: Moment = start,
  is_paused: Bool = false,
}

pub data ModelFill {
  order: Order,
  ordered_at: Moment,
  cooling: Int,  // What it loses to the hose.
  level_before: Int,
  last_level: Int? = none,  // The last that was sent during it.
}

pub data ModelPump {
  fill: ModelFill? = none,
  is_stopped: Bool = false,
  order_count: Int = 0,
  cold_since: Moment? = none,
  in_run: Map<Text, Int> = Map(),  // What each group has received in the open run.
}

pub data ModelStation {
  site: ModelSite,
  now: Moment = start,
  supply: ModelSupply = ModelSupply {},
  pump: ModelPump = ModelPump {},
  owed: Map<Text, Owed> = Map(),
  last_place: Int = 0,
  watched: Map<Text, ModelForecast> = Map(),  // Those out of the queue, whose forecasts go on.
  parked: Set<Text> = Set(),
  heard_at: Map<Text, Moment> = Map(),
  used: Map<Account, Use> = Map(),
}

pub fn ModelStation.is_tank_known(self) -> Bool {
  @supply.tank_read_at <= @now <= @supply.tank_read_at + @site.tank_reading_lasts
}

pub fn ModelStation.is_bag_known(self) -> Bool {
  @supply.bag_read_at <= @now <= @supply.bag_read_at + @site.bag_reading_lasts
}

// Returns what the hose would lose if a fill began now.
pub fn ModelStation.cooling(self) -> Int {
  if @pump.cold_since is none { @site.cooling_loss } else { 0 }
}

pub fn ModelStation.is_filling(self, name: Str) -> Bool { @pump.fill?.order.vessel == name }

pub fn ModelStation.is_pump_on_time(self) -> Bool {
  @pump.fill is some(fill) and @now - fill.ordered_at <= @site.longest_fill
}

pub fn ModelStation.is_waiting(self, vessel: ModelVessel) -> Bool {
  @owed.has(vessel.name) and not @is_filling(vessel.name)
}

pub fn ModelStation.is_urgent(self, forecast: ModelForecast) -> Bool {
  forecast.is_low(@now + @site.urgent_within)
}

pub fn ModelStation.is_due(self, owed: Owed) -> Bool {
  @is_urgent(owed.forecast) or @now - owed.asked_at >= @site.longest_wait
}

pub fn ModelStation.is_held(self, owed: Owed) -> Bool {
  owed.was_short and not @is_urgent(owed.forecast)
}

pub fn ModelStation.belongs_in_queue(self, forecast: ModelForecast) -> Bool {
  @site.watches.get(forecast.vessel.name) is some(watch)
    and (forecast.level <= watch.refill_at or @is_urgent(forecast))
}

pub fn ModelStation.join(edit self, take forecast: ModelForecast, is_wanted_by_person: Bool) {
  name = copy forecast.vessel.name
  _ = @watched.swap_remove(name)
  @last_place += 1
  @owed[name] = Owed { forecast, asked_at: @now, place: @last_place, is_wanted_by_person }
}

pub fn ModelStation.leave(edit self, name: Str) {
  owed = @owed.swap_remove(name) else panic("it's in the queue")
  if @site.watches.has(name) { @watched[name] = owed.forecast }
}

// The lowest goes first.
pub fn ModelStation.rank(self, owed: Owed) -> (Int, Moment, Int) {
  overdue_at = owed.asked_at + @site.longest_wait
  low_at = owed.forecast.low_at() else return (4, overdue_at, owed.place)
  if not @is_urgent(owed.forecast) {
    return (4, min(overdue_at, low_at - @site.urgent_within), owed.place)
  }

  tier = match (owed.forecast.vessel.is_magnet, owed.forecast.is_low(@now)) {
    (true, true) => 0
    (true, false) => 1
    (false, true) => 2
    (false, false) => 3
  }

  (tier, owed.forecast.got_low_at else low_at, owed.place)
}

// Returns the orders that could be given back to back. Each size is found by trying them all.
fn ModelStation.possible_orders(self) -> List<Order> {
  var orders = List<Order>(), tank = @supply.tank, bag = @supply.bag
  var cooling = @cooling()
  for owed in @owed.values().sorted_by(each => @rank(each)) {
    if bag >= @site.pause_at { break }
    if @is_held(owed) or not (owed.forecast.vessel.is_magnet or @is_tank_known()) { continue }
    room = owed.forecast.room()
    kept = if owed.forecast.vessel.is_magnet { 0 } else { @site.reserve }
    var is_in_tank = false, largest = 0
    for litres in 1..=room {
      if litres < room and not (owed.forecast.vessel.is_magnet and @is_urgent(owed.forecast)) {
        continue
      }

      boiled = cooling + @site.flash(litres)
      if tank - litres - boiled < kept { continue }
      is_in_tank = true
      if bag + boiled * 750 <= @site.bag_capacity { largest = litres }
    }

    if largest > 0 {
      orders.push(Order {
        number: @pump.order_count + 1,
        vessel: owed.forecast.vessel.name,
        litres: largest,
      })

      boiled = cooling + @site.flash(largest)
      (tank, bag, cooling) = (tank - largest - boiled, bag + boiled * 750, 0)
    } else if is_in_tank and @is_due(owed) {
      break
    }
  }

  orders
}

// Returns the order that the worker has to give now, or none if it has to wait.
pub fn ModelStation.owed_order(self) -> Order? {
  if @pump.fill is not none or @pump.is_stopped or @supply.is_paused or not @is_bag_known() {
    return none
  }

  orders = @possible_orders()
  first = try orders.first()
  is_worth_it =
    @pump.cold_since is not none or @is_due(@owed[first.vessel]) or orders.size >= @site.batch_size
  if is_worth_it { first } else { none }
}

pub fn ModelStation.answer_to_fill(self, vessel: ModelVessel) -> Text {
  if @is_filling(vessel.name) { return "that vessel is being filled" }
  owed = @owed.get(vessel.name) else return "that vessel isn't waiting"
  room = owed.forecast.room()
  if room == 0 { return "that vessel is full" }
  if @pump.is_stopped { return "the pump is stopped" }
  if @pump.fill is not none { return "the pump is busy" }
  if @owed_order() is some(order) and order.vessel != vessel.name {
    other = @owed[order.vessel]
    if other.forecast.vessel.is_magnet and @is_urgent(other.forecast) { return "the pump is busy" }
  }

  boiled = @site.flash(room) + @cooling()
  kept = if vessel.is_magnet { 0 } else { @site.reserve }
  if not (vessel.is_magnet or @is_tank_known()) { return "the tank has no recent reading" }
  if @supply.tank - room - boiled < kept {
    return if kept > 0 { "its fill would draw on the reserve" } else { "the tank has too little" }
  }

  if not @is_bag_known() { return "the bag has no recent reading" }
  if @supply.is_paused or @supply.bag >= @site.pause_at { return "the bag is nearly full" }
  if @supply.bag + boiled * 750 > @site.bag_capacity { return "its gas wouldn't fit in the bag" }
  "ok"
}

pub fn ModelStation.book(edit self, group: Str, litres: Int, cooling: Int) {
  boiled = @site.flash(litres) + cooling
  @supply.tank = max(@supply.tank - litres - boiled, 0)
  @supply.bag += boiled * 750
  @pump.in_run.get_or_insert(group, 0) += litres
  edit use = @used.get_or_insert(@account(group), Use {})
  use.fills += 1
  use.delivered += litres
  use.flash += @site.flash(litres)
}

pub fn ModelStation.account(self, group: Str) -> Account {
  Account { month: time.date(@now).year_month(), group }
}

// Hands out the loss a litre at a time, each to the group that's furthest below its exact part.
pub fn ModelStation.cooling_shares(self) -> Map<Text, Int> {
  groups = @pump.in_run.keys()
  is_even = @pump.in_run.values().sum() == 0
  weights: List<Int> = @pump.in_run.values().map(litres => if is_even { 1 } else { litres })
  var shares = Map.of(groups, group => (group, 0))
  for _ in 0..@site.cooling_loss {
    surplus = List.filled_by(
      groups.size,
      at => shares[groups[at]] * weights.sum() - @site.cooling_loss * weights[at],
    )
    at = surplus.find_min_by(each => each) else panic("a run has a group")
    shares[groups[at]] += 1
  }

  shares
}
