import ./fixtures { asked, example, start }

fn supply_of(tank: Litres, bag: Litres) -> Supply {
  var supply = Supply { tank, tank_read_at: start }
  supply.read_bag(example(), bag, start)
  supply
}

// The hose is warm, so it loses 7 L first.
fn offered(tank: Litres, bag: Litres, request: Request, now: Moment = start) -> Offer {
  supply_of(tank, bag).offer(example(), request, 7, now)
}

fn blocked_by(shortage: Shortage) -> Offer { :blocked(:supply(shortage)) }

test "a routine fill may take the tank down to the reserve, and no further" {
  // 60 L, 6 L of flash and 7 L of cooling.
  expect offered(373, 0, asked("dewar-1", 40)) == :fill(60)
  expect offered(372, 0, asked("dewar-1", 40)) == blocked_by(:reserve)
  expect offered(372, 0, asked("dewar-1", 0)) == blocked_by(:reserve)
}

test "a magnet may empty the tank" {
  expect offered(73, 0, asked("nmr-600", 60)) == :fill(60)
  expect offered(72, 0, asked("nmr-600", 60)) == blocked_by(:tank_low)
}

test "a fill's gas may fill the bag, and no more" {
  // 13 L of liquid make 9,750 L of gas.
  expect offered(2000, 30_250, asked("dewar-1", 40)) == :fill(60)
  expect offered(2000, 30_251, asked("dewar-1", 40)) == blocked_by(:no_room_in_bag)
}

test "an urgent magnet gets whatever the tank and the bag allow" {
  expect offered(29, 0, asked("nmr-600", 40)) == :fill(20)
  expect offered(8, 0, asked("nmr-600", 40)) == blocked_by(:tank_low)
  expect offered(2000, 34_000, asked("nmr-600", 40)) == :fill(10)
  expect offered(2000, 34_001, asked("nmr-600", 40)) == blocked_by(:no_room_in_bag)
}

test "nothing is offered without readings to go by" {
  magnet = asked("nmr-600", 40)
  expect Supply {}.offer(example(), magnet, 7, start) == blocked_by(:no_tank_reading)
  expect Supply { tank: 2000 }.offer(example(), magnet, 7, start) == blocked_by(:no_bag_reading)
  expect offered(2000, 0, magnet, start + 30m) == :fill(80)
  expect offered(2000, 0, magnet, start + 30m + 1ms) == blocked_by(:no_bag_reading)
  expect offered(2000, 0, magnet, start - 1ms) == blocked_by(:no_bag_reading)
  expect offered(2000, 0, asked("squid", 60)) == :blocked(:reported_full)
}

test "a stale tank reading holds back a routine vessel, ahead of the reserve and the bag" {
  dewar = asked("dewar-1", 0)
  expect offered(2000, 0, dewar, start + 24h) == blocked_by(:no_bag_reading)
  for now in [start + 24h + 1ms, start - 1ms] {
    expect offered(each(2000, 0), 0, dewar, now) == blocked_by(:tank_too_old)
  }

  expect Supply {}.offer(example(), dewar, 7, start) == blocked_by(:no_tank_reading)
}

test "a magnet is filled by the old figure" {
  var supply = supply_of(29, 0)
  supply.tank_read_at = start - 24h * 90
  expect supply.offer(example(), asked("nmr-600", 40), 7, start) == :fill(20)
}

test "a pause lasts until the bag is down to resume_at" {
  var supply = Supply {}
  for (litres, is_paused) in [(35_999, false), (36_000, true), (24_001, true), (24_000, false)] {
    supply.read_bag(example(), litres, start)
    expect supply.is_paused() == is_paused
  }
}

test "a fill's gas counts until the next reading, but doesn't begin a pause" {
  var supply = supply_of(1000, 27_000)
  supply.draw(example(), 60, 7)
  expect supply.tank == 927 and supply.bag?.litres == 36_750
  expect supply.offer(example(), asked("dewar-3", 49), 0, start) == blocked_by(:bag_nearly_full)
  supply.read_bag(example(), 35_000, start)
  expect supply.offer(example(), asked("dewar-3", 49), 0, start) == :fill(1)
}

type SmallTank = Int where 0 <= it <= 450
type BagReading = Int where 0 <= it <= 41_000
type Level = Int where 0 <= it <= 100
type Cooling = Int where 0 <= it <= 9

test "the offer is the largest fill that a search finds" (
  tank: SmallTank,
  bag: BagReading,
  level: Level,
  cooling: Cooling,
  percent: site.Percent,
  is_magnet: Bool,
) {
  var site = example()
  site.transfer.flash_percent = percent
  request = asked(if is_magnet { "nmr-600" } else { "dewar-1" }, level)
  room = request.vessel().capacity - level
  var largest = 0
  for litres in 1..=room {
    boiled = cooling + (litres * percent + 99) / 100
    leaves_enough = tank - litres - boiled >= if is_magnet { 0 } else { 300 }
    fits = bag < 36_000 and bag + boiled * 750 <= 40_000
    if leaves_enough and fits and (litres == room or (is_magnet and level <= 41)) {
      largest = litres
    }
  }

  expect match supply_of(tank, bag).offer(site, request, cooling, start) {
    :fill(litres) => litres == largest
    :blocked(_) => largest == 0
  }
}
