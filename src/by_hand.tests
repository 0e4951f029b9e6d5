// Fills that a person starts with `fill`.
import ./benches { Bench, after_a_day_and, supplied }
import ./fixtures { example }
import ./obstacles { Shortage }

const by_hand = "run 1 begins: dewar-2 was started by hand; ORDER 1: pump 60 L into dewar-2"

test "a fill by hand begins a run, which others follow and share the cooling of" {
  var bench = supplied(tank: 900, bag: 5000)
  bench.tell(["request squid 30", "request dewar-2 40"])
  expect bench.say("fill dewar-2") == by_hand
  expect bench.say("done 1 60").ends_with("ORDER 2: pump 30 L into squid")
  bench.tell(["done 2 30"])
  expect bench.wait(15m) == "run 1 ends: its cooling loss of 7 L goes to optics 5, spins 2"
  expect bench.station.supply.tank == 900 - 90 - 9 - 7
}

test "a fill by hand makes the request a person's, and reports no level" {
  var bench = supplied(example())
  bench.tell(["level nmr-600 60"])
  _ = bench.wait(7h)
  bench.tell(["bag 0", "fill nmr-600", "failed 1 54"])
  expect bench.is_silent("nmr-600")
  expect bench.say("level nmr-600 114") == "" and bench.station.waiting.size == 1
}

test "a fill by hand is refused for the first reason that applies" {
  var bench = supplied(example())
  bench.tell(["park nmr-600", "request dewar-2 40", "request dewar-3 10", "level dewar-3 50"])
  bench.tell(["level squid 20", "tank 0"])
  bench.expect_refusal("fill flask", :unknown_vessel)
  bench.expect_refusal("fill squid", :being_filled)
  bench.expect_refusal("fill dewar-2", :pump_busy)
  if each(false, true) {
    bench.tell(["failed 1 0"])
    bench.expect_refusal("fill dewar-2", :pump_stopped)
  }

  bench.expect_refusal("fill dewar-1", :not_waiting)
  bench.expect_refusal("fill nmr-600", :not_waiting)
  bench.expect_refusal("fill dewar-3", :already_full)
}

test "a fill by hand can't override the tank or the bag, and isn't remembered" {
  // It takes 73 L from the tank, and makes 9,750 L of gas.
  for (readings, shortage) in [
    ("bag 0", Shortage.no_tank_reading),
    ("tank 373", :no_bag_reading),
    ("tank 372,bag 0", :reserve),
    ("tank 373,bag 30251", :no_room_in_bag),
    ("tank 373,bag 36000,bag 24001", :bag_nearly_full),
  ] {
    var bench = Bench {}
    bench.tell(readings.split(',').list())
    bench.tell(["request dewar-2 40"])
    bench.expect_refusal("fill dewar-2", :supply(shortage))
    bench.tell(["tank 373", "bag 0", "bag 30250"])
    expect bench.say("fill dewar-2") == by_hand
  }
}

test "only a magnet is filled by hand on a stale tank reading, or from the reserve" {
  var bench = supplied(tank: 73)
  _ = bench.wait(25h)
  bench.tell(["request dewar-2 40", "request nmr-600 60"])
  bench.expect_refusal("fill nmr-600", :supply(:no_bag_reading))
  bench.tell(["bag 0"])
  bench.expect_refusal("fill dewar-2", :supply(:tank_too_old))
  expect bench.say("fill nmr-600").ends_with("ORDER 1: pump 60 L into nmr-600")
}

test "a refused fill doesn't end a hold or a run, or take over the worker's request" {
  var held = after_a_day_and("done 1 0")
  held.tell(["tank 80"])  // This would do if the hose were still cold.
  held.now = held.now + 15m
  held.expect_refusal("fill nmr-600", :supply(:tank_low))

  var watched = supplied(example(), tank: 0)
  watched.tell(["level nmr-600 60"])
  watched.expect_refusal("fill nmr-600", :supply(:tank_low))
  expect watched.say("level nmr-600 62") == "nmr-600 is no longer waiting"
}

test "a fill by hand gives way to an urgent magnet that's about to get its order" {
  var bench = supplied(example(), tank: each(2000, 29))
  bench.tell_in_one_turn(["request dewar-2 40", "level nmr-600 41", "level squid 20"])
  bench.expect_refusal("fill dewar-2", :pump_busy)
  bench.expect_refusal("fill nmr-600", :pump_busy)
  expect bench.wait(0s).ends_with("L into squid")
}

test "an urgent magnet's own fill by hand is for all its room, or is refused" {
  var bench = supplied(tank: 50)
  bench.tell_in_one_turn(["request nmr-600 41", "request squid 20"])
  bench.expect_refusal("fill squid", :supply(:tank_low))
  bench.tell_in_one_turn(["tank 51"])
  expect bench.say("fill squid")
    == "run 1 begins: squid was started by hand; ORDER 1: pump 40 L into squid"
}

test "a fill by hand goes ahead of an urgent dewar, even one that's waiting for room in the bag" {
  var bench = supplied(bag: each(0, 30_000))
  bench.tell_in_one_turn(["request dewar-1 0", "request dewar-2 40"])
  expect bench.say("fill dewar-2") == by_hand
}

test "an urgent magnet that can't be filled doesn't make the pump busy" {
  var bench = supplied(example())
  bench.tell(["level squid 60"])
  expect bench.wait(80h) == "squid joins the queue for 0 L"
  bench.tell(["tank 900", "bag 0", "request dewar-2 40"])
  bench.expect_refusal("fill squid", :already_full)
  expect bench.say("fill dewar-2") == by_hand
}
