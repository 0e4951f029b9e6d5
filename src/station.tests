// Runs, the tank and the bag, the end of a fill, and refusals, in that order. The station's other
// tests are in by_hand, fill_levels, holds, turns and watches.tests.
import ./benches { supplied }
import ./fixtures { unwatched }

test "three requests make one run, whose groups share its cooling loss" {
  var bench = supplied()
  expect bench.say("request dewar-3 10") == "dewar-3 is waiting for 40 L"
  expect bench.say("request nmr-600 60") == "nmr-600 is waiting for 60 L"
  expect bench.say("request squid 30")
    == "squid is waiting for 30 L; run 1 begins: a batch is ready; ORDER 1: pump 30 L into squid"
  expect bench.say("done 1 30")
    == "fill 1 is done: 30 of 30 L went into squid; ORDER 2: pump 40 L into dewar-3"
  expect bench.say("done 2 38").ends_with("ORDER 3: pump 60 L into nmr-600")
  expect bench.say("done 3 60") == "fill 3 is done: 60 of 60 L went into nmr-600"
  expect bench.wait(15m - 1ms) == ""
  expect bench.wait(1ms) == "run 1 ends: its cooling loss of 7 L goes to spins 4, nmr 3"
  expect bench.station.supply.tank == 2000 - 128 - 13 - 7
}

test "a latecomer joins the run while the hose is cold, and not after" {
  var bench = supplied()
  bench.tell(["request squid 20", "done 1 40"])
  _ = bench.wait(14m)
  expect bench.say("request dewar-3 10").ends_with("40 L; ORDER 2: pump 40 L into dewar-3")
  bench.tell(["done 2 40"])
  _ = bench.wait(15m)
  expect bench.say("request dewar-2 50") == "dewar-2 is waiting for 50 L"
}

test "a level report can begin a run" {
  var bench = supplied()
  bench.tell(["request squid 40"])
  expect bench.say("level nmr-600 1") == "" and bench.say("level squid 23") == ""
  expect bench.say("level squid 22")
    == "run 1 begins: squid is urgent; ORDER 1: pump 38 L into squid"
}

test "a sudden fall after a long steady wait makes a magnet urgent" {
  var bench = supplied(tank: 900)
  bench.tell(["request nmr-600 100"])
  for _ in 0..20 {
    _ = bench.wait(1h)
    bench.tell(["level nmr-600 100"])
  }

  _ = bench.wait(1h)
  bench.tell(["bag 0"])
  expect bench.say("level nmr-600 80")
    == "run 1 begins: nmr-600 is urgent; ORDER 1: pump 40 L into nmr-600"
}

test "the hose counts as warm after a late confirmation, or if the clock is set back" {
  var bench = supplied()
  bench.tell(["request squid 20"])
  _ = bench.wait(61m)
  expect bench.say("done 1 40").contains("run 1 ends")
  bench.tell(["bag 0", "request squid 20", "done 2 40"])
  expect bench.wait(-1s).starts_with("run 2 ends")
}

test "a nearly full bag pauses the run, which goes on when the bag has drained" {
  var bench = supplied()
  bench.tell(["request squid 20", "request dewar-3 49"])
  expect bench.say("bag 36000") == "paused: the bag is nearly full"
  expect bench.say("done 1 40") == "fill 1 is done: 40 of 40 L went into squid"
  expect bench.say("bag 24001") == ""
  expect bench.say("bag 24000") == "resumed: the bag has room again; ORDER 2: pump 1 L into dewar-3"
}

test "a routine vessel waits, with an alarm, if the tank's reading is months old" {
  var bench = supplied(tank: 410)
  _ = bench.wait(24h * 90)
  bench.tell(["bag 0"])
  expect bench.say("request dewar-1 14") == "dewar-1 is waiting for 86 L"
  expect bench.raised() == ["ALARM: dewar-1 is urgent, but the tank has no recent reading"]
  expect bench.say("tank 410").ends_with("ORDER 1: pump 86 L into dewar-1")
}

test "a fill doesn't renew the tank's reading, and a vessel that's passed over holds up nobody" {
  var bench = supplied()
  _ = bench.wait(25h)
  bench.tell(["bag 30000", "request dewar-1 0"])
  expect bench.say("request squid 22").ends_with("ORDER 1: pump 38 L into squid")
  bench.tell(["done 1 38", "bag 35000"])
  expect bench.say("request nmr-600 110").ends_with("ORDER 2: pump 10 L into nmr-600")
  expect bench.raised()
    == ["ALARM: dewar-1 is at or below its minimum, but the tank has no recent reading"]
}

test "a magnet that got part of a fill waits for the rest" {
  var bench = supplied(tank: 29)
  expect bench.say("request nmr-600 40").ends_with("ORDER 1: pump 20 L into nmr-600")
  expect bench.say("done 1 20") == "fill 1 is done: 20 of 20 L went into nmr-600"
  expect bench.say("tank 2000") == "ORDER 2: pump 60 L into nmr-600"
}

test "a failed fill ends the run and stops the pump, and its vessel keeps waiting" {
  var bench = supplied()
  bench.tell(["request squid 10"])
  expect bench.say("failed 1 5")
    == "fill 1 failed: 5 of 50 L went into squid; run 1 ends: its cooling loss of 7 L goes to spins 7"
  expect bench.wait(1m) == ""
  expect bench.say("ready").ends_with("ORDER 2: pump 45 L into squid")
}

test "a filled vessel leaves the queue up to the moment that the forecast makes it urgent" {
  // The 40 L above its minimum last for 80 hours from the report.
  for (time, staying) in [(76h - 1ms, 0), (76h, 1)] {
    var bench = supplied()
    bench.tell(["request squid 55"])
    _ = bench.wait(time)
    bench.tell(["bag 0", "done 1 5"])
    expect bench.station.fill_count == 1 and bench.station.waiting.size == staying
  }
}

test "a vessel that's still urgent after all of its order stays, and is filled by its next level" {
  var bench = supplied(tank: 900)
  bench.tell(["request squid 55"])
  _ = bench.wait(100h)
  expect bench.say("bag 0").ends_with("ORDER 1: pump 5 L into squid")
  bench.tell(["{each("done", "failed")} 1 5"])
  if bench.station.pump is :stopped { bench.tell(["ready"]) }
  expect bench.raised() == [
    "ALARM: squid is at or below its minimum, but its last level leaves no room, so send a new one or cancel",
  ]
  expect bench.say("level squid 10").ends_with("ORDER 2: pump 50 L into squid")
  bench.tell(["done 2 50"])
  expect bench.station.waiting.is_empty()
}

test "a vessel that fell so fast that it's urgent even when full stays until it has slowed" {
  var bench = supplied()
  bench.tell(["request squid 24"])
  _ = bench.wait(90m)
  bench.tell(["request squid 0", "bag 0", "done 1 60"])
  expect bench.raised()
    == ["ALARM: squid is urgent, but its last level leaves no room, so send a new one or cancel"]
  _ = bench.wait(2h)
  bench.tell(["level squid 59"])
  expect bench.raised().is_empty()
  expect bench.say("bag 0") == "" and bench.station.waiting.size == 1
}

test "the top-ups of a vessel that fell fast end once it has slowed" {
  var bench = supplied()
  bench.tell(["request squid 24"])
  _ = bench.wait(90m)
  bench.tell(["request squid 0", "bag 0", "done 1 60"])

  // From here on it loses 2 L an hour, at which a fill lasts for 20 hours.
  for _ in 0..48 {
    _ = bench.wait(30m)
    bench.tell(["bag 0", "level squid 59"])
    if bench.station.pump is :filling(_, fill) { bench.tell(["done {fill.number} 1"]) }
  }

  expect bench.station.fill_count == 3 and bench.station.waiting.is_empty()
}

test "an order can be confirmed even if site.json has since made its vessel smaller" {
  var bench = supplied(), edited = unwatched()
  bench.tell(["request squid 10"])
  edited.vessels["squid"].capacity = 30
  bench.station.adopt(edited)
  expect bench.say("done 1 50") == "fill 1 is done: 50 of 50 L went into squid"
}

test "a canceled request is never filled" {
  var bench = supplied(tank: 0)
  bench.tell(["request squid 20"])
  expect bench.say("cancel squid") == "squid is no longer waiting"
  expect bench.say("tank 2000") == ""
}

test "what can't be so is refused, and changes nothing" {
  var bench = supplied()
  bench.tell(["request squid 20", "done 1 40", "request dewar-3 10"])
  bench.expect_refusal("request flask 1", :unknown_vessel)
  bench.expect_refusal("level flask 1", :unknown_vessel)
  bench.expect_refusal("request squid 60", :already_full)
  bench.expect_refusal("level squid 61", :above_capacity)
  bench.expect_refusal("tank 2001", :above_capacity)
  bench.expect_refusal("done 2 51", :above_capacity)
  bench.expect_refusal("request dewar-3 10", :being_filled)
  bench.expect_refusal("cancel dewar-3", :being_filled)
  bench.expect_refusal("cancel squid", :not_waiting)
  bench.expect_refusal("done 1 40", :not_under_way)
  bench.expect_refusal("failed 3 0", :not_under_way)
  bench.expect_refusal("ready", :not_stopped)
}
