import ./benches { Bench, supplied }
import ./fixtures { example, start, unwatched }
import ./status

test "three requests make one run, whose groups share its cooling loss" {
  var bench = supplied()
  expect bench.say("request dewar-3 10") == "dewar-3 is waiting for 40 L"
  expect bench.say("request nmr-600 60") == "nmr-600 is waiting for 60 L"
  expect bench.say("request squid 30")
    == "squid is waiting for 30 L; run 1 begins: a batch is ready; ORDER 1: pump 30 L into squid"
  expect bench.say("done 1 30")
    == "fill 1 is done: 30 of 30 L went into squid; ORDER 2: pump 40 L into dewar-3"
  expect bench.say("done 2 38").ends_with("ORDER 3: pump 60 L into nmr-600")
  expect bench.say("done 3 60") == "fill 3 is done: 60 of 60 L went into nmr-600"
  expect bench.wait(15m - 1ms) == ""
  expect bench.wait(1ms) == "run 1 ends: its cooling loss of 7 L goes to spins 4, nmr 3"
  expect bench.station.supply.tank == 2000 - 128 - 13 - 7
}

test "a latecomer joins the run while the hose is cold, and not after" {
  var bench = supplied()
  bench.tell(["request squid 20", "done 1 40"])
  _ = bench.wait(14m)
  expect bench.say("request dewar-3 10").ends_with("40 L; ORDER 2: pump 40 L into dewar-3")
  bench.tell(["done 2 40"])
  _ = bench.wait(15m)
  expect bench.say("request dewar-2 50") == "dewar-2 is waiting for 50 L"
}

test "a level report can begin a run" {
  var bench = supplied()
  bench.tell(["request squid 40"])
  expect bench.say("level nmr-600 1") == "" and bench.say("level squid 23") == ""
  expect bench.say("level squid 22")
    == "run 1 begins: squid is urgent; ORDER 1: pump 38 L into squid"
}

test "a sudden fall after a long steady wait makes a magnet urgent" {
  var bench = supplied(tank: 900)
  bench.tell(["request nmr-600 100"])
  for _ in 0..20 {
    _ = bench.wait(1h)
    bench.tell(["level nmr-600 100"])
  }

  _ = bench.wait(1h)
  bench.tell(["bag 0"])
  expect bench.say("level nmr-600 80")
    == "run 1 begins: nmr-600 is urgent; ORDER 1: pump 40 L into nmr-600"
}

test "a nearly full bag pauses the run, which goes on when the bag has drained" {
  var bench = supplied()
  bench.tell(["request squid 20", "request dewar-3 49"])
  expect bench.say("bag 36000") == "paused: the bag is nearly full"
  expect bench.say("done 1 40") == "fill 1 is done: 40 of 40 L went into squid"
  expect bench.say("bag 24001") == ""
  expect bench.say("bag 24000") == "resumed: the bag has room again; ORDER 2: pump 1 L into dewar-3"
}

test "a routine vessel waits, with an alarm, if the tank's reading is months old" {
  var bench = supplied(tank: 410)
  _ = bench.wait(24h * 90)
  bench.tell(["bag 0"])
  expect bench.say("request dewar-1 14") == "dewar-1 is waiting for 86 L"
  expect bench.raised() == ["ALARM: dewar-1 is urgent, but the tank has no recent reading"]
  expect bench.say("tank 410").ends_with("ORDER 1: pump 86 L into dewar-1")
}

test "a fill doesn't renew the tank's reading, and a vessel that's passed over holds up nobody" {
  var bench = supplied()
  _ = bench.wait(25h)
  bench.tell(["bag 30000", "request dewar-1 0"])
  expect bench.say("request squid 22").ends_with("ORDER 1: pump 38 L into squid")
  bench.tell(["done 1 38", "bag 35000"])
  expect bench.say("request nmr-600 110").ends_with("ORDER 2: pump 10 L into nmr-600")
  expect bench.raised()
    == ["ALARM: dewar-1 is at or below its minimum, but the tank has no recent reading"]
}

test "a magnet that got part of a fill waits for the rest" {
  var bench = supplied(tank: 29)
  expect bench.say("request nmr-600 40").ends_with("ORDER 1: pump 20 L into nmr-600")
  expect bench.say("done 1 20") == "fill 1 is done: 20 of 20 L went into nmr-600"
  expect bench.say("tank 2000") == "ORDER 2: pump 60 L into nmr-600"
}

test "a failed fill ends the run and stops the pump, and its vessel keeps waiting" {
  var bench = supplied()
  bench.tell(["request squid 10"])
  expect bench.say("failed 1 5")
    == "fill 1 failed: 5 of 50 L went into squid; run 1 ends: its cooling loss of 7 L goes to spins 7"
  expect bench.wait(1m) == ""
  expect bench.say("ready").ends_with("ORDER 2: pump 45 L into squid")
}

test "a fill that's done far short of its order has failed, if its vessel is still urgent" {
  var bench = supplied()
  bench.tell(["request squid 20"])
  expect bench.say("done 1 2").starts_with("fill 1 failed: 2 of 40 L")
  expect bench.say("ready").ends_with("ORDER 2: pump 38 L into squid")
  expect bench.say("done 2 1") == "fill 2 is done: 1 of 38 L went into squid"
  expect bench.raised() == ["ALARM: squid is waiting, but {short_fill_note}"]
}

// The order is for 72 L, and the magnet turns urgent in another four hours.
fn after_a_day_and(confirmation: Str) -> Bench {
  var bench = supplied(tank: 900)
  bench.tell(["request nmr-600 48"])
  _ = bench.wait(24h)
  expect bench.say("bag 0").ends_with("ORDER 1: pump 72 L into nmr-600")
  expect not bench.say(confirmation).contains("ORDER")
  bench
}

const short_fill_note = "it got a short fill, so request it again or cancel"

test "a magnet that got nothing stays in the queue, with an alarm" {
  bench = after_a_day_and("done 1 0")
  expect bench.station.waiting.size == 1 and bench.station.pump is :resting(_, _)
  expect bench.raised() == ["ALARM: nmr-600 is overdue, but {short_fill_note}"]
}

test "nine tenths of an order are enough to leave the queue" {
  expect after_a_day_and("done 1 64").station.waiting.size == 1
  expect after_a_day_and("done 1 65").station.waiting.is_empty()
  var bench = supplied()
  bench.tell(["request squid 20", "done 1 36"])
  expect bench.station.waiting.is_empty()
}

test "a request or a cancel ends a hold, and a level doesn't" {
  var bench = after_a_day_and("done 1 0")
  expect bench.say("level nmr-600 {each(60, 120)}") == ""
  expect bench.raised() == ["ALARM: nmr-600 is overdue, but {short_fill_note}"]

  var canceled = copy bench
  canceled.tell(["cancel nmr-600", "request nmr-600 60"])
  expect bench.say("request nmr-600 60").ends_with("ORDER 2: pump 60 L into nmr-600")
  expect canceled.station.pump is :filling(_, _) and canceled.raised().is_empty()
}

test "a held vessel is like any other while it's urgent, and its next fill ends the hold" {
  var bench = after_a_day_and("done 1 0")
  _ = bench.wait(4h)
  expect bench.raised() == ["ALARM: nmr-600 is urgent, but the bag has no recent reading"]

  var risen = copy bench
  risen.tell(["level nmr-600 100"])
  expect risen.raised() == ["ALARM: nmr-600 is overdue, but {short_fill_note}"]

  expect bench.say("bag 0").ends_with("ORDER 2: pump 72 L into nmr-600")
  bench.tell(["failed 2 30"])
  expect bench.say("ready").ends_with("ORDER 3: pump 42 L into nmr-600")
}

test "a held vessel counts toward no batch, and holds up nobody" {
  var bench = after_a_day_and("done 1 0"), cold = copy bench
  _ = bench.wait(15m)
  bench.tell(["bag 0", "request dewar-2 50"])
  expect bench.say("request dewar-3 10") == "dewar-3 is waiting for 40 L"

  // The magnet is overdue, and its gas wouldn't fit.
  cold.tell(["bag 35000"])
  expect cold.say("request dewar-3 40").ends_with("ORDER 2: pump 10 L into dewar-3")
}

test "a vessel that's still urgent after all of its order stays, and is filled by its next level" {
  var bench = supplied(tank: 900)
  bench.tell(["request squid 55"])
  _ = bench.wait(100h)
  expect bench.say("bag 0").ends_with("ORDER 1: pump 5 L into squid")
  bench.tell(["{each("done", "failed")} 1 5"])
  if bench.station.pump is :stopped { bench.tell(["ready"]) }
  expect bench.raised() == [
    "ALARM: squid is at or below its minimum, but its last level leaves no room, so send a new one or cancel",
  ]
  expect bench.say("level squid 10").ends_with("ORDER 2: pump 50 L into squid")
  bench.tell(["done 2 50"])
  expect bench.station.waiting.is_empty()
}

// The order is for 10 L, and by now the magnet is expected to hold 38 L.
fn filling_an_overdue_magnet() -> Bench {
  var bench = supplied()
  bench.tell(["request squid 50"])
  _ = bench.wait(24h)
  expect bench.say("bag 0").ends_with("ORDER 1: pump 10 L into squid")
  bench
}

test "a vessel that's reported nearly dry during its fill doesn't leave the queue that way" {
  var bench = filling_an_overdue_magnet()
  bench.tell(["level squid 5"])
  expect bench.say("done 1 10").ends_with("ORDER 2: pump 45 L into squid")
}

test "a level during a fill changes nothing unless it's over a litre below the forecast" {
  var bench = filling_an_overdue_magnet()
  before = copy bench.station
  bench.tell(["level squid {each(37, 38, 49, 60)}"])
  expect bench.station == before
  bench.tell(["level squid 36"])
  expect bench.say("done 1 10").ends_with("ORDER 2: pump 14 L into squid")
}

test "a level that came during a failed fill raises its alarm" {
  var bench = filling_an_overdue_magnet()
  bench.tell(["level squid 5", "failed 1 0"])
  expect bench.raised().has("ALARM: squid is at or below its minimum, but the pump is stopped")
}

test "a filled vessel leaves the queue up to the moment that the forecast makes it urgent" {
  // The 40 L above its minimum last for 80 hours from the report.
  for (time, staying) in [(76h - 1ms, 0), (76h, 1)] {
    var bench = supplied()
    bench.tell(["request squid 55"])
    _ = bench.wait(time)
    bench.tell(["bag 0", "done 1 5"])
    expect bench.station.fill_count == 1 and bench.station.waiting.size == staying
  }
}

test "a vessel that fell so fast that it's urgent even when full stays until it has slowed" {
  var bench = supplied()
  bench.tell(["request squid 24"])
  _ = bench.wait(90m)
  bench.tell(["request squid 0", "bag 0", "done 1 60"])
  expect bench.raised()
    == ["ALARM: squid is urgent, but its last level leaves no room, so send a new one or cancel"]
  _ = bench.wait(2h)
  bench.tell(["level squid 59"])
  expect bench.raised().is_empty()
  expect bench.say("bag 0") == "" and bench.station.waiting.size == 1
}

test "the top-ups of a vessel that fell fast end once it has slowed" {
  var bench = supplied()
  bench.tell(["request squid 24"])
  _ = bench.wait(90m)
  bench.tell(["request squid 0", "bag 0", "done 1 60"])

  // From here on it loses 2 L an hour, at which a fill lasts for 20 hours.
  for _ in 0..48 {
    _ = bench.wait(30m)
    bench.tell(["bag 0", "level squid 59"])
    if bench.station.pump is :filling(_, fill) { bench.tell(["done {fill.number} 1"]) }
  }

  expect bench.station.fill_count == 3 and bench.station.waiting.is_empty()
}

test "the hose counts as warm after a late confirmation, or if the clock is set back" {
  var bench = supplied()
  bench.tell(["request squid 20"])
  _ = bench.wait(61m)
  expect bench.say("done 1 40").contains("run 1 ends")
  bench.tell(["bag 0", "request squid 20", "done 2 40"])
  expect bench.wait(-1s).starts_with("run 2 ends")
}

test "asking again keeps one request, and its place" {
  var bench = supplied()
  bench.tell(["request dewar-3 10"])
  _ = bench.wait(24h)
  expect bench.say("request dewar-3 9") == "dewar-3 is waiting for 41 L"
  expect bench.say("bag 0") == "run 1 begins: dewar-3 is overdue; ORDER 1: pump 41 L into dewar-3"
  expect bench.station.waiting.is_empty()
}

test "a magnet that's low keeps its turn when it reports worse news" {
  var bench = Bench { site: example() }
  for line in ["tank 90", "level squid 10", "level nmr-600 40", "level squid 2"] {
    bench.tell([line])
    _ = bench.wait(1s)
  }

  expect bench.say("bag 0").ends_with("ORDER 1: pump 58 L into squid")
  expect bench.say("done 1 58").ends_with("ORDER 2: pump 17 L into nmr-600")
}

// Returns the vessel that's first in the status's table.
fn Bench.first_in_line(self) -> Text {
  status.describe(@site, @station, @now).lines()[4].cut(' ').0
}

test "a vessel that got low by forecast keeps that time until it's reported above its minimum" {
  var bench = Bench {}
  bench.tell(["request dewar-2 50", "request dewar-1 11"])
  _ = bench.wait(2h)
  bench.tell(["level dewar-2 0"])
  _ = bench.wait(1h)

  word = each("level", "request")
  bench.tell(["{word} dewar-1 10", "{word} dewar-2 0"])
  expect bench.first_in_line() == "dewar-1"

  bench.now = start + 4h
  bench.tell(["{word} dewar-1 11", "{word} dewar-1 10"])
  expect bench.first_in_line() == "dewar-2"
}

test "a fill only costs a low vessel its time if it lifts it above its minimum" {
  for (litres, first) in [(10, "squid"), (11, "nmr-600")] {
    var bench = supplied()
    for line in ["request squid 10", "request nmr-600 0", "failed 1 {litres}", "level squid 20"] {
      _ = bench.wait(1s)
      bench.tell([line])
    }

    expect bench.first_in_line() == first
  }
}

test "what can't be so is refused, and changes nothing" {
  var bench = supplied()
  bench.tell(["request squid 20", "done 1 40", "request dewar-3 10"])
  bench.expect_refusal("request flask 1", :unknown_vessel)
  bench.expect_refusal("level flask 1", :unknown_vessel)
  bench.expect_refusal("request squid 60", :already_full)
  bench.expect_refusal("level squid 61", :above_capacity)
  bench.expect_refusal("tank 2001", :above_capacity)
  bench.expect_refusal("done 2 51", :above_capacity)
  bench.expect_refusal("request dewar-3 10", :being_filled)
  bench.expect_refusal("cancel dewar-3", :being_filled)
  bench.expect_refusal("cancel squid", :not_waiting)
  bench.expect_refusal("done 1 40", :not_under_way)
  bench.expect_refusal("failed 3 0", :not_under_way)
  bench.expect_refusal("ready", :not_stopped)
}

test "a canceled request is never filled" {
  var bench = supplied(tank: 0)
  bench.tell(["request squid 20"])
  expect bench.say("cancel squid") == "squid is no longer waiting"
  expect bench.say("tank 2000") == ""
}

test "an order can be confirmed even if site.json has since made its vessel smaller" {
  var bench = supplied(), edited = unwatched()
  bench.tell(["request squid 10"])
  edited.vessels["squid"].capacity = 30
  bench.station.adopt(edited)
  expect bench.say("done 1 50") == "fill 1 is done: 50 of 50 L went into squid"
}

test "a vessel stays after a short fill even if site.json has since made it so small that it's full" {
  var bench = supplied(), edited = unwatched()
  bench.tell(["request squid 10"])
  edited.vessels["squid"].capacity = 30
  bench.station.adopt(edited)
  bench.tell(["{each("done", "failed")} 1 25"])
  expect bench.station.waiting.size == 1
}

// It has lost at least 2 L an hour, which is eight times its usual rate.
fn with_a_fast_magnet() -> Bench {
  var bench = supplied(example())
  bench.tell(["level nmr-600 111"])
  _ = bench.wait(5h)
  bench.tell(["level nmr-600 100", "bag 0"])
  bench
}

test "only a watched vessel's level is kept out of the queue" {
  var bench = supplied(example())
  before = copy bench.station
  expect bench.say("level dewar-1 0") == "" and bench.station == before
  expect bench.watch_line("nmr-600") == "no level"
  expect bench.say("level nmr-600 100") == ""
  expect bench.watch_line("nmr-600") == "100 L, low in 240h00m"
}

test "a watched vessel's rates are kept through a request, a cancel and a fill" {
  var bench = with_a_fast_magnet()
  expect bench.watch_line("nmr-600") == "100 L, low in 30h00m"
  expect bench.say("request nmr-600 90") == "nmr-600 is waiting for 30 L"
  expect bench.watch_line("nmr-600") is none
  bench.tell(["cancel nmr-600"])
  expect bench.watch_line("nmr-600") == "90 L, low in 12h30m"

  bench.tell(["request dewar-3 0", "request nmr-600 90", "done 1 50"])
  expect bench.station.pump is :filling(_, _) and bench.watch_line("nmr-600") is none
  bench.tell(["done 2 28"])
  expect bench.watch_line("nmr-600") == "118 L, low in 19h30m"
}

test "a watched vessel's wait begins at its request, and a cancel ends its hold" {
  var bench = supplied(example())
  bench.tell(["level nmr-600 100"])
  _ = bench.wait(24h)
  bench.tell(["bag 0"])
  expect bench.say("request nmr-600 95") == "nmr-600 is waiting for 25 L"
  bench.tell(["request dewar-3 0", "done 1 50", "done 2 0", "cancel nmr-600"])
  expect bench.say("request nmr-600 95").ends_with("ORDER 3: pump 25 L into nmr-600")
}

test "a watched vessel follows an edit of site.json, and is forgotten with its watch" {
  var bench = with_a_fast_magnet(), edited = example()
  edited.vessels["nmr-600"].minimum = 50
  bench.station.adopt(edited)
  expect bench.watch_line("nmr-600") == "100 L, low in 25h00m"

  edited = unwatched()
  if each(false, true) { edited.vessels.swap_remove("nmr-600") }
  bench.station.adopt(edited)
  bench.station.adopt(example())
  expect bench.watch_line("nmr-600") == "no level"
}

test "a watched vessel joins the queue at refill_at, and its wait begins then" {
  var bench = supplied(example())
  expect bench.say("level nmr-600 61") == "" and bench.wait(30h) == ""
  expect bench.say("level nmr-600 60") == "nmr-600 joins the queue for 60 L"
  expect bench.wait(24h - 1ms) == "" and bench.say("bag 0") == ""
  expect bench.wait(1ms) == "run 1 begins: nmr-600 is overdue; ORDER 1: pump 60 L into nmr-600"
  expect bench.say("done 1 60") == "fill 1 is done: 60 of 60 L went into nmr-600"
  expect bench.station.waiting.is_empty()
}

test "a watched magnet that's reported empty is filled without being asked for" {
  var bench = supplied(example())
  expect bench.say("level nmr-600 0")
    == "nmr-600 joins the queue for 120 L; run 1 begins: nmr-600 is at or below its minimum; ORDER 1: pump 120 L into nmr-600"
}

test "a watched vessel joins once it's urgent, and not when the forecast passes refill_at" {
  var bench = with_a_fast_magnet()
  expect bench.wait(26h - 1ms) == ""
  expect bench.wait(1ms) == "nmr-600 joins the queue for 20 L"
}

test "vessels that join at once do so in order of name, even if they seem full" {
  var bench = supplied(example())
  bench.tell(["level squid 60", "level nmr-600 100"])
  expect bench.wait(240h) == "nmr-600 joins the queue for 20 L; squid joins the queue for 0 L"
  expect bench.raised().has(
    "ALARM: squid is at or below its minimum, but its last level leaves no room, so send a new one or park it"
  )
}

test "a held vessel's alarm advises parking just while a cancel would be refused" {
  var bench = supplied(example())
  bench.tell(["park nmr-600", "level squid 20", "done 1 20"])
  expect bench.raised()
    == ["ALARM: squid is waiting, but it got a short fill, so request it again or park it"]
  bench.expect_refusal("cancel squid", :would_rejoin)

  bench.tell(["level squid 41"])
  expect bench.raised() == ["ALARM: squid is waiting, but {short_fill_note}"]
  expect bench.say("cancel squid") == "squid is no longer waiting"
}

test "a vessel that its fill leaves at refill_at joins again" {
  var bench = supplied(example())
  bench.site.vessels["squid"].watch = site.Watch { ..squid_watch(), refill_at: 56 }
  bench.tell(["level squid 20"])
  expect bench.say("done 1 36")
    == "fill 1 is done: 36 of 40 L went into squid; squid joins the queue for 4 L; ORDER 2: pump 4 L into squid"
}

fn squid_watch() -> site.Watch { example().vessels["squid"].watch else panic("it's watched") }

test "a cancel is refused if the vessel would rejoin at once" {
  var bench = supplied(example(), tank: 0)
  bench.tell([each("level nmr-600 60", "request nmr-600 60")])
  bench.expect_refusal("cancel nmr-600", :would_rejoin)

  bench.tell(["level nmr-600 61"])
  var urgent = copy bench
  expect bench.say("cancel nmr-600") == "nmr-600 is no longer waiting"
  bench.expect_refusal("cancel nmr-600", :not_waiting)
  expect bench.say("level nmr-600 60") == "nmr-600 joins the queue for 60 L"

  _ = urgent.wait(80h)
  urgent.expect_refusal("cancel nmr-600", :would_rejoin)
}

const withdrawal = "nmr-600 is no longer waiting"

test "levels of 61, 60, 61 and 62 do nothing, join, stay and withdraw" {
  var bench = supplied(example())
  for (litres, news) in [
    (61, ""),
    (60, "nmr-600 joins the queue for 60 L"),
    (61, ""),
    (62, withdrawal),
  ] {
    expect bench.say("level nmr-600 {litres}") == news and bench.wait(10m) == ""
  }

  expect bench.watch_line("nmr-600") == "62 L, low in 87h50m"
}

test "the worker doesn't withdraw a vessel that's urgent, or that's being filled" {
  var bench = supplied(example(), tank: 0)
  bench.tell(["level nmr-600 111"])
  _ = bench.wait(1h)
  expect bench.say("level nmr-600 90") == "nmr-600 joins the queue for 30 L"
  expect bench.say("level nmr-600 89") == ""

  var filled = copy bench
  filled.tell(["tank 900", "bag 0"])
  expect filled.say("level nmr-600 120") == "" and filled.station.pump is :filling(_, _)

  _ = bench.wait(2h)
  expect bench.say("level nmr-600 89") == withdrawal
}

test "a person's request is never withdrawn, and keeps the place that the worker's had" {
  var bench = supplied(example())
  bench.tell([each("level nmr-600 60", "request nmr-600 60")])
  _ = bench.wait(23h)
  expect bench.say("request nmr-600 60") == "nmr-600 is waiting for 60 L"
  expect bench.say("level nmr-600 100") == "" and bench.say("bag 0") == ""
  expect bench.wait(30m) == "" and bench.say("bag 0") == ""
  expect bench.wait(30m).ends_with("ORDER 1: pump 20 L into nmr-600")

  // The next request is the worker's again.
  bench.tell(["done 1 20"])
  _ = bench.wait(240h)
  expect bench.say("level nmr-600 60") == "nmr-600 joins the queue for 60 L"
  expect bench.say("level nmr-600 62") == withdrawal
}

test "the worker doesn't withdraw a request whose last fill was under nine tenths of its order" {
  for (confirmation, news) in [
    ("done 1 0", ""),
    ("done 1 71", ""),
    ("failed 1 71", ""),
    ("failed 1 72", withdrawal),
  ] {
    var bench = supplied(example())
    bench.tell(["level nmr-600 40", confirmation])
    expect bench.say("level nmr-600 115") == news
  }
}

test "only the last fill of this request keeps it from being withdrawn" {
  var bench = supplied(example())
  bench.tell(["level nmr-600 40", "failed 1 0"])
  var canceled = copy bench
  bench.tell(["ready", "failed 2 72"])
  expect bench.say("level nmr-600 112") == withdrawal

  canceled.tell(["level nmr-600 100", "cancel nmr-600", "level nmr-600 60"])
  expect canceled.say("level nmr-600 62") == withdrawal
}

test "the worker's request stays in the queue for good once the watch is removed" {
  var bench = supplied(example())
  bench.tell(["level nmr-600 60"])
  bench.station.adopt(unwatched())
  bench.site = each(unwatched(), example())
  bench.station.adopt(bench.site)
  expect bench.say("level nmr-600 100") == "" and bench.station.waiting.size == 1
}

test "a watched vessel has an alarm until it's heard from, and again once that's too old" {
  var bench = supplied(example())
  expect bench.raised()
    == ["ALARM: nmr-600 has no recent level", "ALARM: squid has no recent level"]
  bench.expect_refusal("level nmr-600 121", :above_capacity)
  bench.expect_refusal("request nmr-600 120", :already_full)
  expect bench.is_silent("nmr-600")

  bench.tell([each("level nmr-600 100", "level nmr-600 60", "request nmr-600 100")])
  for (time, is_silent) in [
    (0s, false),
    (6h, false),
    (1ms, true),
    (-6h - 2ms, true),
    (1ms, false),
  ] {
    _ = bench.wait(time)
    expect bench.is_silent("nmr-600") == is_silent and bench.is_silent("squid")
  }
}

test "silence stops no order, and neither joining nor a fill ends it" {
  var bench = supplied(example())
  bench.tell(["level nmr-600 61"])
  expect bench.wait(80h) == "nmr-600 joins the queue for 59 L"
  expect bench.raised() == [
    "ALARM: nmr-600 is urgent, but the bag has no recent reading",
    "ALARM: nmr-600 has no recent level",
    "ALARM: squid has no recent level",
  ]
  expect bench.say("bag 0").ends_with("ORDER 1: pump 59 L into nmr-600")
  expect bench.is_silent("nmr-600")
  bench.tell(["done 1 59"])
  expect bench.station.waiting.is_empty() and bench.is_silent("nmr-600")
}

test "a level during a fill ends the silence, even if the forecast ignores it" {
  var bench = supplied(example())
  bench.tell(["level nmr-600 61"])
  _ = bench.wait(80h)
  bench.tell(["bag 0", "level nmr-600 90"])
  expect not bench.is_silent("nmr-600")
  bench.tell(["done 1 59"])
  expect bench.watch_line("nmr-600") == "120 L, low in 240h00m"
  _ = bench.wait(6h)
  expect not bench.is_silent("nmr-600")

  _ = bench.wait(1ms)
  expect bench.is_silent("nmr-600")
  bench.tell(["level nmr-600 119"])
  expect not bench.is_silent("nmr-600")
}

// Returns the news of the end of a 60 L fill, during which these levels were sent.
fn Bench.fill_with_levels(edit self, levels: [Int], confirmation: Str = "done 1 60") -> Text {
  @tell(["level nmr-600 60", "fill nmr-600"])
  for litres in levels { expect @say("level nmr-600 {litres}") == "" }
  @say(confirmation)
}

test "one false level during a fill doesn't order a second fill into a full magnet" {
  var bench = supplied(example(), tank: 900)
  expect bench.fill_with_levels([0, 90, 120]) == "fill 1 is done: 60 of 60 L went into nmr-600"
  expect bench.watch_line("nmr-600") == "120 L, low in 320h00m"
}

test "the last level during a fill stands only if it's higher than the fill would leave it" {
  expect supplied(example()).fill_with_levels([0, 90]).ends_with("ORDER 2: pump 30 L into nmr-600")
  expect supplied(example()).fill_with_levels([10, 30]).ends_with("ORDER 2: pump 50 L into nmr-600")
  expect supplied(example())
    .fill_with_levels([0, 120, 80])
    .ends_with("ORDER 2: pump 40 L into nmr-600")
}

test "a level during a fill stands for no more than the level before it and the litres delivered" {
  var bench = supplied(example())
  _ = bench.fill_with_levels([20, 0, 120], "failed 1 10")
  bench.tell(["ready"])
  expect bench.say("fill nmr-600").ends_with("ORDER 2: pump 50 L into nmr-600")
}

type Level = Int where 0 <= it <= 120
type LevelWithRoom = Int where 0 <= it < 120

// This plays the magnet itself, and knows nothing of which levels count.
test "whatever a meter says during a fill, its true last word leaves the true level" (
  before: LevelWithRoom,
  false_levels: List<Level>,
  pumped: Level,
  has_failed: Bool,
) {
  var bench = supplied(example())
  bench.tell(["request nmr-600 {before}"])
  if bench.station.pump is :idle { bench.tell(["fill nmr-600"]) }  // An urgent one has its order.
  bench.tell(["tank 0"])
  for litres in false_levels { bench.tell(["level nmr-600 {litres}"]) }

  truth = min(before + pumped, 120)
  bench.tell(["level nmr-600 {truth}", "{if has_failed { "failed" } else { "done" }} 1 {pumped}"])
  if bench.station.waiting.first() is some(rest) {
    expect rest.latest.litres == truth and truth < 120
  } else {
    expect bench.station.watchlist.level_of("nmr-600")?.latest.litres == truth
  }
}

test "parking cancels any request, and ends the hold, the alarms, the levels and the rates" {
  var bench = with_a_fast_magnet()
  bench.tell(["park squid"])
  bench.tell(
    each(
      ["level nmr-600 100"],
      ["tank 0", "level nmr-600 0"],
      ["tank 0", "request nmr-600 0"],
      ["request dewar-3 0", "request nmr-600 99", "done 1 50", "done 2 0"],
    )
  )
  expect bench.say("park nmr-600") == "nmr-600 is parked"
  expect bench.station.waiting.is_empty() and bench.watch_line("nmr-600") == "parked"
  _ = bench.wait(1000h)
  bench.tell(["tank 900", "bag 0"])
  expect bench.say("level nmr-600 0") == "" and bench.raised().is_empty()

  expect bench.say("unpark nmr-600") == "nmr-600 is watched again"
  expect bench.watch_line("nmr-600") == "no level" and bench.is_silent("nmr-600")
  bench.tell(["level nmr-600 100"])
  expect bench.watch_line("nmr-600") == "100 L, low in 240h00m"
}

test "a request unparks its vessel, unless it's refused" {
  var bench = supplied(example())
  bench.tell(["park nmr-600"])
  bench.expect_refusal("request nmr-600 120", :already_full)
  expect bench.say("request nmr-600 100") == "nmr-600 is watched again; nmr-600 is waiting for 20 L"
}

test "parking or unparking twice changes and prints nothing" {
  var bench = supplied(example())
  bench.tell(["park squid", each("tank 900", "level nmr-600 100", "level nmr-600 0")])
  before = copy bench.station
  expect bench.say(each("park squid", "unpark nmr-600")) == "" and bench.station == before
}

test "only a watched vessel can be parked, and not during its fill" {
  var bench = supplied(example())
  bench.tell(["level squid 20", "park nmr-600"])
  bench.expect_refusal("park squid", :being_filled)
  bench.expect_refusal("cancel squid", :being_filled)
  bench.expect_refusal("park dewar-1", :not_watched)
  bench.expect_refusal("unpark dewar-1", :not_watched)
  bench.expect_refusal("park flask", :unknown_vessel)
  bench.expect_refusal("unpark flask", :unknown_vessel)
  bench.expect_refusal("cancel nmr-600", :not_waiting)
  bench.expect_refusal("level nmr-600 121", :above_capacity)
}

const by_hand = "run 1 begins: dewar-2 was started by hand; ORDER 1: pump 60 L into dewar-2"

test "a fill by hand begins a run, which others follow and share the cooling of" {
  var bench = supplied(tank: 900, bag: 5000)
  bench.tell(["request squid 30", "request dewar-2 40"])
  expect bench.say("fill dewar-2") == by_hand
  expect bench.say("done 1 60").ends_with("ORDER 2: pump 30 L into squid")
  bench.tell(["done 2 30"])
  expect bench.wait(15m) == "run 1 ends: its cooling loss of 7 L goes to optics 5, spins 2"
  expect bench.station.supply.tank == 900 - 90 - 9 - 7
}

test "a fill by hand ends a hold, and joins the open run only while the hose is cold" {
  order = "ORDER 2: pump 72 L into nmr-600"
  new_run = "run 1 ends: its cooling loss of 7 L goes to nmr 7; run 2 begins: nmr-600 was started by hand; {order}"
  for (time, news) in [(15m - 1ms, order), (15m, new_run)] {
    var bench = after_a_day_and("done 1 0")
    bench.now = bench.now + time
    expect bench.say("fill nmr-600") == news
    bench.tell(["failed 2 0"])
    expect bench.say("ready").ends_with("ORDER 3: pump 72 L into nmr-600")
  }
}

test "a fill by hand is refused for the first reason that applies" {
  var bench = supplied(example())
  bench.tell(["park nmr-600", "request dewar-2 40", "request dewar-3 10", "level dewar-3 50"])
  bench.tell(["level squid 20", "tank 0"])
  bench.expect_refusal("fill flask", :unknown_vessel)
  bench.expect_refusal("fill squid", :being_filled)
  bench.expect_refusal("fill dewar-2", :pump_busy)
  if each(false, true) {
    bench.tell(["failed 1 0"])
    bench.expect_refusal("fill dewar-2", :pump_stopped)
  }

  bench.expect_refusal("fill dewar-1", :not_waiting)
  bench.expect_refusal("fill nmr-600", :not_waiting)
  bench.expect_refusal("fill dewar-3", :already_full)
}

test "a fill by hand can't override the tank or the bag, and isn't remembered" {
  // It takes 73 L from the tank, and makes 9,750 L of gas.
  for (readings, reason) in [
    ("bag 0", Refusal.no_tank_reading),
    ("tank 373", :no_bag_reading),
    ("tank 372,bag 0", :reserve),
    ("tank 373,bag 30251", :no_room_in_bag),
    ("tank 373,bag 36000,bag 24001", :bag_nearly_full),
  ] {
    var bench = Bench {}
    bench.tell(readings.split(',').list())
    bench.tell(["request dewar-2 40"])
    bench.expect_refusal("fill dewar-2", reason)
    bench.tell(["tank 373", "bag 0", "bag 30250"])
    expect bench.say("fill dewar-2") == by_hand
  }
}

test "only a magnet is filled by hand on a stale tank reading, or from the reserve" {
  var bench = supplied(tank: 73)
  _ = bench.wait(25h)
  bench.tell(["request dewar-2 40", "request nmr-600 60"])
  bench.expect_refusal("fill nmr-600", :no_bag_reading)
  bench.tell(["bag 0"])
  bench.expect_refusal("fill dewar-2", :tank_too_old)
  expect bench.say("fill nmr-600").ends_with("ORDER 1: pump 60 L into nmr-600")
}

test "a refused fill doesn't end a hold or a run, or take over the worker's request" {
  var held = after_a_day_and("done 1 0")
  held.tell(["tank 80"])  // This would do if the hose were still cold.
  held.now = held.now + 15m
  held.expect_refusal("fill nmr-600", :tank_low)

  var watched = supplied(example(), tank: 0)
  watched.tell(["level nmr-600 60"])
  watched.expect_refusal("fill nmr-600", :tank_low)
  expect watched.say("level nmr-600 62") == withdrawal
}

test "a fill by hand makes the request a person's, and reports no level" {
  var bench = supplied(example())
  bench.tell(["level nmr-600 60"])
  _ = bench.wait(7h)
  bench.tell(["bag 0", "fill nmr-600", "failed 1 54"])
  expect bench.is_silent("nmr-600")
  expect bench.say("level nmr-600 114") == "" and bench.station.waiting.size == 1
}

test "a fill by hand gives way to an urgent magnet that's about to get its order" {
  var bench = supplied(example(), tank: each(2000, 29))
  bench.tell_in_one_turn(["request dewar-2 40", "level nmr-600 41", "level squid 20"])
  bench.expect_refusal("fill dewar-2", :pump_busy)
  bench.expect_refusal("fill nmr-600", :pump_busy)
  expect bench.wait(0s).ends_with("L into squid")
}

test "an urgent magnet's own fill by hand is for all its room, or is refused" {
  var bench = supplied(tank: 50)
  bench.tell_in_one_turn(["request nmr-600 41", "request squid 20"])
  bench.expect_refusal("fill squid", :tank_low)
  bench.tell_in_one_turn(["tank 51"])
  expect bench.say("fill squid")
    == "run 1 begins: squid was started by hand; ORDER 1: pump 40 L into squid"
}

test "a fill by hand goes ahead of an urgent dewar, even one that's waiting for room in the bag" {
  var bench = supplied(bag: each(0, 30_000))
  bench.tell_in_one_turn(["request dewar-1 0", "request dewar-2 40"])
  expect bench.say("fill dewar-2") == by_hand
}

test "an urgent magnet that can't be filled doesn't make the pump busy" {
  var bench = supplied(example())
  bench.tell(["level squid 60"])
  expect bench.wait(80h) == "squid joins the queue for 0 L"
  bench.tell(["tank 900", "bag 0", "request dewar-2 40"])
  bench.expect_refusal("fill squid", :already_full)
  expect bench.say("fill dewar-2") == by_hand
}
