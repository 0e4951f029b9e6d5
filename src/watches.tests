// Watched vessels: their levels, joining, withdrawal, silence and parking, in that order.
import ./benches { Bench, supplied }
import ./fixtures { example, unwatched }
import ./site

const withdrawal = "nmr-600 is no longer waiting"

fn squid_watch() -> site.Watch { example().vessels["squid"].watch else panic("it's watched") }

// It has lost at least 2 L an hour, which is eight times its usual rate.
fn with_a_fast_magnet() -> Bench {
  var bench = supplied(example())
  bench.tell(["level nmr-600 111"])
  _ = bench.wait(5h)
  bench.tell(["level nmr-600 100", "bag 0"])
  bench
}

test "only a watched vessel's level is kept out of the queue" {
  var bench = supplied(example())
  before = copy bench.station
  expect bench.say("level dewar-1 0") == "" and bench.station == before
  expect bench.watch_line("nmr-600") == "no level"
  expect bench.say("level nmr-600 100") == ""
  expect bench.watch_line("nmr-600") == "100 L, low in 240h00m"
}

test "a watched vessel's rates are kept through a request, a cancel and a fill" {
  var bench = with_a_fast_magnet()
  expect bench.watch_line("nmr-600") == "100 L, low in 30h00m"
  expect bench.say("request nmr-600 90") == "nmr-600 is waiting for 30 L"
  expect bench.watch_line("nmr-600") is none
  bench.tell(["cancel nmr-600"])
  expect bench.watch_line("nmr-600") == "90 L, low in 12h30m"

  bench.tell(["request dewar-3 0", "request nmr-600 90", "done 1 50"])
  expect bench.station.pump is :filling(_, _) and bench.watch_line("nmr-600") is none
  bench.tell(["done 2 28"])
  expect bench.watch_line("nmr-600") == "118 L, low in 19h30m"
}

test "a watched vessel follows an edit of site.json, and is forgotten with its watch" {
  var bench = with_a_fast_magnet(), edited = example()
  edited.vessels["nmr-600"].minimum = 50
  bench.station.adopt(edited)
  expect bench.watch_line("nmr-600") == "100 L, low in 25h00m"

  edited = unwatched()
  if each(false, true) { edited.vessels.swap_remove("nmr-600") }
  bench.station.adopt(edited)
  bench.station.adopt(example())
  expect bench.watch_line("nmr-600") == "no level"
}

test "a watched vessel joins the queue at refill_at, and its wait begins then" {
  var bench = supplied(example())
  expect bench.say("level nmr-600 61") == "" and bench.wait(30h) == ""
  expect bench.say("level nmr-600 60") == "nmr-600 joins the queue for 60 L"
  expect bench.wait(24h - 1ms) == "" and bench.say("bag 0") == ""
  expect bench.wait(1ms) == "run 1 begins: nmr-600 is overdue; ORDER 1: pump 60 L into nmr-600"
  expect bench.say("done 1 60") == "fill 1 is done: 60 of 60 L went into nmr-600"
  expect bench.station.waiting.is_empty()
}

test "a watched magnet that's reported empty is filled without being asked for" {
  var bench = supplied(example())
  expect bench.say("level nmr-600 0")
    == "nmr-600 joins the queue for 120 L; run 1 begins: nmr-600 is at or below its minimum; ORDER 1: pump 120 L into nmr-600"
}

test "a watched vessel joins once it's urgent, and not when the forecast passes refill_at" {
  var bench = with_a_fast_magnet()
  expect bench.wait(26h - 1ms) == ""
  expect bench.wait(1ms) == "nmr-600 joins the queue for 20 L"
}

test "vessels that join at once do so in order of name, even if they seem full" {
  var bench = supplied(example())
  bench.tell(["level squid 60", "level nmr-600 100"])
  expect bench.wait(240h) == "nmr-600 joins the queue for 20 L; squid joins the queue for 0 L"
  expect bench.raised().has(
    "ALARM: squid is at or below its minimum, but its last level leaves no room, so send a new one or park it"
  )
}

test "a vessel that its fill leaves at refill_at joins again" {
  var bench = supplied(example())
  bench.site.vessels["squid"].watch = site.Watch { ..squid_watch(), refill_at: 56 }
  bench.tell(["level squid 20"])
  expect bench.say("done 1 36")
    == "fill 1 is done: 36 of 40 L went into squid; squid joins the queue for 4 L; ORDER 2: pump 4 L into squid"
}

test "a cancel is refused if the vessel would rejoin at once" {
  var bench = supplied(example(), tank: 0)
  bench.tell([each("level nmr-600 60", "request nmr-600 60")])
  bench.expect_refusal("cancel nmr-600", :would_rejoin)

  bench.tell(["level nmr-600 61"])
  var urgent = copy bench
  expect bench.say("cancel nmr-600") == "nmr-600 is no longer waiting"
  bench.expect_refusal("cancel nmr-600", :not_waiting)
  expect bench.say("level nmr-600 60") == "nmr-600 joins the queue for 60 L"

  _ = urgent.wait(80h)
  urgent.expect_refusal("cancel nmr-600", :would_rejoin)
}

test "levels of 61, 60, 61 and 62 do nothing, join, stay and withdraw" {
  var bench = supplied(example())
  for (litres, news) in [
    (61, ""),
    (60, "nmr-600 joins the queue for 60 L"),
    (61, ""),
    (62, withdrawal),
  ] {
    expect bench.say("level nmr-600 {litres}") == news and bench.wait(10m) == ""
  }

  expect bench.watch_line("nmr-600") == "62 L, low in 87h50m"
}

test "the worker doesn't withdraw a vessel that's urgent, or that's being filled" {
  var bench = supplied(example(), tank: 0)
  bench.tell(["level nmr-600 111"])
  _ = bench.wait(1h)
  expect bench.say("level nmr-600 90") == "nmr-600 joins the queue for 30 L"
  expect bench.say("level nmr-600 89") == ""

  var filled = copy bench
  filled.tell(["tank 900", "bag 0"])
  expect filled.say("level nmr-600 120") == "" and filled.station.pump is :filling(_, _)

  _ = bench.wait(2h)
  expect bench.say("level nmr-600 89") == withdrawal
}

test "a person's request is never withdrawn, and keeps the place that the worker's had" {
  var bench = supplied(example())
  bench.tell([each("level nmr-600 60", "request nmr-600 60")])
  _ = bench.wait(23h)
  expect bench.say("request nmr-600 60") == "nmr-600 is waiting for 60 L"
  expect bench.say("level nmr-600 100") == "" and bench.say("bag 0") == ""
  expect bench.wait(30m) == "" and bench.say("bag 0") == ""
  expect bench.wait(30m).ends_with("ORDER 1: pump 20 L into nmr-600")

  // The next request is the worker's again.
  bench.tell(["done 1 20"])
  _ = bench.wait(240h)
  expect bench.say("level nmr-600 60") == "nmr-600 joins the queue for 60 L"
  expect bench.say("level nmr-600 62") == withdrawal
}

test "the worker doesn't withdraw a request whose last fill was under nine tenths of its order" {
  for (confirmation, news) in [
    ("done 1 0", ""),
    ("done 1 71", ""),
    ("failed 1 71", ""),
    ("failed 1 72", withdrawal),
  ] {
    var bench = supplied(example())
    bench.tell(["level nmr-600 40", confirmation])
    expect bench.say("level nmr-600 115") == news
  }
}

test "only the last fill of this request keeps it from being withdrawn" {
  var bench = supplied(example())
  bench.tell(["level nmr-600 40", "failed 1 0"])
  var canceled = copy bench
  bench.tell(["ready", "failed 2 72"])
  expect bench.say("level nmr-600 112") == withdrawal

  canceled.tell(["level nmr-600 100", "cancel nmr-600", "level nmr-600 60"])
  expect canceled.say("level nmr-600 62") == withdrawal
}

test "the worker's request stays in the queue for good once the watch is removed" {
  var bench = supplied(example())
  bench.tell(["level nmr-600 60"])
  bench.station.adopt(unwatched())
  bench.site = each(unwatched(), example())
  bench.station.adopt(bench.site)
  expect bench.say("level nmr-600 100") == "" and bench.station.waiting.size == 1
}

test "a watched vessel has an alarm until it's heard from, and again once that's too old" {
  var bench = supplied(example())
  expect bench.raised()
    == ["ALARM: nmr-600 has no recent level", "ALARM: squid has no recent level"]
  bench.expect_refusal("level nmr-600 121", :above_capacity)
  bench.expect_refusal("request nmr-600 120", :already_full)
  expect bench.is_silent("nmr-600")

  bench.tell([each("level nmr-600 100", "level nmr-600 60", "request nmr-600 100")])
  for (time, is_silent) in [
    (0s, false),
    (6h, false),
    (1ms, true),
    (-6h - 2ms, true),
    (1ms, false),
  ] {
    _ = bench.wait(time)
    expect bench.is_silent("nmr-600") == is_silent and bench.is_silent("squid")
  }
}

test "silence stops no order, and neither joining nor a fill ends it" {
  var bench = supplied(example())
  bench.tell(["level nmr-600 61"])
  expect bench.wait(80h) == "nmr-600 joins the queue for 59 L"
  expect bench.raised() == [
    "ALARM: nmr-600 is urgent, but the bag has no recent reading",
    "ALARM: nmr-600 has no recent level",
    "ALARM: squid has no recent level",
  ]
  expect bench.say("bag 0").ends_with("ORDER 1: pump 59 L into nmr-600")
  expect bench.is_silent("nmr-600")
  bench.tell(["done 1 59"])
  expect bench.station.waiting.is_empty() and bench.is_silent("nmr-600")
}

test "parking cancels any request, and ends the hold, the alarms, the levels and the rates" {
  var bench = with_a_fast_magnet()
  bench.tell(["park squid"])
  bench.tell(
    each(
      ["level nmr-600 100"],
      ["tank 0", "level nmr-600 0"],
      ["tank 0", "request nmr-600 0"],
      ["request dewar-3 0", "request nmr-600 99", "done 1 50", "done 2 0"],
    )
  )
  expect bench.say("park nmr-600") == "nmr-600 is parked"
  expect bench.station.waiting.is_empty() and bench.watch_line("nmr-600") == "parked"
  _ = bench.wait(1000h)
  bench.tell(["tank 900", "bag 0"])
  expect bench.say("level nmr-600 0") == "" and bench.raised().is_empty()

  expect bench.say("unpark nmr-600") == "nmr-600 is watched again"
  expect bench.watch_line("nmr-600") == "no level" and bench.is_silent("nmr-600")
  bench.tell(["level nmr-600 100"])
  expect bench.watch_line("nmr-600") == "100 L, low in 240h00m"
}

test "a request unparks its vessel, unless it's refused" {
  var bench = supplied(example())
  bench.tell(["park nmr-600"])
  bench.expect_refusal("request nmr-600 120", :already_full)
  expect bench.say("request nmr-600 100") == "nmr-600 is watched again; nmr-600 is waiting for 20 L"
}

test "parking or unparking twice changes and prints nothing" {
  var bench = supplied(example())
  bench.tell(["park squid", each("tank 900", "level nmr-600 100", "level nmr-600 0")])
  before = copy bench.station
  expect bench.say(each("park squid", "unpark nmr-600")) == "" and bench.station == before
}

test "only a watched vessel can be parked, and not during its fill" {
  var bench = supplied(example())
  bench.tell(["level squid 20", "park nmr-600"])
  bench.expect_refusal("park squid", :being_filled)
  bench.expect_refusal("cancel squid", :being_filled)
  bench.expect_refusal("park dewar-1", :not_watched)
  bench.expect_refusal("unpark dewar-1", :not_watched)
  bench.expect_refusal("park flask", :unknown_vessel)
  bench.expect_refusal("unpark flask", :unknown_vessel)
  bench.expect_refusal("cancel nmr-600", :not_waiting)
  bench.expect_refusal("level nmr-600 121", :above_capacity)
}
