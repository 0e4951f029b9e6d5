// Fills that deliver under nine tenths of their order, and the holds that follow.
import ./benches { after_a_day_and, supplied }
import ./fixtures { example, unwatched }

const short_fill_note = "it got a short fill, so request it again or cancel"

test "nine tenths of an order are enough to leave the queue" {
  expect after_a_day_and("done 1 64").station.waiting.size == 1
  expect after_a_day_and("done 1 65").station.waiting.is_empty()
  var bench = supplied()
  bench.tell(["request squid 20", "done 1 36"])
  expect bench.station.waiting.is_empty()
}

test "a fill that's done far short of its order has failed, if its vessel is still urgent" {
  var bench = supplied()
  bench.tell(["request squid 20"])
  expect bench.say("done 1 2").starts_with("fill 1 failed: 2 of 40 L")
  expect bench.say("ready").ends_with("ORDER 2: pump 38 L into squid")
  expect bench.say("done 2 1") == "fill 2 is done: 1 of 38 L went into squid"
  expect bench.raised() == ["ALARM: squid is waiting, but {short_fill_note}"]
}

test "a magnet that got nothing stays in the queue, with an alarm" {
  bench = after_a_day_and("done 1 0")
  expect bench.station.waiting.size == 1 and bench.station.pump is :resting(_, _)
  expect bench.raised() == ["ALARM: nmr-600 is overdue, but {short_fill_note}"]
}

test "a vessel stays after a short fill even if site.json has since made it so small that it's full" {
  var bench = supplied(), edited = unwatched()
  bench.tell(["request squid 10"])
  edited.vessels["squid"].capacity = 30
  bench.station.adopt(edited)
  bench.tell(["{each("done", "failed")} 1 25"])
  expect bench.station.waiting.size == 1
}

test "a held vessel is like any other while it's urgent, and its next fill ends the hold" {
  var bench = after_a_day_and("done 1 0")
  _ = bench.wait(4h)
  expect bench.raised() == ["ALARM: nmr-600 is urgent, but the bag has no recent reading"]

  var risen = copy bench
  risen.tell(["level nmr-600 100"])
  expect risen.raised() == ["ALARM: nmr-600 is overdue, but {short_fill_note}"]

  expect bench.say("bag 0").ends_with("ORDER 2: pump 72 L into nmr-600")
  bench.tell(["failed 2 30"])
  expect bench.say("ready").ends_with("ORDER 3: pump 42 L into nmr-600")
}

test "a held vessel counts toward no batch, and holds up nobody" {
  var bench = after_a_day_and("done 1 0"), cold = copy bench
  _ = bench.wait(15m)
  bench.tell(["bag 0", "request dewar-2 50"])
  expect bench.say("request dewar-3 10") == "dewar-3 is waiting for 40 L"

  // The magnet is overdue, and its gas wouldn't fit.
  cold.tell(["bag 35000"])
  expect cold.say("request dewar-3 40").ends_with("ORDER 2: pump 10 L into dewar-3")
}

test "a held vessel's alarm advises parking just while a cancel would be refused" {
  var bench = supplied(example())
  bench.tell(["park nmr-600", "level squid 20", "done 1 20"])
  expect bench.raised()
    == ["ALARM: squid is waiting, but it got a short fill, so request it again or park it"]
  bench.expect_refusal("cancel squid", :would_rejoin)

  bench.tell(["level squid 41"])
  expect bench.raised() == ["ALARM: squid is waiting, but {short_fill_note}"]
  expect bench.say("cancel squid") == "squid is no longer waiting"
}

test "a request or a cancel ends a hold, and a level doesn't" {
  var bench = after_a_day_and("done 1 0")
  expect bench.say("level nmr-600 {each(60, 120)}") == ""
  expect bench.raised() == ["ALARM: nmr-600 is overdue, but {short_fill_note}"]

  var canceled = copy bench
  canceled.tell(["cancel nmr-600", "request nmr-600 60"])
  expect bench.say("request nmr-600 60").ends_with("ORDER 2: pump 60 L into nmr-600")
  expect canceled.station.pump is :filling(_, _) and canceled.raised().is_empty()
}

test "a watched vessel's wait begins at its request, and a cancel ends its hold" {
  var bench = supplied(example())
  bench.tell(["level nmr-600 100"])
  _ = bench.wait(24h)
  bench.tell(["bag 0"])
  expect bench.say("request nmr-600 95") == "nmr-600 is waiting for 25 L"
  bench.tell(["request dewar-3 0", "done 1 50", "done 2 0", "cancel nmr-600"])
  expect bench.say("request nmr-600 95").ends_with("ORDER 3: pump 25 L into nmr-600")
}

test "a fill by hand ends a hold, and joins the open run only while the hose is cold" {
  order = "ORDER 2: pump 72 L into nmr-600"
  new_run = "run 1 ends: its cooling loss of 7 L goes to nmr 7; run 2 begins: nmr-600 was started by hand; {order}"
  for (time, news) in [(15m - 1ms, order), (15m, new_run)] {
    var bench = after_a_day_and("done 1 0")
    bench.now = bench.now + time
    expect bench.say("fill nmr-600") == news
    bench.tell(["failed 2 0"])
    expect bench.say("ready").ends_with("ORDER 3: pump 72 L into nmr-600")
  }
}
