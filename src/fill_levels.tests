// Levels that come during a vessel's own fill.
import ./benches { Bench, supplied }
import ./fixtures { example }

// The order is for 10 L, and by now the magnet is expected to hold 38 L.
fn filling_an_overdue_magnet() -> Bench {
  var bench = supplied()
  bench.tell(["request squid 50"])
  _ = bench.wait(24h)
  expect bench.say("bag 0").ends_with("ORDER 1: pump 10 L into squid")
  bench
}

// Returns the news of the end of a 60 L fill, during which these levels were sent.
fn Bench.fill_with_levels(edit self, levels: [Int], confirmation: Str = "done 1 60") -> Text {
  @tell(["level nmr-600 60", "fill nmr-600"])
  for litres in levels { expect @say("level nmr-600 {litres}") == "" }
  @say(confirmation)
}

type Level = Int where 0 <= it <= 120
type LevelWithRoom = Int where 0 <= it < 120

test "a vessel that's reported nearly dry during its fill doesn't leave the queue that way" {
  var bench = filling_an_overdue_magnet()
  bench.tell(["level squid 5"])
  expect bench.say("done 1 10").ends_with("ORDER 2: pump 45 L into squid")
}

test "a level during a fill changes nothing unless it's over a litre below the forecast" {
  var bench = filling_an_overdue_magnet()
  before = copy bench.station
  bench.tell(["level squid {each(37, 38, 49, 60)}"])
  expect bench.station == before
  bench.tell(["level squid 36"])
  expect bench.say("done 1 10").ends_with("ORDER 2: pump 14 L into squid")
}

test "a level that came during a failed fill raises its alarm" {
  var bench = filling_an_overdue_magnet()
  bench.tell(["level squid 5", "failed 1 0"])
  expect bench.raised().has("ALARM: squid is at or below its minimum, but the pump is stopped")
}

test "a level during a fill ends the silence, even if the forecast ignores it" {
  var bench = supplied(example())
  bench.tell(["level nmr-600 61"])
  _ = bench.wait(80h)
  bench.tell(["bag 0", "level nmr-600 90"])
  expect not bench.is_silent("nmr-600")
  bench.tell(["done 1 59"])
  expect bench.watch_line("nmr-600") == "120 L, low in 240h00m"
  _ = bench.wait(6h)
  expect not bench.is_silent("nmr-600")

  _ = bench.wait(1ms)
  expect bench.is_silent("nmr-600")
  bench.tell(["level nmr-600 119"])
  expect not bench.is_silent("nmr-600")
}

test "one false level during a fill doesn't order a second fill into a full magnet" {
  var bench = supplied(example(), tank: 900)
  expect bench.fill_with_levels([0, 90, 120]) == "fill 1 is done: 60 of 60 L went into nmr-600"
  expect bench.watch_line("nmr-600") == "120 L, low in 320h00m"
}

test "the last level during a fill stands only if it's higher than the fill would leave it" {
  expect supplied(example()).fill_with_levels([0, 90]).ends_with("ORDER 2: pump 30 L into nmr-600")
  expect supplied(example()).fill_with_levels([10, 30]).ends_with("ORDER 2: pump 50 L into nmr-600")
  expect supplied(example())
    .fill_with_levels([0, 120, 80])
    .ends_with("ORDER 2: pump 40 L into nmr-600")
}

test "a level during a fill stands for no more than the level before it and the litres delivered" {
  var bench = supplied(example())
  _ = bench.fill_with_levels([20, 0, 120], "failed 1 10")
  bench.tell(["ready"])
  expect bench.say("fill nmr-600").ends_with("ORDER 2: pump 50 L into nmr-600")
}

// This plays the magnet itself, and knows nothing of which levels count.
test "whatever a meter says during a fill, its true last word leaves the true level" (
  before: LevelWithRoom,
  false_levels: List<Level>,
  pumped: Level,
  has_failed: Bool,
) {
  var bench = supplied(example())
  bench.tell(["request nmr-600 {before}"])
  if bench.station.pump is :idle { bench.tell(["fill nmr-600"]) }  // An urgent one has its order.
  bench.tell(["tank 0"])
  for litres in false_levels { bench.tell(["level nmr-600 {litres}"]) }

  truth = min(before + pumped, 120)
  bench.tell(["level nmr-600 {truth}", "{if has_failed { "failed" } else { "done" }} 1 {pumped}"])
  if bench.station.waiting.first() is some(rest) {
    expect rest.forecast.latest.litres == truth and truth < 120
  } else {
    expect bench.station.watchlist.forecast_of("nmr-600")?.latest.litres == truth
  }
}
