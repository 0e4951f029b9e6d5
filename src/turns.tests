// How a waiting vessel keeps its turn.
import ./benches { Bench, supplied }
import ./fixtures { example, start }
import ./status

// Returns the vessel that's first in the status's table.
fn Bench.first_in_line(self) -> Text {
  status.describe(@site, @station, @now).lines()[4].cut(' ').0
}

test "asking again keeps one request, and its place" {
  var bench = supplied()
  bench.tell(["request dewar-3 10"])
  _ = bench.wait(24h)
  expect bench.say("request dewar-3 9") == "dewar-3 is waiting for 41 L"
  expect bench.say("bag 0") == "run 1 begins: dewar-3 is overdue; ORDER 1: pump 41 L into dewar-3"
  expect bench.station.waiting.is_empty()
}

test "a magnet that's low keeps its turn when it reports worse news" {
  var bench = Bench { site: example() }
  for line in ["tank 90", "level squid 10", "level nmr-600 40", "level squid 2"] {
    bench.tell([line])
    _ = bench.wait(1s)
  }

  expect bench.say("bag 0").ends_with("ORDER 1: pump 58 L into squid")
  expect bench.say("done 1 58").ends_with("ORDER 2: pump 17 L into nmr-600")
}

test "a vessel that got low by forecast keeps that time until it's reported above its minimum" {
  var bench = Bench {}
  bench.tell(["request dewar-2 50", "request dewar-1 11"])
  _ = bench.wait(2h)
  bench.tell(["level dewar-2 0"])
  _ = bench.wait(1h)

  word = each("level", "request")
  bench.tell(["{word} dewar-1 10", "{word} dewar-2 0"])
  expect bench.first_in_line() == "dewar-1"

  bench.now = start + 4h
  bench.tell(["{word} dewar-1 11", "{word} dewar-1 10"])
  expect bench.first_in_line() == "dewar-2"
}

test "a fill only costs a low vessel its time if it lifts it above its minimum" {
  for (litres, first) in [(10, "squid"), (11, "nmr-600")] {
    var bench = supplied()
    for line in ["request squid 10", "request nmr-600 0", "failed 1 {litres}", "level squid 20"] {
      _ = bench.wait(1s)
      bench.tell([line])
    }

    expect bench.first_in_line() == first
  }
}
