// A station with a site and a clock of its own, for tests to drive as the worker does.
import ./alarms
import ./fixtures { example, start, unwatched }
import ./messages { Refusal }
import ./notices { Notice }
import ./site { Litres, Site }
import ./station { Station }
import ./status

pub data Bench { site: Site = unwatched(), station: Station = Station.new(), now: Moment = start }

// Returns a bench that has its first readings. The site is the example, by default with no watches.
// With them, nmr-600 is watched from 60 L, and squid from 40 L.
pub fn supplied(site: Site = unwatched(), tank: Litres = 2000, bag: Litres = 0) -> Bench {
  var bench = Bench { site }
  bench.tell(["tank {tank}", "bag {bag}"])
  bench
}

// Fails if the message is refused.
fn Bench.hear(edit self, line: Str) -> List<Notice> {
  news = @station.apply(@site, messages.parse(line), @now)
  news + @station.request_watched(@site, @now)
}

// Does what's due, and returns all the news.
fn Bench.end_turn(edit self, take news: List<Notice>) -> Text {
  news.append(@station.advance(@site, @now))
  news.map(notice => "{notice}").join("; ")
}

// Sends a message that has to be accepted, and returns what's announced.
pub fn Bench.say(edit self, line: Str) -> Text {
  news = @hear(line)
  @end_turn(news)
}

pub fn Bench.tell(edit self, lines: [Str]) {
  for line in lines { _ = @say(line) }
}

// Takes messages as the worker does those that share a turn, with no order planned between them.
pub fn Bench.tell_in_one_turn(edit self, lines: [Str]) {
  for line in lines { _ = @hear(line) }
}

// The message has to be refused for this reason, and change nothing.
pub fn Bench.expect_refusal(edit self, line: Str, reason: Refusal) {
  before = copy @station
  _ = @hear(line) catch refusal {
    expect refusal == reason and @station == before
    return
  }

  panic("it was accepted: {line}")
}

pub fn Bench.wait(edit self, time: Duration) -> Text {
  @now = @now + time
  news = @station.request_watched(@site, @now)
  @end_turn(news)
}

pub fn Bench.raised(self) -> List<Text> {
  alarms.current(@site, @station, @now).map(alarm => "{alarm}")
}

pub fn Bench.is_silent(self, name: Str) -> Bool {
  @raised().has("ALARM: {name} has no recent level")
}

// Returns what the status says of a vessel that's watched and not in the queue.
pub fn Bench.watch_line(self, name: Str) -> Text? {
  text = status.describe(@site, @station, @now)
  text.lines().filter_map(line => line.strip_prefix("watching {name}: ")).first()
}

// Returns a bench on which nmr-600 has waited for a day, and this has ended its fill of 72 L. With
// nothing delivered, it turns urgent in another four hours.
pub fn after_a_day_and(confirmation: Str) -> Bench {
  var bench = supplied(tank: 900)
  bench.tell(["request nmr-600 48"])
  _ = bench.wait(24h)
  expect bench.say("bag 0").ends_with("ORDER 1: pump 72 L into nmr-600")
  expect not bench.say(confirmation).contains("ORDER")
  bench
}
