// What the tests of several modules share.
import json
import ./forecasts { Forecast, Reading }
import ./requests { Request }
import ./site { Litres, Name, Site }

pub const example_json: Str = embed "../example/site.json"

// The example, with no vessel watched.
pub const unwatched_json: Text = without_watches(example_json)

fn tree_of(source: Str) -> json.Tree {
  json.parse(source).tree() catch e { panic("a test's JSON is valid: {e}") }
}

fn without_watches(source: Str) -> Text {
  var tree = tree_of(source)
  for name in example().vessels.keys() { _ = tree.remove_at(["vessels", name, "watch"]) }
  tree.json()
}

// Returns the JSON in `source`, with the JSON in `value` put at `path`.
pub fn with_value(source: Str, path: [Str], value: Str) -> Text {
  var tree = tree_of(source)
  if not tree.put_at(path, tree_of(value)) { panic("the path only leads through objects") }
  tree.json()
}

// Returns a site.json in which this vessel is watched.
pub fn with_watch(source: Str, name: Str, refill_at: Int, reading_lasts: Str) -> Text {
  watch = json.object().put("refill_at", refill_at).text("reading_lasts", reading_lasts).finish()
  with_value(source, ["vessels", name, "watch"], watch)
}

// 2027-03-01 at 09:00 UTC.
pub const start = Moment.from_seconds(1_803_891_600)

pub fn example() -> Site {
  site.parse(example_json) catch _ { panic("the example is valid") }
}

pub fn unwatched() -> Site {
  site.parse(unwatched_json) catch _ { panic("the example is valid without its watches") }
}

// Returns the forecast of one of the example's vessels, after its first report.
pub fn reported(name: Name, level: Litres, at: Moment = start) -> Forecast {
  Forecast.new(name, example().vessels[name], Reading { litres: level, at })
}

// Returns a person's request for one of the example's vessels.
pub fn asked(name: Name, level: Litres, at: Moment = start) -> Request {
  Request { forecast: reported(name, level, at), asked_at: at }
}
