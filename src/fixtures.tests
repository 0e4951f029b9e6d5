// What the tests of several modules share.
import ./requests { Reading, Request }
import ./site { Litres, Name, Site }

pub const example_json: Str = embed "../example/site.json"

// The example, with no vessel watched.
pub const unwatched_json: Text = example_json
  .replace(",\n      \"watch\": \{ \"refill_at\": 60, \"reading_lasts\": \"6h\" }", "")
  .replace(",\n      \"watch\": \{ \"refill_at\": 40, \"reading_lasts\": \"6h\" }", "")

// 2027-03-01 at 09:00 UTC.
pub const start = Moment.from_seconds(1_803_891_600)

pub fn example() -> Site {
  site.parse(example_json) catch _ { panic("the example is valid") }
}

pub fn unwatched() -> Site {
  site.parse(unwatched_json) catch _ { panic("the example is valid without its watches") }
}

// Returns a request for one of the example's vessels.
pub fn asked(name: Name, level: Litres, at: Moment = start) -> Request {
  Request.new(name, example().vessels[name], Reading { litres: level, at })
}
