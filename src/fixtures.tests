// What the tests of several modules share.
import ./requests { Reading, Request }
import ./site { Litres, Name, Site }

pub const example_json: Str = embed "../example/site.json"

// 2027-03-01 at 09:00 UTC.
pub const start = Moment.from_seconds(1_803_891_600)

pub fn example() -> Site {
  site.parse(example_json) catch _ { panic("the example is valid") }
}

// Returns a request for one of the example's vessels.
pub fn asked(name: Name, level: Litres, at: Moment = start) -> Request {
  Request.new(name, example().vessels[name], Reading { litres: level, at })
}
