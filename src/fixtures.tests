// What the tests of several modules share.
import ./site { Site }

pub const example_json: Str = embed "../example/site.json"

pub fn example() -> Site {
  site.parse(example_json) catch _ { panic("the example is valid") }
}
