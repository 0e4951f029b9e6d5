// Sites as the auditor knows them. They're plain numbers, which reach the station
// only by way of site.json.
import random
import ./site { Site }

pub data ModelVessel {
  name: Text,
  group: Text,
  is_magnet: Bool,
  capacity: Int,
  minimum: Int,
  ml_per_hour: Int,
}

pub data ModelWatch { refill_at: Int, reading_lasts: Duration }

pub data ModelSite {
  reserve: Int = 300,
  tank_reading_lasts: Duration = 24h,
  bag_capacity: Int = 40_000,
  pause_at: Int = 36_000,
  resume_at: Int = 24_000,
  bag_reading_lasts: Duration = 30m,
  cooling_loss: Int = 7,
  flash_percent: Int = 10,
  stays_cold: Duration = 15m,
  longest_fill: Duration = 1h,
  batch_size: Int = 3,
  longest_wait: Duration = 24h,
  urgent_within: Duration = 4h,
  vessels: List<ModelVessel>,
  watches: Map<Text, ModelWatch> = Map(),
}

pub const vessel_count = 5

pub fn unwatched() -> ModelSite {
  rows = [
    ("nmr-600", "nmr", true, 120, 40, 250),
    ("squid", "spins", true, 60, 20, 500),
    ("dewar-1", "optics", false, 100, 10, 1000),
    ("dewar-2", "optics", false, 100, 10, 100),
    ("dewar-3", "spins", false, 50, 0, 0),
  ]

  ModelSite {
    vessels: rows.map(((name, group, is_magnet, capacity, minimum, ml_per_hour)) => ModelVessel {
      name,
      group,
      is_magnet,
      capacity,
      minimum,
      ml_per_hour,
    }),
  }
}

pub fn example() -> ModelSite {
  var model = unwatched()
  model.watches["nmr-600"] = ModelWatch { refill_at: 60, reading_lasts: 6h }
  model.watches["squid"] = ModelWatch { refill_at: 40, reading_lasts: 6h }
  model
}

fn pick<T: Copy>(edit rng: random.Rng, choices: [T]) -> T { choices[rng.below(choices.size)] }

// The choices include the ends of each setting's range, and vessels that are urgent even when full.
pub fn generated(edit rng: random.Rng) -> ModelSite {
  var vessels = List<ModelVessel>()
  for at in 0..vessel_count {
    capacity = pick(edit rng, [1, 10, 50, 60, 100, 137])
    vessels.push(ModelVessel {
      name: "vessel-{at}",
      group: "group-{rng.below(3)}",
      is_magnet: rng.below(2) == 0,
      capacity,
      minimum: rng.below(capacity) / pick(edit rng, [1, 3]),
      ml_per_hour: pick(edit rng, [0, 0, 7, 100, 500, 1000, 30_000]),
    })
  }

  cooling_loss = pick(edit rng, [0, 1, 7, 20])
  flash_percent = pick(edit rng, [0, 1, 10, 33, 100])
  largest = vessels.map(vessel => vessel.capacity).max() else panic("there are five")
  most_gas = (cooling_loss + (largest * flash_percent + 99) / 100) * 750
  fortieth = max(most_gas, 1).ceil_div(40) * pick(edit rng, [1, 2, 5])
  pause = pick(edit rng, [20, 36, 40])
  ModelSite {
    reserve: pick(edit rng, [0, 1, 150, 300, 550]),
    tank_reading_lasts: pick(edit rng, [15m, 24h, 100h, 100_000h]),
    bag_capacity: fortieth * 40,
    pause_at: fortieth * pause,
    resume_at: fortieth * pick(edit rng, [0, 15, pause - 1]),
    bag_reading_lasts: pick(edit rng, [5m, 30m, 48h]),
    cooling_loss,
    flash_percent,
    stays_cold: pick(edit rng, [5m, 15m, 2h]),
    longest_fill: pick(edit rng, [15m, 1h, 24h]),
    batch_size: 1 + rng.below(6),
    longest_wait: pick(edit rng, [90m, 24h, 1000h]),
    urgent_within: pick(edit rng, [5m, 4h, 30h]),
    vessels,
  }
}

// Watches most of the vessels that have room for a refill_at, which may be at either end of that.
pub fn ModelSite.add_watches(edit self, edit rng: random.Rng) {
  for vessel in @vessels {
    choices = vessel.capacity - vessel.minimum - 1
    if choices == 0 or rng.below(4) == 0 { continue }
    @watches[vessel.name] = ModelWatch {
      refill_at: vessel.minimum + pick(edit rng, [1, choices, 1 + rng.below(choices)]),
      reading_lasts: pick(edit rng, [15m, 6h, 100h]),
    }
  }
}

fn ModelSite.watch_json(self, vessel: ModelVessel) -> Text {
  watch = @watches.get(vessel.name) else return ""
  ", \"watch\": \{ \"refill_at\": {watch.refill_at}, \"reading_lasts\": \"{watch.reading_lasts}\" }"
}

// What's lost to the bag while `litres` are delivered.
pub fn ModelSite.flash(self, litres: Int) -> Int { (litres * @flash_percent + 99) / 100 }

pub fn ModelSite.to_site(self) -> Site {
  members = @vessels.map(vessel => """
    "{vessel.name}": \{ "group": "{vessel.group}", "capacity": {vessel.capacity},
      "kind": "{if vessel.is_magnet { "magnet" } else { "routine" }}", "minimum": {vessel.minimum},
      "boil_off_ml_per_hour": {vessel.ml_per_hour}{@watch_json(vessel)} }
    """)
  source = """
    \{
      "tank": \{ "capacity": 2000, "reserve": {@reserve},
        "reading_lasts": "{@tank_reading_lasts}" },
      "bag": \{ "capacity": {@bag_capacity}, "pause_at": {@pause_at}, "resume_at": {@resume_at},
        "reading_lasts": "{@bag_reading_lasts}" },
      "transfer": \{ "cooling_loss": {@cooling_loss}, "flash_percent": {@flash_percent},
        "stays_cold": "{@stays_cold}", "longest_fill": "{@longest_fill}" },
      "runs": \{ "batch_size": {@batch_size}, "longest_wait": "{@longest_wait}",
        "urgent_within": "{@urgent_within}" },
      "vessels": \{ {members.join(", ")} }
    }
    """
  site.parse(source) catch e { panic("every model is valid: {e}") }
}
