// The institute's equipment and policy, as its operator describes them in site.json.
import json { Json }
import time

// Litres of liquid, or for the bag, of gas. The bound is far above any real plant, and keeps the
// arithmetic exact.
pub type Litres = Int where 0 <= it <= 1_000_000_000

// A litre of liquid helium boils into this many litres of gas at room temperature.
pub const gas_per_litre = 750

pub type Name = Text where is_name(it), "must be one word"
pub type Percent = Int where 0 <= it <= 100
pub type BatchSize = Int where it >= 1
pub type Period = time.NanoDuration where it.ns > 0, "must be longer than 0s"

fn is_name(text: Str) -> Bool {
  not text.is_empty() and text.chars.all(c => not c.is_space() and not c.is_unsafe_to_print())
}

pub fn is_stale(read_at: Moment, lasts: Period, now: Moment) -> Bool {
  now < read_at or now - read_at > lasts.duration()
}

// A magnet has to stay cold, so it may draw on the reserve.
pub type Kind = magnet | routine

// The worker requests a watched vessel's fills by itself, and expects to hear from its meter.
pub data Watch { refill_at: Litres, reading_lasts: Period }

pub data Vessel {
  group: Name,
  kind: Kind,
  capacity: Litres,
  minimum: Litres,  // It should be refilled before it falls to this level.
  boil_off_ml_per_hour: Size,
  watch: Watch? = none,
}
  where minimum < capacity, "the minimum must be below the capacity",
    watch is not some(setting) or minimum < setting.refill_at < capacity,
    "refill_at must be above the minimum and below the capacity"

pub data Tank {
  capacity: Litres,
  reserve: Litres,
  reading_lasts: Period = time.NanoDuration.of(24h),  // The tank boils off too.
} where reserve <= capacity, "the reserve can't be above the capacity"

pub data Bag {
  capacity: Litres,
  pause_at: Litres,
  resume_at: Litres,
  reading_lasts: Period,  // Waiting vessels boil into the bag too, so a reading goes stale.
} where resume_at < pause_at <= capacity, "resume_at < pause_at <= capacity must hold"

pub data Transfer {
  cooling_loss: Litres,    // What boils away while a warm hose cools.
  flash_percent: Percent,  // What boils away during a fill, on top of what it delivers.
  stays_cold: Period,
  longest_fill: Period,
}

pub data Runs { batch_size: BatchSize, longest_wait: Period, urgent_within: Period }

pub data Site { tank: Tank, bag: Bag, transfer: Transfer, runs: Runs, vessels: Map<Name, Vessel> }
pub Site is Json

pub fn Site.is_watched(self, name: Name) -> Bool {
  @vessels.get(name) is some(vessel) and vessel.watch is not none
}

pub fn Site.watched(self) -> List<Name> {
  claim every name: Name { result.has(name) == @is_watched(name) }

  @vessels.filter_map((name, vessel) => if vessel.watch is none { none } else { copy name })
}

// Returns the liquid that boils away while `litres` are delivered, rounded up.
pub fn Transfer.flash(self, litres: Litres) -> Litres {
  claim result * 100 >= litres * @flash_percent > (result - 1) * 100

  (litres * @flash_percent).ceil_div(100)
}

pub data TooLargeForBag { vessel: Name }

pub TooLargeForBag is Shown {
  fn text(self) -> Text {
    "the gas from filling {@vessel} wouldn't fit even in an empty bag"
  }
}

// A vessel that can never be filled would hold up the queue for good, so it's refused here.
pub fn parse(source: [u8]) -> Site {
  site = json.decode_strict<Site>(source)
  for name, vessel in site.vessels {
    boiled = site.transfer.cooling_loss + site.transfer.flash(vessel.capacity)
    if boiled * gas_per_litre > site.bag.capacity { fail TooLargeForBag { vessel: name } }
  }

  site
}
