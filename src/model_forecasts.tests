// The auditor's own forecast of a vessel. It's written from NOTES.md, and shares no code with the
// forecast that it checks.
import ./model_sites { ModelVessel }

pub data ModelForecast {
  vessel: ModelVessel,
  level: Int,
  read_at: Moment,
  got_low_at: Moment?,  // It has one for as long as `level` is at or below the minimum.
  peak: Int,
  peak_at: Moment,
  seen_ml_per_hour: Int = 0,
  stretch_at: Moment,
  lost_in_stretch: Int = 0,
  recent_ml_per_hour: Int = 0,
}

pub fn ModelForecast.new(vessel: ModelVessel, level: Int, now: Moment) -> ModelForecast {
  ModelForecast {
    vessel,
    level,
    read_at: now,
    got_low_at: if level <= vessel.minimum { now } else { none },
    peak: level,
    peak_at: now,
    stretch_at: now,
  }
}

pub fn ModelForecast.room(self) -> Int { @vessel.capacity - @level }

pub fn ModelForecast.read(edit self, level: Int, now: Moment) {
  if level > @vessel.minimum {
    @got_low_at = none
  } else if @got_low_at is none {
    @got_low_at = min(@low_at() else now, now)
  }

  @lost_in_stretch += @level - level
  length = (now - @stretch_at) / 1m
  if length >= 60 {
    @recent_ml_per_hour = max(@lost_in_stretch - 1, 0) * 60_000 / length
  }

  if length >= 60 or now < @stretch_at { (@stretch_at, @lost_in_stretch) = (now, 0) }

  is_rise = level > @peak or (level > @level and @read_at >= @peak_at + 1h)
  if is_rise or now < @peak_at { (@peak, @peak_at) = (level, now) }
  (@level, @read_at) = (level, now)
  minutes = (now - @peak_at) / 1m
  if minutes >= 60 {
    @seen_ml_per_hour = max(@peak - level - 1, 0) * 60_000 / minutes
  }
}

fn ModelForecast.rate(self) -> Int {
  max(max(@vessel.ml_per_hour, @seen_ml_per_hour), @recent_ml_per_hour)
}

// Whether a reading is more than a litre below both the last one and the forecast.
pub fn ModelForecast.is_bad_news(self, level: Int, now: Moment) -> Bool {
  minutes = max((now - @read_at) / 1m, 0)
  (level + 1) * 60_000 < @level * 60_000 - @rate() * minutes
}

pub fn ModelForecast.pour(edit self, litres: Int) {
  added = min(litres, @vessel.capacity - @level)
  @level += added
  if @level > @vessel.minimum { @got_low_at = none }
  @peak += added
  @lost_in_stretch += litres - added
  if @read_at >= @peak_at + 1h { (@peak, @peak_at) = (@level, @read_at) }
}

// A higher level stands. It's a rise like any other, except that it measures no rate.
pub fn ModelForecast.rise_to(edit self, level: Int) {
  @lost_in_stretch -= level - @level
  @level = level
  if level > @vessel.minimum { @got_low_at = none }
  if level > @peak { (@peak, @peak_at) = (level, @read_at) }
}

pub fn ModelForecast.low_at(self) -> Moment? {
  spare_ml = (@level - @vessel.minimum) * 1000
  rate = @rate()
  if spare_ml <= 0 { return @read_at }
  if rate == 0 { none } else { @read_at + 1ms * (spare_ml * (1h / 1ms) / rate) }
}

pub fn ModelForecast.is_low(self, by: Moment) -> Bool {
  @level <= @vessel.minimum or (@low_at() is some(at) and at <= by)
}

pub fn ModelForecast.outlook(self, now: Moment) -> Text {
  low_at = @low_at() else return "not falling"
  minutes = (low_at - now) / 1m
  if minutes < 60 {
    "low in {minutes}m"
  } else {
    "low in {minutes / 60}h{(minutes % 60).zero_pad(2)}m"
  }
}
