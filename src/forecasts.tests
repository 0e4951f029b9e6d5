import random
import ./fixtures { reported, start }

fn Forecast.after(take self, time: Duration, litres: Litres) -> Forecast {
  @report(Reading { litres, at: start + time })
  self
}

test "a fall that's faster than usual brings the forecast forward" {
  // Eleven litres in two hours are at least 5 L an hour, and there are 20 L to spare.
  expect reported("squid", 51).after(2h, 40).low_at() == start + 6h
}

test "a slow fall, or a step between two close readings, leaves the usual rate" {
  expect reported("squid", 30).after(10h, 30).low_at() == start + 30h
  expect reported("squid", 30).after(1m, 27).low_at() == start + 1m + 14h
}

test "a level that rises starts the trend again" {
  expect reported("squid", 30).after(1h, 51).after(3h, 40).low_at() == start + 7h
}

test "a meter that flickers by a litre doesn't hide a fast fall" {
  var squid = reported("squid", 50)
  for (time, litres) in [
    (30m, 47),
    (31m, 48),
    (60m, 45),
    (90m, 42),
    (91m, 43),
    (2h, 40),
    (150m, 37),
  ] {
    squid = squid.after(time, litres)
  }

  // It loses 5 L an hour, and has 17 L to spare.
  expect squid.measured_ml_per_hour >= 4000
}

fn steady_for_20_hours() -> Forecast {
  var magnet = reported("nmr-600", 100)
  for hour in 1..=20 { magnet = magnet.after(1h * hour, 100) }
  magnet
}

test "a stretch ends at the first report an hour or more after it began" {
  magnet = steady_for_20_hours().after(21h - 1ms, 80)
  expect magnet.stretch_ml_per_hour == 0
  expect magnet.after(21h, 80).stretch_ml_per_hour == 19_000
  expect magnet.after(22h, 79).stretch_ml_per_hour == 10_000
}

test "only the last finished stretch counts, and the average stays" {
  magnet = steady_for_20_hours().after(21h, 78)
  expect magnet.after(22h - 1ms, 78).ml_per_hour() == 21_000
  expect magnet.after(22h, 77).ml_per_hour() == 1000
}

test "a fill doesn't hide a fall from a stretch, even if more went in than there seemed room for" {
  for (delivered, rate) in [(10, 9000), (20, 19_000), (50, 49_000)] {
    var magnet = steady_for_20_hours()
    magnet.top_up(delivered)
    expect magnet.after(21h, 100).ml_per_hour() == rate
  }
}

test "a new stretch begins if the clock is set back" {
  magnet = steady_for_20_hours().after(10h, 100).after(11h, 80)
  expect magnet.ml_per_hour() == 19_000
}

test "a forecast that was saved with no stretch begins one at its last report" {
  magnet = Forecast { ..steady_for_20_hours(), stretch: none }
  expect magnet.after(21h, 80).ml_per_hour() == 19_000
}

test "a stretch can hold several of the largest fills" {
  var forecast = reported("squid", 0)
  forecast.vessel.capacity = 1_000_000_000
  for _ in 0..5 { forecast.top_up(1_000_000_000) }
  expect forecast.after(1h, 0).ml_per_hour() == 4_999_999_999_000
}

type LitresPerHour = Int where 0 <= it <= 40
type LongestGap = Int where 1 <= it <= 45

// This plays the vessel itself, and knows nothing of how the rate is worked out.
test "the measured rate finds the true one, whatever fills and flickers come between" (
  true_rate: LitresPerHour,
  earlier_rate: LitresPerHour,
  longest_gap: LongestGap,
  has_fills: Bool,
  has_flicker: Bool,
  seed: u32,
) {
  var forecast = reported("squid", 500), rng = random.new(seed)
  forecast.vessel.capacity = 10_000
  forecast.measured_ml_per_hour = earlier_rate * 1000
  var minutes = 0, poured = 0
  while minutes < 6 * 60 {
    minutes += 1 + rng.below(longest_gap)
    flicker = if has_flicker { rng.below(2) } else { 0 }
    forecast = forecast.after(1m * minutes, 500 + poured - true_rate * minutes / 60 + flicker)
    if has_fills and rng.below(2) == 0 {
      litres = rng.below(10)
      forecast.top_up(litres)
      poured += litres
    }

    // Rounding and flicker can each be out by a litre, and a third is left out on purpose.
    if minutes >= 3 * 60 {
      expect (true_rate - 3) * 1000 <= forecast.measured_ml_per_hour <= (true_rate + 1) * 1000
    }
  }
}

type SteadyMinutes = Int where 0 <= it <= 48 * 60
type ReportGap = Int where 1 <= it <= 150

// This plays the vessel too. The delay is the one that NOTES.md gives.
test "a change of rate shows in the forecast in time, however long the wait before it" (
  earlier_rate: LitresPerHour,
  later_rate: LitresPerHour,
  change_at: SteadyMinutes,
  longest_gap: ReportGap,
  has_fills: Bool,
  has_flicker: Bool,
  seed: u32,
) {
  var forecast = reported("squid", 5000), rng = random.new(seed)
  forecast.vessel.capacity = 100_000
  shows_at = change_at + 2 * (60 + longest_gap)
  var minutes = 0, poured = 0
  while minutes < shows_at + 3 * 60 {
    gap = 1 + rng.below(longest_gap)

    // The forecast stands until the next report. As above, three litres an hour are allowed.
    if minutes + gap > shows_at and later_rate > 3 {
      spare = forecast.latest.litres - forecast.vessel.minimum
      expect forecast.low_at() is some(low_at)
        and low_at <= forecast.latest.at + 1h * spare / (later_rate - 3)
    }

    minutes += gap
    lost = earlier_rate * min(minutes, change_at) + later_rate * max(minutes - change_at, 0)
    flicker = if has_flicker { rng.below(2) } else { 0 }
    forecast = forecast.after(1m * minutes, 5000 + poured - lost / 60 + flicker)
    if has_fills and rng.below(8) == 0 {
      litres = rng.below(40)
      forecast.top_up(litres)
      poured += litres
    }

    // Nor does it cry wolf.
    fastest = max(earlier_rate, later_rate) + 1
    spare = forecast.latest.litres - forecast.vessel.minimum
    expect forecast.low_at() is some(low_at)
      and low_at >= forecast.latest.at + 1h * spare / fastest - 1ms
  }
}

test "a part fill doesn't forget what has boiled off since the last report" {
  var squid = reported("squid", 21)
  squid.top_up(4)
  expect squid.low_at() == start + 10h and squid.room() == 35
}
