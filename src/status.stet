// A picture of the station for a person to read.
import unicode
import ./alarms
import ./forecasts { Forecast }
import ./requests { Request }
import ./site { Name, Site }
import ./station { Station }

pub fn describe(site: Site, state: Station, now: Moment) -> Text {
  var text = "tank: {tank(site, state, now)}\nbag: {bag(site, state, now)}\npump: {pump(state)}\n"
  if state.waiting.is_empty() {
    text.add("nobody is waiting\n")
  } else {
    var rows: List<List<Text>> = [
      ["vessel", "group", "kind", "level", "wants", "low in", "stage", "note"],
    ]
    for request in requests.in_order(state.waiting, site.runs, now) {
      rows.push(row(site, state, request, now))
    }

    text.add(unicode.format_table(rows, [:left, :left, :left, :right, :right, :right]))
  }

  queued = Set.of(state.queued().map(request => copy request.name()))
  for name in site.watched().sorted() {
    if not queued.has(name) { text.add("watching {name}: {watched(state, name, now)}\n") }
  }

  for alarm in alarms.current(site, state, now) { text.add("{alarm}\n") }
  text
}

fn tank(site: Site, state: Station, now: Moment) -> Text {
  litres = state.supply.tank else return "no reading"
  age = if state.supply.is_tank_stale(site, now) { ", reading too old" } else { "" }
  "{litres} L, with a reserve of {site.tank.reserve} L{age}"
}

fn bag(site: Site, state: Station, now: Moment) -> Text {
  level = state.supply.bag else return "no reading"
  pause = if level.is_paused { ", paused" } else { "" }
  "{level.litres} of {site.bag.capacity} L, read {rounded(now - level.read_at)} ago{pause}"
}

fn pump(state: Station) -> Text {
  match state.pump {
    :idle => "idle"
    :filling(run, fill) =>
      "run {run.number}, fill {fill.number}: {fill.litres} L into {fill.request.name()}"
    :resting(run, _) => "run {run.number} is open, and the hose is cold"
    :stopped => "stopped"
  }
}

fn low_in(forecast: Forecast, now: Moment) -> Text? {
  low_at = try forecast.low_at()
  if low_at <= now { "now" } else { rounded(low_at - now) }
}

fn row(site: Site, state: Station, request: Request, now: Moment) -> List<Text> {
  [
    request.name(),
    request.vessel().group,
    request.vessel().kind.name,
    "{request.forecast.latest.litres}",
    "{request.forecast.room()}",
    low_in(request.forecast, now) else "never",
    request.stage(site.runs, now).name,
    "{alarms.obstacle(site, state, request, now)}",
  ]
}

fn watched(state: Station, name: Name, now: Moment) -> Text {
  if state.watchlist.is_parked(name) { return "parked" }
  forecast = state.watchlist.forecast_of(name) else return "no level"
  time = low_in(forecast, now) else return "{forecast.latest.litres} L, not falling"
  "{forecast.latest.litres} L, low in {time}"
}

// Shows a length of time in whole minutes, such as 3h05m.
fn rounded(length: Duration) -> Text {
  minutes = length.abs() / 1m
  sign = if length < 0s { "-" } else { "" }
  if minutes < 60 {
    "{sign}{minutes}m"
  } else {
    "{sign}{minutes / 60}h{(minutes % 60).zero_pad(2)}m"
  }
}

expect rounded(59s) == "0m" and rounded(185m) == "3h05m" and rounded(-2m) == "-2m"
