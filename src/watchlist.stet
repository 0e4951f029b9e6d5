// The watched vessels that are neither waiting nor being filled.
import json { Json }
import ./forecasts { Forecast, Reading }
import ./site { Name, Runs, Site, Vessel }

pub type Entry = known(Forecast) | parked

// A vessel that has no level, and isn't parked, has no entry.
pub type Watchlist { pub readonly entries: Map<Name, Entry> = Map() }
  claim every name, entry in @entries { entry is not :known(forecast) or forecast.name == name }

pub Watchlist is Json

pub fn Watchlist.new() -> Watchlist { Watchlist {} }

pub spec fn Watchlist.follows(self, site: Site) -> Bool {
  every name, entry in @entries {
    site.vessels.get(name) is some(vessel)
      and vessel.watch is not none
      and (entry is not :known(forecast) or forecast.vessel == vessel)
  }
}

pub spec fn Watchlist.resumes(self, saved: Watchlist, site: Site) -> Bool {
  every name: Name {
    is_watched = site.vessels.get(name) is some(vessel) and vessel.watch is not none
    match saved.entries.get(name) {
      some(:known(was)) if is_watched =>
        @entries.get(name) is some(:known(forecast)) and forecast.resumes(was)
      some(:parked) if is_watched => @entries.get(name) is some(:parked)
      else => not @entries.has(name)
    }
  }
}

// Forgets the vessels that site.json no longer watches, and describes the others as it does.
pub fn Watchlist.adopt(edit self, site: Site) {
  claim @follows(site) and @resumes(old self, site)

  @entries.retain((name, _) => site.is_watched(name))
  spec kept = @entries
  for name, edit entry in @entries {
    invariant every other: Name {
      if kept.get(other) is some(:known(was)) and not _rest.has(other) {
        @entries.get(other) is some(:known(forecast))
          and forecast.resumes(was)
          and site.vessels.get(other) == forecast.vessel
      } else {
        @entries.get(other) == kept.get(other)
      }
    }

    if edit entry is :known(forecast) { forecast.adopt(site.vessels[name]) }
  }
}

pub fn Watchlist.forecast_of(self, name: Name) -> read Forecast? {
  if @entries.get(name) is some(:known(forecast)) { forecast } else { none }
}

pub fn Watchlist.is_parked(self, name: Name) -> Bool { @entries.get(name) is some(:parked) }

pub fn Watchlist.park(edit self, name: Name) { @entries[name] = :parked }

// Returns whether the vessel was parked.
pub fn Watchlist.unpark(edit self, name: Name) -> Bool {
  was_parked = @is_parked(name)
  if was_parked { @entries.swap_remove(name) }
  was_parked
}

pub fn Watchlist.has_recent_level(self, name: Name, now: Moment) -> Bool {
  @forecast_of(name) is some(forecast) and forecast.has_recent_level(now)
}

// Takes over a vessel that has left the queue, if it's watched.
pub fn Watchlist.keep(edit self, take forecast: Forecast) {
  if forecast.vessel.watch is not none { @entries.put(forecast.name, :known(forecast)) }
}

pub fn Watchlist.report(edit self, name: Name, vessel: Vessel, reading: Reading) {
  match edit @entries.get(name) {
    some(:known(forecast)) => forecast.report(reading)
    some(:parked) => {}
    none => @keep(Forecast.new(name, vessel, reading))
  }
}

// Hands a vessel over to the queue, with the level that a person gave in asking for its fill.
pub fn Watchlist.release_with(edit self, name: Name, vessel: Vessel, reading: Reading) -> Forecast {
  some(:known(known)) = @entries.swap_remove(name) else return Forecast.new(name, vessel, reading)
  var forecast = known
  forecast.report(reading)
  forecast
}

// Returns the vessels that belong in the queue, in order of name.
pub fn Watchlist.needing_refill(self, runs: Runs, now: Moment) -> List<Name> {
  claim every name: Name {
    result.has(name)
      == (@entries.get(name) is some(:known(forecast)) and forecast.belongs_in_queue(runs, now))
  }

  @entries.keys()
    .filter(name => @forecast_of(name) is some(forecast) and forecast.needs_refill(runs, now))
    .sorted()
}

// Hands a vessel that needs a refill over to the queue.
pub fn Watchlist.release(edit self, name: Name) -> Forecast {
  some(:known(forecast)) =
    @entries.swap_remove(name) else panic("it needs a refill, so it has a level")
  forecast
}
