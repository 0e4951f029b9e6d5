// The watched vessels that are neither waiting nor being filled.
import json { Json }
import ./requests { Reading, Request }
import ./site { Name, Runs, Site, Vessel }

// A vessel keeps its last request, which goes on holding its level and rates.
pub type Entry = known(Request) | parked

// A vessel that has no level, and isn't parked, has no entry.
pub type Watchlist { pub readonly entries: Map<Name, Entry> = Map() }
  claim every name, entry in @entries { entry is not :known(request) or request.name == name }

pub Watchlist is Json

pub fn Watchlist.new() -> Watchlist { Watchlist {} }

pub spec fn Watchlist.follows(self, site: Site) -> Bool {
  every name, entry in @entries {
    site.vessels.get(name) is some(vessel)
      and vessel.watch is not none
      and (entry is not :known(request) or request.vessel == vessel)
  }
}

pub spec fn Watchlist.resumes(self, saved: Watchlist, site: Site) -> Bool {
  every name: Name {
    is_watched = site.vessels.get(name) is some(vessel) and vessel.watch is not none
    match saved.entries.get(name) {
      some(:known(was)) if is_watched =>
        @entries.get(name) is some(:known(request)) and request.resumes(was)
      some(:parked) if is_watched => @entries.get(name) is some(:parked)
      else => not @entries.has(name)
    }
  }
}

// Forgets the vessels that site.json no longer watches, and describes the others as it does.
pub fn Watchlist.adopt(edit self, site: Site) {
  claim @follows(site) and @resumes(old self, site)

  @entries.retain((name, _) => site.is_watched(name))
  spec kept = @entries
  for name, edit entry in @entries {
    invariant every other: Name {
      if kept.get(other) is some(:known(was)) and not _rest.has(other) {
        @entries.get(other) is some(:known(request))
          and request.resumes(was)
          and site.vessels.get(other) == request.vessel
      } else {
        @entries.get(other) == kept.get(other)
      }
    }

    if edit entry is :known(request) { request.adopt(site.vessels[name]) }
  }
}

pub fn Watchlist.level_of(self, name: Name) -> read Request? {
  if @entries.get(name) is some(:known(request)) { request } else { none }
}

pub fn Watchlist.is_parked(self, name: Name) -> Bool { @entries.get(name) is some(:parked) }

pub fn Watchlist.park(edit self, name: Name) { @entries[name] = :parked }

// Returns whether the vessel was parked.
pub fn Watchlist.unpark(edit self, name: Name) -> Bool {
  was_parked = @is_parked(name)
  if was_parked { @entries.swap_remove(name) }
  was_parked
}

pub fn Watchlist.has_recent_level(self, name: Name, now: Moment) -> Bool {
  @level_of(name) is some(request) and request.has_recent_level(now)
}

// Takes over a vessel that has left the queue, if it's watched.
pub fn Watchlist.keep(edit self, take request: Request) {
  if request.vessel.watch is not none { @entries.put(request.name, :known(request)) }
}

pub fn Watchlist.report(edit self, name: Name, vessel: Vessel, reading: Reading) {
  match edit @entries.get(name) {
    some(:known(request)) => request.report(reading)
    some(:parked) => {}
    none => @keep(Request.new(name, vessel, reading))
  }
}

// Hands a vessel over to the queue, with the level that a person gave in asking for its fill.
pub fn Watchlist.request(edit self, name: Name, vessel: Vessel, reading: Reading) -> Request {
  some(:known(known)) = @entries.swap_remove(name) else return Request.new(name, vessel, reading)
  var request = known
  request.report(reading)
  request.renewed(reading.at, is_automatic: false)
}

// Returns the vessels that belong in the queue, in order of name.
pub fn Watchlist.needing_refill(self, runs: Runs, now: Moment) -> List<Name> {
  claim every name: Name {
    result.has(name)
      == (@entries.get(name) is some(:known(request)) and request.belongs_in_queue(runs, now))
  }

  @entries.keys()
    .filter(name => @level_of(name) is some(request) and request.needs_refill(runs, now))
    .sorted()
}

// Hands a vessel over to the queue, at the worker's own request.
pub fn Watchlist.release(edit self, name: Name, now: Moment) -> Request {
  some(:known(request)) =
    @entries.swap_remove(name) else panic("it needs a refill, so it has a level")
  request.renewed(now, is_automatic: true)
}
