// The watched vessels that are neither waiting nor being filled.
import json { Json }
import ./requests { Reading, Request }
import ./site { Name, Runs, Site, Vessel }

// Each keeps its last request, which goes on holding its level and rates. A vessel that has no
// level has no entry.
pub type Watchlist { pub readonly entries: Map<Name, Request> = Map() }
  claim every name, request in @entries { request.name == name }

pub Watchlist is Json

pub fn Watchlist.new() -> Watchlist { Watchlist {} }

// Forgets the vessels that site.json no longer watches, and describes the others as it does.
pub fn Watchlist.adopt(edit self, site: Site) {
  @entries.retain((name, _) => site.is_watched(name))
  for name, edit request in @entries { request.vessel = site.vessels[name] }
}

pub fn Watchlist.level_of(self, name: Name) -> read Request? { @entries.get(name) }

pub fn Watchlist.has_recent_level(self, name: Name, now: Moment) -> Bool {
  @level_of(name) is some(request) and request.has_recent_level(now)
}

// Takes over a vessel that has left the queue, if it's watched.
pub fn Watchlist.keep(edit self, take request: Request) {
  if request.vessel.watch is not none { @entries.put(request.name, request) }
}

pub fn Watchlist.report(edit self, name: Name, vessel: Vessel, reading: Reading) {
  if edit @entries.get(name) is some(request) {
    request.report(reading)
  } else {
    @keep(Request.new(name, vessel, reading))
  }
}

// Hands a vessel over to the queue, with the level that a person gave in asking for its fill.
pub fn Watchlist.request(edit self, name: Name, vessel: Vessel, reading: Reading) -> Request {
  var request = @entries.swap_remove(name) else return Request.new(name, vessel, reading)
  request.report(reading)
  request.renewed(reading.at, is_automatic: false)
}

// Returns the vessels that belong in the queue, in order of name.
pub fn Watchlist.needing_refill(self, runs: Runs, now: Moment) -> List<Name> {
  @entries.keys().filter(name => @entries[name].needs_refill(runs, now)).sorted()
}

// Hands a vessel over to the queue, at the worker's own request.
pub fn Watchlist.release(edit self, name: Name, now: Moment) -> Request {
  request = @entries.swap_remove(name) else panic("only a vessel with a level needs a refill")
  request.renewed(now, is_automatic: true)
}
