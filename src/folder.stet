// The folder that a worker is given, and the files in it.
import io
import json
import ./site { Site }
import ./station { Station }

pub data Folder { path: Path }

// A file that was read, and doesn't hold what it should.
pub data Invalid { file: Text, problem: Text }

pub Invalid is Shown {
  fn text(self) -> Text { "{@file}: {@problem}" }
}

pub fn Folder.read_site(self) -> Site {
  source = io.read("{@path}/site.json")
  site.parse(source) catch e { fail Invalid { file: "site.json", problem: "{e}" } }
}

// A damaged file is a failure and not an empty station, since the next save would erase it.
pub fn Folder.read_station(self, plant: Site) -> Station {
  claim if succeeds { result.follows(plant) }
  claim if succeeds {
    io.read failed io.Error { reason: :missing, .. } or any io.read(_, _) returned source {
      json.decode_saved<Station>(source) returns saved and result.resumes(saved, plant)
    }
  }

  source = io.read("{@path}/state.json") catch io.Error { reason: :missing, .. } {
    return Station.new()
  }

  var state = json.decode_saved<Station>(source) catch e {
    fail Invalid { file: "state.json", problem: "{e}" }
  }

  state.adopt(plant)
  state
}

pub fn Folder.save(self, state: Station) {
  claim if succeeds {
    any io.save(_, saved, durable) returned _ { durable and saved == json.encode(state).bytes }
  }

  io.save("{@path}/state.json", json.encode(state))
}

pub proof fn a_saved_station_reads_back(state: Station) {
  claim json.decode_saved<Station>(json.encode(state)) == state
}

pub fn Folder.socket(self) -> Path { "{@path}/socket" }

pub data InUse {}

pub InUse is Shown {
  fn text(self) -> Text { "another worker is using that folder" }
}

// The system releases the lock however the worker ends, so it's never left stale.
pub fn Folder.lock(self) -> io.Lock {
  io.lock("{@path}/", 0s) catch io.Error { reason: :busy, .. } { fail InUse {} }
}
