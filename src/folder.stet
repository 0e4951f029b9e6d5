// The folder that a worker is given, and the files in it.
import file_details
import io
import json
import ./site { Site }
import ./station { Station }

pub data Folder { path: Path }

// A file that was read, and doesn't hold what it should.
pub data Invalid { file: Text, problem: Text }

pub Invalid is Shown {
  fn text(self) -> Text { "{@file}: {@problem}" }
}

pub fn Folder.read_site(self) -> Site {
  source = io.read("{@path}/site.json")
  site.parse(source) catch e { fail Invalid { file: "site.json", problem: "{e}" } }
}

// A damaged file is a failure and not an empty station, since the next save would erase it.
pub fn Folder.read_station(self, site: Site) -> Station {
  claim if succeeds { result.follows(site) }
  claim if succeeds {
    io.read failed io.Error { reason: :missing, .. } or any io.read(_, _) returned source {
      json.decode_saved<Station>(source) returns saved and result.resumes(saved, site)
    }
  }

  source = io.read("{@path}/state.json") catch io.Error { reason: :missing, .. } {
    return Station.new()
  }

  var state = json.decode_saved<Station>(source) catch e {
    fail Invalid { file: "state.json", problem: "{e}" }
  }

  state.adopt(site)
  state
}

pub proof fn a_saved_station_reads_back(state: Station) {
  claim json.decode_saved<Station>(json.encode(state)) == state
}

pub fn Folder.socket(self) -> Path { "{@path}/socket" }

pub data InUse {}

pub InUse is Shown {
  fn text(self) -> Text { "another worker is using that folder" }
}

// The folder that a worker has locked. Its path may come to name another, which a second worker can
// lock, so saves go by the open folder and never by the path.
pub type LockedFolder {
  path: Path,
  real_path: Text,  // A path such as `.` goes with its folder, so only this shows a move.
  opened: io.Folder,
  state_file: Text,  // Where state.json leads, since an open folder follows no link.
  _lock: io.Lock,
}

// The system releases the lock however the worker ends, so it's never left stale.
pub fn Folder.lock(self) -> LockedFolder {
  opened = io.Folder.open_to_edit(@path)
  lock = opened.lock(0s) catch io.Error { reason: :busy, .. } { fail InUse {} }
  state_file = file_details.resolve_inside_text(@path, "state.json", :follow) catch e {
    fail io.error("{@path}/state.json", e.reason)
  }

  LockedFolder { path: @path, real_path: io.real_path(@path), opened, state_file, _lock: lock }
}

pub data Replaced {}

pub Replaced is Shown {
  fn text(self) -> Text {
    "the folder was moved or replaced, so this worker has stopped"
  }
}

// Fails unless the folder is where it was, and the path still leads to it.
pub fn LockedFolder.check_in_place(self) {
  real_path = io.real_path(@path) catch io.Error { reason: :missing, .. } { fail Replaced {} }
  is_in_place = real_path == @real_path
    and @opened.stat() is some(locked)
    and io.stat(@path) is some(named)
    and named.is_same_file(locked)
  if not is_in_place { fail Replaced {} }
}

pub fn LockedFolder.save(self, state: Station) {
  claim if succeeds {
    any io.Folder.save(_, _, saved, _, durable) returned _ {
      durable and saved == json.encode(state).bytes
    }
  }

  @check_in_place()
  @opened.save(@state_file, json.encode(state))
}
