// The folder that a worker is given, and the files in it.
import io
import ./site { Site }

pub data Folder { path: Path }

// A file that was read, and doesn't hold what it should.
pub data Invalid { file: Text, problem: Text }

pub Invalid is Shown {
  fn text(self) -> Text { "{@file}: {@problem}" }
}

pub fn Folder.read_site(self) -> Site {
  source = io.read("{@path}/site.json")
  site.parse(source) catch e { fail Invalid { file: "site.json", problem: "{e}" } }
}
