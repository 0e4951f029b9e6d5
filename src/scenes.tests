// Helpers for the tests that run the real main on a simulated machine.
import json
import server/scenarios { HostProcess, run_command, start_command, wait, write_file }
import ./fixtures { example_json, unwatched_json, with_value, with_watch }
import ./main

with scenarios

pub fn at_site(scene: fn()) {
  scenarios.run(main.main, autostart: false, files: [("lab/site.json", unwatched_json)], scene)
}

pub fn at_watched_site(scene: fn()) {
  scenarios.run(main.main, autostart: false, files: [("lab/site.json", example_json)], scene)
}

pub fn start_worker() -> HostProcess { start_command("run lab") }

pub fn listening_worker() -> HostProcess {
  process = start_worker()
  wait(1s)
  process
}

pub fn enter(process: HostProcess, lines: [Str]) {
  process.type_text("{lines.join("\n")}\n")
  wait(500ms)
}

pub fn send(message: Str) -> Int { run_command("send lab {message}").exit_code }

// Returns what a worker has printed, without the times.
pub fn announced(process: HostProcess) -> List<Text> {
  process.stdout().lines().map(line => line.cut(' ').1 else panic("each line has a time"))
}

pub fn stop(process: HostProcess) {
  process.signal(:term)
  expect process.wait_for_exit(5s) == 0
}

pub fn set_tank_reading_lasts(period: Str) {
  write_file(
    "lab/site.json",
    with_value(unwatched_json, ["tank", "reading_lasts"], json.quote(period)),
  )
}

pub fn with_watched_dewars(source: Str, reading_lasts: Str) -> Text {
  with_watch(with_watch(source, "dewar-1", 50, reading_lasts), "dewar-3", 10, reading_lasts)
}

pub fn status_after(input: Str) -> Text {
  write_file("lab/state.json", "\{}")
  process = start_worker()
  process.type_text(input)
  process.close_input()
  wait(1s)
  stop(process)
  run_command("status lab").stdout
}
