// A folder has one worker, which stops if it loses it. These run on a simulated machine.
import sim
import server/scenarios { CommandResult, main_host, read_file, run_command, wait, write_file }
import ./scenes { at_site, at_watched_site, enter, listening_worker, send, start_worker, stop }

with scenarios

test "a worker won't start beside another, or on a damaged state" {
  at_site(() => {
    first = start_worker()
    wait(1s)
    expect run_command("run lab")
      == CommandResult { exit_code: 2, stderr: "helium: another worker is using that folder\n" }
    stop(first)

    write_file("lab/state.json", `{"waiting":[`)
    refusal = run_command("run lab")
    expect refusal.exit_code == 2 and refusal.stdout == ""
    expect refusal.stderr.starts_with("helium: state.json: ")
    expect read_file("lab/state.json") == `{"waiting":[`
  })
}

// Does `mv lab lab.old; cp -a lab.old lab`.
fn restore_backup() {
  main_host().run_function(() => io.rename("lab", "lab.old"))
  for name in ["site.json", "state.json"] {
    if read_file("lab.old/{name}") is some(contents) { write_file("lab/{name}", contents) }
  }
}

const replaced = "helium: the folder was moved or replaced, so this worker has stopped\n"

test "a worker whose folder is replaced stops, and erases none of the next one's fills" {
  at_watched_site(() => {
    first = listening_worker()
    enter(first, ["tank 900", "bag 0", "request dewar-2 40", "fill dewar-2", "done 1 60"])
    restore_backup()
    second = listening_worker()
    expect send("request dewar-1 50") == 0 and send("done 2 50") == 0
    stop(second)

    wait(16m)
    expect run_command("report lab").stdout.contains("all groups      2        110")
    expect first.exit_code() == 2 and first.stderr() == replaced
  })
}

const last_operation = 150

// The worker is paused before each of its file operations in turn, from its start until after its
// first order. Meanwhile the test plays the next worker, which locks the new folder and saves.
test "whenever its folder is replaced, a worker stops, and saves and prints nothing more" {
  at_site(() => {
    process = start_worker()
    operation = each(1..=last_operation)
    (_, pause) = sim.pause_at_file_operation(
      operation,
      1m,
      () => enter(process, ["tank 900", "bag 0", "request squid 20"]),
      _ => {
        restore_backup()
        write_file("lab/state.json", `{"fill_count": 7}`)
        (main_host().run_function(() => io.lock("lab/")), process.stdout())
      },
    )

    if operation == last_operation { expect pause is none }  // So no operation was left out.
    some((_lock, printed)) = pause else return
    exit_code = process.wait_for_exit(5s)
    expect read_file("lab/state.json") == `{"fill_count": 7}`
    expect exit_code == 2 and process.stdout() == printed
  })
}
