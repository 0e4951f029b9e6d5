// These tests run the real main on a simulated machine.
import io
import json
import net
import sim
import streams
import tasks
import server/scenarios {
  CommandResult, HostProcess, main_host, power_loss, read_file, run_command, set_disk_fault,
  start_command, wait, write_file,
}
import ./fixtures { example_json, unwatched_json, with_value, with_watch }
import ./messages

with scenarios

fn at_site(scene: fn()) {
  scenarios.run(main, autostart: false, files: [("lab/site.json", unwatched_json)], scene)
}

fn at_watched_site(scene: fn()) {
  scenarios.run(main, autostart: false, files: [("lab/site.json", example_json)], scene)
}

test "check says whether site.json is valid" {
  at_site(() => {
    expect run_command("check lab")
      == CommandResult { stdout: "site.json is valid, and has 5 vessels\n" }
    expect run_command("check nowhere").exit_code == 2

    write_file("lab/site.json", with_value(unwatched_json, ["tank", "reserve"], "3000"))
    expect run_command("check lab") == CommandResult {
      exit_code: 2,
      stderr: "helium: site.json: \"tank\": the reserve can't be above the capacity\n",
    }
  })
}

// Returns what `check` says of the example with this in place of the squid's watch.
fn check_watch(watch: Str) -> CommandResult {
  write_file("lab/site.json", with_value(example_json, ["vessels", "squid", "watch"], "\{{watch}}"))
  run_command("check lab")
}

test "a watch needs both its settings, and refill_at has to lie between minimum and capacity" {
  at_site(() => {
    for refill_at in [21, 59] {
      expect check_watch("\"refill_at\": {refill_at}, \"reading_lasts\": \"90m\"")
        == CommandResult { stdout: "site.json is valid, and has 5 vessels\n" }
    }

    for (watch, culprit) in [
      (`"refill_at": 20, "reading_lasts": "6h"`, "refill_at"),
      (`"refill_at": 60, "reading_lasts": "6h"`, "refill_at"),
      (`"reading_lasts": "6h"`, "refill_at"),
      (`"refill_at": 40`, "reading_lasts"),
      (`"refill_at": 40, "reading_lasts": "0s"`, "reading_lasts"),
    ] {
      refusal = check_watch(watch)
      expect refusal.exit_code == 2 and refusal.stdout == "" and refusal.stderr.contains(culprit)
    }
  })
}

fn set_tank_reading_lasts(period: Str) {
  write_file(
    "lab/site.json",
    with_value(unwatched_json, ["tank", "reading_lasts"], json.quote(period)),
  )
}

test "the tank's reading_lasts has to be longer than 0s" {
  at_site(() => {
    set_tank_reading_lasts("12h")
    expect run_command("check lab")
      == CommandResult { stdout: "site.json is valid, and has 5 vessels\n" }
    set_tank_reading_lasts("0s")
    refusal = run_command("check lab")
    expect refusal.exit_code == 2 and refusal.stdout == ""
    expect refusal.stderr.contains("reading_lasts")
  })
}

fn start_worker() -> HostProcess { start_command("run lab") }

fn enter(process: HostProcess, lines: [Str]) {
  process.type_text("{lines.join("\n")}\n")
  wait(500ms)
}

// Returns what a worker has printed, without the times.
fn announced(process: HostProcess) -> List<Text> {
  process.stdout().lines().map(line => line.cut(' ').1 else panic("each line has a time"))
}

fn stop(process: HostProcess) {
  process.signal(:term)
  expect process.wait_for_exit(5s) == 0
}

test "the worker takes messages from its input, and goes on when that ends" {
  at_site(() => {
    process = start_worker()
    enter(process, ["tank 900", "bag 0", "", "fill it up", "request squid 20", "done 1 40"])
    process.close_input()
    wait(16m)
    stop(process)
    expect process.stdout().starts_with("2027-03-01T09:00:0")
    expect announced(process) == [
      "squid is waiting for 40 L",
      "run 1 begins: squid is at or below its minimum",
      "ORDER 1: pump 40 L into squid",
      "fill 1 is done: 40 of 40 L went into squid",
      "run 1 ends: its cooling loss of 7 L goes to spins 7",
    ]
    expect process.stderr().starts_with("helium: line 4 is refused: expected request VESSEL")
  })
}

test "a reading that's cut off by the end of the input doesn't make room in the bag" {
  at_site(() => {
    process = start_worker()
    enter(process, ["tank 900", "bag 39000", "request dewar-1 5"])
    process.type_text("bag 39")
    process.close_input()
    wait(1s)
    expect not process.stdout().contains("ORDER")
    expect process.stderr() == "helium: line 4 is refused: it doesn't end with a newline\n"
  })
}

fn status_after(input: Str) -> Text {
  write_file("lab/state.json", "\{}")
  process = start_worker()
  process.type_text(input)
  process.close_input()
  wait(1s)
  stop(process)
  run_command("status lab").stdout
}

const script = "tank 900\r\nbag 12000\nrequest squid 20\ndone 1 40\n"

test "wherever the input is cut off, only its whole lines count" {
  input = script[..each(0..=script.size)]
  whole_lines = if input.find_last('\n') is some(at) { input[..at + 1] } else { "" }
  at_site(() => { expect status_after(input) == status_after(whole_lines) })
}

test "a line that's too long is refused, and the lines after it count" {
  at_site(() => {
    process = start_worker()
    enter(process, ["bag {"0".repeat(65_536)}", "tank 900"])
    expect process.stderr() == "helium: line 1 is refused: it's longer than 64 KB\n"
    expect run_command("status lab").stdout
      .starts_with("tank: 900 L, with a reserve of 300 L\nbag: no")
  })
}

test "the input may begin with a byte-order mark" {
  at_site(() => {
    expect status_after("\u{feff}tank 900\n").starts_with("tank: 900 L")
  })
}

test "the worker notices a falling level by itself, and raises each alarm once" {
  at_site(() => {
    process = start_worker()
    enter(process, ["tank 900", "bag 0", "request squid 23"])
    wait(3h)
    enter(process, ["bag 0"])
    expect announced(process) == [
      "squid is waiting for 37 L",
      "ALARM: squid is urgent, but the bag has no recent reading",
      "run 1 begins: squid is urgent",
      "ORDER 1: pump 37 L into squid",
    ]
  })
}

test "an alarm is printed again when it comes back, and after a restart" {
  at_site(() => {
    alarm = "ALARM: the bag is full, so stop fill 1 of squid"
    first = start_worker()
    enter(first, ["tank 900", "bag 0", "request squid 20", "bag 40000", "bag 39000", "bag 40000"])
    stop(first)
    expect announced(first).count(line => line == alarm) == 2

    second = start_worker()
    wait(2s)
    expect announced(second).has(alarm)
  })
}

test "the worker looks every second" {
  at_site(() => {
    process = start_worker()
    enter(process, ["tank 900", "bag 0", "request squid 20"])
    wait(1h - 1s)
    enter(process, ["level dewar-1 50"])  // The seconds count from the last message.
    wait(1s)
    expect announced(process).last() == "ALARM: fill 1 of squid still isn't confirmed"
  })
}

test "a signal never comes between saving an order and printing it" {
  at_site(() => {
    process = start_worker()
    enter(process, ["tank 900", "bag 0"])
    process.type_text("request squid 20\n")
    wait(1ms * each(0..20))
    stop(process)
    expect process.stdout().contains("ORDER 1")
      == run_command("status lab").stdout.contains("fill 1: 40 L")
  })
}

test "after a power cut, the queue is kept and the open order isn't given again" {
  at_site(() => {
    enter(start_worker(), ["tank 900", "bag 0", "request dewar-3 10", "request squid 20"])
    power_loss()
    process = start_worker()
    enter(process, ["done 1 40"])
    expect announced(process) == [
      "fill 1 of squid was ordered before this start, and needs done or failed",
      "fill 1 is done: 40 of 40 L went into squid",
      "ORDER 2: pump 40 L into dewar-3",
    ]
  })
}

test "the hold after a short fill survives a restart" {
  at_site(() => {
    note = "it got a short fill, so request it again or cancel"
    enter(start_worker(), ["tank 900", "bag 0", "request squid 20", "done 1 20"])
    power_loss()
    process = start_worker()
    enter(process, ["bag 0"])
    expect announced(process) == ["ALARM: squid is waiting, but {note}"]
    expect run_command("status lab").stdout.contains("waiting  {note}\n")
    enter(process, ["request squid 40"])
    expect announced(process).last() == "ORDER 2: pump 20 L into squid"
  })
}

test "a low vessel keeps its turn through a power cut" {
  at_watched_site(() => {
    first = start_worker()
    for line in ["tank 90", "level squid 10", "level nmr-600 40", "level squid 2"] {
      enter(first, [line])
    }

    power_loss()
    second = start_worker()
    enter(second, ["request squid 2", "bag 0"])
    expect announced(second).has("ORDER 1: pump 58 L into squid")
  })
}

test "the levels sent during a fill survive a power cut" {
  at_watched_site(() => {
    first = start_worker()
    enter(first, ["tank 900", "bag 0", "level nmr-600 60", "fill nmr-600"])
    enter(first, ["level nmr-600 0", "level nmr-600 90", "level nmr-600 120"])
    power_loss()
    second = start_worker()
    enter(second, ["done 1 60"])
    expect not second.stdout().contains("ORDER")
    expect run_command("status lab").stdout.contains("watching nmr-600: 120 L, low in 319h59m\n")
  })
}

test "a waiting vessel follows an edit of site.json, and can't be removed from it" {
  at_site(() => {
    first = start_worker()
    enter(first, ["bag 0", "request squid 20"])
    stop(first)

    write_file("lab/site.json", unwatched_json.replace("squid", "octopus"))
    expect run_command("run lab") == CommandResult {
      exit_code: 2,
      stderr: "helium: squid is in the queue, so it has to stay in site.json until it's out\n",
    }

    write_file("lab/site.json", unwatched_json.replace("magnet", "routine"))
    second = start_worker()
    enter(second, ["tank 300"])
    expect second.stdout().ends_with("but its fill would draw on the reserve\n")
  })
}

test "the worker requests a watched vessel without waiting for a message" {
  at_watched_site(() => {
    first = start_worker()
    enter(first, ["level squid 45", "level nmr-600 65"])
    stop(first)

    write_file("lab/site.json", with_watch(example_json, "squid", refill_at: 45, "6h"))
    second = start_worker()
    wait(2s)
    expect announced(second) == ["squid joins the queue for 15 L"]
    expect run_command("send lab cancel squid") == CommandResult {
      exit_code: 1,
      stderr: "helium: refused: that vessel is watched, so park it instead\n",
    }
  })
}

test "parking survives a power cut, and is forgotten with the watch" {
  at_watched_site(() => {
    enter(start_worker(), ["tank 900", "bag 0", "park squid", "park nmr-600"])
    power_loss()
    second = start_worker()
    enter(second, ["level squid 0", "park dewar-1"])
    stop(second)
    expect second.stdout() == ""
    expect second.stderr() == "helium: line 2 is refused: that vessel isn't watched\n"
    expect run_command("status lab").stdout
      .ends_with("nobody is waiting\nwatching nmr-600: parked\nwatching squid: parked\n")

    write_file("lab/site.json", unwatched_json)
    stop(listening_worker())
    write_file("lab/site.json", example_json)
    expect run_command("status lab").stdout.contains("watching squid: no level\n")
  })
}

test "a site.json that lacks a parked vessel is refused, and the vessel stays parked" {
  at_watched_site(() => {
    first = start_worker()
    enter(first, ["tank 900", "bag 0", "park squid"])
    stop(first)

    saved = read_file("lab/state.json")
    write_file("lab/site.json", example_json.replace("squid", "sqiud"))
    for command in ["check", "status", "report", "run"] {
      expect run_command("{command} lab") == CommandResult {
        exit_code: 2,
        stderr: "helium: squid is parked, so it has to stay in site.json until it's unparked\n",
      }
    }

    expect read_file("lab/state.json") == saved
    write_file("lab/site.json", example_json)
    second = start_worker()
    enter(second, ["level squid 0"])
    expect not second.stdout().contains("squid")

    // Once it's unparked it may go, even with a level.
    enter(second, ["unpark squid", "level squid 55"])
    stop(second)
    write_file("lab/site.json", example_json.replace("squid", "sqiud"))
    expect run_command("check lab")
      == CommandResult { stdout: "site.json is valid, and has 5 vessels\n" }
  })
}

test "a worker won't start beside another, or on a damaged state" {
  at_site(() => {
    first = start_worker()
    wait(1s)
    expect run_command("run lab")
      == CommandResult { exit_code: 2, stderr: "helium: another worker is using that folder\n" }
    stop(first)

    write_file("lab/state.json", `{"waiting":[`)
    expect run_command("run lab").stderr.starts_with("helium: state.json: ")
    expect read_file("lab/state.json") == `{"waiting":[`
  })
}

test "a worker that can't save stops, and orders nothing" {
  at_site(() => {
    process = start_worker()
    enter(process, ["tank 900", "bag 0"])
    set_disk_fault(:full)
    enter(process, ["request squid 20"])
    expect process.wait_for_exit(5s) == 2 and process.stdout() == ""
  })
}

test "a worker whose orders can't be printed stops" {
  at_site(() => {
    process = start_worker()
    process.close_output()
    enter(process, ["request squid 20"])
    expect process.wait_for_exit(5s) == 2
  })
}

fn send(message: Str) -> Int { run_command("send lab {message}").exit_code }

fn listening_worker() -> HostProcess {
  process = start_worker()
  wait(1s)
  process
}

test "send says whether the worker took the message" {
  at_site(() => {
    expect run_command("send lab tank 900").stderr.contains("the message wasn't sent")
    expect send("tank 900") == 3

    process = listening_worker()
    expect run_command("send lab request squid 30") == CommandResult {}
    expect run_command("send lab request flask 30")
      == CommandResult { exit_code: 1, stderr: "helium: refused: site.json has no such vessel\n" }
    expect send("bag -5") == 1 and send("") == 2
    expect announced(process) == ["squid is waiting for 30 L"]
  })
}

fn call_worker() -> net.Conn { main_host().run_function(() => net.connect_at("lab/socket")) }

test "every line counts, even if its caller hangs up without reading" {
  at_watched_site(() => {
    enter(listening_worker(), ["tank 900", "bag 5000", "level squid 50"])
    meter = call_worker()
    meter.add("tank 890\nbag 39000\nlevel squid 21\n")
    Net.close(meter)
    wait(1s)
    status = run_command("status lab").stdout
    expect status.starts_with("tank: 890 L, with a reserve of 300 L\nbag: 39000 of 40000 L")
    expect status.contains("ALARM: squid is urgent, but the bag is nearly full\n")
  })
}

// What a caller does once it has sent its lines.
type Habit = hangs_up | hangs_up_later | reads | half_closes_and_reads | reads_much_later
type Level = Int where 0 <= it <= 120

// Returns the answers that come before the worker closes the connection or falls silent.
fn answers_to(caller: net.Conn) -> List<Text> {
  var lines = streams.LineReader.new(1000), answers = List<Text>()
  while tasks.limit_waits(5s, () => caller.next_line(edit lines)) catch _ { false } {
    answers.push(lines.line().utf8_lossy())
  }

  answers
}

test "a caller's lines are all taken in order, and it gets no wrong answer, whatever it reads" (
  levels: List<Level>,
  habit: Habit,
  is_backed_up: Bool,
) {
  // The answers to these are more than a socket holds.
  filler = if is_backed_up { 3000 } else { 0 }
  sent = "?\n".repeat(filler) + levels.map(level => "request dewar-2 {level}\n").join("")
  owed = List.filled(filler, "refused: {messages.Refusal.not_a_message}")
    + levels.map(level => match level {
      0..=99 => "ok"
      100 => "refused: that vessel is full"
      else => "refused: that's more than it can hold"
    })

  at_site(() => {
    process = listening_worker()
    caller = call_worker()
    caller.add(sent)
    if habit is :hangs_up { Net.close(caller) }
    if habit is :half_closes_and_reads { Net.shutdown(caller) }
    wait(10s)
    expect announced(process).filter(line => not line.starts_with("ALARM"))
      == levels.filter(level => level < 100).map(level => "dewar-2 is waiting for {100 - level} L")

    match habit {
      :hangs_up => {}
      :hangs_up_later => Net.close(caller)
      :reads | :half_closes_and_reads => { expect answers_to(caller) == owed }
      :reads_much_later => {
        wait(1m)
        caller.add("tank 900\n")
        expect (owed + ["ok"]).starts_with(answers_to(caller))
        expect run_command("status lab").stdout.starts_with("tank: 900 L")
      }
    }

    stop(process)
  })
}

test "laboratories that ask at the same time get one run, and one of two confirmations counts" {
  at_site(() => {
    process = listening_worker()
    simulate(only: [], () => {
      lines = ["request squid 30", "request dewar-2 40", "request dewar-3 10", "tank 900", "bag 0"]
      expect tasks.map(lines, line => send(line)) == [0, 0, 0, 0, 0]
      expect tasks.map_index(2, _ => send("done 1 30")).sorted() == [0, 1]
    })

    lines = announced(process)
    expect lines.count(line => line.starts_with("run ")) == 1
    expect lines.count(line => line.starts_with("ORDER")) == 2
    expect lines.has("ORDER 1: pump 30 L into squid")
  })
}

test "a meter and two people that speak at once leave the vessel as some order of them would" {
  at_watched_site(() => {
    process = listening_worker()
    simulate(only: [], () => {
      codes =
        tasks.map(["level nmr-600 60", "cancel nmr-600", "request nmr-600 59"], line => send(line))
      expect codes == [0, 1, 0]
      expect tasks.map(["level nmr-600 100", "level squid 40", "park squid"], line => send(line))
        == [0, 0, 0]
    })

    status = run_command("status lab").stdout
    expect status.contains("nmr-600  nmr    magnet    100     20")
    expect status.ends_with("watching squid: parked\n")
    expect not process.stdout().contains("no longer waiting")
  })
}

// Does `mv lab lab.old; cp -a lab.old lab`.
fn restore_backup() {
  main_host().run_function(() => io.rename("lab", "lab.old"))
  for name in ["site.json", "state.json"] {
    if read_file("lab.old/{name}") is some(contents) { write_file("lab/{name}", contents) }
  }
}

const replaced = "helium: the folder was moved or replaced, so this worker has stopped\n"

test "a worker whose folder is replaced stops, and erases none of the next one's fills" {
  at_watched_site(() => {
    first = listening_worker()
    enter(first, ["tank 900", "bag 0", "request dewar-2 40", "fill dewar-2", "done 1 60"])
    restore_backup()
    second = listening_worker()
    expect send("request dewar-1 50") == 0 and send("done 2 50") == 0
    stop(second)

    wait(16m)
    expect run_command("report lab").stdout.contains("all groups      2        110")
    expect first.exit_code() == 2 and first.stderr() == replaced
  })
}

const last_operation = 150

// The worker is paused before each of its file operations in turn, from its start until after its
// first order. Meanwhile the test plays the next worker, which locks the new folder and saves.
test "whenever its folder is replaced, a worker stops, and saves and prints nothing more" {
  at_site(() => {
    process = start_worker()
    operation = each(1..=last_operation)
    (_, pause) = sim.pause_at_file_operation(
      operation,
      1m,
      () => enter(process, ["tank 900", "bag 0", "request squid 20"]),
      _ => {
        restore_backup()
        write_file("lab/state.json", `{"fill_count": 7}`)
        (main_host().run_function(() => io.lock("lab/")), process.stdout())
      },
    )

    if operation == last_operation { expect pause is none }  // So no operation was left out.
    some((_lock, printed)) = pause else return
    exit_code = process.wait_for_exit(5s)
    expect read_file("lab/state.json") == `{"fill_count": 7}`
    expect exit_code == 2 and process.stdout() == printed
  })
}

// The worker has dewar-2 waiting for 60 L, beside an idle pump.
fn idle_worker() -> HostProcess {
  process = listening_worker()
  enter(process, ["tank 900", "bag 5000", "request dewar-2 40"])
  process
}

test "fill has printed its order by the time that it's answered, or else says why not" {
  at_watched_site(() => {
    expect send("fill dewar-3") == 3
    process = idle_worker()
    expect run_command("send lab fill dewar-2") == CommandResult {}
    expect announced(process).last_items(2)
      == ["run 1 begins: dewar-2 was started by hand", "ORDER 1: pump 60 L into dewar-2"]
    expect run_command("send lab fill dewar-2")
      == CommandResult { exit_code: 1, stderr: "helium: refused: that vessel is being filled\n" }
  })
}

test "among callers that speak at once, a fill is answered ok just if it gave the order" {
  at_site(() => {
    process = idle_worker()
    enter(process, ["request dewar-3 10"])
    rival = each("cancel dewar-2", "bag 39000", "tank 0", "request squid 20")
    var codes = List<Int>()
    simulate(only: [], () => {
      codes = tasks.map([rival, "fill dewar-2", "fill dewar-3"], line => send(line))
    })

    lines = announced(process)
    for (code, name, litres) in [(codes[1], "dewar-2", 60), (codes[2], "dewar-3", 40)] {
      is_started = lines.has("run 1 begins: {name} was started by hand")
      expect code == if is_started { 0 } else { 1 }
      expect lines.has("ORDER 1: pump {litres} L into {name}") == is_started
    }

    expect process.stdout().count("ORDER") <= 1
  })
}

test "a fill isn't answered ok if its order can't be saved or printed" {
  at_site(() => {
    process = idle_worker()
    if each(false, true) { set_disk_fault(:full) } else { process.close_output() }
    expect send("fill dewar-2") == 3
  })
}

test "whatever fails, a fill that's answered ok has its order, and that isn't repeated" {
  at_site(() => {
    first = idle_worker()
    var was_accepted = false
    simulate(() => { was_accepted = send("fill dewar-2") == 0 })

    first.signal(:kill)
    power_loss()
    expect not listening_worker().stdout().contains("ORDER")
    if was_accepted {
      expect first.stdout().contains("ORDER 1: pump 60 L into dewar-2")
      expect run_command("status lab").stdout.contains("fill 1: 60 L into dewar-2")
    }
  })
}

test "status shows the supplies, the queue in order and the alarms" {
  at_site(() => {
    expect run_command("status lab").stdout
      == "tank: no reading\nbag: no reading\npump: idle\nnobody is waiting\n"

    process = start_worker()
    enter(process, ["tank 320", "bag 0", "request dewar-3 45", "request dewar-1 5"])
    enter(process, ["request squid 20", "request nmr-600 60"])
    wait(5m)
    expect run_command("status lab").stdout == """
      tank: 320 L, with a reserve of 300 L
      bag: 0 of 40000 L, read 5m ago
      pump: run 1, fill 1: 40 L into squid
      vessel   group   kind     level  wants  low in  stage    note
      dewar-1  optics  routine      5     95     now  low      its fill would draw on the reserve
      dewar-3  spins   routine     45      5   never  waiting  the pump is busy
      nmr-600  nmr     magnet      60     60  79h54m  waiting  the pump is busy
      ALARM: dewar-1 is at or below its minimum, but its fill would draw on the reserve

      """
  })
}

fn with_watched_dewars(source: Str, reading_lasts: Str) -> Text {
  with_watch(with_watch(source, "dewar-1", 50, reading_lasts), "dewar-3", 10, reading_lasts)
}

test "status shows the watched vessels that aren't in the queue, even after a power cut" {
  at_watched_site(() => {
    write_file("lab/site.json", with_watched_dewars(example_json, "6h"))
    enter(start_worker(), ["level nmr-600 100", "level dewar-3 50", "request squid 50"])
    power_loss()
    expect run_command("status lab").stdout == """
      tank: no reading
      bag: no reading
      pump: idle
      vessel  group  kind    level  wants  low in  stage    note
      squid   spins  magnet     50     10  59h59m  waiting  the tank has no reading
      watching dewar-1: no level
      watching dewar-3: 50 L, not falling
      watching nmr-600: 100 L, low in 239h59m
      ALARM: dewar-1 has no recent level

      """
  })
}

test "status says when the tank's reading has gone stale, even with no worker running" {
  at_site(() => {
    set_tank_reading_lasts("12h")
    line = "tank: 900 L, with a reserve of 300 L"
    expect status_after("tank 900\n").starts_with("{line}\n")
    wait(12h - 1m)
    expect run_command("status lab").stdout.starts_with("{line}\n")
    wait(1m)
    expect run_command("status lab").stdout.starts_with("{line}, reading too old\n")
  })
}

fn old_request(name: Str, litres: Int, read_at: Str = "09:00") -> Text {
  vessel = json.parse(unwatched_json).at("vessels").at(name).json()
  reading = "\{ \"litres\": {litres}, \"at\": \"2020-03-02T{read_at}:00Z\" }"
  """
    \{ "name": "{name}", "vessel": {vessel}, "asked_at": "2020-03-02T09:00:00Z",
      "latest": {reading}, "trend_from": {reading}, "measured_ml_per_hour": 0 }
    """
}

// Returns the status of a state.json from before the tank's reading had a time.
fn status_of_old_state(supply: Str, levels: [(Str, Int)], pump: Str = `"idle"`) -> Text {
  waiting = levels.map(((name, litres)) => old_request(name, litres))
  write_file(
    "lab/state.json",
    """
      \{ "supply": {supply}, "waiting": [{waiting.join(", ")}], "pump": {pump},
        "ledger": \{ "accounts": [] }, "fill_count": 0, "run_count": 0 }
      """,
  )
  run_command("status lab").stdout
}

test "a tank figure that was saved with no time is stale" {
  at_site(() => {
    expect status_of_old_state(`{"tank": 410}`, []) == """
      tank: 410 L, with a reserve of 300 L, reading too old
      bag: no reading
      pump: idle
      nobody is waiting

      """
    expect status_of_old_state(`{"tank": 900}`, [("dewar-3", 20), ("squid", 15)]) == """
      tank: 900 L, with a reserve of 300 L, reading too old
      bag: no reading
      pump: idle
      vessel   group  kind     level  wants  low in  stage    note
      squid    spins  magnet      15     45     now  low      the bag has no recent reading
      dewar-3  spins  routine     20     30   never  overdue  the tank has no recent reading
      ALARM: dewar-3 is overdue, but the tank has no recent reading
      ALARM: squid is at or below its minimum, but the bag has no recent reading

      """

    set_tank_reading_lasts("1000h")
    expect status_of_old_state(`{"tank": 5}`, [("squid", 15), ("dewar-1", 8)]) == """
      tank: 5 L, with a reserve of 300 L, reading too old
      bag: no reading
      pump: idle
      vessel   group   kind     level  wants  low in  stage  note
      squid    spins   magnet      15     45     now  low    the tank has too little
      dewar-1  optics  routine      8     92     now  low    the tank has no recent reading
      ALARM: squid is at or below its minimum, but the tank has too little
      ALARM: dewar-1 is at or below its minimum, but the tank has no recent reading

      """
  })
}

test "a tank with no reading at all isn't called stale" {
  at_site(() => {
    expect status_of_old_state(`{}`, [("dewar-3", 20)]) == """
      tank: no reading
      bag: no reading
      pump: idle
      vessel   group  kind     level  wants  low in  stage    note
      dewar-3  spins  routine     20     30   never  overdue  the tank has no reading
      ALARM: dewar-3 is overdue, but the tank has no reading

      """
  })
}

test "a watched vessel that has never reported has an alarm, which the worker prints once" {
  at_watched_site(() => {
    expect run_command("status lab").stdout == """
      tank: no reading
      bag: no reading
      pump: idle
      nobody is waiting
      watching nmr-600: no level
      watching squid: no level
      ALARM: nmr-600 has no recent level
      ALARM: squid has no recent level

      """

    process = start_worker()
    wait(3s)
    expect announced(process)
      == ["ALARM: nmr-600 has no recent level", "ALARM: squid has no recent level"]
  })
}

const old_supply = `{"tank": 900, "tank_read_at": "2020-03-02T09:00:00Z"}`

test "the reports in a state from before the watches count" {
  at_watched_site(() => {
    expect status_of_old_state(old_supply, [("dewar-3", 20), ("squid", 15)]) == """
      tank: 900 L, with a reserve of 300 L, reading too old
      bag: no reading
      pump: idle
      vessel   group  kind     level  wants  low in  stage    note
      squid    spins  magnet      15     45     now  low      the bag has no recent reading
      dewar-3  spins  routine     20     30   never  overdue  the tank has no recent reading
      watching nmr-600: no level
      ALARM: dewar-3 is overdue, but the tank has no recent reading
      ALARM: squid is at or below its minimum, but the bag has no recent reading
      ALARM: nmr-600 has no recent level
      ALARM: squid has no recent level

      """

    write_file("lab/site.json", with_watched_dewars(unwatched_json, "500000h"))
    expect status_of_old_state(old_supply, [("dewar-3", 20)]) == """
      tank: 900 L, with a reserve of 300 L, reading too old
      bag: no reading
      pump: idle
      vessel   group  kind     level  wants  low in  stage    note
      dewar-3  spins  routine     20     30   never  overdue  the tank has no recent reading
      watching dewar-1: no level
      ALARM: dewar-3 is overdue, but the tank has no recent reading
      ALARM: dewar-1 has no recent level

      """
  })
}

test "a vessel that was saved as parked loses its parking with its watch" {
  at_watched_site(() => {
    write_file("lab/site.json", with_watch(unwatched_json, "squid", refill_at: 40, "6h"))
    watchlist = `{"entries": {"squid": "parked"}}`
    write_file("lab/state.json", "\{ \"supply\": {old_supply}, \"watchlist\": {watchlist} }")
    status = """
      tank: 900 L, with a reserve of 300 L, reading too old
      bag: no reading
      pump: idle
      nobody is waiting

      """
    expect run_command("status lab").stdout == "{status}watching squid: parked\n"
    write_file("lab/site.json", unwatched_json)
    expect run_command("status lab") == CommandResult { stdout: status }
  })
}

test "in a state from before the time was kept, a vessel got low by its last report" {
  at_site(() => {
    squid = "squid    spins   magnet      21     39     now  low    the bag has no recent reading"
    dewar = "dewar-1  optics  routine      5     95     now  low    the tank has no recent reading"

    // By its forecast, squid got there at 11:00.
    for (litres, read_at, is_first) in [(30, "12:00", false), (40, "10:00", true)] {
      waiting = [
        old_request("dewar-1", 5),
        old_request("nmr-600", litres, read_at),
        old_request("squid", 21),
      ]
      write_file(
        "lab/state.json",
        "\{ \"supply\": {old_supply}, \"waiting\": [{waiting.join(",")}] }",
      )
      nmr = "nmr-600  nmr     magnet      {litres}     {120 - litres}     now  low    the bag has no recent reading"
      magnets = if is_first { "{nmr}\n{squid}" } else { "{squid}\n{nmr}" }
      expect run_command("status lab").stdout.contains("note\n{magnets}\n{dewar}\nALARM")
    }
  })
}

test "a watched vessel that's being filled has its alarm, and no line of its own" {
  at_watched_site(() => {
    write_file("lab/site.json", with_watch(unwatched_json, "squid", refill_at: 40, "6h"))
    pump = """
      \{ "filling": [\{ "number": 1, "cooling_loss": 7, "groups": [] },
        \{ "number": 1, "request": {old_request("squid", 15)}, "litres": 45, "cooling": 7,
          "ordered_at": "2020-03-02T09:00:00Z" }] }
      """
    expect status_of_old_state(old_supply, [], pump) == """
      tank: 900 L, with a reserve of 300 L, reading too old
      bag: no reading
      pump: run 1, fill 1: 45 L into squid
      nobody is waiting
      ALARM: fill 1 of squid still isn't confirmed
      ALARM: squid has no recent level

      """
  })
}

test "a held vessel's note advises parking if a cancel would be refused" {
  at_site(() => {
    write_file("lab/site.json", with_watch(unwatched_json, "dewar-3", refill_at: 20, "500000h"))
    for (litres, advice) in [(20, "park it"), (21, "cancel")] {
      held = old_request("dewar-3", litres)
        .replace(`"asked_at"`, `"got_short_fill": true, "is_underfilled": true, "asked_at"`)
      write_file("lab/state.json", "\{ \"supply\": {old_supply}, \"waiting\": [{held}] }")
      note = "it got a short fill, so request it again or {advice}"
      expect run_command("status lab").stdout == """
        tank: 900 L, with a reserve of 300 L, reading too old
        bag: no reading
        pump: idle
        vessel   group  kind     level  wants  low in  stage    note
        dewar-3  spins  routine     {litres}     {50 - litres}   never  overdue  {note}
        ALARM: dewar-3 is overdue, but {note}

        """
    }
  })
}

test "an urgent vessel with no room is advised to park if it's watched" {
  at_site(() => {
    watched = with_watch(unwatched_json, "squid", refill_at: 40, "500000h")
    for (source, advice) in [(watched, "park it"), (unwatched_json, "cancel")] {
      write_file("lab/site.json", source)
      note = "its last level leaves no room, so send a new one or {advice}"
      expect status_of_old_state(old_supply, [("squid", 60)]) == """
        tank: 900 L, with a reserve of 300 L, reading too old
        bag: no reading
        pump: idle
        vessel  group  kind    level  wants  low in  stage  note
        squid   spins  magnet     60      0     now  low    {note}
        ALARM: squid is at or below its minimum, but {note}

        """
    }
  })
}

test "a watched vessel that's full and isn't urgent is still advised to cancel" {
  at_site(() => {
    write_file("lab/site.json", with_watch(unwatched_json, "dewar-3", refill_at: 20, "500000h"))
    note = "it's reported full, so cancel its request or correct its level"
    expect status_of_old_state(old_supply, [("dewar-3", 50)]) == """
      tank: 900 L, with a reserve of 300 L, reading too old
      bag: no reading
      pump: idle
      vessel   group  kind     level  wants  low in  stage    note
      dewar-3  spins  routine     50      0   never  overdue  {note}
      ALARM: dewar-3 is overdue, but {note}

      """
  })
}

test "report shows each group's use, with the cooling loss once the run has ended" {
  at_site(() => {
    process = start_worker()
    enter(process, ["tank 900", "bag 0", "request squid 20", "request dewar-1 40", "done 1 40"])
    enter(process, ["done 2 60"])
    expect run_command("report lab").stdout.ends_with("100     10        0    110\n")
    wait(16m)
    stop(process)
    expect run_command("report lab --month 2027-03").stdout == """
      group       fills  delivered  flash  cooling  total
      optics          1         60      6        4     70
      spins           1         40      4        3     47
      all groups      2        100     10        7    117

      """
    expect run_command("report lab --month 2027-04").stdout.lines().size == 2
    expect run_command("report lab --month March").exit_code == 2
    expect run_command("report nowhere").exit_code == 2
  })
}

test "whatever fails, no accepted message is lost, and no order or booking is repeated" {
  at_site(() => {
    first = listening_worker()
    expect send("tank 900") == 0 and send("bag 0") == 0
    var was_requested = false, was_confirmed = false
    simulate(() => {
      was_requested = send("request squid 20") == 0
      was_confirmed = send("done 1 40") == 0
    })

    first.signal(:kill)
    power_loss()
    second = listening_worker()

    // If the clock was set back, the old reading isn't trusted, and the request is still waiting.
    expect send("bag 0") == 0
    has_booking = run_command("report lab").stdout.contains("spins")
    is_under_way = run_command("status lab").stdout.contains("fill 1: 40 L into squid")
    if was_confirmed { expect has_booking }
    if was_requested or first.stdout().contains("ORDER 1") { expect has_booking or is_under_way }

    // Whoever got no answer tries again.
    if not has_booking {
      if not is_under_way { expect send("request squid 20") == 0 }
      expect send("done 1 40") == 0
    }

    expect send("done 1 40") == 1
    expect (first.stdout() + second.stdout()).count("ORDER") <= 1
    expect run_command("report lab").stdout.ends_with("1         40      4        0     44\n")
  })
}
