// Callers on the worker's socket, alone and at once, on a simulated machine.
import net
import streams
import tasks
import server/scenarios {
  CommandResult, HostProcess, main_host, power_loss, run_command, set_disk_fault, wait,
}
import ./messages
import ./scenes { announced, at_site, at_watched_site, enter, listening_worker, send, stop }

with scenarios

test "send says whether the worker took the message" {
  at_site(() => {
    expect run_command("send lab tank 900").stderr.contains("the message wasn't sent")
    expect send("tank 900") == 3

    process = listening_worker()
    expect run_command("send lab request squid 30") == CommandResult {}
    expect run_command("send lab request flask 30")
      == CommandResult { exit_code: 1, stderr: "helium: refused: site.json has no such vessel\n" }
    expect send("bag -5") == 1 and send("") == 2
    expect announced(process) == ["squid is waiting for 30 L"]
  })
}

fn call_worker() -> net.Conn { main_host().run_function(() => net.connect_at("lab/socket")) }

test "every line counts, even if its caller hangs up without reading" {
  at_watched_site(() => {
    enter(listening_worker(), ["tank 900", "bag 5000", "level squid 50"])
    meter = call_worker()
    meter.add("tank 890\nbag 39000\nlevel squid 21\n")
    Net.close(meter)
    wait(1s)
    status = run_command("status lab").stdout
    expect status.starts_with("tank: 890 L, with a reserve of 300 L\nbag: 39000 of 40000 L")
    expect status.contains("ALARM: squid is urgent, but the bag is nearly full\n")
  })
}

// What a caller does once it has sent its lines.
type Habit = hangs_up | hangs_up_later | reads | half_closes_and_reads | reads_much_later
type Level = Int where 0 <= it <= 120

// Returns the answers that come before the worker closes the connection or falls silent.
fn answers_to(caller: net.Conn) -> List<Text> {
  var lines = streams.LineReader.new(1000), answers = List<Text>()
  while tasks.limit_waits(5s, () => caller.next_line(edit lines)) catch _ { false } {
    answers.push(lines.line().utf8_lossy())
  }

  answers
}

test "a caller's lines are all taken in order, and it gets no wrong answer, whatever it reads" (
  levels: List<Level>,
  habit: Habit,
  is_backed_up: Bool,
) {
  // The answers to these are more than a socket holds.
  filler = if is_backed_up { 3000 } else { 0 }
  sent = "?\n".repeat(filler) + levels.map(level => "request dewar-2 {level}\n").join("")
  owed = List.filled(filler, "refused: {messages.Refusal.not_a_message}")
    + levels.map(level => match level {
      0..=99 => "ok"
      100 => "refused: that vessel is full"
      else => "refused: that's more than it can hold"
    })

  at_site(() => {
    process = listening_worker()
    caller = call_worker()
    caller.add(sent)
    if habit is :hangs_up { Net.close(caller) }
    if habit is :half_closes_and_reads { Net.shutdown(caller) }
    wait(10s)
    expect announced(process).filter(line => not line.starts_with("ALARM"))
      == levels.filter(level => level < 100).map(level => "dewar-2 is waiting for {100 - level} L")

    match habit {
      :hangs_up => {}
      :hangs_up_later => Net.close(caller)
      :reads | :half_closes_and_reads => { expect answers_to(caller) == owed }
      :reads_much_later => {
        wait(1m)
        caller.add("tank 900\n")
        expect (owed + ["ok"]).starts_with(answers_to(caller))
        expect run_command("status lab").stdout.starts_with("tank: 900 L")
      }
    }

    stop(process)
  })
}

test "laboratories that ask at the same time get one run, and one of two confirmations counts" {
  at_site(() => {
    process = listening_worker()
    simulate(only: [], () => {
      lines = ["request squid 30", "request dewar-2 40", "request dewar-3 10", "tank 900", "bag 0"]
      expect tasks.map(lines, line => send(line)) == [0, 0, 0, 0, 0]
      expect tasks.map_index(2, _ => send("done 1 30")).sorted() == [0, 1]
    })

    lines = announced(process)
    expect lines.count(line => line.starts_with("run ")) == 1
    expect lines.count(line => line.starts_with("ORDER")) == 2
    expect lines.has("ORDER 1: pump 30 L into squid")
  })
}

test "a meter and two people that speak at once leave the vessel as some order of them would" {
  at_watched_site(() => {
    process = listening_worker()
    simulate(only: [], () => {
      codes =
        tasks.map(["level nmr-600 60", "cancel nmr-600", "request nmr-600 59"], line => send(line))
      expect codes == [0, 1, 0]
      expect tasks.map(["level nmr-600 100", "level squid 40", "park squid"], line => send(line))
        == [0, 0, 0]
    })

    status = run_command("status lab").stdout
    expect status.contains("nmr-600  nmr    magnet    100     20")
    expect status.ends_with("watching squid: parked\n")
    expect not process.stdout().contains("no longer waiting")
  })
}

// The worker has dewar-2 waiting for 60 L, beside an idle pump.
fn idle_worker() -> HostProcess {
  process = listening_worker()
  enter(process, ["tank 900", "bag 5000", "request dewar-2 40"])
  process
}

test "fill has printed its order by the time that it's answered, or else says why not" {
  at_watched_site(() => {
    expect send("fill dewar-3") == 3
    process = idle_worker()
    expect run_command("send lab fill dewar-2") == CommandResult {}
    expect announced(process).last_items(2)
      == ["run 1 begins: dewar-2 was started by hand", "ORDER 1: pump 60 L into dewar-2"]
    expect run_command("send lab fill dewar-2")
      == CommandResult { exit_code: 1, stderr: "helium: refused: that vessel is being filled\n" }
  })
}

test "among callers that speak at once, a fill is answered ok just if it gave the order" {
  at_site(() => {
    process = idle_worker()
    enter(process, ["request dewar-3 10"])
    rival = each("cancel dewar-2", "bag 39000", "tank 0", "request squid 20")
    var codes = List<Int>()
    simulate(only: [], () => {
      codes = tasks.map([rival, "fill dewar-2", "fill dewar-3"], line => send(line))
    })

    lines = announced(process)
    for (code, name, litres) in [(codes[1], "dewar-2", 60), (codes[2], "dewar-3", 40)] {
      is_started = lines.has("run 1 begins: {name} was started by hand")
      expect code == if is_started { 0 } else { 1 }
      expect lines.has("ORDER 1: pump {litres} L into {name}") == is_started
    }

    expect process.stdout().count("ORDER") <= 1
  })
}

test "a fill isn't answered ok if its order can't be saved or printed" {
  at_site(() => {
    process = idle_worker()
    if each(false, true) { set_disk_fault(:full) } else { process.close_output() }
    expect send("fill dewar-2") == 3
  })
}

test "whatever fails, a fill that's answered ok has its order, and that isn't repeated" {
  at_site(() => {
    first = idle_worker()
    var was_accepted = false
    simulate(() => { was_accepted = send("fill dewar-2") == 0 })

    first.signal(:kill)
    power_loss()
    expect not listening_worker().stdout().contains("ORDER")
    if was_accepted {
      expect first.stdout().contains("ORDER 1: pump 60 L into dewar-2")
      expect run_command("status lab").stdout.contains("fill 1: 60 L into dewar-2")
    }
  })
}
