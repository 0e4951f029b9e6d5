// The running worker on a simulated machine: its input, its clock and its output.
import server/scenarios { CommandResult, run_command, set_disk_fault, wait, write_file }
import ./fixtures { example_json, with_watch }
import ./scenes { announced, at_site, at_watched_site, enter, start_worker, status_after, stop }

with scenarios

test "the worker takes messages from its input, and goes on when that ends" {
  at_site(() => {
    process = start_worker()
    enter(process, ["tank 900", "bag 0", "", "fill it up", "request squid 20", "done 1 40"])
    process.close_input()
    wait(16m)
    stop(process)
    expect process.stdout().starts_with("2027-03-01T09:00:0")
    expect announced(process) == [
      "squid is waiting for 40 L",
      "run 1 begins: squid is at or below its minimum",
      "ORDER 1: pump 40 L into squid",
      "fill 1 is done: 40 of 40 L went into squid",
      "run 1 ends: its cooling loss of 7 L goes to spins 7",
    ]
    expect process.stderr().starts_with("helium: line 4 is refused: expected request VESSEL")
  })
}

test "a reading that's cut off by the end of the input doesn't make room in the bag" {
  at_site(() => {
    process = start_worker()
    enter(process, ["tank 900", "bag 39000", "request dewar-1 5"])
    process.type_text("bag 39")
    process.close_input()
    wait(1s)
    expect not process.stdout().contains("ORDER")
    expect process.stderr() == "helium: line 4 is refused: it doesn't end with a newline\n"
  })
}

const script = "tank 900\r\nbag 12000\nrequest squid 20\ndone 1 40\n"

test "wherever the input is cut off, only its whole lines count" {
  input = script[..each(0..=script.size)]
  whole_lines = if input.find_last('\n') is some(at) { input[..at + 1] } else { "" }
  at_site(() => { expect status_after(input) == status_after(whole_lines) })
}

test "a line that's too long is refused, and the lines after it count" {
  at_site(() => {
    process = start_worker()
    enter(process, ["bag {"0".repeat(65_536)}", "tank 900"])
    expect process.stderr() == "helium: line 1 is refused: it's longer than 64 KB\n"
    expect run_command("status lab").stdout
      .starts_with("tank: 900 L, with a reserve of 300 L\nbag: no")
  })
}

test "the input may begin with a byte-order mark" {
  at_site(() => {
    expect status_after("\u{feff}tank 900\n").starts_with("tank: 900 L")
  })
}

test "the worker notices a falling level by itself, and raises each alarm once" {
  at_site(() => {
    process = start_worker()
    enter(process, ["tank 900", "bag 0", "request squid 23"])
    wait(3h)
    enter(process, ["bag 0"])
    expect announced(process) == [
      "squid is waiting for 37 L",
      "ALARM: squid is urgent, but the bag has no recent reading",
      "run 1 begins: squid is urgent",
      "ORDER 1: pump 37 L into squid",
    ]
  })
}

test "the worker requests a watched vessel without waiting for a message" {
  at_watched_site(() => {
    first = start_worker()
    enter(first, ["level squid 45", "level nmr-600 65"])
    stop(first)

    write_file("lab/site.json", with_watch(example_json, "squid", refill_at: 45, "6h"))
    second = start_worker()
    wait(2s)
    expect announced(second) == ["squid joins the queue for 15 L"]
    expect run_command("send lab cancel squid") == CommandResult {
      exit_code: 1,
      stderr: "helium: refused: that vessel is watched, so park it instead\n",
    }
  })
}

test "an alarm is printed again when it comes back, and after a restart" {
  at_site(() => {
    alarm = "ALARM: the bag is full, so stop fill 1 of squid"
    first = start_worker()
    enter(first, ["tank 900", "bag 0", "request squid 20", "bag 40000", "bag 39000", "bag 40000"])
    stop(first)
    expect announced(first).count(line => line == alarm) == 2

    second = start_worker()
    wait(2s)
    expect announced(second).has(alarm)
  })
}

test "a watched vessel that has never reported has an alarm, which the worker prints once" {
  at_watched_site(() => {
    expect run_command("status lab").stdout == """
      tank: no reading
      bag: no reading
      pump: idle
      nobody is waiting
      watching nmr-600: no level
      watching squid: no level
      ALARM: nmr-600 has no recent level
      ALARM: squid has no recent level

      """

    process = start_worker()
    wait(3s)
    expect announced(process)
      == ["ALARM: nmr-600 has no recent level", "ALARM: squid has no recent level"]
  })
}

test "the worker looks every second" {
  at_site(() => {
    process = start_worker()
    enter(process, ["tank 900", "bag 0", "request squid 20"])
    wait(1h - 1s)
    enter(process, ["level dewar-1 50"])  // The seconds count from the last message.
    wait(1s)
    expect announced(process).last() == "ALARM: fill 1 of squid still isn't confirmed"
  })
}

test "a signal never comes between saving an order and printing it" {
  at_site(() => {
    process = start_worker()
    enter(process, ["tank 900", "bag 0"])
    process.type_text("request squid 20\n")
    wait(1ms * each(0..20))
    stop(process)
    expect process.stdout().contains("ORDER 1")
      == run_command("status lab").stdout.contains("fill 1: 40 L")
  })
}

test "a worker that can't save stops, and orders nothing" {
  at_site(() => {
    process = start_worker()
    enter(process, ["tank 900", "bag 0"])
    set_disk_fault(:full)
    enter(process, ["request squid 20"])
    expect process.wait_for_exit(5s) == 2 and process.stdout() == ""
  })
}

test "a worker whose orders can't be printed stops" {
  at_site(() => {
    process = start_worker()
    process.close_output()
    enter(process, ["request squid 20"])
    expect process.wait_for_exit(5s) == 2
  })
}
