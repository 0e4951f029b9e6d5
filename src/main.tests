// The commands check, status and report, on a simulated machine.
import server/scenarios { CommandResult, power_loss, run_command, wait, write_file }
import ./fixtures { example_json, unwatched_json, with_value }
import ./scenes {
  at_site, at_watched_site, enter, set_tank_reading_lasts, start_worker, status_after, stop,
  with_watched_dewars,
}

with scenarios

test "check says whether site.json is valid" {
  at_site(() => {
    expect run_command("check lab")
      == CommandResult { stdout: "site.json is valid, and has 5 vessels\n" }
    expect run_command("check nowhere").exit_code == 2

    write_file("lab/site.json", with_value(unwatched_json, ["tank", "reserve"], "3000"))
    expect run_command("check lab") == CommandResult {
      exit_code: 2,
      stderr: "helium: site.json: \"tank\": the reserve can't be above the capacity\n",
    }
  })
}

test "check refuses a vessel whose gas wouldn't fit in an empty bag" {
  at_site(() => {
    write_file(
      "lab/site.json",
      with_value(unwatched_json, ["vessels", "nmr-600", "capacity"], "461"),
    )
    expect run_command("check lab") == CommandResult {
      exit_code: 2,
      stderr: "helium: site.json: the gas from filling nmr-600 wouldn't fit even in an empty bag\n",
    }
  })
}

// Returns what `check` says of the example with this in place of the squid's watch.
fn check_watch(watch: Str) -> CommandResult {
  write_file("lab/site.json", with_value(example_json, ["vessels", "squid", "watch"], "\{{watch}}"))
  run_command("check lab")
}

test "a watch needs both its settings, and refill_at has to lie between minimum and capacity" {
  at_site(() => {
    for refill_at in [21, 59] {
      expect check_watch("\"refill_at\": {refill_at}, \"reading_lasts\": \"90m\"")
        == CommandResult { stdout: "site.json is valid, and has 5 vessels\n" }
    }

    for (watch, culprit) in [
      (`"refill_at": 20, "reading_lasts": "6h"`, "refill_at"),
      (`"refill_at": 60, "reading_lasts": "6h"`, "refill_at"),
      (`"reading_lasts": "6h"`, "refill_at"),
      (`"refill_at": 40`, "reading_lasts"),
      (`"refill_at": 40, "reading_lasts": "0s"`, "reading_lasts"),
    ] {
      refusal = check_watch(watch)
      expect refusal.exit_code == 2 and refusal.stdout == "" and refusal.stderr.contains(culprit)
    }
  })
}

test "the tank's reading_lasts has to be longer than 0s" {
  at_site(() => {
    set_tank_reading_lasts("12h")
    expect run_command("check lab")
      == CommandResult { stdout: "site.json is valid, and has 5 vessels\n" }
    set_tank_reading_lasts("0s")
    refusal = run_command("check lab")
    expect refusal.exit_code == 2 and refusal.stdout == ""
    expect refusal.stderr.contains("reading_lasts")
  })
}

test "status shows the supplies, the queue in order and the alarms" {
  at_site(() => {
    expect run_command("status lab").stdout
      == "tank: no reading\nbag: no reading\npump: idle\nnobody is waiting\n"

    process = start_worker()
    enter(process, ["tank 320", "bag 0", "request dewar-3 45", "request dewar-1 5"])
    enter(process, ["request squid 20", "request nmr-600 60"])
    wait(5m)
    expect run_command("status lab").stdout == """
      tank: 320 L, with a reserve of 300 L
      bag: 0 of 40000 L, read 5m ago
      pump: run 1, fill 1: 40 L into squid
      vessel   group   kind     level  wants  low in  stage    note
      dewar-1  optics  routine      5     95     now  low      its fill would draw on the reserve
      dewar-3  spins   routine     45      5   never  waiting  the pump is busy
      nmr-600  nmr     magnet      60     60  79h54m  waiting  the pump is busy
      ALARM: dewar-1 is at or below its minimum, but its fill would draw on the reserve

      """
  })
}

test "status shows the watched vessels that aren't in the queue, even after a power cut" {
  at_watched_site(() => {
    write_file("lab/site.json", with_watched_dewars(example_json, "6h"))
    enter(start_worker(), ["level nmr-600 100", "level dewar-3 50", "request squid 50"])
    power_loss()
    expect run_command("status lab").stdout == """
      tank: no reading
      bag: no reading
      pump: idle
      vessel  group  kind    level  wants  low in  stage    note
      squid   spins  magnet     50     10  59h59m  waiting  the tank has no reading
      watching dewar-1: no level
      watching dewar-3: 50 L, not falling
      watching nmr-600: 100 L, low in 239h59m
      ALARM: dewar-1 has no recent level

      """
  })
}

test "status says when the tank's reading has gone stale, even with no worker running" {
  at_site(() => {
    set_tank_reading_lasts("12h")
    line = "tank: 900 L, with a reserve of 300 L"
    expect status_after("tank 900\n").starts_with("{line}\n")
    wait(12h - 1m)
    expect run_command("status lab").stdout.starts_with("{line}\n")
    wait(1m)
    expect run_command("status lab").stdout.starts_with("{line}, reading too old\n")
  })
}

test "report shows each group's use, with the cooling loss once the run has ended" {
  at_site(() => {
    process = start_worker()
    enter(process, ["tank 900", "bag 0", "request squid 20", "request dewar-1 40", "done 1 40"])
    enter(process, ["done 2 60"])
    expect run_command("report lab").stdout.ends_with("100     10        0    110\n")
    wait(16m)
    stop(process)
    expect run_command("report lab --month 2027-03").stdout == """
      group       fills  delivered  flash  cooling  total
      optics          1         60      6        4     70
      spins           1         40      4        3     47
      all groups      2        100     10        7    117

      """
    expect run_command("report lab --month 2027-04").stdout.lines().size == 2
    expect run_command("report lab --month March").exit_code == 2
    expect run_command("report nowhere").exit_code == 2
  })
}
