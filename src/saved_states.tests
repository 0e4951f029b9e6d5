// What the commands make of a state.json that an earlier release wrote.
import json
import server/scenarios { CommandResult, read_file, run_command, write_file }
import ./fixtures { unwatched_json, with_value, with_watch }
import ./scenes {
  at_site, at_watched_site, listening_worker, set_tank_reading_lasts, stop, with_watched_dewars,
}

with scenarios

const old_supply = `{"tank": 900, "tank_read_at": "2020-03-02T09:00:00Z"}`

fn old_request(name: Str, litres: Int, read_at: Str = "09:00") -> Text {
  vessel = json.parse(unwatched_json).at("vessels").at(name).json()
  reading = "\{ \"litres\": {litres}, \"at\": \"2020-03-02T{read_at}:00Z\" }"
  """
    \{ "name": "{name}", "vessel": {vessel}, "asked_at": "2020-03-02T09:00:00Z",
      "latest": {reading}, "trend_from": {reading}, "measured_ml_per_hour": 0 }
    """
}

// Returns a pump that was ordered long ago to put 45 L into squid.
fn filling_squid(run: Int, fill: Int) -> Text {
  """
    \{ "filling": [\{ "number": {run}, "cooling_loss": 7, "groups": [] },
      \{ "number": {fill}, "request": {old_request("squid", 15)}, "litres": 45, "cooling": 7,
        "ordered_at": "2020-03-02T09:00:00Z" }] }
    """
}

// Each argument is JSON. With no `watched`, the file is from before there was a watchlist.
fn write_state(
  supply: Str = old_supply,
  waiting: [Text] = [],
  pump: Str = `"idle"`,
  watched: Str? = none,
  accounts: Str = "[]",
) {
  var state = """
    \{ "supply": {supply}, "waiting": [{waiting.join(", ")}], "pump": {pump},
      "ledger": \{ "accounts": {accounts} }, "fill_count": 0, "run_count": 0 }
    """
  if watched is some(entries) { state = with_value(state, ["watchlist", "entries"], entries) }
  write_file("lab/state.json", state)
}

// Returns the status of a saved state in which vessels are waiting at these levels.
fn status_of_old_state(supply: Str, levels: [(Str, Int)], pump: Str = `"idle"`) -> Text {
  write_state(supply, levels.map(((name, litres)) => old_request(name, litres)), pump)
  run_command("status lab").stdout
}

test "a tank figure that was saved with no time is stale" {
  at_site(() => {
    expect status_of_old_state(`{"tank": 410}`, []) == """
      tank: 410 L, with a reserve of 300 L, reading too old
      bag: no reading
      pump: idle
      nobody is waiting

      """
    expect status_of_old_state(`{"tank": 900}`, [("dewar-3", 20), ("squid", 15)]) == """
      tank: 900 L, with a reserve of 300 L, reading too old
      bag: no reading
      pump: idle
      vessel   group  kind     level  wants  low in  stage    note
      squid    spins  magnet      15     45     now  low      the bag has no recent reading
      dewar-3  spins  routine     20     30   never  overdue  the tank has no recent reading
      ALARM: dewar-3 is overdue, but the tank has no recent reading
      ALARM: squid is at or below its minimum, but the bag has no recent reading

      """

    set_tank_reading_lasts("1000h")
    expect status_of_old_state(`{"tank": 5}`, [("squid", 15), ("dewar-1", 8)]) == """
      tank: 5 L, with a reserve of 300 L, reading too old
      bag: no reading
      pump: idle
      vessel   group   kind     level  wants  low in  stage  note
      squid    spins   magnet      15     45     now  low    the tank has too little
      dewar-1  optics  routine      8     92     now  low    the tank has no recent reading
      ALARM: squid is at or below its minimum, but the tank has too little
      ALARM: dewar-1 is at or below its minimum, but the tank has no recent reading

      """
  })
}

test "a tank with no reading at all isn't called stale" {
  at_site(() => {
    expect status_of_old_state(`{}`, [("dewar-3", 20)]) == """
      tank: no reading
      bag: no reading
      pump: idle
      vessel   group  kind     level  wants  low in  stage    note
      dewar-3  spins  routine     20     30   never  overdue  the tank has no reading
      ALARM: dewar-3 is overdue, but the tank has no reading

      """
  })
}

test "the reports in a state from before the watches count" {
  at_watched_site(() => {
    expect status_of_old_state(old_supply, [("dewar-3", 20), ("squid", 15)]) == """
      tank: 900 L, with a reserve of 300 L, reading too old
      bag: no reading
      pump: idle
      vessel   group  kind     level  wants  low in  stage    note
      squid    spins  magnet      15     45     now  low      the bag has no recent reading
      dewar-3  spins  routine     20     30   never  overdue  the tank has no recent reading
      watching nmr-600: no level
      ALARM: dewar-3 is overdue, but the tank has no recent reading
      ALARM: squid is at or below its minimum, but the bag has no recent reading
      ALARM: nmr-600 has no recent level
      ALARM: squid has no recent level

      """

    write_file("lab/site.json", with_watched_dewars(unwatched_json, "500000h"))
    expect status_of_old_state(old_supply, [("dewar-3", 20)]) == """
      tank: 900 L, with a reserve of 300 L, reading too old
      bag: no reading
      pump: idle
      vessel   group  kind     level  wants  low in  stage    note
      dewar-3  spins  routine     20     30   never  overdue  the tank has no recent reading
      watching dewar-1: no level
      ALARM: dewar-3 is overdue, but the tank has no recent reading
      ALARM: dewar-1 has no recent level

      """
  })
}

test "a vessel that was saved as parked loses its parking with its watch" {
  at_watched_site(() => {
    write_file("lab/site.json", with_watch(unwatched_json, "squid", refill_at: 40, "6h"))
    write_state(watched: `{"squid": "parked"}`)
    status = """
      tank: 900 L, with a reserve of 300 L, reading too old
      bag: no reading
      pump: idle
      nobody is waiting

      """
    expect run_command("status lab").stdout == "{status}watching squid: parked\n"
    write_file("lab/site.json", unwatched_json)
    expect run_command("status lab") == CommandResult { stdout: status }
  })
}

test "in a state from before the time was kept, a vessel got low by its last report" {
  at_site(() => {
    squid = "squid    spins   magnet      21     39     now  low    the bag has no recent reading"
    dewar = "dewar-1  optics  routine      5     95     now  low    the tank has no recent reading"

    // By its forecast, squid got there at 11:00.
    for (litres, read_at, is_first) in [(30, "12:00", false), (40, "10:00", true)] {
      waiting = [
        old_request("dewar-1", 5),
        old_request("nmr-600", litres, read_at),
        old_request("squid", 21),
      ]
      write_state(waiting: waiting)
      nmr = "nmr-600  nmr     magnet      {litres}     {120 - litres}     now  low    the bag has no recent reading"
      magnets = if is_first { "{nmr}\n{squid}" } else { "{squid}\n{nmr}" }
      expect run_command("status lab").stdout.contains("note\n{magnets}\n{dewar}\nALARM")
    }
  })
}

test "a watched vessel that's being filled has its alarm, and no line of its own" {
  at_watched_site(() => {
    write_file("lab/site.json", with_watch(unwatched_json, "squid", refill_at: 40, "6h"))
    expect status_of_old_state(old_supply, [], filling_squid(run: 1, fill: 1)) == """
      tank: 900 L, with a reserve of 300 L, reading too old
      bag: no reading
      pump: run 1, fill 1: 45 L into squid
      nobody is waiting
      ALARM: fill 1 of squid still isn't confirmed
      ALARM: squid has no recent level

      """
  })
}

test "a held vessel's note advises parking if a cancel would be refused" {
  at_site(() => {
    write_file("lab/site.json", with_watch(unwatched_json, "dewar-3", refill_at: 20, "500000h"))
    for (litres, advice) in [(20, "park it"), (21, "cancel")] {
      var held = old_request("dewar-3", litres)
      for flag in ["got_short_fill", "is_underfilled"] { held = with_value(held, [flag], "true") }
      write_state(waiting: [held])
      note = "it got a short fill, so request it again or {advice}"
      expect run_command("status lab").stdout == """
        tank: 900 L, with a reserve of 300 L, reading too old
        bag: no reading
        pump: idle
        vessel   group  kind     level  wants  low in  stage    note
        dewar-3  spins  routine     {litres}     {50 - litres}   never  overdue  {note}
        ALARM: dewar-3 is overdue, but {note}

        """
    }
  })
}

test "an urgent vessel with no room is advised to park if it's watched" {
  at_site(() => {
    watched = with_watch(unwatched_json, "squid", refill_at: 40, "500000h")
    for (source, advice) in [(watched, "park it"), (unwatched_json, "cancel")] {
      write_file("lab/site.json", source)
      note = "its last level leaves no room, so send a new one or {advice}"
      expect status_of_old_state(old_supply, [("squid", 60)]) == """
        tank: 900 L, with a reserve of 300 L, reading too old
        bag: no reading
        pump: idle
        vessel  group  kind    level  wants  low in  stage  note
        squid   spins  magnet     60      0     now  low    {note}
        ALARM: squid is at or below its minimum, but {note}

        """
    }
  })
}

test "a watched vessel that's full and isn't urgent is still advised to cancel" {
  at_site(() => {
    write_file("lab/site.json", with_watch(unwatched_json, "dewar-3", refill_at: 20, "500000h"))
    note = "it's reported full, so cancel its request or correct its level"
    expect status_of_old_state(old_supply, [("dewar-3", 50)]) == """
      tank: 900 L, with a reserve of 300 L, reading too old
      bag: no reading
      pump: idle
      vessel   group  kind     level  wants  low in  stage    note
      dewar-3  spins  routine     50      0   never  overdue  {note}
      ALARM: dewar-3 is overdue, but {note}

      """
  })
}

test "a note allows for cooling the hose if the pump is stopped, and not during a fill" {
  at_site(() => {
    // dewar-3 needs 30 L and 3 L of flash, and a warm hose loses 7 L more.
    set_tank_reading_lasts("500000h")
    var supply = with_value(old_supply, ["tank"], "339")
    expect status_of_old_state(supply, [("dewar-3", 20)], `"stopped"`) == """
      tank: 339 L, with a reserve of 300 L
      bag: no reading
      pump: stopped
      vessel   group  kind     level  wants  low in  stage    note
      dewar-3  spins  routine     20     30   never  overdue  its fill would draw on the reserve
      ALARM: the pump is stopped until someone says ready
      ALARM: dewar-3 is overdue, but its fill would draw on the reserve

      """

    supply = with_value(old_supply, ["tank"], "333")
    expect status_of_old_state(supply, [("dewar-3", 20)], filling_squid(run: 2, fill: 4)) == """
      tank: 333 L, with a reserve of 300 L
      bag: no reading
      pump: run 2, fill 4: 45 L into squid
      vessel   group  kind     level  wants  low in  stage    note
      dewar-3  spins  routine     20     30   never  overdue  the bag has no recent reading
      ALARM: fill 4 of squid still isn't confirmed
      ALARM: dewar-3 is overdue, but the bag has no recent reading

      """
  })
}

test "with no worker running, a watched vessel stays out of the queue, even once it's low" {
  at_site(() => {
    watched_squid = with_watch(unwatched_json, "squid", refill_at: 40, "6h")
    write_file("lab/site.json", with_watch(watched_squid, "dewar-3", refill_at: 10, "500000h"))
    var watched = "\{}"
    for (name, litres) in [("squid", 55), ("dewar-3", 50)] {
      watched = with_value(watched, [name, "known"], old_request(name, litres))
    }

    write_state(watched: watched)
    expect run_command("status lab").stdout == """
      tank: 900 L, with a reserve of 300 L, reading too old
      bag: no reading
      pump: idle
      nobody is waiting
      watching dewar-3: 50 L, not falling
      watching squid: 55 L, low in now
      ALARM: squid has no recent level

      """
  })
}

const old_accounts = """
  [[\{ "month": "2026-12", "group": "optics" },
    \{ "fills": 2, "delivered": 150, "flash": 15, "cooling": 7 }],
   [\{ "month": "2027-01", "group": "spins" },
    \{ "fills": 1, "delivered": 39, "flash": 4, "cooling": 3 }],
   [\{ "month": "2027-01", "group": "optics" },
    \{ "fills": 1, "delivered": 60, "flash": 6, "cooling": 4 }]]
  """

test "the saved books are reported for all time, or for one month" {
  at_site(() => {
    write_state(accounts: old_accounts)
    expect run_command("report lab").stdout == """
      group       fills  delivered  flash  cooling  total
      optics          3        210     21       11    242
      spins           1         39      4        3     46
      all groups      4        249     25       14    288

      """
    expect run_command("report lab --month 2027-01").stdout == """
      group       fills  delivered  flash  cooling  total
      optics          1         60      6        4     70
      spins           1         39      4        3     46
      all groups      2         99     10        7    116

      """
  })
}

test "check refuses a site.json that lacks a vessel that was saved in the queue" {
  at_site(() => {
    write_state(waiting: [old_request("dewar-3", 20)])
    write_file("lab/site.json", unwatched_json.replace("dewar-3", "dewar-4"))
    expect run_command("check lab") == CommandResult {
      exit_code: 2,
      stderr: "helium: dewar-3 is in the queue, so it has to stay in site.json until it's out\n",
    }
  })
}

// It has every field that's saved, with values that would show if two changed places.
const full_state: Str = embed "golden/state.json"

test "a worker saves every field as it found it" {
  at_watched_site(() => {
    write_file("lab/state.json", full_state)
    stop(listening_worker())
    expect read_file("lab/state.json") == json.parse(full_state).json()
  })
}
