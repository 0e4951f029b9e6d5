// What a worker finds when it starts after another, on a simulated machine.
import server/scenarios { CommandResult, power_loss, read_file, run_command, write_file }
import ./fixtures { example_json, unwatched_json }
import ./scenes {
  announced, at_site, at_watched_site, enter, listening_worker, send, start_worker, stop,
}

with scenarios

test "after a power cut, the queue is kept and the open order isn't given again" {
  at_site(() => {
    enter(start_worker(), ["tank 900", "bag 0", "request dewar-3 10", "request squid 20"])
    power_loss()
    process = start_worker()
    enter(process, ["done 1 40"])
    expect announced(process) == [
      "fill 1 of squid was ordered before this start, and needs done or failed",
      "fill 1 is done: 40 of 40 L went into squid",
      "ORDER 2: pump 40 L into dewar-3",
    ]
  })
}

test "the hold after a short fill survives a restart" {
  at_site(() => {
    note = "it got a short fill, so request it again or cancel"
    enter(start_worker(), ["tank 900", "bag 0", "request squid 20", "done 1 20"])
    power_loss()
    process = start_worker()
    enter(process, ["bag 0"])
    expect announced(process) == ["ALARM: squid is waiting, but {note}"]
    expect run_command("status lab").stdout.contains("waiting  {note}\n")
    enter(process, ["request squid 40"])
    expect announced(process).last() == "ORDER 2: pump 20 L into squid"
  })
}

test "a low vessel keeps its turn through a power cut" {
  at_watched_site(() => {
    first = start_worker()
    for line in ["tank 90", "level squid 10", "level nmr-600 40", "level squid 2"] {
      enter(first, [line])
    }

    power_loss()
    second = start_worker()
    enter(second, ["request squid 2", "bag 0"])
    expect announced(second).has("ORDER 1: pump 58 L into squid")
  })
}

test "the levels sent during a fill survive a power cut" {
  at_watched_site(() => {
    first = start_worker()
    enter(first, ["tank 900", "bag 0", "level nmr-600 60", "fill nmr-600"])
    enter(first, ["level nmr-600 0", "level nmr-600 90", "level nmr-600 120"])
    power_loss()
    second = start_worker()
    enter(second, ["done 1 60"])
    expect not second.stdout().contains("ORDER")
    expect run_command("status lab").stdout.contains("watching nmr-600: 120 L, low in 319h59m\n")
  })
}

test "parking survives a power cut, and is forgotten with the watch" {
  at_watched_site(() => {
    enter(start_worker(), ["tank 900", "bag 0", "park squid", "park nmr-600"])
    power_loss()
    second = start_worker()
    enter(second, ["level squid 0", "park dewar-1"])
    stop(second)
    expect second.stdout() == ""
    expect second.stderr() == "helium: line 2 is refused: that vessel isn't watched\n"
    expect run_command("status lab").stdout
      .ends_with("nobody is waiting\nwatching nmr-600: parked\nwatching squid: parked\n")

    write_file("lab/site.json", unwatched_json)
    stop(listening_worker())
    write_file("lab/site.json", example_json)
    expect run_command("status lab").stdout.contains("watching squid: no level\n")
  })
}

test "whatever fails, no accepted message is lost, and no order or booking is repeated" {
  at_site(() => {
    first = listening_worker()
    expect send("tank 900") == 0 and send("bag 0") == 0
    var was_requested = false, was_confirmed = false
    simulate(() => {
      was_requested = send("request squid 20") == 0
      was_confirmed = send("done 1 40") == 0
    })

    first.signal(:kill)
    power_loss()
    second = listening_worker()

    // If the clock was set back, the old reading isn't trusted, and the request is still waiting.
    expect send("bag 0") == 0
    has_booking = run_command("report lab").stdout.contains("spins")
    is_under_way = run_command("status lab").stdout.contains("fill 1: 40 L into squid")
    if was_confirmed { expect has_booking }
    if was_requested or first.stdout().contains("ORDER 1") { expect has_booking or is_under_way }

    // Whoever got no answer tries again.
    if not has_booking {
      if not is_under_way { expect send("request squid 20") == 0 }
      expect send("done 1 40") == 0
    }

    expect send("done 1 40") == 1
    expect (first.stdout() + second.stdout()).count("ORDER") <= 1
    expect run_command("report lab").stdout.ends_with("1         40      4        0     44\n")
  })
}

test "a waiting vessel follows an edit of site.json, and can't be removed from it" {
  at_site(() => {
    first = start_worker()
    enter(first, ["bag 0", "request squid 20"])
    stop(first)

    write_file("lab/site.json", unwatched_json.replace("squid", "octopus"))
    expect run_command("run lab") == CommandResult {
      exit_code: 2,
      stderr: "helium: squid is in the queue, so it has to stay in site.json until it's out\n",
    }

    write_file("lab/site.json", unwatched_json.replace("magnet", "routine"))
    second = start_worker()
    enter(second, ["tank 300"])
    expect second.stdout().ends_with("but its fill would draw on the reserve\n")
  })
}

test "a site.json that lacks a parked vessel is refused, and the vessel stays parked" {
  at_watched_site(() => {
    first = start_worker()
    enter(first, ["tank 900", "bag 0", "park squid"])
    stop(first)

    saved = read_file("lab/state.json")
    write_file("lab/site.json", example_json.replace("squid", "sqiud"))
    for command in ["check", "status", "report", "run"] {
      expect run_command("{command} lab") == CommandResult {
        exit_code: 2,
        stderr: "helium: squid is parked, so it has to stay in site.json until it's unparked\n",
      }
    }

    expect read_file("lab/state.json") == saved
    write_file("lab/site.json", example_json)
    second = start_worker()
    enter(second, ["level squid 0"])
    expect not second.stdout().contains("squid")

    // Once it's unparked it may go, even with a level.
    enter(second, ["unpark squid", "level squid 55"])
    stop(second)
    write_file("lab/site.json", example_json.replace("squid", "sqiud"))
    expect run_command("check lab")
      == CommandResult { stdout: "site.json is valid, and has 5 vessels\n" }
  })
}
