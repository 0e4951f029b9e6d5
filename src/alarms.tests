import ./benches { Bench }

// Returns the alarms some time after these lines were sent, all at the start.
fn alarms_after(lines: [Str], time: Duration = 0s) -> List<Text> {
  var bench = Bench {}
  bench.tell(lines)
  _ = bench.wait(time)
  bench.raised().map(line => line.trim_prefix("ALARM: "))
}

test "a vessel that can't be filled has an alarm once it's due, which changes as it gets worse" {
  lines = ["tank 300", "bag 0", "request dewar-1 50"]
  expect alarms_after(lines, 23h).is_empty()
  for (time, stage, cause) in [
    (24h, "overdue", "its fill would draw on the reserve"),
    (36h, "urgent", "the tank has no recent reading"),
    (40h, "at or below its minimum", "the tank has no recent reading"),
  ] {
    expect alarms_after(lines, time) == ["dewar-1 is {stage}, but {cause}"]
  }
}

test "a silent bag meter raises an alarm for the magnet that it holds back" {
  expect alarms_after(["tank 900", "bag 0", "request squid 25"], 6h)
    == ["squid is urgent, but the bag has no recent reading"]
}

test "waiting behind another fill is no alarm, unless the vessel is low or the fill is late" {
  lines = ["tank 900", "bag 0", "request squid 20", "request nmr-600 41", "request dewar-3 0"]
  expect alarms_after(lines) == ["dewar-3 is at or below its minimum, but the pump is busy"]
  expect alarms_after(lines[..4], 61m) == [
    "fill 1 of squid still isn't confirmed",
    "nmr-600 is urgent, but the bag has no recent reading",
  ]
}

test "a vessel behind one that needs room in the bag has an alarm too" {
  expect alarms_after(["tank 900", "bag 34000", "request dewar-1 0", "request dewar-3 45"])
    == ["dewar-1 is at or below its minimum, but its gas wouldn't fit in the bag"]
  expect alarms_after(["tank 900", "bag 30000", "request dewar-1 0", "request dewar-3 0"])[1]
    == "dewar-3 is at or below its minimum, but it's waiting for its turn"
}

test "a bag that fills up during a fill calls for the pump to be stopped" {
  expect alarms_after(["tank 900", "bag 0", "request squid 20", "bag 39999"]).is_empty()
  expect alarms_after(["tank 900", "bag 0", "request squid 20", "bag 40000"])
    == ["the bag is full, so stop fill 1 of squid"]
}

test "a stopped pump is an alarm" {
  expect alarms_after(["tank 900", "bag 0", "request squid 20", "failed 1 1"])
    == ["the pump is stopped until someone says ready", "squid is urgent, but the pump is stopped"]
}
