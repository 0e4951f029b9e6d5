import ./fixtures { asked, example, start }

// Says what the planner would do with these readings, taken just now.
fn chosen(waiting: [Request], hose: Hose, tank: Litres = 2000, bag: Litres = 0) -> Text {
  var stock = Supply { tank, tank_read_at: start }
  stock.read_bag(example(), bag, start)
  choice = choose(example(), stock, waiting, hose, start) else return "wait"
  "{waiting[choice.position].name()} {choice.litres}"
}

fn three() -> List<Request> {
  [asked("dewar-3", 10), asked("dewar-2", 40), asked("dewar-1", 30)]
}

test "a warm hose waits for a batch, which begins with the vessel that's due soonest" {
  expect chosen([], :warm) == "wait"
  expect chosen(three()[1..], :warm) == "wait"
  expect chosen(three(), :warm) == "dewar-1 70"
}

test "a cold hose is used for a single vessel" {
  expect chosen([asked("dewar-3", 10)], :cold) == "dewar-3 40"
  expect chosen([], :cold) == "wait"
}

test "a vessel that's urgent or overdue gets a run of its own" {
  expect chosen([asked("dewar-1", 15)], :warm) == "wait"
  expect chosen([asked("dewar-1", 14)], :warm) == "dewar-1 86"
  expect chosen([asked("dewar-3", 10, start - 24h)], :warm) == "dewar-3 40"
}

test "a batch only counts if the tank and the bag allow all of it" {
  // The three take 170 L, and boil 24 L into 18,000 L of gas.
  expect chosen(three(), :warm, tank: 494) == "dewar-1 70"
  expect chosen(three(), :warm, tank: 493) == "wait"
  expect chosen(three(), :warm, bag: 22_000) == "dewar-1 70"
  expect chosen(three(), :warm, bag: 22_001) == "wait"
}

test "an urgent magnet goes ahead of a vessel that's already empty" {
  expect chosen([asked("dewar-1", 0), asked("squid", 22)], :warm) == "squid 38"
}

test "a vessel that the reserve holds back doesn't hold up a magnet" {
  expect chosen([asked("dewar-1", 0), asked("squid", 50, start - 24h)], :warm, tank: 300)
    == "squid 10"
}

test "a vessel that can't be filled doesn't begin a run for the others" {
  expect chosen([asked("dewar-1", 0), asked("squid", 50)], :warm, tank: 300) == "wait"
}

test "room in the bag is saved for a vessel that's due, but not for one that can wait" {
  small = asked("dewar-3", 40)
  expect chosen([asked("dewar-1", 0), small], :cold, bag: 35_000) == "wait"
  expect chosen([asked("dewar-1", 20), small], :cold, bag: 35_000) == "dewar-3 10"
}
