test "each kind of message is read" {
  expect parse("request squid 25") == :request("squid", 25)
  expect parse(" level\tsquid  0 ") == :level("squid", 0)
  expect parse("fill squid") == :fill("squid")
  expect parse("cancel Müller-2") == :cancel("Müller-2")
  expect parse("park squid") == :park("squid") and parse("unpark squid") == :unpark("squid")
  expect parse("tank 1500") == :tank(1500) and parse("bag 1000000000") == :bag(1_000_000_000)
  expect parse("done 3 60") == :done(3, 60) and parse("failed 3 0") == :failed(3, 0)
  expect parse("ready") == :ready
}

test "a line of another shape is refused" {
  expect parse(
    each("", "fill", "fill squid 20", "request squid", "tank 1 2", "Ready")
  ) fails :not_a_message
  expect parse([0xff]) fails :not_a_message
}

test "litres are whole numbers in range" {
  word = each("-1", "+1", "1.5", "1e3", "1000000001", "99999999999999999999999")
  expect parse("bag {word}") fails :bad_litres
}

test "no line causes a panic" (line: [u8]) {
  _ = parse(line) catch _ { return }
}
