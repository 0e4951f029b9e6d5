import ./fixtures { example, example_json }

fn problem_with(original: Str, changed: Str) -> Text {
  _ = parse(example_json.replace(original, changed)) catch e { return "{e}" }
  "none"
}

test "the example describes five vessels" {
  expect example().vessels.size == 5
  expect example().transfer.stays_cold.duration() == 15m
}

test "the example watches its magnets, and no other vessel" {
  for _, vessel in example().vessels {
    expect (vessel.watch is not none) == (vessel.kind is :magnet)
  }

  expect fixtures.unwatched().vessels.all((_, vessel) => vessel.watch is none)
}

test "flash loss is rounded up" {
  transfer = example().transfer
  expect transfer.flash(0) == 0 and transfer.flash(1) == 1
  expect transfer.flash(60) == 6 and transfer.flash(61) == 7
}

test "a site that makes no sense is refused, with the reason" {
  expect problem_with(`"reserve": 300`, `"reserve": 2001`).contains("the reserve can't be above")
  expect problem_with(`"reserve"`, `"reserv"`).contains("reserv")
  expect problem_with(`"pause_at": 36000`, `"pause_at": 40001`).contains("pause_at <= capacity")
  expect problem_with(`"resume_at": 24000`, `"resume_at": 36000`).contains("resume_at < pause_at")
  expect problem_with(`"minimum": 40`, `"minimum": 120`).contains("the minimum must be below")
  expect problem_with(`"15m"`, `"0s"`).contains("must be longer than 0s")
  expect problem_with(`"batch_size": 3`, `"batch_size": 0`).contains("batch_size")
  expect problem_with(`"dewar-1"`, `"dewar 1"`).contains("must be one word")
  expect problem_with(`"dewar-1"`, `"dewar-2"`).contains("appears twice")
}

test "a vessel's whole fill has to fit in the bag" {
  expect problem_with(`"capacity": 120`, `"capacity": 460`) == "none"
  expect problem_with(`"capacity": 120`, `"capacity": 461`).contains("filling nmr-600 wouldn't fit")
}
