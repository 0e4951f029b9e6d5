import ./fixtures { asked, example, start }
import ./forecasts { Reading }
import ./site { Litres }

fn Request.after(take self, time: Duration, litres: Litres) -> Request {
  @forecast.report(Reading { litres, at: start + time })
  self
}

fn stage_after(request: Request, time: Duration) -> Stage {
  request.stage(example().runs, start + time)
}

test "a vessel turns urgent four hours before it's expected to be low" {
  squid = asked("squid", 25)
  expect squid.forecast.low_at() == start + 10h
  expect stage_after(squid, 6h - 1ms) == :waiting and stage_after(squid, 6h) == :urgent
  expect stage_after(squid, 10h - 1ms) == :urgent and stage_after(squid, 10h) == :low
}

test "a vessel that isn't falling is overdue after a day, and never urgent" {
  dewar = asked("dewar-3", 5)
  expect dewar.forecast.low_at() is none
  expect stage_after(dewar, 24h - 1ms) == :waiting and stage_after(dewar, 24h) == :overdue
  expect stage_after(dewar, 24h * 365_000) == :overdue
  expect stage_after(asked("dewar-3", 0), 0s) == :low
}

test "a vessel that's reported low stays low if the clock is set back" {
  expect stage_after(asked("squid", 20), -48h) == :low
}

test "urgent magnets go first, then other urgent vessels, and then the rest as they fall due" {
  waiting = [
    asked("dewar-3", 5),
    asked("dewar-2", 50, start - 30h),
    asked("dewar-1", 11),
    asked("squid", 30),
    asked("nmr-600", 41),
  ]
  expect in_order(waiting, example().runs, start).map(request => request.forecast.name)
    == ["nmr-600", "dewar-1", "dewar-2", "squid", "dewar-3"]
}

test "vessels that are low keep their order, ahead of an urgent one, if the clock is set back" {
  first = asked("squid", 20).after(-46h, 19)
  second = asked("nmr-600", 40, start + 1h).after(-47h, 39)
  urgent = asked("squid", 21, start - 46h)
  expect in_order([urgent, second, first], example().runs, start - 46h) == [first, second, urgent]
}

test "in a tie, the first to ask goes first" {
  waiting = [asked("dewar-3", 5), asked("dewar-2", 50)]
  expect in_order(waiting, example().runs, start) == waiting
}
