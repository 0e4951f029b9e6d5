test "a loss is shared by the litres received, and the largest remainders get what's left" {
  expect share(7, [60]) == [7]
  expect share(7, [20, 50, 30]) == [1, 4, 2]
  expect share(7, [1, 1000]) == [0, 7]
  expect share(0, [5, 5]) == [0, 0]
}

test "a tie goes to the earlier group" { expect share(7, [50, 50, 50]) == [3, 2, 2] }

test "a group that received nothing pays nothing, unless nobody received any" {
  expect share(7, [0, 10, 10]) == [0, 4, 3]
  expect share(7, [0, 0]) == [4, 3]
}

test "the shares add up" (loss: Litres, first: Size, others: List<Litres>) {
  var received: List<Size> = [first]
  for litres in others { received.push(litres) }
  expect share(loss, received).sum() == loss
}

test "the report adds up each group's use, for a month or for all time" {
  march = time.parse("2027-03-31T23:59:59Z") else panic("that's a time")
  april = march + 1s
  var ledger = Ledger.new()
  ledger.book_fill(account_of("optics", march), 60, 6)
  ledger.book_fill(account_of("nmr", march), 80, 8)
  groups = [Received { group: "optics", litres: 60 }, Received { group: "nmr", litres: 80 }]
  expect ledger.book_cooling(7, groups, march)
    == [Share { group: "optics", litres: 3 }, Share { group: "nmr", litres: 4 }]
  ledger.book_fill(account_of("optics", april), 10, 1)

  expect ledger.report(none) == """
    group       fills  delivered  flash  cooling  total
    nmr             1         80      8        4     92
    optics          2         70      7        3     80
    all groups      3        150     15        7    172

    """
  expect ledger.report(time.YearMonth.parse("2027-04")) == """
    group       fills  delivered  flash  cooling  total
    optics          1         10      1        0     11
    all groups      1         10      1        0     11

    """
}
