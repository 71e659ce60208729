import ./helpers { day, periods_in, verdicts }

test "a new payment or a new reserve is renewed work" {
  steps = each(
    "A reopen; A payment 5 P2; A close",
    "A reopen, A payment 5 P2, A close",
    "A reopen; A estimate 5",
    "A reopen; A estimate 5; A close",
    "A reopen; A recovery 50 R1; A payment 5 P2; A close",
    "B open; B payment 5 P2",
    "B reopen; B estimate 5",
    "A open; A estimate 5",
  )
  expect verdicts(steps) == [:renewed_work]
}

test "a recovery alone isn't renewed work" {
  steps = each(
    "A reopen; A recovery 50 R1; A close",
    "A reopen; A estimate 0; A recovery 50 R1",
    "A reopen, A estimate 1, A recovery 50 R1, A close",
    "A payment 5 P2; A reopen; A recovery 50 R1; A close; A payment 5 P3",
    "A reopen; A recovery 50 R1; B payment 80 P1; A close",
  )
  expect verdicts(steps) == [:recovery_only]
}

test "a recovery with a reserve of any size isn't renewed work, once its number has closed" {
  amount = each(1, 40000)
  steps = each(
    "A reopen, A estimate {amount}, A recovery 50 R1; A close",
    "A reopen; A recovery 50 R1; A estimate {amount}; A close, A reopen; A close",
    "A reopen; A estimate {amount}; B open; A recovery 50 R1; A close",
  )
  expect verdicts(steps) == [:recovery_only]
}

test "reissuing a check, or doing nothing at all, isn't renewed work" {
  steps =
    each("A reopen; A payment -80 P1; A payment 80 P2; A close", "A reopen; A close", "A reopen")
  expect verdicts(steps) == [:no_work]
}

test "a duplicate that turns up late isn't renewed work" {
  expect verdicts("B open; B estimate 90; B payment 80 P1; B close") == [:duplicate]
}

test "a duplicate doesn't turn a reopening for a recovery into renewed work" {
  steps = each(
    "A reopen; A recovery 50 R1; B open; B estimate 90; B payment 80 P1; B close; A close",
    "A reopen; A recovery 50 R1; A close, B open; B estimate 90; B close",
    "A reopen, A estimate 1, A recovery 50 R1, B open, A close; B close",
  )
  expect verdicts(steps) == [:recovery_only]
}

test "a duplicate doesn't hide a real reopening" {
  expect verdicts("B open; A reopen; A estimate 40000; B close") == [:renewed_work]
}

test "money counts for nothing if it's in the period only because of other duplicates" {
  expect verdicts("A reopen; A estimate {each(1, 40000)}; B open; A close; A recovery 50 R1")
    == [:renewed_work]
  expect verdicts("A reopen; A payment 5 P2; B open; A close; A payment -5 P2") == [:renewed_work]
  expect verdicts("A reopen; B open; A close; A recovery 50 R1") == [:no_work]
  expect verdicts("A reopen; A close, A payment 5 P2, B open") == [:no_work]
  expect verdicts("B open; A payment 5 P2") == [:duplicate]
  expect verdicts("B open, C open; B close; B payment 5 P2") == [:duplicate]
}

test "money counts if its own number or an original holds the period open, or undoes its closing" {
  steps = each(
    "A reopen; B open, C open; A close; B payment 5 P2",
    "A reopen; B open, C reopen; A close; A payment 5 P2",
    "A reopen; B open; A close, A payment 5 P2, A reopen",
    "A reopen; B open; A close, A payment 5 P2, C reopen",
    "B open, C open; B close, B payment 5 P2, B reopen",
  )
  expect verdicts(steps) == [:renewed_work]
}

test "a reserve is real despite a recovery while its number is open, or if that isn't its own" {
  steps = each(
    "A reopen; A estimate 1; A recovery 50 R1",
    "A reopen; A estimate 1; A recovery 50 R1; A close, A reopen",
    "A reopen; A estimate 1; A recovery 50 R1; B open; B close",
    "A reopen; A estimate 1; B recovery 50 R1; A close",
    "A recovery 50 R1; A reopen; A estimate 1; A close; A recovery 5 R2",
  )
  expect verdicts(steps) == [:renewed_work]
}

test "a recovery row excuses a reserve even if it's a copy" {
  expect verdicts("B recovery 50 R1; A reopen; A estimate 1; A recovery 50 R1; A close")
    == [:no_work]
}

test "a number that has had the coverage open is no duplicate, however it first appeared" {
  first = each("open", "reopen")
  expect verdicts("B {first}; B close; B open; B estimate 5").last() == some(:renewed_work)
}

test "work after an undone closing belongs to the period that it continues" {
  expect verdicts("A reopen; A close, A reopen; A payment 5 P2") == [:renewed_work]
}

test "overlapping claims and undone closings make one period" {
  found = periods_in("A open; B open; A close; B close, B reopen; B payment 7 P1; B close; B close")
  expect found == [
    Period {
      number: "A",
      opened: day("2021-01-01"),
      closed: day("2021-01-06"),
      cause: :first_report,
      paid: 7,
      recovered: 0,
      undone_closings: [UndoneClosing { date: day("2021-01-04"), number: "B" }],
      start: 0,
      end: 7,
    },
  ]
}
