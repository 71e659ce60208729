import ./helpers { replay }

// The reserve after each step.
fn reserves(steps: Str) -> List<Money> {
  replay(steps).ledger.map(posting => posting.after.reserve)
}

fn problem(steps: Str) -> Text {
  _ = replay(steps) catch transactions.Remark(remark) { return remark.message }
  ""
}

test "payments use up the reserve, recoveries don't, and a closing releases it" {
  steps = "A open; A estimate 100; A payment 30.01 P1; A recovery 5 R1; A estimate 20; A close"
  expect reserves(steps) == [0, 100, 69.99, 69.99, 20, 0]
  expect replay(steps).balance == Balance { paid: 30.01, recovered: 5 }
}

test "reversing an overpayment restores only the reserve that it used" {
  expect reserves("A open; A estimate 100; A payment 900 P1; A payment -900 P1") == [0, 100, 0, 100]
}

test "money can move on a closed coverage without opening it" {
  coverage = replay("A open; A close; A close; A estimate 0; A payment 9 P1; A recovery 4 R1")
  expect coverage.balance == Balance { paid: 9, recovered: 4 }
  expect not coverage.is_open()
}

test "a reopening doesn't bring back the old reserve" {
  expect reserves("A open; A estimate 100; A close; A reopen") == [0, 100, 0, 0]
}

test "undoing a closing on the same day brings back the reserve" {
  expect reserves("A open; A estimate 100; A close, A reopen") == [0, 100, 0, 100]
  expect reserves("A open; A estimate 100; A close; A close, A reopen") == [0, 100, 0, 0, 0]
}

test "duplicates share one reserve, and closing one leaves the other's estimate" {
  expect reserves(
    "A open; A estimate 100; B open; B estimate 120; B payment 30 P1; B close; A close"
  ) == [0, 100, 100, 120, 90, 70, 0]
}

test "a zero withdraws only its own number's estimate" {
  expect reserves("A open; A estimate 500; B open; B estimate 0; B close")
    == [0, 500, 500, 500, 500]
  expect reserves("A open, B open; A estimate 500; B estimate 200; B estimate 0; A estimate 0")
    == [0, 0, 500, 200, 500, 0]
  expect reserves("A open, B open; A estimate 500; B close; B estimate 0") == [0, 0, 500, 500, 500]
}

test "an estimate that payments have used up is still the one that's followed" {
  expect reserves("A open, B open; A estimate 90; B estimate 40; B payment 40 P1")
    == [0, 0, 90, 40, 0]
}

test "a void goes back into a zero estimate only if there's none above zero" {
  expect reserves("A open; A payment 30 P1; A estimate 0; A payment -30 P1") == [0, 0, 0, 30]
  expect reserves(
    "A open, B open; B estimate 10; A payment 30 P1; A estimate 0; A payment -30 P1; B close"
  ) == [0, 0, 10, 0, 0, 10, 30]
}

test "a copied payment comes off the reserve once, whenever the duplicate estimated" {
  expect reserves("A open; B open; B estimate 100; A payment 30 P1; B payment 30 P1")
    == [0, 0, 100, 70, 70]
  expect reserves(
    "A open; A payment 30 P1; B open; B estimate 100; B payment 30 P1; B payment 30 P1"
  ) == [0, 0, 0, 100, 70, 70]
  expect reserves("A open; A payment 30 P1; A estimate 70; B payment 30 P1") == [0, 0, 70, 70]
}

test "the copy of a payment that was voided and booked again comes off the reserve once" {
  void = each("A payment -30 P1", "B payment -30 P1")
  steps =
    "A open, B open; B payment 30 P1; {void}; A payment 30 P1; B estimate 100; B payment 30 P1"
  expect replay(steps).balance == Balance { paid: 30, reserve: 70 }
}

test "a copy that's reversed and booked again doesn't come off the reserve twice" {
  expect reserves(
    "A open, B open; A payment 30 P1; B estimate 100; B payment 30 P1; B payment -30 P1; B payment 30 P1"
  ) == [0, 0, 0, 100, 70, 70, 70]
}

test "a payment that's moved to a duplicate isn't also left in its reserve" {
  move = each(
    "B payment 30 P1, A payment -30 P1",
    "A payment -30 P1, B payment 30 P1",
    "A payment -30 P1, A payment 30 P1, B payment 30 P1",
  )
  early_copy = each("", "B payment 30 P1, B payment -30 P1; ")
  expect replay("A open, B open; A payment 30 P1; {early_copy}B estimate 100; {move}").balance
    == Balance { paid: 30, reserve: 70 }
}

test "a void adds nothing to an estimate that its payment never came off" {
  expect reserves("A open, B open; A payment 30 P1; B estimate 100; A payment -30 P1")
    == [0, 0, 0, 100, 100]
}

test "a claim's own check can be voided and reissued after an estimate" {
  voider = each("A", "B")
  expect reserves(
    "A open; A payment 30 P1; A estimate 70; {voider} payment -30 P1; A payment 30 P2"
  ) == [0, 0, 70, 100, 70]
}

test "a row that can't follow the others is refused" {
  step = each("close", "reopen", "estimate 0", "payment 1 P1", "recovery 1 R1")
  expect problem("A {step}") == "A hasn't opened glass yet"
  expect problem("A open; B close") == "B hasn't opened glass yet"
  expect problem("A open; A close; A estimate 1") == "A has to reopen glass before this estimate"
}
