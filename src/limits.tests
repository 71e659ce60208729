// Each of README.md's limits, and then what it says to do about it.
import server/scenarios { run_command }
import ./book
import ./claim_view
import ./command_tests/tool { coverages, csv_of, with_tool }
import ./helpers { book_of, day, header, log_of, log_text, periods_in, replay, verdicts }
import ./money { Money }
import ./selection

fn cost(steps: Str) -> Money { replay(steps).balance.cost() }

test "a stray late row or a late --as-of lowers IBNR, unless the log's true end is given"
    with scenarios {
  stray = "{coverages}2026-12-31,F,collision,open,,,2023-06-01,\n"
  (log, option, ibnr) = each(
    (coverages, "", "3457.14"),
    (coverages, "--as-of 2024-12-31", "200.00"),
    (stray[..], "", "0.00"),
    (stray[..], "--as-of 2023-12-31", "3457.14"),
  )
  with_tool(() => {
    expect run_command("project - --csv {option}", input: log).stdout.ends_with(",{ibnr}\n")
  })
}

test "a negative recovery raises the cost" {
  expect cost("A open; A payment 90 P1; A recovery -30 R1") == 120
  expect cost("A open; A payment 90 P1; A recovery 30 R1") == 60
}

test "claim numbers that a spreadsheet has rounded merge" with scenarios {
  (one, other, cell) =
    each(("2.02301E+11", "2.02301E+11", "30.00"), ("202301000001", "202301000002", "110.00"))
  with_tool(() => {
    ran = csv_of("cost", [
      "2023-03-02,{one},glass,open,,,2023-03-01",
      "2023-03-02,{one},glass,estimate,80",
      "2023-03-02,{other},glass,open,,,2023-03-01",
      "2023-03-02,{other},glass,estimate,30",
    ])
    expect ran.stdout == "Year,12\n2023,{cell}\n"
  })
}

test "references that a spreadsheet has rounded merge" {
  expect cost("A open; A payment 5 2.02301E+11; A payment 5 2.02301E+11") == 5
  expect cost("A open; A payment 5 202301000001; A payment 5 202301000002") == 10
}

test "bare quotes in an ignored column swallow a row, until the column is dropped" with scenarios {
  rows: List<Str> = ["2023-03-02,A,glass,open,,,2023-03-01,", "2023-03-02,A,glass,payment,9,P1,,"]
  with_dittos = "{header},note\n" + rows.map(row => "{row},\"\n").join("")
  with_tool(() => {
    expect run_command("table - --csv", input: with_dittos).stdout == "Year,12\n2023,0.00\n"
    expect run_command("table - --csv", input: log_text(rows)).stdout == "Year,12\n2023,9.00\n"
  })
}

test "installments need references of their own" {
  expect cost("A open; A payment 5 EFT; A payment 5 EFT") == 5
  expect cost("A open; A payment 5 EFT-1; A payment 5 EFT-2") == 10
}

test "a reversal under a reference of its own is a refund" {
  steps = "A open, B open; A payment 9 P1, B payment 9 P1"
  expect cost("{steps}; B payment -9 REV-1") == 0
  expect cost("{steps}; B payment -9 P1") == 9
}

test "a repeated row needs its reversal repeated" {
  steps = "A open; A payment 5 P1, A payment 5 P1; A payment -5 P1"
  expect cost(steps) == 5
  expect cost("{steps}, A payment -5 P1") == 0
}

test "a reissued check counts twice until its copy is reversed too" {
  steps = "A open, B open; A payment 9 P1, B payment 9 P1; B close; A payment -9 P1, A payment 9 P9"
  expect cost(steps) == 18
  expect cost("{steps}; B payment -9 P1") == 9
}

test "moving a claim between numbers loses its reserve, unless the survivor estimates last" {
  steps = "A open; A estimate 120; A payment 70 P1; B open"
  (move, survivor, reserve) = each<(Str, Str, Money)>(
    ("B estimate 1", "A", 1),
    ("B estimate 50; B payment 70 P1; A close", "B", 0),
    ("A close", "B", 0),
  )
  expect cost("{steps}; {move}") == 70 + reserve
  expect cost("{steps}; {move}; {survivor} estimate 50") == 120
}

test "a duplicate's estimate is reserved in full until it copies the payments or closes" {
  steps = "A open; A payment 80 P1; A close; B open; B estimate 80"
  expect cost(steps) == 160
  expect cost("{steps}; {each("B payment 80 P1", "B close")}") == 80
}

test "an unclosed duplicate keeps its estimate and hides reopenings" {
  (duplicate, work) =
    ("A open; B open; B estimate 90", "A close; A reopen; A payment 5 P1; A close")
  expect cost("{duplicate}; {work}") == 90
  expect periods_in("{duplicate}; {work}").map(period => period.cause) == [:first_report]
  expect cost("{duplicate}; B close; {work}") == 5
  expect periods_in("{duplicate}; B close; {work}").map(period => period.cause)
    == [:first_report, :renewed_work]
}

test "a void lifts a reserve above its estimate, until the next one" {
  steps = "A open; A payment 900 P1; A estimate 50; A payment -900 P1"
  expect cost(steps) == 950
  expect cost("{steps}; A estimate 50") == 50
}

test "reissuing a check that was voided while the coverage was closed is renewed work" {
  expect verdicts("A payment -80 P1; A reopen; A payment 80 P2") == [:renewed_work]
  expect verdicts("A reopen; A payment -80 P1; A payment 80 P2") == [:no_work]
  expect verdicts("A payment -80 P1; A payment 80 P2") == []
}

test "a refund makes a reopening that paid less clerical, unless it's booked after the closing" {
  expect verdicts("A reopen; A payment 5 P2; A payment -8 RF-1; A close") == [:no_work]
  expect verdicts("A reopen; A payment 5 P2; A close, A payment -8 RF-1") == [:renewed_work]
}

test "a recovery makes an unpaid reopening clerical, unless it's booked after the closing" {
  steps = "A reopen; A estimate 40000"
  expect verdicts("{steps}; A recovery 5 R1; A close") == [:recovery_only]
  expect verdicts("{steps}; A close, A recovery 5 R1") == [:renewed_work]
}

test "a period that a duplicate began shares no other number's recovery, so an estimate is work" {
  rows: List<Str> = [
    "2021-03-02,A,collision,open,,,2021-03-01",
    "2021-03-02,A,injury,open",
    "2021-06-01,A,collision,close",
    "2021-06-01,A,injury,close",
    "2022-01-31,B,injury,open,,,,A",
    "2022-02-01,A,collision,reopen",
    "2022-02-01,A,injury,reopen",
    "2022-02-01,A,collision,estimate,1",
    "2022-02-01,A,collision,recovery,500,R1",
    "2022-02-02,A,collision,close",
    "2022-02-02,A,injury,close",
  ]
  with_token = book_of(rows + ["2022-02-01,A,injury,estimate,1"], "2022-12-31")
  expect claim_view.reopenings(with_token).lines()[1..] == [
    "2022-01-31  B      injury     2021  real: renewed work",
    "2022-02-01  A      collision  2021  clerical: recovery only",
  ]
  expect claim_view.reopenings(book_of(rows, "2022-12-31")).count("clerical") == 2
}

// What the picked coverages have paid under a cap of 50.
fn capped_payments(picked: [Text], steps: Str) -> Money {
  log = log_of("A open on collision, A open on injury; {steps}")
  var rebuilt = book.rebuild(log, day("2021-12-31"), cap: 50)
  selection.narrow(edit rebuilt, Set.of(picked))
  rebuilt.years[0].balance_at(rebuilt.as_of).paid
}

test "a closed coverage's share of a cap can shrink" {
  closed = "A payment 40 P1 on collision, A close on collision, A estimate 60 on injury"
  later = "{closed}, A payment 60 P2 on injury"
  expect capped_payments(["collision"], closed) == 40
  expect capped_payments(["collision"], later) == 20
  expect capped_payments(["collision", "injury"], later) == 50
}

test "recovering more than was paid puts one share below zero, and another above the cap" {
  steps = "A payment 80 P1 on injury, A payment 9 P2 on collision, A recovery 10 R1 on collision"
  expect capped_payments(["collision"], steps) == -1
  expect capped_payments(["injury"], steps) == 51
}
