import ./helpers { book_of }

fn lines_for(rows: [Str], basis: Basis = :cost, tail: Tail = 1) -> List<Line> {
  rebuilt = book_of(rows, as_of: "2023-12-31")
  project(rebuilt, basis, development.steps(rebuilt, basis, average: none), tail)
}

fn ultimates(lines: [Line]) -> List<Money> { lines.map(line => line.outlook.ultimate) }

test "an ultimate takes every factor from its age on, and is rounded once" {
  // The factors are 1/3 and 9/2, so rounding after the first would lose 2023's cent.
  lines = lines_for([
    "2021-03-01,A,glass,open,,,2021-03-01",
    "2021-03-01,A,glass,estimate,6",
    "2022-03-01,A,glass,estimate,2",
    "2023-03-01,A,glass,estimate,9",
    "2023-03-01,B,glass,open,,,2023-03-01",
    "2023-03-01,B,glass,estimate,0.01",
  ])
  expect lines.map(line => "{line.year} {line.age} {line.factor}")
    == ["2021 36 1.0000", "2023 12 1.5000"]
  expect ultimates(lines) == [9, 0.02]
  expect total(lines) == Outlook { balance: Balance { reserve: 9.01 }, ultimate: 9.02 }
}

test "IBNR is ultimate minus cost on either basis" {
  rows: List<Str> = [
    "2023-03-01,A,glass,open,,,2023-03-01",
    "2023-03-01,A,glass,estimate,100",
    "2023-03-02,A,glass,payment,30,P1",
    "2023-03-03,A,glass,recovery,10,R1",
  ]
  expect total(lines_for(rows, :cost, tail: 2)).ibnr() == 90
  expect total(lines_for(rows, :paid, tail: 2)).ibnr() == -50
}

fn with_recovery(amount: Str) -> List<Line> {
  lines_for(
    [
      "2022-03-01,A,glass,open,,,2022-03-01",
      "2022-03-01,A,glass,payment,300000000000000,P1",
      "2023-03-01,B,glass,open,,,2023-03-01",
      "2023-03-01,B,glass,recovery,{amount},R1",
    ],
    tail: 2,
  )
}

test "the ultimates may add up to 10^15, ignoring signs, and no more" {
  expect ultimates(with_recovery("200000000000000")) == [600_000_000_000_000, -400_000_000_000_000]
  expect with_recovery("200000000000000.01") fails TooLarge {}
}

test "a year with nothing booked projects to nothing, however large its factor" {
  lines = lines_for([
    "2022-03-01,A,glass,open,,,2022-03-01",
    "2022-03-01,A,glass,estimate,0.01",
    "2023-03-01,A,glass,estimate,900000000000000",
    "2023-03-01,B,glass,open,,,2023-03-01",
  ])
  expect "{lines[1].factor}" == "90000000000000000.0000"
  expect lines[1].outlook.ultimate == 0
}
