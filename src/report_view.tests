import ./helpers { book_of, day }

// A claim that's settled in 2020, and then has these rows.
fn settled_then(rows: [Str]) -> Book {
  settled: List<Str> = [
    "2020-03-01,A,glass,open,,,2020-03-01",
    "2020-03-02,A,glass,payment,80,P1",
    "2020-03-03,A,glass,close",
    "2020-03-03,A,,link,,,,B",
  ]
  book_of(settled + rows, "2022-12-31")
}

// A period of each clerical kind, in 2021.
const clerical_rows: List<Str> = [
  "2021-02-01,B,glass,open",
  "2021-02-02,B,glass,close",
  "2021-03-01,A,glass,reopen",
  "2021-03-02,A,glass,close",
  "2021-04-01,A,glass,reopen",
  "2021-04-02,A,glass,recovery,5,R1",
  "2021-04-03,A,glass,close",
  "2021-04-03,A,glass,reopen",
  "2021-04-04,A,glass,close",
]

fn events_in(year: Int, rows: [Str]) -> List<Text> {
  accident = settled_then(rows).years[0].accidents[0]
  events_between(accident, day("{year - 1}-12-31"), day("{year}-12-31"))
}

test "only renewed work is counted as a real reopening" {
  rebuilt =
    settled_then(clerical_rows + ["2022-01-01,A,glass,reopen", "2022-01-02,A,glass,estimate,5"])
  expect counts(rebuilt) == """
    Counts
    Year  Accidents  Claim numbers  Open coverages  Real reopenings  Clerical  Duplicate rows
    2020          1              2               1                1         4               0

    """
}

test "a clerical period is no event" { expect events_in(2021, clerical_rows) == [] }

test "an event on December 31 belongs to the year that it ends, and to no other" {
  rows: List<Str> = [
    "2021-12-31,A,glass,reopen", "2021-12-31,A,glass,payment,5,P2", "2021-12-31,A,glass,close",
  ]
  expect events_in(2020, rows) == ["glass reported", "glass closed"]
  expect events_in(2021, rows) == ["glass reopened", "glass closed"]
  expect events_in(2022, rows) == []
}
