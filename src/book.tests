import ./generated { Kind, Pick }
import ./helpers { book_of, day, problems_in }

test "a later link holds at every date, but later transactions are left out" {
  rebuilt = book_of(
    [
      "2021-01-05,A,glass,open,,,2020-12-31",
      "2021-01-05,A,rental,open",
      "2021-01-05,A,rental,estimate,50",
      "2021-01-06,A,glass,payment,100,P1",
      "2021-01-07,B,glass,open,,,2020-12-31",
      "2021-01-07,B,glass,payment,100,P1",
      "2021-01-08,A,glass,payment,7,P2",
      "2022-01-01,B,,link,,,,A",
      "2022-01-01,C,glass,open,,,2021-01-01",
    ],
    as_of: "2021-01-07",
  )
  [year] = rebuilt.years else panic("there's one accident year")
  expect year.year == 2020
  expect year.accidents.map(accident => accident.name()) == ["A+B"]
  expect year.balance_at(day("2021-01-04")) == Balance {}
  expect year.balance_at(day("2021-01-05")) == Balance { reserve: 50 }
  expect year.balance_at(day("2030-01-01")) == Balance { paid: 100, reserve: 50 }
}

test "each accident's first problem is reported" {
  rows: List<Str> = [
    "2021-01-05,A,glass,close,,,2021-01-01",
    "2021-01-06,A,glass,close",
    "2021-01-05,B,glass,reopen,,,2021-01-01",
  ]
  expect problems_in(() => { _ = book_of(rows, "2021-12-31") })
    == ["2: A hasn't opened glass yet", "4: B hasn't opened glass yet"]
}

test "a lone claim's money is either counted or warned of, whatever references it uses" (
  transfers: List<(Kind, Pick)>,
) {
  amounts = transfers.map(((_, pick)) => 10 + pick)
  var rows: List<Text> = ["2021-01-01,A,glass,open,,,2021-01-01"]
  for at, (kind, pick) in transfers {
    rows.push("2021-01-02,A,glass,{kind.name},{amounts[at]},P{pick}")
  }

  rebuilt = book_of(rows.map(row => row[..]), "2021-12-31")
  balance = rebuilt.years[0].balance_at(rebuilt.as_of)
  warned_of = rebuilt.warnings.sum(warning => amounts[warning.line - 3])
  expect (balance.paid + balance.recovered).units == 100 * (amounts.sum() - warned_of)
}
