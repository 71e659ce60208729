import ./helpers { book_of, day }

fn grew(earlier: Money, later: Money) -> Growth { Growth { earlier, later } }

test "only a missing February 29 moves an anniversary" {
  expect anniversary(day("2024-02-29"), 2023) == day("2023-02-28")
  expect anniversary(day("2024-02-29"), 2020) == day("2020-02-29")
  expect anniversary(day("2023-02-28"), 2020) == day("2020-02-28")
}

test "a step counts the accidents up to its first date, however late they were reported" {
  rebuilt = book_of(
    [
      "2021-06-30,A,glass,open,,,2021-06-30",
      "2021-06-30,A,glass,estimate,100",
      "2022-06-30,B,glass,open,,,2021-01-01",
      "2022-06-30,B,glass,estimate,20",
      "2021-07-01,C,glass,open,,,2021-07-01",
      "2021-07-01,C,glass,payment,7,P1",
      "2022-07-01,C,glass,recovery,3,R1",
    ],
    as_of: "2023-06-30",
  )
  found = steps(rebuilt, :cost, average: none)
  expect found.map(each => each.name()) == ["6-18", "18-30"]
  expect found.map(each => each.total) == [grew(100, 120), grew(127, 124)]
  expect steps(rebuilt, :paid, average: none).map(each => each.total) == [grew(0, 0), grew(7, 4)]
}

test "the latest years are those in the table that have both ages, with a factor or without" {
  rebuilt = book_of(
    [
      "2017-03-01,A,glass,open,,,2017-03-01",
      "2017-03-01,A,glass,estimate,100",
      "2019-03-01,B,glass,open,,,2019-03-01",
      "2019-03-01,B,glass,estimate,20",
      "2022-03-01,C,glass,open,,,2021-03-01",
      "2022-03-01,C,glass,estimate,3",
      "2023-03-01,D,glass,open,,,2023-03-01",
      "2023-03-01,D,glass,estimate,4000",
    ],
    as_of: "2023-12-31",
  )
  expect steps(rebuilt, :cost, average: 1)[0].total == grew(0, 3)
  expect steps(rebuilt, :cost, average: 2)[0].total == grew(20, 23)
  expect steps(rebuilt, :cost, average: each(3, 4, Int.max_value()))[0].total == grew(120, 123)
  expect steps(rebuilt, :cost, average: 1)[0].by_year == [grew(100, 100), grew(20, 20), grew(0, 3)]
}

test "unless both sums are above zero, there's no factor, and 1 is used" {
  total = each(grew(0, 5), grew(5, 0), grew(-5, 5), grew(5, -5), grew(-5, -10))
  expect total.factor() is none
  expect Step { age: 12, by_year: [total], total }.factor_used() == Factor(1, 1)
}
