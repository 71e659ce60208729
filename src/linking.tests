import ./helpers { day, log_text, problems_in }

fn joined(rows: [Str]) -> (List<LinkedClaims>, List<Text>) {
  var warnings = List<Remark>()
  accidents = join(log_file.parse(log_text(rows)), edit warnings)
  (accidents, warnings.map(warning => "{warning.line}: {warning.message}"))
}

test "links join claims through chains and cycles, and history is put in order" {
  (accidents, warnings) = joined([
    "2021-03-01,C,glass,open,,,,B",
    "2021-01-01,A,glass,open,,,2021-01-01",
    "2021-02-01,D,glass,open,,,2021-01-01,D",
    "2021-02-01,B,glass,open",
    "2022-01-01,A,,link,,,,B",
    "2022-01-01,A,,link,,,,C",
  ])
  expect accidents.map(accident => accident.numbers.join(" ")) == ["A B C", "D"]
  expect accidents[0].transactions.map(row => row.stamp.line) == [3, 5, 2]
  expect warnings == []
}

test "the earliest accident date wins, with a warning" {
  (accidents, warnings) = joined([
    "2021-01-05,A,glass,open,,,2021-01-01",
    "2021-01-06,B,glass,open,,,2020-12-31,A",
    "2021-01-07,A,glass,close,,,2021-01-01",
  ])
  expect accidents[0].accident_date == day("2020-12-31")
  expect warnings
    == ["2: the accident date 2021-01-01 differs from 2020-12-31 on line 3, which is used"]
}

test "a link to an unknown number gets a warning" {
  (_, warnings) =
    joined(["2021-01-05,A,glass,open,,,2021-01-01,X", "2021-01-06,A,glass,close,,,,X"])
  expect warnings == ["2: the linked claim X isn't in the log"]
}

test "a filler in the column of links doesn't merge strangers" {
  rows: List<Str> = [
    "2021-01-05,A,glass,open,,,2021-01-01,N/A", "2021-01-06,B,glass,open,,,2021-01-01,N/A",
  ]
  expect problems_in(() => { _ = joined(rows) })
    == ["2: several claims link to N/A, which isn't in the log"]
}

test "a number with no transactions can join claims by rows of its own" {
  (accidents, warnings) = joined([
    "2021-01-05,A,glass,open,,,2021-01-01,X", "2021-01-06,B,glass,open", "2021-01-07,X,,link,,,,B",
  ])
  expect accidents.size == 1
  expect warnings == ["4: X has no transactions"]
}

test "an accident needs a date, and nothing can come before it" {
  rows: List<Str> = ["2021-01-05,A,glass,open", "2021-01-06,B,glass,open,,,2021-01-07"]
  expect problems_in(() => { _ = joined(rows) }) == [
    "2: A has no accident date, and no link to a claim with one",
    "3: this row is dated before its accident on 2021-01-07",
  ]
}

type Number = Int where 0 <= it < 6

test "each claim is in one accident, with just the claims that its links reach" (
  links: List<(Number, Number)>,
) {
  var rows = List.filled_by(6, n => "2021-01-01,{n},glass,open,,,2021-01-01")
  var colors = List.filled_by(6, n => n)
  for (a, b) in links {
    rows.push("2021-01-01,{a},,link,,,,{b}")
    colors = colors.map(color => if color == colors[a] { colors[b] } else { color })
  }

  (accidents, _) = joined(rows.map(row => row[..]))
  expect accidents.sum(accident => accident.transactions.size) == 6
  for a in 0..6 {
    for b in 0..6 {
      together = accidents.count(each => each.numbers.has("{a}") and each.numbers.has("{b}"))
      expect together == if colors[a] == colors[b] { 1 } else { 0 }
    }
  }
}
