import ./helpers { book_of, log_text }
import ./money { Balance }

fn picks(patterns: [Text]) -> List<Text> {
  log = log_text([
    "2021-01-01,A,Injury,open,,,2021-01-01",
    "2021-01-01,A,injury-2,open",
    "2021-01-01,A,injury 3,open",
    "2021-01-01,A,dégât,open",
    "2021-01-01,A,οδοστρωμα,open",
    "2021-01-01,A,glass,open",
    "2021-01-01,A,glass*,open",
    "9999-01-01,A,towing,open",
    "2021-01-01,B,theft,link,,,,A",
  ])
  pick(log_file.parse(log), patterns).keys().sorted()
}

test "a name picks its own coverage, however it's spaced, cased or encoded" {
  expect picks([each("injury", "INJURY", "\u{feff} Injury\u{a0}")]) == ["injury"]
  expect picks(["DE\u{301}GA\u{302}T"]) == ["dégât"]
}

test "a final star matches any ending or none" {
  expect picks([each("injury*", " INJ*\u{200b}")]) == ["injury", "injury 3", "injury-2"]
  expect picks(["injury *"]) == ["injury 3"]
  expect picks(["glass**"]) == ["glass*"]
  expect picks(["*"]).size == 8

  // A sigma has another lower case at the end of a word.
  expect picks(["ΟΔΟΣ*"]) == ["οδοστρωμα"]
}

test "a coverage that's picked twice counts once" {
  expect picks(["glass", "gl*", "GLASS"]) == ["glass", "glass*"]
}

test "rows of any date are matched, but not links" {
  expect picks(["towing"]) == ["towing"]
  expect picks(["theft"]) fails UnknownCoverages { .. }
}

test "each pattern that matches nothing is named once, as it was typed" {
  unknown: List<Text> = ["Inj", "*jury", "in*ry", "de*", ""]
  _ = picks(["glass"] + unknown + unknown) catch UnknownCoverages(e) {
    expect e.patterns == unknown
    return
  }

  panic("the patterns were accepted")
}

test "an accident keeps its numbers and its date, or drops out, and so may its year" {
  var rebuilt = book_of(
    [
      "2020-12-31,A,glass,open,,,2020-12-31",
      "2020-12-31,A,glass,payment,100,P1",
      "2021-01-07,B,injury,open,,,,A",
      "2021-01-07,B,injury,estimate,50",
      "2020-03-01,C,glass,open,,,2020-03-01",
      "2021-03-01,D,glass,open,,,2021-03-01",
      "2022-01-01,D,injury,open",
    ],
    as_of: "2021-12-31",
  )
  narrow(edit rebuilt, Set.of([Text("injury")]))
  [year] = rebuilt.years else panic("one accident year is left")
  expect year.year == 2020
  expect year.accidents.map(accident => accident.name()) == ["A+B"]
  expect year.balance_at(rebuilt.as_of) == Balance { reserve: 50 }
}
