// The `reopenings` command.
import server/scenarios { CommandResult, run_command }
import /src/helpers { log_text }
import ./tool { expect_output, expect_output_for, with_tool }

test "reopenings lists each reopening with its verdict" with scenarios {
  expected = """
    Reopened    Claim  Coverage   Year  Verdict
    2022-02-07  A-100  collision  2021  clerical: recovery only
    2022-07-01  B-204  injury     2022  clerical: closing undone the same day
    2023-03-15  A-131  injury     2021  real: renewed work
    """
  with_tool(() => expect_output("reopenings log.csv", expected))
}

test "a reopening that recovers and closes without paying is clerical" with scenarios {
  log = log_text([
    "2021-03-01,A,collision,open,,,2021-03-01",
    "2021-03-02,A,collision,payment,800.00,P1",
    "2021-03-03,A,collision,close",
    "2021-06-01,A,collision,reopen",
    "2021-06-01,A,collision,estimate,1.00",
    "2021-06-01,A,collision,recovery,500.00,R1",
    "2021-06-02,A,collision,close",
    "2021-03-01,C,collision,open,,,2021-03-01",
    "2021-03-02,C,collision,payment,800.00,P1",
    "2021-03-03,C,collision,close",
    "2021-07-01,C,collision,reopen",
    "2021-07-01,C,collision,estimate,300.00",
    "2021-07-02,C,collision,recovery,500.00,R1",
    "2021-07-03,C,collision,payment,0.01,P2",
    "2021-07-04,C,collision,close",
    "2021-03-01,D,collision,open,,,2021-03-01",
    "2021-03-02,D,collision,payment,800.00,P1",
    "2021-03-03,D,collision,close",
    "2021-08-01,D,collision,reopen",
    "2021-08-01,D,collision,estimate,4000.00",
    "2021-08-02,D,collision,recovery,500.00,R1",
    "2022-01-03,D,collision,close",
    "2021-03-01,E,collision,open,,,2021-03-01",
    "2021-03-02,E,collision,payment,800.00,P1",
    "2021-03-03,E,collision,close",
    "2021-09-01,E,collision,reopen",
    "2021-09-01,E,collision,estimate,1.00",
    "2021-09-02,E,collision,close",
    "2021-03-01,F,collision,open,,,2021-03-01",
    "2021-03-02,F,collision,payment,800.00,P1",
    "2021-03-03,F,collision,close",
    "2021-10-01,F,collision,reopen",
    "2021-10-01,F,collision,estimate,4000.00",
    "2021-10-02,G,collision,open,,,,F",
    "2021-10-03,F,collision,recovery,500.00,R1",
    "2021-10-04,F,collision,close",
  ])
  expected = """
    Reopened    Claim  Coverage   Year  Verdict
    2021-06-01  A      collision  2021  clerical: recovery only
    2021-07-01  C      collision  2021  real: renewed work
    2021-08-01  D      collision  2021  real: renewed work
    2021-09-01  E      collision  2021  real: renewed work
    2021-10-01  F      collision  2021  clerical: recovery only
    """
  with_tool(() => {
    expect run_command("reopenings - --as-of 2021-12-31", input: log)
      == CommandResult { stdout: "{expected}\n" }
  })
}

test "coverages that are reopened together share a recovery, whichever are picked" with scenarios {
  names: List<Str> = ["collision", "glass", "injury", "rental"]
  rows = names.map(name => "2021-03-02,A,{name},open,,,2021-03-01")
    + names.map(name => "2021-06-01,A,{name},close")
    + names[..3].map(name => "2022-02-01,A,{name},reopen")
    + [
      "2022-02-01,A,collision,estimate,1",
      "2022-02-01,A,injury,estimate,1",
      "2022-02-02,A,rental,reopen",
      "2022-02-02,A,rental,estimate,600",
      "2022-02-03,A,collision,recovery,500,R1",
      "2022-02-03,A,glass,payment,200,P1",
    ]
    + names.map(name => "2022-02-04,A,{name},close")
  log = log_text(rows.map(row => row[..]))
  expected = """
    Reopened    Claim  Coverage   Year  Verdict
    2022-02-01  A      collision  2021  clerical: recovery only
    2022-02-01  A      glass      2021  real: renewed work
    2022-02-01  A      injury     2021  clerical: recovery only
    2022-02-02  A      rental     2021  real: renewed work
    """
  with_tool(() => {
    expect run_command("reopenings -", input: log) == CommandResult { stdout: "{expected}\n" }
    expect run_command("reopenings - --coverage injury", input: log).stdout.lines()[2..]
      == ["2022-02-01  A      injury    2021  clerical: recovery only"]
  })
}

test "a duplicate that only opens and closes turns no verdict" with scenarios {
  settled: List<Str> = ["2021-03-02,A,injury,open,,,2021-03-01", "2021-06-01,A,injury,close"]
  late_payment = log_text(
    settled + [
      "2023-07-31,A,injury,reopen",
      "2023-07-31,A,injury,recovery,500,R1",
      "2023-07-31,B,injury,open,,,,A",
      "2023-08-01,A,injury,close",
      "2023-08-02,A,injury,payment,75,P1",
      "2023-08-10,B,injury,close",
    ]
  )
  late_recovery = log_text(
    settled + [
      "2022-02-01,A,injury,reopen",
      "2022-02-01,A,injury,estimate,40000",
      "2023-07-20,B,injury,open,,,,A",
      "2023-08-01,A,injury,close",
      "2023-08-02,A,injury,recovery,500,R1",
      "2023-08-10,B,injury,close",
    ]
  )
  with_tool(() => {
    expect run_command("reopenings -", input: late_payment).stdout.lines()[1..]
      == ["2023-07-31  A      injury    2021  clerical: recovery only"]
    expect run_command("reopenings -", input: late_recovery).stdout.lines()[1..]
      == ["2022-02-01  A      injury    2021  real: renewed work"]
    expect run_command("show - A", input: late_payment).stdout
      .contains("2023-07-31  2023-08-10  75.00     500.00  clerical: recovery only")
  })
}

test "one accident's reopenings can have every verdict" with scenarios {
  rows: List<Str> = [
    "2021-03-02,A,collision,open,,,2021-03-01",
    "2021-03-02,A,injury,open",
    "2021-03-02,A,glass,open",
    "2021-06-01,A,collision,close",
    "2021-06-01,A,injury,close",
    "2021-06-01,A,glass,close",
    "2022-01-31,B,injury,open,,,,A",
    "2022-01-31,B,glass,open",
    "2022-02-01,A,collision,reopen",
    "2022-02-01,A,injury,reopen",
    "2022-02-01,A,glass,reopen",
    "2022-02-01,A,collision,estimate,1",
    "2022-02-01,A,injury,estimate,1",
    "2022-02-01,A,collision,recovery,500,R1",
    "2022-02-02,A,collision,close",
    "2022-02-02,A,injury,close",
    "2022-02-02,A,glass,close",
    "2022-02-03,B,injury,close",
    "2022-02-03,B,glass,close",
    "2023-03-01,A,collision,reopen",
    "2023-03-02,A,collision,close",
    "2023-03-02,A,collision,reopen",
  ]
  expected = """
    Reopened    Claim  Coverage   Year  Verdict
    2022-01-31  B      glass      2021  clerical: duplicate claim number
    2022-01-31  B      injury     2021  real: renewed work
    2022-02-01  A      collision  2021  clerical: recovery only
    2023-03-01  A      collision  2021  clerical: no new payment or reserve
    2023-03-02  A      collision  2021  clerical: closing undone the same day
    """
  expect_output_for(rows, "reopenings log.csv", expected)
}
