// The `--coverage` option.
import server/scenarios { CommandResult, run_command }
import /src/helpers { log_text }
import ./tool { expect_output, with_tool }

test "a report has the figures, counts and events of the picked coverages alone" with scenarios {
  expected = """
    Coverages: injury
    Cost by accident year and age in months, as of 2023-12-31
    Year        12         24         36
    2021  2,000.00   3,400.00   3,800.00

    Where each year stands
    Year       Paid  Recovered  Reserve      Cost
    2021   3,800.00       0.00     0.00  3,800.00
    Total  3,800.00       0.00     0.00  3,800.00

    Counts
    Year  Accidents  Claim numbers  Open coverages  Real reopenings  Clerical  Duplicate rows
    2021          1              2               0                0         0               0

    Movements of 10% or more

    2021, age 12 to 24: cost went from 2,000.00 to 3,400.00
    Claim       Paid  Recovered  Reserve      Cost
    A+B     1,500.00       0.00  -100.00  1,400.00
    Change  1,500.00       0.00  -100.00  1,400.00

    2021, age 24 to 36: cost went from 3,400.00 to 3,800.00
    Claim       Paid  Recovered    Reserve    Cost
    A+B     2,300.00       0.00  -1,900.00  400.00  injury closed
    Change  2,300.00       0.00  -1,900.00  400.00
    """
  with_tool(() => expect_output("report coverages.csv --coverage injury", expected))
}

test "reopenings lists those of the picked coverages alone" with scenarios {
  expected = """
    Coverages: collision, glass
    Reopened    Claim  Coverage   Year  Verdict
    2022-02-07  A-100  collision  2021  clerical: recovery only
    """
  with_tool(() => expect_output("reopenings log.csv --coverage glass --coverage C*", expected))
}

test "picked coverages are projected alone, and a missing factor gets a warning" with scenarios {
  expected = """
    Coverages: injury, injury-2
    Development of net paid, as of 2023-12-31
    Year   12-24   24-36    Tail
    2021       -  2.5333
    2022       -
    Used  1.0000  2.5333  1.0000

    Year   Age  Net paid   Reserve      Cost  Factor  Ultimate       IBNR
    2021    36  3,800.00      0.00  3,800.00  1.0000  3,800.00       0.00
    2022    24      0.00  1,800.00  1,800.00  2.5333      0.00  -1,800.00
    Total       3,800.00  1,800.00  5,600.00          3,800.00  -1,800.00
    """
  command = "project coverages.csv --basis paid --coverage INJURY* --coverage injury"
  warning = "claims: warning: no factor for 12-24, so 1 is used\n"
  with_tool(() => {
    expect run_command(command) == CommandResult { stdout: "{expected}\n", stderr: warning }
    expect run_command("{command} --csv").stderr == warning
  })
}

test "text begins with the picked coverages even if they have no claims yet, and CSV doesn't"
    with scenarios {
  with_tool(() => {
    expect_output(
      "table coverages.csv --coverage injury-2 --as-of 2022-12-31",
      "Coverages: injury-2\nNo claims as of 2022-12-31.",
    )
    expect_output("table coverages.csv --coverage injury-2 --csv", "Year,12,24\n2022,0.00,1800.00")
  })
}

test "a coverage that matches nothing gives no figures, and show takes none" with scenarios {
  with_tool(() => {
    expect run_command("table coverages.csv --coverage collision --coverage theft")
      == CommandResult { exit_code: 1, stderr: "claims: no coverage matches \"theft\"\n" }
    expect run_command("show coverages.csv A --coverage injury").exit_code == 2
  })
}

test "coverages that aren't picked still give links, dates, warnings and problems" with scenarios {
  log = log_text([
    "2021-01-05,A,glass,open,,,2020-12-31,B",
    "2021-01-06,B,injury,open",
    "2021-01-06,B,injury,estimate,50",
    "2021-01-07,A,glass,payment,5,P1",
    "2022-12-31,A,glass,payment,5,P1",
  ])
  with_tool(() => {
    expect run_command("table - --csv --coverage injury", input: log) == CommandResult {
      stdout: "Year,12,24,36\n2020,0.00,50.00,50.00\n",
      stderr: "claims: warning: line 6: A has already booked payment P1, so it counts once\n",
    }

    expect run_command("table - --coverage injury", input: "{log}2022-01-01,A,towing,close,,,,\n")
      == CommandResult { exit_code: 1, stderr: "claims: line 7: A hasn't opened towing yet\n" }
  })
}

test "a coverage's name can't add a line to the output" with scenarios {
  log = log_text(["2021-12-31,A,\"x\ny\",open,,,2021-01-01"])
  with_tool(() => {
    expect run_command("reopenings - --coverage *", input: log).stdout
      == "Coverages: x\u{fffd}y\nNo reopenings as of 2021-12-31.\n"
  })
}
