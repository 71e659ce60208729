// These tests run the real main on a simulated machine.
import unicode
import server/scenarios { CommandResult, run_command, write_file }
import ./helpers { header, log_text }

const example: Str = embed "../examples/log.csv"
const coverages: Str = embed "../examples/coverages.csv"

fn with_tool(scene: fn()) {
  scenarios.run(
    main,
    autostart: false,
    files: [("log.csv", example), ("coverages.csv", coverages)],
    scene,
  )
}

fn expect_output(arguments: Str, lines: Str) {
  expect run_command(arguments) == CommandResult { stdout: "{lines}\n" }
}

test "table shows cost by accident year and age" with scenarios {
  with_tool(
    () => expect_output(
      "table log.csv",
      """
        Cost by accident year and age in months, as of 2023-12-31
        Year         12          24          36
        2021  19,450.25   16,770.25   56,770.25
        2022  25,230.50   24,730.50
        2023   6,500.00
        """,
    )
  )
}

test "table marks a part of a year with a star" with scenarios {
  with_tool(
    () => expect_output(
      "table log.csv --as-of 2022-06-30 --measure reserve",
      """
        Reserves by accident year and age in months, as of 2022-06-30
        Year         12     24
        2021       0.00   0.00*
        2022  25,000.00*
        * Valued at 2022-06-30, before the year reached this age.
        """,
    )
  )
}

test "table reads standard input and writes CSV" with scenarios {
  with_tool(() => {
    expect run_command("table - --csv --measure paid", input: example).stdout
      == "Year,12,24,36\n2021,19450.25,19870.25,28870.25\n2022,5230.50,24730.50,\n2023,2000.00,,\n"
    expect run_command("table - --csv --measure recovered", input: example).stdout
      == "Year,12,24,36\n2021,0.00,3100.00,3100.00\n2022,0.00,0.00,\n2023,0.00,,\n"
  })
}

test "a CSV table has no star for a part of a year, so it comes with a warning" with scenarios {
  with_tool(() => {
    expect run_command("table log.csv --csv --as-of 2022-01-10") == CommandResult {
      stdout: "Year,12,24\n2021,19450.25,19450.25\n",
      stderr: "claims: warning: each row's last cell is valued at 2022-01-10, before the year reached that age\n",
    }
  })
}

test "every table says when it's valued early, and only then" with scenarios {
  command = each("report", "table", "table --csv")
  date = each("2022-01-31", "2022-12-30", "2022-12-31", "2023-01-01")
  log = log_text(["2021-01-01,A,glass,open,,,2021-01-01", "{date},A,glass,close"])
  with_tool(() => {
    ran = run_command("{command} -", input: log)
    expect (ran.stdout + ran.stderr).contains("at {date}, before") == (date != "2022-12-31")
  })
}

test "a row from the future is left out, with a warning" with scenarios {
  with_tool(() => {
    expect run_command("table -", input: "{example}9999-12-31,C-310,collision,close,,,,\n")
      == CommandResult {
        stdout: run_command("table log.csv").stdout,
        stderr: "claims: warning: line 38: rows dated in the future, such as this one, are left out\n",
      }
  })
}

test "a log may be empty" with scenarios {
  with_tool(() => {
    expect run_command("table - --as-of 2020-01-01", input: header)
      == CommandResult { stdout: "No claims as of 2020-01-01.\n" }
  })
}

test "bad input prints no figures" with scenarios {
  with_tool(() => {
    expect run_command("table -", input: log_text(["2021-01-01,A", "2021-01-01"]))
      == CommandResult {
        exit_code: 1,
        stderr: "claims: line 2: type is missing\nclaims: line 3: claim is missing\n",
      }

    write_file("binary", [u8(255)])
    expect run_command("table binary")
      == CommandResult { exit_code: 1, stderr: "claims: the log isn't UTF-8 text\n" }
    expect run_command("table x")
      == CommandResult { exit_code: 2, stderr: "claims: \"x\": no such file or folder\n" }
    expect run_command("table log.csv --as-of soon").exit_code == 2
  })
}

test "show finds an accident by any of its numbers" with scenarios {
  expected = """
    A-100+A-107: accident on 2021-03-01

    Coverage collision, closed
    Opened      Closed          Paid  Recovered  Why
    2021-03-02  2021-05-20  7,450.25       0.00  first report
    2022-02-07  2022-02-08      0.00   3,100.00  clerical: recovery only

    Line  Date        Claim  Transaction                                  Paid  Recovered   Reserve      Cost
       2  2021-03-02  A-100  open                                         0.00       0.00      0.00      0.00
       3  2021-03-02  A-100  estimate 8,000.00                            0.00       0.00  8,000.00  8,000.00
       4  2021-03-09  A-107  open                                         0.00       0.00  8,000.00  8,000.00
       5  2021-03-09  A-107  estimate 8,000.00                            0.00       0.00  8,000.00  8,000.00
       6  2021-04-15  A-100  payment CHK-1 7,450.25                   7,450.25       0.00    549.75  8,000.00
       7  2021-04-16  A-107  payment CHK-1 7,450.25 (copy of line 6)  7,450.25       0.00    549.75  8,000.00
       9  2021-05-03  A-107  close                                    7,450.25       0.00    549.75  8,000.00
      10  2021-05-20  A-100  close                                    7,450.25       0.00      0.00  7,450.25
      18  2022-02-07  A-100  reopen                                   7,450.25       0.00      0.00  7,450.25
      19  2022-02-07  A-100  recovery SUB-1 3,100.00                  7,450.25   3,100.00      0.00  4,350.25
      20  2022-02-08  A-100  close                                    7,450.25   3,100.00      0.00  4,350.25
    """
  with_tool(() => expect_output("show log.csv a-107", expected))
}

test "reopenings lists each reopening with its verdict" with scenarios {
  expected = """
    Reopened    Claim  Coverage   Year  Verdict
    2022-02-07  A-100  collision  2021  clerical: recovery only
    2022-07-01  B-204  injury     2022  clerical: closing undone the same day
    2023-03-15  A-131  injury     2021  real: renewed work
    """
  with_tool(() => expect_output("reopenings log.csv", expected))
}

test "show refuses a claim that isn't in the book yet" with scenarios {
  with_tool(() => {
    expect run_command("show log.csv C-310 --as-of 2022-01-01") == CommandResult {
      exit_code: 1,
      stderr: "claims: C-310 has no transactions as of 2022-01-01\n",
    }
  })
}

test "report names the claims behind each large movement" with scenarios {
  expected = """
    Cost by accident year and age in months, as of 2023-12-31
    Year         12          24          36
    2021  19,450.25   16,770.25   56,770.25
    2022  25,230.50   24,730.50
    2023   6,500.00

    Where each year stands
    Year        Paid  Recovered    Reserve       Cost
    2021   28,870.25   3,100.00  31,000.00  56,770.25
    2022   24,730.50       0.00       0.00  24,730.50
    2023    2,000.00       0.00   4,500.00   6,500.00
    Total  55,600.75   3,100.00  35,500.00  88,000.75

    Counts
    Year  Accidents  Claim numbers  Open coverages  Real reopenings  Clerical  Duplicate rows
    2021          3              4               1                1         1               1
    2022          1              1               0                0         1               0
    2023          1              1               1                0         0               0

    Movements of 10% or more

    2021, age 12 to 24: cost went from 19,450.25 to 16,770.25
    Claim          Paid  Recovered  Reserve       Cost
    A-100+A-107    0.00   3,100.00     0.00  -3,100.00
    A-160        420.00       0.00     0.00     420.00  glass reported, glass closed
    Change       420.00   3,100.00     0.00  -2,680.00

    2021, age 24 to 36: cost went from 16,770.25 to 56,770.25
    Claim       Paid  Recovered    Reserve       Cost
    A-131   9,000.00       0.00  31,000.00  40,000.00  injury reopened
    Change  9,000.00       0.00  31,000.00  40,000.00
    """
  with_tool(() => expect_output("report log.csv", expected))
}

test "report adds up the claims that a movement doesn't name" with scenarios {
  ending = """
    A-100+A-107    0.00   3,100.00     0.00  -3,100.00
    1 other      420.00       0.00     0.00     420.00
    Change       420.00   3,100.00     0.00  -2,680.00
    """
  with_tool(() => {
    expect run_command("report log.csv --top 1 --large 2000 --as-of 2022-06-30").stdout
      .ends_with("{ending}\n")
    expect run_command("report log.csv --large 300%").stdout
      .ends_with("\nNo movements of 300% or more.\n")
  })
}

test "a name means the same in any column, however it's spaced or cased" with scenarios {
  plain = [
    "2021-01-01,Ä1,dégât,open,,,2021-01-01",
    "2021-01-02,Ä1,dégât,payment,5,Ç1",
    "2021-01-03,Ö2,dégât,payment,5,Ç1,,Ä1",
    "2021-01-04,Ä1,dégât,close",
  ]
  (line, column) = (each(2, 3), each(0..8))
  var rows = log_text(plain).lines().map(row => row.split(',').map(cell => "{cell}"))
  cell = rows[line + 1][column]
  rows[line + 1][column] =
    "\u{feff} {unicode.nfd(each(unicode.lower(cell), unicode.upper(cell)))}\u{a0}"
  retyped = rows.map(row => row.join(",")).join("\n")
  with_tool(() => {
    expected = run_command("show - Ä1", input: log_text(plain))
    expect expected.stdout.contains("(copy of line 3)")
    expect run_command("show - ö2\u{a0}", input: retyped) == expected
  })
}

test "a cell can't add a line to the warnings" with scenarios {
  log = log_text(["2021-12-31,A,glass,open,,,2021-01-01,\"X\nY\""])
  with_tool(() => {
    expect run_command("table -", input: log).stderr
      == "claims: warning: line 2: the linked claim X\u{fffd}Y isn't in the log\n"
  })
}

// What `table --csv` prints for these rows, at the end of 2023.
fn csv_of(measure: Str, rows: [Str]) -> CommandResult {
  run_command("table - --csv --measure {measure} --as-of 2023-12-31", input: log_text(rows))
}

test "a copy that's padded with control characters counts once" with scenarios {
  rows: List<Str> = [
    "2023-03-02,A,collision,open,,,2023-03-01",
    "2023-03-02,A,collision,estimate,500",
    "2023-03-03,B,collision\u{0},open,,,,A\u{7f}",
    "2023-03-03,B,collision\u{0},estimate,500 \u{1f}",
    "2023-04-01,A,collision,payment,900,CHK-1",
    "2023-04-01,\u{9f}B,collision,payment,900,CHK-1\u{0}\u{0}\u{0}",
  ]
  with_tool(() => {
    expect csv_of("cost", rows) == CommandResult { stdout: "Year,12\n2023,900.00\n" }
  })
}

test "a reversal takes back one booking of a payment or a recovery" with scenarios {
  rows: List<Str> = [
    "2021-03-01,A,collision,open,,,2021-03-01",
    "2021-03-01,A,collision,estimate,250.00",
    "2021-03-02,A,collision,payment,100.00,P1",
    "2021-03-02,A,collision,payment,100.00,P1",
    "2021-03-03,A,collision,payment,-100.00,P1",
    "2021-04-01,A,collision,close",
    "2022-05-02,A,collision,recovery,30.00,R1",
    "2022-05-03,A,collision,recovery,30.00,R1",
    "2022-05-04,A,collision,recovery,-30.00,R1",
    "2023-02-01,A,collision,payment,-100.00,P1",
  ]
  with_tool(() => {
    expect csv_of("cost", rows).stdout == "Year,12,24,36\n2021,100.00,70.00,-30.00\n"
  })
}

test "a reversal spares other numbers' bookings, unless its own never booked one" with scenarios {
  rows: List<Str> = [
    "2021-03-01,A,collision,open,,,2021-03-01",
    "2021-03-02,B,collision,open,,,,A",
    "2021-03-05,A,collision,payment,100.00,P1",
    "2021-03-05,A,collision,payment,100.00,P1",
    "2021-03-06,B,collision,payment,100.00,P1",
    "2021-03-07,A,collision,payment,40.00,P2",
    "2021-03-07,A,collision,payment,40.00,P2",
    "2022-01-10,A,collision,payment,-100.00,P1",
    "2022-01-11,B,collision,payment,-100.00,P1",
    "2022-01-12,B,collision,payment,-100.00,P1",
    "2023-01-10,B,collision,payment,-40.00,P2",
  ]
  with_tool(() => {
    expect csv_of("paid", rows).stdout == "Year,12,24,36\n2021,140.00,140.00,100.00\n"
  })
}

test "a log that lists a reversal before its booking is refused" with scenarios {
  payments: List<Str> = [
    "2023-03-02,A,collision,open,,,2023-03-01",
    "2023-04-01,A,collision,payment,-900,CHK-1",
    "2023-04-01,A,collision,payment,900,CHK-1",
    "2023-04-01,A,collision,payment,900,CHK-1",
  ]
  recoveries: List<Str> = [
    "2023-03-02,A,collision,open,,,2023-03-01",
    "2023-03-03,B,collision,open,,,,A",
    "2023-04-01,B,collision,recovery,-300,R1",
    "2023-04-01,B,collision,recovery,300,R1",
    "2023-04-09,A,collision,recovery,300,R1",
  ]
  with_tool(() => {
    expect csv_of("paid", payments) == CommandResult {
      exit_code: 1,
      stderr: "claims: line 5: payment CHK-1 is reversed on line 3 before it's booked\n",
    }

    expect csv_of("recovered", recoveries) == CommandResult {
      exit_code: 1,
      stderr: "claims: line 6: recovery R1 is reversed on line 4 before it's booked\n",
    }

    expect run_command("table - --as-of 2023-04-08", input: log_text(recoveries)).exit_code == 0
  })
}

test "installments under one reference count once, with a warning for each repeat" with scenarios {
  log = log_text([
    "2021-03-01,A,injury,open,,,2021-03-01",
    "2021-03-02,A,injury,payment,500.00,EFT",
    "2021-04-02,A,injury,payment,500.00,EFT",
    "2021-05-02,A,injury,payment,500.00,EFT",
  ])
  warnings = [4, 5]
    .map(
      line => "claims: warning: line {line}: A has already booked payment EFT, so it counts once\n"
    )
    .join("")
  command = each("report -", "table -", "reopenings -", "show - A")
  with_tool(() => {
    expect run_command("table - --csv --measure paid --as-of 2021-12-31", input: log)
      == CommandResult { stdout: "Year,12\n2021,500.00\n", stderr: warnings }
    expect run_command(command, input: log).stderr == warnings
  })
}

test "no repeat is warned of for a first copy, a booking after a void, or a row after --as-of"
    with scenarios {
  rows: List<Str> = [
    "2021-03-01,A,glass,open,,,2021-03-01",
    "2021-03-02,A,glass,recovery,5,R1",
    "2021-03-03,A,glass,recovery,-5,R1",
    "2021-03-04,A,glass,recovery,5,R1",
    "2021-03-05,B,glass,recovery,5,R1,,A",
    "2021-03-06,B,glass,recovery,5,R1",
    "2024-01-01,A,glass,recovery,5,R1",
  ]
  with_tool(() => {
    expect csv_of("recovered", rows).stderr
      == "claims: warning: line 7: B has already booked recovery R1, so it counts once\n"
  })
}

test "a check that may be reissued gets a warning, until its copy is reversed too" with scenarios {
  rows: List<Str> = [
    "2023-03-02,A,collision,open,,,2023-03-01",
    "2023-03-03,B,collision,open,,,,A",
    "2023-04-01,A,collision,payment,900,P1",
    "2023-04-01,B,collision,payment,900,P1",
    "2023-04-05,B,collision,close",
    "2023-06-01,A,collision,payment,-900,P1",
    "2023-06-01,A,collision,payment,900,P9",
  ]
  later: List<Str> = [
    "2023-06-02,B,collision,payment,-900,P1",
    "2023-07-01,A,collision,payment,-100,RF-1",
    "2023-07-01,A,collision,payment,100,RF-1",
    "2023-08-01,A,collision,payment,-40,RF-2",
  ]
  with_tool(() => {
    expect csv_of("paid", rows) == CommandResult {
      stdout: "Year,12\n2023,1800.00\n",
      stderr: "claims: warning: line 7: A reversed payment P1 and may have reissued it, "
        + "but another number's copy still counts\n",
    }

    expect csv_of("paid", rows + later) == CommandResult { stdout: "Year,12\n2023,860.00\n" }
  })
}

test "a reopening that recovers and closes without paying is clerical" with scenarios {
  log = log_text([
    "2021-03-01,A,collision,open,,,2021-03-01",
    "2021-03-02,A,collision,payment,800.00,P1",
    "2021-03-03,A,collision,close",
    "2021-06-01,A,collision,reopen",
    "2021-06-01,A,collision,estimate,1.00",
    "2021-06-01,A,collision,recovery,500.00,R1",
    "2021-06-02,A,collision,close",
    "2021-03-01,C,collision,open,,,2021-03-01",
    "2021-03-02,C,collision,payment,800.00,P1",
    "2021-03-03,C,collision,close",
    "2021-07-01,C,collision,reopen",
    "2021-07-01,C,collision,estimate,300.00",
    "2021-07-02,C,collision,recovery,500.00,R1",
    "2021-07-03,C,collision,payment,0.01,P2",
    "2021-07-04,C,collision,close",
    "2021-03-01,D,collision,open,,,2021-03-01",
    "2021-03-02,D,collision,payment,800.00,P1",
    "2021-03-03,D,collision,close",
    "2021-08-01,D,collision,reopen",
    "2021-08-01,D,collision,estimate,4000.00",
    "2021-08-02,D,collision,recovery,500.00,R1",
    "2022-01-03,D,collision,close",
    "2021-03-01,E,collision,open,,,2021-03-01",
    "2021-03-02,E,collision,payment,800.00,P1",
    "2021-03-03,E,collision,close",
    "2021-09-01,E,collision,reopen",
    "2021-09-01,E,collision,estimate,1.00",
    "2021-09-02,E,collision,close",
    "2021-03-01,F,collision,open,,,2021-03-01",
    "2021-03-02,F,collision,payment,800.00,P1",
    "2021-03-03,F,collision,close",
    "2021-10-01,F,collision,reopen",
    "2021-10-01,F,collision,estimate,4000.00",
    "2021-10-02,G,collision,open,,,,F",
    "2021-10-03,F,collision,recovery,500.00,R1",
    "2021-10-04,F,collision,close",
  ])
  expected = """
    Reopened    Claim  Coverage   Year  Verdict
    2021-06-01  A      collision  2021  clerical: recovery only
    2021-07-01  C      collision  2021  real: renewed work
    2021-08-01  D      collision  2021  real: renewed work
    2021-09-01  E      collision  2021  real: renewed work
    2021-10-01  F      collision  2021  clerical: recovery only
    """
  with_tool(() => {
    expect run_command("reopenings - --as-of 2021-12-31", input: log)
      == CommandResult { stdout: "{expected}\n" }
  })
}

test "coverages that are reopened together share a recovery, whichever are picked" with scenarios {
  names: List<Str> = ["collision", "glass", "injury", "rental"]
  rows = names.map(name => "2021-03-02,A,{name},open,,,2021-03-01")
    + names.map(name => "2021-06-01,A,{name},close")
    + names[..3].map(name => "2022-02-01,A,{name},reopen")
    + [
      "2022-02-01,A,collision,estimate,1",
      "2022-02-01,A,injury,estimate,1",
      "2022-02-02,A,rental,reopen",
      "2022-02-02,A,rental,estimate,600",
      "2022-02-03,A,collision,recovery,500,R1",
      "2022-02-03,A,glass,payment,200,P1",
    ]
    + names.map(name => "2022-02-04,A,{name},close")
  log = log_text(rows.map(row => row[..]))
  expected = """
    Reopened    Claim  Coverage   Year  Verdict
    2022-02-01  A      collision  2021  clerical: recovery only
    2022-02-01  A      glass      2021  real: renewed work
    2022-02-01  A      injury     2021  clerical: recovery only
    2022-02-02  A      rental     2021  real: renewed work
    """
  with_tool(() => {
    expect run_command("reopenings -", input: log) == CommandResult { stdout: "{expected}\n" }
    expect run_command("reopenings - --coverage injury", input: log).stdout.lines()[2..]
      == ["2022-02-01  A      injury    2021  clerical: recovery only"]
  })
}

test "a duplicate that only opens and closes turns no verdict" with scenarios {
  settled: List<Str> = ["2021-03-02,A,injury,open,,,2021-03-01", "2021-06-01,A,injury,close"]
  late_payment = log_text(
    settled + [
      "2023-07-31,A,injury,reopen",
      "2023-07-31,A,injury,recovery,500,R1",
      "2023-07-31,B,injury,open,,,,A",
      "2023-08-01,A,injury,close",
      "2023-08-02,A,injury,payment,75,P1",
      "2023-08-10,B,injury,close",
    ]
  )
  late_recovery = log_text(
    settled + [
      "2022-02-01,A,injury,reopen",
      "2022-02-01,A,injury,estimate,40000",
      "2023-07-20,B,injury,open,,,,A",
      "2023-08-01,A,injury,close",
      "2023-08-02,A,injury,recovery,500,R1",
      "2023-08-10,B,injury,close",
    ]
  )
  with_tool(() => {
    expect run_command("reopenings -", input: late_payment).stdout.lines()[1..]
      == ["2023-07-31  A      injury    2021  clerical: recovery only"]
    expect run_command("reopenings -", input: late_recovery).stdout.lines()[1..]
      == ["2022-02-01  A      injury    2021  real: renewed work"]
    expect run_command("show - A", input: late_payment).stdout
      .contains("2023-07-31  2023-08-10  75.00     500.00  clerical: recovery only")
  })
}

test "a duplicate's zero leaves the real reserve in the table" with scenarios {
  rows: List<Str> = [
    "2021-03-01,A,injury,open,,,2021-03-01",
    "2021-03-02,A,injury,estimate,50000.00",
    "2021-12-20,B,injury,open,,,,A",
    "2021-12-20,B,injury,estimate,20000.00",
    "2021-12-30,B,injury,estimate,0.00",
    "2022-01-06,B,injury,close",
    "2022-06-01,A,injury,payment,12000.00,P1",
    "2023-06-01,A,injury,estimate,0.00",
    "2022-03-01,C,injury,open,,,2022-03-01",
    "2022-03-01,C,injury,estimate,9000.00",
    "2022-03-05,D,injury,open,,,,C",
    "2022-03-05,D,injury,estimate,4000.00",
    "2022-04-01,D,injury,payment,4000.00,P2",
    "2023-02-01,D,injury,estimate,0.00",
  ]
  with_tool(() => {
    expect csv_of("reserve", rows) == CommandResult {
      stdout: "Year,12,24,36\n2021,50000.00,38000.00,0.00\n2022,0.00,5000.00,\n",
    }
  })
}

test "an accident date before 1950 is refused, on whichever row it's given" with scenarios {
  log = log_text([
    "2021-03-01,A,collision,open,,,2021-03-01",
    "2021-03-02,A,collision,payment,100.00,P1,1949-12-31",
  ])
  with_tool(() => {
    expect run_command("table -", input: log) == CommandResult {
      exit_code: 1,
      stderr: "claims: line 3: accident_date must be 1950-01-01 or later\n",
    }
  })
}

test "an as-of date after 2099 is a wrong option" with scenarios {
  log = log_text(["2021-03-01,A,collision,open,,,2021-03-01"])
  command = each("report -", "table -", "reopenings -", "show - A")
  with_tool(() => {
    expect run_command("{command} --as-of 2099-12-31", input: log).exit_code == 0
    refused = run_command("{command} --as-of 2100-01-01", input: log)
    expect refused.exit_code == 2 and refused.stdout == ""
    expect refused.stderr.contains("2099-12-31")
  })
}

type AnyYear = Int where 0 <= it <= 9999

test "no year in the log or the options gives a table of more than 150 ages" (
  accident: AnyYear,
  booked: AnyYear,
  as_of: AnyYear?,
) with scenarios {
  log = log_text(["{booked.zero_pad(4)}-03-01,A,glass,open,,,{accident.zero_pad(4)}-03-01"])
  option = as_of.map(year => " --as-of {year.zero_pad(4)}-12-31") else ""
  with_tool(() => {
    (heading, _) = run_command("table - --csv{option}", input: log).stdout.cut('\n')
    expect heading.count(",") <= 150
  })
}

test "a spreadsheet's rounded amount gives no figures" with scenarios {
  log = log_text([
    "2021-03-01,A,collision,open,,,2021-03-01",
    "2021-03-02,A,collision,payment,1.23457E+5,P1",
  ])
  with_tool(() => {
    expect run_command("table -", input: log) == CommandResult {
      exit_code: 1,
      stderr: "claims: line 3: amount must be a number in whole cents, such as 1250.75\n",
    }
  })
}

test "a report has the figures, counts and events of the picked coverages alone" with scenarios {
  expected = """
    Coverages: injury
    Cost by accident year and age in months, as of 2023-12-31
    Year        12         24         36
    2021  2,000.00   3,400.00   3,800.00

    Where each year stands
    Year       Paid  Recovered  Reserve      Cost
    2021   3,800.00       0.00     0.00  3,800.00
    Total  3,800.00       0.00     0.00  3,800.00

    Counts
    Year  Accidents  Claim numbers  Open coverages  Real reopenings  Clerical  Duplicate rows
    2021          1              2               0                0         0               0

    Movements of 10% or more

    2021, age 12 to 24: cost went from 2,000.00 to 3,400.00
    Claim       Paid  Recovered  Reserve      Cost
    A+B     1,500.00       0.00  -100.00  1,400.00
    Change  1,500.00       0.00  -100.00  1,400.00

    2021, age 24 to 36: cost went from 3,400.00 to 3,800.00
    Claim       Paid  Recovered    Reserve    Cost
    A+B     2,300.00       0.00  -1,900.00  400.00  injury closed
    Change  2,300.00       0.00  -1,900.00  400.00
    """
  with_tool(() => expect_output("report coverages.csv --coverage injury", expected))
}

test "reopenings lists those of the picked coverages alone" with scenarios {
  expected = """
    Coverages: collision, glass
    Reopened    Claim  Coverage   Year  Verdict
    2022-02-07  A-100  collision  2021  clerical: recovery only
    """
  with_tool(() => expect_output("reopenings log.csv --coverage glass --coverage C*", expected))
}

test "text begins with the picked coverages even if they have no claims yet, and CSV doesn't"
    with scenarios {
  with_tool(() => {
    expect_output(
      "table coverages.csv --coverage injury-2 --as-of 2022-12-31",
      "Coverages: injury-2\nNo claims as of 2022-12-31.",
    )
    expect_output("table coverages.csv --coverage injury-2 --csv", "Year,12,24\n2022,0.00,1800.00")
  })
}

test "a coverage that matches nothing gives no figures, and show takes none" with scenarios {
  with_tool(() => {
    expect run_command("table coverages.csv --coverage collision --coverage theft")
      == CommandResult { exit_code: 1, stderr: "claims: no coverage matches \"theft\"\n" }
    expect run_command("show coverages.csv A --coverage injury").exit_code == 2
  })
}

test "coverages that aren't picked still give links, dates, warnings and problems" with scenarios {
  log = log_text([
    "2021-01-05,A,glass,open,,,2020-12-31,B",
    "2021-01-06,B,injury,open",
    "2021-01-06,B,injury,estimate,50",
    "2021-01-07,A,glass,payment,5,P1",
    "2022-12-31,A,glass,payment,5,P1",
  ])
  with_tool(() => {
    expect run_command("table - --csv --coverage injury", input: log) == CommandResult {
      stdout: "Year,12,24,36\n2020,0.00,50.00,50.00\n",
      stderr: "claims: warning: line 6: A has already booked payment P1, so it counts once\n",
    }

    expect run_command("table - --coverage injury", input: "{log}2022-01-01,A,towing,close,,,,\n")
      == CommandResult { exit_code: 1, stderr: "claims: line 7: A hasn't opened towing yet\n" }
  })
}

test "a coverage's name can't add a line to the output" with scenarios {
  log = log_text(["2021-12-31,A,\"x\ny\",open,,,2021-01-01"])
  with_tool(() => {
    expect run_command("reopenings - --coverage *", input: log).stdout
      == "Coverages: x\u{fffd}y\nNo reopenings as of 2021-12-31.\n"
  })
}

test "project prints the factors and the projection" with scenarios {
  expected = """
    Development of cost, as of 2023-12-31
    Year   12-24   24-36    Tail
    2021  1.3333  1.1000
    2022  1.5000
    Used  1.4286  1.1000  1.0000

    Year   Age   Net paid   Reserve       Cost  Factor   Ultimate      IBNR
    2021    36   4,400.00      0.00   4,400.00  1.0000   4,400.00      0.00
    2022    24   4,200.00  1,800.00   6,000.00  1.1000   6,600.00    600.00
    2023    12   2,000.00  3,000.00   5,000.00  1.5714   7,857.14  2,857.14
    Total       10,600.00  4,800.00  15,400.00          18,857.14  3,457.14
    """
  with_tool(() => expect_output("project coverages.csv", expected))
}

test "project --csv prints the projection without the factors" with scenarios {
  expected = """
    Year,Age,Net paid,Reserve,Cost,Factor,Ultimate,IBNR
    2021,36,4400.00,0.00,4400.00,1.0500,4620.00,220.00
    2022,24,4200.00,1800.00,6000.00,2.2000,9240.00,3240.00
    2023,12,2000.00,3000.00,5000.00,3.0800,6160.00,1160.00
    Total,,10600.00,4800.00,15400.00,,20020.00,4620.00
    """
  with_tool(
    () => expect_output(
      "project coverages.csv --basis paid --average 1 --tail 1.05 --csv",
      expected,
    )
  )
}

test "project compares a part of a year with the same part of the other years" with scenarios {
  log = log_text([
    "2022-02-28,A,collision,open,,,2022-02-28",
    "2022-02-28,A,collision,estimate,1000.00",
    "2022-03-01,A,collision,estimate,1200.00",
    "2022-04-01,B,injury,open,,,2022-02-28",
    "2022-04-01,B,injury,estimate,300.00",
    "2022-03-01,C,collision,open,,,2022-03-01",
    "2022-03-01,C,collision,estimate,4500.00",
    "2023-03-01,C,collision,payment,5000.00,P1",
    "2024-02-29,C,collision,payment,100.00,P2",
    "2023-01-15,D,collision,open,,,2023-01-10",
    "2023-01-15,D,collision,estimate,2000.00",
    "2023-12-31,D,collision,payment,2500.00,P3",
    "2023-08-01,E,collision,open,,,2023-07-30",
    "2023-08-01,E,collision,estimate,7000.00",
    "2024-02-02,F,collision,open,,,2024-02-01",
    "2024-02-02,F,collision,estimate,900.00",
    "2024-03-01,F,collision,payment,950.00,P4",
  ])
  expected = """
    Development of cost, as of 2024-02-29
    Year    2-14   14-26    Tail
    2022  1.5000  1.1000
    2023  1.2500
    Used  1.3333  1.1000  1.0000

    Year   Age  Net paid   Reserve       Cost  Factor   Ultimate      IBNR
    2022    26  5,100.00  1,500.00   6,600.00  1.0000   6,600.00      0.00
    2023    14  2,500.00  7,000.00   9,500.00  1.1000  10,450.00    950.00
    2024     2      0.00    900.00     900.00  1.4667   1,320.00    420.00
    Total       7,600.00  9,400.00  17,000.00          18,370.00  1,370.00
    """
  with_tool(() => {
    write_file("leap.csv", log)
    expect_output("project leap.csv --as-of 2024-02-29", expected)
  })
}

test "a projection may have missing years, negative values and half cents" with scenarios {
  log = log_text([
    "2019-03-01,A,glass,open,,,2019-03-01",
    "2019-03-01,A,glass,payment,3000000.00,P1",
    "2020-03-01,A,glass,payment,1000000.00,P2",
    "2021-03-01,B,glass,open,,,2021-03-01",
    "2023-03-01,B,glass,recovery,0.03,R1",
    "2021-04-01,A,glass,payment,0.03,P3",
    "2023-03-01,C,glass,open,,,2023-03-01",
    "2023-03-01,C,glass,estimate,9000000.01",
  ])
  expected = """
    Development of cost, as of 2023-12-31
    Year   12-24   24-36   36-48   48-60    Tail
    2019  1.3333  1.0000  1.0000  1.0000
    2021       -       -
    Used  1.3333  1.0000  1.0000  1.0000  1.5000

    Year   Age      Net paid       Reserve           Cost  Factor       Ultimate           IBNR
    2019    60  4,000,000.03          0.00   4,000,000.03  1.5000   6,000,000.05   2,000,000.02
    2021    36         -0.03          0.00          -0.03  1.5000          -0.05          -0.02
    2023    12          0.00  9,000,000.01   9,000,000.01  2.0000  18,000,000.02   9,000,000.01
    Total       4,000,000.00  9,000,000.01  13,000,000.01          24,000,000.02  11,000,000.01
    """
  with_tool(() => {
    write_file("gaps.csv", log)
    expect_output("project gaps.csv --tail 1.5 --as-of 2023-12-31", expected)
  })
}

test "picked coverages are projected alone, and a missing factor gets a warning" with scenarios {
  expected = """
    Coverages: injury, injury-2
    Development of net paid, as of 2023-12-31
    Year   12-24   24-36    Tail
    2021       -  2.5333
    2022       -
    Used  1.0000  2.5333  1.0000

    Year   Age  Net paid   Reserve      Cost  Factor  Ultimate       IBNR
    2021    36  3,800.00      0.00  3,800.00  1.0000  3,800.00       0.00
    2022    24      0.00  1,800.00  1,800.00  2.5333      0.00  -1,800.00
    Total       3,800.00  1,800.00  5,600.00          3,800.00  -1,800.00
    """
  command = "project coverages.csv --basis paid --coverage INJURY* --coverage injury"
  warning = "claims: warning: no factor for 12-24, so 1 is used\n"
  with_tool(() => {
    expect run_command(command) == CommandResult { stdout: "{expected}\n", stderr: warning }
    expect run_command("{command} --csv").stderr == warning
  })
}

test "a projection that's too large gives no figures" with scenarios {
  log = log_text([
    "2022-03-01,A,injury,open,,,2022-03-01",
    "2022-03-01,A,injury,estimate,0.01",
    "2023-03-01,A,injury,estimate,100000000000.00",
    "2023-03-01,B,injury,open,,,2023-03-01",
    "2023-03-01,B,injury,estimate,100000000000.00",
  ])
  with_tool(() => {
    expect run_command("project - --as-of 2023-12-31", input: log) == CommandResult {
      exit_code: 1,
      stderr: "claims: the projection is too large: its ultimates add up to more than 10^15\n",
    }
  })
}

test "with no claims, there's nothing to project" with scenarios {
  with_tool(() => {
    expect_output("project log.csv --as-of 2020-06-30", "No claims as of 2020-06-30.")
    expect_output(
      "project log.csv --as-of 2020-06-30 --csv",
      "Year,Age,Net paid,Reserve,Cost,Factor,Ultimate,IBNR",
    )
  })
}

test "project refuses a bad option, and takes those at the limits" with scenarios {
  bad = [
    "--basis reserve", "--average 0", "--average -1", "--average 1.5", "--tail 0", "--tail -1",
    "--tail 10.0001", "--tail 1.00001", "--tail long", "--coverage", "--measure cost",
  ]
  with_tool(() => {
    for option in bad {
      ran = run_command("project log.csv {option}")
      expect ran.exit_code == 2 and ran.stdout == ""
    }

    for option in ["--tail 0.0001", "--tail 10", "--average 1", "--average 1000"] {
      expect run_command("project log.csv {option}").exit_code == 0
    }
  })
}

// A's injury grows from 30,000 to 520,000.
const catastrophe: List<Str> = [
  "2021-03-02,A,injury,open,,,2021-03-01",
  "2021-03-02,A,injury,estimate,30000.00",
  "2021-05-02,B,collision,open,,,2021-05-01",
  "2021-05-02,B,glass,open",
  "2021-06-01,B,collision,payment,4000.00,P1",
  "2021-06-01,B,glass,payment,500.00,P2",
  "2021-06-02,B,collision,close",
  "2021-06-02,B,glass,close",
  "2022-02-01,B,collision,recovery,1000.00,R1",
  "2022-04-01,A,injury,payment,20000.00,P3",
  "2022-04-02,A,injury,estimate,180000.00",
  "2022-06-02,C,injury,open,,,2022-06-01",
  "2022-06-02,C,injury,estimate,10000.00",
  "2023-03-01,C,injury,estimate,15000.00",
  "2023-05-01,A,injury,payment,100000.00,P4",
  "2023-05-02,A,injury,estimate,400000.00",
  "2023-12-31,D,injury,open,,,2023-12-01",
  "2023-12-31,D,injury,estimate,8000.00",
]

// Two numbers of one accident pay 70,000 between them, and recover 30,000.
const large_recovery: List<Str> = [
  "2021-02-02,E,collision,open,,,2021-02-01",
  "2021-03-01,E,collision,payment,40000.00,P1",
  "2021-04-01,F,collision,open,,,,E",
  "2021-04-01,F,collision,payment,40000.00,P1",
  "2021-05-01,F,collision,payment,30000.00,P2",
  "2022-05-01,E,collision,recovery,5000.00,R1",
  "2023-12-31,E,collision,recovery,25000.00,R2",
]

fn expect_output_for(rows: [Str], arguments: Str, lines: Str) {
  with_tool(() => {
    write_file("log.csv", log_text(rows))
    expect_output(arguments, lines)
  })
}

test "a capped report has the totals and the movements of the capped figures" with scenarios {
  expected = """
    Cap per accident: 50,000.00
    Cost by accident year and age in months, as of 2023-12-31
    Year         12          24          36
    2021  34,500.00   53,500.00   53,500.00
    2022  10,000.00   15,000.00
    2023   8,000.00

    Where each year stands
    Year        Paid  Recovered    Reserve       Cost
    2021   54,500.00   1,000.00       0.00  53,500.00
    2022        0.00       0.00  15,000.00  15,000.00
    2023        0.00       0.00   8,000.00   8,000.00
    Total  54,500.00   1,000.00  23,000.00  76,500.00

    Counts
    Year  Accidents  Claim numbers  Open coverages  Real reopenings  Clerical  Duplicate rows
    2021          2              2               1                0         0               0
    2022          1              1               1                0         0               0
    2023          1              1               1                0         0               0

    Movements of 10% or more

    2021, age 12 to 24: cost went from 34,500.00 to 53,500.00
    Claim        Paid  Recovered  Reserve       Cost
    A       20,000.00       0.00     0.00  20,000.00
    B            0.00   1,000.00     0.00  -1,000.00
    Change  20,000.00   1,000.00     0.00  19,000.00

    2022, age 12 to 24: cost went from 10,000.00 to 15,000.00
    Claim   Paid  Recovered   Reserve      Cost
    C       0.00       0.00  5,000.00  5,000.00
    Change  0.00       0.00  5,000.00  5,000.00
    """
  expect_output_for(catastrophe, "report log.csv --cap 50000", expected)
}

test "a capped projection has the capped figures' factors, and names its cap after its coverages"
    with scenarios {
  expected = """
    Coverages: injury
    Cap per accident: 50,000.00
    Development of cost, as of 2023-12-31
    Year   12-24   24-36    Tail
    2021  1.6667  1.0000
    2022  1.5000
    Used  1.6250  1.0000  1.0000

    Year   Age   Net paid    Reserve       Cost  Factor   Ultimate      IBNR
    2021    36  50,000.00       0.00  50,000.00  1.0000  50,000.00      0.00
    2022    24       0.00  15,000.00  15,000.00  1.0000  15,000.00      0.00
    2023    12       0.00   8,000.00   8,000.00  1.6250  13,000.00  5,000.00
    Total       50,000.00  23,000.00  73,000.00          78,000.00  5,000.00
    """
  expect_output_for(catastrophe, "project log.csv --cap 50000 --coverage injury", expected)
}

test "linked claims have one cap, and can fall back under it" with scenarios {
  (options, cells) = each(
    ("--cap 50000", "50000.00,50000.00,40000.00"),
    ("--cap 5e4 --measure recovered", "0.00,0.00,10000.00"),
  )
  expect_output_for(large_recovery, "table log.csv {options} --csv", "Year,12,24,36\n2021,{cells}")
}

test "an ultimate that's projected from capped figures isn't capped again" with scenarios {
  expected = """
    Year,Age,Net paid,Reserve,Cost,Factor,Ultimate,IBNR
    2021,18,50000.00,0.00,50000.00,1.1000,55000.00,5000.00
    Total,,50000.00,0.00,50000.00,,55000.00,5000.00
    """
  command = "project log.csv --cap 50000 --basis paid --tail 1.1 --as-of 2022-06-30 --csv"
  expect_output_for(large_recovery, command, expected)
}

test "a capped reserve is capped cost minus capped net paid" with scenarios {
  rows: List<Str> = [
    "2021-02-02,G,injury,open,,,2021-02-01",
    "2021-02-02,G,injury,estimate,1000.51",
    "2022-03-01,G,injury,payment,1000.50,P1",
    "2022-04-02,H,injury,open,,,2022-04-01",
    "2022-04-02,H,injury,estimate,1000.50",
    "2023-03-01,G,injury,payment,-1000.50,P1",
    "2023-04-01,H,injury,recovery,3000.00,R1",
    "2023-12-31,H,injury,estimate,9000.00",
  ]
  expected = """
    Year,12,24,36
    2021,1000.50,0.00,1000.50
    2022,1000.50,4000.50,
    """
  expect_output_for(rows, "table log.csv --cap 1000.50 --measure reserve --csv", expected)
}

test "text names the cap even if there are no claims" with scenarios {
  expect_output_for(
    large_recovery,
    "{each("table", "report", "project")} log.csv --cap 50000 --as-of 2020-12-31",
    "Cap per accident: 50,000.00\nNo claims as of 2020-12-31.",
  )
}

test "a cap is written as an amount for --large is, and is above zero" with scenarios {
  command = each("table", "report", "project")
  with_tool(() => {
    for amount in ["0", "-0", "0.00", "-5", "10%", "0.001", "50,000", "1e30", "lots", ""] {
      ran = run_command("{command} log.csv --cap {amount}")
      expect ran.exit_code == 2 and ran.stdout == "" and ran.stderr.contains("--cap")
    }

    for amount in ["0.01", "1e-2", "+5", ".5", "5.", "1.500", "5E4", "92233720368547758.07"] {
      some(:amount(large)) = Threshold.read(amount) else panic("--large takes this amount")
      expect run_command("{command} log.csv --cap {amount}").stdout
        .starts_with("Cap per accident: {money.format(large)}\n")
    }
  })
}

test "show and reopenings take no cap" with scenarios {
  command = each("show log.csv A-100", "reopenings log.csv")
  with_tool(() => {
    ran = run_command("{command} --cap 50000")
    expect ran.exit_code == 2 and ran.stdout == "" and ran.stderr.contains("--cap")
  })
}

test "picked coverages have their share of the accident's cap, so the tables add up"
    with scenarios {
  rows: List<Str> = [
    "2021-03-01,A,collision,open,,,2021-03-01",
    "2021-04-01,A,collision,payment,40000,P1",
    "2021-04-02,A,collision,close",
    "2022-03-01,B,injury,open,,,,A",
    "2022-03-01,B,injury,estimate,60000",
    "2023-12-31,B,injury,payment,60000,P2",
  ]
  (options, cells) = each(
    ("", "40000.00,50000.00,50000.00"),
    ("--coverage collision --coverage injury", "40000.00,50000.00,50000.00"),
    ("--coverage collision", "40000.00,40000.00,20000.00"),
    ("--coverage injury", "0.00,10000.00,30000.00"),
    ("--coverage collision --measure reserve", "0.00,0.00,0.00"),
  )
  expect_output_for(
    rows,
    "table log.csv --cap 50000 --csv {options}",
    "Year,12,24,36\n2021,{cells}",
  )
}
