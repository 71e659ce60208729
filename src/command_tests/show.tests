// The `show` command.
import server/scenarios { CommandResult, run_command }
import /src/helpers { log_text }
import ./tool { expect_output, expect_output_for, with_tool }

test "show finds an accident by any of its numbers" with scenarios {
  expected = """
    A-100+A-107: accident on 2021-03-01

    Coverage collision, closed
    Opened      Closed          Paid  Recovered  Why
    2021-03-02  2021-05-20  7,450.25       0.00  first report
    2022-02-07  2022-02-08      0.00   3,100.00  clerical: recovery only

    Line  Date        Claim  Transaction                                  Paid  Recovered   Reserve      Cost
       2  2021-03-02  A-100  open                                         0.00       0.00      0.00      0.00
       3  2021-03-02  A-100  estimate 8,000.00                            0.00       0.00  8,000.00  8,000.00
       4  2021-03-09  A-107  open                                         0.00       0.00  8,000.00  8,000.00
       5  2021-03-09  A-107  estimate 8,000.00                            0.00       0.00  8,000.00  8,000.00
       6  2021-04-15  A-100  payment CHK-1 7,450.25                   7,450.25       0.00    549.75  8,000.00
       7  2021-04-16  A-107  payment CHK-1 7,450.25 (copy of line 6)  7,450.25       0.00    549.75  8,000.00
       9  2021-05-03  A-107  close                                    7,450.25       0.00    549.75  8,000.00
      10  2021-05-20  A-100  close                                    7,450.25       0.00      0.00  7,450.25
      18  2022-02-07  A-100  reopen                                   7,450.25       0.00      0.00  7,450.25
      19  2022-02-07  A-100  recovery SUB-1 3,100.00                  7,450.25   3,100.00      0.00  4,350.25
      20  2022-02-08  A-100  close                                    7,450.25   3,100.00      0.00  4,350.25
    """
  with_tool(() => expect_output("show log.csv a-107", expected))
}

test "show refuses a claim that isn't in the book yet" with scenarios {
  with_tool(() => {
    expect run_command("show log.csv C-310 --as-of 2022-01-01") == CommandResult {
      exit_code: 1,
      stderr: "claims: C-310 has no transactions as of 2022-01-01\n",
    }
  })
}

test "show marks copies, reversals that don't count, and undone closings" with scenarios {
  rows: List<Str> = [
    "2021-03-02,A,glass,open,,,2021-03-01",
    "2021-03-02,A,glass,estimate,500",
    "2021-03-03,B,glass,open,,,,A",
    "2021-04-01,A,glass,payment,200,P1",
    "2021-04-02,B,glass,payment,200,P1",
    "2021-04-03,B,glass,payment,-200,P1",
    "2021-04-03,B,glass,close",
    "2021-05-01,A,glass,close",
    "2021-05-01,A,glass,reopen",
    "2021-05-02,A,glass,payment,-200,P1",
    "2021-05-03,A,glass,payment,150,P2",
    "2021-06-01,A,glass,close",
    "2022-02-01,A,glass,reopen",
    "2022-02-01,A,glass,recovery,40,R1",
  ]
  expected = """
    A+B: accident on 2021-03-01

    Coverage glass, open
    Opened      Closed        Paid  Recovered  Why
    2021-03-02  2021-06-01  150.00       0.00  first report; closing undone on 2021-05-01
    2022-02-01  -             0.00      40.00  clerical: recovery only

    Line  Date        Claim  Transaction                           Paid  Recovered  Reserve    Cost
       2  2021-03-02  A      open                                  0.00       0.00     0.00    0.00
       3  2021-03-02  A      estimate 500.00                       0.00       0.00   500.00  500.00
       4  2021-03-03  B      open                                  0.00       0.00   500.00  500.00
       5  2021-04-01  A      payment P1 200.00                   200.00       0.00   300.00  500.00
       6  2021-04-02  B      payment P1 200.00 (copy of line 5)  200.00       0.00   300.00  500.00
       7  2021-04-03  B      payment P1 -200.00 (not counted)    200.00       0.00   300.00  500.00
       8  2021-04-03  B      close                               200.00       0.00   300.00  500.00
       9  2021-05-01  A      close                               200.00       0.00     0.00  200.00
      10  2021-05-01  A      reopen                              200.00       0.00   300.00  500.00
      11  2021-05-02  A      payment P1 -200.00                    0.00       0.00   500.00  500.00
      12  2021-05-03  A      payment P2 150.00                   150.00       0.00   350.00  500.00
      13  2021-06-01  A      close                               150.00       0.00     0.00  150.00
      14  2022-02-01  A      reopen                              150.00       0.00     0.00  150.00
      15  2022-02-01  A      recovery R1 40.00                   150.00      40.00     0.00  110.00
    """
  expect_output_for(rows, "show log.csv b", expected)
}

test "show refuses a claim that isn't in the log" with scenarios {
  log = log_text(["2021-03-02,A,glass,open,,,2021-03-01"])
  with_tool(() => {
    expect run_command("show - Z9", input: log)
      == CommandResult { exit_code: 1, stderr: "claims: Z9 has no transactions as of 2021-03-02\n" }
  })
}
