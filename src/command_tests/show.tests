// The `show` command.
import server/scenarios { CommandResult, run_command }
import ./tool { expect_output, with_tool }

test "show finds an accident by any of its numbers" with scenarios {
  expected = """
    A-100+A-107: accident on 2021-03-01

    Coverage collision, closed
    Opened      Closed          Paid  Recovered  Why
    2021-03-02  2021-05-20  7,450.25       0.00  first report
    2022-02-07  2022-02-08      0.00   3,100.00  clerical: recovery only

    Line  Date        Claim  Transaction                                  Paid  Recovered   Reserve      Cost
       2  2021-03-02  A-100  open                                         0.00       0.00      0.00      0.00
       3  2021-03-02  A-100  estimate 8,000.00                            0.00       0.00  8,000.00  8,000.00
       4  2021-03-09  A-107  open                                         0.00       0.00  8,000.00  8,000.00
       5  2021-03-09  A-107  estimate 8,000.00                            0.00       0.00  8,000.00  8,000.00
       6  2021-04-15  A-100  payment CHK-1 7,450.25                   7,450.25       0.00    549.75  8,000.00
       7  2021-04-16  A-107  payment CHK-1 7,450.25 (copy of line 6)  7,450.25       0.00    549.75  8,000.00
       9  2021-05-03  A-107  close                                    7,450.25       0.00    549.75  8,000.00
      10  2021-05-20  A-100  close                                    7,450.25       0.00      0.00  7,450.25
      18  2022-02-07  A-100  reopen                                   7,450.25       0.00      0.00  7,450.25
      19  2022-02-07  A-100  recovery SUB-1 3,100.00                  7,450.25   3,100.00      0.00  4,350.25
      20  2022-02-08  A-100  close                                    7,450.25   3,100.00      0.00  4,350.25
    """
  with_tool(() => expect_output("show log.csv a-107", expected))
}

test "show refuses a claim that isn't in the book yet" with scenarios {
  with_tool(() => {
    expect run_command("show log.csv C-310 --as-of 2022-01-01") == CommandResult {
      exit_code: 1,
      stderr: "claims: C-310 has no transactions as of 2022-01-01\n",
    }
  })
}
