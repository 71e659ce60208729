// The `report` command.
import server/scenarios { run_command }
import ./tool { expect_output, expect_output_for, with_tool }

test "report names the claims behind each large movement" with scenarios {
  expected = """
    Cost by accident year and age in months, as of 2023-12-31
    Year         12          24          36
    2021  19,450.25   16,770.25   56,770.25
    2022  25,230.50   24,730.50
    2023   6,500.00

    Where each year stands
    Year        Paid  Recovered    Reserve       Cost
    2021   28,870.25   3,100.00  31,000.00  56,770.25
    2022   24,730.50       0.00       0.00  24,730.50
    2023    2,000.00       0.00   4,500.00   6,500.00
    Total  55,600.75   3,100.00  35,500.00  88,000.75

    Counts
    Year  Accidents  Claim numbers  Open coverages  Real reopenings  Clerical  Duplicate rows
    2021          3              4               1                1         1               1
    2022          1              1               0                0         1               0
    2023          1              1               1                0         0               0

    Movements of 10% or more

    2021, age 12 to 24: cost went from 19,450.25 to 16,770.25
    Claim          Paid  Recovered  Reserve       Cost
    A-100+A-107    0.00   3,100.00     0.00  -3,100.00
    A-160        420.00       0.00     0.00     420.00  glass reported, glass closed
    Change       420.00   3,100.00     0.00  -2,680.00

    2021, age 24 to 36: cost went from 16,770.25 to 56,770.25
    Claim       Paid  Recovered    Reserve       Cost
    A-131   9,000.00       0.00  31,000.00  40,000.00  injury reopened
    Change  9,000.00       0.00  31,000.00  40,000.00
    """
  with_tool(() => expect_output("report log.csv", expected))
}

test "report adds up the claims that a movement doesn't name" with scenarios {
  ending = """
    A-100+A-107    0.00   3,100.00     0.00  -3,100.00
    1 other      420.00       0.00     0.00     420.00
    Change       420.00   3,100.00     0.00  -2,680.00
    """
  with_tool(() => {
    expect run_command("report log.csv --top 1 --large 2000 --as-of 2022-06-30").stdout
      .ends_with("{ending}\n")
    expect run_command("report log.csv --large 300%").stdout
      .ends_with("\nNo movements of 300% or more.\n")
  })
}

test "report names a large rise and a large fall, whatever --top is" with scenarios {
  rows: List<Str> = [
    "2021-03-02,A,glass,open,,,2021-03-01",
    "2021-03-02,A,glass,estimate,100",
    "2021-03-02,B,glass,open,,,2021-03-01",
    "2021-03-02,B,glass,estimate,300",
    "2021-03-02,C,glass,open,,,2021-03-01",
    "2021-03-02,D,glass,open,,,2021-03-01",
    "2022-02-01,A,glass,estimate,500",
    "2022-02-01,B,glass,close",
    "2022-02-01,C,glass,payment,20,P1",
    "2022-12-31,D,glass,recovery,5,R1",
  ]
  expected = """
    Cost by accident year and age in months, as of 2022-12-31
    Year      12       24
    2021  400.00   515.00

    Where each year stands
    Year    Paid  Recovered  Reserve    Cost
    2021   20.00       5.00   500.00  515.00
    Total  20.00       5.00   500.00  515.00

    Counts
    Year  Accidents  Claim numbers  Open coverages  Real reopenings  Clerical  Duplicate rows
    2021          4              4               3                0         0               0

    Movements of 300.00 or more

    2021, age 12 to 24: cost went from 400.00 to 515.00
    Claim      Paid  Recovered  Reserve     Cost
    A          0.00       0.00   400.00   400.00
    B          0.00       0.00  -300.00  -300.00  glass closed
    2 others  20.00       5.00     0.00    15.00
    Change    20.00       5.00   100.00   115.00
    """
  expect_output_for(rows, "report log.csv --large 300 --top 1", expected)
}

const readme: Str = embed "../../README.md"
const first_log: Str = embed "../../examples/first.csv"

test "README.md's first report runs as shown" with scenarios {
  shown = readme.replace("\n    ", "\n")
  expect shown.contains("\n\n{first_log}\n")
  with_tool(() => {
    expect shown.contains("It prints:\n\n{run_command("report -", input: first_log).stdout}\n")
  })
}
