// The `table` command.
import server/scenarios { CommandResult, run_command }
import /src/helpers { log_text }
import ./tool { example, expect_output, with_tool }

test "table shows cost by accident year and age" with scenarios {
  with_tool(
    () => expect_output(
      "table log.csv",
      """
        Cost by accident year and age in months, as of 2023-12-31
        Year         12          24          36
        2021  19,450.25   16,770.25   56,770.25
        2022  25,230.50   24,730.50
        2023   6,500.00
        """,
    )
  )
}

test "table marks a part of a year with a star" with scenarios {
  with_tool(
    () => expect_output(
      "table log.csv --as-of 2022-06-30 --measure reserve",
      """
        Reserves by accident year and age in months, as of 2022-06-30
        Year         12     24
        2021       0.00   0.00*
        2022  25,000.00*
        * Valued at 2022-06-30, before the year reached this age.
        """,
    )
  )
}

test "table reads standard input and writes CSV" with scenarios {
  with_tool(() => {
    expect run_command("table - --csv --measure paid", input: example).stdout
      == "Year,12,24,36\n2021,19450.25,19870.25,28870.25\n2022,5230.50,24730.50,\n2023,2000.00,,\n"
    expect run_command("table - --csv --measure recovered", input: example).stdout
      == "Year,12,24,36\n2021,0.00,3100.00,3100.00\n2022,0.00,0.00,\n2023,0.00,,\n"
  })
}

test "a CSV table has no star for a part of a year, so it comes with a warning" with scenarios {
  with_tool(() => {
    expect run_command("table log.csv --csv --as-of 2022-01-10") == CommandResult {
      stdout: "Year,12,24\n2021,19450.25,19450.25\n",
      stderr: "claims: warning: each row's last cell is valued at 2022-01-10, before the year reached that age\n",
    }
  })
}

test "every table says when it's valued early, and only then" with scenarios {
  command = each("report", "table", "table --csv")
  date = each("2022-01-31", "2022-12-30", "2022-12-31", "2023-01-01")
  log = log_text(["2021-01-01,A,glass,open,,,2021-01-01", "{date},A,glass,close"])
  with_tool(() => {
    ran = run_command("{command} -", input: log)
    expect (ran.stdout + ran.stderr).contains("at {date}, before") == (date != "2022-12-31")
  })
}

test "without --as-of, table ends on the log's last date" with scenarios {
  rows: List<Str> = [
    "2021-03-02,A,glass,open,,,2021-03-01",
    "2021-03-02,A,glass,estimate,500",
    "2022-03-01,A,glass,payment,650,P1",
    "2022-06-30,C,injury,open,,,2022-06-01",
    "2022-06-30,C,injury,estimate,900",
  ]
  expected = """
    Cost by accident year and age in months, as of 2022-06-30
    Year      12       24
    2021  500.00   650.00*
    2022  900.00*
    * Valued at 2022-06-30, before the year reached this age.
    """
  with_tool(() => {
    expect run_command("table -", input: log_text(rows)) == CommandResult { stdout: "{expected}\n" }
  })
}
