// The `project` command.
import server/scenarios { CommandResult, run_command, write_file }
import /src/helpers { log_text }
import ./tool { expect_output, with_tool }

test "project prints the factors and the projection" with scenarios {
  expected = """
    Development of cost, as of 2023-12-31
    Year   12-24   24-36    Tail
    2021  1.3333  1.1000
    2022  1.5000
    Used  1.4286  1.1000  1.0000

    Year   Age   Net paid   Reserve       Cost  Factor   Ultimate      IBNR
    2021    36   4,400.00      0.00   4,400.00  1.0000   4,400.00      0.00
    2022    24   4,200.00  1,800.00   6,000.00  1.1000   6,600.00    600.00
    2023    12   2,000.00  3,000.00   5,000.00  1.5714   7,857.14  2,857.14
    Total       10,600.00  4,800.00  15,400.00          18,857.14  3,457.14
    """
  with_tool(() => expect_output("project coverages.csv", expected))
}

test "project --csv prints the projection without the factors" with scenarios {
  expected = """
    Year,Age,Net paid,Reserve,Cost,Factor,Ultimate,IBNR
    2021,36,4400.00,0.00,4400.00,1.0500,4620.00,220.00
    2022,24,4200.00,1800.00,6000.00,2.2000,9240.00,3240.00
    2023,12,2000.00,3000.00,5000.00,3.0800,6160.00,1160.00
    Total,,10600.00,4800.00,15400.00,,20020.00,4620.00
    """
  with_tool(
    () => expect_output(
      "project coverages.csv --basis paid --average 1 --tail 1.05 --csv",
      expected,
    )
  )
}

test "project compares a part of a year with the same part of the other years" with scenarios {
  log = log_text([
    "2022-02-28,A,collision,open,,,2022-02-28",
    "2022-02-28,A,collision,estimate,1000.00",
    "2022-03-01,A,collision,estimate,1200.00",
    "2022-04-01,B,injury,open,,,2022-02-28",
    "2022-04-01,B,injury,estimate,300.00",
    "2022-03-01,C,collision,open,,,2022-03-01",
    "2022-03-01,C,collision,estimate,4500.00",
    "2023-03-01,C,collision,payment,5000.00,P1",
    "2024-02-29,C,collision,payment,100.00,P2",
    "2023-01-15,D,collision,open,,,2023-01-10",
    "2023-01-15,D,collision,estimate,2000.00",
    "2023-12-31,D,collision,payment,2500.00,P3",
    "2023-08-01,E,collision,open,,,2023-07-30",
    "2023-08-01,E,collision,estimate,7000.00",
    "2024-02-02,F,collision,open,,,2024-02-01",
    "2024-02-02,F,collision,estimate,900.00",
    "2024-03-01,F,collision,payment,950.00,P4",
  ])
  expected = """
    Development of cost, as of 2024-02-29
    Year    2-14   14-26    Tail
    2022  1.5000  1.1000
    2023  1.2500
    Used  1.3333  1.1000  1.0000

    Year   Age  Net paid   Reserve       Cost  Factor   Ultimate      IBNR
    2022    26  5,100.00  1,500.00   6,600.00  1.0000   6,600.00      0.00
    2023    14  2,500.00  7,000.00   9,500.00  1.1000  10,450.00    950.00
    2024     2      0.00    900.00     900.00  1.4667   1,320.00    420.00
    Total       7,600.00  9,400.00  17,000.00          18,370.00  1,370.00
    """
  with_tool(() => {
    write_file("leap.csv", log)
    expect_output("project leap.csv --as-of 2024-02-29", expected)
  })
}

test "a projection may have missing years, negative values and half cents" with scenarios {
  log = log_text([
    "2019-03-01,A,glass,open,,,2019-03-01",
    "2019-03-01,A,glass,payment,3000000.00,P1",
    "2020-03-01,A,glass,payment,1000000.00,P2",
    "2021-03-01,B,glass,open,,,2021-03-01",
    "2023-03-01,B,glass,recovery,0.03,R1",
    "2021-04-01,A,glass,payment,0.03,P3",
    "2023-03-01,C,glass,open,,,2023-03-01",
    "2023-03-01,C,glass,estimate,9000000.01",
  ])
  expected = """
    Development of cost, as of 2023-12-31
    Year   12-24   24-36   36-48   48-60    Tail
    2019  1.3333  1.0000  1.0000  1.0000
    2021       -       -
    Used  1.3333  1.0000  1.0000  1.0000  1.5000

    Year   Age      Net paid       Reserve           Cost  Factor       Ultimate           IBNR
    2019    60  4,000,000.03          0.00   4,000,000.03  1.5000   6,000,000.05   2,000,000.02
    2021    36         -0.03          0.00          -0.03  1.5000          -0.05          -0.02
    2023    12          0.00  9,000,000.01   9,000,000.01  2.0000  18,000,000.02   9,000,000.01
    Total       4,000,000.00  9,000,000.01  13,000,000.01          24,000,000.02  11,000,000.01
    """
  with_tool(() => {
    write_file("gaps.csv", log)
    expect_output("project gaps.csv --tail 1.5 --as-of 2023-12-31", expected)
  })
}

test "a projection that's too large gives no figures" with scenarios {
  log = log_text([
    "2022-03-01,A,injury,open,,,2022-03-01",
    "2022-03-01,A,injury,estimate,0.01",
    "2023-03-01,A,injury,estimate,100000000000.00",
    "2023-03-01,B,injury,open,,,2023-03-01",
    "2023-03-01,B,injury,estimate,100000000000.00",
  ])
  with_tool(() => {
    expect run_command("project - --as-of 2023-12-31", input: log) == CommandResult {
      exit_code: 1,
      stderr: "claims: the projection is too large: its ultimates add up to more than 10^15\n",
    }
  })
}

test "with no claims, there's nothing to project" with scenarios {
  with_tool(() => {
    expect_output("project log.csv --as-of 2020-06-30", "No claims as of 2020-06-30.")
    expect_output(
      "project log.csv --as-of 2020-06-30 --csv",
      "Year,Age,Net paid,Reserve,Cost,Factor,Ultimate,IBNR",
    )
  })
}

test "project refuses a bad option, and takes those at the limits" with scenarios {
  bad = [
    "--basis reserve", "--average 0", "--average -1", "--average 1.5", "--tail 0", "--tail -1",
    "--tail 10.0001", "--tail 1.00001", "--tail long", "--coverage", "--measure cost",
  ]
  with_tool(() => {
    for option in bad {
      ran = run_command("project log.csv {option}")
      expect ran.exit_code == 2 and ran.stdout == ""
    }

    for option in ["--tail 0.0001", "--tail 10", "--average 1", "--average 1000"] {
      expect run_command("project log.csv {option}").exit_code == 0
    }
  })
}
