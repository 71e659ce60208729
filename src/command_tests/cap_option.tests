// The `--cap` option.
import server/scenarios { run_command }
import /src/money
import /src/movements { Threshold }
import ./tool { expect_output_for, with_tool }

// A's injury grows from 30,000 to 520,000.
const catastrophe: List<Str> = [
  "2021-03-02,A,injury,open,,,2021-03-01",
  "2021-03-02,A,injury,estimate,30000.00",
  "2021-05-02,B,collision,open,,,2021-05-01",
  "2021-05-02,B,glass,open",
  "2021-06-01,B,collision,payment,4000.00,P1",
  "2021-06-01,B,glass,payment,500.00,P2",
  "2021-06-02,B,collision,close",
  "2021-06-02,B,glass,close",
  "2022-02-01,B,collision,recovery,1000.00,R1",
  "2022-04-01,A,injury,payment,20000.00,P3",
  "2022-04-02,A,injury,estimate,180000.00",
  "2022-06-02,C,injury,open,,,2022-06-01",
  "2022-06-02,C,injury,estimate,10000.00",
  "2023-03-01,C,injury,estimate,15000.00",
  "2023-05-01,A,injury,payment,100000.00,P4",
  "2023-05-02,A,injury,estimate,400000.00",
  "2023-12-31,D,injury,open,,,2023-12-01",
  "2023-12-31,D,injury,estimate,8000.00",
]

// Two numbers of one accident pay 70,000 between them, and recover 30,000.
const large_recovery: List<Str> = [
  "2021-02-02,E,collision,open,,,2021-02-01",
  "2021-03-01,E,collision,payment,40000.00,P1",
  "2021-04-01,F,collision,open,,,,E",
  "2021-04-01,F,collision,payment,40000.00,P1",
  "2021-05-01,F,collision,payment,30000.00,P2",
  "2022-05-01,E,collision,recovery,5000.00,R1",
  "2023-12-31,E,collision,recovery,25000.00,R2",
]

test "a capped report has the totals and the movements of the capped figures" with scenarios {
  expected = """
    Cap per accident: 50,000.00
    Cost by accident year and age in months, as of 2023-12-31
    Year         12          24          36
    2021  34,500.00   53,500.00   53,500.00
    2022  10,000.00   15,000.00
    2023   8,000.00

    Where each year stands
    Year        Paid  Recovered    Reserve       Cost
    2021   54,500.00   1,000.00       0.00  53,500.00
    2022        0.00       0.00  15,000.00  15,000.00
    2023        0.00       0.00   8,000.00   8,000.00
    Total  54,500.00   1,000.00  23,000.00  76,500.00

    Counts
    Year  Accidents  Claim numbers  Open coverages  Real reopenings  Clerical  Duplicate rows
    2021          2              2               1                0         0               0
    2022          1              1               1                0         0               0
    2023          1              1               1                0         0               0

    Movements of 10% or more

    2021, age 12 to 24: cost went from 34,500.00 to 53,500.00
    Claim        Paid  Recovered  Reserve       Cost
    A       20,000.00       0.00     0.00  20,000.00
    B            0.00   1,000.00     0.00  -1,000.00
    Change  20,000.00   1,000.00     0.00  19,000.00

    2022, age 12 to 24: cost went from 10,000.00 to 15,000.00
    Claim   Paid  Recovered   Reserve      Cost
    C       0.00       0.00  5,000.00  5,000.00
    Change  0.00       0.00  5,000.00  5,000.00
    """
  expect_output_for(catastrophe, "report log.csv --cap 50000", expected)
}

test "a capped projection has the capped figures' factors, and names its cap after its coverages"
    with scenarios {
  expected = """
    Coverages: injury
    Cap per accident: 50,000.00
    Development of cost, as of 2023-12-31
    Year   12-24   24-36    Tail
    2021  1.6667  1.0000
    2022  1.5000
    Used  1.6250  1.0000  1.0000

    Year   Age   Net paid    Reserve       Cost  Factor   Ultimate      IBNR
    2021    36  50,000.00       0.00  50,000.00  1.0000  50,000.00      0.00
    2022    24       0.00  15,000.00  15,000.00  1.0000  15,000.00      0.00
    2023    12       0.00   8,000.00   8,000.00  1.6250  13,000.00  5,000.00
    Total       50,000.00  23,000.00  73,000.00          78,000.00  5,000.00
    """
  expect_output_for(catastrophe, "project log.csv --cap 50000 --coverage injury", expected)
}

test "linked claims have one cap, and can fall back under it" with scenarios {
  (options, cells) = each(
    ("--cap 50000", "50000.00,50000.00,40000.00"),
    ("--cap 5e4 --measure recovered", "0.00,0.00,10000.00"),
  )
  expect_output_for(large_recovery, "table log.csv {options} --csv", "Year,12,24,36\n2021,{cells}")
}

test "an ultimate that's projected from capped figures isn't capped again" with scenarios {
  expected = """
    Year,Age,Net paid,Reserve,Cost,Factor,Ultimate,IBNR
    2021,18,50000.00,0.00,50000.00,1.1000,55000.00,5000.00
    Total,,50000.00,0.00,50000.00,,55000.00,5000.00
    """
  command = "project log.csv --cap 50000 --basis paid --tail 1.1 --as-of 2022-06-30 --csv"
  expect_output_for(large_recovery, command, expected)
}

test "a capped reserve is capped cost minus capped net paid" with scenarios {
  rows: List<Str> = [
    "2021-02-02,G,injury,open,,,2021-02-01",
    "2021-02-02,G,injury,estimate,1000.51",
    "2022-03-01,G,injury,payment,1000.50,P1",
    "2022-04-02,H,injury,open,,,2022-04-01",
    "2022-04-02,H,injury,estimate,1000.50",
    "2023-03-01,G,injury,payment,-1000.50,P1",
    "2023-04-01,H,injury,recovery,3000.00,R1",
    "2023-12-31,H,injury,estimate,9000.00",
  ]
  expected = """
    Year,12,24,36
    2021,1000.50,0.00,1000.50
    2022,1000.50,4000.50,
    """
  expect_output_for(rows, "table log.csv --cap 1000.50 --measure reserve --csv", expected)
}

test "picked coverages have their share of the accident's cap, so the tables add up"
    with scenarios {
  rows: List<Str> = [
    "2021-03-01,A,collision,open,,,2021-03-01",
    "2021-04-01,A,collision,payment,40000,P1",
    "2021-04-02,A,collision,close",
    "2022-03-01,B,injury,open,,,,A",
    "2022-03-01,B,injury,estimate,60000",
    "2023-12-31,B,injury,payment,60000,P2",
  ]
  (options, cells) = each(
    ("", "40000.00,50000.00,50000.00"),
    ("--coverage collision --coverage injury", "40000.00,50000.00,50000.00"),
    ("--coverage collision", "40000.00,40000.00,20000.00"),
    ("--coverage injury", "0.00,10000.00,30000.00"),
    ("--coverage collision --measure reserve", "0.00,0.00,0.00"),
  )
  expect_output_for(
    rows,
    "table log.csv --cap 50000 --csv {options}",
    "Year,12,24,36\n2021,{cells}",
  )
}

test "text names the cap even if there are no claims" with scenarios {
  expect_output_for(
    large_recovery,
    "{each("table", "report", "project")} log.csv --cap 50000 --as-of 2020-12-31",
    "Cap per accident: 50,000.00\nNo claims as of 2020-12-31.",
  )
}

test "a cap is written as an amount for --large is, and is above zero" with scenarios {
  command = each("table", "report", "project")
  with_tool(() => {
    for amount in ["0", "-0", "0.00", "-5", "10%", "0.001", "50,000", "1e30", "lots", ""] {
      ran = run_command("{command} log.csv --cap {amount}")
      expect ran.exit_code == 2 and ran.stdout == "" and ran.stderr.contains("--cap")
    }

    for amount in ["0.01", "1e-2", "+5", ".5", "5.", "1.500", "5E4", "92233720368547758.07"] {
      some(:amount(large)) = Threshold.read(amount) else panic("--large takes this amount")
      expect run_command("{command} log.csv --cap {amount}").stdout
        .starts_with("Cap per accident: {money.format(large)}\n")
    }
  })
}

test "show and reopenings take no cap" with scenarios {
  command = each("show log.csv A-100", "reopenings log.csv")
  with_tool(() => {
    ran = run_command("{command} --cap 50000")
    expect ran.exit_code == 2 and ran.stdout == "" and ran.stderr.contains("--cap")
  })
}

test "a closed coverage's share of the cap falls when another pays, and not before" with scenarios {
  rows: List<Str> = [
    "2021-03-02,A,collision,open,,,2021-03-01",
    "2021-04-01,A,collision,payment,30000,P1",
    "2021-04-02,A,collision,close",
    "2022-03-01,B,injury,open,,,,A",
    "2022-03-01,B,injury,estimate,90000",
    "2023-12-31,B,injury,payment,90000,P2",
  ]
  expected = """
    Year,12,24,36
    2021,30000.00,30000.00,12500.00
    """
  expect_output_for(rows, "table log.csv --cap 50000 --coverage collision --csv", expected)
}
