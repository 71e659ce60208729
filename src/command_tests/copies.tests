// Copies and reversals of payments, and duplicates' estimates, as the commands show them.
import server/scenarios { CommandResult, run_command }
import /src/helpers { log_text }
import ./tool { csv_of, with_tool }

test "a reversal takes back one booking of a payment or a recovery" with scenarios {
  rows: List<Str> = [
    "2021-03-01,A,collision,open,,,2021-03-01",
    "2021-03-01,A,collision,estimate,250.00",
    "2021-03-02,A,collision,payment,100.00,P1",
    "2021-03-02,A,collision,payment,100.00,P1",
    "2021-03-03,A,collision,payment,-100.00,P1",
    "2021-04-01,A,collision,close",
    "2022-05-02,A,collision,recovery,30.00,R1",
    "2022-05-03,A,collision,recovery,30.00,R1",
    "2022-05-04,A,collision,recovery,-30.00,R1",
    "2023-02-01,A,collision,payment,-100.00,P1",
  ]
  with_tool(() => {
    expect csv_of("cost", rows).stdout == "Year,12,24,36\n2021,100.00,70.00,-30.00\n"
  })
}

test "a reversal spares other numbers' bookings, unless its own never booked one" with scenarios {
  rows: List<Str> = [
    "2021-03-01,A,collision,open,,,2021-03-01",
    "2021-03-02,B,collision,open,,,,A",
    "2021-03-05,A,collision,payment,100.00,P1",
    "2021-03-05,A,collision,payment,100.00,P1",
    "2021-03-06,B,collision,payment,100.00,P1",
    "2021-03-07,A,collision,payment,40.00,P2",
    "2021-03-07,A,collision,payment,40.00,P2",
    "2022-01-10,A,collision,payment,-100.00,P1",
    "2022-01-11,B,collision,payment,-100.00,P1",
    "2022-01-12,B,collision,payment,-100.00,P1",
    "2023-01-10,B,collision,payment,-40.00,P2",
  ]
  with_tool(() => {
    expect csv_of("paid", rows).stdout == "Year,12,24,36\n2021,140.00,140.00,100.00\n"
  })
}

test "a log that lists a reversal before its booking is refused" with scenarios {
  payments: List<Str> = [
    "2023-03-02,A,collision,open,,,2023-03-01",
    "2023-04-01,A,collision,payment,-900,CHK-1",
    "2023-04-01,A,collision,payment,900,CHK-1",
    "2023-04-01,A,collision,payment,900,CHK-1",
  ]
  recoveries: List<Str> = [
    "2023-03-02,A,collision,open,,,2023-03-01",
    "2023-03-03,B,collision,open,,,,A",
    "2023-04-01,B,collision,recovery,-300,R1",
    "2023-04-01,B,collision,recovery,300,R1",
    "2023-04-09,A,collision,recovery,300,R1",
  ]
  with_tool(() => {
    expect csv_of("paid", payments) == CommandResult {
      exit_code: 1,
      stderr: "claims: line 5: payment CHK-1 is reversed on line 3 before it's booked\n",
    }

    expect csv_of("recovered", recoveries) == CommandResult {
      exit_code: 1,
      stderr: "claims: line 6: recovery R1 is reversed on line 4 before it's booked\n",
    }

    expect run_command("table - --as-of 2023-04-08", input: log_text(recoveries)).exit_code == 0
  })
}

test "installments under one reference count once, with a warning for each repeat" with scenarios {
  log = log_text([
    "2021-03-01,A,injury,open,,,2021-03-01",
    "2021-03-02,A,injury,payment,500.00,EFT",
    "2021-04-02,A,injury,payment,500.00,EFT",
    "2021-05-02,A,injury,payment,500.00,EFT",
  ])
  warnings = [4, 5]
    .map(
      line => "claims: warning: line {line}: A has already booked payment EFT, so it counts once\n"
    )
    .join("")
  command = each("report -", "table -", "reopenings -", "show - A")
  with_tool(() => {
    expect run_command("table - --csv --measure paid --as-of 2021-12-31", input: log)
      == CommandResult { stdout: "Year,12\n2021,500.00\n", stderr: warnings }
    expect run_command(command, input: log).stderr == warnings
  })
}

test "no repeat is warned of for a first copy, a booking after a void, or a row after --as-of"
    with scenarios {
  rows: List<Str> = [
    "2021-03-01,A,glass,open,,,2021-03-01",
    "2021-03-02,A,glass,recovery,5,R1",
    "2021-03-03,A,glass,recovery,-5,R1",
    "2021-03-04,A,glass,recovery,5,R1",
    "2021-03-05,B,glass,recovery,5,R1,,A",
    "2021-03-06,B,glass,recovery,5,R1",
    "2024-01-01,A,glass,recovery,5,R1",
  ]
  with_tool(() => {
    expect csv_of("recovered", rows).stderr
      == "claims: warning: line 7: B has already booked recovery R1, so it counts once\n"
  })
}

test "a check that may be reissued gets a warning, until its copy is reversed too" with scenarios {
  rows: List<Str> = [
    "2023-03-02,A,collision,open,,,2023-03-01",
    "2023-03-03,B,collision,open,,,,A",
    "2023-04-01,A,collision,payment,900,P1",
    "2023-04-01,B,collision,payment,900,P1",
    "2023-04-05,B,collision,close",
    "2023-06-01,A,collision,payment,-900,P1",
    "2023-06-01,A,collision,payment,900,P9",
  ]
  later: List<Str> = [
    "2023-06-02,B,collision,payment,-900,P1",
    "2023-07-01,A,collision,payment,-100,RF-1",
    "2023-07-01,A,collision,payment,100,RF-1",
    "2023-08-01,A,collision,payment,-40,RF-2",
  ]
  with_tool(() => {
    expect csv_of("paid", rows) == CommandResult {
      stdout: "Year,12\n2023,1800.00\n",
      stderr: "claims: warning: line 7: A reversed payment P1 and may have reissued it, "
        + "but another number's copy still counts\n",
    }

    expect csv_of("paid", rows + later) == CommandResult { stdout: "Year,12\n2023,860.00\n" }
  })
}

test "a duplicate's zero leaves the real reserve in the table" with scenarios {
  rows: List<Str> = [
    "2021-03-01,A,injury,open,,,2021-03-01",
    "2021-03-02,A,injury,estimate,50000.00",
    "2021-12-20,B,injury,open,,,,A",
    "2021-12-20,B,injury,estimate,20000.00",
    "2021-12-30,B,injury,estimate,0.00",
    "2022-01-06,B,injury,close",
    "2022-06-01,A,injury,payment,12000.00,P1",
    "2023-06-01,A,injury,estimate,0.00",
    "2022-03-01,C,injury,open,,,2022-03-01",
    "2022-03-01,C,injury,estimate,9000.00",
    "2022-03-05,D,injury,open,,,,C",
    "2022-03-05,D,injury,estimate,4000.00",
    "2022-04-01,D,injury,payment,4000.00,P2",
    "2023-02-01,D,injury,estimate,0.00",
  ]
  with_tool(() => {
    expect csv_of("reserve", rows) == CommandResult {
      stdout: "Year,12,24,36\n2021,50000.00,38000.00,0.00\n2022,0.00,5000.00,\n",
    }
  })
}
