// What every command does with the log and `--as-of`. The rest is tested in command_tests/.
import unicode
import server/scenarios { CommandResult, run_command, write_file }
import ./helpers { header, log_text }
import ./command_tests/tool { csv_of, example, expect_output, with_tool }

test "a log may be empty" with scenarios {
  with_tool(() => {
    expect run_command("table - --as-of 2020-01-01", input: header)
      == CommandResult { stdout: "No claims as of 2020-01-01.\n" }
  })
}

test "bad input prints no figures" with scenarios {
  with_tool(() => {
    expect run_command("table -", input: log_text(["2021-01-01,A", "2021-01-01"]))
      == CommandResult {
        exit_code: 1,
        stderr: "claims: line 2: type is missing\nclaims: line 3: claim is missing\n",
      }

    write_file("binary", [u8(255)])
    expect run_command("table binary")
      == CommandResult { exit_code: 1, stderr: "claims: the log isn't UTF-8 text\n" }
    expect run_command("table x")
      == CommandResult { exit_code: 2, stderr: "claims: \"x\": no such file or folder\n" }
    expect run_command("table log.csv --as-of soon").exit_code == 2
  })
}

test "a spreadsheet's rounded amount gives no figures" with scenarios {
  log = log_text([
    "2021-03-01,A,collision,open,,,2021-03-01",
    "2021-03-02,A,collision,payment,1.23457E+5,P1",
  ])
  with_tool(() => {
    expect run_command("table -", input: log) == CommandResult {
      exit_code: 1,
      stderr: "claims: line 3: amount must be a number in whole cents, such as 1250.75\n",
    }
  })
}

test "an accident date before 1950 is refused, on whichever row it's given" with scenarios {
  log = log_text([
    "2021-03-01,A,collision,open,,,2021-03-01",
    "2021-03-02,A,collision,payment,100.00,P1,1949-12-31",
  ])
  with_tool(() => {
    expect run_command("table -", input: log) == CommandResult {
      exit_code: 1,
      stderr: "claims: line 3: accident_date must be 1950-01-01 or later\n",
    }
  })
}

test "a name means the same in any column, however it's spaced or cased" with scenarios {
  plain = [
    "2021-01-01,Ä1,dégât,open,,,2021-01-01",
    "2021-01-02,Ä1,dégât,payment,5,Ç1",
    "2021-01-03,Ö2,dégât,payment,5,Ç1,,Ä1",
    "2021-01-04,Ä1,dégât,close",
  ]
  (line, column) = (each(2, 3), each(0..8))
  var rows = log_text(plain).lines().map(row => row.split(',').map(cell => "{cell}"))
  cell = rows[line + 1][column]
  rows[line + 1][column] =
    "\u{feff} {unicode.nfd(each(unicode.lower(cell), unicode.upper(cell)))}\u{a0}"
  retyped = rows.map(row => row.join(",")).join("\n")
  with_tool(() => {
    expected = run_command("show - Ä1", input: log_text(plain))
    expect expected.stdout.contains("(copy of line 3)")
    expect run_command("show - ö2\u{a0}", input: retyped) == expected
  })
}

test "a copy that's padded with control characters counts once" with scenarios {
  rows: List<Str> = [
    "2023-03-02,A,collision,open,,,2023-03-01",
    "2023-03-02,A,collision,estimate,500",
    "2023-03-03,B,collision\u{0},open,,,,A\u{7f}",
    "2023-03-03,B,collision\u{0},estimate,500 \u{1f}",
    "2023-04-01,A,collision,payment,900,CHK-1",
    "2023-04-01,\u{9f}B,collision,payment,900,CHK-1\u{0}\u{0}\u{0}",
  ]
  with_tool(() => {
    expect csv_of("cost", rows) == CommandResult { stdout: "Year,12\n2023,900.00\n" }
  })
}

test "a cell can't add a line to the warnings" with scenarios {
  log = log_text(["2021-12-31,A,glass,open,,,2021-01-01,\"X\nY\""])
  with_tool(() => {
    expect run_command("table -", input: log).stderr
      == "claims: warning: line 2: the linked claim X\u{fffd}Y isn't in the log\n"
  })
}

test "a row from the future is left out, with a warning" with scenarios {
  with_tool(() => {
    expect run_command("table -", input: "{example}9999-12-31,C-310,collision,close,,,,\n")
      == CommandResult {
        stdout: run_command("table log.csv").stdout,
        stderr: "claims: warning: line 38: rows dated in the future, such as this one, are left out\n",
      }
  })
}

test "an as-of date after 2099 is a wrong option" with scenarios {
  log = log_text(["2021-03-01,A,collision,open,,,2021-03-01"])
  command = each("report -", "table -", "reopenings -", "show - A")
  with_tool(() => {
    expect run_command("{command} --as-of 2099-12-31", input: log).exit_code == 0
    refused = run_command("{command} --as-of 2100-01-01", input: log)
    expect refused.exit_code == 2 and refused.stdout == ""
    expect refused.stderr.contains("2099-12-31")
  })
}

type AnyYear = Int where 0 <= it <= 9999

test "no year in the log or the options gives a table of more than 150 ages" (
  accident: AnyYear,
  booked: AnyYear,
  as_of: AnyYear?,
) with scenarios {
  log = log_text(["{booked.zero_pad(4)}-03-01,A,glass,open,,,{accident.zero_pad(4)}-03-01"])
  option = as_of.map(year => " --as-of {year.zero_pad(4)}-12-31") else ""
  with_tool(() => {
    (heading, _) = run_command("table - --csv{option}", input: log).stdout.cut('\n')
    expect heading.count(",") <= 150
  })
}

test "a log may have its columns in any order, a quoted note and a stray CR" with scenarios {
  log = "Claim,note,date,type,coverage,reference,amount,linked_claim,accident_date\r\n"
    + "A,\"called, said \"\"soon\"\"\",2023-03-02,open,glass,,,,2023-03-01\r\n"
    + "A,,2023-04-01,payment,glass,CHK-1,900,,\r\n"
    + "B,,2023-12-31,payment,Glass,chk-1\r,900,a,\r\n"
  with_tool(() => {
    write_file("log.csv", log)
    expect_output("table log.csv --measure paid --csv", "Year,12\n2023,900.00")
  })
}

test "a filler in the column of links gives no figures" with scenarios {
  rows: List<Str> = [
    "2021-03-02,A,glass,open,,,2021-03-01,N/A",
    "2021-04-02,B,glass,open,,,2021-04-01,N/A",
  ]
  with_tool(() => {
    expect run_command("table -", input: log_text(rows)) == CommandResult {
      exit_code: 1,
      stderr: "claims: line 2: several claims link to N/A, which isn't in the log\n",
    }
  })
}
