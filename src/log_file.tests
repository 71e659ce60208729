import random
import ./helpers { day, header, log_text, problems_in }

fn problems(text: Str) -> List<Text> {
  problems_in(() => { _ = parse(text) })
}

test "a row gives a transaction, and may also give an accident date and a link" {
  log = parse(log_text(["2021-03-02, a1 ,Collision,PAYMENT,10.5,chk-1,2021-03-01,b2"]))
  expect log.transactions == [
    Transaction {
      stamp: Stamp { date: day("2021-03-02"), line: 2 },
      number: "A1",
      coverage: "collision",
      action: :transfer(Transfer { direction: :payment, reference: "CHK-1", amount: 10.50 }),
    },
  ]
  expect log.links == [Link { line: 2, number: "A1", other: "B2" }]
  expect log.accident_dates == [AccidentDate { line: 2, number: "A1", date: day("2021-03-01") }]
}

test "columns are found by name, and others are ignored" {
  text = "\u{feff}Type,note,Claim,date,coverage,amount,reference,linked_claim,accident_date\r\n"
    + "close,\"done, at last\",A,2021-01-01,glass,0.00,,,\r\n"
  expect parse(text).transactions.map(row => row.action) == [:close]
}

// Every control character, and some spaces and invisible characters.
fn draw_padding(edit rng: random.Rng) -> Text {
  codes = List.filled_by(0xa1, code => code).filter(code => code <= 0x20 or code >= 0x7f)
    + [0xad, 0x200b, 0x3000, 0xfeff]
  var padding = ""
  for _ in 0..rng.below(4) {
    padding.push_char(Char.of(u32(codes[rng.below(codes.size)])) else panic("each is a character"))
  }

  padding
}

test "unseen characters around any cell, even an empty one or a heading, change nothing" {
  plain = log_text([
    "2021-03-02,A,glass,open,,,2021-03-01",
    "2021-03-02,A,glass,payment,-10.5,P 1,,B",
    "2021-03-02,B,,link,0,,,A",
  ])
  for seed in 0..1000 {
    var rng = random.new(seed), padded = "", unpadded = ""
    for line in plain.lines() {
      cells = line.split(',').map(cell => "{draw_padding(edit rng)}{cell}{draw_padding(edit rng)}")

      // A line feed has to be quoted, and it moves the later rows down a line.
      row = cells.map(cell => if cell.has('\n') { "\"{cell}\"" } else { cell }).join(",")
      padded.add("{row}\n")
      unpadded.add(line + "\n".repeat(1 + row.count("\n")))
    }

    expect parse(padded) == parse(unpadded)
  }
}

test "every bad row is reported with its line" {
  expect problems(log_text([
    "2021-02-30,A,glass,open",
    "2021-01-01,,glass,open",
    "2021-01-01,A,,open",
    "2021-01-01,A,glass,pay,5",
    "2021-01-01,A,glass,payment,5",
    "2021-01-01,A,glass,payment,5.001,P1",
    "2021-01-01,A,glass,estimate,-5",
    "2021-01-01,A,glass,close,5",
    "2021-01-01,A,,link",
    "2021-01-01,A,glass,open,,,last week",
  ]))
    == [
      "2: date must be a date such as 2024-03-31",
      "3: claim is missing",
      "4: coverage is missing",
      "5: type must be open, estimate, payment, recovery, close, reopen or link",
      "6: reference is missing",
      "7: amount must be a number in whole cents, such as 1250.75",
      "8: an estimate can't be negative",
      "9: a row of type close can't have an amount",
      "10: linked_claim is missing",
      "11: accident_date must be a date such as 2024-03-31",
    ]
}

test "an accident date before 1950 is listed with the other bad rows" {
  expect problems(log_text([
    "2021-03-01,A,glass,open,,,0221-03-01",
    "2021-03-01,,glass,open",
    "2021-03-01,B,glass,open,,,1950-01-01",
    "2021-03-01,B,,link,,,1949-12-31,A",
  ]))
    == [
      "2: accident_date must be 1950-01-01 or later",
      "3: claim is missing",
      "5: accident_date must be 1950-01-01 or later",
    ]
}

test "an amount with an exponent is refused, since a spreadsheet may have rounded it" {
  amount = each("1.23457E+5", "1e3", "5E-1", "0e0")
  expect problems(log_text([
    "2021-01-01,A,glass,estimate,{amount}",
    "2021-01-01,A,glass,payment,{amount},P1",
    "2021-01-01,A,glass,recovery,-{amount},R1",
    "2021-01-01,A,glass,close,{amount}",
  ]))
    == [
      "2: amount must be a number in whole cents, such as 1250.75",
      "3: amount must be a number in whole cents, such as 1250.75",
      "4: amount must be a number in whole cents, such as 1250.75",
      "5: a row of type close can't have an amount",
    ]
}

// The cents in an amount that's written out in full: a sign, digits and a point. It has up to five
// decimals.
fn cents_written(cell: Str) -> Int? {
  unsigned = cell.strip_prefix("-") else cell.trim_prefix("+")
  (whole, after) = unsigned.cut('.')
  fraction = after else ""
  scaled = try "{whole}{fraction.pad_end(5, '0')}".parse_digits(10)
  if (whole.is_empty() and fraction.is_empty()) or scaled % 1000 != 0 { return none }
  Int(scaled / 1000) * if cell.starts_with("-") { -1 } else { 1 }
}

test "an amount is accepted just if every digit is written, and is read as written" {
  pieces: List<Text> = ["", "0", "7", ".", "-", "+", "e", "E", "_", "x"]
  for code in 0..100_000 {
    cell = List.filled_by(5, at => pieces[code / 10.pow(at) % 10]).join("")
    log = parse(log_text(["2021-01-01,A,glass,payment,{cell},P1"])) catch _ {
      expect (cell, cents_written(cell)) == (cell, none)
      continue
    }

    :transfer(transfer) = log.transactions[0].action else panic("the row is a payment")
    expect (cell, some(transfer.amount.units)) == (cell, cents_written(cell))
  }
}

test "a misspelled column is refused, since its links would be lost" {
  expect problems(header.replace("linked_claim", "linked")) == ["1: the header lacks linked_claim"]
}

test "other columns may share a name, but the eight may not" {
  expect parse("note,{header},Note\nx,2021-01-01,A,glass,open,,,,,y").transactions.size == 1
  expect problems("\n{header},Amount") == ["2: the header repeats amount"]
}

test "a row that's too short or too long doesn't hide later problems" {
  expect problems("{header}\n2021-01-01,A\n2021-01-01,A,glass,payment,1,250,P1,,\n,,,,,,,x") == [
    "2: the header has 8 cells, and this row has 2",
    "3: the header has 8 cells, and this row has 9",
    "4: date is missing",
  ]
}

test "broken CSV is refused" {
  expect problems("{header}\n\"2021") == ["2: a quote isn't closed"]
  expect problems("") == ["1: the header lacks {header.replace(",", ", ")}"]
}

test "a lone CR that isn't padding is refused" {
  refused = "a CR isn't followed by an LF"
  expect problems(log_text(["2021-01-01,A,gl\rass,open"])) == ["2: {refused}"]
  (more, end) = (each("", ","), each("", "\r", "\r\n"))
  expect problems("{header}{more}\r2021-01-01,A,glass,open,,,,{more}{end}") == ["1: {refused}"]
}

test "blanking a lone CR leaves quoted cells and line ends alone" {
  text = "{header}\r\r\n2021-01-01,A\r,\"a\r,\"\"b\",open,,,,\"B\"\r\n2021-01-01,B,c,open,,,,"
  expect parse(text).transactions.map(row => "{row.stamp.line} {row.number} {row.coverage}")
    == ["2 A {coverage_name("a\r,\"b")}", "3 B c"]
}

test "amounts that could overflow a total are refused" {
  amount = each("0.01", "-0.01", "92233720368547758.07", "-92233720368547758.07")
  expect problems(log_text([
    "2021-01-01,A,glass,estimate,1000000000000000",
    "2021-01-01,A,glass,payment,{amount},P1",
  ])) == ["3: the log's amounts add up to more than 1,000,000,000,000,000.00"]
}
