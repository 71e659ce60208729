// Reads the transaction log from CSV, and checks each row by itself.
import csv
import time { Date }
import unicode
import ./money { Money }
import ./padding { trim }
import ./transactions {
  AccidentDate, Action, BadLog, Direction, Link, Remark, Stamp, Transaction, Transfer,
}

// While the amounts add up to no more than this, ignoring signs, no total or difference overflows.
const max_turnover: Money = 1_000_000_000_000_000

// An earlier one is a typo, which would stretch the table by an age for every year since.
const first_accident_year = 1950

const required_columns: List<Text> = [
  "date", "claim", "coverage", "type", "amount", "reference", "accident_date", "linked_claim",
]

pub data LogFile {
  transactions: List<Transaction> = [],
  links: List<Link> = [],
  accident_dates: List<AccidentDate> = [],
}

type BadRow { message: Text }

type Row { line: Int, header: [Text], cells: [Text] }

// Fails with every bad row, so that they can all be mended at once.
pub fn parse(text: Str) -> LogFile {
  if padding.blank_lone_crs(text) is some(blanked) { read_rows(blanked) } else { read_rows(text) }
}

fn read_rows(text: Str) -> LogFile {
  var log = LogFile {}, problems = List<Remark>()
  {
    var rows = csv.reader(text, ','), turnover: Money = 0
    header = read_header(edit rows)
    while rows.next() {
      row = Row { line: rows.line, header, cells: rows.row }
      log.add_row(row, edit turnover) catch BadRow(bad) {
        problems.push(Remark { line: rows.line, message: bad.message })
      }
    }
  } catch csv.ParseError(e) {
    problems.push(Remark { line: e.line, message: "{e.kind.message()}" })
  }

  if not problems.is_empty() { fail BadLog { problems } }
  log
}

fn read_header(edit rows: csv.Reader) -> List<Text> {
  header: List<Text> = if rows.next() { rows.row.map(name => trim(name).lower_ascii()) } else { [] }
  missing = required_columns.filter(name => not header.has(name))
  repeated = required_columns.filter(name => header.count(each => each == name) > 1)
  if missing.is_empty() and repeated.is_empty() { return header }

  fault = if missing.is_empty() {
    "repeats {repeated.join(", ")}"
  } else {
    "lacks {missing.join(", ")}"
  }

  fail BadLog { problems: [Remark { line: rows.line, message: "the header {fault}" }] }
}

fn LogFile.add_row(edit self, row: Row, edit turnover: Money) {
  if row.cells.size != row.header.size {
    fail BadRow {
      message: "the header has {row.header.size} cells, and this row has {row.cells.size}",
    }
  }

  line = row.line
  date = date_in(row, "date")
  number = identifier(required(row, "claim"))
  kind = required(row, "type").lower_ascii()

  if kind == "link" {
    refuse_amount(row, kind)
    _ = required(row, "linked_claim")
  } else {
    action = action_in(row, kind, edit turnover)
    coverage = coverage_name(required(row, "coverage"))
    @transactions.push(Transaction { stamp: Stamp { date, line }, number, coverage, action })
  }

  if optional(row, "linked_claim") is some(other) {
    @links.push(Link { line, number, other: identifier(other) })
  }

  if optional(row, "accident_date") is not none {
    accident_date = date_in(row, "accident_date")
    if accident_date.year < first_accident_year {
      fail BadRow { message: "accident_date must be {first_accident_year}-01-01 or later" }
    }

    @accident_dates.push(AccidentDate { line, number, date: accident_date })
  }
}

fn action_in(row: Row, kind: Str, edit turnover: Money) -> Action {
  if Direction.from_name(kind) is some(direction) {
    amount = amount_in(row, edit turnover)
    reference = identifier(required(row, "reference"))
    return :transfer(Transfer { direction, reference, amount })
  }

  if kind == "estimate" {
    amount = amount_in(row, edit turnover)
    if amount < 0 { fail BadRow { message: "an estimate can't be negative" } }
    return :estimate(amount)
  }

  action: Action = match kind {
    "open" => :open
    "reopen" => :reopen
    "close" => :close
    else => fail BadRow {
      message: "type must be open, estimate, payment, recovery, close, reopen or link",
    }
  }

  refuse_amount(row, kind)
  action
}

// Money on a row that moves none would silently go missing. Some exports fill such cells with 0.
fn refuse_amount(row: Row, kind: Str) {
  if optional(row, "amount") is some(cell) and exact_amount(cell) != some(0) {
    fail BadRow { message: "a row of type {kind} can't have an amount" }
  }
}

fn amount_in(row: Row, edit turnover: Money) -> Money {
  amount = exact_amount(required(row, "amount"))
    else fail BadRow { message: "amount must be a number in whole cents, such as 1250.75" }
  room = max_turnover - turnover
  if amount > room or amount < -room {
    fail BadRow { message: "the log's amounts add up to more than {money.format(max_turnover)}" }
  }

  turnover += amount.abs()
  amount
}

// A spreadsheet rounds what it writes with an exponent, as in 1.23457E+5.
fn exact_amount(cell: Str) -> Money? {
  if cell.has('e') or cell.has('E') { none } else { Money.read(cell) }
}

fn date_in(row: Row, column: Str) -> Date {
  Date.parse(required(row, column))
    else fail BadRow { message: "{column} must be a date such as 2024-03-31" }
}

fn required(row: Row, column: Str) -> Str {
  optional(row, column) else fail BadRow { message: "{column} is missing" }
}

fn optional(row: Row, column: Str) -> Str? {
  at = row.header.find(column) else panic("the header has every column")
  cell = trim(row.cells[at])
  if cell.is_empty() { none } else { cell }
}

// The one spelling of a claim number or a reference, so that a copy is known however it was typed.
pub fn identifier(typed: Str) -> Text { unicode.upper(unicode.name_key(trim(typed))) }

// The one spelling of a coverage, in the log or in an option.
pub fn coverage_name(typed: Str) -> Text { unicode.name_key(trim(typed)) }
