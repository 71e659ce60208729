// What the tests of several modules share.
import time { Date }
import ./book { Book }
import ./coverage { Coverage }
import ./duplicates
import ./log_file
import ./transactions { BadLog, Remark }

pub const header = "date,claim,coverage,type,amount,reference,accident_date,linked_claim"

// Makes a log from rows that may leave off their empty cells at the end.
pub fn log_text(rows: [Str]) -> Text {
  var text = "{header}\n"
  for row in rows { text.add("{row}{",".repeat(7 - row.count(","))}\n") }
  text
}

pub fn day(text: Str) -> Date { Date.parse(text) else panic("a test's date is valid") }

// Returns what the log was refused for, which is nothing if it was accepted.
pub fn problems_in(attempt: fn() fails BadLog) -> List<Text> {
  attempt() catch bad {
    return bad.problems.map(problem => "{problem.line}: {problem.message}")
  }

  []
}

// Rebuilds a coverage from steps such as "A open, A estimate 90; A payment 40 P1", where a
// semicolon begins a new day.
pub fn replay(steps: Str) -> Coverage {
  var rows = List<Text>()
  for at, one_day in steps.split_text("; ").list() {
    for step in one_day.split_text(", ") {
      (number, some(rest)) = step.cut(' ') else panic("a step has a number and a type")
      rows.push("2021-01-{(at + 1).zero_pad(2)},{number},glass,{rest.replace(" ", ",")}")
    }
  }

  log = log_file.parse(log_text(rows.map(row => row[..])))
  var warnings = List<Remark>()
  coverage.rebuild("glass", duplicates.mark(log.transactions, edit warnings))
}

pub fn book_of(rows: [Str], as_of: Str) -> Book {
  book.rebuild(log_file.parse(log_text(rows)), day(as_of))
}
