// What the tests of several modules share.
import time { Date }
import ./book { Book }
import ./coverage { Coverage }
import ./duplicates
import ./log_file { LogFile }
import ./periods { Cause, Period, SharedRecoveries }
import ./transactions { BadLog, Remark }

pub const header = "date,claim,coverage,type,amount,reference,accident_date,linked_claim"

// Makes a log from rows that may leave off their empty cells at the end.
pub fn log_text(rows: [Str]) -> Text {
  var text = "{header}\n"
  for row in rows { text.add("{row}{",".repeat(7 - row.count(","))}\n") }
  text
}

pub fn day(text: Str) -> Date { Date.parse(text) else panic("a test's date is valid") }

// Returns what the log was refused for, which is nothing if it was accepted.
pub fn problems_in(attempt: fn() fails BadLog) -> List<Text> {
  attempt() catch bad {
    return bad.problems.map(problem => "{problem.line}: {problem.message}")
  }

  []
}

// Makes the log of one accident from steps such as "A open, A estimate 90; B payment 40 P1", where
// a semicolon begins a new day. A step is on glass, unless it ends as in "A close on injury". The
// first is on line 2, and is dated 2021-01-01.
pub fn log_of(steps: Str) -> LogFile {
  var text = "{header}\n"
  for at, one_day in steps.split_text("; ").list() {
    for step in one_day.split_text(", ") {
      (what, name) = step.cut_text(" on ")
      (number, some(action)) = what.cut(' ') else panic("a step has a number and a type")
      cells = action.replace(" ", ",") + ",".repeat(2 - action.count(" "))
      date = "2021-01-{(at + 1).zero_pad(2)}"
      text.add("{date},{number},{name else "glass"},{cells},2021-01-01,A\n")
    }
  }

  log_file.parse(text)
}

// Rebuilds a coverage from steps that are all on glass.
pub fn replay(steps: Str) -> Coverage {
  var warnings = List<Remark>()
  coverage.rebuild("glass", duplicates.mark(log_of(steps).transactions, edit warnings))
}

pub fn periods_in(steps: Str) -> List<Period> {
  periods.find(replay(steps).ledger, SharedRecoveries.of([]))
}

// The periods that these steps add to an ordinary claim that's settled.
pub fn reopened_periods(steps: Str) -> List<Period> {
  periods_in("A open; A estimate 90; A payment 80 P1; A close; {steps}")[1..]
}

pub fn verdicts(steps: Str) -> List<Cause> { reopened_periods(steps).map(period => period.cause) }

pub fn book_of(rows: [Str], as_of: Str) -> Book {
  book.rebuild(log_file.parse(log_text(rows)), day(as_of))
}
