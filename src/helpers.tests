// What the tests of several modules share.
import time { Date }
import ./transactions { BadLog }

pub const header = "date,claim,coverage,type,amount,reference,accident_date,linked_claim"

// Makes a log from rows that may leave off their empty cells at the end.
pub fn log_text(rows: [Str]) -> Text {
  var text = "{header}\n"
  for row in rows { text.add("{row}{",".repeat(7 - row.count(","))}\n") }
  text
}

pub fn day(text: Str) -> Date { Date.parse(text) else panic("a test's date is valid") }

// Returns what the log was refused for, which is nothing if it was accepted.
pub fn problems_in(attempt: fn() fails BadLog) -> List<Text> {
  attempt() catch bad {
    return bad.problems.map(problem => "{problem.line}: {problem.message}")
  }

  []
}
