// Prints the history of one accident, and the list of all reopenings.
import printf
import ./book { Accident, Book }
import ./coverage { Coverage }
import ./duplicates { Standing }
import ./layout
import ./money
import ./periods { Period }
import ./transactions { Action }

pub fn history(accident: Accident) -> Text {
  var text = printf.replace_control_chars("{accident.name()}: accident on {accident.date}") + "\n"
  for each in accident.coverages {
    status = if each.is_open() { "open" } else { "closed" }
    text.add("\nCoverage {printf.replace_control_chars(each.name)}, {status}\n")
    found = periods.find(each.ledger, accident.shared_recoveries)
    text.add("{period_table(found)}\n{ledger_table(each)}")
  }

  text
}

fn period_table(found: [Period]) -> Text {
  var rows: List<List<Text>> = [["Opened", "Closed", "Paid", "Recovered", "Why"]]
  for period in found {
    var why = "{period.cause.label}"
    for undone in period.undone_closings { why.add("; closing undone on {undone.date}") }
    closed = period.closed.map(date => "{date}") else "-"
    rows.push([
      "{period.opened}",
      closed,
      money.format(period.paid),
      money.format(period.recovered),
      why,
    ])
  }

  layout.columns(rows, column => column is 2 | 3)
}

fn ledger_table(covered: Coverage) -> Text {
  var rows: List<List<Text>> = [["Line", "Date", "Claim", "Transaction"]]
  rows[0].extend(layout.balance_headings)
  for posting in covered.ledger {
    row = posting.entry.row
    what = describe(row.action) + why_not_counted(posting.entry.standing)
    rows.push(
      ["{row.stamp.line}", "{row.stamp.date}", row.number, what]
        + layout.balance_cells(posting.after)
    )
  }

  layout.columns(rows, column => column == 0 or column >= 4)
}

fn describe(action: Action) -> Text {
  match action {
    :open => "open"
    :reopen => "reopen"
    :close => "close"
    :estimate(amount) => "estimate {money.format(amount)}"
    :transfer(moved) => "{moved.direction.name} {moved.reference} {money.format(moved.amount)}"
  }
}

fn why_not_counted(standing: Standing) -> Text {
  match standing {
    :counted | :voids(_, _) => ""
    :copy_of(original, _) => " (copy of line {original.line})"
    :repeat | :redundant => " (not counted)"
  }
}

pub fn reopenings(rebuilt: Book) -> Text {
  var rows = List<List<Text>>()
  for year in rebuilt.years {
    for accident in year.accidents {
      for covered in accident.coverages {
        for each in periods.reopenings(covered.ledger, accident.shared_recoveries) {
          rows.push(["{each.date}", each.number, covered.name, "{year.year}", each.cause.label])
        }
      }
    }
  }

  if rows.is_empty() { return "No reopenings as of {rebuilt.as_of}.\n" }
  rows.sort()
  rows.insert(0, ["Reopened", "Claim", "Coverage", "Year", "Verdict"])
  layout.columns(rows, _ => false)
}
