// What the printed tables share.
import csv
import time { Date }
import unicode { Align }
import ./money { Balance }

pub const balance_headings: List<Text> = ["Paid", "Recovered", "Reserve", "Cost"]

pub fn balance_cells(balance: Balance) -> List<Text> {
  [balance.paid, balance.recovered, balance.reserve, balance.cost()].map(money.format)
}

// Lines up columns, with those of numbers to the right. The first row is the heading.
pub fn columns(rows: [List<Text>], is_number: fn(Int) -> Bool) -> Text {
  alignments =
    List.filled_by(rows[0].size, column => if is_number(column) { Align.right } else { Align.left })
  var text = ""
  for line in unicode.format_table(rows, alignments).lines() { text.add("{line.trim_end()}\n") }
  text
}

// A row that's shorter than the heading ends with empty cells.
pub fn as_csv(rows: [List<Text>]) -> Text {
  var sheet = csv.Writer.for_programs(',', line_ending: :lf)
  for row in rows {
    sheet.write_row(row + List.filled(rows[0].size - row.size, Text()))
  }

  sheet.take_text()
}

pub fn no_claims(as_of: Date) -> Text { "No claims as of {as_of}.\n" }
