// Prints the development triangle.
import ./book { Book }
import ./layout
import ./money
import ./triangle { Cell, Measure }

pub fn as_text(rebuilt: Book, measure: Measure) -> Text {
  if rebuilt.years.is_empty() { return layout.no_claims(rebuilt.as_of) }

  // Whole years get a space where a part of one gets its star, so that their digits line up.
  rows = grid(
    rebuilt,
    age => "{age} ",
    cell => {
      money.format(measure.amount(cell.balance))
        + if triangle.is_year_end(cell.date) { " " } else { "*" }
    },
  )

  var text = "{measure.title} by accident year and age in months, as of {rebuilt.as_of}\n"
  text.add(layout.columns(rows, column => column > 0))
  if not triangle.is_year_end(rebuilt.as_of) {
    text.add("* Valued at {rebuilt.as_of}, before the year reached this age.\n")
  }

  text
}

pub fn as_csv(rebuilt: Book, measure: Measure) -> Text {
  layout.as_csv(grid(rebuilt, age => "{age}", cell => measure.amount(cell.balance).text()))
}

// A heading, and then a row for each accident year.
fn grid(
  rebuilt: Book,
  heading_for: fn(Int) -> Text,
  text_for: fn(Cell) -> Text,
) -> List<List<Text>> {
  var rows: List<List<Text>> = [["Year"]]
  for at, year in rebuilt.years {
    cells = triangle.row(year, rebuilt.as_of)
    if at == 0 { rows[0].append(cells.map(cell => heading_for(cell.age))) }
    rows.push(["{year.year}"] + cells.map(text_for))
  }

  rows
}
