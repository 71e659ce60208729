// Prints the age-to-age factors and the projection.
import ./book { Book }
import ./development { Basis, Step }
import ./layout
import ./money { Money }
import ./projection { Line, Outlook, Tail }

pub fn as_text(rebuilt: Book, basis: Basis, steps: [Step], tail: Tail, lines: [Line]) -> Text {
  if rebuilt.years.is_empty() { return layout.no_claims(rebuilt.as_of) }
  tables = [factor_grid(rebuilt, steps, tail), grid(lines, money.format)]
  "Development of {basis.title}, as of {rebuilt.as_of}\n"
    + tables.map(rows => layout.columns(rows, column => column > 0)).join("\n")
}

pub fn as_csv(lines: [Line]) -> Text { layout.as_csv(grid(lines, amount => amount.text())) }

fn factor_grid(rebuilt: Book, steps: [Step], tail: Tail) -> List<List<Text>> {
  var rows: List<List<Text>> = [["Year"] + steps.map(step => step.name()) + ["Tail"]]
  for at, year in rebuilt.years {
    var cells = List<Text>()
    for step in steps {
      growth = step.by_year.get(at) else break
      cells.push(growth.factor().map(factor => "{factor}") else "-")
    }

    if not cells.is_empty() { rows.push(["{year.year}"] + cells) }
  }

  rows.push(["Used"] + steps.map(step => "{step.factor_used()}") + ["{tail}"])
  rows
}

fn grid(lines: [Line], format: fn(Money) -> Text) -> List<List<Text>> {
  var rows: List<List<Text>> = [
    ["Year", "Age", "Net paid", "Reserve", "Cost", "Factor", "Ultimate", "IBNR"],
  ]
  for line in lines {
    rows.push(["{line.year}", "{line.age}"] + figures(line.outlook, "{line.factor}", format))
  }

  if lines.is_empty() { return rows }
  rows.push(["Total", ""] + figures(projection.total(lines), "", format))
  rows
}

fn figures(outlook: Outlook, factor: Str, format: fn(Money) -> Text) -> List<Text> {
  Outlook { balance, ultimate } = outlook
  [
    format(balance.net_paid()),
    format(balance.reserve),
    format(balance.cost()),
    factor,
    format(ultimate),
    format(outlook.ibnr()),
  ]
}
