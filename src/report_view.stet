// Prints the whole report: the triangle, where each year stands, and the large movements.
import time { Date }
import ./book { Accident, AccidentYear, Book }
import ./layout
import ./money
import ./movements { Movement, Threshold }
import ./periods
import ./triangle_view

pub fn report(rebuilt: Book, threshold: Threshold, top: Size) -> Text {
  cost = triangle_view.as_text(rebuilt, :cost)
  if rebuilt.years.is_empty() { return cost }
  [cost, positions(rebuilt), counts(rebuilt), large_movements(rebuilt, threshold, top)].join("\n")
}

fn positions(rebuilt: Book) -> Text {
  balances = rebuilt.years.map(year => year.balance_at(rebuilt.as_of))
  var rows: List<List<Text>> = [["Year"] + layout.balance_headings]
  for at, year in rebuilt.years {
    rows.push(["{year.year}"] + layout.balance_cells(balances[at]))
  }

  rows.push(["Total"] + layout.balance_cells(money.total(balances)))
  "Where each year stands\n" + layout.columns(rows, column => column > 0)
}

fn counts(rebuilt: Book) -> Text {
  var rows: List<List<Text>> = [
    [
      "Year", "Accidents", "Claim numbers", "Open coverages", "Real reopenings", "Clerical",
      "Duplicate rows",
    ],
  ]
  for year in rebuilt.years {
    var numbers = 0, open = 0, real = 0, clerical = 0, duplicate_rows = 0
    for accident in year.accidents {
      numbers += accident.numbers.size
      for covered in accident.coverages {
        if covered.is_open() { open += 1 }
        duplicate_rows += covered.ledger.count(posting => not posting.entry.standing.counts())
        for reopening in periods.reopenings(covered.ledger, accident.shared_recoveries) {
          if reopening.cause is :renewed_work { real += 1 } else { clerical += 1 }
        }
      }
    }

    rows.push(
      [year.year, year.accidents.size, numbers, open, real, clerical, duplicate_rows].map(
        n => "{n}"
      )
    )
  }

  "Counts\n" + layout.columns(rows, column => column > 0)
}

fn large_movements(rebuilt: Book, threshold: Threshold, top: Size) -> Text {
  var text = ""
  for year in rebuilt.years {
    for movement in movements.find_large(year, rebuilt.as_of, threshold, top) {
      text.add("\n{movement_table(year, movement)}")
    }
  }

  if text.is_empty() {
    "No movements of {threshold} or more.\n"
  } else {
    "Movements of {threshold} or more\n{text}"
  }
}

fn movement_table(year: AccidentYear, movement: Movement) -> Text {
  Movement { before, after, named, others } = movement
  var rows: List<List<Text>> = [["Claim"] + layout.balance_headings]
  for part in named {
    accident = year.accidents[part.accident]
    events = events_between(accident, before.date, after.date).join(", ")
    rows.push([accident.name()] + layout.balance_cells(part.change) + [events])
  }

  if not others.is_empty() {
    rest = money.total(others.map(part => part.change))
    rows.push([others.size.with_noun("other", "others")] + layout.balance_cells(rest))
  }

  rows.push(["Change"] + layout.balance_cells(after.balance.minus(before.balance)))
  costs = "{money.format(before.balance.cost())} to {money.format(after.balance.cost())}"
  "{year.year}, age {before.age} to {after.age}: cost went from {costs}\n"
    + layout.columns(rows, column => column is 1..=4)
}

// What opened or closed after `start` and up to `end`, leaving out clerical periods.
fn events_between(accident: Accident, start: Date, end: Date) -> List<Text> {
  var events = List<Text>()
  for covered in accident.coverages {
    for period in periods.find(covered.ledger, accident.shared_recoveries) {
      verb = match period.cause {
        :first_report => "reported"
        :renewed_work => "reopened"
        :recovery_only | :same_day | :duplicate | :no_work => continue
      }

      if start < period.opened <= end { events.push("{covered.name} {verb}") }
      if period.closed is some(closed) and start < closed <= end {
        events.push("{covered.name} closed")
      }
    }
  }

  events
}
