// The development triangle: each accident year, valued at the end of each year of its life.
import time { Date }
import ./book { AccidentYear }
import ./money { Balance, Money }

// `age` is in months from the start of the accident year. The last cell is dated before its age is
// reached, unless the book ends with a year.
pub data Cell { age: Int, date: Date, balance: Balance }

pub table Measure | title: Str {
  cost            | "Cost"
  paid            | "Payments"
  recovered       | "Recoveries"
  reserve         | "Reserves"
}

pub fn Measure.amount(self, balance: Balance) -> Money {
  match self {
    :cost => balance.cost()
    :paid => balance.paid
    :recovered => balance.recovered
    :reserve => balance.reserve
  }
}

pub fn row(year: AccidentYear, as_of: Date) -> List<Cell> {
  var cells = List<Cell>()
  for calendar_year in year.year..=as_of.year {
    year_end = Date.of(calendar_year, 12, 31) else panic("every year has a last day")
    date = if as_of < year_end { as_of } else { year_end }
    cells.push(Cell { age: 12 * (cells.size + 1), date, balance: year.balance_at(date) })
  }

  cells
}

pub fn is_year_end(date: Date) -> Bool { date.month == 12 and date.day == 31 }
