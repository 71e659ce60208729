// The development triangle: each accident year, valued at the end of each year of its life.
import time { Date }
import ./book { Accident, AccidentYear }
import ./capping { Cap }
import ./log_file { LogFile }
import ./money { Balance, Cents, Money }
import ./net_transfers

// `age` is in months from the start of the accident year. The last cell is dated before its age is
// reached, unless the book ends with a year.
pub data Cell { age: Int, date: Date, balance: Balance }

pub table Measure | title: Str {
  cost            | "Cost"
  paid            | "Payments"
  recovered       | "Recoveries"
  reserve         | "Reserves"
}

pub fn Measure.amount(self, balance: Balance) -> Money {
  match self {
    :cost => balance.cost()
    :paid => balance.paid
    :recovered => balance.recovered
    :reserve => balance.reserve
  }
}

pub fn row(year: AccidentYear, as_of: Date) -> List<Cell> {
  claim result.size == max(as_of.year + 1 - year.year, 0)
  claim every at, cell in result { cell.is_at(at, year, as_of) }
  claim if year.accidents.all(
    each => each.cap is :uncapped and each.counts_each_transfer_once(as_of)
  ) {
    every cell in result { cell.has_net_transfers(year) }
  } by {
    prove every cell in result { cell.has_net_transfers(year) } by {
      sum_same(
        year.accidents,
        each => each.counted_at(cell.date).paid,
        each => net_transfers.cents_at(each.history, cell.date, :payment),
      )
      sum_same(
        year.accidents,
        each => each.counted_at(cell.date).recovered,
        each => net_transfers.cents_at(each.history, cell.date, :recovery),
      )
    }
  }

  var cells = List<Cell>()
  for calendar_year in year.year..as_of.year + 1 {
    invariant cells.size == calendar_year - year.year
    invariant every at, cell in cells { cell.is_at(at, year, as_of) }

    year_end = Date.of(calendar_year, 12, 31) else panic("every year has a last day")
    date = if as_of < year_end { as_of } else { year_end }
    cells.push(Cell { age: 12 * (cells.size + 1), date, balance: year.balance_at(date) })
  }

  cells
}

pub fn is_year_end(date: Date) -> Bool { date.month == 12 and date.day == 31 }

// A cell values its year on a December 31, or on the as-of date if it's the last.
pub spec fn Cell.is_at(self, at: Int, year: AccidentYear, as_of: Date) -> Bool {
  @age == 12 * (at + 1)
    and @date.year == year.year + at
    and (if @date.year == as_of.year {
      @date == as_of
    } else {
      @date.month == 12 and @date.day == 31
    })
    and year.stands_at(@date, @balance)
    and @balance.cents().cost() == year.counted_cost_at(@date)
}

spec fn Cell.has_net_transfers(self, year: AccidentYear) -> Bool {
  @balance.paid.units
      == year.accidents.sum(each => net_transfers.cents_at(each.history, @date, :payment))
    and @balance.recovered.units
      == year.accidents.sum(each => net_transfers.cents_at(each.history, @date, :recovery))
}

// From the log to the table: a year has cells, and each has every transfer that stands, once.
pub proof fn cells_count_each_transfer_once(log: LogFile, as_of: Date, at: Size) {
  claim if book.rebuild(log, as_of) returns rebuilt {
    if rebuilt.years.get(at) is some(year) {
      if row(year, as_of) returns cells {
        cells.size > 0 and every cell in cells { cell.has_net_transfers(year) }
      }
    }
  }
}

// With a cap, each cell has each accident's payments, net paid and cost, up to that cap.
pub proof fn cells_cap_each_accident(log: LogFile, as_of: Date, cap: Cap, at: Size) {
  claim if book.rebuild(log, as_of, cap) returns rebuilt {
    if rebuilt.years.get(at) is some(year) {
      if row(year, as_of) returns cells {
        cells.size > 0 and every cell in cells { cell.is_capped(year, cap) }
      }
    }
  }
}

proof fn cell_is_capped(cell: Cell, year: AccidentYear, cap: Cap) {
  about cell.is_capped(year, cap)

  require year.stands_at(cell.date, cell.balance)
  require every each in year.accidents {
    each.is_whole_under(cap) and each.own_at(cell.date) == logged_at(each, cell.date)
  }

  claim cell.is_capped(year, cap)

  prove every each in year.accidents {
    each.counted_at(cell.date) == capping.capped_cents(logged_at(each, cell.date), cap)
  }
}

spec fn Cell.is_capped(self, year: AccidentYear, cap: Cap) -> Bool {
  @balance.cents() == money.total_cents(
    year.accidents.map(each => capping.capped_cents(logged_at(each, @date), cap))
  )
}

spec fn logged_at(accident: Accident, date: Date) -> Cents {
  Cents {
    paid: net_transfers.cents_at(accident.history, date, :payment),
    recovered: net_transfers.cents_at(accident.history, date, :recovery),
    reserve: accident.cents_reserved_at(date),
  }
}
