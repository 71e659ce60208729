// Finds the large changes in the triangle, and the claims behind them.
import time { Date }
import ./book { AccidentYear }
import ./money { Balance, Money }
import ./triangle { Cell }

pub type Percent = Decimal(2)

// The smallest change that's large. A share is of the year's cost at the age before.
pub type Threshold = share(Percent) | amount(Money)

pub Threshold is Shown {
  fn text(self) -> Text {
    match self {
      :share(percent) => "{percent.text().without_trailing_zeros()}%"
      :amount(amount) => amount.text()
    }
  }
}

pub Threshold is FromText {
  misfit = "must be a percentage such as 10%, or an amount such as 5000"

  fn read(text: Str) -> Threshold? {
    if text.starts_with("-") { return none }
    if text.strip_suffix("%") is some(number) { return :share(try Percent.read(number)) }
    :amount(try Money.read(text))
  }
}

fn Threshold.is_reached(self, change: Money, cost_before: Money) -> Bool {
  if change == 0 { return false }
  match self {
    :share(percent) =>
      i128(change.abs().units) * 10_000 >= i128(cost_before.abs().units) * percent.units
    :amount(amount) => change.abs() >= amount
  }
}

// `accident` is a position in the year's accidents.
pub data Contribution { accident: Size, change: Balance }

// An accident year's change from one age to the next. Contributions come largest first.
pub data Movement {
  before: Cell,
  after: Cell,
  named: List<Contribution>,
  others: List<Contribution>,
}

// A movement is also large if one accident's part is, since a rise and a fall can hide each other.
// It names its `top` largest accidents, and any more that are large by themselves.
pub fn find_large(
  year: AccidentYear,
  as_of: Date,
  threshold: Threshold,
  top: Size,
) -> List<Movement> {
  cells = triangle.row(year, as_of)
  var found = List<Movement>()
  for at in 1..cells.size {
    (before, after) = (cells[at - 1], cells[at])
    base = before.balance.cost()
    var named = contributions(year, before.date, after.date)
    large_count = named.count(part => threshold.is_reached(part.change.cost(), base))
    if large_count == 0 and not threshold.is_reached(after.balance.cost() - base, base) { continue }

    moved_count = named.count(part => part.change.cost() != 0)
    others = named.split_off(max(large_count, min(top, moved_count)))
    found.push(Movement { before, after, named, others })
  }

  found
}

fn contributions(year: AccidentYear, start: Date, end: Date) -> List<Contribution> {
  // The accidents' changes add up to the year's.
  claim result.sum(part => cents_of_cost(part.change))
    == year.cents_of_cost_at(end) - year.cents_of_cost_at(start)

  var parts = List<Contribution>()
  for at, accident in year.accidents {
    change = accident.balance_at(end).minus(accident.balance_at(start))
    if change != (Balance {}) { parts.push(Contribution { accident: at, change }) }
  }

  parts.sort_by_int(part => -part.change.cost().abs().units)
  parts
}

spec fn cents_of_cost(balance: Balance) -> Int {
  balance.paid.units - balance.recovered.units + balance.reserve.units
}
