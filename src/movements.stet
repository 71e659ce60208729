// Finds the large changes in the triangle, and the claims behind them.
part proofs/movements

import time { Date }
import ./book { Accident, AccidentYear }
import ./money { Balance, Money }
import ./triangle { Cell }

pub type Percent = Decimal(2)

// The smallest change that's large. A share is of the year's cost at the age before.
pub type Threshold = share(Percent) | amount(Money)

pub Threshold is Shown {
  fn text(self) -> Text {
    match self {
      :share(percent) => "{percent.text().without_trailing_zeros()}%"
      :amount(amount) => amount.text()
    }
  }
}

pub Threshold is FromText {
  misfit = "must be a percentage such as 10%, or an amount such as 5000"

  fn read(text: Str) -> Threshold? {
    if text.starts_with("-") { return none }
    if text.strip_suffix("%") is some(number) { return :share(try Percent.read(number)) }
    :amount(try Money.read(text))
  }
}

fn Threshold.is_reached(self, change: Money, cost_before: Money) -> Bool {
  claim result == @is_large(change.units, cost_before.units)

  if change == 0 { return false }
  match self {
    :share(percent) =>
      i128(change.abs().units) * 10_000 >= i128(cost_before.abs().units) * percent.units
    :amount(amount) => change.abs() >= amount
  }
}

// `accident` is a position in the year's accidents. `size` is how far its cost moved, either way.
pub data Contribution { accident: Size, change: Balance, size: Money }

// An accident year's change from one age to the next. Contributions come largest first.
pub data Movement {
  before: Cell,
  after: Cell,
  named: List<Contribution>,
  others: List<Contribution>,
}

// A movement is also large if one accident's part is, since a rise and a fall can hide each other.
// It names its `top` largest accidents, and any more that are large by themselves.
pub fn find_large(
  year: AccidentYear,
  as_of: Date,
  threshold: Threshold,
  top: Size,
) -> List<Movement> {
  claim every movement in result {
    movement.is_explained(year) and movement.is_between_ages(year, as_of)
  }

  claim every movement in result { movement.names_large_claims(threshold, top) }

  // Every large movement is found, and no other.
  claim if triangle.row(year, as_of) returns cells {
    every at in 1..cells.size {
      result.any(movement => movement.after.age == cells[at].age)
        == is_large_movement(year, cells[at - 1], cells[at], threshold)
    }
  }

  cells = triangle.row(year, as_of)
  var found = List<Movement>()
  for at in 1..cells.size {
    invariant every movement in found {
      movement.is_explained(year) and movement.is_between_ages(year, as_of)
    }

    invariant every movement in found { movement.names_large_claims(threshold, top) }

    invariant every movement in found { movement.after.age <= 12 * at }
    invariant every done in 1..at {
      found.any(movement => movement.after.age == cells[done].age)
        == is_large_movement(year, cells[done - 1], cells[done], threshold)
    }

    (before, after) = (cells[at - 1], cells[at])
    base = before.balance.cost()
    var named = contributions(year, before.date, after.date)
    large_count = named.count(part => threshold.is_reached(part.size, base))
    prove large_count == named.count(part => threshold.is_large(part.size.units, base.units))
    proof large_part_is_large_accident(named, year, before.date, after.date, threshold, base.units)
    if large_count == 0 and not threshold.is_reached(after.balance.cost() - base, base) { continue }

    moved_count = named.count(part => part.size != 0)
    spec parts = named
    others = named.split_off(max(large_count, min(top, moved_count)))
    prove named + others == parts
    proof large_come_first(parts, threshold, base.units)
    proof large_come_first(parts, :amount(0), 0)
    prove moved_count == parts.count(part => Threshold.amount(0).is_large(part.size.units, 0))
    found.push(Movement { before, after, named, others })
  }

  found
}

fn contributions(year: AccidentYear, start: Date, end: Date) -> List<Contribution> {
  // The accidents' changes add up to the year's.
  claim result.sum(part => part.change.cents().cost())
    == year.counted_cost_at(end) - year.counted_cost_at(start)

  claim are_changes_of(result, year, start, end)
  claim is_largest_first(result)
    and every part in result { part.size.units == part.change.cents().cost().abs() }

  var parts = List<Contribution>()
  for at, accident in year.accidents {
    invariant every part in parts { part.size.units == part.change.cents().cost().abs() }

    change = accident.balance_at(end).minus(accident.balance_at(start))
    if change != (Balance {}) {
      parts.push(Contribution { accident: at, change, size: change.cost().abs() })
    }
  }

  parts.sort_by_int(part => -part.size.units)
  parts
}

// Each part is its own accident's change, and together they make the year's, in every column.
spec fn are_changes_of(parts: [Contribution], year: AccidentYear, start: Date, end: Date) -> Bool {
  (every part in parts {
    year.accidents.get(part.accident) is some(accident)
      and is_change_of(part.change, accident, start, end)
  })
    and (every at, accident in year.accidents {
      parts.count(part => part.accident == at)
        == if is_change_of(Balance {}, accident, start, end) { 0 } else { 1 }
    })
    and parts.sum(part => part.change.paid.units)
      == year.accidents.sum(each => each.counted_at(end).paid)
        - year.accidents.sum(each => each.counted_at(start).paid)
    and parts.sum(part => part.change.recovered.units)
      == year.accidents.sum(each => each.counted_at(end).recovered)
        - year.accidents.sum(each => each.counted_at(start).recovered)
    and parts.sum(part => part.change.reserve.units)
      == year.accidents.sum(each => each.counted_at(end).reserve)
        - year.accidents.sum(each => each.counted_at(start).reserve)
}

spec fn is_change_of(change: Balance, accident: Accident, start: Date, end: Date) -> Bool {
  change.paid.units == accident.counted_at(end).paid - accident.counted_at(start).paid
    and change.recovered.units
      == accident.counted_at(end).recovered - accident.counted_at(start).recovered
    and change.reserve.units
      == accident.counted_at(end).reserve - accident.counted_at(start).reserve
}

// The claims listed behind a movement add up to that movement.
spec fn Movement.is_explained(self, year: AccidentYear) -> Bool {
  (parts, from, to) = (@named + @others, @before.balance, @after.balance)
  are_changes_of(parts, year, @before.date, @after.date)
    and parts.sum(part => part.change.paid.units) == to.paid.units - from.paid.units
    and parts.sum(part => part.change.recovered.units) == to.recovered.units - from.recovered.units
    and parts.sum(part => part.change.reserve.units) == to.reserve.units - from.reserve.units
    and parts.sum(part => part.change.cents().cost()) == to.cents().cost() - from.cents().cost()
}

spec fn Movement.is_between_ages(self, year: AccidentYear, as_of: Date) -> Bool {
  at = @before.date.year - year.year
  @before.is_at(at, year, as_of) and @after.is_at(at + 1, year, as_of)
}

// No claim that's large by itself is hidden among the others, and nor is one of the `top` largest.
spec fn Movement.names_large_claims(self, threshold: Threshold, top: Int) -> Bool {
  is_largest_first(@named + @others) and every part in @others {
    not threshold.is_large(part.change.cents().cost(), @before.balance.cents().cost())
      and (@named.size >= top or part.change.cents().cost() == 0)
  }
}

spec fn is_largest_first(parts: [Contribution]) -> Bool {
  every later in 0..parts.size {
    every at in 0..later {
      parts[at].change.cents().cost().abs() >= parts[later].change.cents().cost().abs()
    }
  }
}

// A percentage's units are hundredths, and a cost may be negative.
spec fn Threshold.is_large(self, change: Int, cost_before: Int) -> Bool {
  change != 0 and match self {
    :share(percent) => change.abs() * 100 * 100 >= cost_before.abs() * percent.units
    :amount(amount) => change.abs() >= amount.units
  }
}

spec fn is_large_movement(
  year: AccidentYear,
  before: Cell,
  after: Cell,
  threshold: Threshold,
) -> Bool {
  base = before.balance.cents().cost()
  threshold.is_large(after.balance.cents().cost() - base, base) or any accident in year.accidents {
    threshold.is_large(cents_of_change(accident, before.date, after.date), base)
  }
}

spec fn cents_of_change(accident: Accident, start: Date, end: Date) -> Int {
  accident.counted_at(end).cost() - accident.counted_at(start).cost()
}
