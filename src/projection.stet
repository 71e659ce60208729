// Projects each accident year to its ultimate cost.
import ./book { Book }
import ./development { Basis, Step }
import ./factor { Factor }
import ./money { Balance, Money }

// What the ultimates may add up to, ignoring signs.
const max_ultimates: Money = 1_000_000_000_000_000

// The factor beyond the oldest age.
pub type Tail = Decimal(4) where 0 < it <= 10, "must be above 0 and at most 10"

pub data TooLarge {}

// Where some claims stand, and what they're expected to cost in the end.
pub data Outlook { balance: Balance, ultimate: Money }

// IBNR is never stored, so it can't drift away from the other figures.
pub fn Outlook.ibnr(self) -> Money { @ultimate - @balance.cost() }

// `factor` leads from the year's age to its ultimate.
pub data Line { year: Int, age: Int, factor: Factor, outlook: Outlook }

// Returns a line for each of the book's years. `steps` are that book's, on the same basis.
pub fn project(rebuilt: Book, basis: Basis, steps: [Step], tail: Tail) -> List<Line> {
  var lines = List<Line>(), room = max_ultimates.units
  for year in rebuilt.years {
    done = rebuilt.as_of.year - year.year
    to_ultimate = chain(steps[done..], tail)
    balance = year.balance_at(rebuilt.as_of)
    cents = to_ultimate.scale(basis.amount(balance).units).to_int() else fail TooLarge {}
    if cents > room or cents < -room { fail TooLarge {} }

    room -= cents.abs()
    lines.push(Line {
      year: year.year,
      age: development.age_after(done, rebuilt.as_of),
      factor: to_ultimate,
      outlook: Outlook { balance, ultimate: Money.units(cents) },
    })
  }

  lines
}

fn chain(steps: [Step], tail: Tail) -> Factor {
  var product = Factor(tail.units, 10_000)
  for step in steps { product = product.times(step.factor_used()) }
  product
}

pub fn total(lines: [Line]) -> Outlook {
  Outlook {
    balance: money.total(lines.map(line => line.outlook.balance)),
    ultimate: lines.sum(line => line.outlook.ultimate),
  }
}
