// Projects each accident year to its ultimate cost.
import big
import time { Date }
import ./book { AccidentYear, Book }
import ./development { Basis, Step }
import ./factor { Factor }
import ./money { Balance, Money }

// What the ultimates may add up to, ignoring signs.
const max_ultimates: Money = 1_000_000_000_000_000

// The factor beyond the oldest age.
pub type Tail = Decimal(4) where 0 < it <= 10, "must be above 0 and at most 10"

pub data TooLarge {}

// Where some claims stand, and what they're expected to cost in the end.
pub data Outlook { balance: Balance, ultimate: Money }

// IBNR is never stored, so it can't drift away from the other figures.
pub fn Outlook.ibnr(self) -> Money {
  claim @ultimate == @balance.net_paid() + @balance.reserve + result

  @ultimate - @balance.cost()
}

// `factor` leads from the year's age to its ultimate.
pub data Line { year: Int, age: Int, factor: Factor, outlook: Outlook }

// Returns a line for each of the book's years. `steps` are that book's, on the same basis.
pub fn project(rebuilt: Book, basis: Basis, steps: [Step], tail: Tail) -> List<Line> {
  claim if succeeds {
    result.size == rebuilt.years.size and every at, line in result {
      line.is_of(rebuilt.years[at], rebuilt.as_of)
        and line.is_projected(rebuilt.as_of, basis, steps, tail)
    }
  }

  // It's refused just if the ultimates, ignoring signs, add up to more than 10^15.
  claim fails
    == (rebuilt.years.sum(year => size_in_cents(year, rebuilt.as_of, basis, steps, tail))
      > 100 * 1_000_000_000_000_000)

  var lines = List<Line>(), room = max_ultimates.units
  for at, year in rebuilt.years {
    // Each year so far has its line.
    invariant lines.size == at and every i, line in lines {
      line.is_of(rebuilt.years[i], rebuilt.as_of)
        and line.is_projected(rebuilt.as_of, basis, steps, tail)
    }

    invariant room >= 0
      and room
          + rebuilt.years[..at].sum(each => size_in_cents(each, rebuilt.as_of, basis, steps, tail))
        == max_ultimates.units

    done = rebuilt.as_of.year - year.year
    to_ultimate = chain(steps[done..], tail)
    balance = year.balance_at(rebuilt.as_of)
    ultimate = to_ultimate.scale(basis.amount(balance).units)
    prove basis.amount(balance).units
      == year.accidents.sum(accident => basis.cents_at(accident, rebuilt.as_of))

    cents = ultimate.to_int() else fail TooLarge {}
    if cents > room or cents < -room { fail TooLarge {} }

    room -= cents.abs()
    lines.push(Line {
      year: year.year,
      age: development.age_after(done, rebuilt.as_of),
      factor: to_ultimate,
      outlook: Outlook { balance, ultimate: Money.units(cents) },
    })
  }

  lines
}

fn chain(steps: [Step], tail: Tail) -> Factor {
  claim (result.numerator.value(), result.denominator.value()) == exact_product(steps, tail)

  var product = Factor(tail.units, 10_000)
  for step in steps { product = product.times(step.factor_used()) }

  product
}

pub fn total(lines: [Line]) -> Outlook {
  claim result.ultimate == lines.sum(line => line.outlook.ultimate)
  claim result.balance.paid == lines.sum(line => line.outlook.balance.paid)
  claim result.balance.recovered == lines.sum(line => line.outlook.balance.recovered)
  claim result.balance.reserve == lines.sum(line => line.outlook.balance.reserve)

  Outlook {
    balance: money.total(lines.map(line => line.outlook.balance)),
    ultimate: lines.sum(line => line.outlook.ultimate),
  }
}

// A line has its year's figures at the as-of date, by the same definition as the report.
spec fn Line.is_of(self, year: AccidentYear, as_of: Date) -> Bool {
  @year == year.year
    and @age == 12 * (as_of.year - year.year) + as_of.month
    and year.stands_at(as_of, @outlook.balance)
}

// Its ultimate is its value, times every factor from its age on, times the tail, rounded once.
spec fn Line.is_projected(self, as_of: Date, basis: Basis, steps: [Step], tail: Tail) -> Bool {
  done = as_of.year - @year
  if not 0 <= done <= steps.size { return false }

  (numerator, denominator) = exact_product(steps[done..], tail)
  Balance { paid, recovered, reserve } = @outlook.balance
  value = paid.units - recovered.units + if basis is :cost { reserve.units } else { 0 }
  @factor.numerator.value() == numerator
    and @factor.denominator.value() == denominator
    and big.is_rounded_quotient(@outlook.ultimate.units, numerator * value, denominator, :half_up)
}

// A year's ultimate, without its sign.
spec fn size_in_cents(
  year: AccidentYear,
  as_of: Date,
  basis: Basis,
  steps: [Step],
  tail: Tail,
) -> Int {
  claim result >= 0

  done = as_of.year - year.year
  if not 0 <= done <= steps.size { return 0 }

  (numerator, denominator) = exact_product(steps[done..], tail)
  value = year.accidents.sum(accident => basis.cents_at(accident, as_of))
  (2 * (numerator * value).abs() + denominator) / (2 * denominator)
}

// As a numerator and a denominator.
spec fn exact_product(steps: [Step], tail: Tail) -> (Int, Int) {
  claim result.1 > 0

  last = steps.last() else return (tail.units, 10_000)
  (before, next) = (exact_product(steps[..steps.size - 1], tail), last.fraction_used())
  (before.0 * next.0, before.1 * next.1)
}
