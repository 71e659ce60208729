// How the accident years grew from each age to the next.
//
// Unlike the triangle, this values a year on the as-of date's anniversaries, so that every step is
// twelve months long, and the last ends on the as-of date.
import time { Date }
import ./book { Accident, AccidentYear, Book }
import ./factor { Factor }
import ./money { Balance, Money }

pub table Basis | title: Str {
  cost          | "cost"
  paid          | "net paid"
}

pub fn Basis.amount(self, balance: Balance) -> Money {
  match self {
    :cost => balance.cost()
    :paid => balance.net_paid()
  }
}

pub type YearCount = Int where it >= 1, "must be 1 or more"

// What the same accidents came to at one age, and at the next.
pub data Growth { earlier: Money, later: Money }

pub fn Growth.factor(self) -> Factor? {
  if @earlier > 0 and @later > 0 { Factor(@later.units, @earlier.units) } else { none }
}

// The twelve months from `age`. `by_year` has the years that have lived through them, which are the
// first of the book's. `total` adds up those that are averaged.
pub data Step { age: Int, by_year: List<Growth>, total: Growth }

pub fn Step.name(self) -> Text { "{@age}-{@age + 12}" }

pub fn Step.factor_used(self) -> Factor {
  claim (result.numerator.value(), result.denominator.value()) == @fraction_used()

  @total.factor() else Factor(1, 1)
}

// A year's age in months, after this many steps.
pub fn age_after(step_count: Int, as_of: Date) -> Int { as_of.month + 12 * step_count }

// Every step up to the oldest year's age, youngest first. Each averages its latest `average` years,
// or all of them.
pub fn steps(rebuilt: Book, basis: Basis, average: YearCount?) -> List<Step> {
  proved require rebuilt.is_in_order()
  claim result.size == rebuilt.as_of.year - (rebuilt.years.first()?.year else rebuilt.as_of.year)
  claim every at, each in result {
    each.is_at(at, rebuilt, basis) and each.adds_up_latest(average)
  }

  oldest = rebuilt.years.first() else return []
  List.filled_by(rebuilt.as_of.year - oldest.year, at => step(rebuilt, at, basis, average))
}

fn step(rebuilt: Book, at: Int, basis: Basis, average: YearCount?) -> Step {
  proved require rebuilt.is_in_order()
  claim result.is_at(at, rebuilt, basis) and result.adds_up_latest(average)

  count = rebuilt.years.partition_point(year => year.year + at < rebuilt.as_of.year)
  by_year = rebuilt.years[..count].map(year => growth(year, at, rebuilt.as_of, basis))
  averaged = by_year.last_items(average else count)
  total = Growth {
    earlier: averaged.sum(each => each.earlier),
    later: averaged.sum(each => each.later),
  }

  Step { age: age_after(at, rebuilt.as_of), by_year, total }
}

// An accident after the earlier date is in neither value, or it would pass for growth.
fn growth(year: AccidentYear, at: Int, as_of: Date, basis: Basis) -> Growth {
  claim result.is_of(year, at, as_of, basis)

  (start, end) = (anniversary(as_of, year.year + at), anniversary(as_of, year.year + at + 1))
  var earlier: Money = 0, later: Money = 0
  for i, accident in year.accidents {
    invariant earlier.units
      == basis.cents_of(year.accidents[..i], dated_by: start, valued_at: start)
    invariant later.units == basis.cents_of(year.accidents[..i], dated_by: start, valued_at: end)

    if accident.date > start { continue }
    earlier += basis.amount(accident.balance_at(start))
    later += basis.amount(accident.balance_at(end))
  }

  Growth { earlier, later }
}

// February 28 stands in for a missing 29.
fn anniversary(as_of: Date, year: Int) -> Date {
  claim every date: Date { is_anniversary(date, as_of, year) == (date == result) }

  as_of.plus_months(12 * (year - as_of.year)) else panic("an accident's year is in the calendar")
}

pub spec fn Step.fraction_used(self) -> (Int, Int) {
  (later, earlier) = (@total.later.units, @total.earlier.units)
  if later <= 0 or earlier <= 0 { (1, 1) } else { (later, earlier) }
}

// It has the growth of every year that has both ages, and of no other.
spec fn Step.is_at(self, at: Int, rebuilt: Book, basis: Basis) -> Bool {
  @age == rebuilt.as_of.month + 12 * at
    and @by_year.size <= rebuilt.years.size
    and every i, year in rebuilt.years {
      if year.year + at + 1 <= rebuilt.as_of.year {
        i < @by_year.size and @by_year[i].is_of(year, at, rebuilt.as_of, basis)
      } else {
        i >= @by_year.size
      }
    }
}

spec fn Step.adds_up_latest(self, average: YearCount?) -> Bool {
  left_out = if average is some(count) { max(@by_year.size - count, 0) } else { 0 }
  @total.earlier.units == @by_year[left_out..].sum(each => each.earlier.units)
    and @total.later.units == @by_year[left_out..].sum(each => each.later.units)
}

spec fn Growth.is_of(self, year: AccidentYear, at: Int, as_of: Date, basis: Basis) -> Bool {
  every start: Date {
    every end: Date {
      if is_anniversary(start, as_of, year.year + at)
          and is_anniversary(end, as_of, year.year + at + 1) {
        @earlier.units == basis.cents_of(year.accidents, dated_by: start, valued_at: start)
          and @later.units == basis.cents_of(year.accidents, dated_by: start, valued_at: end)
      }
    }
  }
}

spec fn is_anniversary(date: Date, as_of: Date, year: Int) -> Bool {
  is_missing = as_of.month == 2 and as_of.day == 29 and time.days_in_month(date.year, 2) == 28
  date.year == year
    and date.month == as_of.month
    and date.day == if is_missing { 28 } else { as_of.day }
}

spec fn Basis.cents_of(self, accidents: [Accident], dated_by: Date, valued_at: Date) -> Int {
  accidents.sum(accident => if accident.date <= dated_by {
    @cents_at(accident, valued_at)
  } else {
    0
  })
}

pub spec fn Basis.cents_at(self, accident: Accident, date: Date) -> Int {
  match self {
    :cost => accident.counted_at(date).cost()
    :paid => accident.counted_at(date).net_paid()
  }
}
