// The insurer's whole book of claims, rebuilt from the log.
import time { Date }
import ./coverage { Coverage }
import ./duplicates
import ./linking { LinkedClaims }
import ./log_file { LogFile }
import ./money { Balance }
import ./transactions { BadLog, ClaimNumber, Remark }

pub data Book {
  as_of: Date,
  years: List<AccidentYear>,  // oldest first
  warnings: List<Remark>,
}

pub data AccidentYear { year: Int, accidents: List<Accident> }

pub data Accident { numbers: List<ClaimNumber>, date: Date, coverages: List<Coverage> }

// Transactions after `as_of` are left out. Later links still hold, since a payment that's known to
// be a duplicate was one all along.
pub fn rebuild(log: LogFile, as_of: Date) -> Book {
  var accidents = List<Accident>(), warnings = List<Remark>(), problems = List<Remark>()
  for linked in take linking.join(log, edit warnings) {
    accident = rebuild_accident(linked, as_of) catch problem {
      problems.push(problem)
      continue
    }

    if not accident.coverages.is_empty() { accidents.push(accident) }
  }

  if not problems.is_empty() { fail BadLog { problems } }
  Book { as_of, years: by_year(accidents), warnings }
}

fn rebuild_accident(linked: LinkedClaims, as_of: Date) -> Accident {
  end = linked.transactions.partition_point(row => row.stamp.date <= as_of)
  entries = duplicates.mark(linked.transactions[..end])
  coverages =
    entries.group_by(entry => entry.row.coverage).map((name, rows) => coverage.rebuild(name, rows))
  Accident { numbers: linked.numbers, date: linked.accident_date, coverages }
}

// This moves the accidents, where `group_by` would copy every ledger.
fn by_year(take accidents: List<Accident>) -> List<AccidentYear> {
  accidents.sort_by_int(accident => accident.date.year)
  var years = List<AccidentYear>()
  for accident in take accidents {
    year: Int = accident.date.year
    if years.last()?.year != some(year) { years.push(AccidentYear { year, accidents: [] }) }
    years[years.size - 1].accidents.push(accident)
  }

  years
}

pub fn Book.find(self, number: Str) -> read Accident? {
  for year in @years {
    if year.accidents.first_where(each => each.numbers.has(number)) is some(found) { return found }
  }

  none
}

// Such as "A-1+A-7", for an accident with two claim numbers.
pub fn Accident.name(self) -> Text { @numbers.join("+") }

pub fn Accident.balance_at(self, date: Date) -> Balance {
  claim result.paid.units - result.recovered.units + result.reserve.units == @cents_of_cost_at(date)

  money.total(@coverages.map(each => each.balance_at(date)))
}

pub fn AccidentYear.balance_at(self, date: Date) -> Balance {
  // At every date, cost is payments minus recoveries plus remaining reserves, to the cent.
  claim result.cost().units == @cents_of_cost_at(date)

  money.total(@accidents.map(accident => accident.balance_at(date)))
}

pub spec fn Accident.cents_of_cost_at(self, date: Date) -> Int {
  @coverages.sum(each => each.cents_of_cost_at(date))
}

pub spec fn AccidentYear.cents_of_cost_at(self, date: Date) -> Int {
  @accidents.sum(accident => accident.cents_of_cost_at(date))
}
