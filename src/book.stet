// The insurer's whole book of claims, rebuilt from the log.
part proofs/book

import time { Date }
import ./capping { Cap }
import ./coverage { Coverage }
import ./duplicates { Entry }
import ./linking { LinkedClaims }
import ./log_file { LogFile }
import ./money { Balance, Cents }
import ./net_transfers
import ./periods { SharedRecoveries }
import ./transactions { BadLog, ClaimNumber, Direction, Remark, Transaction }

pub data Book {
  as_of: Date,
  years: List<AccidentYear>,  // oldest first
  warnings: List<Remark>,
}

pub data AccidentYear { year: Int, accidents: List<Accident> }

pub type Accident {
  pub readonly numbers: List<ClaimNumber>,
  pub readonly date: Date,
  pub readonly coverages: List<Coverage>,
  pub readonly shared_recoveries: SharedRecoveries,
  pub readonly cap: AppliedCap,
  pub readonly history: ProofOnly<List<Transaction>>,  // its rows, even those after the as-of date
}
  claim every each in @coverages { @shared_recoveries.can_judge(each.ledger) }

// How a cap applies to the coverages that an accident has in the book.
pub type AppliedCap =
  | uncapped
  | whole(Cap)                          // they're all of its coverages
  | shared(Cap, among: List<Coverage>)  // they were picked from these, which each take a share

// Transactions after `as_of` are left out. Later links still hold, since a payment that's known to
// be a duplicate was one all along.
pub fn rebuild(log: LogFile, as_of: Date, cap: Cap? = none) -> Book {
  claim if succeeds { result.as_of == as_of and is_by_year(result.years) }
  claim if succeeds { result.is_in_order() }

  // Every transaction belongs to exactly one accident, and so to one row of the table.
  claim if succeeds {
    every row: Transaction {
      result.years.sum(year => times_in(year.accidents, row))
        == times_due(log.transactions, row, as_of)
    }
  }

  claim if succeeds {
    every year in result.years {
      every accident in year.accidents {
        accident.is_from(log, as_of) and accident.is_whole_under(cap)
      }
    }
  }

  var accidents = List<Accident>(), warnings = List<Remark>(), problems = List<Remark>()
  joined = linking.join(log, edit warnings)
  spec all = joined
  for at, linked in take joined {
    invariant every accident in accidents {
      accident.is_from(log, as_of) and accident.is_whole_under(cap)
    }

    invariant if problems.is_empty() {
      every row: Transaction {
        times_in(accidents, row)
          == if row.stamp.date <= as_of {
            all[..at].sum(each => each.transactions.count_of(row))
          } else {
            0
          }
      }
    }

    accident = rebuild_accident(linked, as_of, cap, edit warnings) catch problem {
      problems.push(problem)
      continue
    }

    if not accident.coverages.is_empty() { accidents.push(accident) }
  }

  if not problems.is_empty() { fail BadLog { problems } }
  Book { as_of, years: by_year(accidents), warnings }
}

fn rebuild_accident(
  linked: LinkedClaims,
  as_of: Date,
  cap: Cap?,
  edit warnings: List<Remark>,
) -> Accident {
  proved require transactions.is_oldest_first(linked.transactions)
  claim if succeeds {
    result.numbers == linked.numbers
      and result.date == linked.accident_date
      and result.history == linked.transactions
      and result.is_whole_under(cap)
  }

  claim if succeeds { result.counts_each_transfer_once(as_of) }
  claim if succeeds { result.has_each_row_once(as_of) and result.tells_copies() }
  claim if succeeds { result.shared_recoveries.are_of(result.coverages) }
  claim if succeeds and not result.coverages.is_empty() {
    linked.transactions.any(row => row.stamp.date <= as_of)
  }

  end = linked.transactions.partition_point(row => row.stamp.date <= as_of)
  proof prefix_is_all_up_to(linked.transactions, end, as_of)
  entries = duplicates.mark(linked.transactions[..end], edit warnings)

  coverages = by_coverage(entries)
  Accident {
    numbers: linked.numbers,
    date: linked.accident_date,
    shared_recoveries: SharedRecoveries.of(coverages),
    coverages,
    cap: if cap is some(amount) { :whole(amount) } else { :uncapped },
    history: proof_only(linked.transactions),
  }
}

fn by_coverage(entries: [Entry]) -> List<Coverage> {
  proved require transactions.is_oldest_first(entries.map(entry => entry.row))
  claim if succeeds {
    shares_out(result, entries) and result.is_empty() == entries.is_empty()
  }

  claim if succeeds {
    every each in result {
      every posting in each.ledger { entries.has(posting.entry) }
    }
  }

  groups = entries.group_by(entry => entry.row.coverage)
  coverages = groups.map((name, rows) => {
    proof group_is_oldest_first(entries, name)
    coverage.rebuild(name, rows)
  })

  proof groups_share_out(coverages, entries, groups)
  coverages
}

// This moves the accidents, where `group_by` would copy every ledger.
fn by_year(take accidents: List<Accident>) -> List<AccidentYear> {
  claim is_by_year(result)
  claim every row: Transaction {
    result.sum(year => times_in(year.accidents, row)) == times_in(old accidents, row)
  }

  claim every year in result {
    every accident in year.accidents {
      any given in old accidents { identical(accident, given) }
    }
  }

  accidents.sort_by_int(accident => accident.date.year)
  spec sorted = accidents
  var years = List<AccidentYear>()
  for at, accident in take accidents {
    invariant if years.last() is some(last) { at > 0 and last.year == sorted[at - 1].date.year }
    invariant every row: Transaction {
      years.sum(year => times_in(year.accidents, row)) == times_in(sorted[..at], row)
    }

    year: Int = accident.date.year
    if years.last()?.year != some(year) { years.push(AccidentYear { year, accidents: [] }) }
    years[years.size - 1].accidents.push(accident)
  }

  years
}

pub fn Book.find(self, number: Str) -> read Accident? {
  for year in @years {
    if year.accidents.first_where(each => each.numbers.has(number)) is some(found) { return found }
  }

  none
}

// Such as "A-1+A-7", for an accident with two claim numbers.
pub fn Accident.name(self) -> Text { @numbers.join("+") }

pub fn Accident.narrow(edit self, picked: Set<Text>) {
  claim identical(self, with_only(old self, picked.keys()))

  proof filter_same(@coverages, each => picked.has(each.name), each => picked.keys().has(each.name))

  // A coverage that's left out still takes its share of the cap.
  if @cap is :whole(cap) and 0 < @coverages.count(each => picked.has(each.name)) < @coverages.size {
    @cap = :shared(cap, @coverages)
  }

  @coverages.retain(each => picked.has(each.name))
}

// What counts of the accident at the end of a day. Every cell, movement and factor comes from this.
pub fn Accident.balance_at(self, date: Date) -> Balance {
  claim result.cents() == @counted_at(date)
  claim if @cap is :uncapped {
    result.cents() == @own_at(date) and result.cents().cost() == @own_cost_at(date)
  }

  // Its cost counts as the smaller of its own cost and the cap, at every date, to the cent.
  claim if @cap is :whole(cap) {
    result.cents().cost() == min(@own_cost_at(date), cap.units)
      and capping.is_capped(result.cents(), @own_at(date), cap)
  }

  match @cap {
    :uncapped => money.total(balances_at(@coverages, date))
    // The cap is on the accident's total, so there's no need to share it out.
    :whole(cap) => capping.capped(money.total(balances_at(@coverages, date)), cap)
    // Capping the picked coverages by themselves would give tables that don't add up to the whole.
    :shared(cap, sharers) => picked_share(@coverages.map(each => each.name), sharers, cap, date)
  }
}

fn picked_share(names: [Text], sharers: [Coverage], cap: Cap, date: Date) -> Balance {
  claim result.cents() == share_of(names, sharers, cap, date)

  picked = Set.of(names)
  shares = capping.shares(balances_at(sharers, date), cap)
  kept = List.filled_by(shares.size, at => if picked.has(sharers[at].name) {
    shares[at]
  } else {
    Balance {}
  })

  spec due = capping.cent_shares(sharers.map(each => each.cents_at(date)), cap)
  prove shares.map(share => share.cents()) == due
  prove kept.map(share => share.cents())
    == range_list(0, sharers.size)
      .map(at => if names.has(sharers[at].name) { due[at] } else { Cents {} })
  money.total(kept)
}

fn balances_at(coverages: [Coverage], date: Date) -> List<Balance> {
  claim result.map(balance => balance.cents()) == coverages.map(each => each.cents_at(date))

  coverages.map(each => each.balance_at(date))
}

pub fn AccidentYear.balance_at(self, date: Date) -> Balance {
  // At every date, cost is payments minus recoveries plus remaining reserves, to the cent.
  claim result.cost().units == @counted_cost_at(date)
  claim @stands_at(date, result)

  money.total(@accidents.map(accident => accident.balance_at(date)))
}

pub spec fn Accident.cents_moved_by(self, date: Date, direction: Direction) -> Int {
  @coverages.sum(each => each.cents_moved_by(date, direction))
}

// Merging duplicate claims never counts a payment twice, and never loses one.
pub spec fn Accident.counts_each_transfer_once(self, as_of: Date) -> Bool {
  every date: Date {
    every direction: Direction {
      if date <= as_of {
        @cents_moved_by(date, direction) == net_transfers.cents_at(@history, date, direction)
      }
    }
  }
}

// Each row up to the as-of date is in one ledger, which is its own coverage's.
spec fn Accident.has_each_row_once(self, as_of: Date) -> Bool {
  are_kept_apart(@coverages) and every row: Transaction {
    times_posted(@coverages, row) == times_due(@history, row, as_of)
  }
}

spec fn Accident.tells_copies(self) -> Bool {
  every each in @coverages {
    every posting in each.ledger {
      any at, row in @history {
        row == posting.entry.row and posting.entry.tells_copies(@history[..at + 1])
      }
    }
  }
}

spec fn times_due(rows: [Transaction], row: Transaction, as_of: Date) -> Int {
  if row.stamp.date <= as_of { rows.count_of(row) } else { 0 }
}

spec fn are_kept_apart(coverages: [Coverage]) -> Bool {
  every at, each in coverages {
    each.ledger.all(posting => posting.entry.row.coverage == each.name)
      and every i in 0..at { coverages[i].name != each.name }
  }
}

spec fn times_posted(coverages: [Coverage], row: Transaction) -> Int {
  coverages.sum(each => each.ledger.count(posting => posting.entry.row == row))
}

spec fn times_in(accidents: [Accident], row: Transaction) -> Int {
  accidents.sum(accident => times_posted(accident.coverages, row))
}

pub spec fn Accident.is_from(self, log: LogFile, as_of: Date) -> Bool {
  @numbers.size > 0
    and linking.is_history_of(@history, log, @numbers[0])
    and linking.is_date_of(@date, log, @numbers[0])
    and @date <= as_of
    and @has_each_row_once(as_of)
    and @tells_copies()
    and @counts_each_transfer_once(as_of)
    and @shared_recoveries.are_of(@coverages)
}

// Each year that has accidents appears once, in order, with just its own.
spec fn is_by_year(years: [AccidentYear]) -> Bool {
  every at, year in years {
    year.accidents.size > 0
      and (every accident in year.accidents { accident.date.year == year.year })
      and every i in 0..at { years[i].year < year.year }
  }
}

// Its years rise, and none is after the as-of date.
pub spec fn Book.is_in_order(self) -> Bool {
  every at, year in @years {
    year.year <= @as_of.year and every i in 0..at { @years[i].year < year.year }
  }
}

pub spec fn Accident.cents_reserved_at(self, date: Date) -> Int {
  @coverages.sum(each => each.cents_reserved_at(date))
}

pub spec fn Accident.is_whole_under(self, cap: Cap?) -> Bool {
  match @cap {
    :uncapped => cap is none
    :whole(amount) => cap == some(amount)
    :shared(_, _) => false
  }
}

pub spec fn with_only(accident: Accident, names: [Text]) -> Accident {
  coverages = accident.coverages.filter(each => names.has(each.name))
  if accident.cap is :whole(cap) and 0 < coverages.size < accident.coverages.size {
    Accident { ..accident, coverages, cap: :shared(cap, accident.coverages) }
  } else {
    Accident { ..accident, coverages }
  }
}

// Its figures before any cap.
pub spec fn Accident.own_at(self, date: Date) -> Cents {
  Cents {
    paid: @cents_moved_by(date, :payment),
    recovered: @cents_moved_by(date, :recovery),
    reserve: @cents_reserved_at(date),
  }
}

pub spec fn Accident.own_cost_at(self, date: Date) -> Int {
  @coverages.sum(each => each.cents_of_cost_at(date))
}

// Its figures after any cap.
pub spec fn Accident.counted_at(self, date: Date) -> Cents {
  opaque

  match @cap {
    :uncapped => @own_at(date)
    :whole(cap) => capping.capped_cents(@own_at(date), cap)
    :shared(cap, sharers) => share_of(@coverages.map(each => each.name), sharers, cap, date)
  }
}

// What the named coverages have between them, of an accident's capped figures.
pub spec fn share_of(names: [Text], sharers: [Coverage], cap: Cap, date: Date) -> Cents {
  shares = capping.cent_shares(sharers.map(each => each.cents_at(date)), cap)
  money.total_cents(range_list(0, sharers.size)
    .map(at => if names.has(sharers[at].name) { shares[at] } else { Cents {} }))
}

pub spec fn AccidentYear.counted_cost_at(self, date: Date) -> Int {
  @accidents.sum(accident => accident.counted_at(date).cost())
}

pub spec fn AccidentYear.stands_at(self, date: Date, balance: Balance) -> Bool {
  balance.paid.units == @accidents.sum(accident => accident.counted_at(date).paid)
    and balance.recovered.units == @accidents.sum(accident => accident.counted_at(date).recovered)
    and balance.reserve.units == @accidents.sum(accident => accident.counted_at(date).reserve)
}
