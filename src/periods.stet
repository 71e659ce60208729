// Finds a coverage's open periods, and tells real reopenings from clerical ones.
part proofs/periods

import time { Date }
import ./coverage { Posting }
import ./money { Money }
import ./reserves
import ./transactions { Action, ClaimNumber }

// Why a coverage was opened. Every reopening but `renewed_work` is clerical.
pub table Cause | label: Str {
  first_report  | "first report"
  renewed_work  | "real: renewed work"
  recovery_only | "clerical: recovery only"
  same_day      | "clerical: closing undone the same day"
  duplicate     | "clerical: duplicate claim number"
  no_work       | "clerical: no new payment or reserve"
}

pub data Period {
  number: ClaimNumber,  // the claim that opened it
  opened: Date,
  closed: Date?,
  cause: Cause,
  paid: Money,
  recovered: Money,
  undone_closings: List<UndoneClosing>,
  start: Size,  // where it lies in the ledger
  end: Size,
}

// A closing that's undone on the same day doesn't end a period.
pub data UndoneClosing { date: Date, number: ClaimNumber }

pub data Reopening { date: Date, number: ClaimNumber, cause: Cause }

// Where a period lies in the ledger.
type Span { start: Size, end: Size, is_new_number: Bool, undone_closings: List<UndoneClosing> = [] }

pub fn find(ledger: [Posting]) -> List<Period> {
  // The periods are in order, and have every row that leaves the coverage open.
  claim every at, period in result {
    is_period(ledger, period.start, period.end) and (at == 0 or result[at - 1].end <= period.start)
  }

  claim every at, posting in ledger {
    if posting.leaves_open {
      any period in result { period.start <= at < period.end }
    }
  }

  claim every period in result { period.describes(ledger) }

  // A claim reopened only to record a recovery isn't counted as renewed work.
  claim every period in result {
    if ledger[period.start..period.end].all(posting => is_paperwork(posting.entry.row.action)) {
      period.cause != :renewed_work
    }
  }

  spans(ledger).map(span => period_of(ledger, span))
}

fn period_of(ledger: [Posting], span: Span) -> Period {
  claim result.start == span.start and result.end == span.end
  claim if span.start < span.end and span.is_new_number == begins_duplicate(ledger, span.start) {
    result.describes(ledger)
  }

  postings = ledger[span.start..span.end]
  first = ledger[span.start].entry.row
  last = ledger[span.end - 1]
  closed = if last.leaves_open { none } else { some(last.date()) }
  is_brief = closed == some(first.stamp.date)
  Period {
    number: first.number,
    opened: first.stamp.date,
    closed,
    cause: if span.start == 0 {
      :first_report
    } else {
      judge_reopening(postings, span.is_new_number, is_brief)
    },
    paid: postings.sum(posting => posting.change.paid),
    recovered: postings.sum(posting => posting.change.recovered),
    undone_closings: span.undone_closings,
    start: span.start,
    end: span.end,
  }
}

pub fn reopenings(ledger: [Posting]) -> List<Reopening> {
  // Each later period is listed once with its verdict, and an undone closing is never real.
  claim if find(ledger) returns all {
    every cause: Cause {
      if cause is not :first_report | :same_day {
        result.count(each => each.cause == cause) == all.count(period => period.cause == cause)
      }
    }
  }

  var found = List<Reopening>()
  for period in find(ledger) {
    if period.cause != :first_report {
      found.push(Reopening { date: period.opened, number: period.number, cause: period.cause })
    }

    for undone in period.undone_closings {
      found.push(Reopening { date: undone.date, number: undone.number, cause: :same_day })
    }
  }

  found
}

fn spans(ledger: [Posting]) -> List<Span> {
  claim are_spans_up_to(result, ledger, ledger.size)

  var found = List<Span>(), openers = Set<ClaimNumber>(), was_open = false
  for at, posting in ledger {
    invariant was_open == (at > 0 and ledger[at - 1].leaves_open)
    invariant every number: ClaimNumber { openers.has(number) == has_opened(ledger, at, number) }
    invariant are_spans_up_to(found, ledger, at)
    invariant latest_open(ledger, at)
      == if found.last() is some(last) {
        some(if was_open { last.end - 1 } else { last.end - 2 })
      } else {
        none
      }

    invariant if was_open { found.last()?.end == some(at) }

    row = posting.entry.row
    if posting.leaves_open and not was_open {
      if found.last() is some(last) and ledger[last.end - 1].date() == posting.date() {
        found[found.size - 1].undone_closings.push(UndoneClosing {
          date: posting.date(),
          number: row.number,
        })
      } else {
        is_new_number = row.action is :open and not openers.has(row.number)
        found.push(Span { start: at, end: at, is_new_number })
      }
    }

    if was_open or posting.leaves_open { found[found.size - 1].end = at + 1 }
    if row.action is :open | :reopen { openers.add(row.number) }
    was_open = posting.leaves_open
  }

  found
}

// Judges a reopening by what happened before the coverage closed again. `is_brief` says that it
// closed on the day that it opened.
fn judge_reopening(postings: [Posting], is_new_number: Bool, is_brief: Bool) -> Cause {
  // A claim reopened only to record a recovery isn't counted as renewed work.
  claim if postings.all(posting => is_paperwork(posting.entry.row.action)) {
    result != :renewed_work
  }

  // A reopening that paid out new money is never dismissed as clerical.
  claim if postings.sum(posting => posting.entry.amount_counted(:payment)) > 0 {
    result == :renewed_work
  }

  claim is_verdict(result, postings, is_new_number, is_brief)

  paid = postings.sum(posting => posting.entry.amount_counted(:payment))
  has_estimate =
    postings.any(posting => posting.entry.row.action is :estimate(amount) and amount > 0)
  has_recovery = postings.any(posting => posting.change.recovered != 0)
  cause_of(paid > 0, is_new_number, has_estimate and not is_brief, has_recovery)
}

table cause_of(
  has_paid: Bool,
  is_new_number: Bool,
  has_reserved: Bool,
  has_recovery: Bool,
) -> Cause {
  true | _    | _    | _    => :renewed_work
  _    | true | _    | _    => :duplicate
  _    | _    | true | _    => :renewed_work
  _    | _    | _    | true => :recovery_only
  _    | _    | _    | _    => :no_work
}

spec fn is_paperwork(action: Action) -> Bool {
  match action {
    :open | :reopen | :close => true
    :estimate(amount) => amount == 0
    :transfer(transfer) => transfer.direction is :recovery
  }
}

// A period begins when a closed coverage is opened, unless it was closed that very day.
spec fn begins_period(ledger: [Posting], at: Int) -> Bool {
  posting = ledger.get(at) else return false
  latest = latest_open(ledger, at) else return posting.leaves_open
  posting.leaves_open and latest + 1 < at and ledger[latest + 1].date() != posting.date()
}

spec fn latest_open(ledger: [Posting], end: Int) -> Int? {
  claim if result is some(at) { 0 <= at < end and at < ledger.size }

  posting = ledger.get(end - 1) else return none
  if posting.leaves_open { end - 1 } else { latest_open(ledger, end - 1) }
}

// It ends with the row that closes the coverage, or else with the ledger.
spec fn is_period(ledger: [Posting], start: Int, end: Int) -> Bool {
  0 <= start < end <= ledger.size
    and (every at in start..end { begins_period(ledger, at) == (at == start) })
    and if ledger[end - 1].leaves_open {
      end == ledger.size
    } else {
      start < end - 1 and ledger[end - 2].leaves_open
    }
}

// A duplicate begins with an `open` row, from a number that has never had the coverage open.
spec fn begins_duplicate(ledger: [Posting], at: Int) -> Bool {
  row = ledger.get(at)?.entry.row else return false
  row.action is :open and not has_opened(ledger, at, row.number)
}

spec fn has_opened(ledger: [Posting], end: Int, number: ClaimNumber) -> Bool {
  any at, posting in ledger { at < end and reserves.opens(posting.entry, number) }
}

spec fn Period.describes(self, ledger: [Posting]) -> Bool {
  if not (@start < @end <= ledger.size) { return false }
  (first, last, postings) = (ledger[@start], ledger[@end - 1], ledger[@start..@end])
  @number == first.entry.row.number
    and @opened == first.date()
    and @closed == (if last.leaves_open { none } else { some(last.date()) })
    and @paid.units == postings.sum(posting => posting.change.paid.units)
    and @recovered.units == postings.sum(posting => posting.change.recovered.units)
    and if @start == 0 {
      @cause == :first_report
    } else {
      is_verdict(@cause, postings, begins_duplicate(ledger, @start), @closed == some(@opened))
    }
}

spec fn is_verdict(cause: Cause, postings: [Posting], is_duplicate: Bool, is_brief: Bool) -> Bool {
  pays_more = postings.sum(posting => posting.entry.cents_moved(:payment)) > 0
  sets_reserve = any posting in postings {
    posting.entry.row.action is :estimate(amount) and amount > 0
  }

  is_real = pays_more or (sets_reserve and not is_brief and not is_duplicate)
  recovers = any posting in postings { posting.change.recovered != 0 }
  match cause {
    :renewed_work => is_real
    :duplicate => not is_real and is_duplicate
    :recovery_only => not is_real and not is_duplicate and recovers
    :no_work => not is_real and not is_duplicate and not recovers
    :first_report | :same_day => false
  }
}
