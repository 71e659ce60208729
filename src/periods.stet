// Finds a coverage's open periods, and tells real reopenings from clerical ones.
import time { Date }
import ./coverage { Posting }
import ./money { Money }
import ./transactions { Action, ClaimNumber }

// Why a coverage was opened. Every reopening but `renewed_work` is clerical.
pub table Cause | label: Str {
  first_report  | "first report"
  renewed_work  | "real: renewed work"
  recovery_only | "clerical: recovery only"
  same_day      | "clerical: closing undone the same day"
  duplicate     | "clerical: duplicate claim number"
  no_work       | "clerical: no new payment or reserve"
}

pub data Period {
  number: ClaimNumber,  // the claim that opened it
  opened: Date,
  closed: Date?,
  cause: Cause,
  paid: Money,
  recovered: Money,
  undone_closings: List<UndoneClosing>,
}

// A closing that's undone on the same day doesn't end a period.
pub data UndoneClosing { date: Date, number: ClaimNumber }

pub data Reopening { date: Date, number: ClaimNumber, cause: Cause }

// Where a period lies in the ledger.
type Span { start: Size, end: Size, is_new_number: Bool, undone_closings: List<UndoneClosing> = [] }

pub fn find(ledger: [Posting]) -> List<Period> {
  spans(ledger).map(span => {
    postings = ledger[span.start..span.end]
    first = ledger[span.start].entry.row
    last = ledger[span.end - 1]
    closed = if last.leaves_open { none } else { some(last.date()) }
    is_brief = closed == some(first.stamp.date)
    Period {
      number: first.number,
      opened: first.stamp.date,
      closed,
      cause: if span.start == 0 {
        :first_report
      } else {
        judge_reopening(postings, span.is_new_number, is_brief)
      },
      paid: postings.sum(posting => posting.change.paid),
      recovered: postings.sum(posting => posting.change.recovered),
      undone_closings: span.undone_closings,
    }
  })
}

pub fn reopenings(ledger: [Posting]) -> List<Reopening> {
  var found = List<Reopening>()
  for period in find(ledger) {
    if period.cause != :first_report {
      found.push(Reopening { date: period.opened, number: period.number, cause: period.cause })
    }

    for undone in period.undone_closings {
      found.push(Reopening { date: undone.date, number: undone.number, cause: :same_day })
    }
  }

  found
}

fn spans(ledger: [Posting]) -> List<Span> {
  var found = List<Span>(), openers = Set<ClaimNumber>(), was_open = false
  for at, posting in ledger {
    row = posting.entry.row
    if posting.leaves_open and not was_open {
      if found.last() is some(last) and ledger[last.end - 1].date() == posting.date() {
        found[found.size - 1].undone_closings.push(UndoneClosing {
          date: posting.date(),
          number: row.number,
        })
      } else {
        is_new_number = row.action is :open and not openers.has(row.number)
        found.push(Span { start: at, end: at, is_new_number })
      }
    }

    if was_open or posting.leaves_open { found[found.size - 1].end = at + 1 }
    if row.action is :open | :reopen { openers.add(row.number) }
    was_open = posting.leaves_open
  }

  found
}

// Judges a reopening by what happened before the coverage closed again. `is_brief` says that it
// closed on the day that it opened.
fn judge_reopening(postings: [Posting], is_new_number: Bool, is_brief: Bool) -> Cause {
  // A claim reopened only to record a recovery isn't counted as renewed work.
  claim if postings.all(posting => is_paperwork(posting.entry.row.action)) {
    result != :renewed_work
  }

  // A reopening that paid out new money is never dismissed as clerical.
  claim if postings.sum(posting => posting.entry.amount_counted(:payment)) > 0 {
    result == :renewed_work
  }

  paid = postings.sum(posting => posting.entry.amount_counted(:payment))
  has_estimate =
    postings.any(posting => posting.entry.row.action is :estimate(amount) and amount > 0)
  has_recovery = postings.any(posting => posting.change.recovered != 0)
  cause_of(paid > 0, is_new_number, has_estimate and not is_brief, has_recovery)
}

table cause_of(
  has_paid: Bool,
  is_new_number: Bool,
  has_reserved: Bool,
  has_recovery: Bool,
) -> Cause {
  true | _    | _    | _    => :renewed_work
  _    | true | _    | _    => :duplicate
  _    | _    | true | _    => :renewed_work
  _    | _    | _    | true => :recovery_only
  _    | _    | _    | _    => :no_work
}

spec fn is_paperwork(action: Action) -> Bool {
  match action {
    :open | :reopen | :close => true
    :estimate(amount) => amount == 0
    :transfer(transfer) => transfer.direction is :recovery
  }
}
