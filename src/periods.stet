// Finds a coverage's open periods, and tells real reopenings from clerical ones.
part shared_recoveries, proofs/periods

import time { Date }
import ./coverage { Coverage, Posting }
import ./evidence { Evidence, Recoveries, RecoveryFact }
import ./money { Money }
import ./reserves
import ./transactions { ClaimNumber }

// Why a coverage was opened. Every reopening but `renewed_work` is clerical.
pub table Cause | label: Str {
  first_report  | "first report"
  renewed_work  | "real: renewed work"
  recovery_only | "clerical: recovery only"
  same_day      | "clerical: closing undone the same day"
  duplicate     | "clerical: duplicate claim number"
  no_work       | "clerical: no new payment or reserve"
}

pub data Period {
  number: ClaimNumber,  // the claim that opened it
  opened: Date,
  closed: Date?,
  cause: Cause,
  paid: Money,
  recovered: Money,
  undone_closings: List<UndoneClosing>,
  start: Size,  // where it lies in the ledger
  end: Size,
}

// A closing that's undone on the same day doesn't end a period.
pub data UndoneClosing { date: Date, number: ClaimNumber }

pub data Reopening { date: Date, number: ClaimNumber, cause: Cause }

// Where a period lies in the ledger.
type Span { start: Size, end: Size, undone_closings: List<UndoneClosing> = [] }

pub fn find(ledger: [Posting], shared: SharedRecoveries) -> List<Period> {
  proved require shared.can_judge(ledger)

  // The periods are in order, and have every row that leaves the coverage open.
  claim every at, period in result {
    is_period(ledger, period.start, period.end) and (at == 0 or result[at - 1].end <= period.start)
  }

  claim every at, posting in ledger {
    if posting.leaves_open {
      any period in result { period.start <= at < period.end }
    }
  }

  claim every period in result { period.describes(ledger, shared) }

  // A claim reopened only to record a recovery isn't counted as renewed work, even if a duplicate
  // turns up meanwhile, with an estimate and copies of old payments.
  claim every period in result {
    if ledger[period.start..period.end].all(
      posting => is_paperwork(posting, ledger, period.start)
    ) {
      period.cause != :renewed_work
    }
  }

  // Nor is one number's reopening that has a recovery and closes without paying, whatever it
  // reserved, even if the recovery is on another coverage that it reopened that day.
  claim every period in result {
    if period.recovers_alone_and_closes(ledger, shared) { period.cause != :renewed_work }
  } by {
    own_recovery_counts(period, ledger, shared)
  }

  // A reopening that paid out new money is never dismissed as clerical.
  claim every period in result {
    if period.pays_while_open(ledger) { period.cause is :first_report | :renewed_work }
  }

  arrivals = arrivals_in(ledger)
  spans(ledger).map(span => period_of(ledger, span, arrivals, shared))
}

// Where each claim number first opens the coverage.
fn arrivals_in(ledger: [Posting]) -> Map<ClaimNumber, Size> {
  claim are_arrivals_of(result, ledger)

  var arrivals = Map<ClaimNumber, Size>()
  for at, posting in ledger {
    row = posting.entry.row
    if row.action is :open | :reopen and not arrivals.has(row.number) { arrivals[row.number] = at }
  }

  arrivals
}

fn period_of(
  ledger: [Posting],
  span: Span,
  arrivals: Map<ClaimNumber, Size>,
  shared: SharedRecoveries,
) -> Period {
  proved require are_arrivals_of(arrivals, ledger)
  proved require span.start < span.end <= ledger.size
  proved require shared.by_occasion.is_empty() or shared.has_those_of(ledger, span)
  claim result.start == span.start and result.end == span.end and result.describes(ledger, shared)

  postings = ledger[span.start..span.end]
  first = ledger[span.start].entry.row
  last = ledger[span.end - 1]
  closed = if last.leaves_open { none } else { some(last.date()) }
  Period {
    number: first.number,
    opened: first.stamp.date,
    closed,
    cause: if span.start == 0 {
      :first_report
    } else {
      judge_reopening(ledger, span, arrivals, shared)
    },
    paid: postings.sum(posting => posting.change.paid),
    recovered: postings.sum(posting => posting.change.recovered),
    undone_closings: span.undone_closings,
    start: span.start,
    end: span.end,
  }
}

pub fn reopenings(ledger: [Posting], shared: SharedRecoveries) -> List<Reopening> {
  proved require shared.can_judge(ledger)

  // Each later period is listed once with its verdict, and an undone closing is never real.
  claim if find(ledger, shared) returns all {
    every cause: Cause {
      if cause is not :first_report | :same_day {
        result.count(each => each.cause == cause) == all.count(period => period.cause == cause)
      }
    }
  }

  var found = List<Reopening>()
  for period in find(ledger, shared) {
    if period.cause != :first_report {
      found.push(Reopening { date: period.opened, number: period.number, cause: period.cause })
    }

    for undone in period.undone_closings {
      found.push(Reopening { date: undone.date, number: undone.number, cause: :same_day })
    }
  }

  found
}

fn spans(ledger: [Posting]) -> List<Span> {
  claim are_spans_up_to(result, ledger, ledger.size)

  var found = List<Span>(), was_open = false
  for at, posting in ledger {
    invariant was_open == (at > 0 and ledger[at - 1].leaves_open)
    invariant are_spans_up_to(found, ledger, at)
    invariant latest_open(ledger, at)
      == if found.last() is some(last) {
        some(if was_open { last.end - 1 } else { last.end - 2 })
      } else {
        none
      }

    invariant if was_open { found.last()?.end == some(at) }

    row = posting.entry.row
    if posting.leaves_open and not was_open {
      if found.last() is some(last) and ledger[last.end - 1].date() == posting.date() {
        found[found.size - 1].undone_closings.push(UndoneClosing {
          date: posting.date(),
          number: row.number,
        })
      } else {
        found.push(Span { start: at, end: at })
      }
    }

    if was_open or posting.leaves_open { found[found.size - 1].end = at + 1 }
    was_open = posting.leaves_open
  }

  found
}

// Judges a reopening by what happened before the coverage closed again. Reserves are judged for
// each claim number, so that a duplicate's rows can't change the verdict on another's.
fn judge_reopening(
  ledger: [Posting],
  span: Span,
  arrivals: Map<ClaimNumber, Size>,
  shared: SharedRecoveries,
) -> Cause {
  proved require are_arrivals_of(arrivals, ledger)
  proved require 0 < span.start < span.end <= ledger.size
  proved require shared.by_occasion.is_empty() or shared.has_those_of(ledger, span)
  claim is_verdict(result, ledger, span.start, span.end, shared)

  postings = ledger[span.start..span.end]
  numbers = Set.of(postings.map(posting => posting.entry.row.number[..]))
  own = span.evidence(ledger, arrivals)

  // What an occasion shares includes this period's own. A lone coverage shares nothing.
  recoveries = shared.by_occasion.get(occasion_of(postings[0])) else own.recoveries
  prove every fact: RecoveryFact {
    recoveries.has(fact) == shows_or_shares(ledger, span.start, span.end, shared, fact)
  }

  cause_of(
    has_paid: own.paid > 0,
    has_reserved: numbers.any(
      number => not span.has_duplicate(number, ledger, arrivals)
        and has_reserved(postings, number)
        and not (recoveries.has(:row_by(number)) and has_closed(postings, number))
    ),
    is_new_number: span.has_duplicate(postings[0].entry.row.number, ledger, arrivals),
    has_recovered: recoveries.has(:has_recovered),
  )
}

fn Span.evidence(self, ledger: [Posting], arrivals: Map<ClaimNumber, Size>) -> Evidence {
  proved require are_arrivals_of(arrivals, ledger)
  proved require @start < @end <= ledger.size
  claim result.is_of(ledger[@start..@end], duplicates_in(ledger, @start, @end), @end - @start)

  postings = ledger[@start..@end]
  numbers = postings.map(posting => posting.entry.row.number)
  duplicates = numbers.filter(number => @has_duplicate(number, ledger, arrivals))
  prove duplicates == duplicates_in(ledger, @start, @end)
  evidence.gather(postings, duplicates)
}

fn Span.has_duplicate(
  self,
  number: ClaimNumber,
  ledger: [Posting],
  arrivals: Map<ClaimNumber, Size>,
) -> Bool {
  proved require are_arrivals_of(arrivals, ledger)
  claim result == is_duplicate_from(ledger, @start, number)

  arrivals.get(number) is some(at) and at >= @start and ledger[at].entry.row.action is :open
}

// Whether a number set a reserve, and didn't close on the day that it opened.
fn has_reserved(postings: [Posting], number: ClaimNumber) -> Bool {
  claim result == (sets_reserve(postings, number) and not is_brief(postings, number))

  has_estimate =
    postings.any(each => each.action_by(number) is some(:estimate(amount)) and amount > 0)
  latest = postings.find_last_where(each => each.action_by(number) is some(:open | :reopen))
    else return has_estimate
  day = postings[latest].date()
  opened_earlier =
    postings.any(each => each.action_by(number) is some(:open | :reopen) and each.date() != day)
  closed_that_day =
    postings[latest..].any(each => each.action_by(number) is some(:close) and each.date() == day)
  has_estimate and (opened_earlier or not closed_that_day)
}

fn has_closed(postings: [Posting], number: ClaimNumber) -> Bool {
  claim result == ends_closed(postings, number)

  closing =
    postings.find_last_where(each => each.action_by(number) is some(:close)) else return false
  not postings[closing..].any(each => each.action_by(number) is some(:open | :reopen))
}

table cause_of(
  has_paid: Bool,
  has_reserved: Bool,
  is_new_number: Bool,
  has_recovered: Bool,
) -> Cause {
  true | _    | _    | _    => :renewed_work
  _    | true | _    | _    => :renewed_work
  _    | _    | true | _    => :duplicate
  _    | _    | _    | true => :recovery_only
  _    | _    | _    | _    => :no_work
}

// `start` is where the posting's period begins.
spec fn is_paperwork(posting: Posting, ledger: [Posting], start: Int) -> Bool {
  row = posting.entry.row
  match row.action {
    :open | :reopen | :close => true
    :estimate(amount) => amount == 0 or is_duplicate_from(ledger, start, row.number)
    :transfer(_) => posting.entry.cents_moved(:payment) == 0
  }
}

spec fn Period.recovers_alone_and_closes(
  self,
  ledger: [Posting],
  shared: SharedRecoveries,
) -> Bool {
  opaque

  if not (@start < @end <= ledger.size) { return false }
  (last, postings) = (ledger[@end - 1].entry.row, ledger[@start..@end])
  last.action is :close
    and (every posting in postings { posting.entry.row.number == last.number })
    and (shared.has(Occasion { number: @number, date: @opened }, :row_by(@number))
      or any posting in postings {
        posting.entry.row.action is :transfer(transfer) and transfer.direction is :recovery
      })
    and postings.sum(posting => posting.entry.cents_moved(:payment)) <= 0
}

// It pays out more, and either has no duplicate, or each number that pays has the coverage open.
spec fn Period.pays_while_open(self, ledger: [Posting]) -> Bool {
  if not (@start < @end <= ledger.size) { return false }
  postings = ledger[@start..@end]
  postings.sum(posting => posting.entry.cents_moved(:payment)) > 0
    and (duplicates_in(ledger, @start, @end).is_empty() or every at, posting in postings {
      posting.entry.cents_moved(:payment) == 0
        or evidence.has_open(postings, at, posting.entry.row.number)
    })
}

// A period begins when a closed coverage is opened, unless it was closed that very day.
spec fn begins_period(ledger: [Posting], at: Int) -> Bool {
  posting = ledger.get(at) else return false
  latest = latest_open(ledger, at) else return posting.leaves_open
  posting.leaves_open and latest + 1 < at and ledger[latest + 1].date() != posting.date()
}

spec fn latest_open(ledger: [Posting], end: Int) -> Int? {
  claim if result is some(at) { 0 <= at < end and at < ledger.size }

  posting = ledger.get(end - 1) else return none
  if posting.leaves_open { end - 1 } else { latest_open(ledger, end - 1) }
}

// It ends with the row that closes the coverage, or else with the ledger.
spec fn is_period(ledger: [Posting], start: Int, end: Int) -> Bool {
  0 <= start < end <= ledger.size
    and (every at in start..end { begins_period(ledger, at) == (at == start) })
    and if ledger[end - 1].leaves_open {
      end == ledger.size
    } else {
      start < end - 1 and ledger[end - 2].leaves_open
    }
}

// A number is a duplicate in the period where it first opens the coverage, if that's an `open` row.
spec fn is_duplicate_from(ledger: [Posting], start: Int, number: ClaimNumber) -> Bool {
  any at, posting in ledger {
    row = posting.entry.row
    at >= start
      and row.number == number
      and row.action is :open
      and not has_opened(ledger, at, number)
  }
}

spec fn duplicates_in(ledger: [Posting], start: Int, end: Int) -> [ClaimNumber] {
  require 0 <= start <= end <= ledger.size

  ledger[start..end]
    .map(posting => posting.entry.row.number)
    .filter(number => is_duplicate_from(ledger, start, number))
}

spec fn period_shows(ledger: [Posting], start: Int, end: Int, fact: RecoveryFact) -> Bool {
  require 0 <= start <= end <= ledger.size

  evidence.shows(ledger[start..end], duplicates_in(ledger, start, end), end - start, fact)
}

spec fn shows_or_shares(
  ledger: [Posting],
  start: Int,
  end: Int,
  shared: SharedRecoveries,
  fact: RecoveryFact,
) -> Bool {
  opaque

  require 0 <= start < end <= ledger.size

  occasion = Occasion { number: ledger[start].entry.row.number, date: ledger[start].date() }
  period_shows(ledger, start, end, fact) or shared.has(occasion, fact)
}

spec fn has_opened(ledger: [Posting], end: Int, number: ClaimNumber) -> Bool {
  any at, posting in ledger { at < end and reserves.opens(posting.entry, number) }
}

spec fn Period.describes(self, ledger: [Posting], shared: SharedRecoveries) -> Bool {
  if not (@start < @end <= ledger.size) { return false }
  (first, last, postings) = (ledger[@start], ledger[@end - 1], ledger[@start..@end])
  @number == first.entry.row.number
    and @opened == first.date()
    and @closed == (if last.leaves_open { none } else { some(last.date()) })
    and @paid.units == postings.sum(posting => posting.change.paid.units)
    and @recovered.units == postings.sum(posting => posting.change.recovered.units)
    and if @start == 0 {
      @cause == :first_report
    } else {
      is_verdict(@cause, ledger, @start, @end, shared)
    }
}

spec fn sets_reserve(postings: [Posting], number: ClaimNumber) -> Bool {
  any posting in postings {
    posting.entry.row.number == number
      and posting.entry.row.action is :estimate(amount)
      and amount > 0
  }
}

// A closing by the number follows every opening of its own.
spec fn ends_closed(postings: [Posting], number: ClaimNumber) -> Bool {
  any end, closing in postings {
    reserves.closes(closing.entry, number) and every at, posting in postings {
      if reserves.opens(posting.entry, number) { at < end }
    }
  }
}

// The number opens the coverage, and one closing of its own follows every opening on the same day.
spec fn is_brief(postings: [Posting], number: ClaimNumber) -> Bool {
  any end, closing in postings {
    reserves.closes(closing.entry, number)
      and has_opened(postings, end, number)
      and every at, posting in postings {
        if reserves.opens(posting.entry, number) { at < end and posting.date() == closing.date() }
      }
  }
}

spec fn is_verdict(
  cause: Cause,
  ledger: [Posting],
  start: Int,
  end: Int,
  shared: SharedRecoveries,
) -> Bool {
  if not (0 <= start < end <= ledger.size) { return false }
  (postings, duplicates) = (ledger[start..end], duplicates_in(ledger, start, end))
  pays_more = evidence.cents_paid(postings, duplicates, postings.size) > 0
  is_real = pays_more or any number: ClaimNumber {
    sets_reserve(postings, number)
      and not is_brief(postings, number)
      and not (shows_or_shares(ledger, start, end, shared, :row_by(number))
        and ends_closed(postings, number))
      and not is_duplicate_from(ledger, start, number)
  }

  is_duplicate = is_duplicate_from(ledger, start, ledger[start].entry.row.number)
  has_recovered = shows_or_shares(ledger, start, end, shared, :has_recovered)
  match cause {
    :renewed_work => is_real
    :duplicate => not is_real and is_duplicate
    :recovery_only => not is_real and not is_duplicate and has_recovered
    :no_work => not is_real and not is_duplicate and not has_recovered
    :first_report | :same_day => false
  }
}
