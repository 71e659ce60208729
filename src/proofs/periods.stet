// The invariant of `spans`, what `arrivals_in` returns, and the lemma of `find`.
part of periods

// These are the spans of the first `done` postings.
spec fn are_spans_up_to(found: [Span], ledger: [Posting], done: Int) -> Bool {
  done <= ledger.size
    and (every at, span in found {
      span.is_period_up_to(ledger, done) and (at == 0 or found[at - 1].end <= span.start)
    })
    and every at in 0..done {
      if ledger[at].leaves_open {
        any span in found { span.start <= at < span.end }
      }
    }
}

spec fn Span.is_period_up_to(self, ledger: [Posting], done: Int) -> Bool {
  @start < @end <= done <= ledger.size
    and (every at in @start..@end { begins_period(ledger, at) == (at == @start) })
    and if ledger[@end - 1].leaves_open {
      @end == done
    } else {
      @start < @end - 1 and ledger[@end - 2].leaves_open
    }
}

spec fn are_arrivals_of(arrivals: Map<ClaimNumber, Size>, ledger: [Posting]) -> Bool {
  every number: ClaimNumber {
    if arrivals.get(number) is some(at) {
      at < ledger.size
        and reserves.opens(ledger[at].entry, number)
        and not has_opened(ledger, at, number)
    } else {
      not has_opened(ledger, ledger.size, number)
    }
  }
}

proof fn own_recovery_counts(period: Period, ledger: [Posting], shared: SharedRecoveries) {
  require period.describes(ledger, shared)
  claim if period.recovers_alone_and_closes(ledger, shared) {
    not is_verdict(:renewed_work, ledger, period.start, period.end, shared)
  }

  if period.recovers_alone_and_closes(ledger, shared) {
    // No other number is a duplicate here, so every row counts.
    prove every number in duplicates_in(ledger, period.start, period.end) {
      number == ledger[period.end - 1].entry.row.number
    }
  }
}
