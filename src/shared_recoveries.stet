// Coverages that one number reopens on one day are judged with each other's recovery rows.
part of periods

// The number that began a reopened period, and the day.
data Occasion { number: ClaimNumber, date: Date }

pub type SharedRecoveries {
  recoverers: Set<(Occasion, ClaimNumber)> = Set(),  // who has a recovery row in those periods
  recovered: Set<Occasion> = Set(),                  // where such a row changed the figures
}

// Takes all of an accident's coverages, so that picking some of them changes no verdict.
pub fn SharedRecoveries.of(coverages: [Coverage]) -> SharedRecoveries {
  claim result.are_of(coverages)

  var shared = SharedRecoveries {}
  if coverages.size == 1 { return shared }
  for at, each in coverages {
    invariant every done in coverages[..at] { shared.has_all_of(done.ledger) }
    invariant shared.are_only_of(coverages[..at])

    shared.add(each.ledger)
  }

  shared
}

fn SharedRecoveries.add(edit self, ledger: [Posting]) {
  claim @has_all_of(ledger)
  claim every key in (old self).recoverers { @recoverers.has(key) }
  claim every key in (old self).recovered { @recovered.has(key) }
  claim every key in @recoverers {
    (old self).recoverers.has(key) or has_recoverer(ledger, key.0, key.1)
  }

  claim every key in @recovered { (old self).recovered.has(key) or has_recovered(ledger, key) }

  (all, arrivals) = (spans(ledger), arrivals_in(ledger))
  for at, span in all {
    invariant every done in all[..at] { @has_those_of(ledger, done) }
    invariant every key in (old self).recoverers { @recoverers.has(key) }
    invariant every key in (old self).recovered { @recovered.has(key) }
    invariant every key in @recoverers {
      (old self).recoverers.has(key) or has_recoverer(ledger, key.0, key.1)
    }

    invariant every key in @recovered {
      (old self).recovered.has(key) or has_recovered(ledger, key)
    }

    if span.start == 0 { continue }
    (found, occasion) = (span.evidence(ledger, arrivals), occasion_of(ledger[span.start]))
    prove is_reopening_on(occasion, ledger, span.start, span.end)
    prove every number: ClaimNumber {
      if found.recoverers.has(number) { has_recoverer(ledger, occasion, number) }
    }

    @include(occasion, found)
    prove @has_those_of(ledger, span)
  }
}

fn SharedRecoveries.include(edit self, occasion: Occasion, found: Evidence) {
  claim every key: (Occasion, ClaimNumber) {
    @recoverers.has(key)
      == ((old self).recoverers.has(key) or (key.0 == occasion and found.recoverers.has(key.1)))
  }

  claim every other: Occasion {
    @recovered.has(other)
      == ((old self).recovered.has(other) or (other == occasion and found.has_recovered))
  }

  @recoverers.extend(found.recoverers.keys().map(number => (occasion, number)))
  if found.has_recovered { @recovered.add(occasion) }
}

fn occasion_of(first: Posting) -> Occasion {
  Occasion { number: first.entry.row.number, date: first.date() }
}

// They're those of the reopened periods, and no others. A lone coverage has nobody to share with.
pub spec fn SharedRecoveries.are_of(self, coverages: [Coverage]) -> Bool {
  @are_only_of(coverages)
    and (coverages.size == 1 or every each in coverages { @has_all_of(each.ledger) })
}

spec fn SharedRecoveries.has_all_of(self, ledger: List<Posting>) -> Bool {
  if spans(ledger) returns all {
    every span in all { @has_those_of(ledger, span) }
  }
}

spec fn SharedRecoveries.has_those_of(self, ledger: [Posting], span: Span) -> Bool {
  if not (0 < span.start < span.end <= ledger.size) { return true }
  (postings, duplicates) =
    (ledger[span.start..span.end], duplicates_in(ledger, span.start, span.end))
  occasion = occasion_of(ledger[span.start])
  (@recovered.has(occasion) or not evidence.recovers(postings, duplicates, postings.size))
    and every number: ClaimNumber {
      if evidence.books_recovery(postings, duplicates, postings.size, number) {
        @recoverers.has((occasion, number))
      }
    }
}

spec fn SharedRecoveries.are_only_of(self, coverages: [Coverage]) -> Bool {
  (every key in @recoverers {
    any each in coverages { has_recoverer(each.ledger, key.0, key.1) }
  })
    and every occasion in @recovered {
      any each in coverages { has_recovered(each.ledger, occasion) }
    }
}

spec fn has_recoverer(ledger: [Posting], occasion: Occasion, number: ClaimNumber) -> Bool {
  opaque

  any start in 0..ledger.size {
    any end in start..ledger.size + 1 {
      is_reopening_on(occasion, ledger, start, end)
        and evidence.books_recovery(
          ledger[start..end],
          duplicates_in(ledger, start, end),
          end - start,
          number,
        )
    }
  }
}

spec fn has_recovered(ledger: [Posting], occasion: Occasion) -> Bool {
  any start in 0..ledger.size {
    any end in start..ledger.size + 1 {
      is_reopening_on(occasion, ledger, start, end)
        and evidence.recovers(ledger[start..end], duplicates_in(ledger, start, end), end - start)
    }
  }
}

spec fn is_reopening_on(occasion: Occasion, ledger: [Posting], start: Int, end: Int) -> Bool {
  start > 0
    and is_period(ledger, start, end)
    and ledger[start].entry.row.number == occasion.number
    and ledger[start].date() == occasion.date
}
