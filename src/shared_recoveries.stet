// Coverages that one number reopens on one day are judged with each other's recovery rows.
part of periods

// The number that began a reopened period, and the day.
data Occasion { number: ClaimNumber, date: Date }

// What the periods of each occasion have between them.
pub type SharedRecoveries { by_occasion: Map<Occasion, Recoveries> = Map() }

// Takes all of an accident's coverages, so that picking some of them changes no verdict.
pub fn SharedRecoveries.of(coverages: [Coverage]) -> SharedRecoveries {
  claim result.are_of(coverages)
  claim every each in coverages { result.can_judge(each.ledger) }

  // A lone coverage has nobody to share with, and finding its periods would slow every command.
  var shared = SharedRecoveries {}
  if coverages.size == 1 { return shared }
  for at, each in coverages {
    invariant every done in coverages[..at] { shared.has_all_of(done.ledger) }
    invariant shared.are_only_of(coverages[..at])

    shared.add(each.ledger)
  }

  shared
}

fn SharedRecoveries.add(edit self, ledger: [Posting]) {
  claim @has_all_of(ledger) and @grew_from(old self, ledger)

  (all, arrivals) = (spans(ledger), arrivals_in(ledger))
  for at, span in all {
    invariant every done in all[..at] { @has_those_of(ledger, done) }
    invariant @grew_from(old self, ledger)

    if span.start == 0 { continue }
    (own, occasion) = (span.evidence(ledger, arrivals), occasion_of(ledger[span.start]))
    prove is_reopening_on(occasion, ledger, span.start, span.end)
    prove every fact: RecoveryFact {
      if own.recoveries.has(fact) { reopening_shows(ledger, occasion, fact) }
    }

    @include(occasion, own.recoveries)
  }
}

fn SharedRecoveries.include(edit self, occasion: Occasion, recoveries: Recoveries) {
  claim every other: Occasion {
    every fact: RecoveryFact {
      @has(other, fact)
        == ((old self).has(other, fact) or (other == occasion and recoveries.has(fact)))
    }
  }

  if not recoveries.is_empty() {
    @by_occasion.get_or_insert(occasion, Set()).add_all(recoveries)
  }
}

fn occasion_of(first: Posting) -> Occasion {
  Occasion { number: first.entry.row.number, date: first.date() }
}

spec fn SharedRecoveries.has(self, occasion: Occasion, fact: RecoveryFact) -> Bool {
  @by_occasion.get(occasion) is some(recoveries) and recoveries.has(fact)
}

// They're those of the reopened periods, and no others. A lone coverage has nobody to share with.
pub spec fn SharedRecoveries.are_of(self, coverages: [Coverage]) -> Bool {
  @are_only_of(coverages)
    and (coverages.size == 1 or every each in coverages { @has_all_of(each.ledger) })
}

// Shared recoveries take the place of a period's own, so if there are any, they must include those.
pub spec fn SharedRecoveries.can_judge(self, ledger: List<Posting>) -> Bool {
  opaque

  @by_occasion.is_empty() or @has_all_of(ledger)
}

spec fn SharedRecoveries.has_all_of(self, ledger: List<Posting>) -> Bool {
  if spans(ledger) returns all {
    every span in all { @has_those_of(ledger, span) }
  }
}

spec fn SharedRecoveries.has_those_of(self, ledger: [Posting], span: Span) -> Bool {
  if not (0 < span.start < span.end <= ledger.size) { return true }
  every fact: RecoveryFact {
    if period_shows(ledger, span.start, span.end, fact) {
      @has(occasion_of(ledger[span.start]), fact)
    }
  }
}

spec fn SharedRecoveries.are_only_of(self, coverages: [Coverage]) -> Bool {
  every occasion: Occasion {
    every fact: RecoveryFact {
      if @has(occasion, fact) {
        any each in coverages { reopening_shows(each.ledger, occasion, fact) }
      }
    }
  }
}

// Nothing was lost, and all that's new is the ledger's.
spec fn SharedRecoveries.grew_from(self, before: SharedRecoveries, ledger: [Posting]) -> Bool {
  every occasion: Occasion {
    every fact: RecoveryFact {
      if before.has(occasion, fact) {
        @has(occasion, fact)
      } else {
        not @has(occasion, fact) or reopening_shows(ledger, occasion, fact)
      }
    }
  }
}

spec fn reopening_shows(ledger: [Posting], occasion: Occasion, fact: RecoveryFact) -> Bool {
  opaque

  any start in 0..ledger.size {
    any end in start..ledger.size + 1 {
      is_reopening_on(occasion, ledger, start, end) and period_shows(ledger, start, end, fact)
    }
  }
}

spec fn is_reopening_on(occasion: Occasion, ledger: [Posting], start: Int, end: Int) -> Bool {
  start > 0
    and is_period(ledger, start, end)
    and ledger[start].entry.row.number == occasion.number
    and ledger[start].date() == occasion.date
}
