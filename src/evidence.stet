// Finds the payments and recoveries that count toward a period's verdict.
//
// One doesn't if it's in the period only because other numbers, which are duplicates there, hold it
// open. A number that's no duplicate in the period is called an original.
import time { Date }
import ./coverage { Posting }
import ./money { Money }
import ./reserves
import ./transactions { ClaimNumber }

pub data Evidence { paid: Money = 0, recoveries: Recoveries = Set() }

// All that a verdict needs to know of some recovery rows.
pub type Recoveries = Set<RecoveryFact>

pub type RecoveryFact =
  | row_by(ClaimNumber)  // that number has one, even if it's a copy or a reversal
  | has_recovered        // one of them changed the figures

// One day of a duplicate, or with none, of all the originals together.
data HolderDay { duplicate: ClaimNumber?, date: Date }

// Takes one period's rows, and the numbers that are duplicates in it.
pub fn gather(postings: [Posting], duplicates: [ClaimNumber]) -> Evidence {
  claim result.is_of(postings, duplicates, postings.size)

  counted = flag_counted_rows(postings, duplicates)
  var found = Evidence {}
  for at, posting in postings {
    invariant found.is_of(postings, duplicates, at)

    if not counted[at] { continue }
    row = posting.entry.row
    found.paid += posting.entry.amount_counted(:payment)
    if posting.change.recovered != 0 { found.recoveries.add(:has_recovered) }
    if row.action is :transfer(transfer) and transfer.direction is :recovery {
      found.recoveries.add(:row_by(row.number))
    }
  }

  found
}

// Says for each row whether it counts toward the verdict. It does if it would still be in the
// period had the other duplicates never opened the coverage, so that they can't turn a verdict.
fn flag_counted_rows(postings: [Posting], duplicates: [ClaimNumber]) -> List<Bool> {
  claim result.size == postings.size
  claim every at, each in result { each == counts(postings, duplicates, at) }

  duplicate_set = Set.of(duplicates)
  if duplicate_set.is_empty() { return List.filled(postings.size, true) }
  last_opening = last_openings(postings, duplicate_set)
  is_held_open = flag_rows_held_open(postings, duplicate_set, proof_only(duplicates))
  var counted = List<Bool>(), was_open = Set<HolderDay>()
  for at, posting in postings {
    invariant counted.size == at
    invariant every i, each in counted { each == counts(postings, duplicates, i) }
    invariant every day: HolderDay {
      was_open.has(day) == any i in 0..at {
        is_held_open[i] and holder_day(postings[i], duplicate_set) == day
      }
    }

    (own, originals) =
      (holder_day(posting, duplicate_set), HolderDay { duplicate: none, date: posting.date() })
    is_in_undone_closing = (was_open.has(own) or was_open.has(originals))
      and ((last_opening.get(own) is some(last) and last > at)
        or (last_opening.get(originals) is some(last) and last > at))
    prove is_in_undone_closing == is_between_openings(postings, duplicates, at)
    counted.push(
      duplicate_set.all(number => number == posting.entry.row.number)
        or is_held_open[at]
        or is_in_undone_closing
    )
    if is_held_open[at] { was_open.add(own) }
  }

  counted
}

fn holder_day(posting: Posting, duplicates: Set<ClaimNumber>) -> HolderDay {
  number = posting.entry.row.number
  HolderDay { duplicate: if duplicates.has(number) { number } else { none }, date: posting.date() }
}

// A row after a closing stays in the period if an opening later that day undoes the closing.
fn last_openings(postings: [Posting], duplicates: Set<ClaimNumber>) -> Map<HolderDay, Size> {
  claim every day, at in result {
    at < postings.size and is_opening(postings[at]) and holder_day(postings[at], duplicates) == day
  }

  claim every at, posting in postings {
    if is_opening(posting) {
      result.get(holder_day(posting, duplicates)) is some(last) and last >= at
    }
  }

  var found = Map<HolderDay, Size>()
  for at, posting in postings {
    if posting.entry.row.action is :open | :reopen { found[holder_day(posting, duplicates)] = at }
  }

  found
}

// Says for each row whether its own number or an original has the coverage open when it's booked.
// The code looks the duplicates up in a set, and only the claims need them as a list.
fn flag_rows_held_open(
  postings: [Posting],
  duplicate_set: Set<ClaimNumber>,
  duplicates: ProofOnly<List<ClaimNumber>>,
) -> List<Bool> {
  proved require every number: ClaimNumber { duplicate_set.has(number) == duplicates.has(number) }
  claim result.size == postings.size
  claim every at, each in result { each == is_open_for(postings, duplicates, at) }

  var found = List<Bool>(), open = Set<ClaimNumber>(), open_originals = Set<ClaimNumber>()
  for at, posting in postings {
    invariant found.size == at
    invariant every i, each in found { each == is_open_for(postings, duplicates, i) }
    invariant every number: ClaimNumber {
      open.has(number) == has_open(postings, at, number)
        and open_originals.has(number) == (open.has(number) and not duplicate_set.has(number))
    }

    row = posting.entry.row
    found.push(open.has(row.number) or not open_originals.is_empty())
    if row.action is :open | :reopen {
      open.add(row.number)
      if not duplicate_set.has(row.number) { open_originals.add(row.number) }
    } else if row.action is :close {
      _ = open.swap_remove(row.number)
      _ = open_originals.swap_remove(row.number)
    }
  }

  found
}

// The row at `at` would be in a period without the duplicates other than its own number.
pub spec fn counts(postings: [Posting], duplicates: [ClaimNumber], at: Int) -> Bool {
  posting = postings.get(at) else return false
  duplicates.all(number => number == posting.entry.row.number)
    or is_open_for(postings, duplicates, at)
    or is_between_openings(postings, duplicates, at)
}

// When the row at `at` is booked, its own number or an original has the coverage open.
spec fn is_open_for(postings: [Posting], duplicates: [ClaimNumber], at: Int) -> Bool {
  posting = postings.get(at) else return false
  any number: ClaimNumber {
    holds_for(posting, duplicates, number) and has_open(postings, at, number)
  }
}

// One of them had it open earlier that day, and one opens it later that day, undoing any closing.
spec fn is_between_openings(postings: [Posting], duplicates: [ClaimNumber], at: Int) -> Bool {
  posting = postings.get(at) else return false
  (any i in 0..at {
    is_beside(posting, duplicates, postings[i]) and is_open_for(postings, duplicates, i)
  })
    and any i in at + 1..postings.size {
      is_beside(posting, duplicates, postings[i]) and is_opening(postings[i])
    }
}

// The other row is of the same day, and is the same number's or an original's.
spec fn is_beside(posting: Posting, duplicates: [ClaimNumber], other: Posting) -> Bool {
  other.date() == posting.date() and holds_for(posting, duplicates, other.entry.row.number)
}

spec fn holds_for(posting: Posting, duplicates: [ClaimNumber], number: ClaimNumber) -> Bool {
  number == posting.entry.row.number or not duplicates.has(number)
}

// The number has the coverage open when the row at `at` is booked.
pub spec fn has_open(postings: [Posting], at: Int, number: ClaimNumber) -> Bool {
  entry = postings.get(at - 1)?.entry else return false
  reserves.opens(entry, number)
    or (not reserves.closes(entry, number) and has_open(postings, at - 1, number))
}

spec fn is_opening(posting: Posting) -> Bool { posting.entry.row.action is :open | :reopen }

// It comes from the rows that count, among the first `end`.
pub spec fn Evidence.is_of(self, postings: [Posting], duplicates: [ClaimNumber], end: Int) -> Bool {
  @paid.units == cents_paid(postings, duplicates, end) and every fact: RecoveryFact {
    @recoveries.has(fact) == shows(postings, duplicates, end, fact)
  }
}

pub spec fn cents_paid(postings: [Posting], duplicates: [ClaimNumber], end: Int) -> Int {
  claim if 0 <= end <= postings.size and every at in 0..end {
    counts(postings, duplicates, at) or postings[at].entry.cents_moved(:payment) == 0
  } {
    result == postings[..end].sum(posting => posting.entry.cents_moved(:payment))
  }

  claim if postings.all(posting => posting.entry.cents_moved(:payment) == 0) { result == 0 }

  posting = postings.get(end - 1) else return 0
  cents_paid(postings, duplicates, end - 1)
    + if counts(postings, duplicates, end - 1) { posting.entry.cents_moved(:payment) } else { 0 }
}

// One of the first `end` rows counts, and makes the fact true.
pub spec fn shows(
  postings: [Posting],
  duplicates: [ClaimNumber],
  end: Int,
  fact: RecoveryFact,
) -> Bool {
  any at, posting in postings {
    row = posting.entry.row
    at < end and counts(postings, duplicates, at) and match fact {
      :row_by(number) => row.number == number
        and row.action is :transfer(transfer)
        and transfer.direction is :recovery
      :has_recovered => posting.change.recovered != 0
    }
  }
}
