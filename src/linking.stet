// Joins the claim numbers that belong to one accident.
part proofs/linking

import graph
import time { Date }
import ./log_file { LogFile }
import ./transactions { AccidentDate, BadLog, ClaimNumber, Link, Remark, Transaction }

// All that the log says about one accident.
pub data LinkedClaims {
  numbers: List<ClaimNumber>,  // in the order of their first transactions
  accident_date: Date,
  transactions: List<Transaction>,  // oldest first
}

// Returns the accidents in the order of their first transactions.
pub fn join(log: LogFile, edit warnings: List<Remark>) -> List<LinkedClaims> {
  // Every transaction belongs to exactly one accident.
  claim if succeeds {
    every row: Transaction {
      result.sum(accident => accident.transactions.count_of(row)) == log.transactions.count_of(row)
    }
  }

  claim if succeeds {
    every accident in result { accident.is_from(log) }
  }

  check_links(log, edit warnings)
  ids = accident_ids(log)
  dates = log.accident_dates.group_by(given => ids[given.number])
  history = log.transactions.sorted_by(row => row.stamp)

  var accidents = List<LinkedClaims>(), problems = List<Remark>()
  groups = history.group_by(row => ids[row.number])
  prove transactions.is_oldest_first(history)
  prove every row: Transaction {
    groups.entry_list().sum(group => group.value.count_of(row)) == log.transactions.count_of(row)
  } by {
    groups_share_out(row, history, ids, groups)
  }

  for id, rows in groups {
    invariant if problems.is_empty() {
      every accident in accidents { accident.is_from(log) }
    }

    invariant if problems.is_empty() {
      every row: Transaction {
        accidents.sum(accident => accident.transactions.count_of(row))
            + _rest.entry_list().sum(group => group.value.count_of(row))
          == log.transactions.count_of(row)
      }
    }

    first = rows[0]
    given = dates.get(id) else {
      problems.push(
        first.remark("{first.number} has no accident date, and no link to a claim with one")
      )
      continue
    }

    accident_date = earliest_date(given, edit warnings)
    if first.stamp.date < accident_date {
      problems.push(first.remark("this row is dated before its accident on {accident_date}"))
    }

    numbers = Set.of(rows.map(row => row.number)).keys()
    prove numbers.size > 0 and numbers[0] == first.number
    prove identical(rows, history.filter(row => ids.get(row.number) == some(id)))
    proof group_is_history(log, history, ids, first.number)
    prove identical(given, log.accident_dates.filter(each => ids.get(each.number) == some(id)))
    prove every each in log.accident_dates {
      given.has(each) == are_linked(log.links, first.number, each.number)
    }

    prove every each in given { log.accident_dates.has(each) }
    prove is_date_of(accident_date, log, first.number)
    accidents.push(LinkedClaims { numbers, accident_date, transactions: rows })
  }

  if not problems.is_empty() { fail BadLog { problems } }
  accidents
}

pub spec fn LinkedClaims.is_from(self, log: LogFile) -> Bool {
  @numbers.size > 0
    and is_history_of(@transactions, log, @numbers[0])
    and is_date_of(@accident_date, log, @numbers[0])
    and every row in @transactions { @accident_date <= row.stamp.date }
}

// This is the earliest accident date that any linked number gives.
pub spec fn is_date_of(date: Date, log: LogFile, number: ClaimNumber) -> Bool {
  (any given in log.accident_dates {
    are_linked(log.links, number, given.number) and given.date == date
  })
    and every given in log.accident_dates {
      if are_linked(log.links, number, given.number) { date <= given.date }
    }
}

// These are the rows of all the numbers that are linked to this one, and no others, oldest first.
pub spec fn is_history_of(rows: [Transaction], log: LogFile, number: ClaimNumber) -> Bool {
  is_permutation(rows, log.transactions.filter(row => are_linked(log.links, number, row.number)))
    and transactions.is_oldest_first(rows)
}

// Whether a chain of links leads from one number to the other, in either direction.
pub spec fn are_linked(links: [Link], a: ClaimNumber, b: ClaimNumber) -> Bool {
  link = links.last() else return a == b
  rest = links[..links.size - 1]
  are_linked(rest, a, b)
    or (are_linked(rest, a, link.number) and are_linked(rest, link.other, b))
    or (are_linked(rest, a, link.other) and are_linked(rest, link.number, b))
}

spec fn tells_accidents_apart(ids: Map<ClaimNumber, Size>, links: [Link]) -> Bool {
  every a, id in ids {
    every b, other in ids { (id == other) == are_linked(links, a, b) }
  }
}

fn accident_ids(log: LogFile) -> Map<ClaimNumber, Size> {
  claim every row in log.transactions { result.has(row.number) }
  claim every given in log.accident_dates { result.has(given.number) }
  claim tells_accidents_apart(result, log.links)

  var ids = Map<ClaimNumber, Size>(), sets = graph.UnionFind.new()
  for at, row in log.transactions {
    invariant every earlier in log.transactions[..at] { ids.has(earlier.number) }

    _ = intern(edit ids, row.number)
  }

  for at, given in log.accident_dates {
    invariant every earlier in log.accident_dates[..at] { ids.has(earlier.number) }

    _ = intern(edit ids, given.number)
  }

  for at, link in log.links {
    invariant is_numbering(ids)
    invariant every given in log.accident_dates { ids.has(given.number) }
    invariant follows_links(ids, sets, log.links[..at])

    one = intern(edit ids, link.number)
    prove follows_links(ids, sets, log.links[..at])
    other = intern(edit ids, link.other)
    prove follows_links(ids, sets, log.links[..at])
    _ = sets.union(one, other)
  }

  spec numbered = ids
  spec joined = sets
  for _, edit id in ids { id = sets.find(id) }

  prove every number, id in ids {
    numbered.has(number) and id == joined.smallest_in_set(numbered[number])
  }

  ids
}

fn intern(edit ids: Map<ClaimNumber, Size>, number: Str) -> Size {
  claim if is_numbering(old ids) { is_numbering(ids) }
  claim ids.get(number) == some(result) and result == ((old ids).get(number) else (old ids).size)
  claim ids.size >= (old ids).size
  claim every other: ClaimNumber { other == number or ids.get(other) == (old ids).get(other) }

  next = ids.size
  ids.get_or_insert(number, next)
}

fn earliest_date(given: [AccidentDate], edit warnings: List<Remark>) -> Date {
  claim given.any(each => each.date == result) and given.all(each => result <= each.date)

  earliest = given.min_by(each => each.date) else panic("a group is never empty")
  var seen = Set.of([earliest.date])
  for other in given {
    if seen.has(other.date) { continue }
    seen.add(other.date)
    message = "the accident date {other.date} differs from {earliest.date} on line {earliest.line}, which is used"
    warnings.push(Remark { line: other.line, message })
  }

  earliest.date
}

// Looks at the links to numbers that have no row of their own. One such link may be a typo, which
// leaves a duplicate unmerged. Several may be a filler such as N/A, which would merge strangers.
fn check_links(log: LogFile, edit warnings: List<Remark>) {
  var known = Set<ClaimNumber>(), problems = List<Remark>()
  for row in log.transactions { known.add(row.number) }
  for link in log.links {
    if known.has(link.number) { continue }
    known.add(link.number)
    warnings.push(Remark { line: link.line, message: "{link.number} has no transactions" })
  }

  dangling = log.links.filter(link => not known.has(link.other))
  for unknown, links in dangling.group_by(link => link.other) {
    line = links[0].line
    if links.all(link => link.number == links[0].number) {
      warnings.push(Remark { line, message: "the linked claim {unknown} isn't in the log" })
    } else {
      problems.push(Remark {
        line,
        message: "several claims link to {unknown}, which isn't in the log",
      })
    }
  }

  if not problems.is_empty() { fail BadLog { problems } }
}
