// Joins the claim numbers that belong to one accident.
import graph
import time { Date }
import ./log_file { LogFile }
import ./transactions { AccidentDate, BadLog, ClaimNumber, Remark, Transaction }

// All that the log says about one accident.
pub data LinkedClaims {
  numbers: List<ClaimNumber>,  // in the order of their first transactions
  accident_date: Date,
  transactions: List<Transaction>,  // oldest first
}

// Returns the accidents in the order of their first transactions.
pub fn join(log: LogFile, edit warnings: List<Remark>) -> List<LinkedClaims> {
  check_links(log, edit warnings)
  ids = accident_ids(log)
  dates = log.accident_dates.group_by(given => ids[given.number])
  history = log.transactions.sorted_by(row => row.stamp)

  var accidents = List<LinkedClaims>(), problems = List<Remark>()
  for id, rows in history.group_by(row => ids[row.number]) {
    first = rows[0]
    given = dates.get(id) else {
      problems.push(
        first.remark("{first.number} has no accident date, and no link to a claim with one")
      )
      continue
    }

    accident_date = earliest_date(given, edit warnings)
    if first.stamp.date < accident_date {
      problems.push(first.remark("this row is dated before its accident on {accident_date}"))
    }

    numbers = Set.of(rows.map(row => row.number)).keys()
    accidents.push(LinkedClaims { numbers, accident_date, transactions: rows })
  }

  if not problems.is_empty() { fail BadLog { problems } }
  accidents
}

// Two claim numbers get the same id if a chain of links leads from one to the other.
fn accident_ids(log: LogFile) -> Map<ClaimNumber, Size> {
  var ids = Map<ClaimNumber, Size>(), sets = graph.UnionFind.new()
  for row in log.transactions { _ = intern(edit ids, row.number) }
  for link in log.links {
    _ = sets.union(intern(edit ids, link.number), intern(edit ids, link.other))
  }

  for _, edit id in ids { id = sets.find(id) }
  ids
}

fn intern(edit ids: Map<ClaimNumber, Size>, number: Str) -> Size {
  next = ids.size
  ids.get_or_insert(number, next)
}

fn earliest_date(given: [AccidentDate], edit warnings: List<Remark>) -> Date {
  earliest = given.min_by(each => each.date) else panic("a group is never empty")
  var seen = Set.of([earliest.date])
  for other in given {
    if seen.has(other.date) { continue }
    seen.add(other.date)
    message = "the accident date {other.date} differs from {earliest.date} on line {earliest.line}, which is used"
    warnings.push(Remark { line: other.line, message })
  }

  earliest.date
}

// Looks at the links to numbers that have no row of their own. One such link may be a typo, which
// leaves a duplicate unmerged. Several may be a filler such as N/A, which would merge strangers.
fn check_links(log: LogFile, edit warnings: List<Remark>) {
  var known = Set<ClaimNumber>(), problems = List<Remark>()
  for row in log.transactions { known.add(row.number) }
  for link in log.links {
    if known.has(link.number) { continue }
    known.add(link.number)
    warnings.push(Remark { line: link.line, message: "{link.number} has no transactions" })
  }

  dangling = log.links.filter(link => not known.has(link.other))
  for unknown, links in dangling.group_by(link => link.other) {
    line = links[0].line
    if links.all(link => link.number == links[0].number) {
      warnings.push(Remark { line, message: "the linked claim {unknown} isn't in the log" })
    } else {
      problems.push(Remark {
        line,
        message: "several claims link to {unknown}, which isn't in the log",
      })
    }
  }

  if not problems.is_empty() { fail BadLog { problems } }
}
