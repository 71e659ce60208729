// The lemmas that carry an accident's rows and payments through to its coverages.
part of book

proof fn prefix_is_all_up_to(rows: [Transaction], end: Int, as_of: Date) {
  require transactions.is_oldest_first(rows), 0 <= end <= rows.size
  require every at, row in rows { (at < end) == (row.stamp.date <= as_of) }
  claim every row: Transaction {
    rows[..end].count_of(row) == if row.stamp.date <= as_of { rows.count_of(row) } else { 0 }
  }

  claim every date: Date {
    if date <= as_of {
      identical(
        rows[..end].filter(row => row.stamp.date <= date),
        rows.filter(row => row.stamp.date <= date),
      )
    }
  }
}

proof fn group_is_oldest_first(entries: [Entry], name: Text) {
  require transactions.is_oldest_first(entries.map(entry => entry.row))
  claim transactions.is_oldest_first(
    entries.filter(entry => entry.row.coverage == name).map(entry => entry.row)
  )
}

spec fn is_of_group(each: Coverage, group: MapEntry<Text, List<Entry>>) -> Bool {
  each.name == group.key and each.ledger.map(posting => posting.entry) == group.value
}

spec fn shares_out(coverages: [Coverage], entries: [Entry]) -> Bool {
  are_kept_apart(coverages)
    and (every row: Transaction {
      times_posted(coverages, row) == entries.map(entry => entry.row).count_of(row)
    })
    and every date: Date {
      every direction: Direction {
        coverages.sum(each => each.cents_moved_by(date, direction))
          == entries.sum(entry => entry.cents_moved_by(date, direction))
      }
    }
}

spec fn are_groups_of(
  coverages: [Coverage],
  entries: [Entry],
  groups: Map<Text, List<Entry>>,
) -> Bool {
  (every entry in entries { groups.has(entry.row.coverage) })
    and (every name, group in groups {
      identical(group, entries.filter(entry => entry.row.coverage == name))
    })
    and coverages.size == groups.size
    and every i, each in coverages { is_of_group(each, groups.entry_list()[i]) }
}

proof fn sum_by_coverage(
  coverages: [Coverage],
  entries: [Entry],
  groups: Map<Text, List<Entry>>,
  f: fn(Entry) -> Int,
) {
  require are_groups_of(coverages, entries, groups)
  claim coverages.sum(each => each.ledger.sum(posting => f(posting.entry))) == entries.sum(f)

  sum_by_groups(entries, entry => entry.row.coverage, groups, f)
  prove every i, each in coverages {
    each.ledger.sum(posting => f(posting.entry)) == groups.entry_list()[i].value.sum(f)
  }

  prove coverages.map(each => each.ledger.sum(posting => f(posting.entry)))
    == groups.entry_list().map(group => group.value.sum(f))
}

proof fn groups_share_out(coverages: [Coverage], entries: [Entry], groups: Map<Text, List<Entry>>) {
  require are_groups_of(coverages, entries, groups)
  claim shares_out(coverages, entries)

  prove are_kept_apart(coverages)
  prove every row: Transaction {
    times_posted(coverages, row) == entries.map(entry => entry.row).count_of(row)
  } by {
    sum_by_coverage(coverages, entries, groups, entry => if entry.row == row { 1 } else { 0 })
  }

  prove every date: Date {
    every direction: Direction {
      coverages.sum(each => each.cents_moved_by(date, direction))
        == entries.sum(entry => entry.cents_moved_by(date, direction))
    }
  } by {
    sum_by_coverage(coverages, entries, groups, entry => entry.cents_moved_by(date, :payment))
    sum_by_coverage(coverages, entries, groups, entry => entry.cents_moved_by(date, :recovery))
  }
}
