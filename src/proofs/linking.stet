// The invariants of `accident_ids`, and the lemmas of `join`.
part of linking

// Each claim number has an id of its own, and the ids from `ids.size` on are free.
spec fn is_numbering(ids: Map<ClaimNumber, Size>) -> Bool {
  every a, id in ids {
    id < ids.size and every b, other in ids { id != other or a == b }
  }
}

spec fn follows_links(ids: Map<ClaimNumber, Size>, sets: graph.UnionFind, links: [Link]) -> Bool {
  (every a, id in ids {
    every b, other in ids {
      (sets.smallest_in_set(id) == sets.smallest_in_set(other)) == are_linked(links, a, b)
    }
  })
    and (every a: ClaimNumber {
      every b: ClaimNumber {
        (ids.has(a) and ids.has(b)) or are_linked(links, a, b) == (a == b)
      }
    })
    and (every k: Size {
      if k < ids.size { sets.smallest_in_set(k) < ids.size } else { sets.smallest_in_set(k) == k }
    })
}

proof fn group_is_history(
  log: LogFile,
  history: [Transaction],
  ids: Map<ClaimNumber, Size>,
  number: ClaimNumber,
) {
  require is_permutation(history, log.transactions), transactions.is_oldest_first(history)
  require tells_accidents_apart(ids, log.links),
    ids.has(number),
    every row in history { ids.has(row.number) }
  claim is_history_of(history.filter(row => ids.get(row.number) == ids.get(number)), log, number)

  filter_same(
    history,
    row => ids.get(row.number) == ids.get(number),
    row => are_linked(log.links, number, row.number),
  )
}

proof fn groups_share_out(
  row: Transaction,
  history: [Transaction],
  ids: Map<ClaimNumber, Size>,
  groups: Map<Size, List<Transaction>>,
) {
  require every each in history { ids.has(each.number) and groups.has(ids[each.number]) }
  require every id, group in groups {
    identical(group, history.filter(each => ids[each.number] == id))
  }

  claim groups.entry_list().sum(group => group.value.count_of(row)) == history.count_of(row)

  sum_by_groups(history, each => ids[each.number], groups, each => one_if(each == row))
  prove history.count_of(row) == history.sum(each => one_if(each == row))
  sum_same(
    groups.entry_list(),
    group => group.value.count_of(row),
    group => group.value.sum(each => one_if(each == row)),
  )
}

spec fn one_if(condition: Bool) -> Int {
  if condition { 1 } else { 0 }
}
