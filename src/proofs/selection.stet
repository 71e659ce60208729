// The lemmas that add up a year's coverages, picked one at a time.
part of selection

spec fn total_of(accidents: [Accident], f: fn(Coverage) -> Int) -> Int {
  accidents.sum(accident => accident.coverages.sum(f))
}

proof fn parts_add_up(accidents: [Accident], names: [Text], totals: [Int], f: fn(Coverage) -> Int) {
  require lists_each_once(names, accidents), totals.size == names.size
  require every at, name in names { totals[at] == total_of(parts_of(accidents, [name]), f) }
  claim totals.sum() == total_of(accidents, f)

  accidents_add_up(accidents, names, f)
}

proof fn accidents_add_up(accidents: [Accident], names: [Text], f: fn(Coverage) -> Int) {
  require lists_each_once(names, accidents)
  claim names.sum(name => total_of(parts_of(accidents, [name]), f)) == total_of(accidents, f)

  if accidents.last() is some(last) {
    rest = accidents[..accidents.size - 1]
    accidents_add_up(rest, names, f)
    one_accident_adds_up(last.coverages, names, f)
    prove every name in names {
      total_of(parts_of(accidents, [name]), f)
        == total_of(parts_of(rest, [name]), f) + named(last.coverages, name).sum(f)
    }
  }
}

spec fn named(coverages: [Coverage], name: Text) -> [Coverage] {
  coverages.filter(each => [name].has(each.name))
}

proof fn one_accident_adds_up(coverages: [Coverage], names: [Text], f: fn(Coverage) -> Int) {
  require every each in coverages { names.count_of(each.name) == 1 }
  claim names.sum(name => named(coverages, name).sum(f)) == coverages.sum(f)

  if coverages.last() is some(last) {
    rest = coverages[..coverages.size - 1]
    one_accident_adds_up(rest, names, f)
    sum_at_name(names, last.name, f(last))
    sum_same(
      names,
      name => named(coverages, name).sum(f),
      name => named(rest, name).sum(f) + if name == last.name { f(last) } else { 0 },
    )
  }
}

proof fn sum_at_name(names: [Text], wanted: Text, amount: Int) {
  claim names.sum(name => if name == wanted { amount } else { 0 })
    == names.count_of(wanted) * amount
}
