// Narrows the book to the coverages that the user picked.
part proofs/selection

import time { Date }
import ./book { Accident, AccidentYear, Book, with_only }
import ./capping { Cap }
import ./coverage { Coverage }
import ./log_file { LogFile }
import ./money { Balance, Cents }

// The patterns that match nothing, as they were typed.
pub data UnknownCoverages { patterns: List<Text> }

// The names of the log's coverages that match any of these patterns, whatever their rows' dates.
pub fn pick(log: LogFile, patterns: [Text]) -> Set<Text> {
  var known = Set<Text>(), picked = Set<Text>(), unknown = List<Text>()
  for row in log.transactions { known.add(row.coverage) }
  names = known.keys()
  for typed in patterns {
    pattern = log_file.coverage_name(typed)
    found = names.filter(name => matches(pattern, name))
    if found.is_empty() { unknown.push_unique(typed) }
    picked.extend(found)
  }

  if not unknown.is_empty() { fail UnknownCoverages { patterns: unknown } }
  picked
}

fn matches(pattern: Str, name: Str) -> Bool {
  if pattern.strip_suffix("*") is some(start) { name.starts_with(start) } else { name == pattern }
}

// The book is rebuilt from the whole log first, since a row of any coverage may give a link or an
// accident date, or have a problem.
pub fn narrow(edit rebuilt: Book, picked: Set<Text>) {
  claim if (old rebuilt).is_in_order() { rebuilt.is_in_order() }
  claim rebuilt.as_of == (old rebuilt).as_of
  claim identical(
    rebuilt.years,
    (old rebuilt).years
      .map(year => part_of(year, picked.keys()))
      .filter(year => year.accidents.size > 0),
  )

  for edit year in rebuilt.years { narrow_year(edit year, picked) }
  rebuilt.years.retain(year => not year.accidents.is_empty())
}

fn narrow_year(edit year: AccidentYear, picked: Set<Text>) {
  claim identical(year, part_of(old year, picked.keys()))

  for edit accident in year.accidents { accident.narrow(picked) }
  prove identical(
    year.accidents,
    (old year).accidents.map(accident => with_only(accident, picked.keys())),
  )
  year.accidents.retain(accident => not accident.coverages.is_empty())
}

// A year with just the named coverages. An accident that has any of them keeps all else.
spec fn part_of(year: AccidentYear, names: [Text]) -> AccidentYear {
  AccidentYear { ..year, accidents: parts_of(year.accidents, names) }
}

spec fn parts_of(accidents: [Accident], names: [Text]) -> [Accident] {
  accidents
    .map(accident => with_only(accident, names))
    .filter(accident => accident.coverages.size > 0)
}

// Each cell of the table is the sum of that cell over the coverages, picked one at a time.
pub proof fn coverages_add_up(
  year: AccidentYear,
  date: Date,
  whole: Balance,
  names: [Text],
  parts: [Balance],
) {
  require lists_each_once(names, year.accidents), year.stands_at(date, whole)
  require have_whole_caps(year.accidents)
  require parts.size == names.size
  require every at, name in names { part_of(year, [name]).stands_at(date, parts[at]) }
  claim parts.sum(part => part.paid.units) == whole.paid.units
  claim parts.sum(part => part.recovered.units) == whole.recovered.units
  claim parts.sum(part => part.reserve.units) == whole.reserve.units

  parts_add_up(year.accidents, names, parts.map(part => part.paid.units), :paid, date)
  parts_add_up(year.accidents, names, parts.map(part => part.recovered.units), :recovered, date)
  parts_add_up(year.accidents, names, parts.map(part => part.reserve.units), :reserve, date)
}

// A cap above all of an accident's figures changes none of them, whichever coverages are picked.
pub proof fn high_cap_changes_nothing(accident: Accident, cap: Cap, names: [Text], date: Date) {
  require accident.is_whole_under(cap), capping.is_under(accident.own_at(date), cap)
  claim with_only(accident, names).counted_at(date) == with_only(accident, names).own_at(date)

  figure_is_kept(accident, cap, names, :paid, date)
  figure_is_kept(accident, cap, names, :recovered, date)
  figure_is_kept(accident, cap, names, :reserve, date)
}

spec fn lists_each_once(names: [Text], accidents: [Accident]) -> Bool {
  every accident in accidents {
    every each in accident.coverages { names.count_of(each.name) == 1 }
  }
}

// None of them already shares its cap with a coverage that was left out.
spec fn have_whole_caps(accidents: [Accident]) -> Bool {
  every accident in accidents { accident.cap is not :shared(_, _) }
}
