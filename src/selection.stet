// Narrows the book to the coverages that the user picked.
import ./book { AccidentYear, Book }
import ./log_file { LogFile }

// The patterns that match nothing, as they were typed.
pub data UnknownCoverages { patterns: List<Text> }

// The names of the log's coverages that match any of these patterns, whatever their rows' dates.
pub fn pick(log: LogFile, patterns: [Text]) -> Set<Text> {
  var known = Set<Text>(), picked = Set<Text>(), unknown = List<Text>()
  for row in log.transactions { known.add(row.coverage) }
  names = known.keys()
  for typed in patterns {
    pattern = log_file.coverage_name(typed)
    found = names.filter(name => matches(pattern, name))
    if found.is_empty() { unknown.push_unique(typed) }
    picked.extend(found)
  }

  if not unknown.is_empty() { fail UnknownCoverages { patterns: unknown } }
  picked
}

fn matches(pattern: Str, name: Str) -> Bool {
  if pattern.strip_suffix("*") is some(start) { name.starts_with(start) } else { name == pattern }
}

// The book is rebuilt from the whole log first, since a row of any coverage may give a link or an
// accident date, or have a problem.
pub fn narrow(edit rebuilt: Book, picked: Set<Text>) {
  claim if (old rebuilt).is_in_order() { rebuilt.is_in_order() }

  for edit year in rebuilt.years { narrow_year(edit year, picked) }
  rebuilt.years.retain(year => not year.accidents.is_empty())
}

fn narrow_year(edit year: AccidentYear, picked: Set<Text>) {
  for edit accident in year.accidents { accident.coverages.retain(each => picked.has(each.name)) }
  year.accidents.retain(accident => not accident.coverages.is_empty())
}
