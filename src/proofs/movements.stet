// The lemmas of `find_large`.
part of movements

proof fn large_come_first(parts: [Contribution], threshold: Threshold, base: Int) {
  require is_largest_first(parts),
    every part in parts { part.size.units == part.change.cents().cost().abs() }
  claim every at, part in parts {
    threshold.is_large(part.change.cents().cost(), base)
      == (at < parts.count(each => threshold.is_large(each.size.units, base)))
  }

  if parts.size > 0 { large_come_first(parts[..parts.size - 1], threshold, base) }
}

proof fn large_part_is_large_accident(
  parts: [Contribution],
  year: AccidentYear,
  start: Date,
  end: Date,
  threshold: Threshold,
  base: Int,
) {
  require are_changes_of(parts, year, start, end),
    every part in parts { part.size.units == part.change.cents().cost().abs() }
  claim (parts.count(part => threshold.is_large(part.size.units, base)) > 0)
    == any accident in year.accidents {
      threshold.is_large(cents_of_change(accident, start, end), base)
    }

  if year.accidents.find_where(
    accident => threshold.is_large(cents_of_change(accident, start, end), base)
  ) is some(at) {
    prove any part in parts { part.accident == at }
  }
}
