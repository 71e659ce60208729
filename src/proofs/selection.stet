// The lemmas that add up a year's coverages, picked one at a time.
part of selection

spec type Figure = paid | recovered | reserve

spec fn Figure.of(self, cents: Cents) -> Int {
  match self {
    :paid => cents.paid
    :recovered => cents.recovered
    :reserve => cents.reserve
  }
}

proof fn figure_of_total(figure: Figure, parts: [Cents]) {
  claim figure.of(money.total_cents(parts)) == parts.map(cents => figure.of(cents)).sum()
}

proof fn own_is_total(accident: Accident, date: Date) {
  claim accident.own_at(date)
    == money.total_cents(accident.coverages.map(each => each.cents_at(date)))
}

spec fn total_of(accidents: [Accident], figure: Figure, date: Date) -> Int {
  accidents.sum(accident => figure.of(accident.counted_at(date)))
}

proof fn parts_add_up(
  accidents: [Accident],
  names: [Text],
  totals: [Int],
  figure: Figure,
  date: Date,
) {
  require lists_each_once(names, accidents), have_whole_caps(accidents), totals.size == names.size
  require every at, name in names {
    totals[at] == total_of(parts_of(accidents, [name]), figure, date)
  }

  claim totals.sum() == total_of(accidents, figure, date)

  accidents_add_up(accidents, names, figure, date)
}

proof fn accidents_add_up(accidents: [Accident], names: [Text], figure: Figure, date: Date) {
  require lists_each_once(names, accidents), have_whole_caps(accidents)
  claim names.sum(name => total_of(parts_of(accidents, [name]), figure, date))
    == total_of(accidents, figure, date)

  if accidents.last() is some(last) {
    rest = accidents[..accidents.size - 1]
    amounts = amounts_of(last, figure, date)
    accidents_add_up(rest, names, figure, date)
    one_accident_adds_up(last.coverages, amounts, names, last.coverages.size)
    whole_has_every_amount(last, figure, date)
    prove every name in names {
      total_of(parts_of(accidents, [name]), figure, date)
        == total_of(parts_of(rest, [name]), figure, date)
          + named_sum(last.coverages, amounts, [name], last.coverages.size)
    } by {
      picked_have_their_amounts(last, [name], figure, date)
    }
  }
}

// What each of a whole accident's coverages counts for.
spec fn amounts_of(accident: Accident, figure: Figure, date: Date) -> [Int] {
  opaque

  claim result.size == accident.coverages.size

  own = accident.coverages.map(each => each.cents_at(date))
  if accident.cap is :whole(cap) {
    capping.cent_shares(own, cap).map(cents => figure.of(cents))
  } else {
    own.map(cents => figure.of(cents))
  }
}

// Adds up the amounts of the named coverages, among the first `end`.
spec fn named_sum(coverages: [Coverage], amounts: [Int], names: [Text], end: Int) -> Int {
  require 0 <= end <= coverages.size, amounts.size == coverages.size

  range_list(0, end).sum(at => if names.has(coverages[at].name) { amounts[at] } else { 0 })
}

proof fn whole_has_every_amount(accident: Accident, figure: Figure, date: Date) {
  require accident.cap is not :shared(_, _)
  claim figure.of(accident.counted_at(date)) == amounts_of(accident, figure, date).sum()

  if accident.cap is :whole(cap) {
    own = accident.coverages.map(each => each.cents_at(date))
    own_is_total(accident, date)
    capping.shares_are_fair(own, cap)
    figure_of_total(figure, capping.cent_shares(own, cap))
  }
}

proof fn picked_have_their_amounts(accident: Accident, names: [Text], figure: Figure, date: Date) {
  require accident.cap is not :shared(_, _)
  claim figure.of(with_only(accident, names).counted_at(date)) == named_sum(
    accident.coverages,
    amounts_of(accident, figure, date),
    names,
    accident.coverages.size,
  )

  (narrowed, size) = (with_only(accident, names), accident.coverages.size)
  amounts = amounts_of(accident, figure, date)
  if accident.cap is :uncapped {
    own_sum(accident.coverages, names, figure, date, size)
    prove figure.of(narrowed.own_at(date))
      == narrowed.coverages.sum(each => figure.of(each.cents_at(date)))
  } else {
    if narrowed.coverages.size == size {
      whole_has_every_amount(accident, figure, date)
    } else {
      if narrowed.coverages.size > 0 {
        prove every each in accident.coverages {
          narrowed.coverages.map(other => other.name).has(each.name) == names.has(each.name)
        }

        if accident.cap is :whole(cap) {
          shares = capping.cent_shares(accident.coverages.map(each => each.cents_at(date)), cap)
          kept = range_list(0, size)
            .map(
              at => if narrowed.coverages.map(each => each.name).has(accident.coverages[at].name) {
                shares[at]
              } else {
                Cents {}
              }
            )
          prove narrowed.counted_at(date) == money.total_cents(kept)
          figure_of_total(figure, kept)
          prove kept.map(cents => figure.of(cents))
            == range_list(0, size)
              .map(at => if names.has(accident.coverages[at].name) { amounts[at] } else { 0 })
        }
      }
    }
  }
}

proof fn figure_is_kept(accident: Accident, cap: Cap, names: [Text], figure: Figure, date: Date) {
  require accident.is_whole_under(cap), capping.is_under(accident.own_at(date), cap)

  spec narrowed = with_only(accident, names)
  claim figure.of(narrowed.counted_at(date)) == figure.of(narrowed.own_at(date))

  own = accident.coverages.map(each => each.cents_at(date))
  own_is_total(accident, date)
  capping.shares_are_fair(own, cap)

  picked_have_their_amounts(accident, names, figure, date)
  own_sum(accident.coverages, names, figure, date, accident.coverages.size)
  prove figure.of(narrowed.own_at(date))
    == narrowed.coverages.sum(each => figure.of(each.cents_at(date)))
}

proof fn own_sum(coverages: [Coverage], names: [Text], figure: Figure, date: Date, end: Int) {
  require 0 <= end <= coverages.size
  claim coverages[..end]
      .filter(each => names.has(each.name))
      .sum(each => figure.of(each.cents_at(date)))
    == named_sum(
      coverages,
      coverages.map(each => each.cents_at(date)).map(cents => figure.of(cents)),
      names,
      end,
    )

  if end > 0 { own_sum(coverages, names, figure, date, end - 1) }
}

proof fn one_accident_adds_up(coverages: [Coverage], amounts: [Int], names: [Text], end: Int) {
  require 0 <= end <= coverages.size, amounts.size == coverages.size
  require every each in coverages { names.count_of(each.name) == 1 }
  claim names.sum(name => named_sum(coverages, amounts, [name], end)) == amounts[..end].sum()

  if end > 0 {
    (last, amount) = (coverages[end - 1], amounts[end - 1])
    one_accident_adds_up(coverages, amounts, names, end - 1)
    sum_at_name(names, last.name, amount)
    sum_same(
      names,
      name => named_sum(coverages, amounts, [name], end),
      name => named_sum(coverages, amounts, [name], end - 1)
        + if name == last.name { amount } else { 0 },
    )
  }
}

proof fn sum_at_name(names: [Text], wanted: Text, amount: Int) {
  claim names.sum(name => if name == wanted { amount } else { 0 })
    == names.count_of(wanted) * amount
}
