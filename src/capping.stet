// Limits how much of one accident counts.
part proofs/capping

import ./money { Balance, Cents, Money }

pub type Cap = Money where it > 0, "must be above zero"

// Payments, net paid and cost each count up to the cap. Recoveries and the reserve are the gaps
// between them.
pub fn capped(own: Balance, cap: Cap) -> Balance {
  claim result.cents() == capped_cents(own.cents(), cap)

  (paid, net_paid, cost) = (min(own.paid, cap), min(own.net_paid(), cap), min(own.cost(), cap))
  Balance { paid, recovered: paid - net_paid, reserve: cost - net_paid }
}

// Takes the balance of each of an accident's coverages, and returns its share of the capped
// figures. Sharing out payments or cost instead could give recoveries or a reserve to one that has
// none.
pub fn shares(parts: [Balance], cap: Cap) -> List<Balance> {
  claim result.map(share => share.cents()) == cent_shares(parts.map(part => part.cents()), cap)

  whole = capped(money.total(parts), cap)
  own_net_paid = parts.map(part => part.net_paid())
  spec own = parts.map(part => part.cents())
  prove own_net_paid.map(each => each.units) == own.map(part => part.net_paid())
  net_paid = cut_to(whole.net_paid(), own_net_paid)
  recovered = cut_to(whole.recovered, parts.map(part => part.recovered))
  reserve = cut_to(whole.reserve, parts.map(part => part.reserve))

  prove whole.cents() == capped_cents(money.total_cents(own), cap)
  prove parts.map(part => part.recovered).map(each => each.units) == own.map(part => part.recovered)
  prove parts.map(part => part.reserve).map(each => each.units) == own.map(part => part.reserve)
  prove net_paid.map(each => each.units)
    == after_cuts(whole.cents().net_paid(), own.map(part => part.net_paid()))
  prove recovered.map(each => each.units)
    == after_cuts(whole.recovered.units, own.map(part => part.recovered))
  prove reserve.map(each => each.units)
    == after_cuts(whole.reserve.units, own.map(part => part.reserve))
  List.filled_by(parts.size, at => Balance {
    paid: net_paid[at] + recovered[at],
    recovered: recovered[at],
    reserve: reserve[at],
  })
}

// Cuts the amounts that have their sum's sign, in proportion, until they all add up to `total`,
// which is between zero and that sum. It's the running total of the cuts that's rounded, so no cent
// is lost.
fn cut_to(total: Money, take amounts: List<Money>) -> List<Money> {
  claim result.map(each => each.units)
    == after_cuts(total.units, (old amounts).map(each => each.units))

  excess = (amounts.sum() - total).units
  if excess == 0 { return amounts }

  weights = amounts.map(amount => max(if excess > 0 { amount.units } else { -amount.units }, 0))
  whole = weights.sum()
  var weight_so_far = 0, cut_so_far = 0
  spec given = amounts.map(each => each.units)
  prove weights == weights_of(given, excess)
  for at, weight in weights {
    invariant weight_so_far == weights[..at].sum() and cut_so_far == cut_before(at, weights, excess)
    invariant amounts.size == given.size and every i, amount in amounts {
      amount.units == given[i] - if i < at { cut_at(i, weights, excess) } else { 0 }
    }

    weight_so_far += weight
    due = Int(i128(excess) * weight_so_far / whole)
    amounts[at] -= Money.units(due - cut_so_far)
    cut_so_far = due
  }

  amounts
}

pub spec fn capped_cents(own: Cents, cap: Cap) -> Cents {
  claim is_capped(result, own, cap)

  net_paid = min(own.net_paid(), cap.units)
  Cents {
    paid: min(own.paid, cap.units),
    recovered: min(own.paid, cap.units) - net_paid,
    reserve: min(own.cost(), cap.units) - net_paid,
  }
}

// Each figure is the smaller of its own and the cap, and a cap above them all changes nothing. A
// cap never makes up a recovery or a reserve, or turns one negative.
pub spec fn is_capped(counted: Cents, own: Cents, cap: Cap) -> Bool {
  counted.paid == min(own.paid, cap.units)
    and counted.net_paid() == min(own.net_paid(), cap.units)
    and counted.cost() == min(own.cost(), cap.units)
    and (if is_under(own, cap) { counted == own })
    and is_part_of(counted, own)
}

pub spec fn is_under(own: Cents, cap: Cap) -> Bool {
  own.paid <= cap.units and own.net_paid() <= cap.units and own.cost() <= cap.units
}

spec fn is_part_of(part: Cents, own: Cents) -> Bool {
  is_up_to(part.net_paid(), own.net_paid())
    and is_up_to(part.recovered, own.recovered)
    and is_up_to(part.reserve, own.reserve)
}

spec fn is_up_to(part: Int, whole: Int) -> Bool { 0 <= part <= whole or whole <= part <= 0 }

pub spec fn cent_shares(parts: [Cents], cap: Cap) -> [Cents] {
  claim result.size == parts.size

  whole = capped_cents(money.total_cents(parts), cap)
  net_paid = after_cuts(whole.net_paid(), parts.map(part => part.net_paid()))
  recovered = after_cuts(whole.recovered, parts.map(part => part.recovered))
  reserve = after_cuts(whole.reserve, parts.map(part => part.reserve))
  range_list(0, parts.size).map(at => Cents {
    paid: net_paid[at] + recovered[at],
    recovered: recovered[at],
    reserve: reserve[at],
  })
}

// The shares add up to the capped figures. No coverage gets more than its own, so a reserve is
// never negative and a closed coverage has none. Under the cap, each keeps its own.
pub proof fn shares_are_fair(parts: [Cents], cap: Cap) {
  claim money.total_cents(cent_shares(parts, cap)) == capped_cents(money.total_cents(parts), cap)
  claim every at, share in cent_shares(parts, cap) { is_part_of(share, parts[at]) }
  claim if is_under(money.total_cents(parts), cap) { cent_shares(parts, cap) == parts }

  whole = capped_cents(money.total_cents(parts), cap)
  cuts_are_fair(whole.net_paid(), parts.map(part => part.net_paid()))
  cuts_are_fair(whole.recovered, parts.map(part => part.recovered))
  cuts_are_fair(whole.reserve, parts.map(part => part.reserve))
  found = cent_shares(parts, cap)
  prove found.map(share => share.net_paid())
    == after_cuts(whole.net_paid(), parts.map(part => part.net_paid()))
  prove found.map(share => share.recovered)
    == after_cuts(whole.recovered, parts.map(part => part.recovered))
  prove found.map(share => share.reserve)
    == after_cuts(whole.reserve, parts.map(part => part.reserve))
}

spec fn after_cuts(total: Int, amounts: [Int]) -> [Int] {
  claim result.size == amounts.size

  excess = amounts.sum() - total
  range_list(0, amounts.size)
    .map(at => amounts[at] - cut_at(at, weights_of(amounts, excess), excess))
}

spec fn weights_of(amounts: [Int], excess: Int) -> [Int] {
  amounts.map(amount => if (amount > 0) == (excess > 0) { amount.abs() } else { 0 })
}

spec fn cut_at(at: Int, weights: [Int], excess: Int) -> Int {
  cut_before(at + 1, weights, excess) - cut_before(at, weights, excess)
}

spec fn cut_before(at: Int, weights: [Int], excess: Int) -> Int {
  if weights.sum() == 0 or not 0 <= at <= weights.size { return 0 }
  excess * weights[..at].sum() / weights.sum()
}
