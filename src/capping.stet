// Limits how much of one accident counts.
import ./money { Balance, Money }

pub type Cap = Money where it > 0, "must be above zero"

// Payments, net paid and cost each count up to the cap. Recoveries and the reserve are the gaps
// between them.
pub fn capped(own: Balance, cap: Cap) -> Balance {
  (paid, net_paid, cost) = (min(own.paid, cap), min(own.net_paid(), cap), min(own.cost(), cap))
  Balance { paid, recovered: paid - net_paid, reserve: cost - net_paid }
}

// Takes the balance of each of an accident's coverages, and returns its share of the capped
// figures. Sharing out payments or cost instead could give recoveries or a reserve to one that has
// none.
pub fn shares(parts: [Balance], cap: Cap) -> List<Balance> {
  whole = capped(money.total(parts), cap)
  net_paid = cut_to(whole.net_paid(), parts.map(part => part.net_paid()))
  recovered = cut_to(whole.recovered, parts.map(part => part.recovered))
  reserve = cut_to(whole.reserve, parts.map(part => part.reserve))
  List.filled_by(parts.size, at => Balance {
    paid: net_paid[at] + recovered[at],
    recovered: recovered[at],
    reserve: reserve[at],
  })
}

// Cuts the amounts that have their sum's sign, in proportion, until they all add up to `total`,
// which is between zero and that sum. It's the running total of the cuts that's rounded, so no cent
// is lost.
fn cut_to(total: Money, take amounts: List<Money>) -> List<Money> {
  excess = (amounts.sum() - total).units
  if excess == 0 { return amounts }

  weights = amounts.map(amount => max(if excess > 0 { amount.units } else { -amount.units }, 0))
  whole = weights.sum()
  var weight_so_far = 0, cut_so_far = 0
  for at, weight in weights {
    weight_so_far += weight
    due = Int(i128(excess) * weight_so_far / whole)
    amounts[at] -= Money.units(due - cut_so_far)
    cut_so_far = due
  }

  amounts
}
