// Limits how much of one accident counts.
import ./money { Balance, Money }

pub type Cap = Money where it > 0, "must be above zero"

// Payments, net paid and cost each count up to the cap. Recoveries and the reserve are the gaps
// between them.
pub fn capped(own: Balance, cap: Cap) -> Balance {
  (paid, net_paid, cost) = (min(own.paid, cap), min(own.net_paid(), cap), min(own.cost(), cap))
  Balance { paid, recovered: paid - net_paid, reserve: cost - net_paid }
}
