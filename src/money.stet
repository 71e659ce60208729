// Exact amounts, and the three figures that make up a cost.

pub type Money = Decimal(2)

// Where some claims stand at a date, or how far they moved between two dates.
pub data Balance { paid: Money = 0, recovered: Money = 0, reserve: Money = 0 }

// Cost is never stored, so it can't drift away from its parts.
pub fn Balance.cost(self) -> Money {
  claim result == @paid - @recovered + @reserve

  @paid - @recovered + @reserve
}

pub fn Balance.net_paid(self) -> Money { @paid - @recovered }

pub fn Balance.minus(self, other: Balance) -> Balance {
  Balance {
    paid: @paid - other.paid,
    recovered: @recovered - other.recovered,
    reserve: @reserve - other.reserve,
  }
}

pub fn total(balances: [Balance]) -> Balance {
  Balance {
    paid: balances.sum(balance => balance.paid),
    recovered: balances.sum(balance => balance.recovered),
    reserve: balances.sum(balance => balance.reserve),
  }
}

pub fn format(amount: Money) -> Text { amount.text().with_commas() }

// A balance for claims, whose sums have no limit.
pub spec data Cents { paid: Int = 0, recovered: Int = 0, reserve: Int = 0 }

pub spec fn Balance.cents(self) -> Cents {
  Cents { paid: @paid.units, recovered: @recovered.units, reserve: @reserve.units }
}

pub spec fn Cents.net_paid(self) -> Int { @paid - @recovered }

pub spec fn Cents.cost(self) -> Int { @paid - @recovered + @reserve }

pub spec fn total_cents(parts: [Cents]) -> Cents {
  Cents {
    paid: parts.sum(part => part.paid),
    recovered: parts.sum(part => part.recovered),
    reserve: parts.sum(part => part.reserve),
  }
}

expect Balance { paid: 100.10, recovered: 30.05, reserve: 0.01 }.cost() == 70.06
expect format(-1234567.5) == "-1,234,567.50"
