// Exact amounts, and the three figures that make up a cost.

pub type Money = Decimal(2)

// Where some claims stand at a date, or how far they moved between two dates.
pub data Balance { paid: Money = 0, recovered: Money = 0, reserve: Money = 0 }

// Cost is never stored, so it can't drift away from its parts.
pub fn Balance.cost(self) -> Money {
  claim result == @paid - @recovered + @reserve

  @paid - @recovered + @reserve
}

pub fn Balance.net_paid(self) -> Money { @paid - @recovered }

pub fn Balance.minus(self, other: Balance) -> Balance {
  Balance {
    paid: @paid - other.paid,
    recovered: @recovered - other.recovered,
    reserve: @reserve - other.reserve,
  }
}

pub fn total(balances: [Balance]) -> Balance {
  Balance {
    paid: balances.sum(balance => balance.paid),
    recovered: balances.sum(balance => balance.recovered),
    reserve: balances.sum(balance => balance.reserve),
  }
}

pub fn format(amount: Money) -> Text { amount.text().with_commas() }

expect Balance { paid: 100.10, recovered: 30.05, reserve: 0.01 }.cost() == 70.06
expect format(-1234567.5) == "-1,234,567.50"
