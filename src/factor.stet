// Exact development factors. A product of many soon outgrows an Int.
import big { Integer }

pub type Factor { pub readonly numerator: Integer, pub readonly denominator: Integer }
  claim @numerator.value() > 0 and @denominator.value() > 0

pub fn Factor.new(numerator: Int, denominator: Int) -> Factor {
  require numerator > 0, denominator > 0

  Factor { numerator: Integer.from_int(numerator), denominator: Integer.from_int(denominator) }
}

pub fn Factor.times(self, other: Factor) -> Factor {
  claim result.numerator.value() == @numerator.value() * other.numerator.value()
  claim result.denominator.value() == @denominator.value() * other.denominator.value()

  Factor {
    numerator: @numerator.mul(other.numerator),
    denominator: @denominator.mul(other.denominator),
  }
}

// The nearest whole number to the product. Halves go away from zero.
pub fn Factor.scale(self, units: Int) -> Integer {
  claim big.is_rounded_quotient(
    result.value(),
    @numerator.value() * units,
    @denominator.value(),
    :half_up,
  )
  claim result.value().abs()
    == (2 * (@numerator.value() * units).abs() + @denominator.value()) / (2 * @denominator.value())

  @numerator.mul_int(units).div_rounded(@denominator, :half_up)
    else panic("a denominator is above zero")
}

// To four decimals, however large it is.
pub Factor is Shown {
  fn text(self) -> Text {
    digits = @scale(10_000).decimal().pad_start(5, '0')
    "{digits[..digits.size - 4]}.{digits[digits.size - 4..]}"
  }
}
