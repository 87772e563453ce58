// Exact fractions of any size, for ages and for shares of a tier.
import big { Nat }

// An age in years, as it's entered and printed.
pub type Years = Decimal(2)

// A fraction isn't kept in lowest terms, since only printing needs that.
pub type Fraction { pub readonly numerator: Nat, pub readonly denominator: Nat }
  claim @denominator.value() > 0

pub fn natural(number: Int) -> Nat {
  require number >= 0
  claim result.value() == number

  Nat.from_u64(u64(number))
}

pub fn quotient(dividend: Nat, divisor: Nat) -> Nat {
  claim divisor.value() > 0 and result.value() == dividend.value() / divisor.value()

  division = dividend.div_rem(divisor) else panic("a divisor is never zero")
  division.quotient
}

pub fn Fraction.new(take numerator: Nat, take denominator: Nat) -> Fraction {
  proved require denominator.value() > 0
  claim result.numerator == numerator and result.denominator == denominator

  Fraction { numerator, denominator }
}

// Rounds down, so that an age which misses a target never prints as if it met it.
pub fn Fraction.hundredths(self) -> Nat {
  claim result.value() * @denominator.value() <= 100 * @numerator.value()
  claim 100 * @numerator.value() < (result.value() + 1) * @denominator.value()

  quotient(natural(100).mul(@numerator), @denominator)
}

pub fn Fraction.is_at_least(self, target: Years) -> Bool {
  require target >= 0
  claim result == (100 * @numerator.value() >= target.units * @denominator.value())

  natural(100).mul(@numerator).compare(natural(target.units).mul(@denominator)) >= 0
}

pub fn Fraction.is_above(self, other: Fraction) -> Bool {
  @numerator.mul(other.denominator).compare(other.numerator.mul(@denominator)) > 0
}

// Two decimal places, rounded down.
pub fn Fraction.decimal_text(self) -> Text {
  claim result == fixed_point_text(100 * @numerator.value() / @denominator.value(), 2)

  division = @hundredths().div_rem(natural(100)) else panic("100 isn't zero")
  places = division.remainder.to_u64() else panic("a remainder is less than its divisor")
  "{division.quotient.decimal()}.{Int(places).zero_pad(2)}"
}

// Lowest terms, as in "3/8" or "1".
pub fn Fraction.exact_text(self) -> Text {
  common = @numerator.gcd(@denominator)
  top = quotient(@numerator, common)
  if common == @denominator { "{top}" } else { "{top}/{quotient(@denominator, common)}" }
}
