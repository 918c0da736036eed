// Exact fractions that aren't negative. With floats, 1,500 × 2.2 / 30 comes to just over 110, which
// would be rounded up to 111 loads.
import big { Integer }

// It isn't kept in its lowest terms, since no figure takes more than a few steps.
pub type Fraction { pub readonly numerator: Integer, pub readonly denominator: Integer }
  claim @numerator.value() >= 0 and @denominator.value() > 0

// A fraction as claims see it, with no limit on its parts.
pub spec data Ratio { top: Int, bottom: Int }

pub spec fn Ratio.is_at_most(self, other: Ratio) -> Bool {
  @top * other.bottom <= other.top * @bottom
}

pub spec fn Fraction.value(self) -> Ratio {
  Ratio { top: @numerator.value(), bottom: @denominator.value() }
}

pub fn Fraction.new(numerator: Int, denominator: Int = 1) -> Fraction {
  require numerator >= 0 and denominator > 0

  Fraction { numerator: Integer.from_int(numerator), denominator: Integer.from_int(denominator) }
}

pub fn Fraction.whole(number: Integer) -> Fraction {
  require not number.negative

  Fraction { numerator: number, denominator: Integer.from_int(1) }
}

pub fn Fraction.is_zero(self) -> Bool { @numerator.compare(Integer.from_int(0)) == 0 }

pub fn Fraction.is_below(self, other: Fraction) -> Bool {
  claim result == not other.value().is_at_most(@value())

  @numerator.mul(other.denominator).compare(other.numerator.mul(@denominator)) < 0
}

pub fn Fraction.plus(self, other: Fraction) -> Fraction {
  Fraction {
    numerator: @numerator.mul(other.denominator).add(other.numerator.mul(@denominator)),
    denominator: @denominator.mul(other.denominator),
  }
}

pub fn Fraction.times(self, other: Fraction) -> Fraction {
  Fraction {
    numerator: @numerator.mul(other.numerator),
    denominator: @denominator.mul(other.denominator),
  }
}

pub fn Fraction.over(self, other: Fraction) -> Fraction {
  require not other.is_zero()

  Fraction {
    numerator: @numerator.mul(other.denominator),
    denominator: @denominator.mul(other.numerator),
  }
}

pub fn Fraction.rounded_up(self) -> Integer {
  claim (result.value() - 1) * @value().bottom < @value().top <= result.value() * @value().bottom

  @numerator.div_rounded(@denominator, :up) else panic("a denominator isn't zero")
}

// Returns text such as "1234.5". A half is rounded up.
pub fn Fraction.to_one_decimal(self) -> Text {
  tenths = @numerator.mul_int(10).div_rounded(@denominator, :half_up)
    else panic("a denominator isn't zero")
  digits = tenths.decimal().pad_start(2, '0')
  "{digits[..digits.size - 1]}.{digits[digits.size - 1..]}"
}

pub proof fn order_is_transitive(a: Ratio, b: Ratio, c: Ratio) {
  require a.bottom > 0 and b.bottom > 0 and c.bottom > 0 and a.is_at_most(b) and b.is_at_most(c)
  claim a.is_at_most(c)
}

pub proof fn plus_keeps_order(start: Fraction, less: Fraction, more: Fraction) {
  require less.value().is_at_most(more.value())
  claim start.plus(less).value().is_at_most(start.plus(more).value())
}

pub proof fn times_keeps_order(factor: Fraction, less: Fraction, more: Fraction) {
  require less.value().is_at_most(more.value())
  claim factor.times(less).value().is_at_most(factor.times(more).value())
}

expect [0, 4, 5, 1005, 999_995].map(hundredths => Fraction(hundredths, 100).to_one_decimal())
  == ["0.0", "0.0", "0.1", "10.1", "10000.0"]

expect Fraction(2, 3).times(Fraction(9, 5)).over(Fraction(1, 2)).to_one_decimal() == "2.4"
