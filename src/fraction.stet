// Exact arithmetic on a design's numbers, for the ties that floats could break either way.
import big { Integer }

pub type Fraction { numerator: Integer, denominator: Integer }

// A number as it's written, so 0.3 is just three tenths.
pub fn Fraction.of(number: F64) -> Fraction {
  written = number.without_exponent()
  (whole, rest) = written.cut('.')
  places = rest else ""
  digits = Integer.parse_decimal("{whole}{places}") else panic("a design's numbers are finite")
  Fraction { numerator: digits, denominator: Integer.from_int(10).pow(places.size) }
}

pub fn Fraction.minus(self, other: Fraction) -> Fraction {
  Fraction {
    numerator: @numerator.mul(other.denominator).sub(other.numerator.mul(@denominator)),
    denominator: @denominator.mul(other.denominator),
  }
}

pub fn Fraction.times(self, factor: Int) -> Fraction {
  Fraction { ..self, numerator: @numerator.mul_int(factor) }
}

pub fn Fraction.over(self, divisor: Fraction) -> Fraction {
  Fraction {
    numerator: @numerator.mul(divisor.denominator),
    denominator: @denominator.mul(divisor.numerator),
  }
}

pub fn Fraction.cubed(self) -> Fraction {
  Fraction { numerator: @numerator.pow(3), denominator: @denominator.pow(3) }
}

// The least whole number that isn't below it, or none if an Int can't hold that.
pub fn Fraction.ceil(self) -> Int? {
  whole = @numerator.div_rounded(@denominator, :ceiling) else panic("nothing is divided by 0")
  whole.to_int()
}

expect Fraction.of(2.1).over(Fraction.of(0.3)).ceil() == 7
expect Fraction.of(0.1).minus(Fraction.of(0.35)).times(10).ceil() == -2
expect Fraction.of(1e7).cubed().ceil() is none
