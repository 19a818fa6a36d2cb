// Exact fractions of any size. A third has no decimal form, and the digits of a product grow with
// every layer of companies, so no fixed number of places would do.
import big { Integer }
import ./ratio { Ratio }

// Fractions are kept in lowest terms, so `==` compares their values.
pub type Fraction { pub readonly top: Integer, pub readonly bottom: Integer }
  claim @bottom.value() > 0

pub spec fn Fraction.exact(self) -> Ratio { ratio.of(@top.value(), @bottom.value()) }

pub fn Fraction.new(top: Integer, bottom: Integer) -> Fraction {
  require bottom.sign() > 0
  claim result.exact().equals(ratio.of(top.value(), bottom.value()))

  divisor = gcd(top, bottom)
  Fraction { top: divide_exactly(top, divisor), bottom: divide_exactly(bottom, divisor) }
}

fn gcd(a: Integer, b: Integer) -> Integer { a.magnitude.gcd(b.magnitude).to_integer() }

// The library's gcd isn't proved, so this checks that it really divides.
fn divide_exactly(number: Integer, divisor: Integer) -> Integer {
  claim result.value() * divisor.value() == number.value() and divisor.value() != 0

  if divisor.to_int() == 1 { return number }

  division = number.div_rem_floor(divisor) else panic("a common divisor isn't zero")
  if not division.remainder.is_zero() { panic("a common divisor leaves no remainder") }
  division.quotient
}

pub fn of(top: Int, bottom: Int = 1) -> Fraction {
  require bottom > 0
  claim result.exact().equals(ratio.of(top, bottom))

  Fraction(Integer.from_int(top), Integer.from_int(bottom))
}

pub fn zero() -> Fraction {
  claim result.exact() == ratio.whole(0)

  Fraction { top: Integer.from_int(0), bottom: Integer.from_int(1) }
}

pub fn one() -> Fraction {
  claim result.exact() == ratio.whole(1)

  Fraction { top: Integer.from_int(1), bottom: Integer.from_int(1) }
}

pub fn Fraction.is_zero(self) -> Bool { @top.is_zero() }

// Returns -1, 0 or 1, as this is less than, equal to or greater than `other`.
pub fn Fraction.compare(self, other: Fraction) -> Int {
  claim (result < 0) == @exact().is_below(other.exact())
  claim (result == 0) == @exact().equals(other.exact())

  @top.mul(other.bottom).compare(other.top.mul(@bottom))
}

pub fn Fraction.is_below(self, other: Fraction) -> Bool { @compare(other) < 0 }

// Finding a common divisor is the slow part of arithmetic, so this looks in the smallest numbers
// that it can. Both fractions are in lowest terms, so only a factor of both bottoms can cancel.
pub fn Fraction.plus(self, other: Fraction) -> Fraction {
  claim result.exact().equals(@exact().plus(other.exact()))

  if other.is_zero() { return self }
  if @is_zero() { return other }

  // With short numbers, taking fewer steps saves more.
  if @bottom.magnitude.limbs.size == 1 and other.bottom.magnitude.limbs.size == 1 {
    return Fraction(@top.mul(other.bottom).add(other.top.mul(@bottom)), @bottom.mul(other.bottom))
  }

  shared = gcd(@bottom, other.bottom)
  (own_part, other_part) = (divide_exactly(@bottom, shared), divide_exactly(other.bottom, shared))
  reduced = Fraction(@top.mul(other_part).add(other.top.mul(own_part)), shared)
  Fraction { top: reduced.top, bottom: reduced.bottom.mul(own_part).mul(other_part) }
}

pub fn Fraction.minus(self, other: Fraction) -> Fraction {
  claim result.exact().equals(@exact().minus(other.exact()))

  @plus(Fraction { top: other.top.neg(), bottom: other.bottom })
}

// Likewise, a top can only cancel with the other fraction's bottom.
pub fn Fraction.times(self, other: Fraction) -> Fraction {
  claim result.exact().equals(@exact().times(other.exact()))

  (first, second) = (Fraction(@top, other.bottom), Fraction(other.top, @bottom))
  Fraction { top: first.top.mul(second.top), bottom: first.bottom.mul(second.bottom) }
}
