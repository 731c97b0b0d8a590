// Exact fractions of any size. A cycle may gain one part in a billion, or break even exactly, and
// floats can't tell those apart once they've been through a few eliminations.
import big { Integer }
import ./amount { Amount }
import ./exact { TooLarge }

// A fraction is in its lowest terms, with a positive denominator, and is small if it can be.
pub type Fraction = small(Int, Int) | large(Frozen<(Integer, Integer)>)

pub fn whole(count: Int) -> Fraction { :small(count, 1) }

pub fn Fraction.from_amount(amount: Amount) -> Fraction {
  match amount {
    :small(count) => whole(count)
    :large(_) => :large(Frozen.of((amount.to_integer(), Integer.from_int(1))))
  }
}

pub fn Fraction.is_zero(self) -> Bool { self is :small(0, _) }

pub fn Fraction.sign(self) -> Int {
  match self {
    :small(top, _) => top.sign()
    :large(terms) => terms.0.sign()
  }
}

pub fn Fraction.plus(self, other: Fraction) -> Fraction {
  if @is_zero() { return other }
  if self is :small(a, b) and other is :small(c, d) {
    if b == 1 and d == 1 and a.checked_add(c) is some(sum) { return :small(sum, 1) }
    return reduced(i128(a) * d + i128(c) * b, i128(b) * d)
  }

  ((a, b), (c, d)) = (@terms(), other.terms())
  if b == d { reduced_large(a.add(c), b) } else { reduced_large(a.mul(d).add(c.mul(b)), b.mul(d)) }
}

pub fn Fraction.negated(self) -> Fraction {
  if self is :small(top, bottom) and top > Int.min_value() { return :small(-top, bottom) }
  @times(whole(-1))
}

pub fn Fraction.minus(self, other: Fraction) -> Fraction { @plus(other.negated()) }

pub fn Fraction.times(self, other: Fraction) -> Fraction {
  if self is :small(a, b) and other is :small(c, d) {
    if b == 1 and d == 1 and a.checked_mul(c) is some(count) { return :small(count, 1) }
    return reduced(i128(a) * c, i128(b) * d)
  }

  ((a, b), (c, d)) = (@terms(), other.terms())
  reduced_large(a.mul(c), b.mul(d))
}

pub fn Fraction.over(self, other: Fraction) -> Fraction {
  require not other.is_zero()

  if self is :small(a, b) and other is :small(c, d) {
    return reduced(i128(a) * d * c.sign(), i128(b) * c * c.sign())
  }

  ((a, b), (c, d)) = (@terms(), other.terms())
  reduced_large(a.mul(d).mul_int(c.sign()), b.mul(c.abs()))
}

pub fn Fraction.is_below(self, other: Fraction) -> Bool {
  if self is :small(a, b) and other is :small(c, d) { return i128(a) * d < i128(c) * b }
  @minus(other).sign() < 0
}

// This is only for choosing among fractions where any would do.
pub fn Fraction.roughly(self) -> F64 {
  match self {
    :small(top, bottom) => F64(top) / F64(bottom)
    :large(terms) => terms.0.divide_to_float(terms.1) else (F64(@sign()) * F64.infinity())
  }
}

pub fn Fraction.floor(self) -> Amount {
  if self is :small(top, bottom) { return Amount(top.floor_div(bottom)) }
  (top, bottom) = @terms()
  division = top.div_rem_floor(bottom) else panic("a denominator isn't 0")
  Amount.from_integer(division.quotient)
}

pub fn Fraction.ceil(self) -> Amount { @negated().floor().negated() }

// This much of a count, rounded down.
pub fn Fraction.of(self, count: Int) -> Int {
  if self is :small(top, bottom) {
    return count.mul_div(top, bottom, :floor) else fail TooLarge {}
  }

  @times(whole(count)).floor().to_int()
}

pub fn Fraction.of_rounded_up(self, count: Int) -> Int {
  if self is :small(top, bottom) {
    return count.mul_div(top, bottom, :ceiling) else fail TooLarge {}
  }

  @times(whole(count)).ceil().to_int()
}

// The smallest whole numbers that are in the same proportion as these positive fractions.
pub fn in_whole_numbers(parts: [Fraction]) -> List<Fraction> {
  var scale = whole(1).over(parts[0])
  for part in parts { scale = scale.times(part.times(scale).denominator()) }

  parts.map(part => part.times(scale))
}

fn Fraction.denominator(self) -> Fraction { reduced_large(@terms().1, Integer.from_int(1)) }

fn Fraction.terms(self) -> (Integer, Integer) {
  match self {
    :small(top, bottom) => (Integer.from_int(top), Integer.from_int(bottom))
    :large(terms) => (copy terms.0, copy terms.1)
  }
}

fn reduced(top: i128, bottom: i128) -> Fraction {
  if Int.of(top) is some(a) and Int.of(bottom) is some(b) and a > Int.min_value() {
    if b == 1 { return :small(a, 1) }
    common = a.gcd(b)
    return :small(a / common, b / common)
  }

  reduced_large(Integer.from_i128(top), Integer.from_i128(bottom))
}

fn reduced_large(take top: Integer, take bottom: Integer) -> Fraction {
  if bottom.to_int() == 1 {
    return if top.to_int() is some(count) { whole(count) } else { :large(Frozen.of((top, bottom))) }
  }

  common = top.magnitude.gcd(bottom.magnitude).to_integer()
  (some(a), some(b)) =
    (top.div_rem_floor(common), bottom.div_rem_floor(common)) else panic("a denominator isn't 0")
  if a.quotient.to_int() is some(small_top) and b.quotient.to_int() is some(small_bottom) {
    return :small(small_top, small_bottom)
  }

  :large(Frozen.of((a.quotient, b.quotient)))
}
