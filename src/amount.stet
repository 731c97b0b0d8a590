// Whole numbers of any size, for the counts and coins of a list that may be too large to count.
import big { Integer }
import ./exact { TooLarge }
import ./world { Count }

// An amount is small if it can be.
pub type Amount = small(Int) | large(Frozen<Integer>)

pub fn Amount.new(count: Int) -> Amount { :small(count) }

pub fn Amount.from_integer(take number: Integer) -> Amount {
  if number.to_int() is some(count) { :small(count) } else { :large(Frozen.of(number)) }
}

pub fn Amount.to_integer(self) -> Integer {
  match self {
    :small(count) => Integer.from_int(count)
    :large(number) => copy number
  }
}

pub fn Amount.fits(self) -> Bool { self is :small(_) }

pub fn Amount.to_int(self) -> Int {
  :small(count) = self else fail TooLarge {}
  count
}

// This is only for choosing among amounts where any would do.
pub fn Amount.roughly(self) -> F64 {
  match self {
    :small(count) => F64(count)
    :large(number) => number.to_float() else (F64(number.sign()) * F64.infinity())
  }
}

pub fn Amount.is_zero(self) -> Bool { self is :small(0) }

pub fn Amount.sign(self) -> Int {
  match self {
    :small(count) => count.sign()
    :large(number) => number.sign()
  }
}

pub fn Amount.is_below(self, other: Amount) -> Bool {
  if self is :small(a) and other is :small(b) { return a < b }
  @to_integer().compare(other.to_integer()) < 0
}

pub fn Amount.plus(self, other: Amount) -> Amount {
  if self is :small(a) and other is :small(b) and a.checked_add(b) is some(sum) {
    return :small(sum)
  }

  if @is_zero() { return other }
  Amount.from_integer(@to_integer().add(other.to_integer()))
}

pub fn Amount.minus(self, other: Amount) -> Amount {
  if self is :small(a) and other is :small(b) and a.checked_sub(b) is some(rest) {
    return :small(rest)
  }

  Amount.from_integer(@to_integer().sub(other.to_integer()))
}

pub fn Amount.negated(self) -> Amount { Amount(0).minus(self) }

pub fn Amount.times(self, other: Amount) -> Amount {
  if self is :small(a) and other is :small(b) and a.checked_mul(b) is some(product) {
    return :small(product)
  }

  Amount.from_integer(@to_integer().mul(other.to_integer()))
}

// How many times the divisor goes into it, rounded down.
pub fn Amount.floor_div(self, divisor: Amount) -> Amount {
  require divisor.sign() > 0

  if self is :small(a) and divisor is :small(b) { return :small(a.floor_div(b)) }
  division = @to_integer().div_rem_floor(divisor.to_integer()) else panic("the divisor isn't 0")
  Amount.from_integer(division.quotient)
}

// How many lots of this size it takes to have as much.
pub fn Amount.ceil_div(self, lot_size: Count) -> Amount {
  if self is :small(count) { return :small(count.ceil_div(lot_size)) }
  @negated().floor_div(Amount(lot_size)).negated()
}
