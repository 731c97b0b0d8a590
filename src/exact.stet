// Arithmetic on amounts that come from the data, which can be of any size.

pub data TooLarge {}

spec fn fits(amount: Int) -> Bool { Int.min_value() <= amount <= Int.max_value() }

pub fn plus(a: Int, b: Int) -> Int {
  claim if fits(a + b) { succeeds and result == a + b } else { fails }

  a.checked_add(b) else fail TooLarge {}
}

pub fn minus(a: Int, b: Int) -> Int {
  claim if fits(a - b) { succeeds and result == a - b } else { fails }

  a.checked_sub(b) else fail TooLarge {}
}

pub fn product(a: Int, b: Int) -> Int {
  claim if fits(a * b) { succeeds and result == a * b } else { fails }

  a.checked_mul(b) else fail TooLarge {}
}
