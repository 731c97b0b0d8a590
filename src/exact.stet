// Arithmetic on amounts that come from the data, which can be of any size.

pub data TooLarge {}

pub fn plus(a: Int, b: Int) -> Int {
  claim if succeeds { result == a + b }

  a.checked_add(b) else fail TooLarge {}
}

pub fn minus(a: Int, b: Int) -> Int {
  claim if succeeds { result == a - b }

  a.checked_sub(b) else fail TooLarge {}
}

pub fn product(a: Int, b: Int) -> Int {
  claim if succeeds { result == a * b }

  a.checked_mul(b) else fail TooLarge {}
}
