fn ratio(top: Int, bottom: Int) -> Fraction { whole(top).over(whole(bottom)) }

const sizes = [Int.min_value(), -7, 1, 6, 3_000_000_000, Int.max_value()]

test "arithmetic is exact at any size, and equal fractions look the same" {
  for a in sizes {
    for b in sizes {
      for c in sizes {
        (x, y) = (ratio(a, b), ratio(c, 9).times(whole(b)))
        expect x.plus(y).minus(y) == x and x.times(y).over(y) == x
        expect x.times(y) == whole(a).times(ratio(c, 9))
        expect x.minus(x).is_zero() and x.is_below(x.plus(ratio(1, Int.max_value())))
        expect x.is_below(y) == (y.minus(x).sign() > 0) and x.roughly() * F64(x.sign()) > 0.0
      }
    }
  }
}

test "a share of a count is rounded down, or is too large" {
  expect ratio(2, 3).of(10) == 6
  expect ratio(2, 3).of(Int.max_value()) == 6_148_914_691_236_517_204
  expect ratio(3, 2).of(Int.max_value()) fails TooLarge {}
  expect ratio(5, Int.max_value()).times(ratio(1, 2)).of(Int.max_value()) == 2
}

test "a share of a count can be rounded up, unless that makes it too large" {
  expect ratio(2, 3).of_rounded_up(10) == 7 and ratio(2, 3).of_rounded_up(9) == 6
  expect ratio(3, 2).of_rounded_up(Int.max_value()) fails TooLarge {}
  expect ratio(5, Int.max_value()).times(ratio(1, 2)).of_rounded_up(Int.max_value()) == 3
}

test "proportions are put in the smallest whole numbers" {
  expect in_whole_numbers([ratio(1, 2), ratio(1, 3), whole(2)]) == [whole(3), whole(2), whole(12)]
  expect in_whole_numbers([whole(30), whole(20)]) == [whole(3), whole(2)]
  expect in_whole_numbers([ratio(1, Int.max_value()), whole(2)])[1]
    .floor()
    .to_int() fails TooLarge {}
}
