import ./fraction { Fraction, whole }

const sizes = [Int.min_value(), -7, 0, 1, 6, 3_000_000_000, Int.max_value()]

fn exact(amount: Amount) -> Fraction { Fraction.from_amount(amount) }

test "amounts add, multiply and compare as fractions do, at any size" {
  (a, b) = (each(sizes), each(sizes))
  x = Amount(a).times(Amount(b))
  expect exact(x) == whole(a).times(whole(b)) and x.fits() == (a.checked_mul(b) is not none)
  expect x.sign() == exact(x).sign() and x.roughly() == exact(x).roughly()
  for y in sizes.map(size => Amount(size)) + [x] {
    expect exact(x.plus(y)) == exact(x).plus(exact(y)) and x.plus(y).minus(y) == x
    expect x.is_below(y) == exact(x).is_below(exact(y))
  }
}

test "a count is divided into lots at any size, and rounded either way" {
  (count, lot) = (Amount(each(sizes)).times(Amount(each(sizes))), each(1, 7, Int.max_value()))
  (down, up) = (count.floor_div(Amount(lot)), count.ceil_div(lot))
  share = exact(count).over(whole(lot))
  expect down == share.floor() and up == share.ceil()
  expect up == if exact(down) == share { down } else { down.plus(Amount(1)) }
}
