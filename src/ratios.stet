// Looks for a smaller size at which a list pays, where whole lots leave waste at most sizes.
//
// A size wastes little if it's the denominator of a simple fraction that's close to the lots or the
// runs that the list takes for each unit of size. Continued fractions find those.

import ./amount { Amount }

// A list is about as small as another, unless that's half as large again.
pub fn is_much_less(a: Int, b: Int) -> Bool { 3 * i128(a) < 2 * i128(b) }

// Returns the smallest size that it finds to pay. The list pays at `paying`, where it takes these
// `counts` of lots and runs.
pub fn smaller_size(paying: Amount, counts: [Amount], pays: fn(Amount) -> Bool) -> Amount {
  var best = copy paying
  for count in counts {
    var ratio = (copy count, copy paying), earlier = Amount(0), latest = Amount(1)
    while latest.is_below(best) {
      // It may take several times that size to pay for a tool.
      best = first_to_pay(Amount(0), latest, best, pays)
      (top, bottom) = ratio
      rest = top.minus(bottom.times(top.floor_div(bottom)))
      if rest.is_zero() { break }
      next = earlier.plus(latest.times(bottom.floor_div(rest)))
      ratio = (bottom, rest)
      end = if next.is_below(best) { next.plus(Amount(1)) } else { copy best }
      found = first_to_pay(earlier, latest, end, pays)
      if found != end { best = found }
      (earlier, latest) = (latest, next)
    }
  }

  best
}

// The first size that pays, of those that follow `start` by whole steps, if the last before `end`
// does. Otherwise it's `end`.
fn first_to_pay(start: Amount, step: Amount, end: Amount, pays: fn(Amount) -> Bool) -> Amount {
  var too_few = Amount(0), enough = end.minus(Amount(1)).minus(start).floor_div(step)
  if enough.sign() <= 0 or not pays(start.plus(step.times(enough))) { return end }
  loop {
    steps = too_few.plus(enough).floor_div(Amount(2))
    if steps == too_few { return start.plus(step.times(enough)) }
    if pays(start.plus(step.times(steps))) { enough = steps } else { too_few = steps }
  }
}
