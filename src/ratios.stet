// Looks for a smaller size at which a list pays, where whole lots leave waste at most sizes.
//
// A size wastes little if it's the denominator of a simple fraction that's close to the lots or the
// runs that the list takes for each unit of size. Continued fractions find those.
import ./fraction { Fraction, whole }

// A list is about as small as another, unless that's half as large again.
pub fn is_much_less(a: Int, b: Int) -> Bool { 3 * i128(a) < 2 * i128(b) }

// Returns the smallest size that it finds to pay. The list pays at `paying`, where it takes these
// `counts` of lots and runs.
pub fn smaller_size(paying: Fraction, counts: [Fraction], pays: fn(Fraction) -> Bool) -> Fraction {
  var best = copy paying
  for count in counts {
    var ratio = count.over(paying), earlier = whole(0), latest = whole(1)
    while latest.is_below(best) {
      // It may take several times that size to pay for a tool.
      best = first_to_pay(whole(0), latest, best, pays)
      rest = ratio.minus(ratio.floor())
      if rest.is_zero() { break }
      ratio = whole(1).over(rest)
      next = earlier.plus(latest.times(ratio.floor()))
      end = if next.is_below(best) { next.plus(whole(1)) } else { copy best }
      found = first_to_pay(earlier, latest, end, pays)
      if found != end { best = found }
      (earlier, latest) = (latest, next)
    }
  }

  best
}

// The first size that pays, of those that follow `start` by whole steps, if the last before `end`
// does. Otherwise it's `end`.
fn first_to_pay(
  start: Fraction,
  step: Fraction,
  end: Fraction,
  pays: fn(Fraction) -> Bool,
) -> Fraction {
  var too_few = whole(0), enough = end.minus(whole(1)).minus(start).over(step).floor()
  if enough.sign() <= 0 or not pays(start.plus(step.times(enough))) { return end }
  loop {
    steps = too_few.plus(enough).floor_div(2)
    if steps == too_few { return start.plus(step.times(enough)) }
    if pays(start.plus(step.times(steps))) { enough = steps } else { too_few = steps }
  }
}
