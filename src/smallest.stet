// Finds about the smallest scale at which a route pays.
part of sizing

import ./amount { Amount }

// The planner tries each number of lots up to this, and then passes over some.
pub const sizes_tried_in_turn = 32

// A list is about as small as another, unless that's half as large again.
pub fn is_much_less(a: Int, b: Int) -> Bool { 3 * i128(a) < 2 * i128(b) }

// The route, or a size of it that takes far fewer coins, if the planner passed over one that pays.
pub fn shrink(indexed: IndexedWorld, take route: Route, origin: Origin) -> Route {
  proved require is_route_in(indexed.world, route)
  claim is_route_in(indexed.world, result) and (result.limit is none) == (route.limit is none)

  if origin.script.course is :repeat(_) or origin.scale <= sizes_tried_in_turn { return route }
  var chain = chain_for(route, origin)
  lots = smallest_up_to(edit chain, origin.scale) else return route
  smaller = route_at(indexed, edit chain, lots) else return route
  is_alike = (smaller.limit is none) == (route.limit is none)
  if is_alike and is_much_less(smaller.stake, route.stake) { smaller } else { route }
}

// Why a Repeat pays at no number of turns.
pub type Setback =
  | limits
  | out_of_reach  // It needs something that can't be had within the depth.
  | too_large     // If it pays at all, that takes amounts that don't fit in an Int.

// Returns the fewest turns that pay, or about that if lots leave waste.
pub fn fewest_turns(edit chain: Chain) -> Count fails Setback {
  stretches = stretches_of(edit chain)
  if stretches.first_where(stretch => pays_at(edit chain, stretch.last)) is some(stretch) {
    return smallest_up_to(edit chain, stretch.last) else panic("these turns pay")
  }

  // After this, the chain shows whether any seller ran out.
  is_sold_out = ends_sold_out(edit chain, stretches)
  if is_sold_out and chain.sold_out_sellers() == 0 { fail Setback.out_of_reach }
  is_glutted = stretches.last() is some(last)
    and can_tally(edit chain, last.last)
    and chain.exhausted_offers() > 0
  if not is_sold_out and not is_glutted { fail Setback.too_large }

  paying = turns_to_compare(edit chain).first_where(turns => pays_at(edit chain, turns))
    else fail Setback.limits
  smallest_up_to(edit chain, paying) else panic("these turns pay")
}

// The profit, unless it makes no sale at the price that it's to beat.
fn profit_at(edit chain: Chain, scale: Count) -> Int? {
  chain.play(scale) catch _ { return none }
  tally = chain.tally() catch TooLarge(_) { return none }
  if tally.size > 0 { tally.profit } else { none }
}

fn pays_at(edit chain: Chain, scale: Count) -> Bool { (profit_at(edit chain, scale) else 0) > 0 }

// A purchase in large lots may pay only just before it needs another lot, which halving would miss.
// So this first takes some strides, each only as long as it would take to make good the loss so
// far.
const most_strides = 100_000

// About the smallest scale that pays. There's none if `paying` doesn't pay.
fn smallest_up_to(edit chain: Chain, paying: Count) -> Count? {
  profit = try profit_at(edit chain, paying)
  if profit <= 0 { return none }
  takings_per_unit = (F64(profit) + F64(chain.outlay())) / F64(paying)
  counts = Set.of(chain.counts()).keys().map(count => Amount(count))
  var too_few = 0, enough = paying, scale = 1
  for _ in 0..most_strides {
    if scale == enough { break }
    loss = -F64(profit_at(edit chain, scale) else 0)
    if loss < 0.0 {
      enough = scale
      break
    }

    too_few = scale
    scale += (loss / takings_per_unit).to_int_clamped(1, enough - scale)
  }

  if scale < enough {
    enough =
      count_of(smaller_size(Amount(paying), counts, size => pays_at(edit chain, count_of(size))))
    too_few = min(too_few, enough - 1)
  }

  // A stride may pass over the scale that fills a lot for sale.
  found = last_where(too_few, enough - 1, :stride, count => not pays_at(edit chain, count)) + 1
  for count in max(found - small_sizes, 1)..found {
    if pays_at(edit chain, count) { return count }
  }

  found
}

fn count_of(size: Amount) -> Count {
  size.to_int() catch TooLarge(_) { panic("it's no more than a count") }
}

// Returns the smallest size that it finds to pay. The list pays at `paying`, where it takes these
// `counts` of lots and runs.
//
// Whole lots leave waste at most sizes. A size wastes little if it's the denominator of a simple
// fraction that's close to one of those counts for each unit of size. Continued fractions find
// those.
pub fn smaller_size(paying: Amount, counts: [Amount], pays: fn(Amount) -> Bool) -> Amount {
  var best = copy paying
  for count in counts {
    var ratio = (copy count, copy paying), earlier = Amount(0), latest = Amount(1)
    while latest.is_below(best) {
      // It may take several times that size to pay for a tool.
      best = first_to_pay(Amount(0), latest, best, pays)
      (top, bottom) = ratio
      rest = top.minus(bottom.times(top.floor_div(bottom)))
      if rest.is_zero() { break }
      next = earlier.plus(latest.times(bottom.floor_div(rest)))
      ratio = (bottom, rest)
      end = if next.is_below(best) { next.plus(Amount(1)) } else { copy best }
      found = first_to_pay(earlier, latest, end, pays)
      if found != end { best = found }
      (earlier, latest) = (latest, next)
    }
  }

  best
}

// The first size that pays, of those that follow `start` by whole steps, if the last before `end`
// does. Otherwise it's `end`.
fn first_to_pay(start: Amount, step: Amount, end: Amount, pays: fn(Amount) -> Bool) -> Amount {
  var too_few = Amount(0), enough = end.minus(Amount(1)).minus(start).floor_div(step)
  if enough.sign() <= 0 or not pays(start.plus(step.times(enough))) { return end }
  loop {
    steps = too_few.plus(enough).floor_div(Amount(2))
    if steps == too_few { return start.plus(step.times(enough)) }
    if pays(start.plus(step.times(steps))) { enough = steps } else { too_few = steps }
  }
}
