// Chooses how large a route is, by playing its Chain at many scales. A scale is the lots that a
// plain chain sets out to sell, or the turns of a Repeat.
//
// smallest.stet finds about the smallest that pays, and best.stet the one at which a limited route
// earns most in all. This file has the plays and the searches that they share.
part best, smallest

import ./bag { SoldOut }
import ./chain { Chain }
import ./discounts { IndexedWorld }
import ./exact { TooLarge }
import ./route { Refusal, Route, check_route, is_route_in }
import ./script { Origin }
import ./world { Count }

// Each size up to this is compared.
const small_sizes = 1000

// The play that the route came from. It's priced for the route's own standings, so that no other
// size needs a further one, for a discount or for a vendor.
fn chain_for(route: Route, origin: Origin) -> Chain {
  from origin

  origin.script.chain(route.standings) catch TooLarge(_) {
    panic("this chain has been played already")
  }
}

// The route for a play that's known to pay. There's none if it's too large to count.
fn route_at(indexed: IndexedWorld, edit chain: Chain, scale: Count, least_runs: Int = 1) -> Route? {
  claim if result is some(route) { is_route_in(indexed.world, route) }

  {
    chain.play(scale)
    check_route(indexed, chain.moves(least_runs))
  } catch e {
    match e {
      TooLarge(_) => return none
      SoldOut(_) | Refusal(_) => panic("a chain's play was refused: {e}")
    }
  }
}

// Plays it, and returns whether stock allows that, and its purchases and batches can be counted.
fn can_play(edit chain: Chain, scale: Count) -> Bool {
  chain.play(scale) catch _ { return false }
  true
}

// The same, if its takings can be counted too.
fn can_tally(edit chain: Chain, scale: Count) -> Bool {
  if not can_play(edit chain, scale) { return false }
  _ = chain.tally() catch TooLarge(_) { return false }
  true
}

// What a search doubles after each try that passes. With whole lots, a scale may pass though a
// smaller one fails, so the two can come to different answers.
type Doubling = stride | scale

// The last scale, from `from` to `most`, that passes a test that `from` passes.
fn last_where(from: Int, most: Int, doubling: Doubling, passes: fn(Count) -> Bool) -> Int {
  var reached = from, limit = most, stride = 1
  while reached < limit {
    scale = reached + min(stride, (limit - reached).ceil_div(2))
    if passes(scale) {
      stride = match doubling {
        :stride => 2 * (scale - reached)
        :scale => scale
      }

      reached = scale
    } else {
      limit = scale - 1
    }
  }

  reached
}

// The turns from `first` to `last` exhaust the same offers, so they earn at about a steady rate.
data Stretch { first: Count, last: Count }

// All of the turns that can be played.
fn stretches_of(edit chain: Chain) -> List<Stretch> {
  var stretches = List<Stretch>(), first = 1
  while can_tally(edit chain, first) {
    exhausted = chain.exhausted_offers()
    last = last_where(first, Int.max_value(), :stride, turns => {
      can_tally(edit chain, turns) and chain.exhausted_offers() <= exhausted
    })

    stretches.push(Stretch { first, last })
    first = last.checked_add(1) else break
  }

  stretches
}

// Whether it's stock that ends them, and not just counting.
fn ends_sold_out(edit chain: Chain, stretches: [Stretch]) -> Bool {
  turns = (stretches.last()?.last else 0).checked_add(1) else return false
  chain.play(turns) catch e { return e is SoldOut(_) }
  false
}

// How many lots these turns sell at the price that they're to beat. With whole lots, some turns
// near the end of a stretch may not be playable.
fn size_at(edit chain: Chain, turns: Count) -> Int? {
  if can_play(edit chain, turns) { chain.size } else { none }
}

// The turns to compare for a limited route, in order. They're each number up to 1,000, the fewest
// for each size up to 1,000, the ends of each stretch, and the fewest for its largest size.
fn turns_to_compare(edit chain: Chain) -> List<Count> {
  stretches = stretches_of(edit chain)
  most = stretches.last()?.last else return []
  var list: List<Count> = List.filled_by(min(small_sizes, most), at => at + 1), turns = small_sizes
  while turns < most {
    size = size_at(edit chain, turns) else break
    if size >= small_sizes { break }
    same = last_where(
      turns,
      most,
      :stride,
      more => size_at(edit chain, more) is some(sold) and sold <= size,
    )
    if same == most { break }
    turns = same + 1
    list.push(turns)
  }

  has_end = ends_sold_out(edit chain, stretches)
  for stretch in stretches {
    list.push(stretch.first)
    if stretch.last == most and not has_end { continue }
    size = size_at(edit chain, stretch.last) else panic("a stretch's end has been played")
    too_few = last_where(
      stretch.first - 1,
      stretch.last - 1,
      :stride,
      fewer => size_at(edit chain, fewer) is some(sold) and sold < size,
    )
    list.extend([too_few + 1, stretch.last])
  }

  list.sort()
  list.dedup()
  list.filter(count => size_at(edit chain, count) is some(sold) and sold > 0)
}
