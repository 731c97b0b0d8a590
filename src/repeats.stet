// Chooses how many turns a Repeat takes. A Chain that has one counts its plays in turns.
import ./amount { Amount }
import ./bag { SoldOut }
import ./chain { Chain }
import ./exact { TooLarge }
import ./ratios { smaller_size }
import ./sizing { small_sizes }
import ./world { Count }

// Why a chain pays at no number of turns.
pub type Setback =
  | limits
  | out_of_reach  // It needs something that can't be had within the depth.
  | too_large     // If it pays at all, that takes amounts that don't fit in an Int.

// Plays it, and returns whether stock allows that, and it can be counted.
fn can_play(edit chain: Chain, turns: Count) -> Bool {
  chain.play(turns) catch _ { return false }
  _ = chain.tally() catch TooLarge(_) { return false }
  true
}

// The profit, unless it makes no sale at the price that it's to beat.
fn profit_at(edit chain: Chain, turns: Count) -> Int? {
  chain.play(turns) catch _ { return none }
  tally = chain.tally() catch TooLarge(_) { return none }
  if tally.size > 0 { tally.profit } else { none }
}

fn pays(edit chain: Chain, turns: Count) -> Bool { (profit_at(edit chain, turns) else 0) > 0 }

// The most turns, from `from` to `most`, that pass a test that `from` passes.
fn last_where(from: Int, most: Int, passes: fn(Count) -> Bool) -> Int {
  var reached = from, limit = most, stride = 1
  while reached < limit {
    turns = reached + min(stride, (limit - reached).ceil_div(2))
    if passes(turns) {
      stride = 2 * (turns - reached)
      reached = turns
    } else {
      limit = turns - 1
    }
  }

  reached
}

// The turns from `first` to `last` exhaust the same offers, so they earn at about a steady rate.
data Stretch { first: Count, last: Count }

// All of the turns that can be played.
fn stretches_of(edit chain: Chain) -> List<Stretch> {
  var stretches = List<Stretch>(), first = 1
  while can_play(edit chain, first) {
    exhausted = chain.exhausted_offers()
    last = last_where(first, Int.max_value(), turns => {
      can_play(edit chain, turns) and chain.exhausted_offers() <= exhausted
    })

    stretches.push(Stretch { first, last })
    first = last.checked_add(1) else break
  }

  stretches
}

// Whether it's stock that ends them, and not just counting.
fn ends_sold_out(edit chain: Chain, stretches: [Stretch]) -> Bool {
  turns = (stretches.last()?.last else 0).checked_add(1) else return false
  chain.play(turns) catch e { return e is SoldOut(_) }
  false
}

// How many lots these turns sell at the price that they're to beat. With whole lots, some turns
// near the end of a stretch may not be playable.
fn size_at(edit chain: Chain, turns: Count) -> Int? {
  chain.play(turns) catch _ { return none }
  chain.size
}

// The turns to compare for a limited route, in order. They're each number up to 1,000, the fewest
// for each size up to 1,000, the ends of each stretch, and the fewest for its largest size.
pub fn turns_to_compare(edit chain: Chain) -> List<Count> {
  stretches = stretches_of(edit chain)
  most = stretches.last()?.last else return []
  var list: List<Count> = List.filled_by(min(small_sizes, most), at => at + 1), turns = small_sizes
  while turns < most {
    size = size_at(edit chain, turns) else break
    if size >= small_sizes { break }
    same = last_where(turns, most, more => size_at(edit chain, more) is some(sold) and sold <= size)
    if same == most { break }
    turns = same + 1
    list.push(turns)
  }

  has_end = ends_sold_out(edit chain, stretches)
  for stretch in stretches {
    list.push(stretch.first)
    if stretch.last == most and not has_end { continue }
    size = size_at(edit chain, stretch.last) else panic("a stretch's end has been played")
    too_few = last_where(
      stretch.first - 1,
      stretch.last - 1,
      fewer => size_at(edit chain, fewer) is some(sold) and sold < size,
    )
    list.extend([too_few + 1, stretch.last])
  }

  list.sort()
  list.dedup()
  list.filter(count => size_at(edit chain, count) is some(sold) and sold > 0)
}

// Returns the fewest turns that pay, or about that if lots leave waste.
pub fn fewest_turns(edit chain: Chain) -> Count fails Setback {
  stretches = stretches_of(edit chain)
  if stretches.first_where(stretch => pays(edit chain, stretch.last)) is some(stretch) {
    return fewest_up_to(edit chain, stretch.last) else panic("these turns pay")
  }

  // After this, the chain shows whether any seller ran out.
  is_sold_out = ends_sold_out(edit chain, stretches)
  if is_sold_out and chain.sold_out_sellers() == 0 { fail Setback.out_of_reach }
  is_glutted = stretches.last() is some(last)
    and can_play(edit chain, last.last)
    and chain.exhausted_offers() > 0
  if not is_sold_out and not is_glutted { fail Setback.too_large }

  paying = turns_to_compare(edit chain).first_where(turns => pays(edit chain, turns))
    else fail Setback.limits
  fewest_up_to(edit chain, paying) else panic("these turns pay")
}

// A purchase in large lots may pay only just before it needs another lot, which halving would miss.
// So this first takes some strides, each only as long as it would take to make good the loss so
// far.
const most_strides = 100_000

// This suits the lots of a chain with no Repeat too. There's none if `paying` doesn't pay.
pub fn fewest_up_to(edit chain: Chain, paying: Count) -> Count? {
  profit = try profit_at(edit chain, paying)
  if profit <= 0 { return none }
  takings_per_turn = (F64(profit) + F64(chain.outlay())) / F64(paying)
  counts = Set.of(chain.counts()).keys().map(count => Amount(count))
  var too_few = 0, enough = paying, turns = 1
  for _ in 0..most_strides {
    if turns == enough { break }
    loss = -F64(profit_at(edit chain, turns) else 0)
    if loss < 0.0 {
      enough = turns
      break
    }

    too_few = turns
    turns += (loss / takings_per_turn).to_int_clamped(1, enough - turns)
  }

  if turns < enough {
    enough =
      count_of(smaller_size(Amount(paying), counts, size => pays(edit chain, count_of(size))))
    too_few = min(too_few, enough - 1)
  }

  // A stride may pass over the turn that fills a lot for sale.
  found = last_where(too_few, enough - 1, count => not pays(edit chain, count)) + 1
  for count in max(found - small_sizes, 1)..found {
    if pays(edit chain, count) { return count }
  }

  found
}

fn count_of(size: Amount) -> Count {
  size.to_int() catch TooLarge(_) { panic("it's no more than a count") }
}
