// Finds the size at which a limited route earns most in all.
part of sizing

import ./mixer { paying_price }
import ./world { OfferId }

// What a limited route earns in all, and how many lots it sells each time at the price that it
// beats.
pub data Worth { total: i128, size: Int }

pub fn Worth.beats(self, other: Worth) -> Bool {
  @total > other.total or (@total == other.total and @size < other.size)
}

pub type Resized =
  | better(Route)
  | no_better
  | ever_more(OfferId?)  // Ever larger batches earn ever more, by beating this price.

// Looks for a size at which a limited route is worth more than `to_beat`.
pub fn resize(indexed: IndexedWorld, route: Route, origin: Origin, to_beat: Worth) -> Resized {
  claim if result is :better(resized) {
    is_route_in(indexed.world, resized) and resized.limit is not none
  }

  var chain = chain_for(route, origin)
  if earns_ever_more(edit chain) {
    sale = origin.script.sale.offer
    return :ever_more(paying_price(indexed.world, chain.recipes(), chain.unlimited_quotes(), sale))
  }

  :better(best_size(indexed, chain, origin.scale, to_beat) else return :no_better)
}

// A play, and how its leftovers were sold.
type Choice { scale: Count, least_runs: Int }

type Sizer {
  chain: Chain,
  best: Worth,
  choices: List<Choice> = [],  // Each beats the one before it.
}

// Returns the chain's best route, if that's worth more than `to_beat`. It's known to pay at the
// scale of `paying`.
fn best_size(indexed: IndexedWorld, take chain: Chain, paying: Count, to_beat: Worth) -> Route? {
  claim if result is some(route) {
    is_route_in(indexed.world, route) and route.limit is not none
  }

  var sizer = Sizer { chain, best: to_beat }
  if sizer.chain.has_repeat() {
    for turns in turns_to_compare(edit sizer.chain) {
      if can_play(edit sizer.chain, turns) { sizer.weigh(turns) }
    }
  } else {
    if sizer.try_small_sizes() is some(reached) { sizer.try_large_sizes(reached) }
    if paying > small_sizes { sizer.try_large_sizes(paying) }
  }

  for choice in reverse sizer.choices {
    route = route_at(indexed, edit sizer.chain, choice.scale, choice.least_runs) else continue
    if route.limit is none { panic("only a limited play has a total") }
    return route
  }

  none
}

fn Sizer.most_lots(self) -> Int { @chain.sale.max_lots else Int.max_value() }

// Returns the largest of them that stock allows.
fn Sizer.try_small_sizes(edit self) -> Count? {
  shortlist = @chain.shortlist(min(small_sizes, @most_lots()))
  for lots in shortlist.best {
    // A play sells at least as many lots as it set out to.
    if not Worth { total: shortlist.highest, size: lots }.beats(@best) { break }
    if can_play(edit @chain, lots) { @weigh(lots) }
  }

  var reached = shortlist.largest
  for lots in shortlist.unsure {
    if not can_play(edit @chain, lots) { continue }
    @weigh(lots)
    reached = max(lots, reached else lots)
  }

  reached
}

// Tries the largest size that stock allows. Going on to a dearer seller, or past what the buyer of
// a by-product will take, may lose coins, so this also tries stopping just short of each.
fn Sizer.try_large_sizes(edit self, from: Count) {
  if not can_play(edit @chain, from) { return }
  by_products = @chain.by_products()
  (sold_out, glutted) = (@chain.sold_out_sellers(), @chain.glutted_buyers(by_products))
  if not by_products.is_empty() {
    _ = @try_largest(from, chain => chain.glutted_buyers(by_products) <= glutted)
  }

  with_same_sellers = @try_largest(from, chain => chain.sold_out_sellers() <= sold_out)
  _ = @try_largest(with_same_sellers, _ => true)
}

// Tries the largest size whose play passes the test, as that of `from` does, and returns it.
fn Sizer.try_largest(edit self, from: Count, passes: fn(Chain) -> Bool) -> Count {
  most = @most_lots()
  reached = if @chain.sale.is_limited() and can_play(edit @chain, most) and passes(@chain) {
    most
  } else {
    last_where(from, most, :scale, lots => can_play(edit @chain, lots) and passes(@chain))
  }

  // If stock allows two of these, it was only counting that stopped the search.
  if can_play(edit @chain, reached) and (@chain.tally().runs catch TooLarge(_) { none }) == 1 {
    @weigh(reached)
  }

  reached
}

// Records the last play if it's the best so far. A buyer of leftovers who soon runs out may cost
// more runs than the sale is worth, so this does without each of those in turn.
fn Sizer.weigh(edit self, scale: Count) {
  most_runs = @chain.most_runs else Int.max_value()
  var least_runs = 1
  loop {
    tally = @chain.tally(least_runs) catch TooLarge(_) { return }
    runs = tally.runs else return
    worth = Worth { total: i128(runs) * i128(tally.profit), size: tally.size }
    if worth.beats(@best) {
      @best = worth
      @choices.push(Choice { scale, least_runs })
    }

    if runs == most_runs { return }
    least_runs = runs + 1
  }
}

// Whether ever larger batches earn ever more. They do if the chain pays in bulk, when it takes
// limited stock only for what it doesn't use up.
fn earns_ever_more(edit chain: Chain) -> Bool {
  if chain.uses_up_limited_stock() { return false }
  var scale = Int.max_value()
  while scale >= 1 {
    {
      chain.play(scale, avoids_limits: true)
      return not chain.uses_up_limited_stock()
        and chain.tally(least_runs: Int.max_value()).profit > 0
    } catch e {
      match e {
        TooLarge(_) => scale /= 4
        SoldOut(_) => return false
      }
    }
  }

  false
}
