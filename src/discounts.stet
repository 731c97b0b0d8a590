// Whether a purchase is at the best price that a character's standings earn.
import ./rules { pays_best_price }
import ./steps { Action, lot_price }
import ./world { Discount, StandingId, World }

// A broken world has thousands of routes, too many to try every discount on each.
pub type IndexedWorld { pub readonly world: read World, discounts: Map<Text, List<Discount>> }
  claim is_index_of(@discounts, @world.discounts)

// Each vendor has all of its discounts, and no others.
spec fn is_index_of(by_vendor: Map<Text, List<Discount>>, discounts: [Discount]) -> Bool {
  (every discount in discounts {
    by_vendor.get(discount.vendor) is some(listed) and listed.has(discount)
  })
    and every vendor, listed in by_vendor {
      every discount in listed { discount.vendor == vendor and discounts.has(discount) }
    }
}

pub fn IndexedWorld.new(world: World) -> IndexedWorld {
  claim identical(result.world, world)

  var discounts = Map<Text, List<Discount>>()
  for i, discount in world.discounts {
    invariant is_index_of(discounts, world.discounts[..i])

    discounts.get_or_insert(discount.vendor, []).push(discount)
  }

  IndexedWorld { world, discounts }
}

pub fn IndexedWorld.misses_a_discount(self, held: [StandingId], action: Action) -> Bool {
  claim result == not pays_best_price(@world, held, action)

  :trade(offer, used) = action else return false
  discounts = @discounts.get(offer.vendor) else return false
  offer.side == :sells and discounts.any(discount => {
    discount.standings.all(standing => held.has(standing))
      and discount.apply(offer.price) < lot_price(offer, used)
  })
}
