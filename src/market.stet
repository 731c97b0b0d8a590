// The prices that a player can get, with the best first.
import ./world { Coins, ItemId, OfferId, World }

// `price` is for a whole lot, and `unit_price` for one item.
pub data Quote { offer: OfferId, price: Coins, unit_price: F64 }

pub type Market {
  pub readonly sellers: SideTable<ItemId, List<Quote>>,
  pub readonly buyers: SideTable<ItemId, List<Quote>>,
}

pub fn Market.new(world: World) -> Market {
  var sellers = SideTable<ItemId, List<Quote>>.filled(world.items, [])
  var buyers = SideTable<ItemId, List<Quote>>.filled(world.items, [])
  for id: OfferId, offer in world.offers {
    match offer.side {
      :sells => sellers[offer.item].push(list_price(world, id))
      :buys => buyers[offer.item].push(list_price(world, id))
    }
  }

  for edit quotes in sellers.items { quotes.sort_by(quote => quote.unit_price) }
  for edit quotes in buyers.items { quotes.sort_by(quote => -quote.unit_price) }
  Market { sellers, buyers }
}

pub fn list_price(world: World, id: OfferId) -> Quote {
  offer = world.offers[id]
  Quote { offer: id, price: offer.price, unit_price: F64(offer.price) / F64(offer.lot_size) }
}
