// Finds the ids of a route's offers, since its steps hold the offers themselves.
import ./route { Route }
import ./world { Offer, OfferId, Source, World }

pub type OfferIndex { ids: Map<Source, OfferId> }

pub fn OfferIndex.new(world: World) -> OfferIndex {
  var ids = Map<Source, OfferId>()
  for id: OfferId, offer in world.offers { ids[offer.source] = id }
  OfferIndex { ids }
}

pub fn OfferIndex.id_of(self, offer: Offer) -> OfferId { @ids[offer.source] }

// The offer of each of the route's trades.
pub fn OfferIndex.traded_in(self, route: Route) -> List<OfferId> {
  route.steps.filter_map(step => if step.action is :trade(offer, _) { @id_of(offer) } else { none })
}
