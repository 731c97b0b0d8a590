// Drops the standings that a route can do without, if it trades with a members-only vendor.
//
// The pass that found it tried every standing at once, so it may have taken a discount or a second
// vendor's bargain that it doesn't need. This looks again, as characters who hold less.
part of search

// The standings to try in place of the route's: just its vendors', and then all but each one. The
// first passes have tried having none.
pub fn fewer_standings(route: Route) -> List<List<StandingId>> {
  var required = Set<StandingId>()
  for step in route.steps {
    if step.action is :trade(offer, _) and offer.requirement is some(requirement) {
      required.extend(requirement.standings)
    }
  }

  if required.is_empty() { return [] }
  held = route.standings.sorted()
  choices = [held.filter(each => required.has(each))]
    + route.standings.reversed().map(spare => held.filter(each => each != spare))
  choices.filter(fewer => 0 < fewer.size < held.size)
}

// Routes that come to the same standings share a try, and the tries that serve most come first.
fn Search.shed_standings(edit self, sales: [OfferId], is_endless: Bool) {
  var too_few = Map<OfferId, List<Set<StandingId>>>(), left = @reach.most_retries(@world)
  var open = copy sales
  while not open.is_empty() {
    var groups = Map<List<StandingId>, List<OfferId>>()
    for sale in open {
      if @ledger.has_loop(sale) != is_endless { continue }
      held = @next_try(sale, too_few.get(sale) else []) else continue
      groups.get_or_insert(held, []).push(sale)
    }

    open = groups.values().flat_map(group => group)
    for index, (held, group) in groups.into_list().sorted_by(((_, group)) => -group.size) {
      if left <= 0 { return }
      ruled_out = RuledOut { limited_stock: is_endless }.holding_only(@world, held)
      (missed, spent) = @retry(ruled_out, group, min(left / (groups.size - index), @reach.effort))
      for sale in missed { too_few.get_or_insert(sale, []).push(Set.of(held)) }
      left -= spent
    }
  }
}

// The standings to try next for this price. Each set in `too_few` has found no route to it.
fn Search.next_try(self, sale: OfferId, too_few: [Set<StandingId>]) -> List<StandingId>? {
  try fewer_standings(try @ledger.shown_route(sale)).first_where(held => {
    @world.offers[sale].is_open_to(held) and not too_few.any(tried => tried.has_all(Set.of(held)))
  })
}

// Gives each sale a new route if there is one. Returns those that keep their old one, and how many
// passes and branches that took.
fn Search.retry(
  edit self,
  ruled_out: RuledOut,
  sales: [OfferId],
  branches: Int,
) -> (List<OfferId>, Int) {
  @ledger.set_routes_aside(sales)
  var spent = 0
  for pass in passes_for(@world, ruled_out) {
    (within, open) = @begin(pass, sales)
    if not open.is_empty() { spent += 1 + @explore(pass, within, open, branches) }
  }

  missed = @ledger.unsolved(sales)
  @ledger.put_routes_back()
  (missed, spent)
}
