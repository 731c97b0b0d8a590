// Finds the prices that a tool or a seed from limited stock beats without end, whatever lists the
// search has found. It's the last source of the note in kept.stet.
//
// It looks for a mix that pays with no limited trades, and that one character can start, but only
// with limited stock. Any other mix that pays may hide such a one, so this looks again around it.
import ./costs { Costs }
import ./detours { Detour, Fix }
import ./feeds { Feeds, all_feeds, longest_chain }
import ./market { Market, Quote, RuledOut, shut_to_all }
import ./mixer { Blend, Line, Mixer, guide_depth }
import ./reach { Reach }
import ./sectors { Sector, sectors_of }
import ./standings { find_clash, rivals_of }
import ./supply { Supply, has_stock_to_start }
import ./world { ItemId, OfferId, RecipeId, StandingId, World }

// What the report says already.
pub data Told {
  prices: Set<OfferId>,    // These have a loop, a doubt or the note.
  recipes: Set<RecipeId>,  // These are in a route that has a loop or the note.
  one_offs: Set<OfferId>,  // These prices are in a limited route, or look generous.
  has_loop_or_doubt: Bool,
}

// Returns each one-off that's really endless, and a price for each further tool or seed.
pub fn prices_beaten_by_mixes(world: World, reach: Reach, told: Told) -> Set<OfferId> {
  var named = Set<OfferId>()
  if world.offers.all(offer => offer.side == :buys or offer.limit is none) { return named }
  cyclic = Set.of(all_feeds(world).cycles().flat_map(cycle => cycle))
  if cyclic.is_empty() and world.recipes.all(recipe => recipe.tools().is_empty()) { return named }

  market = Market(world, shut_to_all(world))
  guide = Costs(world, Market(world, RuledOut { limited_stock: true }), guide_depth)
  for sector in sectors_of(world) {
    if sector.recipes.any(id => cyclic.has(id) or not world.recipes[id].tools().is_empty()) {
      var inquiry = Inquiry { world, market, guide, reach, told, sector }
      named.add_all(inquiry.prices())
    }
  }

  named
}

type Inquiry {
  world: read World,
  market: read Market,
  guide: read Costs,
  reach: Reach,
  told: read Told,
  sector: read Sector,
  supplies: Map<(List<StandingId>, SupplyBasis), Frozen<Supply>> = Map(),
  named: Set<OfferId> = Set(),
  explained: Set<RecipeId> = Set(),  // These keep a tool or a seed that the report tells of.
  tries_left: Int = 0,
  given_up: OfferId? = none,
}

// What a Supply is of: whether it takes limited stock, and its depth, if that isn't the search's.
table SupplyBasis        | has_limited: Bool | depth: Size? {
  on_sale                | true              | 0
  unlimited              | false             | none
  limited_too            | true              | none
  unlimited_at_any_depth | false             | Size.largest()
  all_at_any_depth       | true              | Size.largest()
}

// One look for mixes, as a character who holds some standings, and around some lines.
data Probe {
  is_for_one_offs: Bool,
  held: List<StandingId>,  // These may still clash.
  detour: Detour = Detour {},
}

// What a mix that pays is to the inquiry.
type Appraisal =
  | kept_by(List<RecipeId>)  // These recipes keep its tools and seeds.
  | in_the_way(Fix)

fn Inquiry.prices(edit self) -> Set<OfferId> {
  (world, told, everyone) = (@world, @told, @world.all_standings())
  dependable = @supply(uncontested(world, everyone), :unlimited)
  if @sector.recipes.all(id => dependable.can_run(world.recipes[id])) { return Set() }
  @explained.extend(keepers(world, @sector.recipes.filter(id => told.recipes.has(id)), dependable))
  for is_for_one_offs in [true, false] {
    @tries_left = @reach.most_mixes(@sector.recipes.size + @sector.items.size)
    @given_up = none
    @look(Probe { is_for_one_offs, held: copy everyone })
  }

  // Nothing else would tell of what the mixes that are left may hide.
  if @given_up is some(sale) and @named.is_empty() and not told.has_loop_or_doubt {
    @named.add(sale)
  }

  @named
}

fn Inquiry.look(edit self, probe: Probe) {
  var mixer = @mixer_for(probe) else return
  var snag: (OfferId, Fix)? = none
  while mixer.paying_blend() is some(blend) {
    if blend.lines().first_where(line => not @is_open(line, probe)) is some(line) {
      mixer.tax(blend, line)
      continue
    }

    match take @appraise(blend, probe.held) {
      :kept_by(recipes) => {
        one_offs = blend.sales.filter(id => @told.one_offs.has(id))
        @named.extend(if one_offs.is_empty() { blend.sales[..1] } else { one_offs[..] })
        @explained.extend(recipes)
        continue
      }
      :in_the_way(fix) => if snag is none { snag = (blend.sales[0], fix) }
    }

    @tries_left -= 1
    if @tries_left <= 0 { break }
    mixer.tax(blend, :offer(blend.sales[0]))
  }

  (sale, fix) = snag else return
  for next in @probes_for(probe, fix) {
    if @tries_left <= 0 {
      @given_up = sale
      return
    }

    @look(next)
  }
}

// Between them, they cover every character and every other mix.
fn Inquiry.probes_for(self, probe: Probe, fix: Fix) -> List<Probe> {
  match fix {
    :choose(standing) => {
      rivals = rivals_of(@world, standing)
      [
        Probe { ..probe, held: probe.held.filter(each => not rivals.has(each)) },
        Probe { ..probe, held: probe.held.filter(each => each != standing) },
      ]
    }
    :avoid(lines) => {
      var next = copy probe, probes = List<Probe>()
      for line in lines {
        if not next.detour.skip(line) { continue }
        probes.push(next)
        next.detour.spare(line)
      }

      probes
    }
  }
}

fn Inquiry.is_open(self, line: Line, probe: Probe) -> Bool {
  if probe.detour.skipped.has(line) { return false }
  match line {
    :recipe(id) => probe.is_for_one_offs or not @explained.has(id)
    :offer(id) if @world.offers[id].side == :sells => true
    :offer(id) if @told.prices.has(id) or @named.has(id) => false
    :offer(id) => not probe.is_for_one_offs or @told.one_offs.has(id)
  }
}

// There's none if no price is open.
fn Inquiry.mixer_for(edit self, probe: Probe) -> Mixer? {
  (world, market) = (@world, @market)
  var quotes = List<Quote>()
  for item in @sector.items {
    sellers = market.sellers_for(world, item, probe.held).filter(quote => not quote.is_limited())
    buyers = market.buyers_for(world, item, probe.held).filter(quote => not quote.is_limited())
    quotes.extend(sellers.first_items(1) + buyers)
  }

  quotes.retain(quote => @is_open(:offer(quote.offer), probe))
  if quotes.all(quote => world.offers[quote.offer].side == :sells) { return none }
  supply = @supply(probe.held, :all_at_any_depth)
  recipes =
    @sector.recipes.filter(id => supply.can_run(world.recipes[id]) and @is_open(:recipe(id), probe))
  Mixer(world, recipes, quotes, @guide)
}

fn Inquiry.appraise(edit self, blend: Blend, held: [StandingId]) -> Appraisal {
  (world, recipes, needed) = (@world, blend.runs.keys(), blend.standings(@world))
  if find_clash(world, needed) is some(standing) { return :in_the_way(:choose(standing)) }
  safe = uncontested(world, held)
  character = held.filter(standing => needed.has(standing) or safe.has(standing))
  var deciding = copy needed
  if depth_of(world, recipes) <= @reach.depth {
    if @can_start(character, recipes) {
      keeping = keepers(world, recipes, @supply(character, :unlimited))
      if not keeping.is_empty() { return :kept_by(keeping) }
    } else if held != character and @can_start(held, recipes) {
      // It takes a further standing to buy a seed, or something that one's made from.
      items = recipes.flat_map(id => world.recipes[id].inputs.keys()) + @sector.items
      deciding.extend(@sellers_of(items, held).flat_map(quote => quote.standings(world)))
    }
  }

  contested = deciding.first_where(each => not safe.has(each))
  :in_the_way(if contested is some(each) { :choose(each) } else { :avoid(blend.lines()) })
}

fn Inquiry.can_start(edit self, held: [StandingId], recipes: [RecipeId]) -> Bool {
  world = @world
  if not @supply(held, :limited_too).stuck(world, recipes).is_empty() { return false }
  on_sale = @supply(held, :on_sale)
  unsure = recipes.filter(id => not on_sale.can_run(world.recipes[id]))
  if unsure.is_empty() { return true }

  (plenty, all) = (@supply(held, :unlimited_at_any_depth), @supply(held, :all_at_any_depth))
  sellers = @sellers_of(@sector.items, held)
  runnable = @sector.recipes.filter(id => {
    all.can_run(world.recipes[id]) and not plenty.can_run(world.recipes[id])
  })

  unsure.filter(id => runnable.has(id)).all(id => {
    others = runnable.filter(other => other != id)
    has_stock_to_start(world, sellers, others, plenty, world.recipes[id])
  })
}

fn Inquiry.sellers_of(self, items: [ItemId], held: [StandingId]) -> List<Quote> {
  items.flat_map(item => @market.sellers_for(@world, item, held))
}

fn Inquiry.supply(edit self, held: [StandingId], basis: SupplyBasis) -> Frozen<Supply> {
  key = (copy held, basis)
  if not @supplies.has(key) {
    sellers =
      @sellers_of(@sector.items, held).filter(quote => basis.has_limited or not quote.is_limited())
    @supplies[key] =
      Frozen.of(Supply(@world, sellers, @sector.recipes, basis.depth else @reach.depth))
  }

  @supplies[key]
}

// The standings that have no rival among the others.
fn uncontested(world: World, held: [StandingId]) -> List<StandingId> {
  var contested = Set<StandingId>()
  for group in world.exclusive_groups {
    rivals = group.filter(standing => held.has(standing))
    if rivals.size > 1 { contested.extend(rivals) }
  }

  held.filter(standing => not contested.has(standing))
}

// The recipes that need a tool, or a cycle's seed, that this supply lacks.
fn keepers(world: World, recipes: [RecipeId], supply: Supply) -> List<RecipeId> {
  cyclic = Set.of(Feeds(world, recipes).cycles().flat_map(cycle => cycle))
  supply.stuck(world, recipes).filter(id => {
    cyclic.has(id) or world.recipes[id].tools().any(item => not supply.has(item, 1))
  })
}

// A cycle may be of any size, and its gains may be crafted further by a chain of any length.
fn depth_of(world: World, recipes: [RecipeId]) -> Int {
  feeds = Feeds(world, recipes)
  fed = feeds.fed_by(feeds.cycles().flat_map(cycle => cycle))
  longest_chain(world, feeds.in_order().filter(id => not fed.has(id)))
}
