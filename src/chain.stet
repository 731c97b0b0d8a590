// A route's recipes, laid out once so that they can be played at many sizes.
//
// A play gives just the list that its Script would in a Draft. That suits a few plays, which is all
// that most chains get, but is far too slow to search among sizes.
import ./bag { Bag, PileId }
import ./circuit { Circuit }
import ./costs { Costs }
import ./exact { TooLarge, plus, product }
import ./jobs { Errands, Input, Job, Need, Plan }
import ./layout { Layout }
import ./market { Market, Quote }
import ./outlets { Outlets }
import ./steps { Move }
import ./sweep { Shortlist, Sweep }
import ./world { Count, RecipeId, StandingId, World }

// Where leftovers are crafted further, `costs` chooses the recipes for whatever else that needs.
pub data Reuse { outlets: read Outlets, costs: read Costs }

pub type Chain {
  world: read World,
  pub readonly sale: Quote,
  reuse: Reuse?,
  bag: Bag,
  plan: Plan,
  circuit: Circuit? = none,  // This takes the plan's place in a route with a Repeat.
  goods: PileId,             // What's to be sold.
  pub readonly size: Int = 0,
  // How often stock allows the last play, if no leftovers are sold.
  pub readonly most_runs: Int? = none,

  // These are for crafting leftovers, and are laid out when they're first needed.
  later_jobs: Map<RecipeId, Job> = Map(),
  errands: Errands = Errands(),
}

// `size` is how many lots were sold, and `runs` is how often stock allows that, if it's limited.
pub data Tally { size: Int, profit: Int, runs: Int? }

pub fn Chain.new(
  world: World,
  market: Market,
  take standings: List<StandingId>,
  sale: Quote,
  costs: Costs,
  depth: Size,
  reuse: Reuse?,
) -> Chain {
  var bag = Bag(world, market, standings)
  goods = bag.pile_of(world.offers[sale.offer].item)
  plan = Plan(
    world,
    edit bag,
    costs,
    [Input { pile: goods, per_run: Need { used: sale.lot_size } }],
    depth,
  )
  Chain { world, sale, reuse, bag, plan, goods }
}

pub fn Chain.repeating(
  world: World,
  market: Market,
  take standings: List<StandingId>,
  sale: Quote,
  costs: Costs,
  take layout: Layout,
) -> Chain {
  var bag = Bag(world, market, standings)
  goods = bag.pile_of(world.offers[sale.offer].item)
  plan = Plan(world, edit bag, costs, [], 0)
  circuit = Circuit(world, edit bag, costs, layout)
  Chain { world, sale, reuse: none, bag, plan, circuit, goods }
}

// Starts afresh, makes `scale` lots and sells them, along with any more that the batches yield.
// With a Repeat, it takes that many turns instead, and may not make even one lot. The leftovers
// stay in the bag, for `tally` and `moves`.
pub fn Chain.play(edit self, scale: Count, avoids_limits: Bool = false) {
  @bag.empty(avoids_limits)
  if edit @circuit is some(circuit) {
    circuit.play(scale, edit @errands, edit @bag)
  } else {
    count = product(scale, @sale.lot_size)
    @plan.make([count], edit @bag)
    @bag.stock_up(@goods, count)
  }

  @size = lots_taken(@sale, @bag.piles[@goods].held)
  @bag.remove(@goods, @size * @sale.lot_size)
  if @reuse is some(reuse) { @craft_leftovers(reuse) }

  @most_runs = limited_by(none, @sale, @size)
  for purchase in @bag.purchases {
    @most_runs = limited_by(@most_runs, @bag.quote_of(purchase), purchase.lots)
  }
}

fn lots_taken(buyer: Quote, held: Int, already: Int = 0) -> Int {
  lots = held / buyer.lot_size
  if buyer.max_lots is some(most) { min(lots, most - already) } else { lots }
}

fn Chain.craft_leftovers(edit self, reuse: Reuse) {
  for level in reverse 1..=reuse.outlets.deepest {
    for at in 0..@bag.touched.size {
      id = @bag.touched[at]
      if @bag.piles[id].held == 0 { continue }
      outlet = reuse.outlets.best(@bag.piles[id].item, level) else continue
      if outlet.depth == level and outlet.recipe is some(recipe) {
        @use_up(id, recipe, reuse.costs)
      }
    }
  }
}

// Runs the recipe as often as the pile allows, getting whatever else it needs.
fn Chain.use_up(edit self, id: PileId, recipe: RecipeId, costs: Costs) {
  edit job = @later_jobs.get_or_insert_by(recipe, () => Job(@world, edit @bag, recipe))
  spare = job.inputs.first_where(input => input.pile == id) else panic("an outlet takes its item")
  runs = Count.of((@bag.piles[id].held - spare.per_run.kept) / spare.per_run.used) else return
  @errands.run(job, runs, @world, costs, edit @bag)
}

// Offers a pile to its buyers, but not to one who would run out in fewer than `least_runs` runs.
fn Chain.sell_off(self, id: PileId, least_runs: Int, sell: fn(Quote, Count) fails TooLarge) {
  pile = @bag.piles[id]
  var held = pile.held
  if held < pile.fewest_sold { return }
  for buyer in pile.buyers {
    if buyer.price == 0 { continue }
    already = if buyer.offer == @sale.offer { @size } else { 0 }
    lots = Count.of(lots_taken(buyer, held, already)) else continue
    if buyer.max_lots is some(most) and most / (already + lots) < least_runs { continue }
    sell(buyer, lots)
    held -= lots * buyer.lot_size
    if held < pile.fewest_sold { return }
  }
}

// What the last play comes to, once its leftovers are sold off.
pub fn Chain.tally(self, least_runs: Int = 1) -> Tally {
  var tally = Tally { size: @size, profit: -@bag.outlay, runs: @most_runs }
  for id in @bag.touched {
    @sell_off(id, least_runs, (buyer, lots) => {
      if buyer.offer == @sale.offer {
        tally.size = plus(tally.size, lots)
      } else {
        tally.sell(buyer, lots)
      }
    })
  }

  tally.sell(@sale, tally.size)
  tally
}

fn Tally.sell(edit self, buyer: Quote, lots: Int) {
  @profit = plus(@profit, product(lots, buyer.price))
  @runs = limited_by(@runs, buyer, lots)
}

// How many of these runs there's stock for, if each trades `lots` lots.
fn limited_by(runs: Int?, quote: Quote, lots: Int) -> Int? {
  most = quote.max_lots else return runs
  if lots == 0 { return runs }
  min(most / lots, runs else most)
}

// The list for that tally.
pub fn Chain.moves(self, least_runs: Int = 1) -> List<Move> {
  var moves = @bag.purchases.map(purchase => {
    quote = @bag.quote_of(purchase)
    Move.trade(quote.offer, quote.discount, purchase.lots)
  })

  if @circuit is none {
    for batch in @bag.batches { moves.push(:make(batch.recipe, batch.runs)) }
  }

  moves.push(:trade(@sale.offer, none, @tally(least_runs).size))
  for id in @bag.touched {
    @sell_off(id, least_runs, (buyer, lots) => {
      if buyer.offer != @sale.offer { moves.push(:trade(buyer.offer, none, lots)) }
    })
  }

  if @circuit is some(circuit) { circuit.moves(moves, @bag.batches) } else { moves }
}

// The lots that the last play bought and sold, and the runs of each batch.
pub fn Chain.counts(self) -> List<Int> {
  @bag.purchases.map(purchase => Int(purchase.lots))
    + @bag.batches.map(batch => Int(batch.runs))
    + [@size]
}

// The recipes that the last play ran.
pub fn Chain.recipes(self) -> List<RecipeId> {
  stages = @circuit.map(circuit => circuit.stages.map(stage => stage.0)) else []
  @bag.batches.map(batch => batch.recipe) + stages
}

// The trades that it could make in any amount.
pub fn Chain.unlimited_quotes(self) -> List<Quote> {
  @bag.piles.flat_map(pile => pile.sellers + pile.buyers).filter(quote => not quote.is_limited())
}

// What the last play spent.
pub fn Chain.outlay(self) -> Int { @bag.outlay }

// The sizes up to `most` that may earn most in all. A Sweep doesn't craft leftovers.
pub fn Chain.shortlist(self, most: Size) -> Shortlist {
  if @reuse is not none {
    return Shortlist { unsure: List.filled_by(most, at => at + 1) }
  }

  var sweep = Sweep(@plan, @bag.piles, @sale, @goods)
  sweep.shortlist(most)
}

// Whether some limit has to stop it from growing, as far as its plays so far have shown.
pub fn Chain.uses_up_limited_stock(self) -> Bool {
  @sale.is_limited() or @runs_short(@plan) or @errands.plans.any((_, plan) => @runs_short(plan))
}

fn Chain.runs_short(self, plan: Plan) -> Bool {
  plan.raw_materials().any(id => @bag.piles[id].is_scarce)
}

// How many sellers had too few for the last play.
pub fn Chain.sold_out_sellers(self) -> Int { @bag.sold_out }

// Those, and the buyers who'd take no more than it has to offer them.
pub fn Chain.exhausted_offers(self) -> Int {
  var count = @bag.sold_out + Int(@sale.max_lots == @size)
  for id in @bag.touched {
    @sell_off(id, 1, (buyer, lots) => if buyer.max_lots == lots { count += 1 }) catch TooLarge(_) {
      panic("this counts no coins")
    }
  }

  count
}

pub fn Chain.has_repeat(self) -> Bool { @circuit is not none }

// The piles that may have more left over as the chain grows.
pub fn Chain.by_products(self) -> List<PileId> {
  jobs = @plan.jobs.filter(job => job.outputs.size > 1) + @later_jobs.values()
  jobs.flat_map(job => job.outputs.map(output => output.pile))
}

// How many buyers would take less of these piles than the last play has to offer them.
pub fn Chain.glutted_buyers(self, piles: [PileId]) -> Int {
  var count = 0
  for id in piles {
    var held = @bag.piles[id].held
    for buyer in @bag.piles[id].buyers {
      lots = lots_taken(buyer, held)
      if lots == held / buyer.lot_size { break }
      held -= lots * buyer.lot_size
      count += 1
    }
  }

  count
}
