// Divides a lead's recipes into those before a Repeat, in it and after it.
import ./costs { Costs }
import ./feeds { Feeds, longest_chain }
import ./fraction { Fraction, whole }
import ./market { Market }
import ./survey { Lead }
import ./turns { Runs, add_gains, gains_of, turn_of }
import ./world { ItemId, RecipeId, World }

// A recipe that crafts the gains further. It's run as often as the `shares` allow, which are its
// runs for each of an item that's at hand. If it has none, it keeps pace with the turns.
pub data Sequel { recipe: RecipeId, per_turn: Fraction, shares: List<(ItemId, Fraction)> }

// Whatever these recipes lack is got by its cheapest chain.
pub data Layout {
  before: Runs = Map(),  // For each turn.
  turn: Runs,
  after: List<Sequel> = [],
  goods: Map<ItemId, Fraction>,  // What there is to sell, for each turn.
  is_sure: Bool = false,         // It has all of the lead's recipes, so enough turns will pay.
}

// The simplest comes first. There are none if the seed can't be had within the depth, or if a turn
// gains nothing.
pub fn layouts_for(
  world: World,
  market: Market,
  costs: Costs,
  lead: Lead,
  max_depth: Size,
) -> List<Layout> {
  feeds = Feeds(world, lead.blend.runs.keys())
  cyclic = lead.cycles.flat_map(cycle => cycle)
  fed = feeds.fed_by(cyclic)
  inside = fed.intersection(feeds.feeding(cyclic))
  turn =
    turn_of(world, market, costs, lead.blend.runs.filter((id, _) => inside.has(id))) else return []

  var before = Runs(), after = Runs()
  for id in Feeds(world, turn.rest.keys()).in_order() { after[id] = turn.rest[id].over(turn.count) }
  for id in feeds.in_order() {
    if inside.has(id) { continue }
    edit side = if fed.has(id) { after } else { before }
    side[id] = lead.blend.runs[id].over(turn.count)
  }

  plain = Layout {
    turn: turn.runs,
    goods: gains_of(world, turn.runs).filter((_, gain) => gain.sign() > 0),
    is_sure: before.is_empty() and after.is_empty(),
  }

  if plain.goods.is_empty() { return [] }
  crafted = Layout { ..plain.followed_by(world, after), is_sure: before.is_empty() }
  var layouts: List<Layout> = [plain]
  if not after.is_empty() {
    // A gain that nobody buys is crafted further, even if the others would pay without it.
    has_buyers = plain.goods.all((item, _) => not market.buyers[item].is_empty())
    layouts.insert(Int(has_buyers), crafted)
  }

  // Its own way to get the supplies may be cheaper, through their by-products.
  if not before.is_empty()
      and not lead.has_help
      and longest_chain(world, before.keys()) <= max_depth {
    goods = gains_of(world, Map.of_pairs(before.into_list() + turn.runs.into_list()))
    supplied = Layout {
      ..plain,
      before,
      goods: goods.filter((_, gain) => gain.sign() > 0),
      is_sure: true,
    }

    layouts.push(supplied.followed_by(world, after))
  }

  layouts
}

fn Layout.followed_by(self, world: World, runs: Runs) -> Layout {
  var goods = copy @goods, after = List<Sequel>()
  for id, per_turn in runs {
    recipe = world.recipes[id]
    shares = recipe.inputs.keys().filter_map(item => {
      (held, used) = (try goods.get(item), per_turn.times(whole(-recipe.gain(item))))
      if used.sign() > 0 and not held.is_below(used) { (item, per_turn.over(held)) } else { none }
    })

    after.push(Sequel { recipe: id, per_turn, shares })
    add_gains(edit goods, recipe, per_turn)
    goods.retain((_, count) => count.sign() > 0)
  }

  Layout { ..self, after, goods }
}
