// Which recipes feed which: one feeds another if it yields something that the other uses up.
//
// Crafting an item doesn't count as feeding its salvage if the two together gain nothing, since no
// route is better for running both. That leaves most sound worlds with no cycle at all.
import graph { Graph }
import ./world { ItemId, Recipe, RecipeId, World }

// The nodes are the recipes, and then two for each item: as it's salvaged, and as it's come by at
// all.
pub type Feeds { recipes: List<RecipeId>, item_nodes: Map<ItemId, Int>, graph: Graph }

// If only some items are `wanted`, a craft and its salvage have to gain one of those.
pub fn Feeds.new(
  world: World,
  take recipes: List<RecipeId>,
  wanted: read Set<ItemId>? = none,
) -> Feeds {
  var item_nodes = Map<ItemId, Int>()
  var edges = List<(Int, Int)>()
  var salvages = Map<ItemId, List<Int>>()
  for node, id in recipes {
    recipe = world.recipes[id]
    for item, _ in recipe.inputs {
      if recipe.gain(item) >= 0 { continue }
      salvaged = item_nodes.get_or_insert(item, recipes.size + 2 * item_nodes.size)
      edges.push((if recipe.kind == :salvage { salvaged } else { salvaged + 1 }, node))
      if recipe.kind == :salvage { salvages.get_or_insert(item, []).push(node) }
    }
  }

  for node, id in recipes {
    recipe = world.recipes[id]
    for item, _ in recipe.outputs {
      if recipe.gain(item) <= 0 { continue }
      salvaged = item_nodes.get_or_insert(item, recipes.size + 2 * item_nodes.size)
      edges.push((node, salvaged + 1))
      if recipe.kind == :salvage {
        edges.push((node, salvaged))
      } else if salvages.get(item) is some(users) {
        for user in users {
          if gains_something(recipe, world.recipes[recipes[user]], item, wanted) {
            edges.push((node, user))
          }
        }
      }
    }
  }

  network = Graph.from_edges(recipes.size + 2 * item_nodes.size, edges) else panic("a world fits")
  Feeds { recipes, item_nodes, graph: network }
}

// Whether crafting the item, and salvaging all of it again, leaves more of anything.
fn gains_something(
  craft: Recipe,
  salvage: Recipe,
  item: ItemId,
  wanted: read Set<ItemId>?,
) -> Bool {
  (crafts, salvages) = (-i128(salvage.gain(item)), i128(craft.gain(item)))
  (craft.outputs.keys() + salvage.outputs.keys()).any(other => {
    is_gained = crafts * craft.gain(other) + salvages * salvage.gain(other) > 0
    is_gained and (wanted?.has(other) else true)
  })
}

// Each group of recipes that all feed one another.
pub fn Feeds.cycles(self) -> List<List<RecipeId>> {
  components = @graph.strongly_connected_components()
  var groups = List<List<RecipeId>>()
  for component in 0..components.count {
    members = components.members(component)
    if members.size > 1 { groups.push(@recipes_at(members).sorted()) }
  }

  groups
}

// Each recipe comes before those that it feeds, unless they feed it too.
pub fn Feeds.in_order(self) -> List<RecipeId> {
  @recipes_at(@graph.strongly_connected_components().order).reversed()
}

fn Feeds.recipes_at(self, nodes: [u32]) -> List<RecipeId> {
  nodes.filter_map(node => try @recipes.get(node))
}

// These recipes, and all that they feed by a chain of any length.
pub fn Feeds.fed_by(self, starts: [RecipeId]) -> Set<RecipeId> {
  @recipes_in(@graph.descendants(@flags_for(starts)))
}

// These recipes, and all that feed them.
pub fn Feeds.feeding(self, goals: [RecipeId]) -> Set<RecipeId> {
  @recipes_in(@graph.ancestors(@flags_for(goals)))
}

fn Feeds.flags_for(self, recipes: [RecipeId]) -> List<Bool> {
  wanted = Set.of(recipes)
  List.filled_by(@graph.node_count, node => @recipes.get(node) is some(id) and wanted.has(id))
}

fn Feeds.recipes_in(self, flags: [Bool]) -> Set<RecipeId> {
  var recipes = Set<RecipeId>()
  for node, id in @recipes {
    if flags[node] { recipes.add(id) }
  }

  recipes
}

// The region of each item that a cycle leads to. No cycle leads to items in different regions,
// though cycles in two of them may share a supply, and so be in one sector.
pub fn Feeds.regions(self) -> Map<ItemId, Int> {
  starts = @cycles().map(cycle => cycle[0])
  if starts.is_empty() { return Map() }
  is_reached = @graph.descendants(@flags_for(starts))
  labels = @graph.filter_edges((from, _) => is_reached[from]).connected_components().labels
  var regions = Map<ItemId, Int>()
  for item, salvaged in @item_nodes {
    if is_reached[salvaged + 1] { regions[item] = labels[salvaged + 1] }
  }

  regions
}

pub fn all_feeds(world: World) -> Feeds {
  Feeds(world, List.filled_by(world.recipes.size, at => RecipeId.at(world.recipes, at)))
}

// Whether some cycle gains one of these items, or something that they can be made from.
pub fn has_cycle_for(world: World, goods: Set<ItemId>) -> Bool {
  feeds = all_feeds(world)
  makers = feeds.recipes.filter(id => world.recipes[id].yields().any(item => goods.has(item)))
  recipes = feeds.feeding(makers).keys()
  wanted = goods.union(Set.of(recipes.flat_map(id => world.recipes[id].inputs.keys())))
  not Feeds(world, recipes, wanted).cycles().is_empty()
}

// The most recipes in a row that each feed the next, if none feeds an earlier one.
pub fn longest_chain(world: World, in_order: [RecipeId]) -> Int {
  var depths = Map<ItemId, Int>()
  for id in in_order {
    recipe = world.recipes[id]
    used = recipe.inputs.keys().filter(item => recipe.gain(item) < 0)
    depth = 1 + (used.filter_map(item => try depths.get(item)).max() else 0)
    for item in recipe.yields() { depths[item] = max(depth, depths.get(item) else 0) }
  }

  depths.values().max() else 0
}
