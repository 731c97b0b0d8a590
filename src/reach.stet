// How far the search goes, and how much work each part of it may do.
//
// A detour or a retry goes over the whole world again, so their budgets are in data lines. That
// gives a small world ample tries, however low the effort.
import ./world { World }

pub data Reach {
  depth: Size,  // The longest chain of recipes.
  // The most branches in a pass that isn't exhaustive, and around rival standings in a hunt for
  // cycles. It also sets the detours, the retries and the search for seeds, as below.
  effort: Size,
}

// Detours around a mix that's in the way get this many data lines' worth of tries, at any effort.
pub const detour_lines = 100_000

const detour_lines_per_effort = 2_000
const retry_lines = 500_000

// Whether a hunt that has taken these many detours may take another. A world that looks clean gets
// more with effort, since running out there puts a price in doubt.
pub fn Reach.allows_detour(self, world: World, taken: Int, looks_clean: Bool = false) -> Bool {
  surveyed = taken * world.line_count()
  surveyed < detour_lines or (looks_clean and surveyed / detour_lines_per_effort < @effort)
}

// How many tries there are at dropping routes' spare standings.
pub fn Reach.most_retries(self, world: World) -> Int {
  max(@effort, retry_lines / max(world.line_count(), 1))
}

// How many mixes the search for kept tools and seeds may go around, in a sector with this many
// recipes and items.
pub fn Reach.most_mixes(self, sector_size: Int) -> Int { max(@effort, detour_lines / sector_size) }
