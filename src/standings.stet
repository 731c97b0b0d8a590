// Which standings one character can hold together.
import ./world { StandingId, World }

// No `exclusive` line names two of them.
pub spec fn can_hold(world: World, held: [StandingId]) -> Bool {
  every group in world.exclusive_groups {
    every a in held {
      every b in held { a == b or not (group.has(a) and group.has(b)) }
    }
  }
}

spec fn are_rivals(world: World, a: StandingId, b: StandingId) -> Bool {
  a != b and any group in world.exclusive_groups { group.has(a) and group.has(b) }
}

// Returns one of the standings that rules out another of them.
pub fn find_clash(world: World, held: [StandingId]) -> StandingId? {
  claim (result is none) == can_hold(world, held)
  claim if result is some(a) {
    held.has(a) and any b in held { are_rivals(world, a, b) }
  }

  for group in world.exclusive_groups {
    for a in held {
      if group.has(a) and held.any(b => b != a and group.has(b)) { return a }
    }
  }

  none
}

// The standings that a character who holds this one can't.
pub fn rivals_of(world: World, standing: StandingId) -> List<StandingId> {
  claim every other: StandingId { result.has(other) == are_rivals(world, standing, other) }

  world.exclusive_groups
    .filter(group => group.has(standing))
    .flat_map(group => group.filter(other => other != standing))
}
