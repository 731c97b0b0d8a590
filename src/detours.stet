// A mixer may come to a mix that pays but is of no use, and taxing that may hide one that is. The
// hunt for cycles and the inquiry into kept tools and seeds both look again, in one of these ways.
import ./mixer { Line }
import ./world { StandingId }

pub type Fix =
  | choose(StandingId)  // Look with this standing and none of its rivals, and then without it.
  | avoid(List<Line>)   // Any other mix does without one of these lines, so look without each.

// What one branch of such a search has to do with the lines that it's going around.
pub data Detour {
  skipped: Set<Line> = Set(),  // It does without these.
  spared: Set<Line> = Set(),   // Earlier branches have done without each of these, so it needn't.
}

// Starts the branch that does without this line too. Returns false if the line is spared.
pub fn Detour.skip(edit self, line: Line) -> Bool {
  if @spared.has(line) { return false }
  @skipped.add(line)
  true
}

// Ends that branch, so that later ones have the line again, and needn't do without it.
pub fn Detour.spare(edit self, line: Line) {
  _ = @skipped.swap_remove(line)
  @spared.add(line)
}
