// Decides whether shards match a pattern that may not be their own.
import ./band
import ./inscription { Inscription }
import ./layout { Layout, Pattern }
import ./markers { Grid }
import ./marks { Mark, Shard }
import ./placing

pub data Match { pattern: Pattern, checks: Int, words: Inscription }

// The shards have already been folded to the band's length.
pub fn judge(layout: Layout, shards: [Shard]) -> Match? {
  known = try place_half(layout.grid, shards)
  restored = band.restore(layout, known) catch _ { return none }
  if not layout.is_confirmed(restored.spare_checks) { return none }

  completed = restored.marks.map(mark => some(mark))
  if not placing.all_fit(completed, shards) { return none }
  Match { pattern: layout.pattern, checks: restored.spare_checks, words: restored.words }
}

// Returns the marks that are known once the shards are placed, or none if they clash or show less
// than half of the band.
pub fn place_half(grid: Grid, shards: [Shard]) -> List<Mark?>? {
  known = placing.settle(grid.markers(), shards) catch _ { return none }
  if 2 * placing.count_shown(known, shards) >= known.size { known } else { none }
}
