// Rules out nearly all wrong patterns, far more cheaply than judging each would.
//
// Up to half a million patterns share a grid, and so place the shards alike. They differ only in
// how much parity they have and which marks they flip, so most fail the first check or two.
import ./band
import ./layout { Layout }
import ./markers { Grid }
import ./marks { Mark, Shard }
import ./matching
import ./parity { Check }
import ./placing

// `data` has the marks that aren't markers, of which `unknown` are missing.
pub type Sieve { pub readonly grid: Grid, data: List<Mark?>, unknown: Size, checks: List<Check> }

// Returns none if no pattern with this grid can match.
pub fn Sieve.of(grid: Grid, shards: [Shard]) -> Sieve? {
  known = try matching.place_half(grid, shards)
  if not placing.all_fit(known, shards) { return none }
  data = band.data_marks(grid, known)
  Sieve { grid, data, unknown: data.count(mark => mark is none), checks: parity.checks_on(data) }
}

pub fn Sieve.admits(self, layout: Layout) -> Bool {
  layout.grid == @grid
    and layout.is_confirmed(layout.code.parity_size() - @unknown)
    and @checks.all(check => band.passes(layout, @data, check))
}
