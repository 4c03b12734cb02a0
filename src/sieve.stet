// Rules out nearly all wrong patterns, far more cheaply than judging each would.
//
// Up to half a million patterns share a grid, and so place the shards alike. They differ only in
// how much parity they have and which marks they flip, so most fail the first check or two.
import ./band
import ./layout { Layout }
import ./markers { Grid }
import ./marks { Mark, Shard }
import ./matching { Match, is_match }
import ./parity { Check }
import ./placing

// `data` has the marks that aren't markers, of which `unknown` are missing.
pub type Sieve { pub readonly grid: Grid, data: List<Mark?>, unknown: Size, checks: List<Check> }
  claim every check in @checks { parity.is_check_on(check, @data) }

// Returns none if no pattern with this grid can match.
pub fn Sieve.of(grid: Grid, shards: [Shard]) -> Sieve? {
  // No match is ever ruled out.
  claim every layout: Layout {
    every found: Match {
      if layout.grid == grid and is_match(layout, shards, found) {
        result is some(sieve) and sieve.admits(layout)
      }
    }
  }

  placed = try matching.place_half(grid, shards)
  if not placing.all_fit(placed, shards) { return none }
  data = band.data_marks(grid, placed)
  checks = parity.checks_on(data)
  prove every layout: Layout {
    every found: Match {
      every completed: List<Mark> {
        every check in checks {
          if layout.grid == grid and matching.confirms(layout, placed, completed, found) {
            band.passes(layout, data, check)
          }
        }
      }
    }
  } by {
    band.true_marks_pass(layout, found.words, completed, placed, data, check)
  }

  Sieve { grid, data, unknown: data.count(mark => mark is none), checks }
}

pub fn Sieve.admits(self, layout: Layout) -> Bool {
  claim never panics
  claim if layout.grid == @grid and layout.is_confirmed(layout.code.parity_size() - @unknown) {
    result == every check in @checks { band.passes(layout, @data, check) }
  }

  layout.grid == @grid
    and layout.is_confirmed(layout.code.parity_size() - @unknown)
    and @checks.all(check => band.passes(layout, @data, check))
}
