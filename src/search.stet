// Finds every pattern that the shards match, for a pot whose card is lost.
import ./layout { Layout, Pattern, grids }
import ./markers { Length }
import ./marks { Shard }
import ./matching { Match }
import ./sieve { Sieve }
import ./turns

const longest_band = 1000
const sure_checks = 20

// The lengths of band to search, including both ends. They're written as in 170-180, or just 176.
pub data Lengths { low: Length = 1, high: Length = longest_band } where low <= high

pub Lengths is Shown {
  fn text(self) -> Text { "{@low}-{@high}" }
}

pub Lengths is FromText {
  misfit = "must be a length or a range of lengths from 1 to 1000, such as 176 or 170-180"

  fn read(text: Str) -> Lengths? {
    (first, second) = text.cut('-')
    low = try Length.of(try first.parse_digits(10))
    high = try Length.of(try (second else first).parse_digits(10))
    if low <= high <= longest_band { Lengths { low, high } } else { none }
  }
}

// Those with the most checks come first.
pub fn matches(lines: [Shard], lengths: Lengths) -> List<Match> {
  var found = List<Match>()
  for size in lengths.low..=lengths.high {
    found.append(matches_of_size(size, lines.map(line => turns.fold(line, size))))
  }

  found.sorted_by(
    each => (-each.checks, each.pattern.marks, each.pattern.min_shard, each.pattern.loss)
  )
}

fn matches_of_size(size: Length, shards: [Shard]) -> List<Match> {
  sieves = grids(size).filter_map(grid => Sieve.of(grid, shards))
  var found = List<Match>()
  for min_shard in 1..=size {
    if not sieves.any(sieve => sieve.grid.period <= min_shard) { continue }
    for loss in 0..=size - min_shard {
      layout = Layout.of(Pattern { marks: size, min_shard, loss }) else continue
      if not sieves.any(sieve => sieve.admits(layout)) { continue }
      found.push(matching.judge(layout, shards) else continue)
    }
  }

  found
}

// A wrong pattern can pass by chance, so a match is only sure if it alone has plenty of checks.
pub fn sure(found: [Match]) -> Match? {
  [only] = found.filter(each => each.checks >= sure_checks) else return none
  only
}
