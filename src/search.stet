// Finds every pattern that the shards match, for a pot whose card is lost.
import ./layout { Layout, Pattern, grids }
import ./markers { Length }
import ./marks { Shard }
import ./matching { Match, is_match }
import ./sieve { Sieve }
import ./turns

pub const longest_band = 1000
const sure_checks = 20

// The lengths of band to search, including both ends. They're written as in 170-180, or just 176.
pub data Lengths { low: Length = 1, high: Length = longest_band } where low <= high

pub Lengths is Shown {
  fn text(self) -> Text { "{@low}-{@high}" }
}

pub Lengths is FromText {
  misfit = "must be a length or a range of lengths from 1 to {longest_band}, such as 176 or 170-180"

  fn read(text: Str) -> Lengths? {
    (first, second) = text.cut('-')
    low = try Length.of(try first.parse_digits(10))
    high = try Length.of(try (second else first).parse_digits(10))
    if low <= high <= longest_band { Lengths { low, high } } else { none }
  }
}

// `decode` accepts the row's pattern, and the lines match it with the row's checks and words.
pub spec fn is_row_for(lines: [Shard], row: Match) -> Bool {
  is_row_of_size(row.pattern.marks, lines.map(line => turns.fold(line, row.pattern.marks)), row)
}

spec fn is_row_of_size(size: Length, shards: [Shard], row: Match) -> Bool {
  row.pattern.marks == size
    and Layout.of(row.pattern) is some(layout)
    and is_match(layout, shards, row)
}

spec fn precedes(one: Pattern, other: Pattern) -> Bool {
  (one.marks, one.min_shard, one.loss) < (other.marks, other.min_shard, other.loss)
}

spec fn is_by_pattern(rows: [Match]) -> Bool {
  every later in 0..rows.size {
    every earlier in 0..later { precedes(rows[earlier].pattern, rows[later].pattern) }
  }
}

spec fn outranks(one: Match, other: Match) -> Bool {
  one.checks > other.checks or (one.checks == other.checks and precedes(one.pattern, other.pattern))
}

pub fn matches(lines: [Shard], lengths: Lengths) -> List<Match> {
  // The rows are exactly the patterns that match.
  claim every row: Match {
    result.has(row) == (lengths.low <= row.pattern.marks <= lengths.high and is_row_for(lines, row))
  }

  // The most checks come first, and no row is repeated.
  claim every at in 1..result.size { outranks(result[at - 1], result[at]) }

  var found = List<Match>()
  for size in lengths.low..=lengths.high {
    invariant every row: Match {
      found.has(row) == (lengths.low <= row.pattern.marks < size and is_row_for(lines, row))
    }

    invariant is_by_pattern(found)

    found.append(matches_of_size(size, lines.map(line => turns.fold(line, size))))
  }

  found.sorted_by(
    each => (-each.checks, each.pattern.marks, each.pattern.min_shard, each.pattern.loss)
  )
}

fn matches_of_size(size: Length, shards: [Shard]) -> List<Match> {
  claim every row: Match { result.has(row) == is_row_of_size(size, shards, row) }
  claim is_by_pattern(result)

  sieves = grids(size).filter_map(grid => Sieve.of(grid, shards))
  prove every layout: Layout {
    every row: Match {
      if layout.pattern.marks == size and is_match(layout, shards, row) {
        any sieve in sieves { sieve.grid == layout.grid and sieve.admits(layout) }
      }
    }
  }

  var found = List<Match>()
  for min_shard in 1..=size {
    invariant every row: Match {
      found.has(row) == (row.pattern.min_shard < min_shard and is_row_of_size(size, shards, row))
    }

    invariant is_by_pattern(found)

    if not sieves.any(sieve => sieve.grid.period <= min_shard) { continue }
    for loss in 0..=size - min_shard {
      invariant every row: Match {
        found.has(row)
          == ((row.pattern.min_shard < min_shard
              or (row.pattern.min_shard == min_shard and row.pattern.loss < loss))
            and is_row_of_size(size, shards, row))
      }

      invariant is_by_pattern(found)

      layout = Layout.of(Pattern { marks: size, min_shard, loss }) else continue
      if not sieves.any(sieve => sieve.admits(layout)) { continue }
      found.push(matching.judge(layout, shards) else continue)
    }
  }

  found
}

// A wrong pattern can pass by chance, so a match is only sure if it alone has plenty of checks.
pub fn sure(found: [Match]) -> Match? {
  claim (result is not none) == (found.count(each => each.checks >= 20) == 1)
  claim if result is some(chosen) { found.has(chosen) and chosen.checks >= 20 }

  [only] = found.filter(each => each.checks >= sure_checks) else return none
  only
}

// The order in which the lines are entered never changes the rows.
pub proof fn order_is_ignored(entered: [Shard], reordered: [Shard], lengths: Lengths) {
  require is_permutation(entered, reordered)

  claim if matches(entered, lengths) returns first and matches(reordered, lengths) returns second {
    first == second
  }

  prove every row: Match { is_row_for(entered, row) == is_row_for(reordered, row) } by {
    if Layout.of(row.pattern) is some(layout) {
      matching.order_is_ignored(
        layout,
        entered.map(line => turns.fold(line, row.pattern.marks)),
        reordered.map(line => turns.fold(line, row.pattern.marks)),
        row,
      )
    }
  }

  if matches(entered, lengths) returns first and matches(reordered, lengths) returns second {
    same_members_sorted(first, second, (one, other) => outranks(one, other))
  }
}
