// Works out where a band's markers go and how much parity it needs, from its pattern alone.
// Fired pots depend on every choice that's made here.
import ./markers { Grid, Length, data_before, is_in_run, max_marks }
import ./marks { Mark }
import ./parity { BitCount, Code, Width, is_lost, symbols_lost }

part proofs/breaks

// With fewer spare checks than this, a misreading has a fair chance of passing them all.
pub const reassuring_checks = 8

pub type Loss = Int where 0 <= it <= max_marks

// A band of `marks` marks, which can be read if shards of at least `min_shard` marks cover all but
// `loss` of them. It's written as in 280-40-30.
pub data Pattern { marks: Length, min_shard: Length, loss: Loss }

pub Pattern is Shown {
  fn text(self) -> Text { "{@marks}-{@min_shard}-{@loss}" }
}

pub Pattern is FromText {
  misfit = "must be the code from the band's card, such as 280-40-30"

  fn read(text: Str) -> Pattern? {
    [marks, min_shard, loss] = text.split('-').list() else return none
    Pattern {
      marks: try Length.of(try marks.parse_digits(10)),
      min_shard: try Length.of(try min_shard.parse_digits(10)),
      loss: try Loss.of(try loss.parse_digits(10)),
    }
  }
}

pub type Layout { pub readonly pattern: Pattern, pub readonly grid: Grid, pub readonly code: Code }
  claim @grid.period * @grid.blocks == @pattern.marks
    and @grid.period <= @pattern.min_shard <= @pattern.marks
  claim Grid.of(@grid.period, @grid.blocks) == @grid
  claim @code.size == @grid.data_size()
  claim covers_all_gaps(@pattern, @code.size, @code.width, @code.parity_symbols)
  claim (@code.parity_symbols > 1) == (@pattern.loss > 1)

// What's left of a band keeps within its pattern: no more than the allowance is lost, and the rest
// is in runs of at least the minimum length.
pub spec fn Pattern.allows(self, is_kept: [Bool]) -> Bool {
  is_kept.size == @marks and is_kept.count(kept => not kept) <= @loss and every at in 0..@marks {
    if is_kept[at] {
      any start in 0..@marks {
        any size in @min_shard..@marks + 1 {
          is_in_run(at, start, size, @marks) and is_whole(is_kept, start, size)
        }
      }
    }
  }
}

pub spec fn is_whole(is_kept: [Bool], start: Int, size: Int) -> Bool {
  every at in 0..is_kept.size { is_kept[at] or not is_in_run(at, start, size, is_kept.size) }
}

// Each mark that's kept and isn't a marker gives its bit.
pub spec fn has_kept_bits(markers: [Mark?], is_kept: [Bool], bits: [Bool?]) -> Bool {
  is_kept.size == markers.size
    and bits.size == data_before(markers, markers.size)
    and every at in 0..markers.size {
      if is_kept[at] and markers[at] is none { bits.get(data_before(markers, at)) is some(some(_)) }
    }
}

// No break that a pattern allows touches more symbols than there is parity.
pub proof fn parity_covers_break(layout: Layout, is_kept: [Bool], bits: [Bool?]) {
  require layout.pattern.allows(is_kept), has_kept_bits(layout.grid.markers(), is_kept, bits)

  claim symbols_lost(bits, layout.code.width) <= layout.code.parity_symbols

  gaps_are_parted(layout.pattern, is_kept, is_kept.size)
  gaps_touch_few_symbols(layout.grid.markers(), is_kept, bits, layout.code.width)
}

// Returns the layout with the most room for words, and of those the one with the shortest blocks.
// Returns none if the pattern leaves no room for its own markers and parity.
pub fn Layout.of(pattern: Pattern) -> Layout? {
  claim if result is some(layout) { layout.pattern == pattern }
  claim never panics
  claim terminates

  // Otherwise no shard could be long enough once the allowance was lost.
  if pattern.min_shard + pattern.loss > pattern.marks { return none }

  // A shard has to be as long as a block to be sure of having one of each marker.
  periods = divisors(pattern.marks).filter(period => period <= pattern.min_shard)
  periods.filter_map(period => with_period(pattern, period)).max_by(layout => layout.capacity())
}

// How many bits of inscription the band holds.
pub fn Layout.capacity(self) -> Int { @code.message_size() }

// Words that aren't confirmed come with a warning, and don't identify a pattern.
pub fn Layout.is_confirmed(self, spare_checks: Int) -> Bool {
  // A lone parity symbol puts each mark in just one check, so two slips, or a slip and a gap, often
  // cancel out, however many checks are spare.
  are_interwoven = @code.parity_symbols > 1
  are_interwoven and spare_checks >= reassuring_checks
}

fn with_period(pattern: Pattern, period: Length) -> Layout? {
  proved require pattern.marks % period == 0, period <= pattern.min_shard
  proved require pattern.min_shard + pattern.loss <= pattern.marks

  grid = try Grid.of(period, pattern.marks / period)
  data_size = try BitCount.of(grid.data_size())
  code = try Code.of(data_size, most_symbols_lost(pattern, data_size))
  Layout { pattern, grid, code }
}

// A limit on how many symbols can lose a mark, in any break that the pattern allows.
//
// A gap takes at least one mark from the symbol at each of its ends, and all of those between, so
// the symbols that it touches have at most 2 × (width - 1) bits more than it has. Gaps are parted
// by shards, which limits how many there are.
fn most_symbols_lost(pattern: Pattern, data_size: BitCount) -> Size {
  proved require pattern.loss <= pattern.marks
  claim covers_all_gaps(pattern, data_size, parity.symbol_width(data_size), result)
  claim if pattern.min_shard + pattern.loss <= pattern.marks { (result > 1) == (pattern.loss > 1) }

  width = parity.symbol_width(data_size)
  last_symbol_lacks = data_size.round_up(width) - data_size

  // Having fewer gaps than this frees no more marks to be lost.
  fewest_gaps = (pattern.marks - pattern.loss) / pattern.min_shard
  var most = 0
  for gaps in fewest_gaps..=pattern.marks / pattern.min_shard {
    invariant every fewer in fewest_gaps..gaps {
      most_touched(pattern, data_size, width, fewer) <= most
    }

    lost = min(pattern.loss, pattern.marks - gaps * pattern.min_shard)
    touched = (lost + gaps * 2 * (width - 1) + last_symbol_lacks) / width
    most = max(most, min(touched, lost))
  }

  proof fewer_gaps_are_covered(pattern, data_size, width, most)
  most
}

// Every grid that a band of this length may have.
pub fn grids(marks: Length) -> List<Grid> {
  claim every layout: Layout {
    if layout.pattern.marks == marks { result.has(layout.grid) }
  } by {
    prove if layout.pattern.marks == marks {
      divisors(marks).has(layout.grid.period) and marks / layout.grid.period == layout.grid.blocks
    }
  }

  divisors(marks).filter_map(period => Grid.of(period, marks / period))
}

// In ascending order.
fn divisors(number: Length) -> List<Length> {
  claim every divisor in result { number % divisor == 0 }
  claim every one: Length {
    every other: Length {
      if one * other == number { result.has(one) }
    }
  }

  var found = List<Length>()
  for small in 1..=number.isqrt() {
    invariant every one in 1..small {
      every other: Length {
        if one * other == number { found.has(one) and found.has(other) }
      }
    }

    if number % small != 0 { continue }
    found.push(small)
    found.push_unique(number / small)
  }

  found.sorted()
}
