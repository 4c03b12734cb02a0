import random { Rng }
import ./band
import ./marks { Mark }
import ./pots { fire, flip, glazed, layout_of, marks_of }
import ./recovery

expect Lengths.read("170-180") == Lengths { low: 170, high: 180 }
expect Lengths.read("176") == Lengths { low: 176, high: 176 }
expect Lengths.read("1-1000") == Lengths {}

test "other lengths are refused" {
  text = each("", "0", "1001", "0-5", "5-1001", "180-170", "5-", "-5", "1-2-3", "1.5", "+5", "x")
  expect Lengths.read(text) is none
}

fn sure_of(checks: [Size]) -> Int? {
  pattern = Pattern { marks: 124, min_shard: 32, loss: 12 }
  sure(checks.map(count => Match { pattern, checks: count, words: "ANN" }))?.checks
}

test "a match is sure just when it alone has 20 checks or more" {
  expect sure_of([20]) == 20
  expect sure_of([20, 19, 8]) == 20
  expect sure_of([]) is none
  expect sure_of([19]) is none
  expect sure_of([90, 20]) is none
}

test "both ends of the lengths are searched, and nothing beyond them" {
  lines = [
    marks_of("oxxox oxoxo xooxx oxxox xoxxx oxxxo oooxo o"),
    marks_of("ooxxo xxxxo xooxx oxooo oxxxo xxoxx xxooo ooxox oxxo"),
  ]
  expect matches(lines, Lengths { low: 86, high: 132 }).map(each => "{each.pattern}")
    == ["86-43-8", "132-87-30"]
  expect matches(lines, Lengths { low: 87, high: 131 }).is_empty()
}

test "a tie in checks and marks goes by the minimum shard, before the loss allowance" {
  lines = [marks_of("oxoxoooxoxxxxoxoooxxoooooxxooxxxxooxoxxoxxxoxxoxoxxxoo")]
  expect matches(lines, Lengths { low: 108, high: 108 }).map(each => "{each.pattern} {each.checks}")
    == ["108-54-44 8", "108-64-42 8"]
}

fn places_for(shard: [Mark?], known: [Mark?]) -> List<Int> {
  if shard.size > known.size { return [] }
  legible = List.filled_by(shard.size, step => step).filter(step => shard[step] is not none)
  List.filled_by(known.size, place => place).filter(place => legible.all(step => {
    there = known[(place + step) % known.size]
    there is none or there == shard[step]
  }))
}

// A pattern matches if the placed shards show half of its marks, the parity then gives confirmed
// words, and every shard fits the completed band. This does its own placing and counting, so that
// it can't share a slip in the program's.
fn slow_match(pattern: Pattern, lines: [Shard]) -> Match? {
  layout = try Layout.of(pattern)
  shards = lines.map(line => turns.fold(line, pattern.marks))
  var known = layout.grid.markers(), shown = Set<Int>(), waiting = copy shards
  while waiting.find_where(shard => places_for(shard, known).size == 1) is some(index) {
    shard = waiting.remove(index)
    place = places_for(shard, known)[0]
    for step, mark in shard {
      if mark is none { continue }
      known[(place + step) % pattern.marks] = mark
      shown.add((place + step) % pattern.marks)
    }
  }

  if shown.size < pattern.marks - shown.size { return none }
  restored = band.restore(layout, known) catch _ { return none }
  if restored.spare_checks < 8 or pattern.loss <= 1 { return none }
  completed = restored.marks.map(mark => some(mark))
  if shards.any(shard => places_for(shard, completed).is_empty()) { return none }
  Match { pattern, checks: restored.spare_checks, words: restored.words }
}

// The patterns are tried in the order that breaks ties, and the sort keeps it.
fn slow_matches(lines: [Shard], lengths: Lengths) -> List<Match> {
  var found = List<Match>()
  for size in lengths.low..=lengths.high {
    for min_shard in 1..=size {
      for loss in 0..=size {
        found.push(slow_match(Pattern { marks: size, min_shard, loss }, lines) else continue)
      }
    }
  }

  found.sorted_by(each => -each.checks)
}

// It needn't be one that `encode` would choose.
fn random_layout(longest: Length, edit rng: Rng) -> Layout {
  loop {
    size = rng.between(40, longest)
    pattern = Pattern { marks: size, min_shard: rng.between(1, size), loss: rng.below(size) }
    if Layout.of(pattern) is some(layout) and layout.capacity() >= 14 { return layout }
  }
}

// Some pieces are lost, and the rest may have dots, overlap, or go round more than once.
fn random_lines(layout: Layout, edit rng: Rng) -> List<Shard> {
  pot = fire("OK", "{layout.pattern}")
  List.filled_by(rng.between(1, 6), _ => {
    start = rng.below(pot.marks.size)
    size = rng.between(1, (2 * pot.marks.size) >> rng.below(4))
    glazed(pot.cut(start, size), 0.03, edit rng)
  })
}

test "the search finds just what trying every pattern does, in the same order" {
  set_time_limit(120s)
  var rng = random.new(each(0..4)), rows = 0
  for _ in 0..10 {
    layout = random_layout(72, edit rng)
    var lines = random_lines(layout, edit rng)
    if rng.chance(0.2) { flip(edit lines[0], 0) }
    lengths = Lengths { low: layout.pattern.marks - 2, high: layout.pattern.marks + 2 }
    found = matches(lines, lengths)
    expect found == slow_matches(lines, lengths)
    rows += found.size
  }

  expect rows > 0
}

test "a pot that matches is listed, decode agrees with every row, and order changes nothing" (
  seed: u64,
) {
  set_time_limit(120s)
  var rng = random.new(seed)
  layout = random_layout(200, edit rng)
  var lines = random_lines(layout, edit rng)
  found = matches(lines, Lengths { high: 200 })
  own = found.filter(each => each.pattern == layout.pattern)
  expect own.map(each => each.words)
    == if slow_match(layout.pattern, lines) is none { [] } else { ["OK"] }
  for row in found {
    reading = recovery.recover_unlabelled(layout_of("{row.pattern}"), lines)
    expect reading.verdict is :recovered(words, _) and words == row.words
  }

  rng.shuffle(edit lines)
  expect matches(lines, Lengths { high: 200 }) == found
}
