import random
import ./inscription { Inscription }
import ./layout { Loss }
import ./placing
import ./pots { fire, flip, glazed, layout_of }

fn confidence_line(loss: Loss, spare_checks: Int) -> Text {
  layout = layout_of("3000-60-{loss}")
  reading = Reading { verdict: :recovered("Ann", spare_checks), known: [], pieces: [] }
  text(layout, reading).lines()[2]
}

test "the words come with a warning just if fewer than 8 checks were spare, or the allowance is 1" {
  expect confidence_line(2, 7).starts_with("With 7 spare parity checks, a misread mark")
  expect confidence_line(2, 8) == "Confirmed by 8 spare parity checks."
  expect confidence_line(1, 9).starts_with("With 9 spare parity checks, a misread mark")
}

test "the map covers the whole band, and each row has the marks that were stamped there" (
  seed: u64,
) {
  var rng = random.new(seed)
  pot = fire("ANN & TOM", "124-32-12")

  // These may overlap or have dots, and may or may not be enough.
  shards = List.filled_by(rng.below(8), _ => {
    start = rng.below(124)
    glaze = if rng.chance(0.5) { 0.0 } else { 0.1 }
    glazed(pot.cut(start, rng.between(1, 124 >> rng.below(3))), glaze, edit rng)
  })

  reading = recovery.recover_unlabelled(pot.layout, shards)
  is_recovered = reading.verdict is :recovered(_, _)
  var in_shards = List.filled(124, 0), in_gaps = List.filled(124, 0), listed = List<Text>()
  for line in text(pot.layout, reading).lines()[if is_recovered { 3 } else { 0 }..] {
    (kind, span, shown) = (line[..10].trim(), line[10..23].trim(), line[23..].replace(" ", ""))
    if kind is "shard" | "overlaps" | "unplaced" {
      listed.push(shown)
    } else {
      expect kind == if is_recovered { "filled" } else { "gap" }
    }

    if kind == "unplaced" {
      expect span == "several fit"
      continue
    }

    [first, last] = span.split('-').filter_map(number => number.to_int()) else panic("it's a span")
    expect 1 <= first <= 124 and last == (first + shown.size - 2) % 124 + 1
    for step, byte in shown.bytes {
      at = (first - 1 + step) % 124
      expect byte == (if pot.marks[at] { 'x' } else { 'o' }) or (byte == '.' and kind != "filled")
      if kind is "shard" | "overlaps" { in_shards[at] += 1 } else { in_gaps[at] += 1 }
    }
  }

  expect in_gaps == in_shards.map(count => Int(count == 0))
  expect listed.sorted() == shards.map(shard => marks.show_known(shard).replace(" ", "")).sorted()
}

// Each allowance is tried with symbols of 5 to 10 bits. The seed is fixed, since a misreading can
// always pass by luck: with 8 fair checks, about one in 256 does.
test "a slip in reading seldom gives wrong words that are called confirmed" {
  set_time_limit(120s)
  (size, loss) = (each(120, 360, 600, 1800, 3000, 6000), each(0..=3))
  (lost, slips) = (each(0, loss), each(1, 2))
  code = "{size}-60-{loss}"

  // The words fill the band, so that nearly any change to it spells other words.
  words: Inscription = "A".repeat((layout_of(code).capacity() - 4) / 5)
  pot = fire(words, code)
  var rng = random.new(0), misled = 0
  for _ in 0..60 {
    var seen = pot.cut(rng.below(size), size - lost)
    for _ in 0..slips { flip(edit seen, rng.below(size - lost)) }
    lines = text(pot.layout, recovery.recover_unlabelled(pot.layout, [seen])).lines()
    misled += Int(lines[0] != words and lines.any(line => line.starts_with("Confirmed")))
  }

  expect misled <= 1
}

// On a band this small, shards often touch, repeat, run past its end or go all the way round.
test "a row begins with overlaps just if it shares a position with another" (seed: u64) {
  var rng = random.new(seed)
  size = rng.between(1, 12)
  pieces = List.filled_by(rng.below(6), at => {
    length = rng.between(1, max(1, size >> rng.below(3)))
    shard = List.filled_by(length, _ => if rng.chance(0.3) { none } else { some(true) })
    fit: placing.Fit = if rng.chance(0.8) { :only(rng.below(size)) } else { :several }
    Piece { shard, fit, label: "P{at}" }
  })

  rows = map(Reading { verdict: :too_much_lost, known: List.filled(size, none), pieces }).lines()
  taken = pieces.map(piece => {
    :only(start) = piece.fit else return Set<Int>()
    Set.of(List.filled_by(piece.shard.size, step => (start + step) % size))
  })

  for at, piece in pieces {
    [shown] = rows.filter(line => line.contains(" P{at} ")) else panic("each has one row")
    is_shared = List
      .filled_by(pieces.size, other => other != at and taken[at].has_any(taken[other]))
      .has(true)
    expect shown.cut(' ').0
      == if is_shared { "overlaps" } else if piece.fit is :only(_) { "shard" } else { "unplaced" }
  }
}
