import random
import ./band
import ./inscription { Inscription }
import ./layout { Layout, Loss, Pattern }
import ./placing

fn confidence_line(loss: Loss, spare_checks: Int) -> Text {
  layout = Layout.of(Pattern { marks: 3000, min_shard: 60, loss }) else panic("it has room")
  reading = Reading { verdict: :recovered("Ann", spare_checks), known: [], pieces: [] }
  text(layout, reading).lines()[2]
}

test "the words come with a warning just if fewer than 8 checks were spare, or the allowance is 1" {
  expect confidence_line(2, 7).starts_with("With 7 spare parity checks, a misread mark")
  expect confidence_line(2, 8) == "Confirmed by 8 spare parity checks."
  expect confidence_line(1, 9).starts_with("With 9 spare parity checks, a misread mark")
}

test "the map covers the whole band, and each row has the marks that were stamped there" (
  seed: u64,
) {
  var rng = random.new(seed)
  layout = Layout.of(Pattern { marks: 124, min_shard: 32, loss: 12 }) else panic("it has room")
  stamped = band.encode(layout, "ANN & TOM")

  // These may overlap or have dots, and may or may not be enough.
  shards = List.filled_by(rng.below(8), _ => {
    start = rng.below(124)
    glaze = if rng.chance(0.5) { 0.0 } else { 0.1 }
    (stamped + stamped)[start..start + rng.between(1, 124 >> rng.below(3))].map(
      mark => if rng.chance(glaze) { none } else { some(mark) }
    )
  })

  reading = recovery.recover_unlabelled(layout, shards)
  is_recovered = reading.verdict is :recovered(_, _)
  var in_shards = List.filled(124, 0), in_gaps = List.filled(124, 0), listed = List<Text>()
  for line in text(layout, reading).lines()[if is_recovered { 3 } else { 0 }..] {
    (kind, span, shown) = (line[..10].trim(), line[10..23].trim(), line[23..].replace(" ", ""))
    if kind is "shard" | "overlaps" | "unplaced" {
      listed.push(shown)
    } else {
      expect kind == if is_recovered { "filled" } else { "gap" }
    }

    if kind == "unplaced" {
      expect span == "several fit"
      continue
    }

    [first, last] = span.split('-').filter_map(number => number.to_int()) else panic("it's a span")
    expect 1 <= first <= 124 and last == (first + shown.size - 2) % 124 + 1
    for step, byte in shown.bytes {
      at = (first - 1 + step) % 124
      expect byte == (if stamped[at] { 'x' } else { 'o' }) or (byte == '.' and kind != "filled")
      if kind is "shard" | "overlaps" { in_shards[at] += 1 } else { in_gaps[at] += 1 }
    }
  }

  expect in_gaps == in_shards.map(count => Int(count == 0))
  expect listed.sorted() == shards.map(shard => marks.show_known(shard).replace(" ", "")).sorted()
}

// Each allowance is tried with symbols of 5 to 10 bits. The seed is fixed, since a misreading can
// always pass by luck: with 8 fair checks, about one in 256 does.
test "a slip in reading seldom gives wrong words that are called confirmed" {
  set_time_limit(120s)
  (size, loss) = (each(120, 360, 600, 1800, 3000, 6000), each(0..=3))
  (lost, slips) = (each(0, loss), each(1, 2))
  layout = Layout.of(Pattern { marks: size, min_shard: 60, loss }) else panic("it has room")

  // The words fill the band, so that nearly any change to it spells other words.
  words: Inscription = "A".repeat((layout.capacity() - 4) / 5)
  stamped = band.encode(layout, words)
  var rng = random.new(0), misled = 0
  for _ in 0..60 {
    start = rng.below(size)
    var seen = copy (stamped + stamped)[start..start + size - lost]
    for _ in 0..slips {
      at = rng.below(seen.size)
      seen[at] = not seen[at]
    }

    lines =
      text(layout, recovery.recover_unlabelled(layout, [seen.map(mark => some(mark))])).lines()
    misled += Int(lines[0] != words and lines.any(line => line.starts_with("Confirmed")))
  }

  expect misled <= 1
}

// On a band this small, shards often touch, repeat, run past its end or go all the way round.
test "a row begins with overlaps just if it shares a position with another" (seed: u64) {
  var rng = random.new(seed)
  size = rng.between(1, 12)
  pieces = List.filled_by(rng.below(6), at => {
    length = rng.between(1, max(1, size >> rng.below(3)))
    shard = List.filled_by(length, _ => if rng.chance(0.3) { none } else { some(true) })
    fit: placing.Fit = if rng.chance(0.8) { :only(rng.below(size)) } else { :several }
    Piece { shard, fit, label: "P{at}" }
  })

  rows = map(Reading { verdict: :too_much_lost, known: List.filled(size, none), pieces }).lines()
  taken = pieces.map(piece => {
    :only(start) = piece.fit else return Set<Int>()
    Set.of(List.filled_by(piece.shard.size, step => (start + step) % size))
  })

  for at, piece in pieces {
    [shown] = rows.filter(line => line.contains(" P{at} ")) else panic("each has one row")
    is_shared = List
      .filled_by(pieces.size, other => other != at and taken[at].has_any(taken[other]))
      .has(true)
    expect shown.cut(' ').0
      == if is_shared { "overlaps" } else if piece.fit is :only(_) { "shard" } else { "unplaced" }
  }
}
