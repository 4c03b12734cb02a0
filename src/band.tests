import ./format
import ./pots { anns_pot, fire, layout_of }

// The longest band holds little more than this many bytes of UTF-8.
type Words = Inscription where it.size <= 1200

test "a band keeps its markers, and is restored across a gap" (words: Words, gap_start: u8) {
  size = min(10 * (words.size + 8), 10_000)
  pot = fire(words, "{size}-{size / 2}-10")
  for at, marker in pot.layout.grid.markers() { expect marker != some(not pot.marks[at]) }

  var placed = pot.rim()
  for step in 0..10 { placed[(Int(gap_start) + step) % placed.size] = none }
  restored = restore(pot.layout, placed)
  expect (restored.words, restored.marks) == (words, pot.marks)
}

test "a band that's read with the wrong pattern is refused" {
  (min_shard, loss) = each((40, 31), (40, 20), (41, 30))
  expect restore(layout_of("280-{min_shard}-{loss}"), anns_pot().rim()) fails :contradiction
}

test "a repetitive inscription still makes an even band" {
  band = encode(layout_of("280-40-30"), "AAAAAAAAAAAA")
  expect 120 <= band.count(mark => mark) <= 160
}

test "every pattern has the format's flips, even one that's too slow to encode here" (
  pattern: Pattern,
) {
  expect List.filled_by(pattern.marks, at => is_flipped(pattern, at))
    == format.flips(pattern, pattern.marks)
}
