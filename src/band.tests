import ./format
import ./marks
import ./pots { anns_pot, fire, layout_of }

// The longest band holds little more than this many bytes of UTF-8.
type Words = Inscription where it.size <= 1200

test "a band keeps its markers, and is restored across a gap" (words: Words, gap_start: u8) {
  size = min(10 * (words.size + 8), 10_000)
  pot = fire(words, "{size}-{size / 2}-10")
  for at, marker in pot.layout.grid.markers() { expect marker != some(not pot.marks[at]) }

  var placed = pot.rim()
  for step in 0..10 { placed[(Int(gap_start) + step) % placed.size] = none }
  restored = restore(pot.layout, placed)
  expect (restored.words, restored.marks) == (words, pot.marks)
}

test "a band that's read with the wrong pattern is refused" {
  (min_shard, loss) = each((40, 31), (40, 20), (41, 30))
  expect restore(layout_of("280-{min_shard}-{loss}"), anns_pot().rim()) fails :contradiction
}

test "a repetitive inscription still makes an even band" {
  band = encode(layout_of("280-40-30"), "AAAAAAAAAAAA")
  expect 120 <= band.count(mark => mark) <= 160
}

test "every pattern has the format's flips, even one that's too slow to encode here" (
  pattern: Pattern,
) {
  expect List.filled_by(pattern.marks, at => is_flipped(pattern, at))
    == format.flips(pattern, pattern.marks)
}

fn stamped(words: Inscription, layout: Layout) -> Text {
  marks.show(encode(layout, words)).replace(" ", "")
}

// These came from a separate encoder, which was written from the description of the format. There's
// one for each alphabet. If one changes, pots that have been fired can no longer be read.
test "the format doesn't change" {
  expect stamped("Made by Ann, 2027", layout_of("280-40-30"))
    == "ooooxoxxxxxxxxooxxxoxoxxoxxoxooxooooxxxoooooxoxoxooxxxoxxxxoxxxxxxooooooooooxxox"
      + "ooooxoxoxxxoxxooxxxxxoxxxooooxxxoxxoxxooooooxxoxxxooxooxxoxoxoxxxxxoxxxxxxoxxoxx"
      + "ooooxxxoxoxoxxoxxxxxxxoxxxoxxxxoooooooxoooooxxxoxoooxoxoxxoxxooxxxxooxxxoooxooox"
      + "ooooxoxoxxxxxxxoxxxoxoxxxoxxoooxxoxoxooo"
  expect stamped("ANN & TOM", layout_of("128-32-6"))
    == "ooooxxxoxxxxxxxxxxxxoxooxxooxxxxooooxooxxxxoxxooxxoxxooxoxooxxxoooooxoxxxxooxxoo"
      + "xooxxoxoxxoxoxoxooooxxxoxxxxxoxoxoxxoxoxooxxoooo"
  expect stamped("salt", layout_of("90-30-4"))
    == "oooxxxxoxxxoxooxxooxoooxxxxoxooooxxoxxoxoxxxoxooooxooxxooooxoooxoxxooxoxxxxxoxxo"
      + "ooooxxxooo"
  expect stamped("KILN #3", layout_of("135-45-10"))
    == "ooooxxooxoxxxxooxooxxxxoxxoooxooooooxoxxooxxoooooxoxxxooxxoxxxooxxoxxxxxxoxxxooo"
      + "oxxxoooooxooooxxxoxoooxoxoxxxxxxoxxoxooooxoxxxoxooxxxoo"
  expect stamped("Hi!", layout_of("50-25-0"))
    == "oooxxoxoxxxxxxxxoxooxoxoxoooxoxxoxxooxxxooxoxooxxo"
  expect stamped("塩釉", layout_of("160-33-9"))
    == "ooooxoooxxooxooxxxoxoxxxoooxoxooooooxoxxxxoxxxoxxxxooooxoxooxoxxooooxoooxxoxxxxo"
      + "xoooxxxxooooxoxoooooxooxxxxoxooxxooxxxxooxoooooxooooxxooxoxoxooxxxoxoxxxoxxxxooo"
}
