import random
import ./pots { layout_of }
import ./search

// The number on a line of the card that comes just before "mm", in hundredths.
fn measure(line: Str) -> Int {
  number = line.cut_text(" mm").0.replace("(", " ").split(' ').last() else panic("it has a length")
  (Millimetres.read(number) else panic("{number} is a length")).units
}

// This goes by what's printed, as a potter with a ruler would.
test "marks that are stamped by the card's measures go once round the pot, and never overlap" (
  seed: u64,
) {
  var rng = random.new(seed)
  period = rng.between(30, 100)
  size = period * rng.between(2, 100)
  layout = layout_of("{size}-{period + 1}-{rng.below(5)}")
  stamp = rng.between(50, 800)
  circumference = size * stamp + rng.below(1 + ((size * stamp) >> rng.below(12)))
  pot = Pot { circumference: Millimetres.units(circumference), stamp: Millimetres.units(stamp) }
  lines = text(pot, layout, List.filled(size, false)).lines()

  // The spacing is the widest that fits.
  spacing = measure(lines[1])
  expect spacing >= stamp
  expect size * spacing <= circumference < size * (spacing + 1)

  // Each other length is its marks' share of the rim, to the nearest hundredth.
  rows = lines[if size > 1000 { 5 } else { 4 }..]
  row_size = size / rows.size
  expect 2 * (measure(lines[2]) * size - layout.pattern.min_shard * circumference).abs() <= size
  expect 2 * (measure(lines[3]) * size - layout.pattern.loss * circumference).abs() <= size
  for at, row in rows {
    expect 2 * (measure(row) * size - at * row_size * circumference).abs() <= size
    next = if rows.get(at + 1) is some(following) { measure(following) } else { circumference }
    expect measure(row) + row_size * spacing <= next
  }
}

test "the card has one more line just if identify can't search for a band of its length" {
  size = each(60, 999, 1000, 1001, 1002, 10_000)
  layout = layout_of("{size}-{size / 2}-2")
  lines = text(Pot { circumference: 10_000, stamp: 1 }, layout, List.filled(size, false)).lines()
  is_searched = size <= search.Lengths {}.high
  expect is_searched == (search.Lengths.read("{size}") is not none)

  warning = "# Without the code, rim identify can't find a band of over 1,000 marks."
  expect lines[3].starts_with("# Loss allowance:")
  expect (lines[4] == warning) == not is_searched
  expect lines.count(line => line.starts_with("#")) == if is_searched { 4 } else { 5 }
}
