import random
import ./pots { layout_of }

expect divisors(36) == [1, 2, 3, 4, 6, 9, 12, 18, 36]
expect "{Pattern { marks: 280, min_shard: 40, loss: 30 }}" == "280-40-30"

test "a pattern reads back from its code" (pattern: Pattern) {
  expect Pattern.read("{pattern}") == pattern
}

test "other codes are refused" {
  code = each("", "280-40", "280-40-30-1", "280-0-30", "10001-40-30", "280-40--3", "280-40-x")
  expect Pattern.read(code) is none
}

test "a worked example" {
  layout = layout_of("280-40-30")
  expect (layout.grid.period, layout.grid.blocks) == (40, 7)
  expect layout.grid.data_size() == 7 * (40 - 9 - 3)
  expect layout.capacity() == 196 - 15 * 6
}

test "a pattern with no room has no layout" {
  (marks, min_shard, loss) = each((100, 80, 21), (100, 4, 0), (100, 20, 60), (101, 50, 0))
  expect Layout.of(Pattern { marks, min_shard, loss }) is none
}

// The symbol that each mark of the band belongs to.
fn symbols_of(layout: Layout) -> List<Int?> {
  width = parity.symbol_width(layout.code.size)
  var symbols = List<Int?>(), data_marks = 0
  for marker in layout.grid.markers() {
    symbols.push(if marker is none { some(data_marks / width) } else { none })
    data_marks += Int(marker is none)
  }

  symbols
}

// Searches all the ways to break a band that has a shard beginning at `start`, and returns the most
// symbols that their gaps touch. most[at][lost] is the best for the marks from `at` on.
fn worst_break(pattern: Pattern, symbols: [Int?], start: Int) -> Int {
  var most = List.filled(pattern.marks + 1, List.filled(pattern.loss + 1, 0))
  for at in reverse pattern.min_shard..pattern.marks {
    for allowed in 0..=pattern.loss {
      var best = most[at + 1][allowed], touched = List<Int>()
      for end in at + 1..=min(at + allowed, pattern.marks) {
        if symbols[(start + end - 1) % pattern.marks] is some(symbol) {
          touched.push_unique(symbol)
        }

        next = if end == pattern.marks { end } else { end + pattern.min_shard }
        if next <= pattern.marks {
          best = max(best, touched.size + most[next][allowed - (end - at)])
        }
      }

      most[at][allowed] = best
    }
  }

  most[pattern.min_shard][pattern.loss]
}

test "no break that a pattern allows touches more symbols than there is parity" {
  set_time_limit(120s)
  var rng = random.new(each(0..40))
  loop {
    period = rng.between(12, 32)
    pattern = Pattern {
      marks: period * rng.between(2, 6),
      min_shard: period + rng.below(3),
      loss: rng.below(24),
    }

    some(layout) = Layout.of(pattern) else continue
    symbols = symbols_of(layout)
    parity_symbols = (layout.code.size - layout.capacity()) / parity.symbol_width(layout.code.size)
    for start in 0..pattern.marks {
      expect worst_break(pattern, symbols, start) <= parity_symbols
    }

    return
  }
}
