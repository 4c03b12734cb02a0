import ./marks

expect Lengths.read("170-180") == Lengths { low: 170, high: 180 }
expect Lengths.read("176") == Lengths { low: 176, high: 176 }
expect Lengths.read("1-1000") == Lengths {}

test "other lengths are refused" {
  text = each("", "0", "1001", "0-5", "5-1001", "180-170", "5-", "-5", "1-2-3", "1.5", "+5", "x")
  expect Lengths.read(text) is none
}

fn sure_of(checks: [Size]) -> Int? {
  pattern = Pattern { marks: 124, min_shard: 32, loss: 12 }
  sure(checks.map(count => Match { pattern, checks: count, words: "ANN" }))?.checks
}

test "a match is sure just when it alone has 20 checks or more" {
  expect sure_of([20]) == 20
  expect sure_of([20, 19, 8]) == 20
  expect sure_of([]) is none
  expect sure_of([19]) is none
  expect sure_of([90, 20]) is none
}

test "both ends of the lengths are searched, and nothing beyond them" {
  lines = marks.parse_shards("""
    oxxox oxoxo xooxx oxxox xoxxx oxxxo oooxo o
    ooxxo xxxxo xooxx oxooo oxxxo xxoxx xxooo ooxox oxxo
    """)
  expect matches(lines, Lengths { low: 86, high: 132 }).map(each => "{each.pattern}")
    == ["86-43-8", "132-87-30"]
  expect matches(lines, Lengths { low: 87, high: 131 }).is_empty()
}
