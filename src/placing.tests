import ./pots { marks_of }

expect fit(marks_of("xxoxo"), marks_of("xx")) == :only(0)
expect fit(marks_of("xxoxo"), marks_of("oxx")) == :only(4)
expect fit(marks_of("xxoxo"), marks_of("xo")) == :several
expect fit(marks_of("xxoxo"), marks_of("oo")) == :nowhere
expect fit(marks_of("xxo.o"), marks_of("ooo")) == :only(2)
expect fit(marks_of("..."), marks_of("xxxx")) == :nowhere

test "a dot takes one position, and agrees with either mark" {
  expect fit(marks_of("xxoxo"), marks_of("o.o")) == :only(2)
  expect fit(marks_of("xxoxo"), marks_of("xx.x")) == :only(0)
  expect fit(marks_of("xxoxo"), marks_of("x.x")) == :several
}

test "a dot neither adds a mark nor rubs one out" {
  expect settle(marks_of("xxo..o"), [marks_of("xxoo.o")]) == marks_of("xxoo.o")
  expect settle(marks_of("xxo..o"), [marks_of("xx.oxo"), marks_of("xxoo.o")]) == marks_of("xxooxo")
}

test "a shard that fits several places adds nothing" {
  expect settle(marks_of("x..x.."), [marks_of("xo")]) == marks_of("x..x..")
}

test "one shard's marks can leave another with just one place" {
  markers = marks_of("xxo..o")
  (first, second) = (marks_of("xxoo"), marks_of("oxo"))
  expect fit(markers, second) == :several
  expect settle(markers, [first, second]) == marks_of("xxooxo")
  expect settle(markers, [second, first]) == marks_of("xxooxo")
}

test "of two shards that differ in one place, neither is preferred" {
  expect settle(marks_of("xxo..o"), [marks_of("xxooo"), marks_of("xxoxo")]) fails Clash
}

test "a shard that's entered twice, or fits nowhere, does no harm" {
  shards = [marks_of("xxoo"), marks_of("xxxx"), marks_of("xxoo")]
  expect settle(marks_of("xxo..o"), shards) == marks_of("xxoo.o")
}
