fn known_of(text: Str) -> List<Mark?> {
  text.bytes.map(byte => if byte == '.' { none } else { some(byte == 'x') })
}

fn shard_of(text: Str) -> Shard { known_of(text) }

expect fit(known_of("xxoxo"), shard_of("xx")) == :only(0)
expect fit(known_of("xxoxo"), shard_of("oxx")) == :only(4)
expect fit(known_of("xxoxo"), shard_of("xo")) == :several
expect fit(known_of("xxoxo"), shard_of("oo")) == :nowhere
expect fit(known_of("xxo.o"), shard_of("ooo")) == :only(2)
expect fit(known_of("..."), shard_of("xxxx")) == :nowhere

test "a dot takes one position, and agrees with either mark" {
  expect fit(known_of("xxoxo"), shard_of("o.o")) == :only(2)
  expect fit(known_of("xxoxo"), shard_of("xx.x")) == :only(0)
  expect fit(known_of("xxoxo"), shard_of("x.x")) == :several
}

test "a dot neither adds a mark nor rubs one out" {
  expect settle(known_of("xxo..o"), [shard_of("xxoo.o")]) == known_of("xxoo.o")
  expect settle(known_of("xxo..o"), [shard_of("xx.oxo"), shard_of("xxoo.o")]) == known_of("xxooxo")
}

test "a shard that fits several places adds nothing" {
  expect settle(known_of("x..x.."), [shard_of("xo")]) == known_of("x..x..")
}

test "one shard's marks can leave another with just one place" {
  markers = known_of("xxo..o")
  (first, second) = (shard_of("xxoo"), shard_of("oxo"))
  expect fit(markers, second) == :several
  expect settle(markers, [first, second]) == known_of("xxooxo")
  expect settle(markers, [second, first]) == known_of("xxooxo")
}

test "of two shards that differ in one place, neither is preferred" {
  expect settle(known_of("xxo..o"), [shard_of("xxooo"), shard_of("xxoxo")]) fails Clash
}

test "a shard that's entered twice, or fits nowhere, does no harm" {
  shards = [shard_of("xxoo"), shard_of("xxxx"), shard_of("xxoo")]
  expect settle(known_of("xxo..o"), shards) == known_of("xxoo.o")
}
