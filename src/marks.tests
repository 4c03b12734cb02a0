expect parse_shards("xo X\r\n\n  # a note\n\tOx # under the handle")
  == [[true, false, true], [false, true]]

expect parse_shards("\u{feff}x") == [[true]]
expect parse_shards("").is_empty()
expect parse_shards("xo\n\nx0x") fails NotAMark { line: 3 }
expect show_known([true, none, false, false, true, true]) == "x.oox x"

test "printed shards read back the same" (shards: List<Shard>) {
  text = shards.map(shard => show(shard)).join("\n")
  expect parse_shards(text) == shards.filter(shard => not shard.is_empty())
}
