expect parse_shards("xo X\r\n\n  # a note\n\tOx # under the handle")
  == [[true, false, true], [false, true]]

expect parse_shards("\u{feff}x") == [[true]]
expect parse_shards("").is_empty()
expect parse_shards("xo\n\nx0x") fails NotAMark { line: 3 }
expect show_known([true, none, false, false, true, true]) == "x.oox x"

test "printed shards read back the same" (shards: List<Shard>) {
  text = shards.map(shard => show(shard)).join("\n")
  expect parse_shards(text) == shards.filter(shard => not shard.is_empty())
}

table Ending | text: Str {
  lf         | "\n"
  cr_lf      | "\r\n"
  cr         | "\r"
}

data Line { shard: Shard, has_comment: Bool }

test "each line is a shard of its own, and has its own number, however lines end" (
  lines: List<Line>,
  ending: Ending,
) {
  var text = ""
  for line in lines {
    text.add(show(line.shard) + (if line.has_comment { " # ox?" } else { "" }) + ending.text)
  }

  expect parse_shards(text) == lines.map(line => line.shard).filter(shard => not shard.is_empty())
  expect parse_shards(text + "?") fails NotAMark { line: number } and number == lines.size + 1
}
