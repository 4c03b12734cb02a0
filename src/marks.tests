expect parse_shards("xo X\r\n\n  # a note\n\tOx # under the handle")
  == [[true, false, true], [false, true]]

expect parse_shards("\u{feff}x") == [[true]]
expect parse_shards("").is_empty()
expect parse_shards("xo\n\nx0x") fails NotAMark { line: 3 }
expect parse_shards(". .x. .o. . # ox\n...\n.x") == [[true, none, none, false], [true]]
expect parse_shards("...\nx,o") fails NotAMark { line: 2 }
expect show_known([true, none, false, false, true, true]) == "x.oox x"

// What's left of the shards that have any marks, from the first of those to the last.
fn trimmed(shards: [Shard]) -> List<Shard> {
  shards.filter_map(shard => {
    read_at = List.filled_by(shard.size, at => at).filter(at => shard[at] is not none)
    some(copy shard[(try read_at.first())..(try read_at.last()) + 1])
  })
}

test "printed shards read back the same, but for dots at their ends" (shards: List<Shard>) {
  text = shards.map(shard => show_known(shard)).join("\n")
  expect parse_shards(text) == trimmed(shards)
}

table Ending | text: Str {
  lf         | "\n"
  cr_lf      | "\r\n"
  cr         | "\r"
}

data Line { shard: Shard, has_comment: Bool }

test "each line is a shard of its own, and has its own number, however lines end" (
  lines: List<Line>,
  ending: Ending,
) {
  var text = ""
  for line in lines {
    text.add(show_known(line.shard) + (if line.has_comment { " # ox?" } else { "" }) + ending.text)
  }

  expect parse_shards(text) == trimmed(lines.map(line => line.shard))
  expect parse_shards(text + "?") fails NotAMark { line: number } and number == lines.size + 1
}
