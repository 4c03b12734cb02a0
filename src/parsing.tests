import ./labels { without_labels }
import ./marks { show_known }

fn parse_lines(input: [u8]) -> List<Line> { parse(input).lines }
fn parse_shards(input: [u8]) -> List<Shard> { without_labels(parse_lines(input)) }

expect parse_shards("xo X\r\n\n  # a note\n\tOx # under the handle")
  == [[true, false, true], [false, true]]

expect parse_shards("\u{feff}x") == [[true]]
expect parse_shards("").is_empty()
expect parse_shards("xo\n\nx0x") fails NotAMark { line: 3 }
expect parse_shards(". .x. .o. . # ox\n...\n.x") == [[true, none, none, false], [true]]
expect parse_shards("...\nx,o") fails NotAMark { line: 2 }

// What's left of the shards that have any marks, from the first of those to the last.
fn trimmed(shards: [Shard]) -> List<Shard> {
  shards.filter_map(shard => {
    read_at = List.filled_by(shard.size, at => at).filter(at => shard[at] is not none)
    some(copy shard[(try read_at.first())..(try read_at.last()) + 1])
  })
}

test "printed shards read back the same, but for dots at their ends" (shards: List<Shard>) {
  text = shards.map(shard => show_known(shard)).join("\n")
  expect parse_shards(text) == trimmed(shards)
}

table Ending | text: Str {
  lf         | "\n"
  cr_lf      | "\r\n"
  cr         | "\r"
}

data TypedLine { shard: Shard, has_comment: Bool }

test "each line is a shard of its own, and has its own number, however lines end" (
  lines: List<TypedLine>,
  ending: Ending,
) {
  var text = ""
  for line in lines {
    text.add(show_known(line.shard) + (if line.has_comment { " # ox?" } else { "" }) + ending.text)
  }

  expect parse_shards(text) == trimmed(lines.map(line => line.shard))
  expect parse_shards(text + "?") fails NotAMark { line: number } and number == lines.size + 1
}

fn parse_labels(input: [u8]) -> List<Label?> { parse_lines(input).map(line => line.label) }

expect parse_lines("\u{feff}A3:xo\n\t ox :  .X.o. # note: here\nx # B: none\nA3: o") == [
  Line { label: "A3", shard: [true, false] },
  Line { label: "ox", shard: [true, none, false] },
  Line { label: none, shard: [true] },
  Line { label: "A3", shard: [false] },
]

expect parse_labels("1987.4/12-b_wall: x\n...: o") == ["1987.4/12-b_wall", "..."]
expect parse_lines("A1:\nA2: ...\nA3: # xo\n# A 4: xo").is_empty()
expect parse_lines("A1: xo\nA2: x: o") fails NotAMark { line: 2 }
expect parse_lines("A#1: xo") fails NotAMark { line: 1 }

test "a bad label is refused, even on a line with no marks" {
  label = each("", " \t", "1987.4/12-b_walls", "A 2", "A\t2", "é", "\u{c}A2", "A2\u{a0}")
  expect parse_lines("A1: xo\n\n{label}:{each("xo", "", "?")}") fails NotALabel { line: 3 }
}

test "a label has just the letters, the digits and four signs" {
  allowed = List.filled_by(256, byte => u8(byte)).filter(byte => {
    line: List<u8> = ['A', byte, '1', ':', 'x']
    labels = parse_labels(line) catch _ { [] }
    labels.size == 1
  })

  expect allowed == "-./0123456789ABCDEFGHIJKLMNOPQRSTUVWXYZ_abcdefghijklmnopqrstuvwxyz".bytes
}

test "what follows a label is read as a line without one is" (shard: Shard, ending: Ending) {
  rest = show_known(shard) + each("", " # B: ox") + ending.text
  expect parse_lines("x.O:{rest}") == parse_lines(rest).map(line => Line { ..line, label: "x.O" })
}

fn skipped_in(input: [u8]) -> List<Int> { parse(input).skipped_shards }

expect skipped_in("#4: oooxo oxx\r\nxo\r \t#A3 :X. # chip\n") == [1, 3]
expect skipped_in("# A3: xox\n#note: by the handle\n#xox\n#4: ..\n##4: x\nx #4: x").is_empty()
