import ./parsing

fn layout_of(code: Str) -> Layout {
  Layout.of(Pattern.read(code) else panic("it's a pattern")) else panic("it has room")
}

fn cut(layout: Layout, start: Int, size: Size) -> Shard {
  stamped = band.encode(layout, "ANN")
  List.filled_by(size, step => some(stamped[(start + step) % stamped.size]))
}

fn anns_match(layout: Layout, checks: Int) -> Match {
  Match { pattern: layout.pattern, checks, words: "ANN" }
}

test "a whole rim matches its own pattern, and not one that has the same layout" {
  layout = layout_of("124-32-12")
  expect judge(layout, [cut(layout, 50, 124)]) == anns_match(layout, 35)
  expect judge(layout_of("124-33-12"), [cut(layout, 50, 124)]) is none
  expect judge(layout, []) is none
}

test "half of the marks have to be shown, though the parity could do with fewer" {
  (code, half) = each(("400-100-200", 200), ("399-133-200", 200))
  layout = layout_of(code)
  expect judge(layout, [cut(layout, 5, half)])?.words == "ANN"
  expect judge(layout, [cut(layout, 5, half - 1)]) is none
  expect recovery.recover_unlabelled(layout, [cut(layout, 5, half - 1)]).verdict is :recovered(_, _)
}

test "dots, repeats and unplaced shards show nothing more" {
  layout = layout_of("400-100-200")
  var glazed = cut(layout, 5, 200)
  glazed[each(90..110)] = none
  expect judge(layout, [glazed, glazed, cut(layout, 280, 3)]) is none
  expect judge(layout, [glazed, cut(layout, 120, 86)])?.words == "ANN"
}

test "a match needs 8 spare checks" {
  layout = layout_of("124-32-12")
  found = List.filled_by(124, size => judge(layout, [cut(layout, 0, size + 1)]))
  expect found.filter_map(each => each?.checks).min() == 8
}

test "a match needs a loss allowance of more than 1, even with 8 checks" {
  loss = each(1, 2)
  layout = layout_of("1000-500-{loss}")
  expect layout.code.width == 8
  expect (judge(layout, [cut(layout, 0, 1000)]) is none) == (loss == 1)
}

test "short shards add to the checks, though decode leaves them unused" {
  layout = layout_of("124-32-12")
  shards = [cut(layout, 0, 112), cut(layout, 100, 24)]
  expect judge(layout, shards) == anns_match(layout, 35)
  expect recovery.recover_unlabelled(layout, shards).verdict == :recovered("ANN", 25)
}

test "a shard that fits nowhere on the completed band rules the pattern out" {
  layout = layout_of("124-32-12")
  enough = cut(layout, 0, 112)
  expect judge(layout, [enough, cut(layout, 115, 3)]) == anns_match(layout, 25)

  // Until the parity has filled the gap, this fits several places in it.
  stray = parsing.parse("oxoxoxoxo").lines[0].shard
  placed = place_half(layout.grid, [enough, stray]) else panic("over half is shown")
  expect placing.fit(placed, stray) == :several
  expect judge(layout, [enough, stray]) is none
}
