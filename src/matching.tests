import ./pots { FiredPot, fire, layout_of, marks_of }

fn own_match(pot: FiredPot, checks: Int) -> Match {
  Match { pattern: pot.layout.pattern, checks, words: pot.words }
}

test "a whole rim matches its own pattern, and not one that has the same layout" {
  pot = fire("ANN", "124-32-12")
  expect judge(pot.layout, [pot.cut(50, 124)]) == own_match(pot, 35)
  expect judge(layout_of("124-33-12"), [pot.cut(50, 124)]) is none
  expect judge(pot.layout, []) is none
}

test "half of the marks have to be shown, though the parity could do with fewer" {
  (code, half) = each(("400-100-200", 200), ("399-133-200", 200))
  pot = fire("ANN", code)
  expect judge(pot.layout, [pot.cut(5, half)])?.words == "ANN"
  expect judge(pot.layout, [pot.cut(5, half - 1)]) is none
  expect recovery.recover_unlabelled(pot.layout, [pot.cut(5, half - 1)]).verdict is :recovered(_, _)
}

test "dots, repeats and unplaced shards show nothing more" {
  pot = fire("ANN", "400-100-200")
  var glazed = pot.cut(5, 200)
  glazed[each(90..110)] = none
  expect judge(pot.layout, [glazed, glazed, pot.cut(280, 3)]) is none
  expect judge(pot.layout, [glazed, pot.cut(120, 86)])?.words == "ANN"
}

test "a match needs 8 spare checks" {
  pot = fire("ANN", "124-32-12")
  found = List.filled_by(124, size => judge(pot.layout, [pot.cut(0, size + 1)]))
  expect found.filter_map(each => each?.checks).min() == 8
}

test "a match needs a loss allowance of more than 1, even with 8 checks" {
  loss = each(1, 2)
  pot = fire("ANN", "1000-500-{loss}")
  expect pot.layout.code.width == 8
  expect (judge(pot.layout, [pot.cut(0, 1000)]) is none) == (loss == 1)
}

test "short shards add to a match's checks, but not to decode's once the long ones give 8" {
  pot = fire("ANN", "124-32-12")
  shards = [pot.cut(0, 112), pot.cut(100, 24)]
  expect judge(pot.layout, shards) == own_match(pot, 35)
  expect recovery.recover_unlabelled(pot.layout, shards).verdict == :recovered("ANN", 25)
}

test "a shard that fits nowhere on the completed band rules the pattern out" {
  pot = fire("ANN", "124-32-12")
  enough = pot.cut(0, 112)
  expect judge(pot.layout, [enough, pot.cut(115, 3)]) == own_match(pot, 25)

  // Until the parity has filled the gap, this fits several places in it.
  stray = marks_of("oxoxoxoxo")
  placed = place_half(pot.layout.grid, [enough, stray]) else panic("over half is shown")
  expect placing.fit(placed, stray) == :several
  expect judge(pot.layout, [enough, stray]) is none
}
