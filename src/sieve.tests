import ./layout { Pattern }

fn anns_layout() -> Layout {
  Layout.of(Pattern { marks: 280, min_shard: 40, loss: 30 }) else panic("it has room")
}

fn anns_rim() -> Shard {
  band.encode(anns_layout(), "Made by Ann, 2027").map(mark => some(mark))
}

test "a sieve admits the band's own pattern, and hardly any other" {
  sieve = Sieve.of(anns_layout().grid, [copy anns_rim()[30..]]) else panic("most of it is shown")
  expect sieve.admits(anns_layout())

  var admitted = 0
  for min_shard in 1..=280 {
    for loss in 0..=280 {
      admitted += Int(
        sieve.admits(Layout.of(Pattern { marks: 280, min_shard, loss }) else continue)
      )
    }
  }

  expect admitted <= 3
}

test "there's no sieve for too few marks, or with a stray shard" {
  expect Sieve.of(anns_layout().grid, [copy anns_rim()[..139]]) is none
  expect Sieve.of(anns_layout().grid, [anns_rim(), anns_rim()[..60].reversed()]) is none
}
