import ./layout { Pattern }
import ./pots { anns_pot }

test "a sieve admits the band's own pattern, and hardly any other" {
  pot = anns_pot()
  sieve = Sieve.of(pot.layout.grid, [copy pot.rim()[30..]]) else panic("most of it is shown")
  expect sieve.admits(pot.layout)

  var admitted = 0
  for min_shard in 1..=280 {
    for loss in 0..=280 {
      admitted += Int(
        sieve.admits(Layout.of(Pattern { marks: 280, min_shard, loss }) else continue)
      )
    }
  }

  expect admitted <= 3
}

test "there's no sieve for too few marks, or with a stray shard" {
  pot = anns_pot()
  expect Sieve.of(pot.layout.grid, [copy pot.rim()[..139]]) is none
  expect Sieve.of(pot.layout.grid, [pot.rim(), pot.rim()[..60].reversed()]) is none
}
