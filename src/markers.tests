import ./marks

fn grid(period: Length, blocks: Length) -> Grid {
  Grid.of(period, blocks) else panic("the test's grid has room")
}

test "the markers are where the format puts them" {
  expect marks.show_known(grid(13, 3).markers()).replace(" ", "")
    == "oox.x.x....xo" + "oox.x.x....ox" + "oox.x.x....oo"
  expect marks.show_known(grid(24, 8).markers()[..24]).replace(" ", "")
    == "ooox..x..x..x........xxx"
}

expect Grid.of(1, 1) is none
expect Grid.of(10, 9) is none

// True if no run of one block's length could be at both places, whatever the data is.
fn differ(markers: [Mark?], period: Int, first: Int, second: Int) -> Bool {
  for step in 0..period {
    some(one) = markers[(first + step) % markers.size] else continue
    some(other) = markers[(second + step) % markers.size] else continue
    if one != other { return true }
  }

  false
}

fn check_every_pair_of_places(period: Length, blocks: Length) {
  some(found) = Grid.of(period, blocks) else return
  markers = found.markers()
  expect markers.count(mark => mark is none) == found.data_size()
  for first in 0..markers.size {
    for second in 0..first { expect differ(markers, period, first, second) }
  }
}

test "the markers tell every two places apart, for blocks of any size" {
  for period in 1..=100 { check_every_pair_of_places(period, 3) }
}

test "the markers tell every two places apart, for any number of blocks" {
  for blocks in 1..=35 { check_every_pair_of_places(19, blocks) }
}
