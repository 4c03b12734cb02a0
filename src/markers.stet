// Position markers: fixed marks, from which a shard's place round the circle can be told.
//
// The band is cut into equal blocks. Here's one of 24 marks, where a dot is left for data:
//
//     ooox..x..x..x........ccc
//
// The rings and crosses are a comb, which is the same in every block. Each distance of up to half a
// block lies between one of its rings and one of its crosses. So if the comb is moved by anything
// but whole blocks, a ring meets a cross.
//
// The marks shown as c are the block's number, highest bit first. A shard may have the low bits of
// one number and the high bits of the next, which is still enough. The numbers count down to 0,
// since counting up would be ambiguous where the circle closes.
import ./marks { Mark }

part proofs/markers

pub const max_marks = 10_000

pub type Length = Int where 1 <= it <= max_marks

pub type Grid {
  pub readonly period: Length,  // The marks in each block.
  pub readonly blocks: Length,
  rings: Length,
  crosses: Length,
  number_width: Int,
}
  // The comb reaches half way along a block, and ends before the number begins.
  claim @rings * @crosses >= @period / 2 and @rings * @crosses + @number_width < @period
  claim 0 <= @number_width <= 14 and @blocks <= 1 << @number_width

// Returns none if the markers don't fit in a block.
pub fn Grid.of(period: Length, blocks: Length) -> Grid? {
  claim if result is some(grid) { grid.period == period and grid.blocks == blocks }

  reach = period / 2
  rings = try Length.of(reach.isqrt())
  crosses = reach.ceil_div(rings)
  number_width = u64(blocks - 1).bit_width()
  if rings * crosses + number_width >= period { return none }
  Grid { period, blocks, rings, crosses, number_width }
}

pub fn Grid.size(self) -> Int { @period * @blocks }

// How many of the band's marks aren't markers.
pub fn Grid.data_size(self) -> Int { (@period - @rings - @crosses - @number_width) * @blocks }

// Going on from `first` and from `second`, the markers differ within `reach` marks.
pub spec fn tells_apart(markers: [Mark?], first: Int, second: Int, reach: Int) -> Bool {
  any step in 0..reach {
    are_opposite(markers[(first + step) % markers.size], markers[(second + step) % markers.size])
  }
}

pub spec fn are_opposite(one: Mark?, other: Mark?) -> Bool {
  one is not none and other is not none and one != other
}

// A run may go on past the band's last mark.
pub spec fn is_in_run(at: Int, start: Int, size: Int, marks: Int) -> Bool {
  start <= at < start + size or at + marks < start + size
}

// How many of the marks before `end` aren't markers.
pub spec fn data_before(markers: [Mark?], end: Int) -> Int {
  require end <= markers.size
  claim 0 <= result <= max(end, 0)

  if end <= 0 {
    0
  } else {
    data_before(markers, end - 1) + Int(markers[end - 1] is none)
  }
}

// The whole band, with none wherever data goes.
pub fn Grid.markers(self) -> List<Mark?> {
  claim never panics
  claim result.size == @size()
  claim data_before(result, result.size) == @data_size() by {
    data_in_blocks(self, result, @blocks, 0)
  }

  // No run of a block's length can fit two places, whatever the data is.
  claim every first in 0..result.size {
    every second in 0..result.size {
      if first != second { tells_apart(result, first, second, @period) }
    }
  } by {
    places_differ(self, result, first, second)
  }

  List.filled_by(@size(), at => @marker(at / @period, at % @period))
}

fn Grid.marker(self, block: Int, offset: Int) -> Mark? {
  require 0 <= block < @blocks, 0 <= offset < @period

  if offset < @rings { return false }
  if offset % @rings == 0 and offset <= @rings * @crosses { return true }
  bit = @period - 1 - offset
  if bit < @number_width { return (((@blocks - 1 - block) >> bit) & 1) == 1 }
  none
}
